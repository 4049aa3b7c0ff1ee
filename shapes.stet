// Says exactly whether a view shows any of a point, a segment or a box.
part of frame

import ./bounds { Bounds }
import ./meaning { Ratio, is_scaled, sign }
import ./segment { span_in }

// For claims: whether a place along a segment is in the view.
pub spec fn View.shows_along<n>(self, from: Position<n>, to: Position<n>, place: Ratio) -> Bool {
  place.is_valid() and every i in 0..n {
    distance(place.mix(@camera.image(from, i), @camera.image(to, i)), 0)
      <= decoded_f64(@radius).exact() * place.weight()
  }
}

// For claims: the camera takes these bounds to the edges of the screen.
spec fn View.has_bounds<n>(self, bounds: Bounds<n>) -> Bool {
  radius = decoded_f64(@radius).exact()
  bounds.is_ordered() and every i in 0..n {
    is_scaled(-radius, bounds.low.exact(i) - @camera.center.exact(i), @camera.zoom)
      and is_scaled(radius, bounds.high.exact(i) - @camera.center.exact(i), @camera.zoom)
  }
}

fn View.bounds<n>(self) -> Bounds<n> {
  claim @has_bounds(result)

  radius = @world_radius()
  proof meaning.total_is_scaled(radius.pieces, 0, @camera.zoom)
  proof meaning.sign_is_kept(decoded_f64(@radius).exact(), radius.exact(), @camera.zoom)
  Bounds.around(@camera.center, radius)
}

// The view's edge counts as inside it.
pub fn View.shows_point<n>(self, point: Position<n>) -> Bool {
  claim result == @shows(point)

  bounds = @bounds()
  proof point_zooms(self, bounds, point)
  bounds.has(point)
}

// Whether any of the segment is in view, though its ends may not be.
pub fn View.shows_segment<n>(self, from: Position<n>, to: Position<n>) -> Bool {
  claim result == any place: Ratio { @shows_along(from, to, place) }

  bounds = @bounds()
  found = span_in(bounds, from, to)
  proof segment_zooms(self, bounds, from, to)

  // The place where the segment enters the view is the one that the claim asks for.
  prove if found is some(span) { @shows_along(from, to, span.enter.ratio()) }
  found is not none
}

// For claims: on every axis, the range between two corners overlaps the view's.
pub spec fn View.overlaps<n>(self, a: Position<n>, b: Position<n>) -> Bool {
  radius = decoded_f64(@radius).exact()
  every i in 0..n {
    min(@camera.image(a, i), @camera.image(b, i)) <= radius
      and max(@camera.image(a, i), @camera.image(b, i)) >= -radius
  }
}

// Whether any of a solid box is in view. `a` and `b` are opposite corners, in any order.
pub fn View.shows_box<n>(self, a: Position<n>, b: Position<n>) -> Bool {
  claim result == @overlaps(a, b)

  bounds = @bounds()
  proof point_zooms(self, bounds, a)
  proof point_zooms(self, bounds, b)
  not bounds.hides_both(a, b)
}

// A point compares with the bounds as it does with the edges of the screen.
proof fn point_zooms<n>(view: View<n>, bounds: Bounds<n>, point: Position<n>) {
  spec radius = decoded_f64(view.radius).exact()
  spec (center, zoom) = (view.camera.center, view.camera.zoom)

  require view.has_bounds(bounds)

  claim every i in 0..n {
    sign(view.camera.image(point, i) + radius) == sign(point.exact(i) - bounds.low.exact(i))
      and sign(view.camera.image(point, i) - radius) == sign(point.exact(i) - bounds.high.exact(i))
  } by {
    image = view.camera.image(point, i)
    meaning.gap_is_scaled(point.axes[i].pieces, center.axes[i].pieces, 0, zoom)
    meaning.sign_is_kept(image + radius, point.exact(i) - bounds.low.exact(i), zoom)
    meaning.sign_is_kept(image - radius, point.exact(i) - bounds.high.exact(i), zoom)
  }
}

// So does every place along a segment.
proof fn segment_zooms<n>(view: View<n>, bounds: Bounds<n>, from: Position<n>, to: Position<n>) {
  require view.has_bounds(bounds)
  claim every place: Ratio {
    view.shows_along(from, to, place)
      == (place.is_valid() and every i in 0..n { bounds.spans(from, to, place, i) })
  } by {
    place_zooms(view, bounds, from, to, place)
  }
}

proof fn place_zooms<n>(
  view: View<n>,
  bounds: Bounds<n>,
  from: Position<n>,
  to: Position<n>,
  place: Ratio,
) {
  spec radius = decoded_f64(view.radius).exact()
  spec (center, zoom) = (view.camera.center, view.camera.zoom)

  require view.has_bounds(bounds)

  claim every i in 0..n {
    mixed = place.mix(view.camera.image(from, i), view.camera.image(to, i))
    bounds.spans(from, to, place, i) == (distance(mixed, 0) <= radius * place.weight())
  } by {
    (a, b) = (from.exact(i) - center.exact(i), to.exact(i) - center.exact(i))
    (image_a, image_b) = (view.camera.image(from, i), view.camera.image(to, i))
    (low, high) = (bounds.low.exact(i) - center.exact(i), bounds.high.exact(i) - center.exact(i))
    meaning.gap_is_scaled(from.axes[i].pieces, center.axes[i].pieces, 0, zoom)
    meaning.gap_is_scaled(to.axes[i].pieces, center.axes[i].pieces, 0, zoom)
    meaning.mix_scales(place, (a, b, low), (image_a, image_b, -radius), zoom)
    meaning.mix_scales(place, (a, b, high), (image_a, image_b, radius), zoom)
  }
}
