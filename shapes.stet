// Says exactly whether a view shows any of a point, a segment or a box.
part of frame

import ./bounds { Bounds }
import ./meaning { Ratio, is_scaled }
import ./segment { span_in }

// For claims: whether a place along a segment is in the view.
pub spec fn View.shows_along<n>(self, from: Position<n>, to: Position<n>, place: Ratio) -> Bool {
  place.is_valid() and every i in 0..n {
    distance(place.mix(@camera.image(from, i), @camera.image(to, i)), 0)
      <= decoded_f64(@radius).exact() * place.weight()
  }
}

// For claims: the camera takes these bounds to the edges of the screen.
spec fn View.has_bounds<n>(self, bounds: Bounds<n>) -> Bool {
  radius = decoded_f64(@radius).exact()
  bounds.is_ordered() and every i in 0..n {
    is_scaled(-radius, bounds.low.exact(i) - @camera.center.exact(i), @camera.zoom)
      and is_scaled(radius, bounds.high.exact(i) - @camera.center.exact(i), @camera.zoom)
  }
}

fn View.bounds<n>(self) -> Bounds<n> {
  claim @has_bounds(result)

  radius = @world_radius()
  proof meaning.total_is_scaled(radius.pieces, 0, @camera.zoom)
  proof meaning.sign_is_kept(decoded_f64(@radius).exact(), radius.exact(), @camera.zoom)
  Bounds.around(@camera.center, radius)
}

// The view's edge counts as inside it.
pub fn View.shows_point<n>(self, point: Position<n>) -> Bool {
  claim result == @shows(point)

  bounds = @bounds()
  proof point_zooms(self, bounds, point)
  bounds.has(point)
}

// Whether any of the segment is in view, though its ends may not be.
pub fn View.shows_segment<n>(self, from: Position<n>, to: Position<n>) -> Bool {
  claim result == any place: Ratio { @shows_along(from, to, place) }

  bounds = @bounds()
  found = span_in(bounds, from, to)
  proof segment_zooms(self, bounds, from, to)

  // The place where the segment enters the view is the one that the claim asks for.
  prove if found is some(span) { @shows_along(from, to, span.enter.ratio()) }
  found is not none
}

// For claims: on every axis, the range between two corners overlaps the view's.
pub spec fn View.overlaps<n>(self, a: Position<n>, b: Position<n>) -> Bool {
  radius = decoded_f64(@radius).exact()
  every i in 0..n {
    min(@camera.image(a, i), @camera.image(b, i)) <= radius
      and max(@camera.image(a, i), @camera.image(b, i)) >= -radius
  }
}

// Whether any of a solid box is in view. `a` and `b` are opposite corners, in any order.
pub fn View.shows_box<n>(self, a: Position<n>, b: Position<n>) -> Bool {
  claim result == @overlaps(a, b)

  bounds = @bounds()
  proof point_zooms(self, bounds, a)
  proof point_zooms(self, bounds, b)
  not bounds.hides_both(a, b)
}
