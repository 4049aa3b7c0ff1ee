// The lemmas that carry a fact through a zoom. The code works in the world's units or in a frame's,
// and its claims are in the screen's. None of this is compiled.
part of frame

import ../meaning { sign }

// A view is within reach in the world's units just when it is in the screen's.
proof fn room_zooms(a: Coordinate, b: Coordinate, radius: Coordinate, reach: Int, zoom: Int) {
  spec (drift, zoomed_drift) = (a.exact() - b.exact(), a.exact_scaled(zoom) - b.exact_scaled(zoom))
  spec room = two_to(reach - zoom) - radius.exact()
  spec zoomed_room = two_to(reach) - radius.exact_scaled(zoom)

  require reach.abs() <= 1 << 66, zoom.abs() <= 1 << 66

  claim (-room < drift < room) == (-zoomed_room < zoomed_drift < zoomed_room)

  meaning.total_is_scaled(a.pieces, 0, zoom)
  meaning.total_is_scaled(b.pieces, 0, zoom)
  meaning.total_is_scaled(radius.pieces, 0, zoom)
  meaning.two_to_is_scaled(reach - zoom, zoom)
}

// On the screen, the nearest grid point is at most half of the spacing away.
internal proof fn grid_point_is_near<n>(camera: Transform<n>, snapped: Transform<n>, grid: Grid) {
  require snapped.is_snapped_from(camera, grid)
  claim every i in 0..n {
    distance(camera.image(snapped.center, i), 0) <= two_to(grid - 1)
  } by {
    (gap, image) =
      (snapped.center.exact(i) - camera.center.exact(i), camera.image(snapped.center, i))
    step = two_to(grid - camera.zoom)
    meaning.gap_is_scaled(
      snapped.center.axes[i].pieces,
      camera.center.axes[i].pieces,
      0,
      camera.zoom,
    )
    meaning.two_to_is_scaled(grid - camera.zoom, camera.zoom)
    meaning.sign_is_kept(two_to(grid) + 2 * image, step + 2 * gap, camera.zoom)
    meaning.sign_is_kept(two_to(grid) - 2 * image, step - 2 * gap, camera.zoom)
    meaning.exponents_add(grid - 1, 1)
  }
}

// A point compares with the bounds as it does with the edges of the screen.
proof fn point_zooms<n>(view: View<n>, bounds: Bounds<n>, point: Position<n>) {
  spec radius = decoded_f64(view.radius).exact()
  spec (center, zoom) = (view.camera.center, view.camera.zoom)

  require view.has_bounds(bounds)

  claim every i in 0..n {
    sign(view.camera.image(point, i) + radius) == sign(point.exact(i) - bounds.low.exact(i))
      and sign(view.camera.image(point, i) - radius) == sign(point.exact(i) - bounds.high.exact(i))
  } by {
    image = view.camera.image(point, i)
    meaning.gap_is_scaled(point.axes[i].pieces, center.axes[i].pieces, 0, zoom)
    meaning.sign_is_kept(image + radius, point.exact(i) - bounds.low.exact(i), zoom)
    meaning.sign_is_kept(image - radius, point.exact(i) - bounds.high.exact(i), zoom)
  }
}

// So does every place along a segment.
proof fn segment_zooms<n>(view: View<n>, bounds: Bounds<n>, from: Position<n>, to: Position<n>) {
  require view.has_bounds(bounds)
  claim every place: Ratio {
    view.shows_along(from, to, place)
      == (place.is_valid() and every i in 0..n { bounds.spans(from, to, place, i) })
  } by {
    place_zooms(view, bounds, from, to, place)
  }
}

proof fn place_zooms<n>(
  view: View<n>,
  bounds: Bounds<n>,
  from: Position<n>,
  to: Position<n>,
  place: Ratio,
) {
  spec radius = decoded_f64(view.radius).exact()
  spec (center, zoom) = (view.camera.center, view.camera.zoom)

  require view.has_bounds(bounds)

  claim every i in 0..n {
    mixed = place.mix(view.camera.image(from, i), view.camera.image(to, i))
    bounds.spans(from, to, place, i) == (distance(mixed, 0) <= radius * place.weight())
  } by {
    (a, b) = (from.exact(i) - center.exact(i), to.exact(i) - center.exact(i))
    (image_a, image_b) = (view.camera.image(from, i), view.camera.image(to, i))
    (low, high) = (bounds.low.exact(i) - center.exact(i), bounds.high.exact(i) - center.exact(i))
    meaning.gap_is_scaled(from.axes[i].pieces, center.axes[i].pieces, 0, zoom)
    meaning.gap_is_scaled(to.axes[i].pieces, center.axes[i].pieces, 0, zoom)
    meaning.mix_scales(place, (a, b, low), (image_a, image_b, -radius), zoom)
    meaning.mix_scales(place, (a, b, high), (image_a, image_b, radius), zoom)
  }
}

// A box's cut corner compares with its true ones on the screen as it does in the world.
proof fn corner_zooms<n>(
  view: View<n>,
  bounds: Bounds<n>,
  corner: Position<n>,
  a: Position<n>,
  b: Position<n>,
) {
  spec radius = decoded_f64(view.radius).exact()

  require view.has_bounds(bounds)

  claim every i in 0..n {
    image = view.camera.image(corner, i)
    sign(image + radius) == sign(corner.exact(i) - bounds.low.exact(i))
      and sign(image - radius) == sign(corner.exact(i) - bounds.high.exact(i))
      and sign(image - view.camera.image(a, i)) == sign(corner.exact(i) - a.exact(i))
      and sign(image - view.camera.image(b, i)) == sign(corner.exact(i) - b.exact(i))
  } by {
    image = view.camera.image(corner, i)
    point_zooms(view, bounds, corner)
    meaning.gap_is_scaled(corner.axes[i].pieces, a.axes[i].pieces, 0, view.camera.zoom)
    meaning.gap_is_scaled(corner.axes[i].pieces, b.axes[i].pieces, 0, view.camera.zoom)
    meaning.sign_is_kept(
      image - view.camera.image(a, i),
      corner.exact(i) - a.exact(i),
      view.camera.zoom,
    )
    meaning.sign_is_kept(
      image - view.camera.image(b, i),
      corner.exact(i) - b.exact(i),
      view.camera.zoom,
    )
  }
}

// In the frame, a place along a segment compares with a number as it does on the view's screen.
proof fn axis_zooms<n, F: Precision>(
  frame: Frame<n, F>,
  view: View<n>,
  from: Position<n>,
  to: Position<n>,
  place: Ratio,
  axis: Int,
  number: Int,
  zoomed: Int,
) {
  spec zoomed_by = view.camera.zoom - frame.camera.zoom
  spec center = view.camera.image(frame.camera.center, axis)
  spec in_frame = (frame.camera.image(from, axis), frame.camera.image(to, axis))
  spec on_screen = (view.camera.image(from, axis), view.camera.image(to, axis))

  require 0 <= axis < n, is_scaled(zoomed, number, zoomed_by)

  claim sign(place.mix(in_frame.0, in_frame.1) - number * place.weight())
    == sign(place.mix(on_screen.0, on_screen.1) - (zoomed + center) * place.weight())

  origin = frame.camera.center.axes[axis].pieces
  meaning.gap_is_scaled(from.axes[axis].pieces, origin, frame.camera.zoom, zoomed_by)
  meaning.gap_is_scaled(to.axes[axis].pieces, origin, frame.camera.zoom, zoomed_by)
  meaning.mix_scales(
    place,
    (in_frame.0, in_frame.1, number),
    (on_screen.0 - center, on_screen.1 - center, zoomed),
    zoomed_by,
  )
}

// Every place that a cutter's view shows has floats, and they stand for it on the screen.
proof fn shown_place_has_floats<n, F: Precision>(
  cutter: Cutter<n, F>,
  from: Position<n>,
  to: Position<n>,
  place: Place,
) {
  spec (frame, view, ratio) = (cutter.frame, cutter.view, place.ratio())

  claim if view.shows_along(from, to, ratio) and frame.round_place(from, to, place) returns found {
    found is some(local) and cutter.stands_at(local, from, to, ratio)
  }

  if frame.reach(view.camera.zoom) is some(reach) and view.shows_along(from, to, ratio) {
    place_is_near(frame, view, from, to, ratio, reach)
    if frame.round_place(from, to, place) returns found and found is some(local) {
      floats_stand_at(cutter, local, from, to, ratio, reach)
    }
  }
}

// A place that's in view is within the frame's reach.
proof fn place_is_near<n, F: Precision>(
  frame: Frame<n, F>,
  view: View<n>,
  from: Position<n>,
  to: Position<n>,
  place: Ratio,
  reach: Int,
) {
  spec zoomed_by = view.camera.zoom - frame.camera.zoom

  require is_in_range<F>(reach - zoomed_by), view.is_around(frame.camera.center, two_to(reach))
  require view.shows_along(from, to, place)

  claim frame.is_near_along(from, to, place, reach - zoomed_by)

  meaning.two_to_is_scaled(reach - zoomed_by, zoomed_by)
  prove every i in 0..n {
    distance(place.mix(frame.camera.image(from, i), frame.camera.image(to, i)), 0)
      < two_to(reach - zoomed_by) * place.weight()
  } by {
    axis_zooms(frame, view, from, to, place, i, two_to(reach - zoomed_by), two_to(reach))
    axis_zooms(frame, view, from, to, place, i, -two_to(reach - zoomed_by), -two_to(reach))
  }
}

// Floats that are close and fine in the frame are close and fine on the screen.
proof fn floats_stand_at<n, F: Precision>(
  cutter: Cutter<n, F>,
  local: Local<n, F>,
  from: Position<n>,
  to: Position<n>,
  place: Ratio,
  reach: Int,
) {
  spec zoomed_by = cutter.view.camera.zoom - cutter.frame.camera.zoom
  spec error = decoded_f64(local.error)
  spec spacing = reach - F.significand_bits

  require is_in_range<F>(reach - zoomed_by), cutter.view.shows_along(from, to, place)
  require two_to(spacing + 1) <= decoded_f64(cutter.frame.tolerance).exact()
  require every i in 0..n {
    cutter.frame.is_close(local, from, to, place, i)
      and is_fine_for(reach - zoomed_by, local.at[i], local.error)
  }

  claim cutter.stands_at(local, from, to, place)

  prove every i in 0..n {
    mixed = place.mix(cutter.view.camera.image(from, i), cutter.view.camera.image(to, i))
    cutter.stands_for(local, i, mixed, place.weight())
  } by {
    at = F.decoded(local.at[i])
    (pixel, slack) = (at.exact_scaled(zoomed_by), error.exact_scaled(zoomed_by))
    meaning.bound_scales(error.count, error.spacing, spacing - zoomed_by - 1, zoomed_by)
    meaning.exponents_add(spacing - 1, 2)
    meaning.two_to_is_scaled(at.spacing, zoomed_by)
    meaning.two_to_is_scaled(error.spacing, zoomed_by)
    axis_zooms(
      cutter.frame,
      cutter.view,
      from,
      to,
      place,
      i,
      at.exact() + error.exact(),
      pixel + slack,
    )
    axis_zooms(
      cutter.frame,
      cutter.view,
      from,
      to,
      place,
      i,
      at.exact() - error.exact(),
      pixel - slack,
    )
  }
}

// A point's error bound is still true once it and the floats are zoomed.
internal proof fn error_holds_on_screen<n, F: Precision>(
  frame: Frame<n, F>,
  point: Position<n>,
  local: Local<n, F>,
  zoomed_by: Int,
) {
  spec (center, zoom) = (frame.camera.center, frame.camera.zoom)
  spec error = decoded_f64(local.error)

  require zoomed_by.abs() <= 1 << 66
  require every i in 0..n {
    is_within(local.at[i], frame.camera.image(point, i), local.error)
  }

  claim every i in 0..n {
    truth = point.exact_scaled(i, zoom + zoomed_by) - center.exact_scaled(i, zoom + zoomed_by)
    distance(F.decoded(local.at[i]).exact_scaled(zoomed_by), truth) <= error.exact_scaled(zoomed_by)
  } by {
    (a, b) = (point.axes[i].pieces, center.axes[i].pieces)
    meaning.error_scales(F.decoded(local.at[i]), error, a, b, zoom, zoomed_by)
  }
}
