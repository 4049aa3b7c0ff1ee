// The rules that span several calls. This file is only here for its proofs, and users can't import
// it.
import ./frame {
  Cutter, Frame, Grid, Local, Placement, Tolerance, View, cut_outline, error_holds_on_screen,
  grid_point_is_near,
}
import ./meaning { decoded_f64, distance, two_to }
import ./position { Position }
import ./rounding { Precision, is_within, nearest_float }
import ./transform { Transform }

pub proof fn equal_positions_have_one_form<n>(a: Position<n>, b: Position<n>) {
  claim (a == b) == every i in 0..n { a.exact(i) == b.exact(i) }

  prove every i in 0..n {
    if a.exact(i) == b.exact(i) { a.axes[i] == b.axes[i] }
  } by {
    meaning.one_form(a.axes[i].pieces, b.axes[i].pieces)
  }
}

pub fn add_and_take_away<n>(start: Position<n>, offset: Position<n>) -> Position<n> {
  claim result == start

  back = start.plus(offset).minus(offset)
  proof equal_positions_have_one_form(back, start)
  back
}

// A midpoint is never one of its ends, however close they are.
pub fn halve_a_gap<n>(a: Position<n>, b: Position<n>) -> Position<n> {
  claim a == b or (result != a and result != b)

  proof equal_positions_have_one_form(a, b)
  a.midpoint(b)
}

pub fn pan<n>(offset: Position<n>, point: Position<n>) -> Position<n> {
  claim if succeeds {
    every i in 0..n { result.exact(i) == point.exact(i) + offset.exact(i) }
  }

  Transform.panning(offset).apply(point)
}

pub fn zoom<n>(power: Int, about: Position<n>, point: Position<n>) -> Position<n> {
  claim if succeeds {
    every i in 0..n {
      result.exact(i) - about.exact(i)
        == point.exact_scaled(i, power) - about.exact_scaled(i, power)
    }
  }

  zooming = Transform.zooming(power, about)
  proof position.sum_scales(about, zooming.center, about, -power, power)
  zooming.apply(point)
}

pub fn compose<n>(first: Transform<n>, second: Transform<n>, point: Position<n>) -> Bool {
  claim if succeeds { result }

  both = first.then(second)
  halfway = first.apply(point)
  (at_once, in_turn) = (both.apply(point), second.apply(halfway))

  offset = point.minus(first.center)
  proof {
    position.sum_scales(both.center, first.center, second.center, -first.zoom, both.zoom)
    position.sum_scales(point, first.center, offset, 0, first.zoom)
    position.sum_scales(point, first.center, offset, 0, both.zoom)
    position.sum_scales(halfway, Position<n>.origin(), offset, first.zoom, second.zoom)
    equal_positions_have_one_form(at_once, in_turn)
  }

  at_once == in_turn
}

pub fn undo<n>(camera: Transform<n>, point: Position<n>) -> Bool {
  claim if succeeds { result }

  image = camera.apply(point)
  inverse = camera.inverse()
  (unapplied, inverted) = (camera.unapply(image), inverse.apply(image))

  proof {
    origin = Position<n>.origin()
    offset = point.minus(camera.center)
    position.sum_scales(point, camera.center, offset, 0, camera.zoom)
    position.sum_scales(image, origin, offset, camera.zoom, -camera.zoom)
    position.sum_scales(origin, camera.center, camera.center.negated(), 0, camera.zoom)
    position.sum_scales(origin, inverse.center, camera.center, camera.zoom, -camera.zoom)
    equal_positions_have_one_form(unapplied, point)
    equal_positions_have_one_form(inverted, point)
  }

  unapplied == point and inverted == point
}

// Frames with the same center and zoom give a point the same floats, whatever else they differ in.
pub proof fn floats_can_be_reused<n, F: Precision>(
  a: Frame<n, F>,
  b: Frame<n, F>,
  point: Position<n>,
) {
  require a.camera == b.camera
  claim identical(a.local(point), b.local(point))
}

// Where a frame is recentered depends on the view, and not on where the frame has been.
pub fn arrive_by_any_route<n, F: Precision>(edit frame: Frame<n, F>, view: View<n>) -> Bool {
  claim if succeeds { result }

  fresh = Frame<n, F>.new(view, frame.tolerance, frame.grid)
  frame.recenter(view)
  frame.camera == fresh.camera
}

// A grid makes no difference to which views are refused.
pub fn center_with_and_without<n, F: Precision>(
  view: View<n>,
  tolerance: Tolerance,
  grid: Grid,
) -> Bool {
  claim result

  is_accepted<n, F>(view, tolerance, grid) == is_accepted<n, F>(view, tolerance, none)
}

// Nor does it when a frame is recentered.
pub fn recenter_on_any_grid<n, F: Precision>(edit frame: Frame<n, F>, view: View<n>) -> Bool {
  claim result

  accepted = is_accepted<n, F>(view, frame.tolerance, none)
  frame.recenter(view) catch _ { return not accepted }
  accepted
}

fn is_accepted<n, F: Precision>(view: View<n>, tolerance: Tolerance, grid: Grid?) -> Bool {
  _ = Frame<n, F>.new(view, tolerance, grid) catch _ { return false }
  true
}

// A frame is never left off its grid while the radius and half of the spacing come to less than
// 2^22 tolerances, or 2^51 for F64s, and nothing is near overflow or underflow.
pub fn center_on_a_fine_grid<n, F: Precision>(
  view: View<n>,
  tolerance: Tolerance,
  grid: Grid,
) -> Frame<n, F> {
  spec edge = decoded_f64(view.radius).exact() + two_to(grid - 1)
  spec allowed = decoded_f64(tolerance).exact()

  claim if edge < (1 << (F.significand_bits - 2)) * allowed
      and edge < two_to(F.exponent_range)
      and allowed >= two_to(1 - F.exponent_range) {
    succeeds and result.camera.is_snapped_from(view.camera, grid)
  }

  snapped = view.camera.snapped(grid)
  proof grid_point_is_near(view.camera, snapped, grid)
  Frame<n, F>.new(view, tolerance, grid)
}

// If a frame doesn't ask to be recentered, a point in view has floats. On the screen, their error
// bound is at most a quarter of the tolerance, and the next float is no further than the tolerance.
pub fn floats_in_view<n, F: Precision>(
  frame: Frame<n, F>,
  view: View<n>,
  point: Position<n>,
) -> Local<n, F>? {
  spec zoomed_by = view.camera.zoom - frame.camera.zoom
  spec tolerance = decoded_f64(frame.tolerance).exact()

  claim if frame.needs_recentering(view) returns false and view.shows(point) {
    result is some(local)
      and 4 * decoded_f64(local.error).exact_scaled(zoomed_by) <= tolerance
      and every i in 0..n {
        two_to(F.decoded(local.at[i]).spacing + zoomed_by) <= tolerance
      }
  }

  // The two floats that the point lies between are at most half the tolerance apart. The claim
  // above allows twice that, since a point may round up to a power of two, where the next step is
  // longer.
  claim if frame.needs_recentering(view) returns false and view.shows(point) {
    every i in 0..n {
      nearest = nearest_float<F>(point.axes[i], frame.camera.center.axes[i], frame.camera.zoom)
      2 * two_to(nearest.spacing + view.camera.zoom) <= tolerance
    }
  }

  found = frame.local(point)
  proof if frame.reach(view.camera.zoom) is some(reach)
      and view.is_around(frame.camera.center, two_to(reach))
      and view.shows(point) {
    spacing = reach - F.significand_bits
    prove every i in 0..n {
      distance(frame.camera.image(point, i), 0) < two_to(reach - zoomed_by)
    } by {
      meaning.distance_scales(
        point.axes[i].pieces,
        frame.camera.center.axes[i].pieces,
        view.camera.zoom,
        reach,
        -zoomed_by,
      )
    }

    prove every i in 0..n {
      nearest = nearest_float<F>(point.axes[i], frame.camera.center.axes[i], frame.camera.zoom)
      2 * two_to(nearest.spacing + view.camera.zoom) <= two_to(spacing + 1)
    } by {
      nearest = nearest_float<F>(point.axes[i], frame.camera.center.axes[i], frame.camera.zoom)
      power = nearest.spacing + frame.camera.zoom
      top = power + F.significand_bits - 1
      meaning.exponents_add(power, F.significand_bits - 1)
      if reach - zoomed_by <= top { meaning.two_to_grows(reach - zoomed_by, top) }
      meaning.two_to_grows(nearest.spacing + view.camera.zoom, spacing)
      meaning.exponents_add(spacing, 1)
    }

    if found is some(local) {
      error = decoded_f64(local.error)
      meaning.bound_scales(error.count, error.spacing, spacing - zoomed_by - 1, zoomed_by)
      meaning.exponents_add(spacing - 1, 2)
      prove every i in 0..n {
        two_to(F.decoded(local.at[i]).spacing + zoomed_by) <= two_to(spacing + 1)
      } by {
        meaning.two_to_grows(F.decoded(local.at[i]).spacing + zoomed_by, spacing + 1)
      }
    }
  }

  found
}

// In exact arithmetic, `(at - center) * scale` puts a point in view within half the tolerance of
// its true place on the screen. That leaves the other half for the rounding in `on_screen`.
pub fn draw<n, F: Precision>(
  frame: Frame<n, F>,
  view: View<n>,
  point: Position<n>,
) -> (Local<n, F>, Placement<n, F>)? {
  spec zoomed_by = view.camera.zoom - frame.camera.zoom

  claim if frame.needs_recentering(view) returns false and view.shows(point) {
    result is some((local, placement)) and every i in 0..n {
      (at, center) = (F.decoded(local.at[i]), F.decoded(placement.center[i]))
      pixel = at.exact_scaled(zoomed_by) - center.exact_scaled(zoomed_by)
      at.is_finite
        and center.is_finite
        and 2 * distance(pixel, view.camera.image(point, i)) <= decoded_f64(frame.tolerance).exact()
    }
  }

  placement = try frame.placement(view)
  local = try floats_in_view(frame, view, point)
  center = try floats_in_view(frame, view, view.camera.center)
  proof error_holds_on_screen(frame, point, local, zoomed_by)
  proof error_holds_on_screen(frame, view.camera.center, center, zoomed_by)
  (local, placement)
}

pub spec data Fraction { over: Int, under: Int }

// On one axis, in exact arithmetic, `(at - center) * scale` is within half the tolerance of the
// truth.
pub spec fn is_drawn_at<n, F: Precision>(
  cutter: Cutter<n, F>,
  at: F,
  center: F,
  truth: Fraction,
) -> Bool {
  zoomed_by = cutter.view.camera.zoom - cutter.frame.camera.zoom
  pixel = F.decoded(at).exact_scaled(zoomed_by) - F.decoded(center).exact_scaled(zoomed_by)
  F.decoded(center).is_finite
    and 2 * distance(pixel * truth.under, truth.over)
      <= decoded_f64(cutter.frame.tolerance).exact() * truth.under
}

// The same goes for each end or corner of a cut shape. The cuts claim what their floats stand for.
pub fn draw_a_cut<n, F: Precision>(cutter: Cutter<n, F>, local: Local<n, F>) -> Placement<n, F>? {
  claim result is some(placement) and every truth: Fraction {
    every i in 0..n {
      if truth.under > 0 and cutter.stands_for(local, i, truth.over, truth.under) {
        is_drawn_at(cutter, local.at[i], placement.center[i], truth)
      }
    }
  }

  (frame, view) = (cutter.frame, cutter.view)
  if frame.needs_recentering(view) { return none }
  placement = try frame.placement(view)
  center = try floats_in_view(frame, view, view.camera.center)
  proof error_holds_on_screen(
    frame,
    view.camera.center,
    center,
    view.camera.zoom - frame.camera.zoom,
  )
  prove every i in 0..n { cutter.stands_for(center, i, 0, 1) }

  // The placement's center has those floats, so it has their error too.
  spec placed = Local<n, F> { at: placement.center, error: center.error }
  prove identical(placed, center)
  prove every truth: Fraction {
    every i in 0..n {
      if truth.under > 0 and cutter.stands_for(local, i, truth.over, truth.under) {
        is_drawn_at(cutter, local.at[i], placement.center[i], truth)
      }
    }
  } by {
    quarters_add(cutter, local, placed, truth)
  }

  placement
}

// A point's error and the center's are each at most a quarter of the tolerance.
proof fn quarters_add<n, F: Precision>(
  cutter: Cutter<n, F>,
  local: Local<n, F>,
  center: Local<n, F>,
  truth: Fraction,
) {
  require every i in 0..n { cutter.stands_for(center, i, 0, 1) }
  claim every i in 0..n {
    if truth.under > 0 and cutter.stands_for(local, i, truth.over, truth.under) {
      is_drawn_at(cutter, local.at[i], center.at[i], truth)
    }
  }
}

// Generic code is proved for the sizes that it's used with.
pub fn in_two_and_three_dimensions(flat: View<2>, solid: View<3>) {
  use_each_rule(flat, flat.camera.center)
  use_each_rule(solid, solid.camera.center)
  _ = cut_outline(Frame<2, F32>.new(flat, 1.0).cutter(flat), [flat.camera.center])
  _ = cut_outline(Frame<2, F64>.new(flat, 1.0).cutter(flat), [flat.camera.center])
}

fn use_each_rule<n>(view: View<n>, point: Position<n>) {
  _ = Position.from_ints([view.camera.zoom; n])
  _ = Position.from_floats([F64(view.radius); n])
  _ = add_and_take_away(point, point)
  _ = halve_a_gap(point, point)
  _ = pan(point, point)
  _ = zoom(view.camera.zoom, point, point)
  _ = compose(view.camera, view.camera, point)
  _ = undo(view.camera, point)
  _ = view.shows_point(point) and view.shows_segment(point, point) and view.shows_box(point, point)
  use_frame_rules<n, F32>(view, point)
  use_frame_rules<n, F64>(view, point)
}

fn use_frame_rules<n, F: Precision + Float>(view: View<n>, point: Position<n>) {
  var frame = Frame<n, F>.new(view, 1.0)
  frame.recenter(view)
  _ = center_with_and_without<n, F>(view, 1.0, 12)
  _ = recenter_on_any_grid(edit frame, view)
  _ = arrive_by_any_route(edit frame, view)
  _ = center_on_a_fine_grid<n, F>(view, 1.0, 12)

  // Without this step the rule has no sizes to be proved for.
  proof floats_can_be_reused(frame, frame, point)
  if draw(frame, view, point) is some((local, placement)) { _ = placement.on_screen(local.at) }
  cutter = frame.cutter(view)
  _ = cutter.cut_box(point, point)
  if cutter.cut_segment(point, point) is some((first, _)) { _ = draw_a_cut(cutter, first) }
}
