// Turns the positions near a camera into ordinary floats.
part along, cutter, shapes, proofs/zooming

import ./coordinate { Coordinate, NotFinite, OutOfRange }
import ./meaning { decoded_f64, distance, two_to }
import ./position { Position }
import ./rounding {
  Precision, Rounded, is_fine_for, is_in_range, is_within, power_of_two, rounded_difference,
}
import ./transform { Transform }

// These are in the screen's units, such as pixels.
pub type Radius = F64 where it.is_finite() and it >= 0.0
pub type Tolerance = F64 where it.is_finite() and it > 0.0

// A grid through the world's origin, whose points are 2 to this power apart on the screen.
pub type Grid = Int where 0 <= it <= 60

// The points that the camera takes to within `radius` of the middle of the screen, on every axis.
pub data View<n> { camera: Transform<n>, radius: Radius }

// For claims: whether a point is in the view.
pub spec fn View.shows<n>(self, point: Position<n>) -> Bool {
  every i in 0..n {
    distance(@camera.image(point, i), 0) <= decoded_f64(@radius).exact()
  }
}

// For claims: on the screen, all of the view is less than `limit` from a point, on every axis.
pub spec fn View.is_around<n>(self, point: Position<n>, limit: Int) -> Bool {
  every i in 0..n {
    distance(@camera.image(point, i), 0) + decoded_f64(@radius).exact() < limit
  }
}

// The view's radius in the world's units.
internal fn View.world_radius<n>(self) -> Coordinate {
  claim result.exact_scaled(@camera.zoom) == decoded_f64(@radius).exact()

  radius = Coordinate.from_float(@radius) catch _ { panic("a Radius is finite") }
  in_world = radius.shifted(-i128(@camera.zoom))
  proof meaning.sum_scales(in_world.pieces, [], radius.pieces, -@camera.zoom, @camera.zoom)
  in_world
}

// A frame's floats are screen coordinates for its own camera, and depend on nothing else. They stay
// good while the real camera moves, so they can be kept in a vertex buffer until it's recentered,
// and used again by any frame that has the same camera.
pub type Frame<n, F: Precision> {
  pub readonly camera: Transform<n>,
  pub readonly tolerance: Tolerance,
  pub readonly grid: Grid?,
}

// A position in a frame. On each axis, the truth is at most `error` away from `at`.
pub data Local<n, F: Precision> { at: [F; n], error: F64 }

// Rounds each axis in turn, and keeps the largest error. It's none if any axis is.
inline fn Local.by_axis<n, F: Precision>(rounded_on: pure fn(Int) -> Rounded<F>?) -> Local<n, F>? {
  var local = Local<n, F> { at: [F.from_low_bits(0); n], error: 0.0 }
  for i in 0..n {
    rounded = try rounded_on(i)

    // `max` compares floats, and these steps make that a comparison of their exact values.
    proof meaning.floats_are_ordered(local.error, rounded.error)
    proof meaning.floats_are_ordered(rounded.error, local.error)
    local.at[i] = rounded.value
    local.error = max(local.error, rounded.error)
  }

  local
}

// How to draw a frame's floats in one view: `(at - center) * scale` is a point's place on the
// screen. These are what a vertex shader needs.
pub data Placement<n, F: Precision> { center: [F; n], scale: F }

// For a point in the view, this is within the frame's tolerance of its true place.
pub fn Placement.on_screen<n, F: Precision + Float>(self, at: [F; n]) -> [F; n] {
  claim every i in 0..n { identical(result[i], (at[i] - @center[i]) * @scale) }

  var pixels = at
  for i in 0..n { pixels[i] = (at[i] - @center[i]) * @scale }
  pixels
}

// Even a frame that's centered on the view would be too coarse for it.
pub data TooCoarse { radius: F64, tolerance: F64 }

TooCoarse is Shown {
  fn text(self) -> Text {
    "these floats can't cover a view of radius {@radius} with a tolerance of {@tolerance}"
  }
}

// For claims: a frame on this camera has no reason to ask about the view. All of it is within 2^22
// tolerances of the frame's center, or 2^51 for F64s, and nothing is near overflow or underflow.
pub spec fn is_easily_drawn<n, F: Precision>(
  view: View<n>,
  camera: Transform<n>,
  tolerance: F64,
) -> Bool {
  (zoomed_by, range) = (view.camera.zoom - camera.zoom, F.exponent_range)
  allowed = decoded_f64(tolerance).exact()
  view.is_around(camera.center, (1 << (F.significand_bits - 2)) * allowed)
    and -range <= zoomed_by <= range
    and view.is_around(camera.center, two_to(min(zoomed_by, 0) + range))
    and allowed >= two_to(max(zoomed_by, 0) - range + 1)
}

// For claims: the frame is on the nearest point of its grid. It's on the view's camera if it has no
// grid, or if it would need recentering on that point.
pub spec fn Frame.is_centered_for<n, F: Precision>(self, view: View<n>) -> Bool {
  grid = @grid else return @camera == view.camera
  on_grid = Frame<n, F> { ..self, camera: view.camera.snapped(grid) }
  if on_grid.needs_recentering(view) {
    @camera == view.camera
  } else {
    @camera.is_snapped_from(view.camera, grid)
  }
}

// Returns a frame with the view's zoom. It's centered on the grid point nearest to the view's
// center, or on that center itself if there's no grid, or if the floats can't cover the view from
// that point. It's inline, which lets a caller's loop skip copying the camera.
pub inline fn Frame.new<n, F: Precision>(
  view: View<n>,
  tolerance: Tolerance,
  grid: Grid? = none,
) -> Frame<n, F> fails TooCoarse {
  claim if succeeds { not result.needs_recentering(view) }
  claim if succeeds {
    result.is_centered_for(view) and result.tolerance == tolerance and result.grid == grid
  }

  claim if is_easily_drawn<n, F>(view, view.camera, tolerance) { succeeds }

  if grid is some(power) {
    on_grid = Frame<n, F> { camera: view.camera.snapped(power), tolerance, grid }
    if not on_grid.needs_recentering(view) { return on_grid }
  }

  frame = Frame<n, F> { camera: view.camera, tolerance, grid }
  if frame.needs_recentering(view) { fail TooCoarse { radius: view.radius, tolerance } }
  frame
}

// Centers the frame as `new` would. If that changes its camera, any floats that it gave before then
// have to be worked out again.
pub fn Frame.recenter<n, F: Precision>(edit self, view: View<n>) fails TooCoarse {
  claim if succeeds { not @needs_recentering(view) } else { identical(self, old self) }
  claim @tolerance == old @tolerance and @grid == old @grid
  claim if succeeds { @is_centered_for(view) }
  claim if is_easily_drawn<n, F>(view, view.camera, old @tolerance) { succeeds }

  self = Frame<n, F>.new(view, @tolerance, @grid)
}

// For claims: a position is under 2^reach on every axis of the frame, and the floats go that far.
pub spec fn Frame.is_near<n, F: Precision>(self, position: Position<n>, reach: Int) -> Bool {
  is_in_range<F>(reach)
    and every i in 0..n { distance(@camera.image(position, i), 0) < two_to(reach) }
}

// Returns the floats nearest to a position, or none if it's too far away for them, which can't
// happen within a view that needs no recentering.
pub fn Frame.local<n, F: Precision>(self, position: Position<n>) -> Local<n, F>? {
  claim if result is some(local) {
    every i in 0..n {
      is_within(local.at[i], @camera.image(position, i), local.error)
    }
  }

  claim every reach: Int {
    if @is_near(position, reach) {
      result is some(local) and every i in 0..n { is_fine_for(reach, local.at[i], local.error) }
    }
  }

  Local.by_axis(i => rounded_difference<F>(position.axes[i], @camera.center.axes[i], @camera.zoom))
}

// Returns the exact position that some of this frame's floats stand for.
pub fn Frame.position<n, F: Precision>(self, at: [F; n]) -> Position<n>
    fails NotFinite | OutOfRange {
  var widened = [0.0; n]
  for i in 0..n { widened[i] = F64(at[i]) }
  @camera.unapply(Position.from_floats(widened))
}

// If this is false, then everywhere in the view the frame's floats are finite, and are no further
// apart on the screen than the tolerance. Ask it before drawing each new view.
pub fn Frame.needs_recentering<n, F: Precision>(self, view: View<n>) -> Bool {
  // This is the rule: a frame asks unless all of the view is within its reach. `floats_in_view` in
  // proved.stet shows that it's strict enough.
  claim result
    != (@reach(view.camera.zoom) is some(reach) and view.is_around(@camera.center, two_to(reach)))

  // This shows that it isn't too strict, in terms that don't depend on `reach`.
  claim if is_easily_drawn<n, F>(view, @camera, @tolerance) { not result }

  proof {
    above = exponent_of(@tolerance) + 1
    least = max(view.camera.zoom - @camera.zoom, 0) - F.exponent_range + 1
    if above <= least { meaning.two_to_grows(above, least) }
    meaning.exponents_add(above, F.significand_bits - 2)
  }

  // The comparison is made in the world's units, where no position has to be zoomed.
  reach = @reach(view.camera.zoom) else return true
  radius = view.world_radius()
  room = Coordinate.times_power(1, i128(reach) - view.camera.zoom).minus(radius)
  for i in 0..n {
    drift = view.camera.center.axes[i].minus(@camera.center.axes[i]).abs()
    proof room_zooms(
      @camera.center.axes[i],
      view.camera.center.axes[i],
      radius,
      reach,
      view.camera.zoom,
    )
    if drift.compare(room) >= 0 { return true }
  }

  false
}

// Returns none exactly when the frame needs recentering, so a stale frame can't be drawn.
pub fn Frame.placement<n, F: Precision>(self, view: View<n>) -> Placement<n, F>? {
  claim (result is none) == @needs_recentering(view)
  claim if result is some(placement) {
    F.decoded(placement.scale).is_finite
      and F.decoded(placement.scale).exact() == two_to(view.camera.zoom - @camera.zoom)
  }

  claim if result is some(placement) {
    @local(view.camera.center) is some(center) and identical(placement.center, center.at)
  }

  if @needs_recentering(view) { return none }

  // The first claim shows that this is never none. Asking gives an importer's release the range.
  zoomed_by = try @zoomed_by(view.camera.zoom)
  center = @local(view.camera.center) else panic("a view's center is within the frame's reach")
  Placement { center: center.at, scale: power_of_two<F>(zoomed_by) }
}

// Returns the power of two that takes the frame's units to those of a screen with this zoom, or
// none if it's too large or too small to be a normal float.
fn Frame.zoomed_by<n, F: Precision>(self, zoom: Int) -> Int? {
  power = try zoom.checked_sub(@camera.zoom)
  if -F.exponent_range <= power <= F.exponent_range { power } else { none }
}

// On a screen with this zoom, the floats are good out to 2^reach from the frame's center. Returns
// none if they're no good anywhere.
internal fn Frame.reach<n, F: Precision>(self, zoom: Int) -> Int? {
  claim if result is some(reach) {
    is_in_range<F>(reach - (zoom - @camera.zoom))
      and two_to(reach - F.significand_bits + 1) <= decoded_f64(@tolerance).exact()
  }

  range = F.exponent_range
  zoomed_by = try @zoomed_by(zoom)

  // Floats may be 2^spacing apart, which is at most half of the tolerance. The other half is for
  // the rounding in drawing them.
  spacing = exponent_of(@tolerance) - 1

  // They mustn't underflow or overflow, in the frame's units or in the screen's.
  if spacing < max(zoomed_by, 0) - range { return none }
  reach = min(spacing + F.significand_bits, min(zoomed_by, 0) + range)
  proof meaning.two_to_grows(reach - F.significand_bits + 1, spacing + 1)
  reach
}

// Rounds a tolerance down to a power of two. Every subnormal gives -1023, which no frame can meet.
fn exponent_of(tolerance: Tolerance) -> Int {
  spec float = decoded_f64(tolerance)

  claim -1023 <= result <= 1023 and float.exact() < two_to(result + 1)
  claim result == -1023 or two_to(result) <= float.exact()

  proof meaning.exponents_add(float.spacing, 52)
  Int(tolerance.bits() >> 52) - 1023
}
