// Turns the positions near a camera into ordinary floats.
import ./coordinate { Coordinate, NotFinite, OutOfRange }
import ./meaning { decoded_f64, distance, two_to }
import ./position { Position }
import ./rounding { Precision, is_within, power_of_two, rounded_difference }
import ./transform { Transform }

// These are in the screen's units, such as pixels.
pub type Radius = F64 where it.is_finite() and it >= 0.0
pub type Tolerance = F64 where it.is_finite() and it > 0.0

// The points that the camera takes to within `radius` of the middle of the screen, on every axis.
pub data View<n> { camera: Transform<n>, radius: Radius }

// The view's radius in the world's units.
internal fn View.world_radius<n>(self) -> Coordinate {
  claim result.exact_scaled(@camera.zoom) == decoded_f64(@radius).exact()

  radius = Coordinate.from_float(@radius) catch _ { panic("a Radius is finite") }
  in_world = radius.shifted(-i128(@camera.zoom))
  proof meaning.sum_scales(in_world.pieces, [], radius.pieces, -@camera.zoom, @camera.zoom)
  in_world
}

// A frame's floats are screen coordinates for the camera that it was last centered on. They stay
// good while the real camera moves, so they can be kept in a vertex buffer until it's recentered.
pub type Frame<n, F: Precision> {
  pub readonly camera: Transform<n>,
  pub readonly tolerance: Tolerance,
}

// A position in a frame. On each axis, the truth is at most `error` away from `at`.
pub data Local<n, F: Precision> { at: [F; n], error: F64 }

// How to draw a frame's floats in one view: `(at - center) * scale` is a point's place on the
// screen. These are what a vertex shader needs.
pub data Placement<n, F: Precision> { center: [F; n], scale: F }

// For a point in the view, this is within the frame's tolerance of its true place.
pub fn Placement.on_screen<n, F: Precision + Float>(self, at: [F; n]) -> [F; n] {
  var pixels = at
  for i in 0..n { pixels[i] = (at[i] - @center[i]) * @scale }
  pixels
}

// Even a frame that's centered on the view would be too coarse for it.
pub data TooCoarse { radius: F64, tolerance: F64 }

TooCoarse is Shown {
  fn text(self) -> Text {
    "these floats can't cover a view of radius {@radius} with a tolerance of {@tolerance}"
  }
}

// Returns a frame that's centered on the view.
pub fn Frame.new<n, F: Precision>(view: View<n>, tolerance: Tolerance) -> Frame<n, F>
    fails TooCoarse {
  claim if succeeds { not result.needs_recentering(view) }

  frame = Frame<n, F> { camera: view.camera, tolerance }
  if frame.needs_recentering(view) { fail TooCoarse { radius: view.radius, tolerance } }
  frame
}

// Centers the frame on the view. Any floats that it gave before then have to be worked out again.
pub fn Frame.recenter<n, F: Precision>(edit self, view: View<n>) fails TooCoarse {
  claim if succeeds { not @needs_recentering(view) } else { identical(self, old self) }

  self = Frame<n, F>.new(view, @tolerance)
}

// Returns the floats nearest to a position, or none if it's too far away for them, which can't
// happen within a view that needs no recentering.
pub fn Frame.local<n, F: Precision>(self, position: Position<n>) -> Local<n, F>? {
  claim if result is some(local) {
    every i in 0..n {
      is_within(local.at[i], @camera.image(position, i), local.error)
    }
  }

  var local = Local<n, F> { at: [F.from_low_bits(0); n], error: 0.0 }
  for i in 0..n {
    invariant decoded_f64(local.error).is_finite and decoded_f64(local.error).count >= 0
    invariant every done in 0..i {
      is_within(local.at[done], @camera.image(position, done), local.error)
    }

    rounded = try rounded_difference<F>(position.axes[i], @camera.center.axes[i], @camera.zoom)
    proof meaning.floats_are_ordered(local.error, rounded.error)
    proof meaning.floats_are_ordered(rounded.error, local.error)
    local.at[i] = rounded.value
    local.error = max(local.error, rounded.error)
  }

  local
}

// Returns the exact position that some of this frame's floats stand for.
pub fn Frame.position<n, F: Precision>(self, at: [F; n]) -> Position<n>
    fails NotFinite | OutOfRange {
  var widened = [0.0; n]
  for i in 0..n { widened[i] = F64(at[i]) }
  @camera.unapply(Position.from_floats(widened))
}

// If this is false, then everywhere in the view the frame's floats are finite, and are no further
// apart on the screen than the tolerance. Ask it before drawing each new view.
pub fn Frame.needs_recentering<n, F: Precision>(self, view: View<n>) -> Bool {
  claim result
    or (@reach(view.camera.zoom) is some(reach) and every i in 0..n {
      distance(view.camera.center.exact(i), @camera.center.exact(i)) + view.world_radius().exact()
        < two_to(reach - view.camera.zoom)
    })

  reach = @reach(view.camera.zoom) else return true
  room = Coordinate.times_power(1, i128(reach) - view.camera.zoom).minus(view.world_radius())
  for i in 0..n {
    drift = view.camera.center.axes[i].minus(@camera.center.axes[i]).abs()
    if drift.compare(room) >= 0 { return true }
  }

  false
}

// Returns none exactly when the frame needs recentering, so a stale frame can't be drawn.
pub fn Frame.placement<n, F: Precision>(self, view: View<n>) -> Placement<n, F>? {
  if @needs_recentering(view) { return none }

  center = @local(view.camera.center) else panic("a view's center is within the frame's reach")
  Placement { center: center.at, scale: power_of_two<F>(view.camera.zoom - @camera.zoom) }
}

// On a screen with this zoom, the floats are good out to 2^reach from the frame's center. Returns
// none if they're no good anywhere.
internal fn Frame.reach<n, F: Precision>(self, zoom: Int) -> Int? {
  range = F.exponent_range
  zoomed_by = try zoom.checked_sub(@camera.zoom)
  if not (-range <= zoomed_by <= range) { return none }

  // Floats may be 2^spacing apart, which is at most half of the tolerance. The other half is for
  // the rounding in drawing them.
  spacing = @tolerance.frexp().1 - 2

  // They mustn't underflow or overflow, in the frame's units or in the screen's.
  if spacing < max(zoomed_by, 0) - range { return none }
  min(spacing + F.significand_bits, min(zoomed_by, 0) + range)
}
