import big { Integer }
import ./model { Digits, NearPower, built_point, exact_float, on_axes, times_power }
import ./scenes { home, image_of, plain_view, view_on }

// How far some floats are from where a camera puts a point, on each axis.
fn misses<n, F: Precision>(
  floats: [F; n],
  camera: Transform<n>,
  point: Position<n>,
) -> List<Integer> {
  image = image_of(camera, point)
  List.filled_by(n, i => image[i].sub(exact_float(F64(floats[i]))).abs())
}

fn at_most(a: Integer, b: Integer) -> Bool { a.compare(b) <= 0 }

// The gap from a float to the next one outward, which is the wider of its two.
fn gap_at<F: Precision>(x: F) -> F64 {
  size = F64(x).abs()
  if F.significand_bits == 24 {
    F64(F32(size).nextafter(F32.infinity())) - size
  } else {
    size.nextafter(F64.infinity()) - size
  }
}

// Moves a view by whole pixels times 2^power, and then zooms it about the middle of the screen.
fn moved<n>(view: View<n>, pixels: [Int; n], power: Int, zoom: Int) -> View<n> {
  pan = Transform.panning(Position.from_ints(pixels).scaled(power))
  View { ..view, camera: view.camera.then(pan).then(Transform.zooming(zoom, Position.origin())) }
}

// The view's corners, its middle and one other point, and a point near each whose digits go far
// below any float's.
fn points_in<n>(view: View<n>) -> List<Position<n>> {
  var spots: List<[F64; n]> = [
    [0.0; n],
    on_axes<n, F64>([0.3, -0.7, 0.9, -0.1].map(x => x * view.radius)),
  ]
  for corner in 0..(1 << n) {
    sides =
      List.filled_by(n, axis => if (corner >> axis) % 2 == 0 { view.radius } else { -view.radius })
    spots.push(on_axes<n, F64>(sides))
  }

  var points = List<Position<n>>()
  for spot in spots {
    image = Position.from_floats(spot)
    points.push(view.camera.unapply(image))
    points.push(view.camera.unapply(image.minus(image.scaled(-21)).minus(image.scaled(-90))))
  }

  points
}

fn expect_within_error<n, F: Precision>(frame: Frame<n, F>, point: Position<n>) {
  local = frame.local(point) else return
  for miss in misses(local.at, frame.camera, point) {
    expect at_most(miss, exact_float(local.error))
  }

  expect frame.local(frame.position(local.at)) == Local { at: local.at, error: 0.0 }
}

fn check_error_bound<n>(center: [Digits], offset: [Digits], zoom: Int) {
  view = View { camera: Transform { center: built_point<n>(center), zoom }, radius: 1000.0 }
  point = view.camera.center.plus(built_point<n>(offset))
  expect_within_error(Frame<n, F32>.new(view, 0.01), point)
  expect_within_error(Frame<n, F64>.new(view, 0.01), point)
}

test "floats are within their error bound" (
  center: [Digits; 4],
  offset: [Digits; 4],
  zoom: NearPower,
) {
  check_error_bound<1>(center, offset, zoom)
  check_error_bound<2>(center, offset, zoom)
  check_error_bound<3>(center, offset, zoom)
  check_error_bound<4>(center, offset, zoom)
}

// Returns whether the frame would draw the view without being recentered.
fn check_fine_or_asks<n, F: Precision + Float>(frame: Frame<n, F>, view: View<n>) -> Bool {
  expect (frame.placement(view) is none) == frame.needs_recentering(view)
  placement = frame.placement(view) else return false

  zoomed_by = view.camera.zoom - frame.camera.zoom
  tolerance = exact_float(frame.tolerance)
  for point in points_in(view) {
    local = frame.local(point) else panic("a point in view has no floats")
    expect at_most(times_power(exact_float(local.error), zoomed_by), tolerance)
    for x in local.at {
      expect at_most(times_power(exact_float(gap_at(x)), zoomed_by), tolerance)
    }

    for miss in misses(placement.on_screen(local.at), view.camera, point) {
      expect at_most(miss, tolerance)
    }
  }

  true
}

type Pan = Int where -4000 <= it <= 4000
type SmallPower = Int where -12 <= it <= 12
type Move = pan([Pan; 4], SmallPower) | zoom(SmallPower) | leap(NearPower)
type Moves = List<Move> where it.size <= 10

fn check_journey<n, F: Precision + Float>(
  center: [Digits],
  tolerance: F64,
  moves: Moves,
  grid: Grid? = none,
) {
  var view = View { camera: Transform { center: built_point<n>(center), zoom: 0 }, radius: 960.0 }
  var frame = Frame<n, F>.new(view, tolerance, grid)
  for move in moves {
    view = match move {
      :pan(pixels, power) => moved(view, on_axes<n, Int>(pixels.map(x => Int(x))), power, 0)
      :zoom(power) => moved(view, [0; n], 0, power)
      :leap(power) => moved(view, [0; n], 0, power)
    }

    if not check_fine_or_asks(frame, view) {
      frame.recenter(view)
      expect check_fine_or_asks(frame, view)
    }
  }
}

test "a frame is fine enough all through a journey, or asks" (center: [Digits; 2], moves: Moves) {
  check_journey<2, F32>(center, 0.01, moves)
  check_journey<2, F64>(center, 1e-10, moves)
}

test "a frame in three dimensions is fine enough all through a journey, or asks" (
  center: [Digits; 3],
  moves: Moves,
) {
  check_journey<3, F32>(center, 0.01, moves)
  check_journey<3, F64>(center, 1e-10, moves)
}

test "a frame in one or four dimensions is fine enough all through a journey, or asks" (
  center: [Digits; 4],
  moves: Moves,
) {
  check_journey<1, F64>(center, 1e-10, moves)
  check_journey<4, F32>(center, 0.01, moves)
}

test "a frame with a grid is fine enough all through a journey, or asks" (
  center: [Digits; 3],
  moves: Moves,
  grid: Grid,
) {
  check_journey<2, F32>(center, 0.01, moves, grid)
  check_journey<3, F64>(center, 1e-10, moves, grid)
}

const home_in_space = plain_view<3>()

fn along(axis: Int, length: Int) -> [Int; 3] {
  var offset = [0; 3]
  offset[axis] = length
  offset
}

test "any one axis of three can set the error, or be too far for a float" {
  axis = each(0..3)
  frame = Frame<3, F32>.new(home_in_space, 0.01)

  // F32s are 2^7 apart from 2^30 up, and the other two axes are exact.
  local = frame.local(Position.from_ints(along(axis, (1 << 30) + 1))) else panic("2^30 is an F32")
  expect frame.position(local.at) == Position.from_ints(along(axis, 1 << 30))
  expect local.error == 64.0
  expect frame.local(Position.from_ints(along(axis, 1)).scaled(128)) is none
}

test "a pan along any one axis of three makes a frame ask" {
  (axis, direction) = (each(0..3), each(1, -1))
  frame = Frame<3, F32>.new(home_in_space, 0.125)
  limit = (1 << 20) - 1000
  expect check_fine_or_asks(frame, moved(home_in_space, along(axis, direction * (limit - 1)), 0, 0))
  expect frame.needs_recentering(moved(home_in_space, along(axis, direction * limit), 0, 0))
}

test "floats that were kept are drawn in a view that has zoomed in or out" {
  (zoom, scale, pixels) = each((3, 8.0, [592.0, -96.0]), (-3, 0.125, [9.25, -1.5]))
  frame = Frame<2, F64>.new(home, 0.01)
  placement = frame.placement(moved(home, [10, 4], 0, zoom)) else panic("it has hardly moved")
  expect placement == Placement { center: [-10.0, -4.0], scale }
  expect placement.on_screen([64.0, -16.0]) == pixels
}

test "a frame keeps going until the view's edge reaches its limit" {
  // F32s under 2^20 are at most 1/16 apart, which is half of the tolerance.
  frame = Frame<2, F32>.new(home, each(0.125, 0.24))
  (x, y) = each((1, 0), (-1, 0), (0, 1), (0, -1))
  limit = (1 << 20) - 1000
  expect check_fine_or_asks(frame, moved(home, [x * (limit - 1), y * (limit - 1)], 0, 0))
  expect frame.needs_recentering(moved(home, [x * limit, y * limit], 0, 0))
}

test "zooming in away from the center uses up the tolerance" {
  frame = Frame<2, F32>.new(home, 0.125)
  expect check_fine_or_asks(frame, moved(home, [512, 0], 0, 10))
  expect frame.needs_recentering(moved(home, [512, 0], 0, 11))
}

test "zooming at the center asks before the floats overflow or underflow" {
  tolerance = each(0.001, 1.0, 1e30, F64.max_value())
  view = View { ..home, radius: each(0.0, 1000.0) }
  (single, double) = (Frame<2, F32>.new(view, tolerance), Frame<2, F64>.new(view, tolerance))
  for zoom in -160..=160 by 4 {
    fine = check_fine_or_asks(single, moved(view, [0, 0], 0, zoom))
    expect fine or zoom.abs() > 100
  }

  for zoom in -1100..=1100 by 25 {
    fine = check_fine_or_asks(double, moved(view, [0, 0], 0, zoom))
    expect fine or zoom.abs() > 1000
  }
}

test "zooming in with a tiny tolerance asks before the subnormal floats are too coarse" {
  view = View { ..home, radius: 0.0 }
  frame = Frame<2, F32>.new(view, 1e-30)
  for zoom in 0..=130 {
    fine = check_fine_or_asks(frame, moved(view, [0, 0], 0, zoom))
    expect fine or zoom > 20
  }
}

// Finds the widest view that a frame accepts after a zoom, and draws it, both as it is and with
// most of its radius traded for a pan.
fn check_widest<F: Precision + Float>(tolerance: F64, zoom: Int) {
  start = View { ..home, radius: 0.0 }
  frame = Frame<2, F>.new(start, tolerance)
  zoomed = moved(start, [0, 0], 0, zoom)
  radii = List.filled_by(2098, i => F64.max_value().ldexp(-i))
  too_wide = radii.partition_point(radius => frame.needs_recentering(View { ..zoomed, radius }))
  radius = radii.get(too_wide) else return
  expect check_fine_or_asks(frame, View { ..zoomed, radius })

  pan = Transform.panning(Position.from_floats([0.7 * radius, -0.6 * radius]))
  expect check_fine_or_asks(frame, View { camera: zoomed.camera.then(pan), radius: radius / 4.0 })
}

test "the widest view that a frame accepts is drawn well, whatever the tolerance and zoom" {
  for zoom in [-160, -126, -30, 0, 30, 126, 160] {
    for tolerance in [1e-37, 0.3, 1e30, 1e300] { check_widest<F32>(tolerance, zoom) }
  }

  for zoom in [-1080, -1022, -60, 0, 60, 1022, 1080] {
    for tolerance in [1e-307, 0.3, F64.max_value()] { check_widest<F64>(tolerance, zoom) }
  }
}

fn asks<F: Precision>(tolerance: F64, zoom: Int, radius: F64) -> Bool {
  frame = Frame<2, F>.new(View { ..home, radius: 0.0 }, tolerance)
  frame.needs_recentering(moved(View { ..home, radius }, [0, 0], 0, zoom))
}

// The normal floats start at 2^-range.
fn check_limits<F: Precision>(range: Int) {
  loosest = F64.max_value()
  for direction in [1, -1] {
    expect not asks<F>(loosest, direction * range, 0.0)
    expect asks<F>(loosest, direction * (range + 1), 0.0)
  }

  // The view's edge has to be under 2^range, both in the frame and on the screen.
  for (zoom, edge) in [(-5, 1.0.ldexp(range - 5)), (5, 1.0.ldexp(range))] {
    expect not asks<F>(loosest, zoom, edge.nextafter(0.0))
    expect asks<F>(loosest, zoom, edge)
  }

  // Half of the tolerance has to be a normal float in both.
  tightest = 2.0.ldexp(-range)
  expect asks<F>(tightest.nextafter(0.0), 0, 0.0) fails TooCoarse { .. }
  expect not asks<F>(tightest, -5, 0.0) and not asks<F>(tightest, 0, 0.0)
  expect asks<F>(tightest, 1, 0.0)
}

test "a frame keeps going until its floats are near overflow or underflow" {
  check_limits<F32>(126)
  check_limits<F64>(1022)
}

test "a fraction of a unit in the radius counts, as it has to in clip space" {
  // F32s under 2 are at most 2^-23 apart, which is half of the tolerance.
  view = View { ..home, radius: 1.75 }
  frame = Frame<2, F32>.new(view, 1.0.ldexp(-22))
  expect check_fine_or_asks(frame, moved(view, [255, 0], -10, 0))
  expect frame.needs_recentering(moved(view, [256, 0], -10, 0))
}

test "recentering moves a frame that wasn't asking, and keeps its tolerance" {
  var frame = Frame<3, F32>.new(home_in_space, 0.01)
  view = moved(home_in_space, [1, 2, 3], 0, 1)
  expect not frame.needs_recentering(view)
  frame.recenter(view)
  expect frame.camera == view.camera and frame.tolerance == 0.01
}

test "a tolerance that no centering can meet is refused" {
  expect Frame<2, F32>.new(home, 1e-5) fails TooCoarse { .. }
  expect Frame<2, F32>.new(View { ..home, radius: 0.0 }, 1e-50) fails TooCoarse { .. }
  expect Frame<2, F64>.new(home, 1e-5) succeeds

  var frame = Frame<2, F32>.new(home, 0.01)
  expect frame.recenter(View { ..moved(home, [5, 5], 0, 0), radius: 1e9 }) fails TooCoarse { .. }
  expect frame.camera == home.camera
}

test "a refusal names the view's radius and the frame's tolerance" {
  (radius, tolerance) = (each(1e9, 3.5e12), each(0.01, 0.5))
  var frame = Frame<2, F32>.new(home, tolerance)
  frame.recenter(View { ..home, radius }) catch e {
    expect e == TooCoarse { radius, tolerance }
    return
  }

  panic("the view should have been refused")
}

test "neighbors get their own floats at the ends of the range" {
  zoom = each(Int.max_value(), -Int.max_value() + 200)
  center = Position.from_ints([3, -5]).scaled(Int.max_value() - 100)
  view = View { camera: Transform { center, zoom }, radius: 1000.0 }
  frame = Frame<2, F32>.new(view, 0.01)
  expect frame.local(view.camera.unapply(Position.from_ints([7, -1])))?.at == [F32(7), F32(-1)]
  expect frame.needs_recentering(View { ..view, camera: Transform { center, zoom: -zoom } })
}

test "a position beyond the floats' range has none" {
  expect Frame<2, F32>.new(home, 0.01).local(Position.from_ints([0, 1]).scaled(128)) is none
}

test "a frame can have the lowest zoom, but its floats only have positions from the next one up" {
  widest = Frame<2, F32>.new(view_on(Position<2>.origin(), Int.min_value()), 0.01)
  expect widest.position([1, 0]) fails OutOfRange {}

  next = Frame<2, F32>.new(view_on(Position<2>.origin(), Int.min_value() + 1), 0.01)
  expect next.position([1, 0]) == scenes.point(["2^9223372036854775807", "0"])
}

test "floats that aren't finite stand for no position" {
  var at = [F32(1); 3]
  at[each(0..3)] = each(F32.infinity(), -F32.infinity(), F32.nan())
  expect Frame<3, F32>.new(home_in_space, 0.01).position(at) fails NotFinite {}
}

test "a radius may be 0, a tolerance may not, and neither may be negative or infinite" {
  expect Radius.of(0.0) is not none and Tolerance.of(5e-324) is not none
  expect Tolerance.of(0.0) is none
  bad = each(-5e-324, F64.infinity(), F64.nan())
  expect Radius.of(bad) is none and Tolerance.of(bad) is none
}

type FinePan = Int where -(1 << 30) <= it <= 1 << 30

// The tolerance is the least that a frame accepts for this radius, and the pan leaves the view's
// edge just inside the frame's limit.
fn check_tightest<F: Precision + Float>(tolerance: F64, pan: [Int; 2], zoom: Int) {
  view = View { ..home, radius: 1_000_000.0 }
  expect Frame<2, F>.new(view, tolerance.nextafter(0.0)) fails TooCoarse { .. }
  expect check_fine_or_asks(Frame<2, F>.new(view, tolerance), moved(view, pan, -15 - zoom, zoom))
}

test "drawing is within the tolerance when that is as tight as it can be" (x: FinePan, y: FinePan) {
  for zoom in [-7, 0, 7] {
    check_tightest<F32>(0.125, [x, y], zoom)
    check_tightest<F64>(1.0.ldexp(-32), [x, y], zoom)
  }
}
