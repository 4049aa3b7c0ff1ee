import ./coordinate { Coordinate }
import ./frame { Frame, Grid, Local, NeedsRecentering, View }
import ./model { exact_float, value_of }
import ./position { Position }
import ./rounding { Precision }
import ./scenes {
  Mark, Scene, Stroke, check_cut, exactly, home, home_cutter, home_frame, image_of, long_sum,
  marked, plain_view, point, stops_in_view, view_on,
}

fn check_point<n>(view: View<n>, marks: [Mark]) {
  (spot, radius) = (marked(view, marks), exact_float(view.radius))
  expect view.shows_point(spot)
    == image_of(view.camera, spot).all(x => x.abs().compare(radius) <= 0)
}

test "a point is shown just when big integers put it in view" (scene: Scene, marks: [Mark; 4]) {
  check_point(scene.view<1>(), marks)
  check_point(scene.view<2>(), marks)
  check_point(scene.view<4>(), marks)
}

test "a point on the view's edge is in view, and one just past it isn't" {
  expect home.shows_point(point(["1000", "0"])) and home.shows_point(point(["0", "-1000"]))
  expect not home.shows_point(point(["1000 + 2^-500", "0"]))
  expect not home.shows_point(point(["0", "-1000 - 2^-500"]))
}

fn check_box<n>(view: View<n>, first: [Mark], second: [Mark]) {
  (a, b, radius) = (marked(view, first), marked(view, second), exact_float(view.radius))
  var overlaps = true
  for i in 0..n {
    ends = [image_of(view.camera, a)[i], image_of(view.camera, b)[i]]
    if not ends.any(x => x.compare(radius) <= 0) { overlaps = false }
    if not ends.any(x => x.compare(radius.neg()) >= 0) { overlaps = false }
  }

  expect view.shows_box(a, b) == overlaps
}

test "a box is shown just when it overlaps the view" (scene: Scene, a: [Mark; 4], b: [Mark; 4]) {
  check_box(scene.view<1>(), a, b)
  check_box(scene.view<2>(), a, b)
  check_box(scene.view<4>(), a, b)
}

test "a box is solid, so one that surrounds the view is shown" {
  (a, b) = (point(["2^400", "-2^400"]), point(["-2^400", "2^400"]))
  expect home.shows_box(a, b)
}

fn check_cut_box<n, F: Precision>(scene: Scene, first: [Mark], second: [Mark]) {
  (view, frame) = (scene.view<n>(), scene.frame<n, F>())
  (a, b) = (marked(view, first), marked(view, second))
  cut = frame.cutter(view).cut_box(a, b)
  expect (cut is not none) == view.shows_box(a, b)
  (low, high) = cut else return

  // Where two ranges overlap, they share the middle two of their four ends.
  edges = [view.radius, -view.radius].map(r => view.camera.unapply(Position.from_floats([r; n])))
  var lowest = Position<n>.origin(), highest = Position<n>.origin()
  for i in 0..n {
    var ends: List<Coordinate> = [a.axes[i], b.axes[i], edges[0].axes[i], edges[1].axes[i]]
    ends.sort_with((x, y) => value_of(x).compare(value_of(y)) < 0)
    lowest.axes[i] = ends[1]
    highest.axes[i] = ends[2]
  }

  expect frame.local(lowest) == low and frame.local(highest) == high
}

test "a box is cut to its overlap with the view" (scene: Scene, a: [Mark; 4], b: [Mark; 4]) {
  check_cut_box<1, F64>(scene, a, b)
  check_cut_box<2, F32>(scene, a, b)
  check_cut_box<3, F64>(scene, a, b)
  check_cut_box<4, F32>(scene, a, b)
}

test "a box's corners may be far away, and in any order" {
  (a, b) = (point(["2^400", "-7"]), point(["20", "2^400"]))
  expect home_cutter().cut_box(a, b) == (exactly(20, -7), exactly(1000, 1000))
  expect home_cutter().cut_box(b, a) == (exactly(20, -7), exactly(1000, 1000))
}

test "a box is in view though its diagonal isn't" {
  (a, b) = (point(["0", "2000 + 2^-500"]), point(["2000", "0"]))
  expect home.shows_box(a, b)
  expect home_cutter().cut_box(a, b) == (exactly(0, 0), exactly(1000, 1000))
}

test "a box that only touches the view is cut flat" {
  far = point(["2^90", "2^90"])
  expect home_cutter().cut_box(point(["1000", "5"]), far) == (exactly(1000, 5), exactly(1000, 1000))
  expect home_cutter().cut_box(point(["1000 + 2^-500", "5"]), far) is none
}

test "cutting is refused just when the frame needs recentering" {
  // F32s under 2^16 are at most 2^-8 apart, which is half of the tolerance once that's rounded
  // down.
  limit = (1 << 16) - 1000
  (near, far) =
    (view_on(Position.from_ints([0, limit - 1]), 0), view_on(Position.from_ints([0, limit]), 0))
  expect not home_frame.needs_recentering(near) and home_frame.needs_recentering(far)
  expect home_frame.cutter(near) succeeds
  expect home_frame.cutter(far) fails NeedsRecentering {}
}

fn check_segment<n>(view: View<n>, stroke: Stroke) {
  (from, to) = stroke.ends(view)
  expect view.shows_segment(from, to) == (stops_in_view(view, from, to).size > 0)
}

test "a segment is shown just when the model finds some of it" (scene: Scene, stroke: Stroke) {
  check_segment(scene.view<1>(), stroke)
  check_segment(scene.view<2>(), stroke)
  check_segment(scene.view<3>(), stroke)
  check_segment(scene.view<4>(), stroke)
}

test "a segment that touches the view's corner is shown, and one that only just misses isn't" {
  expect home.shows_segment(point(["0", "2000"]), point(["2000", "0"]))
  expect not home.shows_segment(point(["0", "2000 + 2^-500"]), point(["2000", "0"]))
}

test "a view with no radius finds a stroke that goes through its one point" {
  (from, to) = (point(["0", "0"]), point(["900", "300"]))
  expect View { ..view_on(point(["3", "1"]), 0), radius: 0.0 }.shows_segment(from, to)
  expect not View { ..view_on(point(["3", "1 + 2^-9000"]), 0), radius: 0.0 }.shows_segment(from, to)
}

fn check_cut_segment<n, F: Precision + Float>(scene: Scene, stroke: Stroke) {
  (from, to) = stroke.ends(scene.view<n>())
  check_cut(scene.frame<n, F>(), scene.view<n>(), from, to)
}

test "a cut segment's ends are the floats nearest to the model's" (scene: Scene, stroke: Stroke) {
  check_cut_segment<1, F32>(scene, stroke)
  check_cut_segment<2, F32>(scene, stroke)
  check_cut_segment<2, F64>(scene, stroke)
}

test "a cut segment's ends are the nearest floats in three or four dimensions" (
  scene: Scene,
  stroke: Stroke,
) {
  check_cut_segment<3, F64>(scene, stroke)
  check_cut_segment<4, F32>(scene, stroke)
}

// The marks above share the camera's pieces, and these ends don't.
fn check_after_a_dive<n, F: Precision + Float>(scene: Scene, stroke: Stroke, grid: Grid?) {
  (from, to) = stroke.ends(view_on(Position<n>.origin(), scene.zoom))
  var view = scene.view<n>()
  left_over = view.camera.center.plus(view.camera.center.scaled(-600))
  view.camera.center = left_over.scaled(-400 - scene.zoom)
  check_cut(Frame<n, F>.new(view, 0.01, grid), view, from, to)
}

test "a cut segment's ends are the nearest floats when only the camera has many pieces" (
  scene: Scene,
  stroke: Stroke,
  grid: Grid?,
) {
  check_after_a_dive<2, F32>(scene, stroke, grid)
  check_after_a_dive<3, F64>(scene, stroke, grid)
}

test "a stroke is cut to a view that's far smaller than its ends' floats could resolve" {
  view = view_on(point(["3", "1 + 2^-193"]), 200)
  frame = Frame<2, F32>.new(view, 0.01)
  (from, to) = (point(["0", "0"]), point(["900", "300"]))
  expect view.shows_segment(from, to) and not view.shows_point(from) and not view.shows_point(to)

  (first, last) = frame.cutter(view).cut_segment(from, to) else panic("the stroke is in view")
  expect first.at == [F32(-1000), F32(-461.333343505859375)] and first.error > 0.0
  expect last.at == [F32(1000), F32(205.3333282470703125)] and last.error > 0.0
  expect frame.cutter(view).cut_segment(to, from) == (last, first)
}

// The last of these is as far out as bytes are loaded, and is beyond what `scaled` accepts.
test "the gap between a segment's scales costs nothing, and is never refused" {
  far = Coordinate.times_power(1, each(i128(1_000_000_000), i128(Int.max_value()), i128(1) << 67))
  five = Coordinate.from_int(5)
  from = Position { axes: [far.negated(), five.minus(far)] }
  to = Position { axes: [far, five.plus(far)] }
  expect home_cutter().cut_segment(from, to) == (exactly(-1000, -995), exactly(995, 1000))
}

test "a segment is cut exactly when its ends have many pieces, with vast gaps between them" {
  var far = Coordinate.zero()
  for i in -50..50 {
    far = far.plus(Coordinate.times_power(2 * i + 1, i * i * i * 1_000_000_007))
  }

  (middle, half) = (point(["0", "5"]), Position { axes: [far.plus(far), far] })
  expect home_cutter().cut_segment(middle.minus(half), middle.plus(half))
    == (exactly(-1000, -495), exactly(1000, 505))
}

test "a segment can be cut at the deepest and the widest zoom" {
  view = view_on(point(["0", "0"]), each(Int.max_value(), Int.min_value()))
  (far, tiny) = (Coordinate.times_power(1, 1 << 67), Coordinate.times_power(1, -(1 << 67)))
  (from, to) = (Position { axes: [far.negated(), tiny] }, Position { axes: [far, tiny] })
  (first, last) =
    Frame<2, F32>.new(view, 0.01).cutter(view).cut_segment(from, to) else panic("it's shown")
  expect first.at == [F32(-1000), F32(0)] and last.at == [F32(1000), F32(0)] and last.error > 0.0
}

test "a segment that only touches the view gives that point twice" {
  (corner, to) = (exactly(1000, 1000), point(["2000", "0"]))
  expect home_cutter().cut_segment(point(["0", "2000"]), to) == (corner, corner)
  expect home_cutter().cut_segment(point(["0", "2000 + 2^-500"]), to) is none
}

test "a segment's own ends may be equal" {
  (inside, outside) = (point(["1000", "7"]), point(["1001", "7"]))
  expect home_cutter().cut_segment(inside, inside) == (exactly(1000, 7), exactly(1000, 7))
  expect home_cutter().cut_segment(outside, outside) is none
}

test "a segment is cut in three dimensions" {
  view = plain_view<3>()
  (from, to) = (point(["1", "2", "3"]), point(["2^300 + 1", "2^301 + 2", "-2^299 + 3"]))
  (first, last) =
    Frame<3, F64>.new(view, 0.01).cutter(view).cut_segment(from, to) else panic("it's shown")
  expect first.at == [1.0, 2.0, 3.0] and first.error == 0.0
  expect last.at == [500.0, 1000.0, -246.5] and last.error == 0.0
}

test "a cut end's error is that of its worst axis, whichever that is" {
  (third, far_third) = (F32(1) / 3, F32(1000) / 3)
  (to, at) = each(
    ([3000, 1, 1000], [F32(1000), third, far_third]),
    ([3000, 1000, 1], [F32(1000), far_third, third]),
    ([1000, 3000, 1], [far_third, F32(1000), third]),
  )

  view = plain_view<3>()
  frame = Frame<3, F32>.new(view, 0.01)
  cut = frame.cutter(view).cut_segment(Position.origin(), Position.from_ints(to))
  expect cut?.1 == Local { at, error: 1.0.ldexp(-16) }
}

test "a segment is cut to the view in the frame's floats, until the frame needs recentering" {
  var frame = home_frame
  (from, to) = (point(["-2^90", "8"]), point(["2^90", "8"]))
  near = view_on(point(["100", "0"]), 1)
  expect frame.cutter(near).cut_segment(from, to) == (exactly(-400, 8), exactly(600, 8))
  expect frame.placement(near)?.on_screen([-400, 8]) == [F32(-1000), F32(16)]
  expect frame.placement(near)?.on_screen([600, 8]) == [F32(1000), F32(16)]

  far = view_on(point(["2^40", "0"]), 1)
  expect far.shows_segment(from, to)
  expect frame.cutter(far) fails NeedsRecentering {}
  frame.recenter(far)
  expect frame.cutter(far).cut_segment(from, to) == (exactly(-1000, 16), exactly(1000, 16))
}

test "a plain segment is cut exactly by a camera with many pieces" {
  view = view_on(point([long_sum, long_sum]), 0)
  frame = Frame<2, F32>.new(view, 0.01)
  cut = frame.cutter(view).cut_segment(point(["-9000", "-4500"]), point(["9000", "4500"]))
  (first, last) = cut else panic("the segment is in view")
  expect first.at == [F32(-1000), F32(-500)] and last.at == [F32(1000), F32(500)]
  expect first.error > 0.0 and last.error > 0.0
}

test "the finest of a camera's many pieces decides whether a segment touches the view" {
  (from, to) = (point(["-9000", "11000"]), point(["11000", "-9000"]))
  center = point([long_sum, "0"]).minus(point(["0", long_sum]))
  (touching, corner) = (view_on(center, 0), exactly(1000, 1000))
  expect touching.shows_segment(from, to)
  expect Frame<2, F32>.new(touching, 0.01).cutter(touching).cut_segment(from, to)
    == (corner, corner)

  missing = view_on(center.minus(point(["0", "2^-20000"])), 0)
  expect not missing.shows_segment(from, to)
  expect Frame<2, F32>.new(missing, 0.01).cutter(missing).cut_segment(from, to) is none
}

test "a camera's many pieces decide whether a box is in view, and count in its corners' errors" {
  (a, b) = (point(["1000", "-5000"]), point(["5000", "5000"]))
  showing = view_on(point([long_sum, "0"]), 0)
  expect showing.shows_box(a, b)
  expect Frame<2, F32>.new(showing, 0.01).cutter(showing).cut_box(a, b)
    == (Local { ..exactly(1000, -1000), error: 1.0.ldexp(-15) }, exactly(1000, 1000))

  missing = view_on(showing.camera.center.negated(), 0)
  expect not missing.shows_box(a, b)
  expect Frame<2, F32>.new(missing, 0.01).cutter(missing).cut_box(a, b) is none
}
