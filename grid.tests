// Frames that are centered on a grid.
import ./coordinate { Coordinate }
import ./frame { Frame, Grid, TooCoarse, View }
import ./model { exact, exact_float, nearest_multiple, times_power, value_of }
import ./position { Position }
import ./rounding { Precision }
import ./scenes {
  Mark, Scene, Stroke, check_cut, exactly, home, marked, plain_view, point, view_on,
}

fn view_at(x: Int, y: Int) -> View<2> { view_on(Position.from_ints([x, y]), 0) }

// The grid's spacing is 4096.
fn on_grid(view: View<2>) -> Frame<2, F32> { Frame<2, F32>.new(view, 0.01, grid: 12) }

test "a frame is centered on the nearest grid point, and the picture doesn't move" {
  (view, spot) = (view_at(5000, -7000), point(["5100", "-7050"]))
  frame = on_grid(view)
  expect frame.camera == view_at(4096, -8192).camera
  expect frame.local(spot) == exactly(1004, 1142)
  expect frame.placement(view)?.on_screen([1004, 1142]) == [F32(100), F32(-50)]

  plain = Frame<2, F32>.new(view, 0.01)
  expect plain.camera == view.camera and plain.local(spot) == exactly(100, -50)
}

test "a camera nearby gets the same center and the same floats" {
  view = view_at(4500, -7900)
  frame = on_grid(view)
  expect frame.camera == view_at(4096, -8192).camera
  expect frame.local(point(["5100", "-7050"])) == exactly(1004, 1142)
  expect frame.placement(view)?.on_screen([1004, 1142]) == [F32(600), F32(850)]
}

test "a tie goes to the higher grid point" {
  expect on_grid(view_at(2048, -2048)).camera == view_at(4096, 0).camera
  expect on_grid(view_on(point(["2048 - 2^-500", "-2048 - 2^-500"]), 0)).camera
    == view_at(0, -4096).camera
}

test "the grid's spacing is in the screen's units" {
  expect on_grid(view_on(point(["3 + 5000*2^-200", "1 - 2^-193"]), 200)).camera
    == view_on(point(["3 + 2^-188", "1"]), 200).camera
  expect on_grid(view_on(point(["5*2^30", "-2^30"]), -20)).camera
    == view_on(point(["2^32", "0"]), -20).camera
}

test "a gap between the camera's scales costs nothing" {
  center = point(["2^1000000000 + 3000", "-2^1000000000 + 2^-1000000000"])
  expect on_grid(view_on(center, 0)).camera.center
    == point(["2^1000000000 + 4096", "-2^1000000000"])
}

test "a frame keeps its grid when it's recentered, and cuts shapes in its own floats" {
  var frame = on_grid(view_at(5000, -7000))
  view = view_at(100_000, 0)
  frame.recenter(view)
  expect frame.camera == view_at(98304, 0).camera
  expect frame.cutter(view).cut_segment(point(["-2^90", "8"]), point(["2^90", "8"]))
    == (exactly(696, 8), exactly(2696, 8))
  expect frame.placement(view)?.on_screen([696, 8]) == [F32(-1000), F32(8)]
  expect frame.placement(view)?.on_screen([2696, 8]) == [F32(1000), F32(8)]

  frame.recenter(view_at(5001, -7000))
  expect frame.camera == view_at(4096, -8192).camera and frame.grid == 12
}

test "a grid works in three dimensions, with F64s" {
  view = view_on(Position.from_floats([0.5, -0.5, 7.25]), 0)
  expect Frame<3, F64>.new(view, 0.01, grid: 0).camera.center == Position.from_ints([1, 0, 7])
}

test "a grid is from 0 to 60" {
  expect Grid.of(0) is not none and Grid.of(60) is not none
  expect Grid.of(-1) is none and Grid.of(61) is none
}

// The last of these is as far out as bytes are loaded. At the widest zoom, the grid's spacing is
// beyond what `scaled` accepts.
test "a grid works at the deepest and the widest zoom, however far out the camera is" {
  (zoom, grid) = (each(Int.max_value(), Int.min_value()), each(2, 60))
  far = Coordinate.times_power(each(0, 1, -1), 1 << 67)
  corner = far.plus(Coordinate.times_power(3, i128(grid) - zoom))
  pixel = Coordinate.times_power(1, -i128(zoom))
  tiny = Coordinate.times_power(1, -(1 << 67))
  view = view_on(Position { axes: [corner.minus(pixel), corner.plus(tiny)] }, zoom)
  expect Frame<2, F32>.new(view, 0.01, grid).camera.center == Position { axes: [corner, corner] }
}

test "a frame is centered on the camera just when the grid point is too far for its floats" {
  // With this tolerance, F32s reach 2^16 from the frame's center.
  limit = (1 << 16) - 1000
  (x, y) = each((1, 0), (-1, 0), (0, 1), (0, -1))
  near = view_at(x * (limit - 1) + 7 * y, y * (limit - 1) + 7 * x)
  far = view_at(x * limit + 7 * y, y * limit + 7 * x)

  var frame = Frame<2, F32>.new(far, 0.01, grid: each(17, 60))
  expect frame.camera == far.camera and not frame.needs_recentering(far)
  frame.recenter(near)
  expect frame.camera == view_at(0, 0).camera and not frame.needs_recentering(near)
  frame.recenter(far)
  expect frame.camera == far.camera and not frame.needs_recentering(far)
}

test "the widest view that a frame accepts works with the finest grid" {
  view = View { camera: view_on(point(["2^-2", "0"]), 0).camera, radius: 65535.75 }
  expect Frame<2, F32>.new(view, 0.01, grid: 0).camera == view.camera
}

test "a view that's too wide is refused with a grid too, and the frame stays as it was" {
  wide = View { ..home, radius: 65536.0 }
  expect on_grid(wide) fails TooCoarse { .. }

  var frame = on_grid(view_at(5000, -7000))
  expect frame.recenter(wide) fails TooCoarse { .. }
  expect frame == on_grid(view_at(5000, -7000))
}

// With a tolerance of 0.01, the floats are good out to 2^reach from the frame's center.
fn check_center<n, F: Precision>(scene: Scene, grid: Grid, reach: Int) {
  view = scene.view<n>()
  zoom = view.camera.zoom
  wanted = view.camera.center.axes.map(value_of)
  nearest = wanted.map(x => nearest_multiple(x, grid - zoom))
  edges = List.filled_by(n, i => {
    times_power(nearest[i].sub(wanted[i]).abs(), zoom).add(exact_float(view.radius))
  })

  fits = edges.all(edge => edge.compare(exact(1, reach)) < 0)
  frame = Frame<n, F>.new(view, 0.01, grid)
  expect frame.camera.center.axes.map(value_of) == if fits { nearest } else { wanted }
  expect frame.camera.zoom == zoom and not frame.needs_recentering(view)

  var recentered = Frame<n, F>.new(plain_view<n>(), 0.01, grid)
  recentered.recenter(view)
  expect recentered == frame
}

test "a frame's center agrees with big integers" (scene: Scene, grid: Grid) {
  check_center<1, F64>(scene, grid, 45)
  check_center<2, F32>(scene, grid, 16)
  check_center<3, F64>(scene, grid, 45)
  check_center<4, F32>(scene, grid, 16)
}

fn check_same_floats<n, F: Precision>(scene: Scene, grid: Grid, marks: [Mark]) {
  view = scene.view<n>()
  first = Frame<n, F>.new(view, 0.01, grid)
  second = Frame<n, F>.new(View { camera: first.camera, radius: 3.0 }, 0.5)
  spot = marked(view, marks)
  expect second.camera == first.camera and second.local(spot) == first.local(spot)
}

test "frames with one camera give the same floats, whatever their views, tolerances and grids" (
  scene: Scene,
  grid: Grid,
  marks: [Mark; 4],
) {
  check_same_floats<2, F32>(scene, grid, marks)
  check_same_floats<4, F64>(scene, grid, marks)
}

fn check_cut_on_grid<n, F: Precision + Float>(scene: Scene, grid: Grid, stroke: Stroke) {
  view = scene.view<n>()
  (from, to) = stroke.ends(view)
  check_cut(Frame<n, F>.new(view, 0.01, grid), view, from, to)
}

test "a cut is drawn within the tolerance on any grid" (scene: Scene, grid: Grid, stroke: Stroke) {
  check_cut_on_grid<2, F32>(scene, grid, stroke)
  check_cut_on_grid<3, F64>(scene, grid, stroke)
}
