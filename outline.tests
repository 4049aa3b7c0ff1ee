import big { Integer }
import ./frame { Frame, Local, View, cut_outline }
import ./model { Fraction, exact, exact_float, value_of }
import ./rounding { Precision }
import ./scenes {
  Mark, Scene, Stretch, exactly, expect_drawn_at, home, home_cutter, home_frame, image_along,
  image_of, is_on_screen, long_sum, marked, point, stops_in_view, stretched, view_on,
}

// A point on the screen. Its two fractions have the same denominator.
type Spot = List<Fraction>

fn fraction(over: Int, under: Int) -> Fraction {
  Fraction { over: Integer.from_int(over), under: Integer.from_int(under) }
}

fn spot_of(view: View<2>, position: Position<2>) -> Spot {
  image_along(view.camera, position, position, fraction(0, 1))
}

// Drops the zeros that the model's depth adds to some numbers, which keeps their ratio and makes
// the tests quicker.
fn reduced(numbers: [Integer]) -> List<Integer> {
  zeros = numbers.filter_map(x => x.magnitude.trailing_zeros()).min() else 0
  numbers.map(x => x.shr(zeros))
}

// Counts the edges that cross a ray to the right of the probe, up as 1 and down as -1. Returns none
// if the probe is on an edge.
fn winding(corners: [Spot], probe: [Integer]) -> Int? {
  offsets = corners.map(c => reduced([0, 1].map(i => c[i].over.sub(probe[i].mul(c[i].under)))))
  var laps = 0
  for i, a in offsets {
    b = offsets[(i + 1) % offsets.size]
    turn = a[0].mul(b[1]).compare(a[1].mul(b[0]))
    if turn == 0 and a[0].sign() * b[0].sign() <= 0 and a[1].sign() * b[1].sign() <= 0 {
      return none
    }

    if a[1].sign() <= 0 and b[1].sign() > 0 and turn > 0 { laps += 1 }
    if b[1].sign() <= 0 and a[1].sign() > 0 and turn < 0 { laps -= 1 }
  }

  laps
}

// Points inside the view, including some that are very near its corners.
fn probes(view: View<2>) -> List<List<Integer>> {
  if view.radius == 0.0 { return [] }
  steps = [-0.999999, -0.37, 0.11, 0.999998].map(x => exact_float(x * view.radius))
  steps.flat_map(x => steps.map(y => [x, y].map(z => z)))
}

// Returns the edge that a vertex is on, and how far along it.
fn edge_of(vertex: Vertex) -> (Position<2>, Position<2>, Fraction) {
  match vertex {
    :on_border(corner) => (corner, corner, fraction(0, 1))
    :on_edge(from, to, :start) => (from, to, fraction(0, 1))
    :on_edge(from, to, :end) => (from, to, fraction(1, 1))
    :on_edge(from, to, :split(before, after)) => {
      ratio = reduced([value_of(before), value_of(before.plus(after))])
      (from, to, Fraction { over: ratio[0], under: ratio[1] })
    }
  }
}

fn check_outline<F: Precision + Float>(frame: Frame<2, F>, view: View<2>, corners: [Position<2>]) {
  vertices = cut(Bounds.around(view.camera.center, view.world_radius()), corners)
  drawn = cut_outline(frame.cutter(view), corners)
  truth = corners.map(corner => spot_of(view, corner))
  meets = List
    .filled_by(corners.size, i => {
      stops_in_view(view, corners[i], corners[(i + 1) % corners.size])
    })
    .any(stops => stops.size > 0)
  expect (drawn is none) == (corners.size < 3 or (not meets and winding(truth, [exact(0); 2]) == 0))

  locals = drawn else return
  expect locals.size == vertices.size and locals.size >= 3
  var spots = List<Spot>()
  for i, vertex in vertices {
    (from, to, along) = edge_of(vertex)
    spots.push(image_along(view.camera, from, to, along))
    expect is_on_screen(view, spots[i])
    expect_drawn_at(frame, view, locals[i], from, to, along)
  }

  for probe in probes(view) { expect winding(spots, probe) == winding(truth, probe) }
  if corners.all(corner => view.shows_point(corner)) {
    expect locals == corners.filter_map(corner => frame.local(corner))
  }
}

type Corners = List<([Mark; 2], Stretch)> where it.size <= 7

test "a cut outline is in view, and winds as the true one does" (scene: Scene, drawn: Corners) {
  view = scene.view<2>()
  corners =
    drawn.map(((marks, stretch)) => stretched(marked(view, marks), view.camera.center, stretch))
  check_outline(scene.frame<2, F32>(), view, corners)
  check_outline(scene.frame<2, F64>(), view, corners)
}

fn whole(corners: [[Int; 2]]) -> List<Position<2>> { corners.map(xy => Position.from_ints(xy)) }

// Each coordinate is beyond an edge, on one, or between them.
const grid = [-3000, -1000, 500, 1000, 2000]

test "every triangle on a grid around the view is cut to one that winds as it does" {
  set_time_limit(120s)
  points = whole(grid.flat_map(x => grid.map(y => [x, y])))
  for i in 0..points.size {
    for j in i..points.size {
      for k in i..points.size {
        check_outline(home_frame, home, [points[i], points[j], points[k]])
      }
    }
  }
}

// The sides that such an edge's ends are on don't say which way round the view it goes.
test "a cut outline winds rightly when a diagonal edge only just misses or meets the view" {
  (x, y, nudge) = (each(1, -1), each(1, -1), each(-1, 0, 1))
  corners = whole([[-4000 * x, -2000 * y], [2000 * x, 4000 * y], [9000 * x, -9000 * y]])
  for third in [corners[2], corners[2].negated()] {
    triangle = [corners[0].plus(Position.from_ints([0, nudge]).scaled(-500)), corners[1], third]
    check_outline(home_frame, home, triangle)
    check_outline(home_frame, home, triangle.reversed())
  }
}

// A step round the ring of eight regions that surround the view.
type Step = Int where -2 <= it <= 2
type Steps = List<Step> where it.size <= 24

test "a cut outline winds rightly when it laps the view and doubles back" (steps: Steps) {
  ring = [[-3, -3], [0, -3], [3, -3], [3, 0], [3, 3], [0, 3], [-3, 3], [-3, 0]]
  var at = steps.size, corners = List<[Int; 2]>()
  for step in steps {
    at += step
    [x, y] = ring[at.floor_mod(8)]
    corners.push([1000 * x, 1000 * y])
  }

  check_outline(home_frame, home, whole(corners))
}

// Returns the corners of a cut outline without their repeats.
fn cut_at_home(corners: [Position<2>]) -> List<Local<2, F32>> {
  var locals = cut_outline(home_cutter(), corners) else panic("the outline is in view")
  locals.dedup()
  locals
}

const view_corners = [
  exactly(-1000, -1000),
  exactly(1000, -1000),
  exactly(1000, 1000),
  exactly(-1000, 1000),
]

test "a huge triangle is cut to the half of the view that it fills, or to all of it" {
  half = whole([[-1, -1], [1, -1], [1, 1]]).map(corner => corner.scaled(300))
  expect cut_at_home(half)
    == [exactly(1000, 1000), exactly(-1000, -1000), exactly(1000, -1000), exactly(1000, 1000)]

  all = whole([[-1, -1], [1, -1], [0, 1]]).map(corner => corner.scaled(300))
  expect cut_at_home(all) == [view_corners[3]] + view_corners[..3]
}

test "an outline with the view in its notch gives nothing" {
  outside = whole([[-3000, 3000], [-3000, -3000], [3000, -3000], [3000, 3000]])
  notch = whole([[2000, 3000], [2000, -2000], [-2000, -2000], [-2000, 3000]])
  expect cut_outline(home_cutter(), outside[1..] + notch + outside[..1]) is none
}

test "an outline that goes round the view twice still does, so even-odd filling leaves it empty" {
  lap = whole([[-3000, -3000], [3000, -3000], [3000, 3000], [-3000, 3000]])
  expect cut_at_home(lap + lap) == view_corners[..] + view_corners[..]
  expect cut_outline(home_cutter(), lap + lap.reversed()) is none
}

test "an outline that's wholly in view comes back corner for corner, repeats and all" {
  corners = whole([[5, 5], [5, 5], [1000, -1000], [1000, 1000], [1000, -1000], [5, 5]])
  expect cut_outline(home_cutter(), corners) == corners.filter_map(c => home_frame.local(c))
}

test "fewer than three corners give nothing" {
  expect cut_outline(home_cutter(), whole([[0, 0], [5, 5]])[..each(0..3)]) is none
}

test "outlines that share an edge are cut at the same floats as that segment" {
  view = view_on(point(["3", "1 + 2^-193"]), 200)
  frame = Frame<2, F32>.new(view, 0.01)
  [from, to, above, below] = whole([[0, 0], [900, 300], [0, 300], [900, 0]]) else panic("it's four")
  (first, last) = frame.cutter(view).cut_segment(from, to) else panic("the edge is in view")
  for corners in [[from, to, above], [to, from, below]] {
    locals = cut_outline(frame.cutter(view), corners) else panic("the edge is in view")
    expect locals.has(first) and locals.has(last)
  }
}

fn cut_in(view: View<2>, corners: [Position<2>]) -> List<Local<2, F32>>? {
  cut_outline(Frame<2, F32>.new(view, 0.01).cutter(view), corners)
}

test "the finest of a camera's many pieces decides whether an outline touches the view" {
  triangle = whole([[-9000, 11000], [11000, -9000], [11000, 11000]])
  center = point([long_sum, "0"]).minus(point(["0", long_sum]))
  touching = view_on(center, 0)
  locals = cut_in(touching, triangle) else panic("the triangle touches the view")
  expect locals.has(exactly(1000, 1000))

  spots = locals.map(local => spot_of(home, home_frame.position(local.at)))
  for probe in probes(touching) { expect winding(spots, probe) == 0 }
  expect cut_in(view_on(center.minus(point(["0", "2^-20000"])), 0), triangle) is none
}

test "a view with no radius cuts an outline to its one point, if the outline covers that" {
  triangle = whole([[0, 0], [900, 0], [0, 900]])
  inside = View { ..view_on(point(["3", "1"]), 0), radius: 0.0 }
  locals = cut_in(inside, triangle) else panic("the triangle covers the view")
  expect locals.size >= 3 and locals.all(local => local == exactly(0, 0))
  expect cut_in(View { ..view_on(point(["3", "-2^-500"]), 0), radius: 0.0 }, triangle) is none
}
