// Makes every call, with both kinds of float and in several dimensions, and prints only "true".
// test/every_call.sh releases it.
import me/everyscale { Coordinate, Frame, Position, Transform, View, cut_outline }

// The three comes from outside, so that the release can't prove anything from its value.
fn main() {
  three = Env.args().size
  use_coordinates(three)
  use_outlines(three)
  use_dimensions<1>(three)
  use_dimensions<2>(three)
  use_dimensions<3>(three)
  use_dimensions<4>(three)
  use_dimensions<7>(three)
}

fn use_coordinates(three: Int) {
  (x, zero) = (Coordinate.from_int(three), Coordinate.zero())
  y = x.plus(Coordinate.from_float(F64(three))).midpoint(zero).scaled(three).minus(x).negated()
  Console.print("{Coordinate.parse("{y}") == y and y.compare(x) < 0 and not y.is_zero()}")
  Console.print("{y.abs().to_float() == 21.0}")
}

fn use_outlines(three: Int) {
  view = View { camera: Transform<2>.identity(), radius: 1000.0 }
  around = [[-1, -1], [1, -1], [0, 1]].map(corner => Position.from_ints(corner).scaled(100 * three))
  Console.print("{cut_outline(Frame<2, F32>.new(view, 0.01).cutter(view), around)?.size == 4}")
  Console.print("{cut_outline(Frame<2, F64>.new(view, 0.01).cutter(view), around)?.size == 4}")
}

fn use_dimensions<n>(three: Int) {
  (p, origin) = (Position.from_ints([three; n]), Position<n>.origin())
  q = p.plus(Position.from_floats([F64(three); n])).midpoint(origin).scaled(three).minus(p)
  camera = Transform<n>.identity()
    .then(Transform.panning(p.negated()))
    .then(Transform.zooming(three, about: origin))
  Console.print("{camera.apply(q) == Position.from_ints([144; n])}")
  Console.print("{camera.unapply(q) == camera.inverse().apply(q)}")

  view = View { camera, radius: 1000.0 }
  var single = Frame<n, F32>.new(view, 0.01), double = Frame<n, F64>.new(view, 0.01)
  single.recenter(view)
  double.recenter(view)
  Console.print("{not single.needs_recentering(view) and not double.needs_recentering(view)}")
  Console.print("{single.local(q) is some(local) and single.position(local.at) == q}")
  Console.print("{double.local(q) is some(local) and double.position(local.at) == q}")
  Console.print("{single.placement(view)?.on_screen([F32(144); n]) == [F32(144); n]}")
  Console.print("{double.placement(view)?.on_screen([144.0; n]) == [144.0; n]}")
  use_shapes(view, single, double, p, q.scaled(three))
  use_grids(view, three)
}

// The camera is on 3 with a zoom of 2^3, so these grids' points are 2 and 8 apart in the world.
fn use_grids<n>(view: View<n>, three: Int) {
  var single = Frame<n, F32>.new(view, 0.01, grid: three + 1)
  var double = Frame<n, F64>.new(view, 0.01, grid: three + 3)
  single.recenter(view)
  double.recenter(view)
  Console.print("{single.camera.center == Position.from_ints([4; n]) and single.grid == 4}")
  Console.print("{double.camera.center == Position<n>.origin() and double.grid == 6}")
}

// `inside` is the middle of the view, and `outside` is beyond it on every axis.
fn use_shapes<n>(
  view: View<n>,
  single: Frame<n, F32>,
  double: Frame<n, F64>,
  inside: Position<n>,
  outside: Position<n>,
) {
  Console.print("{view.shows_point(inside) and not view.shows_point(outside)}")
  Console.print("{view.shows_box(inside, outside) and view.shows_segment(inside, outside)}")
  Console.print("{single.cutter(view).cut_segment(outside, inside)?.0.at == [F32(1000); n]}")
  Console.print("{double.cutter(view).cut_segment(outside, inside)?.0.at == [1000.0; n]}")
  Console.print("{single.cutter(view).cut_box(outside, inside)?.1.at == [F32(1000); n]}")
  Console.print("{double.cutter(view).cut_box(outside, inside)?.1.at == [1000.0; n]}")
}
