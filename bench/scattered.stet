// Cuts one segment whose pieces are on scattered levels, as a stranger's may be, and prints the
// seconds and megabytes that it took. Its arguments are the pieces on each axis of the ends, those
// of the camera, and the zoom. test/scattered.sh compares the costs with README.md's.
import everyscale { Coordinate, Frame, Position, Transform, View }
import random { Rng }
import unix { Process }

// Hardly any two pairs of these pieces have the same level, so their products are very long.
fn scattered(edit rng: Rng, start: Coordinate, pieces: Int) -> Coordinate {
  var x = start
  for _ in 1..pieces {
    term = Coordinate.from_int(rng.between(1, 1 << 62))
    x = x.plus(term.scaled(-64 * rng.between(1, 1_000_000_000)))
  }

  x
}

fn near(edit rng: Rng, pixel: Int, zoom: Int, pieces: Int) -> Position<2> {
  start = Coordinate.from_int(pixel).scaled(-zoom)
  Position { axes: [scattered(edit rng, start, pieces), scattered(edit rng, start, pieces)] }
}

fn main() {
  numbers = Env.args().filter_map(arg => arg.to_int())
  [in_ends, in_camera, zoom] = numbers else panic("give three numbers")
  var rng = random.new(1)
  (from, to) = (near(edit rng, -2048, zoom, in_ends), near(edit rng, 2048, zoom, in_ends))
  camera = Transform { center: near(edit rng, 0, zoom, in_camera), zoom }
  view = View { camera, radius: 1000.0 }
  frame = Frame<2, F32>.new(view, 0.01)
  (first, last) = frame.cutter(view).cut_segment(from, to) else panic("the segment is in view")
  if first.at != [F32(-1000); 2] or last.at != [F32(1000); 2] { panic("the cut is wrong") }

  // Unlike the clock, the processor's time leaves out the other programs on a busy machine.
  :ok(user, system, peak) = Process.resource_usage() else panic("the system didn't say")
  Console.print("{(F64(user + system) / 1e6).to_fixed(3)} {peak.ceil_div(1 << 20)}")
}
