// Times the common calls on a million points, and the rest on a coordinate with a million pieces.
import everyscale { Coordinate, Frame, Position, Transform, View }

const count = 1_000_000

// The work returns a number that's printed, so that it can't be optimized away.
fn timed<E>(name: Str, work: fn() -> Int fails E) fails E {
  start = Clock.monotonic()
  answer = work()
  Console.print("{name.pad_end(36)}{Clock.monotonic() - start} ({answer})")
}

fn main() {
  center = Position.from_ints([3, -5]).scaled(100_000)
  offsets = List.filled_by(count, i => Position.from_floats([F64(i) * 0.001, F64(i % 999) * -0.7]))
  points = offsets.map(offset => center.plus(offset))
  view = View { camera: Transform { center, zoom: 3 }, radius: 1000.0 }
  frame = Frame<2, F32>.new(view, 0.01)

  timed("a million sums", () => offsets.count(offset => center.plus(offset) != center))
  timed("a million midpoints", () => points.count(point => point.midpoint(center) != center))
  timed("a million transforms", () => points.count(point => view.camera.apply(point) != center))
  timed("a million points to floats", () => {
    points.count(point => frame.local(point) is some(local) and local.at[0] > local.at[1])
  })

  timed("a million recentering checks", () => {
    points.count(point => frame.needs_recentering(View {
      ..view,
      camera: Transform { center: point, zoom: 10 },
    }))
  })

  text = List.filled_by(count, i => "{2 * i + 1}*2^{i * 7919 % count * 128}").join(" + ")
  long = Coordinate.parse(text) else panic("the text is a sum")
  timed("a million pieces, read", () => Int(Coordinate.parse(text) == long))
  timed("a million pieces, written", () => "{long}".size)
  timed("a million pieces, midpoint", () => long.midpoint(long.scaled(-70)).pieces.size)
}
