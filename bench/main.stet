// Times the common calls on a million points, then a coordinate with a million pieces, and then the
// cuts: a million segments or corners of each kind, and one segment whose ends have many pieces.
import everyscale { Coordinate, Frame, Grid, Position, Transform, View, cut_outline }

const count = 1_000_000

// The work returns a number that's printed, so that it can't be optimized away.
fn timed<E>(name: Str, work: fn() -> Int fails E) fails E {
  start = Clock.monotonic()
  answer = work()
  Console.print("{name.pad_end(36)}{Clock.monotonic() - start} ({answer})")
}

fn main() {
  center = Position.from_ints([3, -5]).scaled(100_000)
  offsets = List.filled_by(count, i => Position.from_floats([F64(i) * 0.001, F64(i % 999) * -0.7]))
  points = offsets.map(offset => center.plus(offset))
  view = View { camera: Transform { center, zoom: 3 }, radius: 1000.0 }
  frame = Frame<2, F32>.new(view, 0.01)

  timed("a million sums", () => offsets.count(offset => center.plus(offset) != center))
  timed("a million midpoints", () => points.count(point => point.midpoint(center) != center))
  timed("a million transforms", () => points.count(point => view.camera.apply(point) != center))
  timed("a million points to floats", () => {
    points.count(point => frame.local(point) is some(local) and local.at[0] > local.at[1])
  })

  timed("a million recentering checks", () => {
    points.count(point => frame.needs_recentering(View {
      ..view,
      camera: Transform { center: point, zoom: 10 },
    }))
  })

  for (name, grid) in [("frames", none), ("frames on a grid", Grid.of(12))] {
    timed("a million {name}", () => {
      points.count(point => {
        moved = View { ..view, camera: Transform { center: point, zoom: 10 } }
        Frame<2, F32>.new(moved, 0.01, grid).camera.center == point
      })
    })
  }

  text = List.filled_by(count, i => "{2 * i + 1}*2^{i * 7919 % count * 128}").join(" + ")
  long = Coordinate.parse(text) else panic("the text is a sum")
  timed("a million pieces, read", () => Int(Coordinate.parse(text) == long))
  timed("a million pieces, written", () => "{long}".size)
  timed("a million pieces, midpoint", () => long.midpoint(long.scaled(-70)).pieces.size)
  far = View { ..view, camera: Transform { center: Position { axes: [long, long] }, zoom: -6400 } }
  timed("a million pieces, on a grid", () => {
    Frame<2, F32>.new(far, 0.01, grid: 12).camera.center.axes[0].pieces.size
  })

  time_cuts(frame, view, offsets)
}

// The view reaches 125 units from its center, and the offsets reach 1000.
fn time_cuts(frame: Frame<2, F32>, view: View<2>, offsets: [Position<2>]) {
  center = view.camera.center
  cutter = frame.cutter(view)
  inside = offsets.map(offset => center.plus(offset.scaled(-4)))
  aside = inside.map(point => point.plus(Position.from_ints([0, 1000])))
  across = List.filled_by(count, i => {
    far = offsets[i].scaled(500)
    if i % 2 == 0 { center.plus(far) } else { center.minus(offsets[i - 1].scaled(500)) }
  })

  timed("a million segments' ends to floats", () => {
    count_segments(inside, (from, to) => frame.local(from) != frame.local(to))
  })

  for (name, ends) in [("in view", inside), ("beyond an edge", aside), ("far away", across)] {
    timed("a million segments {name}", () => {
      count_segments(ends, (from, to) => cutter.cut_segment(from, to) is not none)
    })
  }

  timed("a million corners in view", () => cut_outline(cutter, inside)?.size else 0)
  timed("a million corners far away", () => cut_outline(cutter, across)?.size else 0)

  // These pieces are evenly spaced, and on the same levels in both ends, so many of their products
  // share a level. scattered.stet times the far costlier edge whose levels are scattered.
  axes = [1, 1001].map(gap => List.filled_by(1000, i => "3*2^{(i + 1) * gap * 128}").join(" + "))
  [x, y] = axes.filter_map(text => Coordinate.parse(text)) else panic("the texts are sums")
  far = Position { axes: [x, y] }
  timed("a segment with 1000 pieces an axis", () => {
    Int(cutter.cut_segment(center.minus(far), center.plus(far)) is not none)
  })
}

// Counts the segments from one point to the next that pass a test.
fn count_segments<E>(
  points: [Position<2>],
  passes: fn(Position<2>, Position<2>) -> Bool fails E,
) -> Int fails E {
  var total = 0
  for i in 1..points.size { total += Int(passes(points[i - 1], points[i])) }
  total
}
