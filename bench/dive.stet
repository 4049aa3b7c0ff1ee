// Times ordinary lines after the camera has dived and come back, which leaves it with many pieces.
// It exits with 1 if any job takes half a second, and test/dive.sh runs it for that.
import everyscale { Frame, Grid, Position, Transform, View, cut_outline }
import random

const count = 1000

// Zooms in many times and then out as often, each time about a random pixel.
fn dived(zooms: Int) -> Transform<2> {
  var rng = random.new(1), camera = Transform<2>.identity()
  for power in [1, -1] {
    for _ in 0..zooms {
      pixel = Position.from_ints([rng.between(-1000, 1000), rng.between(-1000, 1000)])
      camera = camera.then(Transform.zooming(power, about: pixel))
    }
  }

  camera
}

// A busy machine only ever adds time, so one quick run out of three is enough.
fn is_quick(name: Str, work: fn() -> Bool) -> Bool {
  for _ in 0..3 {
    start = Clock.monotonic()
    if not work() { panic("a line that's in view was lost") }
    time = Clock.monotonic() - start
    Console.print("{name.pad_end(36)}{time}")
    if time < 500ms { return true }
  }

  false
}

fn main() -> u8 {
  view = View { camera: dived(20_000), radius: 1000.0 }
  if view.camera.center.axes.any(axis => axis.pieces.size < 300) { panic("pieces were dropped") }

  segments = List.filled_by(count, i => {
    [Position.from_ints([-9000, -9000 + i]), Position.from_ints([9000, 9000 - i])]
  })

  corners = segments.flat_map(ends => copy ends[..])
  var verdicts = List<Bool>()
  verdicts.push(is_quick("segments shown", () => segments.all(s => view.shows_segment(s[0], s[1]))))
  for (name, grid) in [("without a grid", none), ("on a grid", Grid.of(12))] {
    frame = Frame<2, F32>.new(view, 0.01, grid)
    cutter = frame.cutter(view)
    verdicts.push(is_quick("segments cut {name}", () => {
      segments.all(s => cutter.cut_segment(s[0], s[1]) is not none)
    }))

    verdicts.push(is_quick("an outline cut {name}", () => cut_outline(cutter, corners) is not none))
  }

  if verdicts.has(false) { 1 } else { 0 }
}
