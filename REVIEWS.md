# Reviews

## 2027-01-08, at 91259a1
A second review of the same code, which looked where the one below didn't. One small bug, in what
README.md promises of a cache. No wrong float, lost data or panic was found. The earlier review's
bug and gaps are still open.

### Bug: with README.md's cache, coming back to the same place usually gives another key
**Input.** Run README.md's example in "Caching floats with a grid", with these centers in its loop:

```stet
[[100_000, 0], [5000, -7000], [100_000, 0], [20_000, 0], [5000, -7000]]
```

**Right answer.** README.md says "coming back to about the same place gives the same
`frame.camera`", which is what the ticket is for. So both visits to (5000, -7000) should have a frame
on (4096, -8192).

**What it did.** The second visit has a frame on (20480, 0), and the example prints
`3 buffers, on (20480, 0)`. The picture is right, and each recentering is as the ticket says.

That's the usual case for a camera that's dragged. With the example's loop, radius and tolerance, I
dragged from the origin through two random places and back, 100 times. The places were within
200,000 pixels on each axis, and each leg took 5000 steps.

| Grid | Different keys on getting home | Recenterings | Buffers made |
|-|-|-|-|
| none | 98 | 474 | 474 |
| 12, as in the example | 81 | 472 | 431 |
| 16 | 1 | 513 | 39 |

So someone who copies the example saves 9% of the buffers, and keeps all the others in memory.
README.md does say that a larger g gives more hits, but not that the key depends on the route.

### Gap for the owner to decide
**A deep dive leaves ordinary drawing slow after the camera has come back.** From the identity, zoom
in by 2^1 some number of times, each about a random whole pixel within 1000 of the middle, and then
out as often in the same way. The camera is back at zoom 0 and near the origin, but keeps every piece.
Then cut the 1000 segments from (-9000, -9000 + i) to (9000, 9000 - i), with F32s, a radius of 1000
and a tolerance of 0.01:

| Zooms each way | The camera's pieces on an axis | Without a grid | With g = 12 |
|-|-|-|-|
| 0 | 0 | 2 ms | 2 ms |
| 200 | 5 | 12 ms | 7 ms |
| 2000 | 33 | 310 ms | 170 ms |
| 20,000 | 314 | 14 s | 5.5 s |

README.md allows for the square of the number of pieces, so this isn't counted as a bug. But it
doesn't say that the camera's pieces count for every edge, or how to shed them. Unlike the slow cut
in the review below, this needs no crafted input.

### What was tried
All of it was done from separate projects that import the package, or from a clone.
- 20,000 random scenes with grids, cuts, JSON and bytes, released as native code, as JavaScript and
  as Wasm. All three agreed bit for bit. The JavaScript took 25 times as long as native code, and the
  Wasm twice as long.
- Every outline of 4, 5 and 7 corners on small grids around the view, 12 million in all, some with
  a radius of 0. Their winding, their being none and their corners' being in view were all right.
- 28 programs that each make one or two calls on input from JSON, under `must terminate` and
  `must only panic explicitly`, and programs in 0, 16, 100 and 1000 dimensions. All were released.
- A server that keeps cameras in its store, with exponents and zooms at their limits and a coordinate
  of 2000 terms. It refused bad text, and gave the same cameras back after a restart.
- Forging a coordinate or a frame, changing their fields, and keeping a cutter through a loop or in
  a copy. The compiler refused each.
- The benchmark from before grids, built then and now. Frames without a grid were as fast, within
  the noise. Maps with a million grid points as keys took under 0.3 s at each spacing tried.

## 2027-01-08, at e43877b
One bug, in the cost that README.md promises. No wrong answer, lost data or panic was found.

### Bug: a cut with 1000 pieces on each axis takes 10 seconds and 570 MB
**Input.** In two dimensions with F32s, make each coordinate with this, using one `random.new(1)`:

```stet
fn many(edit rng: random.Rng, start: Int) -> Coordinate {
  var x = Coordinate.from_int(start)
  for _ in 1..1000 {
    level = 1 + rng.below(1_000_000_000)
    x = x.plus(Coordinate.from_int(1 + rng.below(1 << 62)).scaled(-64 * level))
  }

  x
}
```

Both axes of `from` start at -2048, those of `to` at 2048, and those of the camera's center at 0.
The zoom is 0, the radius 1000 and the tolerance 0.01. Call `cutter.cut_segment(from, to)` once.
Each coordinate has at most 1000 pieces, and passes the `scaled(0)` check for strangers' input.

**Right answer.** README.md says "With 1000 pieces on each axis that's up to a second and 70 MB",
and gives that as the guide to limiting what strangers send.

**What it did.** The cut is right, but in a `stet build` program it cost this much:

| Pieces on each axis | Time | Peak memory |
|-|-|-|
| 1000 in the ends, with the camera on the origin | 3 s | 204 MB |
| 1000 in the ends and the camera (the input above) | 10 s | 571 MB |
| 2000 in the ends and the camera | 47 s | 2185 MB |
| 1000 in the ends and the camera, on consecutive levels | 0.2 s | 13 MB |

So someone who sets a limit from README.md allows about ten times the work that they meant to, for
each edge of each view. It takes crafted input: 20,000 wheel zooms gave a camera of 440 pieces, and
a segment through its center was cut in 0.05 ms.

### Gaps for the owner to decide
- **Is the tolerance for each axis, or a straight-line distance?** The claims take it axis by axis,
  but rule 7 in NOTES.md just says "within my tolerance of its true place". Make a `Frame<3, F32>` on
  the origin, with zoom 0, radius 5,000,000 and tolerance 1. Move the camera to
  `2097152 + 2^-3 + 2^-20` on every axis, and the frame doesn't ask. The point with
  `7000000 + 2^-1 + 2^-2 - 2^-20` on every axis is in view, and `on_screen` draws it at 4902848
  where the truth is 4902848.625. That's within the tolerance on each axis, but 1.08 tolerances
  away. In two dimensions it's 0.88.
- **A grid that's too coarse is dropped without warning,** as NOTES.md's open question says. With
  F32s, tolerance 0.01 and g = 20, cameras on (500000, 0) and (500001, 0) each get a frame on their
  own center. A cache gains a buffer for each visit, and no call says that the frame is off its grid.
- **JSON can be written that isn't read back,** as NOTES.md says. Parse `2^73786976294838206464` and
  add it to itself: `json.encode` writes the sum, and `json.try_decode` refuses it. So one stranger's
  coordinate can make a whole document unloadable, unless the caller screens with `scaled(0)`.

### What was tried
All of it was done from separate projects that import the package.
- 80,000 random scenes against exact fractions, in 1, 2, 3 and 5 dimensions with both floats: grid
  centers and ties, refusals, asking, `local`, `on_screen`, the `shows_` calls, cut segments and
  boxes, outlines' corners and winding, and JSON and bytes. They included a radius of 0, shapes that
  only touch the view, and tolerances and zooms at the floats' limits. All agreed.
- 30,000 scenes with exponents near 2^63 and 2^66, and the highest and lowest zooms. None panicked,
  and a segment through the camera's center was always shown.
- Odd text for `parse`, JSON of the wrong shape, and bytes cut short at every length.
- 20,000 zooms about a moving pointer, then undone exactly, and an outline of a million corners.
- Releasing a program that saves the types as JSON and bytes, and a web page that cuts shapes.
