# everyscale
This is a Stet package for endless canvases and space simulations, which start to jitter when floats run out of digits far from the origin or deep in a zoom. It keeps positions, pans and zooms exact, in any number of dimensions, so nearby points stay distinct however far out or deep in they lie. When it's time to draw, it turns what's in view into ordinary F32s or F64s that are as accurate as you ask.

## How it fits together
- A **position** has an exact coordinate on each axis. A coordinate is a sparse list of **pieces**, which are 64-bit whole numbers at different powers of two. It only has those that it needs, so `2^1000000 - 2^-1000000` takes two.
- A **camera** is a `Transform` that takes the world to the screen. Its center is the position in the middle of the screen, and one unit of the world is 2^zoom units of the screen, such as pixels.
- A **view** is a camera and a radius. It's the square or cube that reaches that far from the middle of the screen.
- A **frame** turns positions near a view into floats, which you can keep while the camera moves. You give it a **tolerance**, which is how far from its true place a point may be drawn. It asks to be recentered before its floats get too coarse for that.
- A **placement** takes a frame's floats to the screen, for one view.
- A **cutter** cuts lines and shapes down to one view before anything is rounded, since their corners may be too far away for any float.

## Getting started
Run these commands in an empty folder, with this package's folder in place of `PATH_TO_THIS_FOLDER`:

```sh
stet new . tool empty
stet add PATH_TO_THIS_FOLDER me/everyscale
```

Replace src/main.stet with the program below, and run it with `stet run`. It draws a ship and its course, about 2^500 units from the origin, and prints what its comments show.

```stet
import me/everyscale { Frame, Position, Transform, View }

fn main() {
  star = Position.from_ints([3, -1]).scaled(500)  // That's times 2^500.
  step = Position.from_floats([0.25, 0.0])
  ship = star.plus(step)
  Console.print("{ship}")  // (3*2^500 + 2^-2, -2^500)
  Console.print("{ship.minus(step) == star}")  // true

  // The screen reaches 1000 pixels from its middle, and a unit of the world is 2^4 pixels.
  var view = View { camera: Transform { center: star, zoom: 4 }, radius: 1000.0 }
  var frame = Frame<2, F32>.new(view, tolerance: 0.01)

  // Drag the picture 10 pixels to the right, and then zoom in by 2^3 on the pointer.
  view.camera = view.camera.then(Transform.panning(Position.from_ints([10, 0])))
  view.camera = view.camera.then(Transform.zooming(3, about: Position.from_ints([0, 5])))

  if frame.needs_recentering(view) { frame.recenter(view) }
  placement = frame.placement(view) else panic("the frame was just checked")
  if frame.local(ship) is some(local) {
    Console.print("{placement.on_screen(local.at)}")  // [112, -35]
  }

  // The ship's course has ends that are too far away for floats, so it's cut to the view.
  ahead = Position.from_ints([2, 1]).scaled(300)
  cutter = frame.cutter(view)
  if cutter.cut_segment(ship.minus(ahead), ship.plus(ahead)) is some((first, last)) {
    Console.print("{placement.on_screen(first.at)}")  // [-1000, -591]
    Console.print("{placement.on_screen(last.at)}")  // [1000, 409]
  }
}
```

For a longer example, run `stet run demo/main.stet` in this package's folder. It keeps a vertex buffer through a long dive, and then dives on a stroke. The programs in bench/ time the calls.

## What you can rely on
**These are proved,** in two and three dimensions, for every call that returns:
- Arithmetic, pans and zooms are exact, and equal positions have one stored form.
- A frame's floats are within their error bound. While it isn't asking to be recentered, they're no coarser than your tolerance anywhere in the view.
- A view shows a point, a segment or a box exactly when some of it is in view. Segments and boxes are cut at the right places, and their floats are within the tolerance of those.

**These are only tested:**
- The floats are the nearest ones, and the last rounding onto the screen stays within the tolerance.
- A cut outline has the right corners, and cutting doesn't panic.
- Text, JSON and bytes read back what was written.
- The rules hold in one and four dimensions, and an edge with many pieces costs no more than this page says to allow for.

The full lists are at the end of this page, from [What's proved](#whats-proved) on.

## The calls
| Type | Make one with | Then |
|-|-|-|
| `Coordinate`, a number on one axis | `zero`, `from_int`, `from_float`, `parse` | `plus`, `minus`, `negated`, `midpoint`, `scaled`, `abs`, `compare`, `is_zero`, `to_float`, `pieces` |
| `Position<n>`, a point or an offset | `origin`, `from_ints`, `from_floats`, `Position { axes }` | `plus`, `minus`, `negated`, `midpoint`, `scaled` |
| `Transform<n>`, which takes p to (p - center) * 2^zoom | `identity`, `panning`, `zooming`, `Transform { center, zoom }` | `then`, `inverse`, `apply`, `unapply` |
| `View<n>` | `View { camera, radius }` | `shows_point`, `shows_segment`, `shows_box` |
| `Frame<n, F>`, where F is F32 or F64 | `new(view, tolerance)`, `new(view, tolerance, grid)` | `needs_recentering`, `recenter`, `local`, `placement`, `position`, `cutter` |
| `Cutter<n, F>` | `frame.cutter(view)` | `cut_segment`, `cut_box`, and in two dimensions the function `cut_outline(cutter, corners)` |

The first three have `==`, can be a Map's keys, and can be saved as JSON or bytes. If you take them from strangers, refuse a position for which `scaled(0)` fails. It's beyond any zoom's reach, and a sum with it might not be read back. Refuse one that has too many pieces as well, as [Limiting what strangers send](#limiting-what-strangers-send) shows.

The radius and the tolerance are in the screen's units. `local` gives a position's nearest floats and an `error` bound, both in the screen units of `frame.camera`, which has the center and zoom that the frame took when it was last centered. It answers for a point outside the view too, with a larger error, until the floats would overflow. Those floats can be kept until the next `recenter`, which moves the frame even if it wasn't asking. `placement` gives the `center` and `scale` that draw them in the current view, as `(at - center) * scale`, or none if the frame needs recentering.

A call fails with `NotFinite` for an infinity or a NaN, `OutOfRange` for a scale whose exponent doesn't fit in an Int, `TooCoarse` if even a centered frame can't meet the tolerance, or `NeedsRecentering` if a frame that's asking is used for a cutter. Adding, subtracting and taking a midpoint have no failure. A radius below 0, a tolerance that isn't above 0, either that isn't finite, or a grid that isn't from 0 to 60 is the caller's bug, and panics.

## Caching floats with a grid
A frame that's made with `grid: g` takes the view's zoom, and is centered on the nearest point of a grid through the world's origin, whose points are 2^g apart on the screen. A tie goes to the higher one. It keeps the grid through every `recenter`, and the view's own camera doesn't move. So if you choose g as below and recenter for every view, all the views with the same zoom and the same nearest grid point get the same `frame.camera`, whatever route led to them. A point's floats depend on nothing else, so that can be a cache's key:

```stet
import me/everyscale { Frame, Position, Transform, View }

const home = View<2> { camera: Transform.identity(), radius: 1000.0 }

// Some points, and their floats in each frame that has drawn them.
type Layer {
  points: List<Position<2>>,
  frame: Frame<2, F32>,
  buffers: Map<Transform<2>, List<[F32; 2]>>,
}

fn Layer.new(take points: List<Position<2>>) -> Layer {
  frame = Frame<2, F32>.new(home, tolerance: 0.01, grid: 16)  // The spacing is 65,536 pixels.
  Layer { points, frame, buffers: Map() }
}

// Returns the points' places on the screen.
fn Layer.draw(edit self, view: View<2>) -> List<[F32; 2]> {
  @frame.recenter(view)  // Don't wait for it to ask, or the key will depend on the route.
  buffer = @buffers.get_or_insert_by(@frame.camera, () => {
    @points.filter_map(point => @frame.local(point)?.at)
  })

  placement = @frame.placement(view) else panic("the frame was just recentered")
  buffer.map(at => placement.on_screen(at))
}

fn main() {
  var layer = Layer.new([Position.from_ints([5100, -7050])])
  var view = home, pixels = List<[F32; 2]>()

  // Come to (5000, -7000) twice, by different routes.
  for center in [[100_000, 0], [5000, -7000], [100_000, 0], [20_000, 0], [5000, -7000]] {
    view.camera.center = Position.from_ints(center)
    pixels = layer.draw(view)
  }

  Console.print("{layer.buffers.size} buffers")  // 2 buffers
  Console.print("{layer.frame.camera.center}")  // (0, 0)
  Console.print("{pixels}")  // [[100, -50]]
}
```

- **Choose the largest g for which the radius plus 2^(g - 1) is under 2^22 tolerances,** or 2^51 with F64s, and no more than 60. For the frame above, that's 16. The larger g is, the more views share a buffer.
- **The key depends on the route if you only recenter when the frame asks.** Until it asks, a frame keeps the center and zoom of an earlier view, even when another grid point is nearer. So coming back another way can give another key.
- **Recentering for every view costs a buffer for each zoom that you visit,** since the zoom is part of the key. Zooming out by 2^1 twenty times makes 20 new buffers, where a frame that waits to ask would keep the one that it had. Zooming in makes 20 too, where that frame would typically make one every few doublings. If that's too many, wait for the frame to ask during a zoom, and recenter for every view once it's over. Recentering itself takes under a microsecond, plus a few passes over the camera's pieces.
- A grid that's too coarse still draws correctly, and no view is refused because of it. Where the floats can't cover the view from the nearest grid point, the frame is centered on the camera instead, so the cache will usually miss.
- Cache only points' floats, and keep F32s and F64s apart. A placement or a cut shape belongs to one view, and so does a buffer that leaves out what the view hides.
- The cache is yours, so drop a buffer when its points change, and limit how many you keep.

## Lines and shapes
`shows_point`, `shows_segment` and `shows_box` say exactly whether any of a shape is in a view, whose edge counts as inside. They need no frame. Use them to skip hidden things, or with a small view to find the stroke under the pointer. A box is solid, and is given by two opposite corners in any order.

Make one cutter for each view that you draw, and use it for all of that view's shapes. It gives the part of a shape that's in view, or none if no part is. Each end or corner is a `Local`, with the frame's floats nearest to its true place, to be drawn with that view's placement. So shapes that share a corner or an edge meet without a crack.
- `cut_segment` gives two ends, in the order that they were given. A segment that only touches the view gives that point twice.
- `cut_box` gives the lowest and highest corners. The box may be flat.
- `cut_outline` takes the corners of a filled outline, which may be concave or cross itself. It gives one outline that winds round each point inside the view as the true one does, so both fill rules work. That may have repeated corners and extra edges along the view's border, so to stroke an outline, cut its edges as segments. An outline that's wholly in view comes back corner for corner. One with fewer than three corners gives none, as does one that neither meets the view nor winds round it.

**Keep a cut shape only until the view changes or the frame is recentered,** whichever comes first. That's shorter than for a point's floats. After a pan, a zoom out or a change of radius, the shape lacks the parts that have come into view. After a zoom in, its ends are outside the view, where the tolerance no longer covers them. The compiler refuses to use a cutter after either change, but can't stop you from drawing an old cut.

A gap between scales costs nothing. Making a cutter, like each `shows_` call, reads all of the camera's pieces. After that, a segment that's wholly in view costs about twice what its ends' floats do, and one that's beyond an edge costs less than they do. Any other edge takes a few microseconds.

**The camera's pieces count for each of those other edges,** and so do those of the frame's center. A camera keeps every piece, so it gains one for about every 64 doublings that it dives, and still has them when it comes back. If an edge's ends have few pieces, its cost grows only in proportion to the camera's. After 20,000 doublings, a line across the view is tested in about 25 microseconds and cut in about 60.

## Limiting what strangers send
If an edge's ends have many pieces, its time and memory grow with the ends' pieces times those of the ends and the camera together. So they grow with the square of the ends' pieces, and a camera with as many makes an edge cost about four times as much. It's worst when the pieces are on scattered levels, which a stranger can arrange. This is for one such edge in two dimensions, in a built program:

| Pieces on each axis of an end | Of the camera | Measured at zoom 2^0 | At the costliest zoom | Allow for |
|-|-|-|-|-|
| 100 | 0 | 0.01 s and 3 MB | 0.01 s and 4 MB | 0.1 s and 20 MB |
| 100 | 100 | 0.05 s and 8 MB | 0.06 s and 11 MB | 0.25 s and 30 MB |
| 100 | 1000 | 0.3 s and 58 MB | 0.4 s and 77 MB | 1.5 s and 120 MB |
| 1000 | 0 | 1.8 s and 206 MB | 2.2 s and 296 MB | 8 s and 450 MB |
| 1000 | 1000 | 7.5 s and 573 MB | 9 s and 843 MB | 30 s and 1200 MB |

The last column leaves room for a slower machine. Three dimensions take about 1.6 times as long, and JavaScript takes far longer. You pay that for each edge in each view, so limit the number of edges too. Check a position as soon as you've read it:

```stet
import me/everyscale { Coordinate, Position }

const max_pieces = 100

fn is_acceptable(position: Position<2>) -> Bool {
  if position.axes.any(axis => axis.pieces.size > max_pieces) { return false }
  _ = position.scaled(0) catch _ { return false }  // It's beyond any zoom's reach.
  true
}

fn main() {
  Console.print("{is_acceptable(sent(100))}")  // true
  Console.print("{is_acceptable(sent(101))}")  // false
}

// Stands in for a stranger's position, with this many pieces on one axis.
fn sent(pieces: Int) -> Position<2> {
  text = List.filled_by(pieces, i => "2^{-1000 * i}").join(" + ")
  Position { axes: [Coordinate.zero(), Coordinate.parse(text) else panic("the text is a sum")] }
}
```

Check the center of a stranger's camera in the same way. A sum can have the pieces of both its terms, so if strangers send offsets, pans or zooms, check the position or the camera that results.

## What's proved
These hold for every call that returns. The rules about positions, transforms, frames and shapes are proved in two and three dimensions.

**Positions and transforms**
- Sums, differences, midpoints and scalings are exact, and `compare` gives the true order.
- Adding an offset and taking it away restores a position. A midpoint of two different points is neither of them.
- Two positions are `==` exactly when their values are equal.
- A sum, a difference or a scaling has at most twice as many pieces as went into it, however far apart their scales are.
- Coordinates and positions that are made from Ints or floats are exact, and only infinities and NaN are refused.
- `scaled` isn't refused if each piece's exponent still fits in an Int.
- Pans and zooms move points exactly. `then` does what its two transforms do in turn, and `inverse` and `unapply` undo `apply`. When these calls are refused is only tested.

**Frames and grids**
- The floats from `local` are finite, and are within `error` of the true position on every axis.
- Two frames of one kind of float, with the same center and zoom, give every point the same floats and the same `error`.
- `placement` is none, and `cutter` is refused, exactly when the frame asks to be recentered.
- A frame that has just been made or recentered has the view's zoom, and the caller's tolerance and grid. A recentering that's refused changes nothing.
- Without a grid, its center is the camera's. With one, it's exactly the nearest grid point, and a tie goes to the higher one. But if the frame would ask to be recentered on that point, it takes the camera's center.
- A recentered frame has the center and zoom that a new one would, wherever it has been before.
- A grid makes no difference to which views are refused.
- Unless the floats are near overflow or underflow (NOTES.md gives those limits):
  - A frame doesn't ask while the whole view is less than 2^22 tolerances from its center, or 2^51 with F64s.
  - `new` and `recenter` accept any view whose radius is less than that.
  - They use the grid point if the radius plus 2^(g - 1) is less than that.

**Shapes**
- A view shows a point, a segment or a box exactly when some of it is in view. A segment or a box is cut to none exactly when it isn't shown.
- A cut segment runs from the first of its points that's in view to the last. A cut box is its overlap with the view. The floats of each end or corner are finite, and are within `error` of its true place on every axis.
- Each corner of a cut outline is within `error` of some point in view. That the outline has the right corners, and is none only when it should be, is only tested.

**Drawing,** with a frame that isn't asking to be recentered
- Every point in view has floats. On the screen, the floats on either side of its true place are at most half the tolerance apart, and the next float from the one that it gets is at most the tolerance away.
- For a point in view, or an end or corner of a cut shape, `error` comes to at most a quarter of the tolerance on the screen.
- In exact arithmetic, `(at - center) * scale` puts each of those within half the tolerance of its true place. `on_screen` uses that formula, but what its own rounding adds is only tested.

The tolerance applies to each axis separately, here and in the tests. In a straight line, a point in three dimensions can be drawn a little more than the tolerance from its true place.

The claims read a float's value from its bits, as IEEE 754 defines it. meaning.stet has that definition, and the tests compare the proved conversions with the processor's own.

## What's checked at run time
- A frame that has just been made or recentered doesn't ask again for that view. `new` and `recenter` check this on every call, and fail with `TooCoarse` otherwise.
- A radius, a tolerance and a grid are in range, wherever the caller's code doesn't prove it.
- No piece goes past about 2^(2^68) or its reciprocal, even in the products that cutting works with. That would panic, but it takes more than 2^64 sums or midpoints in a row. Even so, code under `must not panic` can't add or scale coordinates, or test or cut shapes.

## What's only tested
Most of these are compared with big integers, on generated inputs and at the floats' limits.
- With its rounding, `on_screen` draws a view's corners and points inside it within the tolerance, through pans and through zooms in and out.
- Frames, grids, segments and boxes keep their rules in one and four dimensions too.
- The floats from `local` and `to_float` are the nearest ones, with ties going to the even one, and there are none only if they would overflow. `position` turns a frame's floats back into their exact position.
- A cut's ends and corners are the nearest floats too, with an error of 0 only if they're exact. They're the same as a point's, and the same whichever way an edge runs. `on_screen` draws them within the tolerance, and cutting doesn't panic.
- A cut outline winds as the true one does, is none only in the cases above, and comes back corner for corner if it's in view. That's tested on generated outlines, and on every triangle of a grid around the view.
- For an edge whose ends have few pieces, the work of testing or cutting it grows no faster than the camera's pieces. test/growth.sh counts that work, and test/dive.sh times it after a dive.
- An edge with scattered pieces costs no more than the table above says to allow for. test/scattered.sh runs each row.
- The cache example gives a view one key, through drags and zooms. test/cache.sh runs it on other routes.
- JSON, bytes and a coordinate's text read back what was written, for exponents up to 2^66 either way, or 2^67 in bytes. Equal values are one key in a Map.
- Transforms and `position` are refused only in the cases above, and a scale that's out of range is refused.
- A program that imports the package passes `stet release`, even under `must terminate`. test/readme.sh releases the examples above, and test/every_call.sh a program that makes every call.

To check all of this after a change, run `stet prove --thorough` and then `stet test --thorough --scripts` in this folder.
