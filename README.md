# everyscale
Coordinates and zoom transforms that grow extra digits only as needed, so nearby points stay distinct however far out or deep in they lie. It's for endless canvases and space simulations, in any number of dimensions.

A coordinate is a sparse list of 64-bit whole numbers at different powers of two, so `2^1000000 - 2^-1000000` takes two pieces. Arithmetic is exact. To draw, a frame turns nearby positions into F32s or F64s, and says when to recenter it.

Add it to a Stet project with `stet add PATH_TO_THIS_FOLDER me/everyscale`, and then:

```stet
import me/everyscale { Frame, Position, Transform, View }

fn main() {
  star = Position.from_ints([3, -1]).scaled(500)  // That's times 2^500.
  step = Position.from_floats([0.25, 0.0])
  ship = star.plus(step)
  Console.print("{ship}")  // (3*2^500 + 2^-2, -2^500)
  Console.print("{ship.minus(step) == star}")  // true

  // The screen reaches 1000 pixels from its middle, and a unit of the world is 2^4 pixels.
  var view = View { camera: Transform { center: star, zoom: 4 }, radius: 1000.0 }
  var frame = Frame<2, F32>.new(view, tolerance: 0.01)

  // Drag the picture 10 pixels to the right, and then zoom in by 2^3 on the pointer.
  view.camera = view.camera.then(Transform.panning(Position.from_ints([10, 0])))
  view.camera = view.camera.then(Transform.zooming(3, about: Position.from_ints([0, 5])))

  if frame.needs_recentering(view) { frame.recenter(view) }
  if frame.placement(view) is some(placement) and frame.local(ship) is some(local) {
    Console.print("{placement.on_screen(local.at)}")  // [112, -35]
  }
}
```

demo/main.stet keeps a vertex buffer through a long dive, and bench/main.stet times the calls. Run the demo with `stet run demo/main.stet`.

## The calls
| Type | Make one with | Then |
|-|-|-|
| `Coordinate`, a number on one axis | `zero`, `from_int`, `from_float`, `parse` | `plus`, `minus`, `negated`, `midpoint`, `scaled`, `abs`, `compare`, `is_zero`, `to_float`, `pieces` |
| `Position<n>`, a point or an offset | `origin`, `from_ints`, `from_floats`, `Position { axes }` | `plus`, `minus`, `negated`, `midpoint`, `scaled` |
| `Transform<n>`, which takes p to (p - center) * 2^zoom | `identity`, `panning`, `zooming`, `Transform { center, zoom }` | `then`, `inverse`, `apply`, `unapply` |
| `Frame<n, F>`, where F is F32 or F64 | `new(view, tolerance)` | `needs_recentering`, `recenter`, `local`, `placement`, `position` |

The first three have `==`, can be a Map's keys, and can be saved as JSON or bytes. If you take them from strangers, refuse a position for which `scaled(0)` fails. It's beyond any zoom's reach, and a sum with it might not be read back.

A **view** is a camera and a radius: the square or cube that reaches that far from the middle of the screen. The radius and the tolerance are in the screen's units. `local` gives a position's nearest floats and an `error` bound, both in the screen units of the camera that the frame was last centered on. Those floats can be kept until the next `recenter`. `placement` gives the `center` and `scale` that draw them in the current view, as `(at - center) * scale`, or none if the frame needs recentering.

A call fails with `NotFinite` for an infinity or a NaN, `OutOfRange` for a scale whose exponent doesn't fit in an Int, or `TooCoarse` if even a centered frame can't meet the tolerance. Adding, subtracting and taking a midpoint have no failure. A radius below 0, a tolerance that isn't above 0, or either that isn't finite is the caller's bug, and panics.

## What's proved
These hold for every call that returns. The rules about positions, transforms and frames are proved in two and three dimensions.
- Sums, differences, midpoints and scalings are exact, and `compare` gives the true order.
- Adding an offset and taking it away restores a position. A midpoint of two different points is neither of them.
- Two positions are `==` exactly when their values are equal.
- A sum, a difference or a scaling has at most twice as many pieces as went into it, however far apart their scales are.
- Pans and zooms move points exactly. `then` does what its two transforms do in turn, and `inverse` and `unapply` undo `apply`.
- Coordinates and positions that are made from Ints or floats are exact, and only infinities and NaN are refused. `scaled` isn't refused if each piece's exponent still fits in an Int.
- The floats from `local` are finite, and are within `error` of the true position on every axis.
- If a frame isn't asking to be recentered, every point in view has floats. On the screen, their `error` is at most a quarter of the tolerance, and neighboring floats are at most the tolerance apart.
- `placement` is none exactly when the frame asks. In exact arithmetic, `(at - center) * scale` puts every point in view within half the tolerance of its true place. `on_screen` uses that formula on every axis, but what its own rounding adds is only tested.
- A frame doesn't ask, and `new` and `recenter` aren't refused, while the whole view is less than 2^22 tolerances from the frame's center (2^51 with F64s) and nothing is near the floats' overflow or underflow. NOTES.md gives those limits.
- A frame that has just been made or recentered has the view's camera and the caller's tolerance, and a recentering that's refused changes nothing.

The claims read a float's value from its bits, as IEEE 754 defines it. meaning.stet has that definition, and the tests compare the proved conversions with the processor's own.

## What's checked at run time
- A frame that has just been made or recentered doesn't ask again for that view. `new` and `recenter` check this on every call, and fail with `TooCoarse` otherwise.
- A radius and a tolerance are in range, wherever the caller's code doesn't prove it.
- No piece goes past 2^(2^68) or its reciprocal. That would panic, but it takes more than 2^64 sums or midpoints in a row. Even so, code under `must not panic` can't add or scale coordinates.

## What's only tested
Most of these are compared with big integers, on generated inputs and at the floats' limits.
- With its rounding, `on_screen` draws a view's corners and points inside it within the tolerance, through pans and through zooms in and out.
- Frames keep their rules in one and four dimensions too.
- The floats from `local` and `to_float` are the nearest ones, with ties going to the even one, and there are none only if they would overflow. `position` turns a frame's floats back into their exact position.
- JSON, bytes and a coordinate's text read back what was written, for exponents up to 2^66 either way, or 2^67 in bytes. Equal values are one key in a Map.
- Transforms and `position` are refused only in the cases above, and a scale that's out of range is refused.
- A program that imports the package passes `stet release`, even under `must terminate`. test/importer.sh releases the example above, and a program that makes every call.
