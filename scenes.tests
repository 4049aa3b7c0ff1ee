// Views and points for the tests of frames and shapes, and where big integers put them on the
// screen.
import big { Integer }
import ./coordinate { Coordinate }
import ./frame { Cutter, Frame, Local, View }
import ./model {
  Digit, Digits, Fraction, NearPower, built_point, exact, exact_float, expect_nearest, on_axes,
  times_power, value_of,
}
import ./position { Position }
import ./rounding { Precision }
import ./transform { Transform }

// Reads a position such as ["2^300 + 1", "-7"].
pub fn point<n>(axes: [Str; n]) -> Position<n> {
  var position = Position<n>.origin()
  for i in 0..n {
    position.axes[i] = Coordinate.parse(axes[i]) else panic("the text is a sum")
  }

  position
}

// This is 2^-64 + 2^-128 + ... + 2^-19200, such as a deep dive leaves in a camera.
pub const long_sum = List.filled_by(300, i => "2^{-64 * (i + 1)}").join(" + ")

pub fn view_on<n>(center: Position<n>, zoom: Int) -> View<n> {
  View { camera: Transform { center, zoom }, radius: 1000.0 }
}

pub fn plain_view<n>() -> View<n> { view_on(Position<n>.origin(), 0) }

// The view, frame and cutter of most plain cases.
pub const home = plain_view<2>()
pub const home_frame = Frame<2, F32>.new(home, 0.01)
pub fn home_cutter() -> Cutter<2, F32> { home_frame.cutter(home) }

// The F32s for a place that they hold exactly.
pub fn exactly(x: F32, y: F32) -> Local<2, F32> { Local { at: [x, y], error: 0.0 } }

pub type Extent = point_sized | usual | fractional

pub type Drift = Int where -3000 <= it <= 3000
pub type ZoomedBy = Int where -20 <= it <= 20

// A view, and how far it has moved since its frame was centered.
pub data Scene {
  center: [Digits; 4],
  zoom: NearPower,
  extent: Extent,
  drift: [Drift; 4],
  zoomed_by: ZoomedBy,
}

pub fn Scene.view<n>(self) -> View<n> {
  radius = match @extent {
    :point_sized => 0.0
    :usual => 1000.0
    :fractional => 700.3
  }

  View { ..view_on(built_point<n>(@center), @zoom), radius }
}

pub fn Scene.frame<n, F: Precision>(self) -> Frame<n, F> {
  view = @view<n>()
  center = view.camera.unapply(Position.from_ints(on_axes<n, Int>(@drift.map(x => Int(x)))))
  Frame<n, F>.new(View { ..view, camera: Transform { center, zoom: @zoom - @zoomed_by } }, 0.01)
}

// A coordinate on the screen. Most are on a grid that includes the usual view's edges, or just off
// it, so that shapes often touch the view or only just miss it.
pub type Mark = grid(GridLine) | nudged(GridLine, i8, NearPower) | anywhere(Digit, NearPower)
pub type GridLine = Int where -4 <= it <= 4

fn Mark.coordinate(self) -> Coordinate {
  match self {
    :grid(line) => Coordinate.from_int(500 * line)
    :nudged(line, nudge, power) => {
      Coordinate.from_int(500 * line).plus(Coordinate.times_power(nudge, -power.abs()))
    }

    :anywhere(digit, power) => Coordinate.times_power(digit.value(), power)
  }
}

// Returns the point that the view puts at these marks.
pub fn marked<n>(view: View<n>, marks: [Mark]) -> Position<n> {
  view.camera.unapply(Position { axes: on_axes<n, Coordinate>(marks.map(m => m.coordinate())) })
}

pub fn image_of<n>(camera: Transform<n>, position: Position<n>) -> List<Integer> {
  List.filled_by(n, i => {
    times_power(value_of(position.axes[i]).sub(value_of(camera.center.axes[i])), camera.zoom)
  })
}

// Stretching a segment about one of its points takes its ends far away, and leaves it on its line.
pub type Stretch = u8?
pub data Stroke { from: [Mark; 4], to: [Mark; 4], stretch_from: Stretch, stretch_to: Stretch }

pub fn Stroke.ends<n>(self, view: View<n>) -> (Position<n>, Position<n>) {
  (from, to) = (marked(view, @from), marked(view, @to))
  (stretched(from, to, @stretch_from), stretched(to, from, @stretch_to))
}

pub fn stretched<n>(end: Position<n>, about: Position<n>, stretch: Stretch) -> Position<n> {
  about.plus(end.minus(about).scaled(stretch else 0))
}

// Returns where a camera puts the point that's this far along a segment.
pub fn image_along<n>(
  camera: Transform<n>,
  from: Position<n>,
  to: Position<n>,
  along: Fraction,
) -> List<Fraction> {
  (a, b) = (image_of(camera, from), image_of(camera, to))
  List.filled_by(n, i => Fraction {
    over: a[i].mul(along.under).add(b[i].sub(a[i]).mul(along.over)),
    under: along.under,
  })
}

pub fn is_on_screen<n>(view: View<n>, image: [Fraction]) -> Bool {
  image.all(x => x.over.abs().compare(exact_float(view.radius).mul(x.under)) <= 0)
}

// The slow model of a cut. It tries a segment's ends, and every place where it meets the plane of
// one of the view's sides, and returns those that are in view, in order.
pub fn stops_in_view<n>(view: View<n>, from: Position<n>, to: Position<n>) -> List<Fraction> {
  (a, b) = (image_of(view.camera, from), image_of(view.camera, to))
  var stops =
    [0, 1].map(end => Fraction { over: Integer.from_int(end), under: Integer.from_int(1) })
  for i in 0..n {
    length = b[i].sub(a[i])
    for side in [view.radius, -view.radius] {
      over = exact_float(side).sub(a[i]).mul_int(length.sign())
      if over.sign() > 0 and over.compare(length.abs()) < 0 {
        stops.push(Fraction { over, under: length.abs() })
      }
    }
  }

  stops.retain(stop => is_on_screen(view, image_along(view.camera, from, to, stop)))
  stops.sort_with((x, y) => x.compare(y) < 0)
  stops
}

// Checks that some floats are the nearest to a place along a segment, with a true error bound, and
// that they're drawn within the frame's tolerance of it.
pub fn expect_drawn_at<n, F: Precision + Float>(
  frame: Frame<n, F>,
  view: View<n>,
  local: Local<n, F>,
  from: Position<n>,
  to: Position<n>,
  along: Fraction,
) {
  expect_nearest(image_along(frame.camera, from, to, along), local.at, local.error)

  placement = frame.placement(view) else panic("the frame has cut a shape to this view")
  pixels = placement.on_screen(local.at)
  for i, truth in image_along(view.camera, from, to, along) {
    miss = truth.scaled_miss(F64(pixels[i]))
    expect miss.compare(exact_float(frame.tolerance).mul(truth.under)) <= 0
  }
}

// Checks a segment's cut against the slow model.
pub fn check_cut<n, F: Precision + Float>(
  frame: Frame<n, F>,
  view: View<n>,
  from: Position<n>,
  to: Position<n>,
) {
  (cut, stops) = (frame.cutter(view).cut_segment(from, to), stops_in_view(view, from, to))
  expect (cut is none) == stops.is_empty()
  expect (cut is not none) == view.shows_segment(from, to)
  (first, last) = cut else return

  expect_drawn_at(frame, view, first, from, to, stops[0])
  expect_drawn_at(frame, view, last, from, to, stops[stops.size - 1])

  // Shapes that share a corner or an edge meet without a crack.
  if view.shows_point(from) { expect frame.local(from) == first }
  if view.shows_point(to) { expect frame.local(to) == last }
  expect frame.cutter(view).cut_segment(to, from) == (last, first)
}
