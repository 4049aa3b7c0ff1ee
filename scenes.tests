// Views and points for the tests of shapes, and where big integers put them on the screen.
import big { Integer }
import ./coordinate { Coordinate }
import ./frame { Frame, Local, View }
import ./model { Digit, Digits, NearPower, built_point, on_axes, times_power, value_of }
import ./position { Position }
import ./rounding { Precision }
import ./transform { Transform }

// Reads a position such as ["2^300 + 1", "-7"].
pub fn point<n>(axes: [Str; n]) -> Position<n> {
  var position = Position<n>.origin()
  for i in 0..n {
    position.axes[i] = Coordinate.parse(axes[i]) else panic("the text is a sum")
  }

  position
}

pub fn view_on<n>(center: Position<n>, zoom: Int) -> View<n> {
  View { camera: Transform { center, zoom }, radius: 1000.0 }
}

pub fn plain_view<n>() -> View<n> { view_on(Position<n>.origin(), 0) }

// The F32s for a place that they hold exactly.
pub fn exactly(x: F32, y: F32) -> Local<2, F32> { Local { at: [x, y], error: 0.0 } }

pub type Extent = point_sized | usual | fractional

pub type Drift = Int where -3000 <= it <= 3000
pub type ZoomedBy = Int where -20 <= it <= 20

// A view, and how far it has moved since its frame was centered.
pub data Scene {
  center: [Digits; 4],
  zoom: NearPower,
  extent: Extent,
  drift: [Drift; 4],
  zoomed_by: ZoomedBy,
}

pub fn Scene.view<n>(self) -> View<n> {
  radius = match @extent {
    :point_sized => 0.0
    :usual => 1000.0
    :fractional => 700.3
  }

  View { ..view_on(built_point<n>(@center), @zoom), radius }
}

pub fn Scene.frame<n, F: Precision>(self) -> Frame<n, F> {
  view = @view<n>()
  center = view.camera.unapply(Position.from_ints(on_axes<n, Int>(@drift.map(x => Int(x)))))
  Frame<n, F>.new(View { ..view, camera: Transform { center, zoom: @zoom - @zoomed_by } }, 0.01)
}

// A coordinate on the screen. Most are on a grid that includes the usual view's edges, or just off
// it, so that shapes often touch the view or only just miss it.
pub type Mark = grid(GridLine) | nudged(GridLine, i8, NearPower) | anywhere(Digit, NearPower)
pub type GridLine = Int where -4 <= it <= 4

fn Mark.coordinate(self) -> Coordinate {
  match self {
    :grid(line) => Coordinate.from_int(500 * line)
    :nudged(line, nudge, power) => {
      Coordinate.from_int(500 * line).plus(Coordinate.times_power(nudge, -power.abs()))
    }

    :anywhere(digit, power) => Coordinate.times_power(digit.value(), power)
  }
}

// Returns the point that the view puts at these marks.
pub fn marked<n>(view: View<n>, marks: [Mark]) -> Position<n> {
  view.camera.unapply(Position { axes: on_axes<n, Coordinate>(marks.map(m => m.coordinate())) })
}

pub fn image_of<n>(camera: Transform<n>, position: Position<n>) -> List<Integer> {
  List.filled_by(n, i => {
    times_power(value_of(position.axes[i]).sub(value_of(camera.center.axes[i])), camera.zoom)
  })
}
