// Draws plain shapes under cameras with any number of pieces. test/growth.sh counts the work.
import random { Rng }
import ./coordinate { Coordinate }
import ./frame { Frame, Grid, View, cut_outline }
import ./position { Position }
import ./rounding { Precision }
import ./scenes { view_on }

// Returns a number under 1 with this many pieces, on consecutive levels or with gaps. It's built by
// doubling, so that the work of building it is in proportion too.
fn random_fraction(edit rng: Rng, pieces: Int) -> Coordinate {
  gap = 64 * rng.between(1, 4)
  var total = Coordinate.times_power(rng.between(1, 1 << 62), -gap)
  while total.pieces.size < pieces { total = total.minus(total.scaled(-gap * total.pieces.size)) }

  total
}

fn random_offset<n>(edit rng: Rng, pieces: Int) -> Position<n> {
  Position.by_axis(_ => random_fraction(edit rng, pieces))
}

// Returns a point with a few pieces, up to three of the view's radii from the origin.
fn pixel<n>(edit rng: Rng) -> Position<n> {
  whole = Position<n>.by_axis(_ => Coordinate.from_int(rng.between(-3000, 3000)))
  whole.plus(random_offset<n>(edit rng, rng.between(1, 4)))
}

// Makes every call that takes a shape, and counts the shapes that are in view.
fn draw_edges<n, F: Precision>(frame: Frame<n, F>, view: View<n>, corners: [Position<n>]) -> Int {
  cutter = frame.cutter(view)
  var shown = 0
  for i in 1..corners.size {
    (from, to) = (corners[i - 1], corners[i])
    shown += Int(view.shows_point(to)) + Int(view.shows_segment(from, to))
    shown += Int(view.shows_box(from, to)) + Int(cutter.cut_box(from, to) is not none)
    shown += Int(cutter.cut_segment(from, to) is not none)
  }

  shown
}

// The camera has come back from a dive in all but the last of these.
type Kind = no_grid | grid | moved_since_centering | corners_at_the_pointer | still_deep

data Drawing<n, F: Precision> { view: View<n>, frame: Frame<n, F>, corners: List<Position<n>> }

fn drawing<n, F: Precision>(edit rng: Rng, kind: Kind, pieces: Int) -> Drawing<n, F> {
  zoom = rng.between(-200, 200)
  var view = view_on(random_offset<n>(edit rng, pieces).scaled(-zoom), zoom)
  var corners = List.filled_by(8, _ => pixel<n>(edit rng).scaled(-zoom))
  var centered = copy view, grid: Grid? = none
  match kind {
    :no_grid => {}
    :grid => grid = rng.between(0, 16)
    :moved_since_centering =>
      centered.camera.center = random_offset<n>(edit rng, pieces).scaled(-zoom)

    // These corners take on the camera's pieces, and their neighbors don't.
    :corners_at_the_pointer => for i in 0..corners.size by 2 {
      corners[i] = corners[i].plus(view.camera.center)
    }

    // A line has to go straight through the camera to be seen, so all of them are on the diagonal.
    :still_deep => {
      view = view_on(Position { axes: [view.camera.center.axes[0]; n] }, 1_000_000)
      corners = corners.map(corner => Position { axes: [corner.axes[0]; n] })
      centered = view
    }
  }

  Drawing { view, frame: Frame<n, F>.new(centered, 0.01, grid), corners }
}

// The seed decides everything but the number of pieces, which is a power of two. Returns whether
// anything was in view.
pub fn draw(seed: Int, pieces: Int) -> Bool {
  var rng = random.new(seed)
  kind = Kind.all[seed.floor_mod(Kind.all.size)]
  flat = drawing<2, F32>(edit rng, kind, pieces)
  solid = drawing<3, F64>(edit rng, kind, pieces)
  shown = draw_edges(flat.frame, flat.view, flat.corners)
    + draw_edges(solid.frame, solid.view, solid.corners)
  cut_outline(flat.frame.cutter(flat.view), flat.corners) is not none and shown > 0
}
