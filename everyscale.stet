// Coordinates and zoom transforms that grow extra digits only as needed, so that nearby points stay
// distinct however far out or deep in they lie.

pub module

must only panic explicitly

import ./coordinate
import ./frame
import ./meaning
import ./position
import ./rounding
import ./transform

pub type Coordinate = coordinate.Coordinate
pub type Piece = coordinate.Piece
pub type Position<n> = position.Position<n>
pub type Transform<n> = transform.Transform<n>
pub type View<n> = frame.View<n>
pub type Radius = frame.Radius
pub type Tolerance = frame.Tolerance
pub type Grid = frame.Grid
pub type Frame<n, F: rounding.Precision> = frame.Frame<n, F>
pub type Local<n, F: rounding.Precision> = frame.Local<n, F>
pub type Placement<n, F: rounding.Precision> = frame.Placement<n, F>
pub type Cutter<n, F: rounding.Precision> = frame.Cutter<n, F>

pub type NotFinite = coordinate.NotFinite
pub type OutOfRange = coordinate.OutOfRange
pub type TooCoarse = frame.TooCoarse
pub type NeedsRecentering = frame.NeedsRecentering

// For claims: the shapes' calls use this to name a place along a segment.
pub type Ratio = meaning.Ratio

// Cuts a filled outline, whose last corner is joined to its first. The result winds round each
// point inside the view as the given outline does, and may have extra edges along the view's
// border. It's none if there are fewer than three corners, or if the outline neither meets the view
// nor winds round it.
pub fn cut_outline<F: rounding.Precision>(
  cutter: Cutter<2, F>,
  corners: [Position<2>],
) -> List<Local<2, F>>? {
  frame.cut_outline(cutter, corners)
}
