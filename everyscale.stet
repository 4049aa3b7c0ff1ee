// Coordinates and zoom transforms that grow extra digits only as needed, so that nearby points stay
// distinct however far out or deep in they lie.

pub module

must only panic explicitly

import ./coordinate
import ./frame as frames
import ./position
import ./rounding
import ./transform

pub type Coordinate = coordinate.Coordinate
pub type Piece = coordinate.Piece
pub type Position<n> = position.Position<n>
pub type Transform<n> = transform.Transform<n>
pub type View<n> = frames.View<n>
pub type Radius = frames.Radius
pub type Tolerance = frames.Tolerance
pub type Frame<n, F: rounding.Precision> = frames.Frame<n, F>
pub type Local<n, F: rounding.Precision> = frames.Local<n, F>
pub type Placement<n, F: rounding.Precision> = frames.Placement<n, F>

pub type NotFinite = coordinate.NotFinite
pub type OutOfRange = coordinate.OutOfRange
pub type TooCoarse = frames.TooCoarse
pub type NeedsRecentering = frames.NeedsRecentering

// Cuts a filled outline, whose last corner is joined to its first. The result winds round each
// point inside the view as the given outline does, may have extra edges along the view's border,
// and is only good for this view. It's none if there are fewer than three corners, or if the
// outline neither meets the view nor winds round it.
pub fn cut_outline<F: rounding.Precision>(
  frame: Frame<2, F>,
  view: View<2>,
  corners: [Position<2>],
) -> List<Local<2, F>>? fails NeedsRecentering {
  frames.cut_outline(frame, view, corners)
}
