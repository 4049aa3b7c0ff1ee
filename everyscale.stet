// Coordinates and zoom transforms that grow extra digits only as needed, so that nearby points stay
// distinct however far out or deep in they lie.

pub module

must only panic explicitly

import ./coordinate
import ./frame
import ./position
import ./rounding
import ./transform

pub type Coordinate = coordinate.Coordinate
pub type Piece = coordinate.Piece
pub type Position<n> = position.Position<n>
pub type Transform<n> = transform.Transform<n>
pub type View<n> = frame.View<n>
pub type Radius = frame.Radius
pub type Tolerance = frame.Tolerance
pub type Frame<n, F: rounding.Precision> = frame.Frame<n, F>
pub type Local<n, F: rounding.Precision> = frame.Local<n, F>
pub type Placement<n, F: rounding.Precision> = frame.Placement<n, F>

pub type NotFinite = coordinate.NotFinite
pub type OutOfRange = coordinate.OutOfRange
pub type TooCoarse = frame.TooCoarse
pub type NeedsRecentering = frame.NeedsRecentering
