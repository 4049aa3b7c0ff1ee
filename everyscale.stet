// Coordinates and zoom transforms that grow extra digits only as needed, so that nearby points stay
// distinct however far out or deep in they lie.

pub module

import ./coordinate
import ./position
import ./transform

pub type Coordinate = coordinate.Coordinate
pub type Piece = coordinate.Piece
pub type Position<n> = position.Position<n>
pub type Transform<n> = transform.Transform<n>

pub type NotFinite = coordinate.NotFinite
pub type OutOfRange = coordinate.OutOfRange
