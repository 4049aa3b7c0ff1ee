// Coordinates and zoom transforms that grow extra digits only as needed, so that nearby points stay
// distinct however far out or deep in they lie.

pub module

import ./coordinate

pub type Coordinate = coordinate.Coordinate
pub type Piece = coordinate.Piece
pub type OutOfRange = coordinate.OutOfRange
pub type NotFinite = coordinate.NotFinite
