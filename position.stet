// Points and offsets, with an exact coordinate on each axis.
import arrays
import bytes { Bytes }
import json { Json }
import ./coordinate { Coordinate, NotFinite, OutOfRange }
import ./meaning { two_to }

// A point on n axes. It also serves as an offset, which is the point's distance from the origin.
pub data Position<n> { axes: [Coordinate; n] }

pub Position<n> is Json, Bytes

pub Position<n> is Shown {
  fn text(self) -> Text { "({@axes.map(axis => "{axis}").join(", ")})" }
}

// For claims: the exact value on one axis.
pub spec fn Position.exact<n>(self, axis: Int) -> Int {
  require 0 <= axis < n

  @axes[axis].exact()
}

pub fn Position.origin<n>() -> Position<n> {
  claim every i in 0..n { result.exact(i) == 0 }

  Position { axes: arrays.filled_by(_ => Coordinate.zero()) }
}

pub fn Position.from_ints<n>(wholes: [Int; n]) -> Position<n> {
  claim every i in 0..n { result.exact(i) == wholes[i] * two_to(0) }

  Position { axes: arrays.map(wholes, whole => Coordinate.from_int(whole)) }
}

// Takes each float's exact value.
pub fn Position.from_floats<n>(floats: [F64; n]) -> Position<n> fails NotFinite {
  Position { axes: arrays.map(floats, x => Coordinate.from_float(x)) }
}

pub fn Position.plus<n>(self, offset: Position<n>) -> Position<n> {
  claim every i in 0..n { result.exact(i) == @exact(i) + offset.exact(i) }

  Position { axes: arrays.filled_by(i => @axes[i].plus(offset.axes[i])) }
}

// Takes an offset away. Given a point, it returns the offset from there to self.
pub fn Position.minus<n>(self, offset: Position<n>) -> Position<n> {
  claim every i in 0..n { result.exact(i) == @exact(i) - offset.exact(i) }

  Position { axes: arrays.filled_by(i => @axes[i].minus(offset.axes[i])) }
}

pub fn Position.negated<n>(self) -> Position<n> {
  claim every i in 0..n { result.exact(i) == -@exact(i) }

  Position { axes: arrays.map(@axes, axis => axis.negated()) }
}

pub fn Position.midpoint<n>(self, other: Position<n>) -> Position<n> {
  claim every i in 0..n { 2 * result.exact(i) == @exact(i) + other.exact(i) }

  Position { axes: arrays.filled_by(i => @axes[i].midpoint(other.axes[i])) }
}

// Multiplies every coordinate by 2^power.
pub fn Position.scaled<n>(self, power: Int) -> Position<n> fails OutOfRange {
  claim if succeeds {
    every i in 0..n { result.exact(i) == @axes[i].exact_scaled(power) }
  }

  Position { axes: arrays.map(@axes, axis => axis.scaled(power)) }
}
