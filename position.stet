// Points and offsets, with an exact coordinate on each axis.
import bytes { Bytes }
import json { Json }
import ./coordinate { Coordinate, NotFinite, OutOfRange }
import ./meaning { decoded_f64, two_to }

// A point on n axes. It also serves as an offset, which is the point's distance from the origin.
pub data Position<n> { axes: [Coordinate; n] }

pub Position<n> is Json, Bytes

pub Position<n> is Shown {
  fn text(self) -> Text { "({@axes.map(axis => "{axis}").join(", ")})" }
}

// For claims: the exact value on one axis, and that times 2^power.
pub spec fn Position.exact<n>(self, axis: Int) -> Int {
  require 0 <= axis < n

  @axes[axis].exact()
}

pub spec fn Position.exact_scaled<n>(self, axis: Int, power: Int) -> Int {
  require 0 <= axis < n

  @axes[axis].exact_scaled(power)
}

pub fn Position.origin<n>() -> Position<n> {
  claim every i in 0..n { result.exact(i) == 0 }

  Position { axes: [Coordinate.zero(); n] }
}

internal inline fn Position.by_axis<n, E>(
  coordinate_on: fn(Int) -> Coordinate fails E,
) -> Position<n> fails E {
  var position = Position<n>.origin()
  for i in 0..n { position.axes[i] = coordinate_on(i) }
  position
}

pub fn Position.from_ints<n>(wholes: [Int; n]) -> Position<n> {
  claim every i in 0..n { result.exact(i) == wholes[i] * two_to(0) }

  Position.by_axis(i => Coordinate.from_int(wholes[i]))
}

// Takes each float's exact value.
pub fn Position.from_floats<n>(floats: [F64; n]) -> Position<n> fails NotFinite {
  claim succeeds == every i in 0..n { floats[i].is_finite() }
  claim if succeeds {
    every i in 0..n { result.exact(i) == decoded_f64(floats[i]).exact() }
  }

  Position.by_axis(i => Coordinate.from_float(floats[i]))
}

pub fn Position.plus<n>(self, offset: Position<n>) -> Position<n> {
  claim every i in 0..n { result.exact(i) == @exact(i) + offset.exact(i) }

  Position.by_axis(i => @axes[i].plus(offset.axes[i]))
}

// Takes an offset away. Given a point, it returns the offset from there to self.
pub fn Position.minus<n>(self, offset: Position<n>) -> Position<n> {
  claim every i in 0..n { result.exact(i) == @exact(i) - offset.exact(i) }

  Position.by_axis(i => @axes[i].minus(offset.axes[i]))
}

pub fn Position.negated<n>(self) -> Position<n> {
  claim every i in 0..n { result.exact(i) == -@exact(i) }

  Position.by_axis(i => @axes[i].negated())
}

pub fn Position.midpoint<n>(self, other: Position<n>) -> Position<n> {
  claim every i in 0..n { 2 * result.exact(i) == @exact(i) + other.exact(i) }

  Position.by_axis(i => @axes[i].midpoint(other.axes[i]))
}

// Multiplies every coordinate by 2^power.
pub fn Position.scaled<n>(self, power: Int) -> Position<n> fails OutOfRange {
  claim if succeeds {
    every i in 0..n { result.exact(i) == @exact_scaled(i, power) }
  }

  claim if every axis in @axes { axis.stays_in_range(power) } { succeeds }

  Position.by_axis(i => @axes[i].scaled(power))
}

// A sum stays true when all of it is multiplied by 2^by_power.
internal proof fn sum_scales<n>(
  sum: Position<n>,
  a: Position<n>,
  b: Position<n>,
  power: Int,
  by_power: Int,
) {
  require power.abs() <= 1 << 66, by_power.abs() <= 1 << 66
  require every i in 0..n { sum.exact(i) == a.exact(i) + b.exact_scaled(i, power) }
  claim every i in 0..n {
    sum.exact_scaled(i, by_power)
      == a.exact_scaled(i, by_power) + b.exact_scaled(i, power + by_power)
  } by {
    meaning.sum_scales(sum.axes[i].pieces, a.axes[i].pieces, b.axes[i].pieces, power, by_power)
  }
}
