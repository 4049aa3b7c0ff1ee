// A slow, plain model of exact numbers for the tests to compare with, and ways to draw them.
import big { Integer }
import ./coordinate { Coordinate }

// The model counts units of 2^-depth, which is finer than anything that the tests compare with it.
const depth = 6400

// Returns whole * 2^power.
pub fn exact(whole: Int, power: Int = 0) -> Integer { Integer.from_int(whole).shl(depth + power) }

pub fn value_of(coordinate: Coordinate) -> Integer {
  var total = exact(0)
  for piece in coordinate.pieces { total = total.add(exact(piece.digit, 64 * piece.level)) }
  total
}

// Carries come from the ends of a digit's range, so those are drawn often.
pub type Digit = lowest | highest | small(i8) | other(Int)

pub fn Digit.value(self) -> Int {
  match self {
    :lowest => Int.min_value()
    :highest => Int.max_value()
    :small(n) => n
    :other(n) => n
  }
}

pub type NearPower = Int where -300 <= it <= 300

// Returns value * 2^power.
pub fn times_power(value: Integer, power: Int) -> Integer {
  if power >= 0 { return value.shl(power) }
  quotient = value.shr(-power)
  if quotient.shl(-power) != value { panic("the model isn't deep enough for this test") }
  quotient
}
