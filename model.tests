// A slow, plain model of exact numbers for the tests to compare with, and ways to draw them.
import big { Integer }
import ./coordinate { Coordinate }
import ./position { Position }
import ./rounding { Precision }

// The model counts units of 2^-depth, which is finer than anything that the tests compare with it.
const depth = 6400

// Returns whole * 2^power.
pub fn exact(whole: Int, power: Int = 0) -> Integer { Integer.from_int(whole).shl(depth + power) }

pub fn value_of(coordinate: Coordinate) -> Integer {
  var total = exact(0)
  for piece in coordinate.pieces { total = total.add(exact(piece.digit, 64 * piece.level)) }
  total
}

// Carries come from the ends of a digit's range, so those are drawn often.
pub type Digit = lowest | highest | small(i8) | other(Int)

pub fn Digit.value(self) -> Int {
  match self {
    :lowest => Int.min_value()
    :highest => Int.max_value()
    :small(n) => n
    :other(n) => n
  }
}

pub type NearPower = Int where -300 <= it <= 300

// Returns value * 2^power.
pub fn times_power(value: Integer, power: Int) -> Integer {
  if power >= 0 { return value.shl(power) }
  quotient = value.shr(-power)
  if quotient.shl(-power) != value { panic("the model isn't deep enough for this test") }
  quotient
}

// Returns the multiple of 2^power that's nearest to a value, or the higher one of two.
pub fn nearest_multiple(value: Integer, power: Int) -> Integer {
  below = value.shr(depth + power).shl(depth + power)
  above = below.add(exact(1, power))
  if value.sub(below).abs().compare(value.sub(above).abs()) < 0 { below } else { above }
}

// There are few levels, so that pieces often meet.
pub type NearLevel = Int where -4 <= it <= 4
pub type Digits = List<(NearLevel, Digit)> where it.size <= 8

// Returns the coordinate that has these digits. A later one replaces an earlier one on its level.
pub fn built(digits: Digits) -> Coordinate {
  var total = Coordinate.zero()
  for level, digit in Map.of(digits, ((level, digit)) => (Int(level), digit.value())) {
    total = total.plus(Coordinate.from_int(digit).shifted(64 * level))
  }

  total
}

// Reads a finite float's value from its bits.
pub fn exact_float(x: F64) -> Integer {
  require x.is_finite()

  exponent = Int((x.bits() >> 52) & 0x7ff)
  fraction = Int(x.bits() & 0xf_ffff_ffff_ffff)
  size = if exponent == 0 {
    exact(fraction, -1074)
  } else {
    exact(fraction + (1 << 52), exponent - 1075)
  }

  if x < 0.0 { size.neg() } else { size }
}

// Checks that a float is the nearest to over / under, or the even one of two, by comparing it with
// its neighbors. Returns whether it's exact, and checks that `error` covers it if not.
pub fn expect_nearest_to<F: Precision>(
  over: Integer,
  under: Integer,
  value: F,
  error: F64,
) -> Bool {
  x = F64(value)
  (neighbors, is_even) = if F.significand_bits == 24 {
    single = F32(x)
    ([1, -1].map(way => F64(single.nextafter(F32(way) * F32.infinity()))), single.bits() % 2 == 0)
  } else {
    ([1.0, -1.0].map(way => x.nextafter(way * F64.infinity())), x.bits() % 2 == 0)
  }

  miss = over.sub(exact_float(x).mul(under)).abs()
  expect miss.compare(exact_float(error).mul(under)) <= 0
  for neighbor in neighbors.filter(y => y.is_finite()) {
    order = miss.compare(over.sub(exact_float(neighbor).mul(under)).abs())
    expect order < 0 or (order == 0 and is_even)
  }

  miss.is_zero()
}

// Returns the first n values, so that one drawn input serves for several numbers of axes.
pub fn on_axes<n, T: Copy>(values: [T]) -> [T; n] {
  var axes = [values[0]; n]
  for i in 0..n { axes[i] = values[i] }
  axes
}

pub fn built_point<n>(digits: [Digits]) -> Position<n> {
  Position { axes: on_axes<n, Coordinate>(digits.map(built)) }
}
