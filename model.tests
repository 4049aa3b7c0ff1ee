// A slow, plain model of exact numbers for the tests to compare with, and ways to draw them.
import big { Integer }
import ./coordinate { Coordinate }
import ./position { Position }
import ./rounding { Precision }

// The model counts units of 2^-depth, which is finer than anything that the tests compare with it.
const depth = 6400

// Returns whole * 2^power.
pub fn exact(whole: Int, power: Int = 0) -> Integer { Integer.from_int(whole).shl(depth + power) }

pub fn value_of(coordinate: Coordinate) -> Integer {
  var total = exact(0)
  for piece in coordinate.pieces { total = total.add(exact(piece.digit, 64 * piece.level)) }
  total
}

// Carries come from the ends of a digit's range, so those are drawn often.
pub type Digit = lowest | highest | small(i8) | other(Int)

pub fn Digit.value(self) -> Int {
  match self {
    :lowest => Int.min_value()
    :highest => Int.max_value()
    :small(n) => n
    :other(n) => n
  }
}

pub type NearPower = Int where -300 <= it <= 300

// Returns value * 2^power.
pub fn times_power(value: Integer, power: Int) -> Integer {
  if power >= 0 { return value.shl(power) }
  quotient = value.shr(-power)
  if quotient.shl(-power) != value { panic("the model isn't deep enough for this test") }
  quotient
}

// Returns the multiple of 2^power that's nearest to a value, or the higher one of two.
pub fn nearest_multiple(value: Integer, power: Int) -> Integer {
  below = value.shr(depth + power).shl(depth + power)
  above = below.add(exact(1, power))
  if value.sub(below).abs().compare(value.sub(above).abs()) < 0 { below } else { above }
}

// There are few levels, so that pieces often meet.
pub type NearLevel = Int where -4 <= it <= 4
pub type Digits = List<(NearLevel, Digit)> where it.size <= 8

// Returns the coordinate that has these digits. A later one replaces an earlier one on its level.
pub fn built(digits: Digits) -> Coordinate {
  var total = Coordinate.zero()
  for level, digit in Map.of(digits, ((level, digit)) => (Int(level), digit.value())) {
    total = total.plus(Coordinate.from_int(digit).shifted(64 * level))
  }

  total
}

// Reads a finite float's value from its bits.
pub fn exact_float(x: F64) -> Integer {
  require x.is_finite()

  exponent = Int((x.bits() >> 52) & 0x7ff)
  fraction = Int(x.bits() & 0xf_ffff_ffff_ffff)
  size = if exponent == 0 {
    exact(fraction, -1074)
  } else {
    exact(fraction + (1 << 52), exponent - 1075)
  }

  if x < 0.0 { size.neg() } else { size }
}

// A quotient of big integers, such as how far along a segment a point is.
pub data Fraction { over: Integer, under: Integer } where under.sign() > 0

pub fn Fraction.compare(self, other: Fraction) -> Int {
  @over.mul(other.under).compare(other.over.mul(@under))
}

// Returns how far a float is from the fraction, times `under`.
pub fn Fraction.scaled_miss(self, x: F64) -> Integer { @over.sub(exact_float(x).mul(@under)).abs() }

// Checks that each float is the nearest to its truth, or the even one of two, by comparing it with
// its neighbors. The error has to cover them all, be 0 just if they're all exact, and be at most a
// step of the coarsest.
pub fn expect_nearest<F: Precision>(truths: [Fraction], floats: [F], error: F64) {
  require truths.size == floats.size

  var is_exact = true, coarsest = 0.0
  for i, truth in truths {
    x = F64(floats[i])
    miss = truth.scaled_miss(x)
    expect miss.compare(exact_float(error).mul(truth.under)) <= 0
    if not miss.is_zero() { is_exact = false }

    var step = F64.infinity()
    for neighbor in neighbors(floats[i]).filter(y => y.is_finite()) {
      order = miss.compare(truth.scaled_miss(neighbor))
      expect order < 0 or (order == 0 and is_even(floats[i]))
      step = min(step, (neighbor - x).abs())
    }

    coarsest = max(coarsest, step)
  }

  expect (error == 0.0) == is_exact
  expect error <= coarsest
}

fn neighbors<F: Precision>(value: F) -> List<F64> {
  x = F64(value)
  if F.significand_bits == 24 {
    [F32.infinity(), -F32.infinity()].map(way => F64(F32(x).nextafter(way)))
  } else {
    [F64.infinity(), -F64.infinity()].map(way => x.nextafter(way))
  }
}

fn is_even<F: Precision>(value: F) -> Bool {
  x = F64(value)
  if F.significand_bits == 24 { F32(x).bits() % 2 == 0 } else { x.bits() % 2 == 0 }
}

// Returns the first n values, so that one drawn input serves for several numbers of axes.
pub fn on_axes<n, T: Copy>(values: [T]) -> [T; n] {
  var axes = [values[0]; n]
  for i in 0..n { axes[i] = values[i] }
  axes
}

pub fn built_point<n>(digits: [Digits]) -> Position<n> {
  Position { axes: on_axes<n, Coordinate>(digits.map(built)) }
}
