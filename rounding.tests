import big { Integer }
import ./model { Digits, Fraction, NearPower, built, exact, expect_nearest, times_power, value_of }

fn check_rounding<F: Precision>(truth: Fraction, found: Rounded<F>?) {
  // The floats overflow from here up.
  limit = if F.significand_bits == 24 {
    exact((1 << 25) - 1, 103)
  } else {
    exact((1 << 54) - 1, 970)
  }

  expect (found is none) == (truth.over.abs().compare(limit.mul(truth.under)) >= 0)
  if found is some(Rounded { value, error }) { expect_nearest([truth], [value], error) }
}

fn expect_rounded(a: Coordinate, b: Coordinate, zoom: Int) {
  over = times_power(value_of(a).sub(value_of(b)), zoom)
  truth = Fraction { over, under: Integer.from_int(1) }
  check_rounding(truth, rounded_difference<F32>(a, b, zoom))
  check_rounding(truth, rounded_difference<F64>(a, b, zoom))
}

test "a difference rounds to the nearest float" (a: Digits, b: Digits, zoom: NearPower) {
  expect_rounded(built(a), built(b), zoom)
  expect_rounded(built(a), built(b), 4 * zoom)
}

test "a small difference of large numbers rounds to the nearest float" (
  a: Digits,
  gap: Digits,
  zoom: NearPower,
) {
  expect_rounded(built(a).plus(built(gap).shifted(-200)), built(a), zoom + 200)
}

test "a whole number rounds as the processor rounds it" (whole: Int, small: i32) {
  expect Coordinate.from_int(whole).to_float() == F64(whole)
  single = rounded_difference<F32>(Coordinate.from_int(small), Coordinate.zero(), 0)
  expect single?.value == F32(F64(small))
}

test "a piece far below the last bit breaks a tie, and nothing else moves one" {
  // Each of these is halfway between two floats of one type or the other.
  tie = Coordinate.from_int(each((1 << 24) + 1, (1 << 24) + 3, (1 << 53) + 1, -(1 << 53) - 3))
  nudge = Coordinate.from_int(each(-1, 0, 1)).shifted(-3000)
  for power in 0..64 { expect_rounded(tie.shifted(power), nudge, -power) }
}

test "rounding is right where floats turn subnormal, vanish and overflow" {
  whole = each(1, 3, -5, (1 << 25) - 1, (1 << 54) - 1)
  nudge = Coordinate.from_int(each(-1, 0, 1)).shifted(-500)
  for top in [-1074, -1022, -149, -126, 128, 1024] {
    for step in -2..=2 {
      expect_rounded(Coordinate.from_int(whole), nudge, top + step - whole.abs().bit_width())
    }
  }
}

test "two numbers that are neighbors but differ in every digit" {
  var below = Coordinate.zero()
  for level in 0..20 {
    below = below.plus(Coordinate.from_int(Int.max_value()).shifted(64 * level))
  }

  above = below.plus(Coordinate.from_int(1))
  expect rounded_difference<F32>(above, below, 0) == Rounded { value: F32(1), error: 0.0 }
}

test "extreme zooms and levels don't overflow" {
  one = Coordinate.from_int(1)
  huge = one.scaled(Int.max_value())
  tiny = one.scaled(Int.min_value())
  expect rounded_difference<F64>(huge, one, Int.min_value())?.value == 0.5
  expect rounded_difference<F64>(huge, one, Int.max_value()) is none
  expect rounded_difference<F64>(tiny, Coordinate.zero(), Int.min_value())
    == Rounded { value: 0.0, error: 5e-324 }
}

fn expect_quotient(a: Coordinate, b: Coordinate) {
  truth = Fraction { over: value_of(a).mul(exact(1)), under: value_of(b) }
  check_rounding(truth, rounded_quotient<F32>(a, b))
  check_rounding(truth, rounded_quotient<F64>(a, b))
}

// Any digits give a divisor, since 1 stands in for 0.
fn divisor(digits: Digits) -> Coordinate {
  if built(digits).is_zero() { Coordinate.from_int(1) } else { built(digits).abs() }
}

test "a quotient rounds to the nearest float" (a: Digits, b: Digits, power: NearPower) {
  expect_quotient(built(a), divisor(b))
  expect_quotient(built(a).shifted(power), divisor(b))
  expect_quotient(built(a).shifted(4 * power), divisor(b))
}

test "a quotient that's a coordinate rounds as that does" (a: Digits, b: Digits, power: NearPower) {
  (x, zero) = (built(a).shifted(4 * power), Coordinate.zero())
  product = x.times(divisor(b))
  expect rounded_quotient<F32>(product, divisor(b)) == rounded_difference<F32>(x, zero, 0)
  expect rounded_quotient<F64>(product, divisor(b)) == rounded_difference<F64>(x, zero, 0)
}

test "a quotient of whole numbers rounds as the processor rounds it" (a: i32, b: u16) {
  quotient = rounded_quotient<F64>(Coordinate.from_int(a), Coordinate.from_int(Int(b) + 1))
  expect quotient?.value == F64(a) / F64(Int(b) + 1)
}

test "the least remainder breaks a quotient's tie, even at the floats' limits" (b: Digits) {
  for whole in [1, -3, (1 << 24) + 1, (1 << 25) - 1, -(1 << 53) - 3, (1 << 54) - 1] {
    for top in [-1074, -149, 0, 128, 1024] {
      tie = Coordinate.times_power(whole, top - whole.abs().bit_width()).times(divisor(b))
      for nudge in -1..=1 {
        expect_quotient(tie.plus(Coordinate.times_power(nudge, -3000)), divisor(b))
      }
    }
  }
}

test "a quotient of the most extreme coordinates doesn't overflow" {
  (huge, tiny) = (Coordinate.times_power(3, 1 << 67), Coordinate.times_power(3, -(1 << 67)))
  expect rounded_quotient<F64>(huge.times(huge), tiny) is none
  expect rounded_quotient<F64>(tiny.times(tiny), huge) == Rounded { value: 0.0, error: 5e-324 }
  expect rounded_quotient<F64>(huge.plus(tiny), huge)?.value == 1.0
}
