// Rounds the difference of two coordinates to the nearest float, without allocating. All the
// rounding is done on integers, so the float that's built at the end is exact.
import ./coordinate {
  Coordinate, Piece, base, bits_per_level, compare_pieces, top_digit, top_level,
}
import ./meaning { is_rising }

// A float type that coordinates can be rounded to.
pub trait Precision: Plain + Number {
  const significand_bits: Int

  // The normal floats are those from 2^-exponent_range to just under 2^(exponent_range + 2).
  const exponent_range: Int

  // Converts a number that this type can hold exactly.
  from_exact(x: F64) -> Self uses nothing
}

pub F32 is Precision {
  significand_bits = 24
  exponent_range = 126
  fn from_exact(x: F64) -> F32 { F32(x) }
}

pub F64 is Precision {
  significand_bits = 53
  exponent_range = 1022
  fn from_exact(x: F64) -> F64 { x }
}

// The true number is at most `error` away from `value`. The error is 0 only if they're equal.
internal data Rounded<F> { value: F, error: F64 }

// Returns the float nearest to (a - b) * 2^zoom, with ties going to the even one, or none if that's
// too large for F.
internal fn rounded_difference<F: Precision>(
  a: Coordinate,
  b: Coordinate,
  zoom: Int,
) -> Rounded<F>? {
  lead = leading_difference(a.pieces, b.pieces)
  if lead.amount == 0 { return Rounded { value: F.from_exact(0.0), error: 0.0 } }

  // One more bit stands in for all the rest, which only matters as a way to break ties.
  halves = (2 * lead.amount + lead.rest_sign).abs()
  unit = i128(lead.level) * bits_per_level + zoom - 1

  // The magnitude is under 2^top. The floats there are 2^spacing apart.
  top = unit + bit_width(halves)
  spacing = max(top, 1 - F.exponent_range) - F.significand_bits
  if top > F.exponent_range + 2 { return none }

  steps = nearest_steps(halves, spacing - unit)
  if spacing + steps.count.bit_width() > F.exponent_range + 2 { return none }

  signed = if lead.amount < 0 { -steps.count } else { steps.count }
  Rounded {
    value: F.from_exact(F64(signed).ldexp(Int(spacing))),
    error: if steps.is_exact { 0.0 } else { 1.0.ldexp(max(Int(spacing) - 1, finest_f64_power)) },
  }
}

// Half of this can't be written as an F64, so no error bound is smaller.
const finest_f64_power = -1074

// With this much in hand, whatever is left is under an eighth of an F64's last bit.
const enough: i128 = 1 << 56

// A difference is amount * base^level, plus a rest that's less than base^level either way. The rest
// is 0 unless the amount has reached `enough`.
data Leading { amount: i128, level: Int, rest_sign: Int }

// Subtracts from the coarsest level down, and stops as soon as it has enough bits for any float.
fn leading_difference(a: [Piece], b: [Piece]) -> Leading {
  proved require is_rising(a), is_rising(b)

  var i = a.size, j = b.size, amount: i128 = 0, level = 0
  while (i > 0 or j > 0) and -enough < amount < enough {
    level = if amount == 0 { max(top_level(a[..i]), top_level(b[..j])) } else { level - 1 }
    (from_a, from_b) = (top_digit(a[..i], level), top_digit(b[..j], level))
    amount = amount * base + from_a - from_b
    if from_a != 0 { i -= 1 }
    if from_b != 0 { j -= 1 }
  }

  Leading { amount, level, rest_sign: compare_pieces(a[..i], b[..j]) }
}

data Steps { count: Int, is_exact: Bool }

// Returns the whole number nearest to magnitude / 2^shift, with ties going to the even one.
fn nearest_steps(magnitude: i128, shift: i128) -> Steps {
  if shift <= 0 {
    return Steps { count: Int(magnitude << Int(-shift)), is_exact: true }
  }

  if shift > bit_width(magnitude) { return Steps { count: 0, is_exact: false } }

  below = magnitude >> Int(shift)
  left_over = magnitude - (below << Int(shift))
  half = i128(1) << Int(shift - 1)
  rounds_up = left_over > half or (left_over == half and below % 2 == 1)
  Steps { count: Int(below) + Int(rounds_up), is_exact: left_over == 0 }
}

fn bit_width(magnitude: i128) -> Int {
  high = u64(magnitude >> 64)
  if high > 0 { 128 - high.leading_zeros() } else { 64 - u64(magnitude).leading_zeros() }
}
