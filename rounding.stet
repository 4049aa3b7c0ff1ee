// Rounds the difference of two coordinates to the nearest float, without allocating. All the
// rounding is done on integers, so the float that's built at the end is exact.
part quotient

import ./coordinate {
  Coordinate, Piece, Power, base, bits_per_level, compare_pieces, top_digit, top_level,
}
import ./limits { max_product_level }
import ./meaning { Decoded, decoded_f32, decoded_f64, distance, is_below, is_rising, total, two_to }

// A float type that coordinates can be rounded to.
pub trait Precision: Plain + Number {
  const significand_bits: Int

  // The normal floats are those from 2^-exponent_range to just under 2^(exponent_range + 2).
  const exponent_range: Int

  const sign_bit: u64

  // Returns the float whose bit pattern is the low end of this word.
  from_low_bits(bits: u64) -> Self uses nothing

  spec decoded(x: Self) -> Decoded
}

pub F32 is Precision {
  significand_bits = 24
  exponent_range = 126
  sign_bit = 1 << 31
  fn from_low_bits(bits: u64) -> F32 { F32.from_bits(u32.wrap(bits)) }
  spec fn decoded(x: F32) -> Decoded { decoded_f32(x) }
}

pub F64 is Precision {
  significand_bits = 53
  exponent_range = 1022
  sign_bit = 1 << 63
  fn from_low_bits(bits: u64) -> F64 { F64.from_bits(bits) }
  spec fn decoded(x: F64) -> Decoded { decoded_f64(x) }
}

// The smallest floats are 2 to this power apart.
fn subnormal_spacing<F: Precision>() -> Int { 1 - F.exponent_range - F.significand_bits }

// Returns count * 2^spacing. It's built from bits, because a proof can't follow a conversion.
inline fn float_from<F: Precision>(count: Int, spacing: Int) -> F {
  spec full = 1 << F.significand_bits
  spec float = F.decoded(result)

  proved require -full <= count <= full, spacing >= subnormal_spacing<F>()
  proved require spacing == subnormal_spacing<F>() or 2 * distance(count, 0) >= full
  proved require spacing + distance(count, 0) / full + F.significand_bits <= F.exponent_range + 2
  claim float.is_finite
  claim if distance(count, 0) < full {
    float.count == count and float.spacing == spacing
  } else {
    2 * float.count == count and float.spacing == spacing + 1
  }

  // The count's top bit isn't stored. It carries into the exponent, which a subnormal leaves at 0.
  exponent = spacing - subnormal_spacing<F>()
  magnitude = u64((exponent << (F.significand_bits - 1)) + count.abs())
  F.from_low_bits(if count < 0 { magnitude + F.sign_bit } else { magnitude })
}

internal inline fn power_of_two<F: Precision>(power: Int) -> F {
  proved require subnormal_spacing<F>() <= power <= F.exponent_range
  claim F.decoded(result).is_finite and F.decoded(result).exact() == two_to(power)

  top_bit = F.significand_bits - 1
  spacing = max(power - top_bit, subnormal_spacing<F>())
  proof meaning.exponents_add(spacing, power - spacing)
  proof pow2_is_shift(power - spacing)

  // Every normal power has the same count, and making that a constant speeds up `Frame.local`.
  if power >= -F.exponent_range { return float_from<F>(1 << top_bit, power - top_bit) }
  float_from<F>(1 << (power - spacing), spacing)
}

// The true number is at most `error` away from `value`. The error is 0 only if they're equal.
internal data Rounded<F> { value: F, error: F64 }

// For claims: a float and its error bound are finite, and the bound is true.
pub spec fn is_within<F: Precision>(value: F, truth: Int, error: F64) -> Bool {
  (float, bound) = (F.decoded(value), decoded_f64(error))
  float.is_finite and bound.is_finite and distance(float.exact(), truth) <= bound.exact()
}

// For claims: floats out to 2^reach have all their bits, and are well short of overflow.
pub spec fn is_in_range<F: Precision>(reach: Int) -> Bool {
  F.significand_bits - F.exponent_range <= reach <= F.exponent_range
}

// For claims: a float and its error bound are as fine as they should be for a number under 2^reach.
// The float may have been rounded up to 2^reach itself, where the next step is twice as long.
pub spec fn is_fine_for<F: Precision>(reach: Int, value: F, error: F64) -> Bool {
  spacing = reach - F.significand_bits
  F.decoded(value).spacing <= spacing + 1 and decoded_f64(error).exact() <= two_to(spacing - 1)
}

// Returns the float nearest to (a - b) * 2^zoom, with ties going to the even one, or none if that's
// too large for F.
internal fn rounded_difference<F: Precision>(
  a: Coordinate,
  b: Coordinate,
  zoom: Int,
) -> Rounded<F>? {
  spec truth = a.exact_scaled(zoom) - b.exact_scaled(zoom)

  claim if result is some(rounded) { is_within(rounded.value, truth, rounded.error) }
  claim every reach: Int {
    if is_in_range<F>(reach) and distance(truth, 0) < two_to(reach) {
      result is some(rounded) and is_fine_for(reach, rounded.value, rounded.error)
    }
  }

  nearest = nearest_float<F>(a, b, zoom)
  spec power = nearest.spacing + zoom
  prove every reach: Int {
    if is_in_range<F>(reach) and distance(truth, 0) < two_to(reach) {
      power <= reach - F.significand_bits
    }
  } by {
    top = power + F.significand_bits - 1
    meaning.exponents_add(power, F.significand_bits - 1)
    if reach <= top { meaning.two_to_grows(reach, top) }
  }

  rounded_from<F>(nearest, zoom)
}

// Builds the float for a number that has been rounded, or returns none if it's too large for F.
inline fn rounded_from<F: Precision>(nearest: Nearest, zoom: Int) -> Rounded<F>? {
  spec full = 1 << F.significand_bits
  spec size = distance(nearest.count, 0)
  spec step = two_to(nearest.spacing + zoom)

  proved require size <= full, subnormal_spacing<F>() <= nearest.spacing + zoom <= 1 << 100
  proved require nearest.spacing + zoom == subnormal_spacing<F>() or 2 * size >= full
  claim if result is some(rounded) {
    (float, bound) = (F.decoded(rounded.value), decoded_f64(rounded.error))
    float.is_finite
      and float.exact() == nearest.count * step
      and bound.is_finite
      and 2 * bound.exact() >= if nearest.is_exact { 0 } else { step }
  }

  claim every reach: Int {
    if is_in_range<F>(reach) and nearest.spacing + zoom <= reach - F.significand_bits {
      result is some(rounded) and is_fine_for(reach, rounded.value, rounded.error)
    }
  }

  power = nearest.spacing + zoom

  // A count that was rounded up to 2^significand_bits carries into the exponent.
  carry = nearest.count.abs() >> F.significand_bits
  if power + carry + F.significand_bits > F.exponent_range + 2 { return none }

  // Half of an F64's finest step isn't an F64, so there the error bound is a whole step.
  half_step = max(Int(power) - 1, subnormal_spacing<F64>())
  prove every higher: Int {
    if half_step <= higher { two_to(half_step) <= two_to(higher) }
  } by {
    if half_step <= higher { meaning.two_to_grows(half_step, higher) }
  }

  value = float_from<F>(nearest.count, Int(power))
  proof meaning.exponents_add(power, 1)

  // This holds even if the count was rounded up into the next exponent.
  prove F.decoded(value).exact() == nearest.count * two_to(power)
  Rounded { value, error: if nearest.is_exact { 0.0 } else { power_of_two<F64>(half_step) } }
}

// The number count * 2^spacing, in the world's units.
internal data Nearest { count: Count, spacing: i128, is_exact: Bool }

type Count = Int where -(1 << 53) <= it <= 1 << 53

// The float that `rounded_difference` returns, still in integers, and with no limit on its size.
internal fn nearest_float<F: Precision>(a: Coordinate, b: Coordinate, zoom: Int) -> Nearest {
  spec truth = a.exact_scaled(zoom) - b.exact_scaled(zoom)
  spec step = two_to(result.spacing + zoom)

  claim 2 * distance(truth, result.count * step) <= step
  claim if result.is_exact { truth == result.count * step }
  claim distance(result.count, 0) <= 1 << F.significand_bits
  claim result.spacing + zoom >= subnormal_spacing<F>()
  claim if result.spacing + zoom > subnormal_spacing<F>() {
    2 * distance(truth, 0) >= (1 << F.significand_bits) * step
      and 2 * distance(result.count, 0) >= 1 << F.significand_bits
  }

  nearest = nearest_difference(a, b, F.significand_bits, i128(subnormal_spacing<F>()) - zoom)

  // The rounding was done in the world's units, and a zoom keeps each comparison.
  proof {
    full = 1 << F.significand_bits
    pow2_is_shift(F.significand_bits)
    pow2_is_shift(F.significand_bits - 1)
    meaning.exponents_add(nearest.spacing, F.significand_bits - 1)
    half_steps_zoom(a, b, 2 * nearest.count - 1, nearest.spacing, zoom)
    half_steps_zoom(a, b, 2 * nearest.count, nearest.spacing, zoom)
    half_steps_zoom(a, b, 2 * nearest.count + 1, nearest.spacing, zoom)
    half_steps_zoom(a, b, full, nearest.spacing, zoom)
    half_steps_zoom(a, b, -full, nearest.spacing, zoom)
  }

  nearest
}

type Bits = Int where 1 <= it <= 53

// Rounds a - b to some number of significant bits, but never to a step that's finer than 2^finest.
fn nearest_difference(a: Coordinate, b: Coordinate, bits: Bits, finest: Power) -> Nearest {
  spec truth = a.exact() - b.exact()

  claim 2 * distance(truth, result.count * two_to(result.spacing)) <= two_to(result.spacing)
  claim if result.is_exact { truth == result.count * two_to(result.spacing) }
  claim distance(result.count, 0) <= pow2(bits) and result.spacing >= finest

  // No bit goes unused.
  claim result.spacing == finest or distance(truth, 0) >= two_to(result.spacing + bits - 1)

  lead = leading_difference(a.pieces, b.pieces)
  if lead.amount == 0 { return Nearest { count: 0, spacing: finest, is_exact: true } }

  // One more bit stands in for all the rest, which only matters as a way to break ties.
  halves = (2 * lead.amount + lead.rest_sign).abs()
  unit = i128(lead.level) * bits_per_level - 1
  width = bit_width(halves)
  spacing = max(unit + width - bits, finest)
  steps = nearest_steps(halves, spacing - unit, bits)

  proof {
    size = distance(truth, 0)
    meaning.exponents_add(unit, 1)

    // If there's a rest, its bit is far enough down that it can't be mistaken for a tie.
    prove lead.rest_sign == 0 or (halves % 2 == 1 and width > 56)
    width_is_used(size, halves, unit, width)
    if spacing <= unit {
      meaning.exponents_add(spacing, unit - spacing)
    } else {
      meaning.exponents_add(unit, spacing - unit)
      steps_are_close(size, halves, two_to(unit), pow2(spacing - unit), steps.count)
    }
  }

  proof pow2_grows(bits, 53)
  count = if lead.amount < 0 { -steps.count } else { steps.count }
  Nearest { count, spacing, is_exact: steps.is_exact }
}

// With this much in hand, whatever is left is under an eighth of an F64's last bit.
const enough: i128 = 1 << 56

// A difference is amount * base^level, plus a rest that's less than base^level either way.
data Leading { amount: i128, level: Int, rest_sign: Int }

// Subtracts from the coarsest level down, and stops as soon as it has enough bits for any float.
fn leading_difference(a: [Piece], b: [Piece]) -> Leading {
  spec rest = total(a, 0) - total(b, 0) - result.amount * two_to(64 * result.level)

  proved require is_rising(a), is_rising(b)
  claim distance(rest, 0) < two_to(64 * result.level) and result.rest_sign == meaning.sign(rest)
  claim result.rest_sign == 0 or distance(result.amount, 0) >= enough
  claim distance(result.amount, 0) <= enough * base
    and distance(result.level, 0) <= max_product_level + 1
  claim terminates

  var i = a.size, j = b.size, amount: i128 = 0, level = max_product_level + 1
  while (i > 0 or j > 0) and -enough < amount < enough {
    invariant 0 <= i <= a.size and 0 <= j <= b.size
    invariant distance(amount, 0) <= enough * base and distance(level, 0) <= max_product_level + 1
    invariant is_below(a[..i], level) and is_below(b[..j], level)
    invariant total(a, 0) - total(b, 0)
      == amount * two_to(64 * level) + total(a[..i], 0) - total(b[..j], 0)

    // A pass that takes no piece multiplies the amount by the base, which makes it enough.
    decreases i + j + Int(-enough < amount < enough)

    level = if amount == 0 { max(top_level(a[..i]), top_level(b[..j])) } else { level - 1 }
    proof {
      meaning.splits_at(a[..i], level)
      meaning.splits_at(b[..j], level)
      meaning.next_level(64 * level)
    }

    (from_a, from_b) = (top_digit(a[..i], level), top_digit(b[..j], level))
    amount = amount * base + from_a - from_b
    if from_a != 0 { i -= 1 }
    if from_b != 0 { j -= 1 }
  }

  proof meaning.tails_are_close(a[..i], b[..j], level)
  Leading { amount, level, rest_sign: compare_pieces(a[..i], b[..j]) }
}

data Steps { count: Int, is_exact: Bool }

type Magnitude = i128 where 0 < it < 1 << 122

// Returns the whole number nearest to magnitude / 2^shift, with ties going to the even one.
fn nearest_steps(magnitude: Magnitude, shift: i128, bits: Bits) -> Steps {
  spec miss = distance(magnitude, result.count * pow2(shift))

  proved require bit_width(magnitude) - shift <= bits
  claim 0 <= result.count <= pow2(bits)
  claim if shift <= 0 { result.count == magnitude * pow2(-shift) }
  claim if shift > 0 { 2 * miss <= pow2(shift) and result.is_exact == (miss == 0) }
  claim if shift > 1 and magnitude % 2 == 1 { 0 < 2 * miss <= pow2(shift) - 2 }

  spec width = bit_width(magnitude)
  if shift <= 0 {
    proof {
      pow2_of_sum(width, -shift)
      pow2_grows(width - shift, bits)
      pow2_is_shift(-shift)
    }

    return Steps { count: Int(magnitude << Int(-shift)), is_exact: true }
  }

  if shift > bit_width(magnitude) {
    proof pow2_grows(width, shift)
    return Steps { count: 0, is_exact: false }
  }

  half = i128(1) << Int(shift - 1)
  below = magnitude >> Int(shift)
  left_over = magnitude - below * 2 * half
  rounds_up = left_over > half or (left_over == half and below % 2 == 1)

  proof {
    pow2_is_shift(shift)
    pow2_of_sum(shift, bits)
    pow2_grows(width, shift + bits)
  }

  Steps { count: Int(below) + Int(rounds_up), is_exact: left_over == 0 }
}

fn bit_width(magnitude: Magnitude) -> Int {
  claim 1 <= result <= 122 and pow2(result - 1) <= magnitude < pow2(result)

  high = u64(magnitude >> 64)
  width = if high > 0 { 128 - high.leading_zeros() } else { 64 - u64(magnitude).leading_zeros() }
  prove 1 <= width <= 122 and (i128(1) << (width - 1)) <= magnitude < (i128(1) << width)
  proof pow2_is_shift(width - 1)
  width
}

// A difference compares with a number of half steps in the same way before and after a zoom.
proof fn half_steps_zoom(a: Coordinate, b: Coordinate, halves: Int, spacing: Int, zoom: Int) {
  spec before = 2 * (a.exact() - b.exact()) - halves * two_to(spacing)
  spec after = 2 * (a.exact_scaled(zoom) - b.exact_scaled(zoom)) - halves * two_to(spacing + zoom)

  require spacing >= -(1 << 66), zoom.abs() <= 1 << 66

  claim meaning.sign(after) == meaning.sign(before)

  meaning.total_is_scaled(a.pieces, 0, zoom)
  meaning.total_is_scaled(b.pieces, 0, zoom)
  meaning.two_to_is_scaled(spacing, zoom)
  meaning.sign_is_kept(after, before, zoom)
}

// Rounding the halves rounds the true size too, provided that they're exact or clear of a tie.
proof fn steps_are_close(size: Int, halves: Int, half: Int, step: Int, count: Int) {
  spec miss = distance(halves, count * step)

  require distance(size, halves * half) < half
  require (size == halves * half and 2 * miss <= step) or 2 * miss <= step - 2

  claim 2 * distance(size, count * step * half) <= step * half
}

// The true size has as many bits as the halves do, since an odd number isn't a power of two.
proof fn width_is_used(size: Int, halves: Int, unit: Int, width: Int) {
  require unit >= -(1 << 70), width >= 1, halves >= pow2(width - 1)
  require distance(size, halves * two_to(unit)) < two_to(unit)
  require size == halves * two_to(unit) or (halves % 2 == 1 and width > 1)
  claim size >= two_to(unit + width - 1)

  meaning.exponents_add(unit, width - 1)
}
