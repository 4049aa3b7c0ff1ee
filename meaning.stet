// What pieces and floats stand for, in the terms that the claims use. None of this is compiled.
//
// A proof has whole numbers of any size but no fractions, so it counts in grains of 2^-(2^70).
// That's finer than any piece can be, even under any zoom, so every coordinate is a whole number of
// them.
import ./coordinate { Piece }

// The number of grains in 2^exponent.
pub spec fn two_to(exponent: Int) -> Int {
  opaque

  claim result > 0

  pow2(exponent + (1 << 70))
}

// The number of grains in the pieces' sum, times 2^power.
pub spec fn total(pieces: [Piece], power: Int) -> Int {
  if pieces.size == 0 { return 0 }
  top = pieces[pieces.size - 1]
  total(pieces[..pieces.size - 1], power) + top.digit * two_to(64 * top.level + power)
}

// A float's bits, as IEEE 754 reads them. A finite one is count * 2^spacing, and the next float
// outward is 2^spacing further.
pub spec data Decoded { count: Int, spacing: Int, is_finite: Bool }

pub spec fn Decoded.exact(self) -> Int { @count * two_to(@spacing) }
pub spec fn Decoded.exact_scaled(self, power: Int) -> Int { @count * two_to(@spacing + power) }

pub spec fn decoded_f64(x: F64) -> Decoded {
  bits = x.bits()
  (exponent, fraction) = (bits / (1 << 52) % 2048, bits % (1 << 52))
  size = if exponent == 0 { fraction } else { fraction + (1 << 52) }
  Decoded {
    count: if bits >= 1 << 63 { -size } else { size },
    spacing: max(exponent, 1) - 1075,
    is_finite: exponent < 2047,
  }
}

pub spec fn decoded_f32(x: F32) -> Decoded {
  bits = x.bits()
  (exponent, fraction) = (bits / (1 << 23) % 256, bits % (1 << 23))
  size = if exponent == 0 { fraction } else { fraction + (1 << 23) }
  Decoded {
    count: if bits >= 1 << 31 { -size } else { size },
    spacing: max(exponent, 1) - 150,
    is_finite: exponent < 255,
  }
}

// Any place along a segment, as the ratio of the two parts that it divides the segment into.
pub spec data Ratio { before: Int, after: Int }

pub spec fn Ratio.is_valid(self) -> Bool { @before >= 0 and @after >= 0 and @weight() > 0 }
pub spec fn Ratio.weight(self) -> Int { @before + @after }

// The place's coordinate, times the weight, on a segment from a to b.
pub spec fn Ratio.mix(self, a: Int, b: Int) -> Int { a * @after + b * @before }

pub spec fn Ratio.is_at_most(self, other: Ratio) -> Bool {
  @before * other.after <= other.before * @after
}

pub spec fn is_rising(pieces: [Piece]) -> Bool {
  every j in 0..pieces.size {
    every i in 0..j { pieces[i].level < pieces[j].level }
  }
}

pub spec fn distance(a: Int, b: Int) -> Int {
  if a > b { a - b } else { b - a }
}

pub spec fn sign(n: Int) -> Int {
  if n > 0 { 1 } else if n < 0 { -1 } else { 0 }
}

// No multiple of the step is nearer to the value, and of two that are as near, it's the higher.
pub spec fn is_nearest_multiple(multiple: Int, value: Int, step: Int) -> Bool {
  step > 0 and multiple % step == 0 and -step < 2 * (multiple - value) <= step
}

pub proof fn exponents_add(exponent: Int, n: Int) {
  require exponent >= -(1 << 70), n >= 0
  claim two_to(exponent + n) == two_to(exponent) * pow2(n)
}

pub proof fn next_level(exponent: Int) {
  require exponent >= -(1 << 70)
  claim two_to(exponent + 64) == two_to(exponent) * (1 << 64)

  exponents_add(exponent, 64)
}

// The `power` of `total` really does multiply by a power of two.
pub proof fn total_scales(pieces: [Piece], power: Int, n: Int) {
  require power >= -(1 << 69), n >= 0
  claim total(pieces, power + n) == total(pieces, power) * pow2(n)

  if pieces.size > 0 {
    total_scales(pieces[..pieces.size - 1], power, n)
    exponents_add(64 * pieces[pieces.size - 1].level + power, n)
  }
}

// Says that `scaled` is value * 2^power, with no fractions. `pow2` of a negative number is 1.
pub spec fn is_scaled(scaled: Int, value: Int, power: Int) -> Bool {
  scaled * pow2(-power) == value * pow2(power)
}

pub proof fn total_is_scaled(pieces: [Piece], power: Int, n: Int) {
  require power.abs() <= 1 << 68, n.abs() <= 1 << 68
  claim is_scaled(total(pieces, power + n), total(pieces, power), n)

  if n >= 0 { total_scales(pieces, power, n) } else { total_scales(pieces, power + n, -n) }
}

pub proof fn two_to_is_scaled(exponent: Int, n: Int) {
  require exponent >= -(1 << 69), n >= -(1 << 69)
  claim is_scaled(two_to(exponent + n), two_to(exponent), n)

  if n >= 0 { exponents_add(exponent, n) } else { exponents_add(exponent + n, -n) }
}

// Scaling doesn't change a sign, so it keeps any comparison.
pub proof fn sign_is_kept(scaled: Int, value: Int, power: Int) {
  require is_scaled(scaled, value, power)
  claim sign(scaled) == sign(value)
}

pub proof fn gap_is_scaled(a: [Piece], b: [Piece], power: Int, n: Int) {
  require power.abs() <= 1 << 68, n.abs() <= 1 << 68
  claim is_scaled(total(a, power + n) - total(b, power + n), total(a, power) - total(b, power), n)

  total_is_scaled(a, power, n)
  total_is_scaled(b, power, n)
}

// A place along a segment compares with a number in the same way before and after they're scaled.
pub proof fn mix_scales(ratio: Ratio, plain: (Int, Int, Int), scaled: (Int, Int, Int), n: Int) {
  spec gap = ratio.mix(plain.0, plain.1) - plain.2 * ratio.weight()
  spec scaled_gap = ratio.mix(scaled.0, scaled.1) - scaled.2 * ratio.weight()

  require is_scaled(scaled.0, plain.0, n), is_scaled(scaled.1, plain.1, n)
  require is_scaled(scaled.2, plain.2, n)

  claim sign(scaled_gap) == sign(gap)

  sign_is_kept(scaled_gap, gap, n)
}

pub proof fn places_are_ordered(a: Ratio, b: Ratio, c: Ratio) {
  require a.is_valid(), b.is_valid(), c.is_valid()
  claim if a.is_at_most(b) and b.is_at_most(c) { a.is_at_most(c) }
}

pub proof fn distance_scales(a: [Piece], b: [Piece], power: Int, limit: Int, n: Int) {
  spec gap = total(a, power) - total(b, power)
  spec scaled_gap = total(a, power + n) - total(b, power + n)

  require power.abs() <= 1 << 66, limit.abs() <= 1 << 66, n.abs() <= 1 << 66
  require distance(gap, 0) < two_to(limit)

  claim distance(scaled_gap, 0) < two_to(limit + n)

  total_is_scaled(a, power, n)
  total_is_scaled(b, power, n)
  two_to_is_scaled(limit, n)
  sign_is_kept(two_to(limit + n) - scaled_gap, two_to(limit) - gap, n)
  sign_is_kept(two_to(limit + n) + scaled_gap, two_to(limit) + gap, n)
}

pub proof fn bound_scales(count: Int, spacing: Int, limit: Int, n: Int) {
  spec slack = two_to(limit) - count * two_to(spacing)
  spec scaled_slack = two_to(limit + n) - count * two_to(spacing + n)

  require spacing.abs() <= 1 << 66, limit.abs() <= 1 << 66, n.abs() <= 1 << 66
  require slack >= 0

  claim scaled_slack >= 0

  two_to_is_scaled(spacing, n)
  two_to_is_scaled(limit, n)
}

pub proof fn error_scales(
  float: Decoded,
  error: Decoded,
  a: [Piece],
  b: [Piece],
  power: Int,
  n: Int,
) {
  spec miss = float.exact() - (total(a, power) - total(b, power))
  spec scaled_miss = float.exact_scaled(n) - (total(a, power + n) - total(b, power + n))

  require float.spacing >= -1074, error.spacing >= -1074, power.abs() <= 1 << 66, n.abs() <= 1 << 66
  require distance(miss, 0) <= error.exact()

  claim distance(scaled_miss, 0) <= error.exact_scaled(n)

  total_is_scaled(a, power, n)
  total_is_scaled(b, power, n)
  two_to_is_scaled(float.spacing, n)
  two_to_is_scaled(error.spacing, n)
  sign_is_kept(error.exact_scaled(n) - scaled_miss, error.exact() - miss, n)
  sign_is_kept(error.exact_scaled(n) + scaled_miss, error.exact() + miss, n)
}

pub proof fn two_to_grows(low: Int, high: Int) {
  require low <= high
  claim two_to(low) <= two_to(high)

  pow2_grows(low + (1 << 70), high + (1 << 70))
}

pub proof fn multiples_grow(count: Int, low: Int, high: Int) {
  require count >= 0, low <= high
  claim two_to(low) * count <= two_to(high) * count

  two_to_grows(low, high)
}

// A product of two counts of grains has a factor of two_to(0) too many.
pub proof fn powers_multiply(a: Int, b: Int) {
  require a >= -(1 << 70), b >= -(1 << 70), a + b >= -(1 << 70)
  claim two_to(a) * two_to(b) == two_to(a + b) * two_to(0)

  if b >= 0 {
    exponents_add(0, b)
    exponents_add(a, b)
  } else {
    exponents_add(b, -b)
    exponents_add(a + b, -b)
  }
}

pub proof fn total_multiplies(pieces: [Piece], power: Int) {
  require power.abs() <= 1 << 69
  claim total(pieces, power) * two_to(0) == total(pieces, 0) * two_to(power)

  if pieces.size > 0 {
    total_multiplies(pieces[..pieces.size - 1], power)
    powers_multiply(64 * pieces[pieces.size - 1].level, power)
  }
}

pub proof fn total_splits(pieces: [Piece], at: Int) {
  require 0 <= at <= pieces.size
  claim total(pieces, 0) == total(pieces[..at], 0) + total(pieces[at..], 0)

  if at < pieces.size { total_splits(pieces[..pieces.size - 1], at) }
}

// Pieces that aren't below level 0 come to a whole number.
pub proof fn total_is_whole(pieces: [Piece]) {
  require every piece in pieces { piece.level >= 0 }
  claim total(pieces, 0) % two_to(0) == 0

  if pieces.size > 0 {
    (rest, top) = (pieces[..pieces.size - 1], pieces[pieces.size - 1])
    total_is_whole(rest)
    exponents_add(0, 64 * top.level)
  }
}

proof fn is_multiple(product: Int, count: Int, step: Int) {
  require step > 0, product == count * step
  claim product % step == 0
}

// The nearest whole number, times 2^power, is the nearest multiple of that.
pub proof fn nearest_scales(whole: [Piece], value: [Piece], power: Int) {
  spec gap = total(whole, 0) - total(value, 0)
  spec scaled_gap = total(whole, power) - total(value, power)

  require power.abs() <= 1 << 68, is_nearest_multiple(total(whole, 0), total(value, 0), two_to(0))

  claim is_nearest_multiple(total(whole, power), total(value, power), two_to(power))

  total_multiplies(whole, power)
  is_multiple(total(whole, power), total(whole, 0) / two_to(0), two_to(power))

  // The gap is within half a step either way, and scaling keeps both of those comparisons.
  two_to_is_scaled(0, power)
  sign_is_kept(two_to(power) + 2 * scaled_gap, two_to(0) + 2 * gap, power)
  sign_is_kept(two_to(power) - 2 * scaled_gap, two_to(0) - 2 * gap, power)
}

// Floats that aren't negative compare as their values do.
pub proof fn floats_are_ordered(x: F64, y: F64) {
  spec (low, high) = (decoded_f64(x), decoded_f64(y))

  require low.is_finite, high.is_finite, low.count >= 0, high.count >= 0

  claim if x <= y { low.exact() <= high.exact() }

  if low.spacing < high.spacing {
    exponents_add(low.spacing, 1)
    two_to_grows(low.spacing + 1, high.spacing)
  }
}

pub spec fn is_below(pieces: [Piece], level: Int) -> Bool {
  every piece in pieces { piece.level < level }
}

// The pieces below a level come to about half a unit of it at most, either way. The two limits are
// exactly one unit apart.
pub proof fn tail_is_small(pieces: [Piece], level: Int) {
  require is_rising(pieces), is_below(pieces, level)
  claim ((1 << 64) - 1) * total(pieces, 0) > -(1 << 63) * two_to(64 * level)
  claim ((1 << 64) - 1) * total(pieces, 0) < ((1 << 63) - 1) * two_to(64 * level)

  if pieces.size > 0 {
    top = pieces[pieces.size - 1]
    tail_is_small(pieces[..pieces.size - 1], top.level)
    next_level(64 * top.level)
    two_to_grows(64 * top.level + 64, 64 * level)
  }
}

pub proof fn tails_are_close(a: [Piece], b: [Piece], level: Int) {
  require is_rising(a), is_below(a, level), is_rising(b), is_below(b, level)
  claim -two_to(64 * level) < total(a, 0) - total(b, 0) < two_to(64 * level)

  tail_is_small(a, level)
  tail_is_small(b, level)
}

// These split pieces that aren't above a level into the digit on it, and the rest.
pub spec fn digit_on(pieces: [Piece], level: Int) -> Int {
  if pieces.size > 0 and pieces[pieces.size - 1].level == level {
    pieces[pieces.size - 1].digit
  } else {
    0
  }
}

pub spec fn under(pieces: [Piece], level: Int) -> [Piece] {
  if digit_on(pieces, level) == 0 { pieces } else { pieces[..pieces.size - 1] }
}

pub proof fn splits_at(pieces: [Piece], level: Int) {
  require is_rising(pieces), is_below(pieces, level + 1)
  claim is_rising(under(pieces, level)) and is_below(under(pieces, level), level)
  claim total(pieces, 0)
    == total(under(pieces, level), 0) + digit_on(pieces, level) * two_to(64 * level)
}

pub proof fn top_digit_decides(a: [Piece], b: [Piece], level: Int) {
  require is_rising(a), is_below(a, level + 1), is_rising(b), is_below(b, level + 1)
  claim if digit_on(a, level) > digit_on(b, level) { total(a, 0) > total(b, 0) }

  tails_are_close(under(a, level), under(b, level), level)
}

// Each number can be written in only one way.
pub proof fn one_form(a: [Piece], b: [Piece]) {
  require is_rising(a), is_rising(b), total(a, 0) == total(b, 0)
  decreases a.size + b.size
  claim a == b

  if a.size > 0 or b.size > 0 {
    level = if b.size == 0 or (a.size > 0 and a[a.size - 1].level > b[b.size - 1].level) {
      a[a.size - 1].level
    } else {
      b[b.size - 1].level
    }

    top_digit_decides(a, b, level)
    top_digit_decides(b, a, level)

    // Neither top digit can be the greater, so the two share their top piece.
    prove a.size > 0 and b.size > 0 and a[a.size - 1] == b[b.size - 1]
    one_form(a[..a.size - 1], b[..b.size - 1])
  }
}

// A sum stays true when all of it is multiplied by 2^n, even if n is negative.
pub proof fn sum_scales(sum: [Piece], a: [Piece], b: [Piece], power: Int, n: Int) {
  require power.abs() <= 1 << 67, n.abs() <= 1 << 67
  require total(sum, 0) == total(a, 0) + total(b, power)
  claim total(sum, n) == total(a, n) + total(b, power + n)

  if n >= 0 {
    total_scales(sum, 0, n)
    total_scales(a, 0, n)
    total_scales(b, power, n)
  } else {
    total_scales(sum, n, -n)
    total_scales(a, n, -n)
    total_scales(b, power + n, -n)
  }
}
