// Rounds the quotient of two coordinates to the nearest float. Their leading bits give a guess, and
// the exact remainder corrects it, so the work doesn't depend on the gaps between their pieces.
part of rounding

// For claims: like `is_within`, for a truth of over / under.
pub spec fn is_within_quotient<F: Precision>(value: F, over: Int, under: Int, error: F64) -> Bool {
  (float, bound) = (F.decoded(value), decoded_f64(error))
  float.is_finite
    and bound.is_finite
    and distance(float.exact() * under, over) <= bound.exact() * under
}

// Returns the float nearest to a / b, with ties going to the even one, or none if that's too large
// for F. b has to be above 0. A quotient that's a coordinate gets just what `rounded_difference`
// gives it.
internal fn rounded_quotient<F: Precision>(a: Coordinate, b: Coordinate) -> Rounded<F>? {
  spec over = a.exact() * two_to(0)

  claim b.exact() > 0
  claim if result is some(rounded) {
    is_within_quotient(rounded.value, over, b.exact(), rounded.error)
  }

  claim every reach: Int {
    if is_in_range<F>(reach) and distance(over, 0) < two_to(reach) * b.exact() {
      result is some(rounded) and is_fine_for(reach, rounded.value, rounded.error)
    }
  }

  found = nearest_quotient(a, b, F.significand_bits, subnormal_spacing<F>())
  prove every reach: Int {
    if is_in_range<F>(reach) and distance(over, 0) < two_to(reach) * b.exact() {
      found is some(nearest) and nearest.spacing <= reach - F.significand_bits
    }
  } by {
    top = if found is some(nearest) { nearest.spacing + F.significand_bits - 1 } else { 1024 }
    if reach <= top { meaning.multiples_grow(b.exact(), reach, top) }
  }

  rounded_from<F>(try found, 0)
}

type Finest = Int where -1074 <= it <= 0

// Rounds a / b to some number of significant bits, but never to a step that's finer than 2^finest.
// It may return none if the quotient is beyond every float.
fn nearest_quotient(a: Coordinate, b: Coordinate, bits: Bits, finest: Finest) -> Nearest? {
  spec truth = a.exact() * two_to(0)

  claim b.exact() > 0
  claim if result is some(nearest) {
    step = two_to(nearest.spacing) * b.exact()
    2 * distance(truth, nearest.count * step) <= step
      and (not nearest.is_exact or truth == nearest.count * step)
      and distance(nearest.count, 0) <= pow2(bits)
      and finest <= nearest.spacing <= 2048
  } else {
    distance(truth, 0) >= two_to(1024) * b.exact()
  }

  // No bit goes unused.
  claim if result is some(nearest) and nearest.spacing > finest {
    distance(truth, 0) >= two_to(nearest.spacing + bits - 1) * b.exact()
      and 2 * distance(nearest.count, 0) >= pow2(bits)
  }

  under = top_bits(b)
  if a.is_zero() { return Nearest { count: 0, spacing: finest, is_exact: true } }
  size = a.abs()
  over = top_bits(size)

  // The quotient's size is within a factor of 2 of 2^exponent.
  exponent = over.exponent - under.exponent
  proof exponents_subtract(size.exact(), b.exact(), over.exponent, under.exponent)
  if exponent > 1024 {
    proof meaning.multiples_grow(b.exact(), 1024, exponent - 1)
    return none
  }

  // Divide to one bit more than a float has. Another stands in for the remainder, to break ties.
  unit = Int(max(exponent - bits, finest)) - 2
  divisor = b.shifted(unit + 1)
  spec half = two_to(unit) * b.exact()
  spec scaled_size = size.exact() * two_to(0)
  proof {
    meaning.total_multiplies(b.pieces, unit + 1)
    meaning.exponents_add(unit, 1)
    meaning.multiples_grow(b.exact(), exponent + 1, unit + 56)
    meaning.exponents_add(unit, 56)
    prove scaled_size < (1 << 56) * half
  }

  places = exponent - unit - 1
  ratio = (i128(over.bits) << 54) / under.bits
  division = divided(size, divisor, if places < 0 { 0 } else { Int(ratio >> Int(54 - places)) })
  halves = 2 * division.whole + Int(not division.is_exact)
  proof halves_are_close(size.exact(), divisor.exact(), two_to(0), half, division.whole, halves)

  width = bit_width(halves)
  spacing = max(unit + width - bits, finest)
  steps = nearest_steps(halves, spacing - unit, bits)

  proof {
    if unit + 2 > finest {
      meaning.exponents_add(unit, bits + 1)
      prove scaled_size > pow2(bits + 1) * half
      prove halves >= pow2(bits + 1)
      if width <= bits + 1 { pow2_grows(width, bits + 1) }
    }

    meaning.exponents_add(unit, spacing - unit)
    steps_are_close(scaled_size, halves, half, pow2(spacing - unit), steps.count)
    if spacing > finest {
      meaning.exponents_add(unit, width - 1)
      bits_are_used(scaled_size, half, halves, steps.count, bits, spacing - unit)
    }
  }

  count = if compare_pieces(a.pieces, []) < 0 { -steps.count } else { steps.count }
  Nearest { count, spacing, is_exact: steps.is_exact }
}

// A positive number's highest bit is worth 2^exponent, and it begins with roughly these bits.
data TopBits { bits: Int, exponent: i128 }
  where 1 << 61 <= bits < 1 << 62 and -(3 << 67) <= exponent <= 3 << 67

fn top_bits(x: Coordinate) -> TopBits {
  claim two_to(result.exponent) <= x.exact() < two_to(result.exponent + 1)

  lead = leading_difference(x.pieces, [])
  halves = Magnitude.of(2 * lead.amount + lead.rest_sign) else panic("the number is above 0")
  unit = i128(lead.level) * bits_per_level - 1
  width = bit_width(halves)
  proof {
    meaning.exponents_add(unit, 1)
    width_is_used(x.exact(), halves, unit, width)
    meaning.exponents_add(unit, width)
  }

  TopBits { bits: first_62_bits(halves), exponent: unit + width - 1 }
}

fn first_62_bits(magnitude: Magnitude) -> Int {
  claim 1 << 61 <= result < 1 << 62

  width = bit_width(magnitude)
  Int(if width > 62 { magnitude >> (width - 62) } else { magnitude << (62 - width) })
}

const whole_limit = 1 << 55
type Whole = Int where 0 <= it <= whole_limit

data Division { whole: Whole, is_exact: Bool }

// Returns how many times b goes into a. Any guess gives the right answer, and one from the top bits
// takes at most a step or two.
fn divided(a: Coordinate, b: Coordinate, guess: Whole) -> Division {
  proved require 0 <= a.exact() < whole_limit * b.exact()
  claim 0 <= a.exact() - result.whole * b.exact() < b.exact()
  claim result.is_exact == (a.exact() == result.whole * b.exact())

  var whole = guess, rest = a.minus(b.times(Coordinate.from_int(guess)))
  while whole > 0 and compare_pieces(rest.pieces, []) < 0 {
    invariant rest.exact() == a.exact() - whole * b.exact()

    whole -= 1
    rest = rest.plus(b)
  }

  while whole < whole_limit and rest.compare(b) >= 0 {
    invariant rest.exact() == a.exact() - whole * b.exact() and rest.exact() >= 0

    whole += 1
    rest = rest.minus(b)
  }

  Division { whole, is_exact: rest.is_zero() }
}

// A quotient that's within its own error bound is within any larger one.
internal proof fn larger_error_holds<F: Precision>(
  rounded: Rounded<F>,
  over: Int,
  under: Int,
  larger: F64,
) {
  spec bound = decoded_f64(larger)

  require under > 0, is_within_quotient(rounded.value, over, under, rounded.error)
  require bound.is_finite, decoded_f64(rounded.error).exact() <= bound.exact()

  claim is_within_quotient(rounded.value, over, under, larger)
}

proof fn exponents_subtract(a: Int, b: Int, a_top: Int, b_top: Int) {
  require a_top.abs() <= 3 << 67, b_top.abs() <= 3 << 67
  require two_to(a_top) <= a < two_to(a_top + 1), two_to(b_top) <= b < two_to(b_top + 1)
  claim two_to(a_top - b_top - 1) * b < a * two_to(0) < two_to(a_top - b_top + 1) * b

  meaning.powers_multiply(a_top - b_top - 1, b_top + 1)
  meaning.powers_multiply(a_top - b_top + 1, b_top)
}

// With an odd half for any remainder, a quotient is off by less than a half.
proof fn halves_are_close(a: Int, b: Int, one: Int, half: Int, whole: Int, halves: Int) {
  require one > 0, b * one == 2 * half, whole >= 0, 0 <= a - whole * b < b
  require halves == 2 * whole + (if a == whole * b { 0 } else { 1 })
  claim distance(a * one, halves * half) < half
  claim a * one == halves * half or halves % 2 == 1
}

// If the halves have `bits` bits above the step, so do the true size and the rounded count.
proof fn bits_are_used(size: Int, half: Int, halves: Int, count: Int, bits: Int, shift: Int) {
  require bits >= 1, shift >= 1, halves >= pow2(shift + bits - 1)
  require distance(size, halves * half) < half, size == halves * half or halves % 2 == 1
  require 2 * distance(halves, count * pow2(shift)) <= pow2(shift)
  claim size >= pow2(shift + bits - 1) * half and 2 * count >= pow2(bits)

  pow2_of_sum(shift, bits - 1)
}
