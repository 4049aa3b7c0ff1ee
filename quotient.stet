// Rounds the quotient of two coordinates to the nearest float. Their leading bits give a guess, and
// the exact remainder corrects it, so the work doesn't depend on the gaps between their pieces.
part of rounding

// Returns the float nearest to a / b, with ties going to the even one, or none if that's too large
// for F. b has to be above 0. A quotient that's a coordinate gets just what `rounded_difference`
// gives it.
internal fn rounded_quotient<F: Precision>(a: Coordinate, b: Coordinate) -> Rounded<F>? {
  nearest = try nearest_quotient(a, b, F.significand_bits, subnormal_spacing<F>())
  rounded_from<F>(nearest, 0)
}

type Finest = Int where -1074 <= it <= 0

// Rounds a / b to some number of significant bits, but never to a step that's finer than 2^finest.
// It may return none if the quotient is beyond every float.
fn nearest_quotient(a: Coordinate, b: Coordinate, bits: Bits, finest: Finest) -> Nearest? {
  if a.is_zero() { return Nearest { count: 0, spacing: finest, is_exact: true } }

  // The quotient's size is within a factor of 2 of 2^exponent.
  size = a.abs()
  (over, under) = (top_bits(size), top_bits(b))
  exponent = over.exponent - under.exponent
  if exponent > 1024 { return none }

  // Divide to one bit more than a float has. Another stands in for the remainder, to break ties.
  unit = Int(max(exponent - bits, finest)) - 2
  places = exponent - unit - 1
  guess = if places < 0 { 0 } else { Int((i128(over.bits) << Int(places)) / under.bits) }
  division = divided(size, b.shifted(unit + 1), guess)
  halves = 2 * division.whole + Int(not division.is_exact)

  spacing = max(unit + bit_width(halves) - bits, finest)
  steps = nearest_steps(halves, spacing - unit, bits)
  count = if compare_pieces(a.pieces, []) < 0 { -steps.count } else { steps.count }
  Nearest { count, spacing, is_exact: steps.is_exact }
}

// A positive number's highest bit is worth 2^exponent, and it begins with roughly these bits.
data TopBits { bits: Int, exponent: i128 }

fn top_bits(x: Coordinate) -> TopBits {
  lead = leading_difference(x.pieces, [])
  halves = 2 * lead.amount + lead.rest_sign
  width = bit_width(halves)
  TopBits {
    bits: Int((halves << (122 - width)) >> 60),
    exponent: i128(lead.level) * bits_per_level + width - 2,
  }
}

const whole_limit = 1 << 55
type Whole = Int where 0 <= it <= whole_limit

data Division { whole: Whole, is_exact: Bool }

// Returns how many times b goes into a. Any guess gives the right answer, and one from the top bits
// takes at most a step or two.
fn divided(a: Coordinate, b: Coordinate, guess: Whole) -> Division {
  var whole = guess, rest = a.minus(b.times(Coordinate.from_int(guess)))
  while whole > 0 and compare_pieces(rest.pieces, []) < 0 {
    whole -= 1
    rest = rest.plus(b)
  }

  while whole < whole_limit and rest.compare(b) >= 0 {
    whole += 1
    rest = rest.minus(b)
  }

  Division { whole, is_exact: rest.is_zero() }
}
