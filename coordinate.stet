// An exact number on one axis, kept as a sparse list of digits in base 2^64.
//
// A digit is any Int, so it may be negative. That keeps a number such as 2^1000 - 1 down to two
// pieces, where unsigned digits would fill the gap with ones. There are still just 2^64 digits to
// choose from, so there is just one way to write each number.
part product

import ./limits {
  max_factor_level, max_product_level, max_saved_exponent, max_scaled_level, max_text_exponent,
}
import ./meaning { decoded_f64, is_nearest_multiple, is_rising, total, two_to }
import ./notation
import ./rounding { rounded_difference }

internal const bits_per_level = 64
internal const base: i128 = 1 << bits_per_level

type Level = Int where -max_product_level <= it <= max_product_level

// How far one step can move a piece, in levels and in bits.
type Shift = Int where -max_factor_level <= it <= max_factor_level
internal type Power = i128 where -(1 << 67) <= it <= 1 << 67

// What `combined` can multiply a digit by without overflow.
type Factor = i128 where -(1 << 63) <= it <= 1 << 63

// Stands for digit * 2^(64 * level).
pub data Piece { level: Level, digit: Int } where digit != 0

// The pieces go from the finest to the coarsest, with at most one on each level. Zero has none.
pub type Coordinate { pub readonly pieces: List<Piece> }
  claim is_rising(@pieces)

Coordinate is Equal

// Equal coordinates have the same text, and every format saves a coordinate as its text.
pub Coordinate is Shown, FromText {
  misfit = "must be a sum such as 3*2^500 - 7 + 2^-90"
  fn text(self) -> Text { notation.written(@pieces) }
  fn read(text: Str) -> Coordinate? { Coordinate.parse(text) }
  fn read_saved(text: Str) -> Coordinate? { notation.parsed(text, max_saved_exponent) }
}

// A result would have needed a power of two whose exponent doesn't fit in an Int.
pub data OutOfRange {}

OutOfRange is Shown {
  fn text(self) -> Text {
    "the scale is out of range, since its exponent doesn't fit in 64 bits"
  }
}

// A float was infinite or NaN.
pub data NotFinite {}

NotFinite is Shown {
  fn text(self) -> Text { "a coordinate has to be a finite number" }
}

// For claims: the exact value, and that times 2^power, in the grains of meaning.stet.
pub spec fn Coordinate.exact(self) -> Int { total(@pieces, 0) }
pub spec fn Coordinate.exact_scaled(self, power: Int) -> Int { total(@pieces, power) }

pub fn Coordinate.zero() -> Coordinate {
  claim result.exact() == 0

  Coordinate { pieces: [] }
}

pub fn Coordinate.from_int(whole: Int) -> Coordinate {
  claim result.exact() == whole * two_to(0)

  if whole == 0 { return Coordinate.zero() }
  piece = Piece { level: 0, digit: whole }
  prove total([piece], 0) == whole * two_to(0) by { unfold total([piece], 0) 2 }
  Coordinate { pieces: [piece] }
}

// Returns whole * 2^power.
internal fn Coordinate.times_power(whole: Int, power: Power) -> Coordinate {
  claim result.exact() == whole * two_to(power) and result.pieces.size <= 2

  unscaled = Coordinate.from_int(whole)
  prove unscaled.exact_scaled(power) == whole * two_to(power)
  unscaled.shifted(power)
}

// Takes the float's exact value, so 0.1 is the F64 nearest to a tenth, and -0.0 is zero.
pub fn Coordinate.from_float(x: F64) -> Coordinate fails NotFinite {
  claim succeeds == x.is_finite()
  claim if succeeds {
    result.exact() == decoded_f64(x).exact() and result.pieces.size <= 2
  }

  if not x.is_finite() { fail NotFinite {} }

  // This reads the bits, because a proof can't follow a float's conversion to an Int.
  bits = x.bits()
  (exponent, fraction) = (Int((bits >> 52) & 0x7ff), Int(bits & 0xf_ffff_ffff_ffff))
  (size, power) = if exponent == 0 {
    (fraction, -1074)
  } else {
    (fraction + (1 << 52), exponent - 1075)
  }

  Coordinate.times_power(if bits >> 63 == 1 { -size } else { size }, power)
}

// Reads a sum such as "3*2^500 - 7 + 2^-90", with spaces around each + and -.
pub fn Coordinate.parse(text: Str) -> Coordinate? { notation.parsed(text, max_text_exponent) }

// Returns the nearest F64, or none if the coordinate is too large for one. To draw, use a Frame.
pub fn Coordinate.to_float(self) -> F64? {
  rounded_difference<F64>(self, Coordinate.zero(), 0)?.value
}

pub fn Coordinate.is_zero(self) -> Bool {
  claim result == (@exact() == 0)

  proof if @exact() == 0 { meaning.one_form(@pieces, []) }
  @pieces.is_empty()
}

pub fn Coordinate.plus(self, offset: Coordinate) -> Coordinate {
  claim result.exact() == @exact() + offset.exact()
  claim result.pieces.size <= 2 * (@pieces.size + offset.pieces.size)

  Coordinate { pieces: combined(@pieces, offset.pieces, 1, 0) }
}

pub fn Coordinate.minus(self, offset: Coordinate) -> Coordinate {
  claim result.exact() == @exact() - offset.exact()
  claim result.pieces.size <= 2 * (@pieces.size + offset.pieces.size)

  Coordinate { pieces: combined(@pieces, offset.pieces, -1, 0) }
}

pub fn Coordinate.negated(self) -> Coordinate {
  claim result.exact() == -@exact()

  Coordinate.zero().minus(self)
}

pub fn Coordinate.midpoint(self, other: Coordinate) -> Coordinate {
  claim 2 * result.exact() == @exact() + other.exact()

  sum = @plus(other)
  proof meaning.total_scales(sum.pieces, -1, 1)
  sum.shifted(-1)
}

// For claims: each piece's exponent still fits in an Int once `power` is added to it.
pub spec fn Coordinate.stays_in_range(self, power: Int) -> Bool {
  every piece in @pieces {
    Int.min_value() <= 64 * piece.level + power <= Int.max_value()
  }
}

// Returns self * 2^power.
pub fn Coordinate.scaled(self, power: Int) -> Coordinate fails OutOfRange {
  claim if succeeds { result.exact() == @exact_scaled(power) }
  claim if succeeds { result.pieces.size <= 2 * @pieces.size }
  claim if @stays_in_range(power) { succeeds }

  product = @shifted(power)
  if product.pieces.any(piece => piece.level.abs() > max_scaled_level) { fail OutOfRange {} }
  product
}

// Like `scaled`, but it's never refused. A caller that gives the result to a user has to keep to
// the limits some other way, such as by bounding the power or by shifting back.
internal fn Coordinate.shifted(self, power: Power) -> Coordinate {
  claim result.exact() == @exact_scaled(power)
  claim result.pieces.size <= 2 * @pieces.size

  levels = Int(power.floor_div(bits_per_level))
  bits = Int(power.floor_mod(bits_per_level))
  proof meaning.total_scales(@pieces, 64 * levels, bits)
  proof pow2_is_shift(bits)
  Coordinate { pieces: combined([], @pieces, i128(1) << bits, levels) }
}

// Returns the nearest multiple of 2^power. A tie goes to the higher one.
internal fn Coordinate.snapped(self, power: Power) -> Coordinate {
  claim is_nearest_multiple(result.exact(), @exact(), two_to(power))

  steps = @shifted(-power)
  whole = steps.nearest_whole()
  proof meaning.sum_scales(steps.pieces, [], @pieces, -power, power)
  proof meaning.nearest_scales(whole.pieces, steps.pieces, power)
  whole.shifted(power)
}

// Digits may be negative, so dropping those below level 0 all but rounds a number. They always come
// to less than a half, but can come to a little less than minus a half.
fn Coordinate.nearest_whole(self) -> Coordinate {
  claim is_nearest_multiple(result.exact(), @exact(), two_to(0))

  point = @pieces.partition_point(piece => piece.level < 0)
  proof {
    meaning.total_splits(@pieces, point)
    meaning.tail_is_small(@pieces[..point], 0)
    meaning.total_is_whole(@pieces[point..])
    meaning.exponents_add(-1, 1)
  }

  whole = Coordinate { pieces: copy @pieces[point..] }
  if compare_pieces(@pieces[..point], Coordinate.times_power(-1, -1).pieces) >= 0 { return whole }
  whole.minus(Coordinate.from_int(1))
}

// Returns -1, 0 or 1, as self is less than, equal to or greater than the other.
pub fn Coordinate.compare(self, other: Coordinate) -> Int {
  claim result == meaning.sign(@exact() - other.exact())

  compare_pieces(@pieces, other.pieces)
}

pub fn Coordinate.abs(self) -> Coordinate {
  claim result.exact() == max(@exact(), -@exact())

  if compare_pieces(@pieces, []) < 0 { @negated() } else { self }
}

// The coarsest level on which two numbers differ decides, since all the finer ones together can't
// make up one unit of it.
internal fn compare_pieces(a: [Piece], b: [Piece]) -> Int {
  proved require is_rising(a), is_rising(b)
  claim result == meaning.sign(total(a, 0) - total(b, 0))

  var i = a.size, j = b.size
  while i > 0 and j > 0 and a[i - 1] == b[j - 1] {
    invariant total(a[..i], 0) - total(b[..j], 0) == total(a, 0) - total(b, 0)

    i -= 1
    j -= 1
  }

  level = max(top_level(a[..i]), top_level(b[..j]))
  proof meaning.top_digit_decides(a[..i], b[..j], level)
  proof meaning.top_digit_decides(b[..j], a[..i], level)
  Int((i128(top_digit(a[..i], level)) - top_digit(b[..j], level)).sign())
}

// Returns the level of the coarsest piece, or a number below every level if there are no pieces.
internal fn top_level(pieces: [Piece]) -> Int {
  if pieces.last() is some(top) { top.level } else { Int.min_value() }
}

// Returns the digit on a level that no piece is above.
internal fn top_digit(pieces: [Piece], level: Int) -> Int {
  if pieces.last() is some(top) and top.level == level { top.digit } else { 0 }
}

// For claims: the pieces keep to the levels that b spans once it's shifted, and one more for a
// carry.
spec fn is_spanned(pieces: [Piece], b: [Piece], shift: Int) -> Bool {
  every piece in pieces {
    b.size > 0 and b[0].level <= piece.level - shift <= b[b.size - 1].level + 1
  }
}

// Returns a + b * factor * base^shift. It visits only the levels that have a piece or a carry.
fn combined(a: [Piece], b: [Piece], factor: Factor, shift: Shift) -> List<Piece> {
  proved require is_rising(a), is_rising(b)
  claim is_rising(result) and result.size <= 2 * (a.size + b.size)
  claim total(result, 0) == total(a, 0) + factor * total(b, 64 * shift)
  claim a.size > 0 or is_spanned(result, b, shift)
  claim terminates

  var out = List<Piece>(), i = 0, j = 0, level = Int.min_value(), carry: i128 = 0
  while i < a.size or j < b.size or carry != 0 {
    invariant 0 <= i <= a.size and 0 <= j <= b.size and -base / 2 <= carry <= base / 2
    invariant i == a.size or level <= a[i].level
    invariant j == b.size or level <= b[j].level + shift
    invariant out.size + (if carry == 0 { 0 } else { 1 }) <= 2 * (i + j)

    // Each piece is pushed above all the earlier ones.
    invariant is_rising(out) and every piece in out { piece.level < level }
    invariant total(out, 0) + carry * two_to(64 * level)
      == total(a[..i], 0) + factor * total(b[..j], 64 * shift)
    invariant if a.size == 0 and carry != 0 {
      j > 0 and level == b[j - 1].level + shift + 1 and -base / 2 < carry < base / 2
    }

    decreases (a.size - i + b.size - j, max(carry, -carry))

    next_a = if i < a.size { a[i].level } else { Int.max_value() }
    next_b = if j < b.size { b[j].level + shift } else { Int.max_value() }
    if carry == 0 { level = min(next_a, next_b) }
    place = Level.of(level) else panic("no run is long enough to get to max_product_level")

    var sum = carry
    if next_a == level {
      sum += a[i].digit
      i += 1
    }

    if next_b == level {
      sum += factor * b[j].digit
      j += 1
    }

    prove total(out, 0) + sum * two_to(64 * level)
      == total(a[..i], 0) + factor * total(b[..j], 64 * shift)
    proof meaning.next_level(64 * level)

    carry = (sum + base / 2) >> bits_per_level
    digit = Int(sum - carry * base)
    if digit != 0 { out.push(Piece { level: place, digit }) }
    level += 1
  }

  out
}
