// An exact number on one axis, kept as a sparse list of digits in base 2^64.
//
// A digit is any Int, so it may be negative. That keeps a number such as 2^1000 - 1 down to two
// pieces, where unsigned digits would fill the gap with ones. There are still just 2^64 digits to
// choose from, so there is just one way to write each number.

const bits_per_level = 64
const base: i128 = 1 << bits_per_level

const level_limit = 1 << 62
type Level = Int where -level_limit <= it <= level_limit

// What `combined` can multiply a digit by without overflow.
type Factor = i128 where -1 <= it <= 1 << 63

// Stands for digit * 2^(64 * level).
pub data Piece { level: Level, digit: Int } where digit != 0

// The pieces go from the finest to the coarsest, with at most one on each level. Zero has none.
pub type Coordinate { pub readonly pieces: List<Piece> }

Coordinate is Equal

pub fn Coordinate.zero() -> Coordinate { Coordinate { pieces: [] } }

pub fn Coordinate.from_int(whole: Int) -> Coordinate {
  if whole == 0 { return Coordinate.zero() }
  Coordinate { pieces: [Piece { level: 0, digit: whole }] }
}

pub fn Coordinate.is_zero(self) -> Bool { @pieces.is_empty() }

pub fn Coordinate.plus(self, offset: Coordinate) -> Coordinate {
  Coordinate { pieces: combined(@pieces, offset.pieces, 1) }
}

pub fn Coordinate.minus(self, offset: Coordinate) -> Coordinate {
  Coordinate { pieces: combined(@pieces, offset.pieces, -1) }
}

pub fn Coordinate.negated(self) -> Coordinate { Coordinate.zero().minus(self) }

// Returns a + b * factor. It visits only the levels that have a piece or a carry.
fn combined(a: [Piece], b: [Piece], factor: Factor) -> List<Piece> {
  var out = List<Piece>(), i = 0, j = 0, level = 0, carry: i128 = 0
  while i < a.size or j < b.size or carry != 0 {
    next_a = if i < a.size { a[i].level } else { Int.max_value() }
    next_b = if j < b.size { b[j].level } else { Int.max_value() }
    if carry == 0 { level = min(next_a, next_b) }

    var total = carry
    if i < a.size and next_a == level {
      total += a[i].digit
      i += 1
    }

    if j < b.size and next_b == level {
      total += factor * b[j].digit
      j += 1
    }

    carry = (total + base / 2) >> bits_per_level
    digit = Int(total - carry * base)
    if digit != 0 { out.push(Piece { level, digit }) }
    level += 1
  }

  out
}
