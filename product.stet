// Multiplies coordinates exactly, which only testing and cutting shapes need.
part of coordinate

// The product may have pieces for every pair of theirs, and may be too far out to be saved, so it's
// never given to a user.
internal fn Coordinate.times(self, other: Coordinate) -> Coordinate {
  claim result.exact() * two_to(0) == @exact() * other.exact()

  // Splitting the shorter one keeps the cost in proportion to the longer.
  if @pieces.size < other.pieces.size {
    Coordinate { pieces: multiplied(other.pieces, @pieces) }
  } else {
    Coordinate { pieces: multiplied(@pieces, other.pieces) }
  }
}

// Splits b in halves, since adding each of its rows to one total would take cubic time.
fn multiplied(a: [Piece], b: [Piece]) -> List<Piece> {
  proved require is_rising(a), is_rising(b)
  decreases b.size
  claim is_rising(result) and total(result, 0) * two_to(0) == total(a, 0) * total(b, 0)

  if b.is_empty() { return [] }
  if b is [piece] {
    shift = Shift.of(piece.level) else panic("no run is long enough to get to max_factor_level")
    proof meaning.total_multiplies(a, 64 * shift)
    prove total(b, 0) == piece.digit * two_to(64 * shift)
    return combined([], a, piece.digit, shift)
  }

  half = b.size / 2
  proof meaning.total_splits(b, half)
  combined(multiplied(a, b[..half]), multiplied(a, b[half..]), 1, 0)
}

// Returns two products whose difference is a * d - c * b.
//
// That's also a * (c + d) - c * (a + b), which is far less work if most pieces cancel in the sums.
// But a sum can be longer than one of its terms, so this takes whichever way has fewer pairs of
// pieces to multiply.
internal fn cross_products(
  a: Coordinate,
  b: Coordinate,
  c: Coordinate,
  d: Coordinate,
) -> (Coordinate, Coordinate) {
  claim (result.0.exact() - result.1.exact()) * two_to(0)
    == a.exact() * d.exact() - c.exact() * b.exact()

  // The sums aren't worth trying unless the products would cost well over what they do.
  pairs = pairs_in(a, d) + pairs_in(c, b)
  if pairs > 2 * (a.pieces.size + b.pieces.size + c.pieces.size + d.pieces.size) {
    (first, second) = (a.plus(b), c.plus(d))
    if pairs_in(a, second) + pairs_in(c, first) < pairs { return (a.times(second), c.times(first)) }
  }

  (a.times(d), c.times(b))
}

// The work of multiplying two coordinates.
fn pairs_in(a: Coordinate, b: Coordinate) -> i128 { i128(a.pieces.size) * b.pieces.size }
