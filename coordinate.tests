import ./model { Digit, exact, value_of }

// There are few levels, so that pieces often meet.
type NearLevel = Int where -4 <= it <= 4
type Digits = List<(NearLevel, Digit)> where it.size <= 8

fn of_pieces(pieces: [(Int, Int)]) -> Coordinate {
  Coordinate { pieces: pieces.map(((level, digit)) => Piece { level, digit }) }
}

// Builds a Coordinate without using any of its arithmetic.
fn built(digits: Digits) -> Coordinate {
  by_level = Map.of(digits, ((level, digit)) => (Int(level), digit.value()))
  of_pieces(
    by_level
      .filter_map((level, digit) => if digit == 0 { none } else { some((level, digit)) })
      .sorted()
  )
}

test "sums and differences agree with big integers" (a: Digits, b: Digits) {
  (x, y) = (built(a), built(b))
  expect value_of(x.plus(y)) == value_of(x).add(value_of(y))
  expect value_of(x.minus(y)) == value_of(x).sub(value_of(y))
  expect value_of(x.negated()) == value_of(x).neg()
}

test "a whole number keeps its value" (whole: Int) {
  expect value_of(Coordinate.from_int(whole)) == exact(whole)
  expect Coordinate.from_int(whole).is_zero() == (whole == 0)
}

test "taking an offset away restores the stored form" (a: Digits, b: Digits) {
  (start, offset) = (built(a), built(b))
  expect start.plus(offset).minus(offset) == start
  expect start.minus(offset).plus(offset) == start
}

test "the order of a sum doesn't change its stored form" (a: Digits, b: Digits, c: Digits) {
  (x, y, z) = (built(a), built(b), built(c))
  expect x.plus(y).plus(z) == z.plus(y).plus(x)
}

test "a gap between scales takes no pieces, even when it is borrowed across" {
  far = of_pieces([(1 << 50, 1)])
  tiny = of_pieces([(-(1 << 50), 1)])
  expect far.minus(tiny) == of_pieces([(-(1 << 50), -1), (1 << 50, 1)])
}

test "a carry runs through full digits and stops in a gap" {
  full = of_pieces([(0, Int.max_value()), (1, Int.max_value()), (9, 5)])
  expect full.plus(Coordinate.from_int(1))
    == of_pieces([(0, Int.min_value()), (1, Int.min_value()), (2, 1), (9, 5)])
}
