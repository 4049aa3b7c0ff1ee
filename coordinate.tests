import ./model {
  Digits, NearLevel, NearPower, built, exact, exact_float, nearest_multiple, times_power, value_of,
}

fn of_pieces(pieces: [(Int, Int)]) -> Coordinate {
  require every i in 1..pieces.size { pieces[i - 1].0 < pieces[i].0 }

  Coordinate { pieces: pieces.map(((level, digit)) => Piece { level, digit }) }
}

test "sums and differences agree with big integers" (a: Digits, b: Digits) {
  (x, y) = (built(a), built(b))
  expect value_of(x.plus(y)) == value_of(x).add(value_of(y))
  expect value_of(x.minus(y)) == value_of(x).sub(value_of(y))
  expect value_of(x.negated()) == value_of(x).neg()
}

test "a whole number keeps its value" (whole: Int) {
  expect value_of(Coordinate.from_int(whole)) == exact(whole)
  expect Coordinate.from_int(whole).is_zero() == (whole == 0)
}

test "taking an offset away restores the stored form" (a: Digits, b: Digits) {
  (start, offset) = (built(a), built(b))
  expect start.plus(offset).minus(offset) == start
  expect start.minus(offset).plus(offset) == start
}

test "the order of a sum doesn't change its stored form" (a: Digits, b: Digits, c: Digits) {
  (x, y, z) = (built(a), built(b), built(c))
  expect x.plus(y).plus(z) == z.plus(y).plus(x)
}

test "a gap between scales takes no pieces, even when it is borrowed across" {
  far = of_pieces([(1 << 50, 1)])
  tiny = of_pieces([(-(1 << 50), 1)])
  expect far.minus(tiny) == of_pieces([(-(1 << 50), -1), (1 << 50, 1)])
}

test "a carry runs through full digits and stops in a gap" {
  full = of_pieces([(0, Int.max_value()), (1, Int.max_value()), (9, 5)])
  expect full.plus(Coordinate.from_int(1))
    == of_pieces([(0, Int.min_value()), (1, Int.min_value()), (2, 1), (9, 5)])
}

test "scaling agrees with big integers, and can be undone" (a: Digits, power: NearPower) {
  x = built(a)
  expect value_of(x.scaled(power)) == times_power(value_of(x), power)
  expect x.scaled(power).scaled(-power) == x
}

test "a midpoint is half of the sum" (a: Digits, b: Digits) {
  (x, y) = (built(a), built(b))
  expect value_of(x.midpoint(y)) == times_power(value_of(x).add(value_of(y)), -1)
}

test "snapping agrees with big integers" (a: Digits, power: NearPower, level: NearLevel) {
  x = built(a)
  for p in [Int(power), 64 * level - 1, 64 * level, 64 * level + 1] {
    expect value_of(x.snapped(p)) == nearest_multiple(value_of(x), p)
  }
}

test "a tie snaps to the higher multiple, and the least nudge decides it" {
  (count, power) = (each(Int.min_value(), -2, -1, 0, 1, Int.max_value()), each(-65, -64, 0, 1, 63))
  low = Coordinate.times_power(count, power)
  high = low.plus(Coordinate.times_power(1, power))
  tie = low.midpoint(high)
  expect tie.snapped(power) == high and low.snapped(power) == low
  for depth in [2, 64, 65, 1 << 40] {
    nudge = Coordinate.times_power(1, power - depth)
    expect tie.plus(nudge).snapped(power) == high and tie.minus(nudge).snapped(power) == low
  }
}

test "a product agrees with big integers" (a: Digits, b: Digits) {
  (x, y) = (built(a), built(b))
  expect value_of(x.times(y)).mul(exact(1)) == value_of(x).mul(value_of(y))
}

// Returns two parts that come to the whole, and that have many pieces even if it has few.
fn parts_of(whole: Digits, part: Digits) -> (Coordinate, Coordinate) {
  long = built(part).plus(built(part).shifted(-600))
  (long, built(whole).minus(long))
}

test "cross products agree with big integers, whether or not the sums are short" (
  digits: [Digits; 4],
) {
  ((a, b), (c, d)) = (parts_of(digits[0], digits[1]), parts_of(digits[2], digits[3]))
  for other in [d, d.negated()] {
    (left, right) = cross_products(a, b, c, other)
    expect value_of(left.minus(right)).mul(exact(1))
      == value_of(a).mul(value_of(other)).sub(value_of(c).mul(value_of(b)))
  }
}

test "the largest and smallest coordinates that can be loaded can be multiplied" {
  level = 1 << 61
  x = of_pieces([(-level, 1), (level, Int.min_value())])
  expect x.times(x) == of_pieces([(-2 * level, 1), (1, -1), (2 * level + 1, 1 << 62)])
}

test "order and size agree with big integers" (a: Digits, b: Digits, shared: Digits) {
  (x, y) = (built(a + shared.first_items(8 - a.size)), built(b + shared.first_items(8 - b.size)))
  expect x.compare(y) == value_of(x).compare(value_of(y))
  expect (x == y) == (value_of(x) == value_of(y))
  expect value_of(x.abs()) == value_of(x).abs()
}

test "halving a gap ten thousand times, far from the origin, never closes it" {
  low = Coordinate.from_int(3).scaled(1_000_000_000)
  var high = low.plus(Coordinate.from_int(1))
  for _ in 0..10_000 {
    middle = low.midpoint(high)
    expect low.compare(middle) < 0 and middle.compare(high) < 0
    expect middle.pieces.size <= 3
    high = middle
  }

  expect high.minus(low) == Coordinate.from_int(1).scaled(-10_000)
}

test "scaling reaches every exponent that is an Int, and is refused beyond them" {
  power = each(Int.min_value(), Int.max_value())
  edge = Coordinate.from_int(1).scaled(power)
  expect edge.scaled(128 * power.sign()) fails OutOfRange {}
  expect edge.scaled(power) fails OutOfRange {}
  expect Coordinate.zero().scaled(power).scaled(power).is_zero()

  // Sums and midpoints still work there.
  half = edge.midpoint(Coordinate.zero())
  expect half.plus(half) == edge
}

test "a finite float keeps its exact value, and comes back" (bits: u64) {
  x = F64.from_bits(bits)
  if not x.is_finite() { return }
  expect value_of(Coordinate.from_float(x)) == exact_float(x)
  expect Coordinate.from_float(x).to_float() == x
}

// The code, the claims and the model all read a float's bits, and this doesn't.
test "a float has the value that the processor gave it" (whole: i32, power: NearPower) {
  expect Coordinate.from_float(F64(whole).ldexp(power)) == Coordinate.from_int(whole).scaled(power)
  expect Coordinate.from_float(F64(whole) * 5e-324) == Coordinate.from_int(whole).scaled(-1074)
}

test "the extreme floats come back" {
  x = each(0.0, 5e-324, F64.smallest_normal(), 0.1, 0.5, F64.max_value()) * each(1.0, -1.0)
  expect value_of(Coordinate.from_float(x)) == exact_float(x)
  expect Coordinate.from_float(x).to_float() == x
}

fn float_of(text: Str) -> F64? {
  (Coordinate.parse(text) else panic("the text is a sum")).to_float()
}

test "the finest piece decides whether a coordinate overflows an F64, or rounds to 0" {
  expect float_of("2^1024 - 2^970") is none
  expect float_of("2^1024 - 2^970 - 2^-500") == F64.max_value()
  expect float_of("2^-1075") == 0.0
  expect float_of("2^-1075 + 2^-5000") == 5e-324
}

test "infinities and NaN are refused" {
  expect Coordinate.from_float(each(F64.infinity(), -F64.infinity(), F64.nan())) fails NotFinite {}
}

test "the tests' coordinates have just the digits that were drawn" (digits: Digits) {
  by_level = Map.of(digits, ((level, digit)) => (Int(level), digit.value()))
  drawn = by_level.map((level, digit) => (level, digit)).filter(((_, digit)) => digit != 0)
  expect built(digits) == of_pieces(drawn.sorted())
}
