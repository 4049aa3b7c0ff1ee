import ./model { Digits, NearPower, built_point, times_power, value_of }

test "each axis agrees with big integers" (a: [Digits; 2], b: [Digits; 2], power: NearPower) {
  (p, q) = (built_point<2>(a), built_point<2>(b))
  for i in 0..2 {
    (x, y) = (value_of(p.axes[i]), value_of(q.axes[i]))
    expect value_of(p.plus(q).axes[i]) == x.add(y)
    expect value_of(p.minus(q).axes[i]) == x.sub(y)
    expect value_of(p.negated().axes[i]) == x.neg()
    expect value_of(p.midpoint(q).axes[i]) == times_power(x.add(y), -1)
    expect value_of(p.scaled(power).axes[i]) == times_power(x, power)
  }
}

test "an offset is taken back exactly, at any distance or depth" (
  a: [Digits; 2],
  b: [Digits; 2],
  distance: i32,
  depth: i32,
) {
  start = built_point<2>(a).scaled(Int(distance) << 30)
  offset = built_point<2>(b).scaled(Int(depth) << 30)
  expect start.plus(offset).minus(offset) == start
  expect (start.plus(offset) == start) == (offset == Position.origin())
}

test "equal positions are one key in a Map" {
  far = Position.from_ints([1, -2, 3]).scaled(5000)
  step = Position.from_floats([0.1, 0.2, 0.3])
  var names = Map<Position<3>, Text>()
  names[far.plus(step)] = "probe"
  expect names.get(far.midpoint(step).scaled(1)) == "probe"
  expect names.get(far) is none
}

test "a float that isn't finite is refused" {
  expect Position.from_floats([1.0, F64.nan()]) fails NotFinite {}
}

test "a position is printed, saved and read back" {
  p = Position.from_ints([1, 0]).scaled(200).plus(Position.from_floats([0.25, -3.0]))
  expect "{p}" == "(2^200 + 2^-2, -3)"
  expect json.encode(p) == `{"axes":["2^200 + 2^-2","-3"]}`
  expect json.decode<Position<2>>(json.encode(p)) == p
  expect bytes.try_decode<Position<2>>(bytes.encode(p)) == p
}

test "a position's JSON is refused unless it has one coordinate for each axis" {
  expect json.try_decode<Position<2>>(`{"axes":["1","2"]}`) == Position.from_ints([1, 2])
  expect json.try_decode<Position<2>>(each(`{"axes":["1"]}`, `{"axes":["1","2","3"]}`)) is none
}
