import big { Integer }
import ./model { Digits, NearPower, built_point, times_power, value_of }
import ./scenes

type Move = pan([Digits; 2]) | zoom(NearPower, [Digits; 2])
type Moves = List<Move> where it.size <= 6

fn Move.transform(self) -> Transform<2> {
  match self {
    :pan(offset) => Transform.panning(built_point<2>(offset))
    :zoom(power, about) => Transform.zooming(power, built_point<2>(about))
  }
}

// What a move does to one axis of a point, in big integers.
fn Move.moved(self, x: Integer, axis: Int) -> Integer {
  match self {
    :pan(offset) => x.add(value_of(built_point<2>(offset).axes[axis]))
    :zoom(power, about) => {
      fixed = value_of(built_point<2>(about).axes[axis])
      fixed.add(times_power(x.sub(fixed), power))
    }
  }
}

fn composed(moves: [Move]) -> Transform<2> {
  var total = Transform<2>.identity()
  for move in moves { total = total.then(move.transform()) }
  total
}

test "a composed transform does what its moves do in turn" (moves: Moves, start: [Digits; 2]) {
  point = built_point<2>(start)
  image = composed(moves).apply(point)
  for axis in 0..2 {
    var x = value_of(point.axes[axis])
    for move in moves { x = move.moved(x, axis) }
    expect value_of(image.axes[axis]) == x
  }
}

test "a transform is undone exactly" (moves: Moves, start: [Digits; 2]) {
  (camera, point) = (composed(moves), built_point<2>(start))
  expect camera.unapply(camera.apply(point)) == point
  expect camera.inverse().apply(camera.apply(point)) == point
  expect camera.then(camera.inverse()) == Transform.identity()
}

test "how moves are grouped doesn't change the stored form" (first: Moves, second: Moves) {
  expect composed(first).then(composed(second)) == composed(first + second)
}

test "a pan at the bottom of a deep zoom is still there at the top" {
  pointer = Position.from_ints([300, -200])
  nudge = Transform.panning(Position.from_ints([1, 0]))
  dive = Transform.zooming(1_000_000_000_000, pointer)
  camera = dive.then(nudge).then(dive.inverse())
  expect camera == Transform.panning(Position.from_ints([1, 0]).scaled(-1_000_000_000_000))
}

test "moves in three dimensions are accepted and undone, at any distance or depth" (
  digits: [Digits; 3],
  distance: i32,
  depth: i32,
) {
  far = built_point<3>(digits).scaled(Int(distance) << 30)
  step = Position.from_ints([1, -2, 3])
  camera = Transform.zooming(Int(depth) << 30, about: far).then(Transform.panning(step))
  expect camera.apply(far) == far.plus(step)
  expect camera.unapply(far.plus(step)) == far
  expect camera.then(camera.inverse()) == Transform.identity()
}

test "a zoom whose exponent leaves an Int is refused" {
  deepest = Transform.zooming(Int.max_value(), Position<2>.origin())
  expect deepest.then(deepest) fails OutOfRange {}
  expect deepest.then(deepest.inverse()) == Transform.identity()
  expect Transform.zooming(Int.min_value(), Position<2>.origin()) fails OutOfRange {}
}

test "the lowest zoom is refused only where its opposite is needed" {
  (origin, still) = (Position<2>.origin(), Transform<2>.identity())
  widest = Transform { center: origin, zoom: Int.min_value() }
  expect widest.inverse() fails OutOfRange {}
  expect widest.unapply(origin) fails OutOfRange {}
  expect widest.then(still) fails OutOfRange {}
  expect still.then(widest) == widest

  point = Position.from_ints([1, -3])
  expect widest.apply(point) == point.scaled(Int.min_value())
}

test "a camera's JSON has its center's text and its zoom" {
  camera = Transform { center: scenes.point(["3*2^500 + 2^-2", "-7"]), zoom: -5 }
  saved = `{"center":{"axes":["3*2^500 + 2^-2","-7"]},"zoom":-5}`
  expect json.encode(camera) == saved
  expect json.decode<Transform<2>>(saved) == camera
}

test "a camera is saved and read back" (moves: Moves) {
  camera = composed(moves)
  expect json.decode<Transform<2>>(json.encode(camera)) == camera
  expect bytes.try_decode<Transform<2>>(bytes.encode(camera)) == camera
}

test "a camera in three dimensions is saved and read back, with a zoom that an F64 can't hold" {
  zoom = each(Int.min_value() + 1, (1 << 53) + 1, Int.max_value())
  camera = Transform { center: Position.from_ints([1, 0, -3]).scaled(zoom), zoom }
  expect json.decode<Transform<3>>(json.encode(camera)) == camera
  expect bytes.try_decode<Transform<3>>(bytes.encode(camera)) == camera
}

test "equal transforms are one key in a Map, and so are equal coordinates" {
  pointer = Position.from_ints([3, 5])
  at_once = Transform.zooming(70, pointer)
  in_turn = Transform.zooming(100, pointer).then(Transform.zooming(-30, pointer))
  cameras = [at_once, in_turn, Transform<2>.identity()]
  expect Map.of(cameras, camera => (camera, 0)).size == 2
  expect Map.of(cameras, camera => (camera.center.axes[0], 0)).size == 2
}
