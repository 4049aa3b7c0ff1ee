// Tests the Layer of README.md's cache example. test/cache.sh puts this file beside that example.
import arrays
import random

fn camera_at(x: Int, y: Int, zoom: Int = 0) -> Transform<2> {
  Transform { center: Position.from_ints([x, y]), zoom }
}

fn new_layer() -> Layer { Layer.new([Position.from_ints([5100, -7050])]) }

// Draws one view, and returns its key.
fn Layer.visit(edit self, camera: Transform<2>) -> Transform<2> {
  _ = @draw(View { ..home, camera })
  @frame.camera
}

// Draws each view in turn, and checks that one that comes again has the key that it had before.
fn Layer.follow(edit self, route: [Transform<2>]) -> Map<Transform<2>, Transform<2>> {
  var keys = Map<Transform<2>, Transform<2>>()
  for camera in route {
    key = @visit(camera)
    expect keys.get_or_insert(camera, key) == key
  }

  keys
}

const there_and_back = [[100_000, 0], [5000, -7000], [100_000, 0], [20_000, 0], [5000, -7000]]

test "coming back by another route finds the same buffer" {
  var layer = new_layer(), keys = List<Transform<2>>(), sizes = List<Int>()
  for [x, y] in there_and_back {
    keys.push(layer.visit(camera_at(x, y)))
    sizes.push(layer.buffers.size)
  }

  (far, near) = (camera_at(131_072, 0), camera_at(0, 0))
  expect keys == [far, near, far, near, near]
  expect sizes == [1, 2, 2, 2, 2]
  expect layer.draw(View { ..home, camera: camera_at(5000, -7000) }) == [[F32(100), F32(-50)]]
}

test "a finer grid has more keys, and still gives a view the same one on any route" {
  var layer = Layer { ..new_layer(), frame: Frame<2, F32>.new(home, 0.01, grid: 12) }
  (far, near) = (camera_at(98_304, 0), camera_at(4096, -8192))
  expect there_and_back.map(([x, y]) => layer.visit(camera_at(x, y)))
    == [far, near, far, camera_at(20_480, 0), near]
}

test "zooming out takes a buffer for each zoom, and only one if the frame waits to ask" {
  var layer = new_layer(), waiting = new_layer().frame, waiting_keys = Set<Transform<2>>()
  for zoom in reverse -20..=0 {
    view = View { ..home, camera: camera_at(5000, -7000, zoom) }
    _ = layer.draw(view)
    if waiting.needs_recentering(view) { waiting.recenter(view) }
    waiting_keys.add(waiting.camera)
  }

  expect layer.buffers.size == 21
  expect waiting_keys.size == 1
}

test "a view has one key through 100 drags to two random places and back" {
  var rng = random.new(1), route = List<Transform<2>>(), from = [5000, -7000]
  for leg in 0..300 {
    to = if leg % 3 == 2 {
      [5000, -7000]
    } else {
      [rng.between(-200_000, 200_000), rng.between(-200_000, 200_000)]
    }

    for step in 1..=200 {
      [x, y] = arrays.map([0, 1], i => from[i] + (to[i] - from[i]) * step / 200)
      route.push(camera_at(x, y))
    }

    from = to
  }

  var layer = new_layer()
  expect layer.follow(route).get(camera_at(5000, -7000)) == camera_at(0, 0)

  // That's every grid point within the drags' range.
  expect layer.buffers.size <= 7 * 7
}

test "a view has one key while the camera wanders and zooms among a few hundred views" {
  var rng = random.new(1), route = List<Transform<2>>(), x = 0, y = 0, zoom = 0
  for _ in 0..20_000 {
    x = (x + rng.between(-1, 1)).clamp(-3, 3)
    y = (y + rng.between(-1, 1)).clamp(-3, 3)
    zoom = (zoom + rng.between(-1, 1)).clamp(-4, 4)
    route.push(camera_at(17_000 * x, 11_000 * y, zoom))
  }

  var layer = new_layer()
  expect layer.follow(route).size == 7 * 7 * 9
}
