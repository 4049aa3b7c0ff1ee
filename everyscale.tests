test "each failure says what went wrong" {
  expect "{NotFinite {}}" == "a coordinate has to be a finite number"
  expect "{OutOfRange {}}" == "the scale is out of range, since its exponent doesn't fit in 64 bits"
  expect "{NeedsRecentering {}}"
    == "the frame has to be recentered before it can cut shapes to this view"

  view = View { camera: Transform<3>.identity(), radius: 4096.0 }
  _ = Frame<3, F32>.new(view, 0.0001) catch e {
    expect "{e}" == "these floats can't cover a view of radius 4096 with a tolerance of 0.0001"
    return
  }

  panic("the frame should have been refused")
}

test "the README's example" {
  star = Position.from_ints([3, -1]).scaled(500)
  step = Position.from_floats([0.25, 0.0])
  ship = star.plus(step)
  expect "{ship}" == "(3*2^500 + 2^-2, -2^500)"
  expect ship.minus(step) == star

  var view = View { camera: Transform { center: star, zoom: 4 }, radius: 1000.0 }
  frame = Frame<2, F32>.new(view, tolerance: 0.01)
  view.camera = view.camera.then(Transform.panning(Position.from_ints([10, 0])))
  view.camera = view.camera.then(Transform.zooming(3, about: Position.from_ints([0, 5])))

  placement = frame.placement(view) else panic("the view has hardly moved")
  local = frame.local(ship) else panic("the ship is in view")
  expect placement.on_screen(local.at) == [F32(112), F32(-35)]

  ahead = Position.from_ints([2, 1]).scaled(300)
  cut = frame.cutter(view).cut_segment(ship.minus(ahead), ship.plus(ahead))
  (first, last) = cut else panic("the course goes through the ship")
  expect placement.on_screen(first.at) == [F32(-1000), F32(-591)]
  expect placement.on_screen(last.at) == [F32(1000), F32(409)]
}
