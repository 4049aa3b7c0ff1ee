test "each failure says what went wrong" {
  expect "{NotFinite {}}" == "a coordinate has to be a finite number"
  expect "{OutOfRange {}}" == "the scale is out of range, since its exponent doesn't fit in 64 bits"
  expect "{NeedsRecentering {}}"
    == "the frame has to be recentered before it can cut shapes to this view"

  view = View { camera: Transform<3>.identity(), radius: 4096.0 }
  _ = Frame<3, F32>.new(view, 0.0001) catch e {
    expect "{e}" == "these floats can't cover a view of radius 4096 with a tolerance of 0.0001"
    return
  }

  panic("the frame should have been refused")
}
