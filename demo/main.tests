import system { FakeLog, FakeStdout }

// The first probe stays at 10^60 / 2^191 = 318.62 pixels, and the second is 0.001 * 2^zoom from it.
// The stroke has a slope of a third, and passes 2^(zoom - 193) pixels below the middle.
test "the first probe holds still while the second moves away, and the stroke keeps its slope" {
  var stdout = FakeStdout.new()
  code = with Console = edit stdout, Log = FakeLog.new() { main() }
  expect code == 0
  expect stdout.out.utf8_lossy().lines() == [
    "As F64s, the probes are 0 m apart.",
    "As positions, they are 0.001 m apart.",
    "At zoom 2^9, they are drawn at x = 318.62 and 319.13.",
    "At zoom 2^13, they are drawn at x = 318.62 and 326.81.",
    "At zoom 2^17, they are drawn at x = 318.62 and 449.69.",
    "The frame was recentered 26 times in 208 zooms.",
    "At zoom 2^0, the stroke runs from (-3.00, -1.00) to (897.00, 299.00).",
    "At zoom 2^30, the stroke runs from (-1000.00, -333.33) to (1000.00, 333.33).",
    "At zoom 2^125, the stroke runs from (-1000.00, -333.33) to (1000.00, 333.33).",
    "At zoom 2^200, the stroke runs from (-1000.00, -461.33) to (1000.00, 205.33).",
    "At zoom 2^204, the stroke is out of view.",
  ]
}
