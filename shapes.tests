import ./frame { View }
import ./model { exact_float }
import ./scenes { Mark, Scene, image_of, marked, plain_view, point }

fn check_point<n>(view: View<n>, marks: [Mark]) {
  (spot, radius) = (marked(view, marks), exact_float(view.radius))
  expect view.shows_point(spot)
    == image_of(view.camera, spot).all(x => x.abs().compare(radius) <= 0)
}

test "a point is shown just when big integers put it in view" (scene: Scene, marks: [Mark; 4]) {
  check_point(scene.view<1>(), marks)
  check_point(scene.view<2>(), marks)
  check_point(scene.view<4>(), marks)
}

test "a point on the view's edge is in view, and one just past it isn't" {
  view = plain_view<2>()
  expect view.shows_point(point(["1000", "0"])) and view.shows_point(point(["0", "-1000"]))
  expect not view.shows_point(point(["1000 + 2^-500", "0"]))
  expect not view.shows_point(point(["0", "-1000 - 2^-500"]))
}

fn check_box<n>(view: View<n>, first: [Mark], second: [Mark]) {
  (a, b, radius) = (marked(view, first), marked(view, second), exact_float(view.radius))
  var overlaps = true
  for i in 0..n {
    ends = [image_of(view.camera, a)[i], image_of(view.camera, b)[i]]
    if not ends.any(x => x.compare(radius) <= 0) { overlaps = false }
    if not ends.any(x => x.compare(radius.neg()) >= 0) { overlaps = false }
  }

  expect view.shows_box(a, b) == overlaps
}

test "a box is shown just when it overlaps the view" (scene: Scene, a: [Mark; 4], b: [Mark; 4]) {
  check_box(scene.view<1>(), a, b)
  check_box(scene.view<2>(), a, b)
  check_box(scene.view<4>(), a, b)
}

test "a box is solid, so one that surrounds the view is shown" {
  (a, b) = (point(["2^400", "-2^400"]), point(["-2^400", "2^400"]))
  expect plain_view<2>().shows_box(a, b)
}
