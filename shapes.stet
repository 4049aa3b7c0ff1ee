// Says whether a view shows a shape, and cuts a shape down to the part that it shows.
part of frame

import ./bounds { Bounds }

fn View.bounds<n>(self) -> Bounds<n> { Bounds.around(@camera.center, @world_radius()) }

// The view's edge counts as inside it.
pub fn View.shows_point<n>(self, point: Position<n>) -> Bool { @bounds().has(point) }

// Whether any of a solid box is in view. `a` and `b` are opposite corners, in any order.
pub fn View.shows_box<n>(self, a: Position<n>, b: Position<n>) -> Bool {
  not @bounds().hides_both(a, b)
}
