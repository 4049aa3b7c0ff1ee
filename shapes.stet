// Says whether a view shows a shape, and cuts a shape down to the part that it shows.
part of frame

import ./bounds { Bounds }
import ./segment { span_in }

fn View.bounds<n>(self) -> Bounds<n> { Bounds.around(@camera.center, @world_radius()) }

// The view's edge counts as inside it.
pub fn View.shows_point<n>(self, point: Position<n>) -> Bool { @bounds().has(point) }

// Whether any of the segment is in view, though its ends may not be.
pub fn View.shows_segment<n>(self, from: Position<n>, to: Position<n>) -> Bool {
  span_in(@bounds(), from, to) is not none
}

// Whether any of a solid box is in view. `a` and `b` are opposite corners, in any order.
pub fn View.shows_box<n>(self, a: Position<n>, b: Position<n>) -> Bool {
  not @bounds().hides_both(a, b)
}

// The frame has to be recentered before it can cut shapes to this view.
pub data NeedsRecentering {}

NeedsRecentering is Shown {
  fn text(self) -> Text {
    "the frame has to be recentered before it can cut shapes to this view"
  }
}

// Returns the lowest and highest corners of the part of a box that's in view, or none if no part
// is. They're only good for this view.
pub fn Frame.cut_box<n, F: Precision>(
  self,
  view: View<n>,
  a: Position<n>,
  b: Position<n>,
) -> (Local<n, F>, Local<n, F>)? fails NeedsRecentering {
  if @needs_recentering(view) { fail NeedsRecentering {} }
  shown = try view.bounds().overlap(a, b)
  (in_view(@local(shown.low)), in_view(@local(shown.high)))
}

fn in_view<n, F: Precision>(local: Local<n, F>?) -> Local<n, F> {
  local else panic("a frame that isn't asking has floats for all of the view")
}
