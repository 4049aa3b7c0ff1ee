// Says whether a view shows a shape, and cuts a shape down to the part that it shows.
part of frame

import ./bounds { Bounds }
import ./outline
import ./rounding { rounded_quotient }
import ./segment { span_in }

fn View.bounds<n>(self) -> Bounds<n> { Bounds.around(@camera.center, @world_radius()) }

// The view's edge counts as inside it.
pub fn View.shows_point<n>(self, point: Position<n>) -> Bool { @bounds().has(point) }

// Whether any of the segment is in view, though its ends may not be.
pub fn View.shows_segment<n>(self, from: Position<n>, to: Position<n>) -> Bool {
  span_in(@bounds(), from, to) is not none
}

// Whether any of a solid box is in view. `a` and `b` are opposite corners, in any order.
pub fn View.shows_box<n>(self, a: Position<n>, b: Position<n>) -> Bool {
  not @bounds().hides_both(a, b)
}

// The frame has to be recentered before it can cut shapes to this view.
pub data NeedsRecentering {}

NeedsRecentering is Shown {
  fn text(self) -> Text {
    "the frame has to be recentered before it can cut shapes to this view"
  }
}

// Cuts shapes to one view, in a frame's floats. What it gives is only good for that view.
pub type Cutter<n, F: Precision> {
  pub readonly frame: read Frame<n, F>,
  pub readonly view: read View<n>,
  bounds: Bounds<n>,
}

// Does the work that every cut to this view shares, which reads each of the cameras' pieces.
pub fn Frame.cutter<n, F: Precision>(self, view: View<n>) -> Cutter<n, F> fails NeedsRecentering {
  if @needs_recentering(view) { fail NeedsRecentering {} }
  Cutter { frame: self, view, bounds: view.bounds() }
}

// Returns the ends of the part of a segment that's in view, in the order that they were given, or
// none if no part is.
pub fn Cutter.cut_segment<n, F: Precision>(
  self,
  from: Position<n>,
  to: Position<n>,
) -> (Local<n, F>, Local<n, F>)? {
  span = try span_in(@bounds, from, to)
  (
    in_view(@frame.local_along(from, to, span.enter)),
    in_view(@frame.local_along(from, to, span.leave)),
  )
}

// Returns the lowest and highest corners of the part of a box that's in view, or none if no part
// is.
pub fn Cutter.cut_box<n, F: Precision>(
  self,
  a: Position<n>,
  b: Position<n>,
) -> (Local<n, F>, Local<n, F>)? {
  shown = try @bounds.overlap(a, b)
  (in_view(@frame.local(shown.low)), in_view(@frame.local(shown.high)))
}

// everyscale.stet exports this. It isn't a method, since one can't be limited to two dimensions.
internal fn cut_outline<F: Precision>(
  cutter: Cutter<2, F>,
  corners: [Position<2>],
) -> List<Local<2, F>>? {
  vertices = outline.cut(cutter.bounds, corners)
  if vertices.is_empty() { return none }
  vertices.map(vertex => in_view(match vertex {
    :on_edge(from, to, place) => cutter.frame.local_along(from, to, place)
    :on_border(corner) => cutter.frame.local(corner)
  }))
}

fn in_view<n, F: Precision>(local: Local<n, F>?) -> Local<n, F> {
  local else panic("a frame that isn't asking has floats for all of the view")
}

// Like `local`, for a place along a segment.
internal fn Frame.local_along<n, F: Precision>(
  self,
  from: Position<n>,
  to: Position<n>,
  place: segment.Place,
) -> Local<n, F>? {
  match place {
    :start => @local(from)
    :split(before, after) => @local_between(from, to, before, after)
    :end => @local(to)
  }
}

// The point that splits a segment is a weighted mean of its ends. Only the last division rounds, so
// the floats depend on where the point is, and not on which segment led to it.
fn Frame.local_between<n, F: Precision>(
  self,
  from: Position<n>,
  to: Position<n>,
  before: Coordinate,
  after: Coordinate,
) -> Local<n, F>? {
  weight = before.plus(after)
  var local = Local<n, F> { at: [F.from_low_bits(0); n], error: 0.0 }
  for i in 0..n {
    (a, b) = (@offset_of(from, i), @offset_of(to, i))
    rounded = try rounded_quotient<F>(a.times(after).plus(b.times(before)), weight)
    local.at[i] = rounded.value
    local.error = max(local.error, rounded.error)
  }

  local
}

// Returns exactly where a position is on one of the frame's axes, however far away that is.
fn Frame.offset_of<n, F: Precision>(self, position: Position<n>, axis: Int) -> Coordinate {
  require 0 <= axis < n

  position.axes[axis].minus(@camera.center.axes[axis]).shifted(@camera.zoom)
}
