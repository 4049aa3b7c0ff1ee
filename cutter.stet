// Cuts a shape down to the part that a view shows. Each cut first finds that part exactly, by
// segment.stet, bounds.stet or outline.stet. Only then does it round the ends or corners, by
// along.stet. The terms that its claims use are at the end of this file.
part of frame

import ./outline

// The frame has to be recentered before it can cut shapes to this view.
pub data NeedsRecentering {}

NeedsRecentering is Shown {
  fn text(self) -> Text {
    "the frame has to be recentered before it can cut shapes to this view"
  }
}

// Cuts shapes to one view, in a frame's floats. What it gives is only good for that view.
pub type Cutter<n, F: Precision> {
  pub readonly frame: read Frame<n, F>,
  pub readonly view: read View<n>,
  bounds: Bounds<n>,
}
  claim @view.has_bounds(@bounds)
  claim @frame.reach(@view.camera.zoom) is some(reach)
    and @view.is_around(@frame.camera.center, two_to(reach))

// Does the work that every cut to this view shares, which reads each of the cameras' pieces.
pub fn Frame.cutter<n, F: Precision>(self, view: View<n>) -> Cutter<n, F> fails NeedsRecentering {
  claim fails == @needs_recentering(view)
  claim if succeeds {
    identical(result.frame, self) and identical(result.view, view)
  }

  if @needs_recentering(view) { fail NeedsRecentering {} }
  Cutter { frame: self, view, bounds: view.bounds() }
}

// Returns the ends of the part of a segment that's in view, in the order that they were given, or
// none if no part is.
pub fn Cutter.cut_segment<n, F: Precision>(
  self,
  from: Position<n>,
  to: Position<n>,
) -> (Local<n, F>, Local<n, F>)? {
  claim (result is not none) == any place: Ratio { @view.shows_along(from, to, place) }
  claim if result is some((first, last)) {
    any enter: Ratio {
      any leave: Ratio {
        @stands_at(first, from, to, enter)
          and @stands_at(last, from, to, leave)
          and every place: Ratio {
            @view.shows_along(from, to, place)
              == (place.is_valid() and enter.is_at_most(place) and place.is_at_most(leave))
          }
      }
    }
  }

  proof segment_zooms(@view, @bounds, from, to)
  span = try span_in(@bounds, from, to)
  prove @view.shows_along(from, to, span.enter.ratio())
    and @view.shows_along(from, to, span.leave.ratio())
  (@round_shown_place(from, to, span.enter), @round_shown_place(from, to, span.leave))
}

// Returns the lowest and highest corners of the part of a box that's in view, or none if no part
// is.
pub fn Cutter.cut_box<n, F: Precision>(
  self,
  a: Position<n>,
  b: Position<n>,
) -> (Local<n, F>, Local<n, F>)? {
  spec radius = decoded_f64(@view.radius).exact()

  claim (result is not none) == @view.overlaps(a, b)
  claim if result is some((low, high)) {
    every i in 0..n {
      (image_a, image_b) = (@view.camera.image(a, i), @view.camera.image(b, i))
      @stands_for(low, i, max(-radius, min(image_a, image_b)), 1)
        and @stands_for(high, i, min(radius, max(image_a, image_b)), 1)
    }
  }

  proof point_zooms(@view, @bounds, a)
  proof point_zooms(@view, @bounds, b)
  shown = try @bounds.overlap(a, b)
  proof corner_zooms(@view, @bounds, shown.low, a, b)
  proof corner_zooms(@view, @bounds, shown.high, a, b)
  (@round_shown_point(shown.low), @round_shown_point(shown.high))
}

// everyscale.stet exports this. It isn't a method, since one can't be limited to two dimensions.
internal fn cut_outline<F: Precision>(
  cutter: Cutter<2, F>,
  corners: [Position<2>],
) -> List<Local<2, F>>? {
  claim if result is some(locals) {
    vertices = outline.cut(cutter.bounds, corners)
    locals.size == vertices.size
      and every i in 0..locals.size { stands_at_vertex(cutter, locals[i], vertices[i]) }
  }

  vertices = outline.cut(cutter.bounds, corners)
  if vertices.is_empty() { return none }
  vertices.map(vertex => round_shown_vertex(cutter, vertex))
}

fn round_shown_vertex<F: Precision>(cutter: Cutter<2, F>, vertex: outline.Vertex) -> Local<2, F> {
  claim if vertex.is_in(cutter.bounds) { stands_at_vertex(cutter, result, vertex) }

  match vertex {
    :on_edge(from, to, place) => {
      proof segment_zooms(cutter.view, cutter.bounds, from, to)
      cutter.round_shown_place(from, to, place)
    }

    :on_border(corner) => {
      proof point_zooms(cutter.view, cutter.bounds, corner)
      cutter.round_shown_point(corner)
    }
  }
}

fn Cutter.round_shown_point<n, F: Precision>(self, point: Position<n>) -> Local<n, F> {
  claim if @view.shows(point) {
    every i in 0..n { @stands_for(result, i, @view.camera.image(point, i), 1) }
  }

  @round_shown_place(point, point, :start)
}

// Returns the floats nearest to a place along a segment. The view has to show that place, since any
// other may have no floats, and then this panics.
fn Cutter.round_shown_place<n, F: Precision>(
  self,
  from: Position<n>,
  to: Position<n>,
  place: Place,
) -> Local<n, F> {
  claim if @view.shows_along(from, to, place.ratio()) {
    @stands_at(result, from, to, place.ratio())
  }

  proof shown_place_has_floats(self, from, to, place)
  @frame.round_place(from, to, place)
    else panic("a frame that isn't asking has floats for all of the view")
}

// For claims: on one axis, some floats stand for the screen coordinate over / under. Their error
// bound is true, and on the screen it's at most a quarter of the tolerance.
pub spec fn Cutter.stands_for<n, F: Precision>(
  self,
  local: Local<n, F>,
  axis: Int,
  over: Int,
  under: Int,
) -> Bool {
  require 0 <= axis < n

  zoomed_by = @view.camera.zoom - @frame.camera.zoom
  (at, error) = (F.decoded(local.at[axis]), decoded_f64(local.error).exact_scaled(zoomed_by))
  pixel = at.exact_scaled(zoomed_by) + @view.camera.image(@frame.camera.center, axis)
  at.is_finite
    and decoded_f64(local.error).is_finite
    and distance(pixel * under, over) <= error * under
    and 4 * error <= decoded_f64(@frame.tolerance).exact()
}

// For claims: a place along a segment is in view, and some floats stand for it.
pub spec fn Cutter.stands_at<n, F: Precision>(
  self,
  local: Local<n, F>,
  from: Position<n>,
  to: Position<n>,
  place: Ratio,
) -> Bool {
  @view.shows_along(from, to, place) and every i in 0..n {
    mixed = place.mix(@view.camera.image(from, i), @view.camera.image(to, i))
    @stands_for(local, i, mixed, place.weight())
  }
}

// For claims: the same, for a corner of a cut outline.
spec fn stands_at_vertex<F: Precision>(
  cutter: Cutter<2, F>,
  local: Local<2, F>,
  vertex: outline.Vertex,
) -> Bool {
  match vertex {
    :on_edge(from, to, place) => cutter.stands_at(local, from, to, place.ratio())
    :on_border(corner) => cutter.stands_at(local, corner, corner, Place.start.ratio())
  }
}
