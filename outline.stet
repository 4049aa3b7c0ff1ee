// Cuts a filled outline to a view's bounds, exactly.
//
// Pushing each outside point of an outline straight to the nearest point of the border never takes
// it across a point inside, so the outline still winds round those as it did. The parts that were
// pushed run along the border, and all that matters about them is the corners where they turn.
import ./bounds { Bounds, Side }
import ./position { Position }
import ./segment { Place, crossing, span_in }

// A corner of a cut outline.
internal type Vertex =
  | on_edge(from: read Position<2>, to: read Position<2>, place: Place)
  | on_border(Position<2>)

internal spec fn Vertex.is_in(self, bounds: Bounds<2>) -> Bool {
  match self {
    :on_edge(from, to, place) => {
      place.ratio().is_valid() and every i in 0..2 { bounds.spans(from, to, place.ratio(), i) }
    }

    :on_border(corner) => {
      every i in 0..2 {
        bounds.low.exact(i) <= corner.exact(i) <= bounds.high.exact(i)
      }
    }
  }
}

// Returns no vertices if the outline has fewer than three corners, or neither meets the bounds nor
// winds round them.
internal fn cut(bounds: Bounds<2>, corners: [Position<2>]) -> List<Vertex> {
  claim if bounds.is_ordered() {
    every vertex in result { vertex.is_in(bounds) }
  }

  var vertices = List<Vertex>(), detour = Detour {}
  if corners.size < 3 { return vertices }

  // Each edge adds its end, and the closing edge goes first, so the corners keep their order.
  for i, to in corners {
    from = corners[if i == 0 { corners.size - 1 } else { i - 1 }]
    if span_in(bounds, from, to) is some(span) {
      detour.finish(bounds, edit vertices)
      if span.enter is not :start { vertices.push(:on_edge(from, to, span.enter)) }
      vertices.push(:on_edge(from, to, span.leave))
    } else if not bounds.hides_both(from, to) {
      detour.turn_at(turn_passed(bounds, from, to))
    }

    if turn_beyond(bounds, to, to) is some(turn) { detour.turn_at(turn) }
  }

  if vertices.is_empty() { detour.close() }
  detour.finish(bounds, edit vertices)
  vertices
}

// A corner of the bounds.
data Turn { is_right: Bool, is_top: Bool }

// Returns the corner between the edge that one point is beyond in x, and the edge that another is
// beyond in y.
fn turn_beyond(bounds: Bounds<2>, in_x: Position<2>, in_y: Position<2>) -> Turn? {
  match (bounds.side(in_x, 0), bounds.side(in_y, 1)) {
    (:within, _) | (_, :within) => none
    (x, y) => Turn { is_right: x is :above, is_top: y is :above }
  }
}

// A segment that misses the bounds, though no one edge hides it, goes past just one corner. It's
// already beyond `to`'s edge on one axis while it's still beyond `from`'s on the other.
fn turn_passed(bounds: Bounds<2>, from: Position<2>, to: Position<2>) -> Turn {
  is_still_out_in_x = bounds.edge_beyond(from, 0) is some(x)
    and bounds.edge_beyond(to, 1) is some(y)
    and crossing(from.axes[1], to.axes[1], y).is_at_most(crossing(from.axes[0], to.axes[0], x))

  turn = if is_still_out_in_x {
    turn_beyond(bounds, from, to)
  } else {
    turn_beyond(bounds, to, from)
  }

  turn else panic("the segment goes past a corner")
}

// The way along the border since the outline last met the bounds. It never doubles back, so an
// outline that wanders about outside doesn't make it long.
type Detour { turns: List<Turn> = [] }

fn Detour.turn_at(edit self, turn: Turn) {
  if @turns.last() == turn { return }
  if @turns.get(@turns.size - 2) == turn { _ = @turns.pop() } else { @turns.push(turn) }
}

// Joins the end to the start. That leaves whole laps, and nothing if there were none.
fn Detour.close(edit self) {
  first = @turns.first() else return
  @turn_at(first)
  _ = @turns.pop()
}

fn Detour.finish(edit self, bounds: Bounds<2>, edit vertices: List<Vertex>) {
  claim if bounds.is_ordered() and every vertex in old vertices { vertex.is_in(bounds) } {
    every vertex in vertices { vertex.is_in(bounds) }
  }

  for turn in @turns {
    x = if turn.is_right { bounds.high.axes[0] } else { bounds.low.axes[0] }
    y = if turn.is_top { bounds.high.axes[1] } else { bounds.low.axes[1] }
    vertices.push(:on_border(Position { axes: [x, y] }))
  }

  @turns.clear()
}
