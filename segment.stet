// Finds the part of a segment that's in bounds. The places where it crosses their edges are
// fractions, which no coordinate can hold, so they're kept as ratios.
import ./bounds { Bounds, Side }
import ./coordinate { Coordinate }
import ./position { Position }

// A place along a segment. `split` divides it into two parts whose lengths are in that ratio.
internal type Place = start | split(before: Coordinate, after: Coordinate) | end

// Whether self is no further along the segment than the other.
internal fn Place.is_at_most(self, other: Place) -> Bool {
  match (self, other) {
    (:start, _) | (_, :end) => true
    (:end, :start) => false
    (:split(before, _), :start) => before.is_zero()
    (:end, :split(_, after)) => after.is_zero()
    (:split(a, b), :split(c, d)) => a.times(d).compare(c.times(b)) <= 0
  }
}

// Returns the place where a coordinate passes an edge, on its way from `from` to `to`.
internal fn crossing(from: Coordinate, to: Coordinate, edge: Coordinate) -> Place {
  :split(edge.minus(from).abs(), to.minus(edge).abs())
}

// A part of a segment. Its two ends may be the same place.
internal data Span { enter: Place, leave: Place }

// Returns the part of the segment that's in bounds, if any is. On each axis, an end that's beyond
// an edge cuts off all that's on its side of the crossing.
internal fn span_in<n>(bounds: Bounds<n>, from: Position<n>, to: Position<n>) -> Span? {
  if bounds.hides_both(from, to) { return none }

  var span = Span { enter: :start, leave: :end }
  for i in 0..n {
    if bounds.edge_beyond(from, i) is some(edge) {
      place = crossing(from.axes[i], to.axes[i], edge)
      if span.enter.is_at_most(place) { span.enter = place }
    }

    if bounds.edge_beyond(to, i) is some(edge) {
      place = crossing(from.axes[i], to.axes[i], edge)
      if place.is_at_most(span.leave) { span.leave = place }
    }
  }

  if span.enter.is_at_most(span.leave) { span } else { none }
}
