// Finds the part of a segment that's in bounds. The places where it crosses their edges are
// fractions, which no coordinate can hold, so they're kept as ratios.
import ./bounds { Bounds, Side }
import ./coordinate { Coordinate, cross_products }
import ./meaning { Ratio, distance, two_to }
import ./position { Position }

// A place along a segment. `split` divides it into two parts whose lengths are in that ratio.
internal type Place = start | split(before: Coordinate, after: Coordinate) | end

internal spec fn Place.ratio(self) -> Ratio {
  match self {
    :start => Ratio { before: 0, after: 1 }
    :split(before, after) => Ratio { before: before.exact(), after: after.exact() }
    :end => Ratio { before: 1, after: 0 }
  }
}

// Whether self is no further along the segment than the other.
internal fn Place.is_at_most(self, other: Place) -> Bool {
  claim if @ratio().is_valid() and other.ratio().is_valid() {
    result == @ratio().is_at_most(other.ratio())
  }

  match (self, other) {
    (:start, _) | (_, :end) => true
    (:end, :start) => false
    (:split(before, _), :start) => before.is_zero()
    (:end, :split(_, after)) => after.is_zero()
    (:split(a, b), :split(c, d)) => {
      // A crossing's two parts both have the camera's pieces, but those cancel in their sum.
      (left, right) = cross_products(a, b, c, d)
      left.compare(right) <= 0
    }
  }
}

spec fn crossing_ratio(from: Int, to: Int, edge: Int) -> Ratio {
  Ratio { before: distance(edge, from), after: distance(to, edge) }
}

// Returns the place where a coordinate passes an edge, on its way from `from` to `to`.
internal fn crossing(from: Coordinate, to: Coordinate, edge: Coordinate) -> Place {
  claim result.ratio() == crossing_ratio(from.exact(), to.exact(), edge.exact())

  :split(edge.minus(from).abs(), to.minus(edge).abs())
}

// A part of a segment. Its two ends may be the same place.
internal data Span { enter: Place, leave: Place }

internal spec fn Span.is_valid(self) -> Bool {
  @enter.ratio().is_valid() and @leave.ratio().is_valid()
}

internal spec fn Span.has(self, place: Ratio) -> Bool {
  @enter.ratio().is_at_most(place) and place.is_at_most(@leave.ratio())
}

// Returns the part of the segment that's in bounds, if any is.
internal fn span_in<n>(bounds: Bounds<n>, from: Position<n>, to: Position<n>) -> Span? {
  claim if bounds.is_ordered() and result is some(span) {
    span.is_valid() and span.has(span.enter.ratio()) and span.has(span.leave.ratio())
  }

  claim every place: Ratio {
    if bounds.is_ordered() and place.is_valid() {
      (result is some(span) and span.has(place))
        == every i in 0..n { bounds.spans(from, to, place, i) }
    }
  }

  if bounds.hides_both(from, to) { return none }

  var span = Span { enter: :start, leave: :end }
  for i in 0..n {
    invariant not bounds.is_ordered() or span.is_valid()
    invariant every place: Ratio {
      if bounds.is_ordered() and place.is_valid() {
        span.has(place) == every done in 0..i { bounds.spans(from, to, place, done) }
      }
    }

    span.narrow(bounds, from, to, i)
  }

  if span.enter.is_at_most(span.leave) { span } else { none }
}

// An end that's beyond an edge on this axis cuts off all that's on its side of the crossing.
fn Span.narrow<n>(edit self, bounds: Bounds<n>, from: Position<n>, to: Position<n>, axis: Int) {
  spec low = bounds.low.exact(axis)
  spec high = bounds.high.exact(axis)
  spec a = from.exact(axis)
  spec b = to.exact(axis)
  spec applies = (old self).is_valid() and low <= high and max(a, b) >= low and min(a, b) <= high

  require 0 <= axis < n
  claim if applies { @is_valid() }
  claim every place: Ratio {
    if applies and place.is_valid() {
      @has(place) == ((old self).has(place) and bounds.spans(from, to, place, axis))
    }
  } by {
    if applies and place.is_valid() {
      (enter, leave) =
        (crossing_ratio(a, b, max(low, min(a, high))), crossing_ratio(a, b, max(low, min(b, high))))
      crossings_decide(a, b, low, high, place)
      if not (low <= a <= high) {
        meaning.places_are_ordered((old @enter).ratio(), enter, place)
        meaning.places_are_ordered(enter, (old @enter).ratio(), place)
      }

      // The other end is the mirror image: the earlier of two places to leave implies the later.
      if not (low <= b <= high) {
        meaning.places_are_ordered(place, (old @leave).ratio(), leave)
        meaning.places_are_ordered(place, leave, (old @leave).ratio())
      }
    }
  }

  if bounds.edge_beyond(from, axis) is some(edge) {
    enter = crossing(from.axes[axis], to.axes[axis], edge)
    if @enter.is_at_most(enter) { @enter = enter }
  }

  if bounds.edge_beyond(to, axis) is some(edge) {
    leave = crossing(from.axes[axis], to.axes[axis], edge)
    if leave.is_at_most(@leave) { @leave = leave }
  }
}

proof fn crossings_decide(a: Int, b: Int, low: Int, high: Int, place: Ratio) {
  require low <= high, max(a, b) >= low, min(a, b) <= high, place.is_valid()
  claim (low * place.weight() <= place.mix(a, b) <= high * place.weight())
    == ((low <= a <= high or crossing_ratio(a, b, max(low, min(a, high))).is_at_most(place))
      and (low <= b <= high or place.is_at_most(crossing_ratio(a, b, max(low, min(b, high))))))
}
