// A view's edges in the world's units, and what lies between them. Everything here is exact.
import ./coordinate { Coordinate }
import ./meaning { Ratio }
import ./position { Position }

// The points from `low` to `high` on every axis, including those on the edges.
internal data Bounds<n> { low: Position<n>, high: Position<n> }

internal spec fn Bounds.is_ordered<n>(self) -> Bool {
  every i in 0..n { @low.exact(i) <= @high.exact(i) }
}

// For claims: on one axis, a place along a segment is in bounds.
internal spec fn Bounds.spans<n>(
  self,
  from: Position<n>,
  to: Position<n>,
  place: Ratio,
  axis: Int,
) -> Bool {
  require 0 <= axis < n

  mixed = place.mix(from.exact(axis), to.exact(axis))
  @low.exact(axis) * place.weight() <= mixed <= @high.exact(axis) * place.weight()
}

internal fn Bounds.around<n>(center: Position<n>, radius: Coordinate) -> Bounds<n> {
  claim every i in 0..n {
    result.low.exact(i) == center.exact(i) - radius.exact()
      and result.high.exact(i) == center.exact(i) + radius.exact()
  }

  Bounds {
    low: Position.by_axis(i => center.axes[i].minus(radius)),
    high: Position.by_axis(i => center.axes[i].plus(radius)),
  }
}

// Where a point is on one axis, compared with the bounds.
internal type Side = below | within | above

internal fn Bounds.side<n>(self, point: Position<n>, axis: Int) -> Side {
  require 0 <= axis < n

  if point.axes[axis].compare(@low.axes[axis]) < 0 { return :below }
  if point.axes[axis].compare(@high.axes[axis]) > 0 { :above } else { :within }
}

// Returns the edge that a point is beyond on one axis, if there is one.
internal fn Bounds.edge_beyond<n>(self, point: Position<n>, axis: Int) -> read Coordinate? {
  require 0 <= axis < n

  match @side(point, axis) {
    :below => @low.axes[axis]
    :within => none
    :above => @high.axes[axis]
  }
}

internal fn Bounds.has<n>(self, point: Position<n>) -> Bool {
  claim result == every i in 0..n { @low.exact(i) <= point.exact(i) <= @high.exact(i) }

  for i in 0..n {
    if @side(point, i) is not :within { return false }
  }

  true
}

// Whether two points are beyond the same edge, as everything between them then is.
internal fn Bounds.hides_both<n>(self, a: Position<n>, b: Position<n>) -> Bool {
  claim if @is_ordered() {
    result == any i in 0..n {
      max(a.exact(i), b.exact(i)) < @low.exact(i) or min(a.exact(i), b.exact(i)) > @high.exact(i)
    }
  }

  for i in 0..n {
    side = @side(a, i)
    if side is not :within and side == @side(b, i) { return true }
  }

  false
}

// Returns the lowest and highest corners of the part of a box that's in bounds, if any is.
internal fn Bounds.overlap<n>(self, a: Position<n>, b: Position<n>) -> Bounds<n>? {
  claim (result is none) == @hides_both(a, b)
  claim if result is some(shown) {
    every i in 0..n {
      shown.low.exact(i) == max(@low.exact(i), min(a.exact(i), b.exact(i)))
        and shown.high.exact(i) == min(@high.exact(i), max(a.exact(i), b.exact(i)))
    }
  }

  if @hides_both(a, b) { return none }
  Bounds {
    low: Position.by_axis(i => higher(@low.axes[i], lower(a.axes[i], b.axes[i]))),
    high: Position.by_axis(i => lower(@high.axes[i], higher(a.axes[i], b.axes[i]))),
  }
}

fn lower(a: Coordinate, b: Coordinate) -> read Coordinate {
  if a.compare(b) <= 0 { a } else { b }
}

fn higher(a: Coordinate, b: Coordinate) -> read Coordinate {
  if a.compare(b) >= 0 { a } else { b }
}
