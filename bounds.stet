// A view's edges in the world's units, and what lies between them. Everything here is exact.
import ./coordinate { Coordinate }
import ./position { Position }

// The points from `low` to `high` on every axis, including those on the edges.
internal data Bounds<n> { low: Position<n>, high: Position<n> }

internal fn Bounds.around<n>(center: Position<n>, radius: Coordinate) -> Bounds<n> {
  Bounds {
    low: Position.by_axis(i => center.axes[i].minus(radius)),
    high: Position.by_axis(i => center.axes[i].plus(radius)),
  }
}

// Where a point is on one axis, compared with the bounds.
internal type Side = below | within | above

internal fn Bounds.side<n>(self, point: Position<n>, axis: Int) -> Side {
  require 0 <= axis < n

  if point.axes[axis].compare(@low.axes[axis]) < 0 { return :below }
  if point.axes[axis].compare(@high.axes[axis]) > 0 { :above } else { :within }
}

// Returns the edge that a point is beyond on one axis, if there is one.
internal fn Bounds.edge_beyond<n>(self, point: Position<n>, axis: Int) -> read Coordinate? {
  require 0 <= axis < n

  match @side(point, axis) {
    :below => @low.axes[axis]
    :within => none
    :above => @high.axes[axis]
  }
}

internal fn Bounds.has<n>(self, point: Position<n>) -> Bool {
  for i in 0..n {
    if @side(point, i) is not :within { return false }
  }

  true
}

// Whether two points are beyond the same edge, as everything between them then is.
internal fn Bounds.hides_both<n>(self, a: Position<n>, b: Position<n>) -> Bool {
  for i in 0..n {
    side = @side(a, i)
    if side is not :within and side == @side(b, i) { return true }
  }

  false
}

// Returns the lowest and highest corners of the part of a box that's in bounds, if any is.
internal fn Bounds.overlap<n>(self, a: Position<n>, b: Position<n>) -> Bounds<n>? {
  if @hides_both(a, b) { return none }
  Bounds {
    low: Position.by_axis(i => higher(@low.axes[i], lower(a.axes[i], b.axes[i]))),
    high: Position.by_axis(i => lower(@high.axes[i], higher(a.axes[i], b.axes[i]))),
  }
}

fn lower(a: Coordinate, b: Coordinate) -> read Coordinate {
  if a.compare(b) <= 0 { a } else { b }
}

fn higher(a: Coordinate, b: Coordinate) -> read Coordinate {
  if a.compare(b) >= 0 { a } else { b }
}
