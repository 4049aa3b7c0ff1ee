// Rounds a place along a segment to a frame's floats.
part of frame

import ./coordinate { cross_products }
import ./rounding { is_within_quotient, rounded_quotient }

// For claims: these are like `is_near` and `is_within`, for a place along a segment.
spec fn Frame.is_near_along<n, F: Precision>(
  self,
  from: Position<n>,
  to: Position<n>,
  place: Ratio,
  reach: Int,
) -> Bool {
  is_in_range<F>(reach) and every i in 0..n {
    distance(place.mix(@camera.image(from, i), @camera.image(to, i)), 0)
      < two_to(reach) * place.weight()
  }
}

spec fn Frame.is_close<n, F: Precision>(
  self,
  local: Local<n, F>,
  from: Position<n>,
  to: Position<n>,
  place: Ratio,
  axis: Int,
) -> Bool {
  require 0 <= axis < n

  mixed = place.mix(@camera.image(from, axis), @camera.image(to, axis))
  is_within_quotient(local.at[axis], mixed, place.weight(), local.error)
}

// The point that splits a segment is a weighted mean of its ends. Only the last division rounds, so
// the floats depend on where the point is, and not on which segment led to it.
fn Frame.local_between<n, F: Precision>(
  self,
  from: Position<n>,
  to: Position<n>,
  before: Coordinate,
  after: Coordinate,
) -> Local<n, F>? {
  spec place = Ratio { before: before.exact(), after: after.exact() }

  claim if result is some(local) {
    every i in 0..n { @is_close(local, from, to, place, i) }
  }

  claim every reach: Int {
    if @is_near_along(from, to, place, reach) {
      result is some(local) and every i in 0..n { is_fine_for(reach, local.at[i], local.error) }
    }
  }

  weight = before.plus(after)
  found = Local<n, F>.by_axis(i => rounded_quotient<F>(@mixed(from, to, before, after, i), weight))

  proof if found is some(local) {
    prove every i in 0..n { @is_close(local, from, to, place, i) } by {
      mixed = @mixed(from, to, before, after, i)
      if rounded_quotient<F>(mixed, weight) is some(rounded) {
        rounding.larger_error_holds(rounded, mixed.exact() * two_to(0), weight.exact(), local.error)
      }
    }
  }

  found
}

// Returns where that point is on one of the frame's axes, times before + after.
fn Frame.mixed<n, F: Precision>(
  self,
  from: Position<n>,
  to: Position<n>,
  before: Coordinate,
  after: Coordinate,
  axis: Int,
) -> Coordinate {
  spec place = Ratio { before: before.exact(), after: after.exact() }

  require 0 <= axis < n
  claim result.exact() * two_to(0) == place.mix(@camera.image(from, axis), @camera.image(to, axis))

  // The frame's center splits the segment too, so its pieces cancel in the sum of these.
  (to_center, onward) = (@offset(from, @camera.center, axis), @offset(@camera.center, to, axis))
  (left, right) = cross_products(before, after, to_center, onward)
  left.minus(right)
}

// Returns the exact offset between two positions on one of the frame's axes, however far that is.
fn Frame.offset<n, F: Precision>(
  self,
  from: Position<n>,
  to: Position<n>,
  axis: Int,
) -> Coordinate {
  require 0 <= axis < n
  claim result.exact() == @camera.image(to, axis) - @camera.image(from, axis)

  (start, end) = (from.axes[axis], to.axes[axis])
  offset = end.minus(start)
  proof meaning.sum_scales(end.pieces, start.pieces, offset.pieces, 0, @camera.zoom)
  offset.shifted(@camera.zoom)
}
