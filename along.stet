// Rounds a place along a segment to a frame's floats. A place between the ends is a weighted mean
// of them, and only the last division rounds. So the floats depend on where the place is, and not
// on which segment led to it.
part of frame

import ./coordinate { cross_products }
import ./rounding { is_within_quotient, rounded_quotient }
import ./segment { Place }

// Returns the floats nearest to a place along a segment, or none if it's too far away for them.
fn Frame.round_place<n, F: Precision>(
  self,
  from: Position<n>,
  to: Position<n>,
  place: Place,
) -> Local<n, F>? {
  claim if result is some(local) {
    every i in 0..n { @is_close(local, from, to, place.ratio(), i) }
  }

  claim every reach: Int {
    if @is_near_along(from, to, place.ratio(), reach) {
      result is some(local) and every i in 0..n { is_fine_for(reach, local.at[i], local.error) }
    }
  }

  :split(before, after) = place else return @local(if place is :start { from } else { to })
  weight = before.plus(after)
  found = Local<n, F>.by_axis(i => {
    rounded_quotient<F>(@weighted_sum(from, to, before, after, i), weight)
  })

  proof if found is some(local) {
    prove every i in 0..n { @is_close(local, from, to, place.ratio(), i) } by {
      sum = @weighted_sum(from, to, before, after, i)
      if rounded_quotient<F>(sum, weight) is some(rounded) {
        rounding.larger_error_holds(rounded, sum.exact() * two_to(0), weight.exact(), local.error)
      }
    }
  }

  found
}

// Returns from * after + to * before, on one of the frame's axes. Divided by before + after, that's
// the place that splits the segment in that ratio.
fn Frame.weighted_sum<n, F: Precision>(
  self,
  from: Position<n>,
  to: Position<n>,
  before: Coordinate,
  after: Coordinate,
  axis: Int,
) -> Coordinate {
  spec place = Ratio { before: before.exact(), after: after.exact() }

  require 0 <= axis < n
  claim result.exact() * two_to(0) == place.mix(@camera.image(from, axis), @camera.image(to, axis))

  // The frame's center splits the segment too, so its pieces cancel in the sum of these.
  to_center = @exact_offset(from, @camera.center, axis)
  onward = @exact_offset(@camera.center, to, axis)
  (left, right) = cross_products(before, after, to_center, onward)
  left.minus(right)
}

// Returns the offset between two positions on one of the frame's axes, however far that is.
fn Frame.exact_offset<n, F: Precision>(
  self,
  from: Position<n>,
  to: Position<n>,
  axis: Int,
) -> Coordinate {
  require 0 <= axis < n
  claim result.exact() == @camera.image(to, axis) - @camera.image(from, axis)

  (start, end) = (from.axes[axis], to.axes[axis])
  offset = end.minus(start)
  proof meaning.sum_scales(end.pieces, start.pieces, offset.pieces, 0, @camera.zoom)
  offset.shifted(@camera.zoom)
}

// For claims: like `is_near`, for a place along a segment.
spec fn Frame.is_near_along<n, F: Precision>(
  self,
  from: Position<n>,
  to: Position<n>,
  place: Ratio,
  reach: Int,
) -> Bool {
  is_in_range<F>(reach) and every i in 0..n {
    distance(place.mix(@camera.image(from, i), @camera.image(to, i)), 0)
      < two_to(reach) * place.weight()
  }
}

// For claims: on one axis, some floats are within their error bound of a place along a segment.
spec fn Frame.is_close<n, F: Precision>(
  self,
  local: Local<n, F>,
  from: Position<n>,
  to: Position<n>,
  place: Ratio,
  axis: Int,
) -> Bool {
  require 0 <= axis < n

  mixed = place.mix(@camera.image(from, axis), @camera.image(to, axis))
  is_within_quotient(local.at[axis], mixed, place.weight(), local.error)
}
