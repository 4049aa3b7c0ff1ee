// The rules that span several calls. This file is only here for its proofs, and users can't import
// it.
import ./meaning
import ./position { Position }

pub proof fn equal_positions_have_one_form<n>(a: Position<n>, b: Position<n>) {
  claim (a == b) == every i in 0..n { a.exact(i) == b.exact(i) }

  prove every i in 0..n {
    if a.exact(i) == b.exact(i) { a.axes[i] == b.axes[i] }
  } by {
    meaning.one_form(a.axes[i].pieces, b.axes[i].pieces)
  }
}

pub fn add_and_take_away<n>(start: Position<n>, offset: Position<n>) -> Position<n> {
  claim result == start

  back = start.plus(offset).minus(offset)
  proof equal_positions_have_one_form(back, start)
  back
}

// A midpoint is never one of its ends, however close they are.
pub fn halve_a_gap<n>(a: Position<n>, b: Position<n>) -> Position<n> {
  claim a == b or (result != a and result != b)

  proof equal_positions_have_one_form(a, b)
  a.midpoint(b)
}

// Generic code is proved for the sizes that it's used with.
pub fn in_two_and_three_dimensions(flat: Position<2>, solid: Position<3>) {
  _ = (add_and_take_away(flat, flat), halve_a_gap(flat, flat))
  _ = (add_and_take_away(solid, solid), halve_a_gap(solid, solid))
}
