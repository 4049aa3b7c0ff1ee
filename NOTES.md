# Notes

## Open questions
None.

## Rules that must always hold
1. Adding an offset and taking it away gives me back exactly the position that I had, at any
   distance or depth.
2. Equal positions have one stored form, however I got to them, and different ones never share it.
3. Sums, midpoints, pans and zooms lose nothing, so nearby points stay distinct.
4. A position only has the digits that it needs. A gap between its scales costs nothing.
5. On each axis, a frame's floats are never further from the true position than the error bound that
   comes with them.
6. A frame asks to be recentered before its floats get coarser than my tolerance on any axis,
   anywhere in the view, and once I've recentered it, it stops asking.
7. However far away its corners are, every end or corner of a cut shape is drawn within my tolerance
   of its true place. The tolerance applies to each axis separately, and not to a straight line.
8. Nothing that's in view is reported as hidden, and nothing hidden as in view.
9. A program that imports the package, and uses any of its calls, can be released.
10. Two frames of one kind of float, with the same center and zoom, give every point the same floats.
11. Any view that I can make or recenter a frame for without a grid works with a grid too.
12. An edge whose ends have few pieces costs no more than in proportion to the camera's pieces, to
    test or to cut, with or without a grid. The camera keeps every piece, and the finest one counts.

## Other rules
- A power of two's exponent is an Int, so a zoom that goes past about 2^(2^63), in or out, is
  refused.
- A sum or a midpoint is never refused, so one that starts from text or JSON at the limit on
  exponents (below) can pass that limit. It can be saved as bytes, but its text and JSON aren't read
  back, and neither is a document that holds them. The same goes for bytes that were forged at their
  own limit.
- One function can't serve frames of both kinds of float, since `Precision` isn't exported.
- A frame asks early, once its floats could be more than half the tolerance apart, with the tolerance
  rounded down to a power of two. So a view's radius can be 2^22 to 2^23 tolerances with F32s, and
  2^51 to 2^52 with F64s, less however far it has moved from the frame's center.
- A frame also asks when its floats get near overflow or underflow. With F32s, that's when the view's
  edge is 2^126 from its center or half the tolerance is under 2^-126, in the frame's units or the
  screen's, and after any zoom of more than 2^126. With F64s, read 1022 for 126.
- `recenter` moves a frame even if it wasn't asking.
- A frame with a grid of g, from 0 to 60, takes the view's zoom 2^z, and its center is the multiple
  of 2^(g - z) nearest to the camera's on each axis. A tie goes to the higher one.
- If that point is too far from the view on any axis, the frame takes the camera's center on every
  axis. It keeps its grid, and tries it again at the next recentering.
- A recentering that's refused leaves the frame as it was.
- `local` answers for points outside the view too, with a larger error, until the floats overflow.
- A tie rounds to the even float. The error is 0 only if the floats are exact.
- A coordinate's text has one term for each piece, and pieces may be negative, so 1.5 prints as
  `2 - 2^-1`. `parse` takes terms in any order, and needs spaces around each + and -. It refuses
  decimal points, a whole number above 2^63 - 1, and an exponent beyond 2^66 either way, whether in
  a term or in the sum as it would be written. JSON has the same limit. Bytes are read up to 2^67,
  so that whatever is worked out from accepted text can be saved and loaded.
- A zoom's exponent has to have an opposite, so the lowest Int is refused by `zooming`, `inverse`,
  `unapply`, a frame's `position` and the left side of `then`.
- A view's edge counts as inside it, and a box is solid. A segment or a box is cut to nothing
  exactly when the view doesn't show it.
- A frame that needs recentering refuses to make a cutter, so even a hidden shape can't be cut. No
  cut is refused after that, even for coordinates that `scaled(0)` would refuse.
- Each end or corner of a cut shape is the floats nearest to its true place, whichever way its edge
  runs.
- A cut outline winds round each point inside the view as the true one does. It's nothing only if
  the true one has fewer than three corners, or neither meets the view nor winds round it. So one
  that only touches the view gives an outline that may have no area.
- A cut outline has at least three corners, and may repeat one. Each is a corner of the true
  outline, a place where an edge meets the view's border, or a corner of the view.
