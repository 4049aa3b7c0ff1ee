# Notes

## Open questions
None.

## Rules that must always hold
1. Sums, midpoints, pans and zooms lose nothing, at any distance or depth. So nearby points stay
   distinct, and adding an offset and taking it away gives me back exactly the position that I had.
2. Equal positions have one stored form, however I got to them, and different ones never share it.
3. A position only has the digits that it needs. A gap between its scales costs nothing.
4. On each axis, a frame's floats are never further from the true position than the error bound that
   comes with them.
5. A frame asks to be recentered before its floats get coarser than my tolerance on any axis,
   anywhere in the view, and once I've recentered it, it stops asking.
6. However far away its corners are, every end or corner of a cut shape is drawn within my tolerance
   of its true place. The tolerance applies to each axis separately, and not to a straight line.
7. Nothing that's in view is reported as hidden, and nothing hidden as in view.
8. A program that imports the package, and uses any of its calls, can be released.
9. Two frames of one kind of float, with the same center and zoom, give every point the same floats.
10. Any view that I can make or recenter a frame for without a grid works with a grid too.
11. An edge whose ends have few pieces costs no more than in proportion to the camera's pieces, to
    test or to cut, with or without a grid. The camera keeps every piece, and the finest one counts.

## Other rules
- A coordinate's text has one term for each piece, and pieces may be negative, so 1.5 prints as
  `2 - 2^-1`. `parse` takes terms in any order, and needs spaces around each + and -. It refuses
  decimal points, and a whole number above 2^63 - 1.
- Text and JSON are refused if an exponent is beyond 2^66 either way, whether in a term or in the sum
  as it would be written. Sums and midpoints can take a coordinate past that, and then its text and
  JSON aren't read back, and neither is a document that holds them. Its bytes are, unless it came
  from bytes that were forged at their own limit of 2^67.
- A zoom's exponent has to have an opposite, so the lowest Int is refused by `zooming`, `inverse`,
  `unapply`, a frame's `position` and the left side of `then`.
- One function can't serve frames of both kinds of float, since `Precision` isn't exported.
- A frame asks to be recentered in two cases:
  - Its floats could be more than half the tolerance apart, with the tolerance rounded down to a
    power of two. So a view's radius can be 2^22 to 2^23 tolerances with F32s, and 2^51 to 2^52 with
    F64s, less however far it has moved from the frame's center.
  - Its floats are near overflow or underflow. With F32s, that's when the view's edge is 2^126 from
    its center or half the tolerance is under 2^-126, in the frame's units or the screen's, and after
    any zoom of more than 2^126. With F64s, read 1022 for 126.
- A cutter refuses no shape, even one with coordinates that `scaled(0)` would refuse.
- A cut outline has at least three corners, and may have no area if the true one only touches the
  view. Each is a corner of the true outline, a place where an edge meets the view's border, or a
  corner of the view.
