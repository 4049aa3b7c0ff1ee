# Notes

## Open questions
- SPEC.md says "at any distance or depth", but a power of two has to be stored in something. Here it
  is an Int, so a zoom that goes past about 2^(2^63), in or out, is refused. Is that far enough?
- SPEC.md doesn't give the tolerance's unit. Here it is the screen's unit (pixels, say), so zooming
  in uses it up just as panning does.

## Rules that must always hold
1. Adding an offset and taking it away gives me back exactly the position that I had, at any
   distance or depth.
2. Equal positions have one stored form, however I got to them, and different ones never share it.
3. Sums, midpoints, pans and zooms lose nothing, so nearby points stay distinct.
4. A position only has the digits that it needs. A gap between its scales costs nothing.
5. A frame's floats are never further from the true position than the error bound that comes with
   them.
6. A frame asks to be recentered before its floats get coarser than my tolerance anywhere in the
   view, and once I've recentered it, it stops asking.
