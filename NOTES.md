# Notes

## Open questions
- SPEC.md gives no sizes for a sample's numbers. Positions, pressures and the two tilts are taken as
  any 32-bit integers, and times as any 64-bit integers, all in the caller's units.

## Rules that must always hold
1. Every sample that I drew comes back exactly and in order, even repeated points and pauses.
2. A stroke borrows from an earlier one only when that takes fewer bits than packing it alone.
3. Undo leaves the stream as it was before the stroke, and what I draw next is packed as if the
   undone stroke had never been drawn.
4. A stroke is in the stream as soon as I lift the pen, and no later stroke changes its bytes.
5. Lifting the pen never makes me wait, however large the drawing has grown.
6. A damaged file never crashes my program, and one that's cut short keeps its whole strokes.
