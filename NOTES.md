# Notes

## Rules that must always hold
1. Every sample that I drew comes back exactly and in order, even repeated points and pauses. That's
   so whatever my numbers are, and whatever stretches I give, right or wrong.
2. A stroke borrows from an earlier one only when that takes fewer bits than packing it alone.
3. Undo leaves the stream as it was before the stroke, and what I draw next is packed as if the
   undone stroke had never been drawn.
4. A stroke is in the stream as soon as I lift the pen, and no later stroke changes its bytes.
5. Lifting the pen never makes me wait, however large the drawing has grown.
6. A drawing takes memory in proportion to its size, and replaying doesn't hold all of it at once.
7. Every drawing that I've already saved still comes back exactly, and I can go on drawing in it,
   even if a later version of the package writes different bytes.
8. A damaged file never crashes my program. If it opens, the strokes that I then draw in it still
   come back exactly.
9. A save that's cut short, or in version 2 or 4 ends in zeros, keeps every stroke that was wholly
   written, and gives nothing of the next. The bytes before the offset open, and adding the lost
   strokes again as I first did gives the file that should have been saved.
10. In version 2 or 4, a flipped bit never gives me a wrong sample, and is never passed off as an
    unfinished save. A stroke that one flipped bit would mend is damaged, whatever zeros follow it.
11. A stretch that doesn't fit leaves the stream just as if I hadn't given it.
12. A whole step of any size up to the largest Int is found, in any of the six numbers. A larger one
    isn't used.
13. A program that adds the package as README.md says can be released, whichever of its calls it
    uses.

## Other rules
- The stroke that's tried as a source is the nearest in shape among the last 16. Both strokes need
  at least four samples, and neither may have more than twice the other's.
- No stroke borrows from one that came before the coder last started afresh.
- An empty stroke is kept like any other, and time may stand still or run backward.
- A stream that's cut exactly between two strokes reads as a shorter drawing, with no error.
- In version 2 or 4, a stroke that doesn't pass is cut short if only zeros are left from its start,
  or if it would be cut short without the zeros at the file's end. But rule 10 comes first.
- An empty file, or one that's cut inside its first four bytes, is of an unknown format.
- A step or a stretch that's in use carries on to later strokes that it fits, until the coder starts
  afresh or a better one comes.
- Like a step, a stretch that's in use is kept for a stroke with one value that's off it, where that
  pays.
- A stretch that fits is passed over if it wouldn't pay.
