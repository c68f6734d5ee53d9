# Notes

## Open question
Should a step that's larger than the largest Int be worth a new version of the format? Rule 17 asks
for any size, but version 4 can't hold one. Only a stroke that has just two different times, at
least 2^63 apart, has such a step. It's packed without it, and still comes back exactly.

## Rules that must always hold
1. Every sample that I drew comes back exactly and in order, even repeated points and pauses.
2. A stroke borrows from an earlier one only when that takes fewer bits than packing it alone.
3. Undo leaves the stream as it was before the stroke, and what I draw next is packed as if the
   undone stroke had never been drawn.
4. A stroke is in the stream as soon as I lift the pen, and no later stroke changes its bytes.
5. Lifting the pen never makes me wait, however large the drawing has grown.
6. A damaged file never crashes my program, and one that's cut short keeps its whole strokes.
7. If a damaged file opens, the strokes that I then draw in it still come back exactly.
8. A drawing takes memory in proportion to its size, and replaying doesn't hold all of it at once.
9. Every drawing that I've already saved still comes back exactly, and I can go on drawing in it.
10. In version 2 or 4, a flipped bit never gives me a wrong sample, and is never passed off as an
    unfinished save.
11. Whatever my numbers are, and whatever stretches I give, right or wrong, I get back the very
    numbers that I drew.
12. A stretch that doesn't fit leaves the stream just as if I hadn't given it.
13. In version 2 or 4, a save that ends in zeros keeps every stroke that was wholly written, and
    gives nothing of the next.
14. After such a save, the bytes before the offset open, and adding the lost strokes again as I
    first did gives the file that should have been saved.
15. In version 2 or 4, a stroke that one flipped bit would mend is damaged, whatever zeros follow
    it.
16. A program that adds the package as README.md says can be released, whichever of its calls it
    uses.
17. A whole step is found whatever its size, in any of the six numbers. But see the open question.

## Other rules
- A later version may write different bytes, so long as every earlier stream still opens.
- A stroke is stored in whole bytes, so borrowing has to save at least one. A tie is packed alone.
- Only one source is tried: the nearest in shape among the last 16 strokes. Both strokes need at
  least four samples, and neither may have more than twice the other's.
- The coder starts afresh after about 32,000 samples, and no stroke borrows across that point.
- An empty stroke is kept like any other, and time may stand still or run backward.
- Undo can be repeated back to the first stroke. With no strokes, it returns none.
- A stream that's cut exactly between two strokes reads as a shorter drawing, with no error.
- In version 2 or 4, a stroke that doesn't pass is cut short if only zeros are left from its start,
  or if it would be cut short without the zeros at the file's end. But rule 15 comes first.
- An empty file, or one that's cut inside its first four bytes, is of an unknown format.
- Whole steps are found in each stroke. A step or a stretch that's in use carries on to later
  strokes that it fits, until the coder starts afresh or a better one comes.
- A stretch that fits is never reported, even if it's passed over because it wouldn't pay.
- A step or a stretch that's in use is kept for a stroke with one value that's off it, where that
  pays. A second stray value makes that number go without, for that stroke.
- An invalid stretch is refused when it's made, so adding a stroke never fails.
