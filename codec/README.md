# How the coder works
It predicts each sample from the pen's speed and curvature, or from a similar recent stroke when the
artist is hatching, and codes the errors according to the pen's speed.

## Where things are
record.stet and header.stet frame the strokes, and section.stet packs each one both ways and
chooses. hatching.stet finds a similar stroke, and guide.stet fits its motion to the new one.
model.stet codes a stroke's samples with block.stet, predictor.stet, errors.stet and
range_coder.stet. trail.stet keeps what undo needs, and growth.stet lets the stream grow without a
pause.

A section only sees counts. gauge.stet chooses a scale for each of a stroke's numbers, from its
divisors and from what stretch.stet offers. units.stet and scale.stet turn values into counts and
back, and put the scales in the header. A divisor is what a user knows as a whole step. Here, a step
is always the move from one sample to the next.

To read, skimmer.stet finds the sections, and cursor.stet takes several at once through
unpacker.stet. stream.stet does that for a History, and reader.stet and tape.stet for a Reader.
torn.stet tells a save that ends in zeros from damage.

## The proofs
Start with `Place` in range_coder.stet, and then course.stet, which says what's coded for each step.
For the checks, read proofs/damage.stet. The lemmas are in proofs/, and the claims that make several
calls are in ../proved.stet. `stet doc FILE --code` prints a file without its proofs.

course.stet, the spec functions, ../tests/plain.tests and the tests' other plain models look like
copies of the code on purpose. Keep them separate, or one slip would change both.

**After changing a claim or a proof, run slow/release.sh** from the package's folder, which takes
five to ten minutes. A project that adds the package proves its claims again, and can fail where
this folder passes. It doesn't get the package's proofs/found/, so no proof may need `--thorough`.
Nor does it infer that a spec function's number or list fits the code that it's passed to, so say
that with a `require`, by `is_int` or `Size.max_items()`.
