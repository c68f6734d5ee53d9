# Reviews

## 2027-01-08, at 2c5e84a
**No bug was found.**

### What was tried
- 2,400 sessions in versions 1, 2 and 4, against a plain list of strokes. They mixed 420,000 strokes
  with undos, `get`, opening and copying. The strokes had numbers at the ends of their ranges, huge
  steps, near copies, random stretches, and sizes around a fresh start.
- 7,000 torn saves of those drawings, each read in all three ways and then saved again. Also flips
  in version 1, followed by undoing and drawing on, and two drawings joined into one file.
- The same drawings in different units: steady clocks, times since 1970, a mouse, and stippling.
- Strokes of a million samples, a Reader copied partway, and a drawing of 110 MB with undos, whose
  slowest lift took 2 ms.
- README.md's first two examples, from a new project after `stet add`.
- Extreme strokes with no vectors, AVX2 and AVX-512, which all wrote the same bytes. Wasm,
  JavaScript and arm64 weren't tried.

### For the owner to decide
README.md or NOTES.md names each of these gaps, and each was seen. The worst is first. Bytes are in
hex and count from 0, and "the drawing" is the three strokes in the ticket on zeros.

1. **Damage early in a file can be called a cut.** A program that then carries on from the offset
   drops every later stroke. Set byte 5 of the drawing to 52, or byte 3 to 01, and it's cut short at
   byte 4. In a drawing of 3,000 strokes, 16 random bytes from there did the same in 12 of 20,000
   tries. Is README.md's advice to keep a copy enough, or should such a file be told from a cut?
2. **In version 1, a torn save can replay as a different drawing.** Set the last 10 of the drawing's
   50 bytes to zero. There's no error, and the third stroke starts at x = 100 and time 535, for 200
   and 1,000. A drawing that's opened stays in version 1, so that goes on until it's copied.
3. **A small file can fill memory,** since `max_samples` has no limit unless it's given. A million
   samples of a resting pen take 1,005 bytes. Should there be a limit by default?
4. **Some torn saves are still called damaged,** which is the open question in NOTES.md. Add one
   sample, with x = 38, y = 20, pressure = 300 and the rest 0, and set the last of the 17 bytes from
   02 to zero. It's damaged at 4, where the ticket says cut short. That happened to 3 of 1,185 tears
   in a drawing of dots, 6 of 7,093 in an ordinary one, and 7 of 2,000 in an hour-long stroke.
5. **In a drawing that ends in a zero, damage to the last stroke is called a cut.** Set byte 8 of
   the ticket's case 6 to ff, and it's cut short at 4. The stroke is lost either way, but with no
   warning of damage.
6. **Some scaled drawings are much larger than in the tablet's own units.** Nothing is lost. These
   are 3,000 strokes from the coarse tablet.
   - With all six numbers in whole steps, two late ticks in every fiftieth stroke cost 11%, and in
     every tenth, 64%. So does a clock that slips once in such a stroke.
   - In whole steps, a drawing of nothing but one-sample dots takes 47% more, and of two-sample
     dots, 28%. These were drawn at 240 Hz.
   - In the tablet's own units, a wrong stretch from 44,704 to 45,000 for x, y and pressure costs
     9%, and 13% in the sketch. README.md says 7%, which is about the worst seen for one number.
