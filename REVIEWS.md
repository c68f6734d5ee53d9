# Reviews

## 2027-01-08, at 2c5e84a
**No bug was found.**

### What was tried
- 2,400 sessions in versions 1, 2 and 4, against a plain list of strokes. They mixed 420,000 strokes
  with undos, `get`, opening and copying. The strokes had numbers at the ends of their ranges, huge
  steps, near copies, random stretches, and sizes around a fresh start.
- 7,000 torn saves of those drawings, each read in all three ways and then saved again. Also flips
  in version 1, followed by undoing and drawing on, and two drawings joined into one file.
- The same drawings in different units: steady clocks, times since 1970, a mouse, and stippling.
- Strokes of a million samples, a Reader copied partway, and a drawing of 110 MB with undos, whose
  slowest lift took 2 ms.
- README.md's first two examples, from a new project after `stet add`.
- Extreme strokes with no vectors, AVX2 and AVX-512, which all wrote the same bytes. Wasm,
  JavaScript and arm64 weren't tried.

### For the owner to decide
README.md or NOTES.md names each of these gaps, and each was seen. The worst is first. Bytes are in
hex and count from 0, and "the drawing" is the three strokes in the ticket on zeros.

1. **Damage early in a file can be called a cut.** A program that then carries on from the offset
   drops every later stroke. Set byte 5 of the drawing to 52, or byte 3 to 01, and it's cut short at
   byte 4. In a drawing of 3,000 strokes, 16 random bytes from there did the same in 12 of 20,000
   tries. Is README.md's advice to keep a copy enough, or should such a file be told from a cut?
2. **In version 1, a torn save can replay as a different drawing.** Set the last 10 of the drawing's
   50 bytes to zero. There's no error, and the third stroke starts at x = 100 and time 535, for 200
   and 1,000. A drawing that's opened stays in version 1, so that goes on until it's copied.
3. **A small file can fill memory,** since `max_samples` has no limit unless it's given. A million
   samples of a resting pen take 1,005 bytes. Should there be a limit by default?
4. **Some torn saves are still called damaged,** which is the open question in NOTES.md. Add one
   sample, with x = 38, y = 20, pressure = 300 and the rest 0, and set the last of the 17 bytes from
   02 to zero. It's damaged at 4, where the ticket says cut short. That happened to 3 of 1,185 tears
   in a drawing of dots, 6 of 7,093 in an ordinary one, and 7 of 2,000 in an hour-long stroke.
5. **In a drawing that ends in a zero, damage to the last stroke is called a cut.** Set byte 8 of
   the ticket's case 6 to ff, and it's cut short at 4. The stroke is lost either way, but with no
   warning of damage.
6. **Some scaled drawings are much larger than in the tablet's own units.** Nothing is lost. These
   are 3,000 strokes from the coarse tablet.
   - With all six numbers in whole steps, two late ticks in every fiftieth stroke cost 11%, and in
     every tenth, 64%. So does a clock that slips once in such a stroke.
   - In whole steps, a drawing of nothing but one-sample dots takes 47% more, and of two-sample
     dots, 28%. These were drawn at 240 Hz.
   - In the tablet's own units, a wrong stretch from 44,704 to 45,000 for x, y and pressure costs
     9%, and 13% in the sketch. README.md says 7%, which is about the worst seen for one number.

## 2027-01-08, at b7e7b43
**Two bugs were found.** The first stops a user from shipping. Neither loses a sample.

### Bugs
**1. A project that adds the package can't be released.**
- Input: run `stet new . tool` in an empty folder, and delete the sample files in src/ and test/.
  Save README.md's first example as src/main.stet. Run
  `stet add PATH/TO/THIS/FOLDER local/penstroke`, and then `stet release`.
- Right answer: a release. SPEC.md asks for "a package that other programs import", and these are
  README.md's own command and example.
- What happened: after about four minutes, "The release wasn't built", and "7 claims aren't proved".
  All seven are the package's. In its codec/, they're at block.stet:77, errors.stet:199 and 396,
  reader.stet:93, proofs/record.stet:13 and 21, and proofs/damage.stet:108.
- `stet prove` in that project fails too, and so does `stet release --fresh`, which uses no cache.
  A web page that adds, undoes and opens fails with seven as well. A program that only calls
  `History.new` and `add` fails with three.
- These all pass, so they don't show the bug: `stet add`, `stet build` and `stet prove deps` in that
  project, `stet release` of the package, and a release of the same example from inside this folder.

**2. A few whole steps aren't found.** This only costs size. The input was built for the purpose,
and a real clock is unlikely to give it.
- Input: add one stroke to a new drawing, with samples i = 0 to 199, where x = i,
  time = 858,993,459 × (5i + (i² mod 7)), and the rest are 0.
- Right answer: about 94 bytes, which is what it takes with 858,993,457 or 1,000,000,000 as the
  step. README.md says that a number that only moves by multiples of a step is packed in those
  steps, and NOTES.md says that they may be of any size.
- What happened: it took 845 bytes, just as in version 2, which has no steps. A step of
  4,294,967,297 was missed too, in a simulated drawing that then took 43 bits a sample, for 17.

### What else was tried
None of these gave a wrong sample, a wrong error or a panic.
- Four million forged strokes in versions 1, 2 and 4, with their checks made good. 228,000 of them
  opened, and those drawings were drawn on, undone to the start, and read by `get`.
- `max_samples` at, just under and just over a stroke's end, in a drawing of 33,000 strokes, with
  and without a flip or a cut nearby.
- Sixteen copies of one History, undone, redrawn and read on several threads. Also a drawing added
  to a copy of itself, and a stream's bytes as the samples of a stroke.
- Wasm and JavaScript, through `stet run`. On 9,000 extreme strokes, they wrote the same bytes as
  the native build. arm64 still hasn't been tried.
- The time of a lift, for ruled lines, repeating patterns, noise, and clocks that wrap or glitch. No
  stroke of 480 samples took 4 ms. Undoing all 50,000 strokes of an opened drawing took 10 s.
- Sizes in version 4 against version 2, for 167 kinds of clock and line, and with stretches that
  pan and zoom. The demo and the benchmarks gave README.md's bits a sample.

### For the owner to decide
The six gaps in the last review still stand. These are new.

1. **`stet run --wasm` can't build README.md's first example,** even inside this folder. It says
   "Run%where… it has no code. This is a bug in Stet", so that's one to report. With `--release` it
   ran another program that uses the package, and `stet build` and `stet test` work for Wasm.
2. **A stretch that's right can cost more than giving none,** if it changes at every short stroke.
   With a new zoom at each five-sample stroke, a drawing took 126% more than in the tablet's own
   units, and 33% more without the stretches. With a zoom every fiftieth stroke, it was 3% and 29%.
3. **Copying an old drawing into a new one can also enlarge it.** A thousand rectangles of five
   samples each took 15,548 bytes in version 2, and 17,204 in version 4. Hand-drawn strokes in the
   tablet's own units never grew by more than 2%.
