# penstroke
A lossless coder for tablet strokes, as a Stet package. It predicts each sample from the pen's speed
and curvature, or from a similar recent stroke when the artist is hatching, and codes the errors
according to pen speed. A sample takes about a byte and a half.

Add it to your project with `stet add PATH/TO/THIS/FOLDER local/penstroke`. **Expect to wait two or
three minutes for it, and two to four for your first release,** since each proves the package's
claims. On four fast cores, they took about 90 and 105 seconds. Later releases reuse the proofs.

```stet
import local/penstroke { History, Reader, Sample }

fn main() {
  var history = History.new()

  // Add each stroke as the pen lifts.
  history.add([
    Sample { x: 1000, y: 2000, pressure: 90, tilt_x: 30, tilt_y: -12, time: 0 },
    Sample { x: 1014, y: 2003, pressure: 260, tilt_x: 30, tilt_y: -12, time: 4 },
  ])

  history.add([Sample { x: 5, y: 5, pressure: 1, time: 900 }])
  history.undo()

  // history.bytes is the stream to save. This replays it.
  for stroke in Reader.new(history.bytes) {
    for sample in stroke { Console.print("{sample.time}: {sample.x}, {sample.y}") }
  }
}
```

| Call | What it does |
|-|-|
| `History.new()`, `History.open(bytes)` | Starts a drawing, or carries on from a saved one. |
| `history.add(stroke)` | Packs a stroke. Returns its size in bytes, its size without borrowing, and which stroke it borrowed from. |
| `history.add_stretched(stroke, stretches)` | The same, with stretches. Returns that `cost`, and the `misfits`. |
| `history.undo()` | Removes the latest stroke and returns it. To redo, add it again. |
| `history.bytes` | The stream. It's complete after every call, and only changes at its end, so you can keep a file up to date by appending and truncating. |
| `history.stroke_count()`, `history.get(index)` | Counts the strokes, or unpacks one. |
| `penstroke.decode(bytes)`, `Reader.new(bytes)` | Unpacks all the strokes, or one at a time. |

A time can be any Int, and the other fields any i32.

## Scaled numbers
**Whole steps are found for you.** If a number only moves by multiples of some step all through a
stroke, such as a millisecond clock in nanoseconds, it's packed in those steps. The values needn't
be multiples of the step, and it may change between strokes. A step can be as large as the
largest Int, and a larger one isn't used. Only a stroke with just two different times, at least 2^63
apart, has such a step, and it still comes back exactly.

**If the scale isn't whole, give a stretch.** It says that each value is
offset + round(k × to / from), for some whole k. Any number but time can have one.

```stet
// The tablet's pressure goes up to 1,023, and the system stretches that to 65,535.
pressure = Stretch.new(from: 1023, to: 65_535, offset: 0, rounding: :nearest)
added = history.add_stretched(stroke, Stretches { pressure })
for field in added.misfits { Log.line("the stretch for {field} doesn't fit") }
```

- The rounding is `:down`, toward minus infinity, or `:nearest`, with halves going up.
- `Stretch.new` fails with `InvalidStretch` unless 1 ≤ from ≤ to ≤ 16,777,216 and the offset fits in
  an i32.
- A stretch that doesn't fit every value is ignored, for that number and that stroke. You get back
  the numbers that you drew either way, and a reader needs to be told nothing.

**Steps and stretches don't always pay.** Each of these figures is from one drawing in
tests/programs/scaled.stet, and yours may cost more.
- A wrong stretch that fits just some strokes cost 13%. So correct one that's reported.
- A stretch that's right can cost more than giving none, if it changes at every stroke and the
  strokes are short. With five samples each, it took 36,952 bytes, against 17,482 without.
- A step is kept for one stray value in a stroke, but a second loses that number's step for the
  stroke. Two late times in every tenth stroke cost 12%.
- Copying an old drawing into a new one can enlarge it. A thousand rectangles grew by 9%.

A stroke of one or two samples seldom shows a step, so it relies on a longer one before it.

These sizes are against the same strokes in the tablet's own units, in version 2. That program
prints them. demo/sketch.stet has the sketch and the scalings, and the coarse tablet is the second
one in the benchmark below.

| Numbers | The sketch, 87,633 bytes | The coarse tablet, 3,005,414 bytes |
|-|-:|-:|
| The tablet's own | +0.04% | +0.00% |
| All six in whole steps | +0.20% | +0.08% |
| Three stretches, and three whole steps | +0.21% | +0.15% |
| Whole steps, with a zoom every fiftieth stroke | +0.16% | +0.22% |
| Stretches and steps, with a stray value every fiftieth stroke | at most +0.58% | at most +1.11% |

The benchmark's other two tablets take under 0.01% more in their own units.

This needs version 4, which a new drawing is in. A drawing in version 1 or 2 stays in it, so it has
no steps, and a stretch is only checked. **Copying an old drawing into a new one can also shrink
it,** as it does the sketch in whole steps, from 290,716 bytes to 87,810:

```stet
var history = History.new()
for stroke in Reader.new(old_bytes) { history.add(stroke) }
```

## Damaged streams
Reading fails with a `ReadError`. If that has an offset, the bytes before it are a whole stream,
which you can open. A byte can hold a thousand samples of a resting pen, so pass `max_samples` if
you don't trust a stream.

A drawing's version is its fourth byte, and there's no version 3. **In versions 2 and 4, each stroke
has a check,** which takes five bytes. A Reader returns every stroke before a damaged one, and
nothing of that one. It then fails at that stroke's start, and `decode` and `History.open` fail with
the same error.
- A file that's cut inside a stroke is `:truncated`, and so is a save that ends in zeros.
- One flipped bit is always `:damaged`, or `:unknown_format` in the first four bytes.
- Any other accident gets past a check about once in four billion times. Each check covers the one
  before it, so it also catches a stroke that's repeated, left out, or left over from before an
  undo. It doesn't stop anyone from forging a stream.

**A save that ends in zeros is reported as cut short.** A power cut can leave a file at its full
length, with zeros for what wasn't yet written. So a stroke whose size or check doesn't pass is
`:truncated` if only zeros are left from its start, or if the file would be cut short there once the
zeros at its end were taken off. Open the bytes before the offset, and add the lost strokes again.

The exception is a stroke that one flipped bit would mend. That may really be a flip, so it's
`:damaged`, though the bytes before it still open. It happens when the zeros wipe out just one set
bit of a stroke, which was 1 in 1,500 of the torn saves that were tried. It also happens by chance,
to a stroke of n bytes about n times in 500 million, or 1 in 400 for one that's an hour long.

**Some accidents can be mistaken for a cut,** so keep a copy of a `:truncated` file before you drop
its end. These rates are for drawings of five to seven strokes. Most are lower in a large drawing,
where a wrong size is less likely to reach past the end. One drawing in 256 ends in a zero, and
there almost any accident inside the last stroke, other than one flip, is called a cut.

| Accident | Called a cut |
|-|-|
| A flipped bit, or whole strokes that are swapped | Never |
| A run of zeros that stops before the end | 1 in 3,300 |
| A whole stroke that's repeated or left out | 1 in 1,600 |
| A run of random bytes, anywhere | 1 in 1,400 |
| Random bytes in place of a stroke | 1 in 400, and at worst 1 in 256 |
| One random byte in a stroke's size | 1 in 220, and at worst 1 in 64 |
| A run of bytes that's written twice | 1 in 150 |
| A run of bytes that's left out | 1 in 4, and nearly always if it's inside the last stroke |
| One stray byte after the last stroke | 7 in 8 |

If an accident sets the fourth byte to 1, which takes two flips, the stream is read as version 1. If
nothing else has changed, it fails at its first stroke, but a small drawing is then called cut
short.

### Version 1 is unprotected
A drawing that was saved in version 1 opens and replays, and stays in version 1 as you draw and
undo. It has no checks, so damage can give wrong samples, and a Reader may return some before it
fails. A damaged size in the middle of the file can be reported as `:truncated`, so keep the rest.
Zeros at the end aren't taken for a cut.

Damage is mostly noticed because it throws later strokes off. In drawings of five hatched lines, a
flipped bit in the first four goes unnoticed about once in 400 times, but **in the last stroke it's
about once in five.** The coder starts afresh about every 32,000 samples, and the stroke before each
fresh start is as exposed as the last. **If a crash while appending leaves the end of the last
stroke as zeros, it's misread about once in six.**

To protect such a drawing from now on, copy it into a new one as above, and save that in its place.

## Demo and benchmarks
The demo packs a sketch and replays it as a picture, with the strokes that borrowed in blue.

    stet build demo/main.stet -o tmp/demo && tmp/demo > tmp/sketch.svg
    stet build bench/main.stet -o tmp/bench && tmp/bench
    stet build bench/day.stet -o tmp/day && tmp/day

The first benchmark draws 50,000 strokes, which is over four hours with the pen down. **Its artist and
tablets are simulated.** The coder was tuned on them, and hasn't been tried on real recordings.

| Tablet | Bits a sample | Saved on strokes that borrow |
|-|-:|-:|
| 200 units/mm, 240 Hz | 12.9 | 14% |
| 40 units/mm, 133 Hz | 11.0 | 18% |
| The first, with six times the noise and times in nanoseconds | 17.5 | 9% |

On the first, second differences packed by `xz -9` take 15.6 bits.

The second benchmark times whole days on that tablet, with one to five undos after about every
fiftieth stroke. These times are from a shared Xeon server, whose speed drifts by a fifth or more.

| For four million samples | Four cores | One core |
|-|-:|-:|
| Drawing, with the undos | 0.55 s | 0.55 s |
| Opening | 0.16 s | 0.54 s |
| Replaying | 0.25 s | 0.58 s |

- Those were measured in version 2. In the tablet's own units, version 4 takes up to 6% longer to
  draw, and up to 5% longer to open or replay. With all six numbers scaled, drawing takes about
  twice as long, and replaying a third longer.
- `add` takes 9 µs on average. The slowest of ten million calls took 3 ms, as the stream grew to
  1.2 GB. A growing stream is moved to more memory a little at each lift, so it has up to twice its
  size reserved, and over three times during a move. A copy of a History has no such room, so its
  first lift can take as long as copying it did.
- Undoing up to eight strokes that you've just drawn decodes nothing. Further back, or in a
  stream that's just been opened, about one undo in sixteen takes 2.6 ms, as each `get` does.
- A Reader unpacks about a million samples ahead, and always whole strokes. So about one `next` in
  10,000 takes 40 ms, or 120 ms on one core. Those samples take 8 bytes each, or 40 in a stroke that
  has large jumps or ragged times, or that runs past a fresh start. Each stroke takes about 100 more.
  Jumps are measured in a stroke's steps and stretches. Where those keep changing, it unpacks less
  far ahead, to make room for them.
- The benchmark peaks at 37 MB, with a stream of 6.6 MB.

## What's proved
These hold for every version unless they name some, and with any steps and stretches. The claims
that make several calls are in proved.stet.

**Reading is mostly proved a stroke at a time.** The code that goes through a drawing and hands out
its strokes is proved not to crash or hang, but not to return the right ones. So **these are only
tested:**
- That a whole drawing opens, and comes back from `decode`, a Reader or `get`.
- That after a flip, a cut or zeros, you get just the earlier strokes, and then that stroke's error.
- That adding the lost strokes again gives the file that should have been saved.

**A stroke comes back exactly.** Any stroke that's packed is unpacked to the very same samples,
provided that the reader has learned the same from earlier strokes as the packer had. Both then
learn the same from this one. That includes borrowing, and stretches that are right or wrong.

**Adding a stroke changes none of the bytes before it.**

**A stroke borrows only when that makes it smaller.** One earlier stroke is tried at most, and it's
used whenever it saves a byte. The sizes that `add` reports are the true ones: the bytes that it
added, and those that it would have added without borrowing.

**Undo leaves exactly the bytes that were there before the stroke was added.**
- Add up to eight strokes, each of under 32,768 samples, and undo them. Each comes back exactly, and
  the next stroke gets the bytes and the cost that it would have had without them. That's only
  tested for a longer stroke, one from further back, or one that was in the file when you opened it.
- If a saved drawing opens, it has as many strokes as when it was saved, and each undo leaves the
  bytes that it would have left then.

**A stretch is reported just when it doesn't fit,** by the formula above, and is refused just when
it's out of range. One that doesn't fit leaves the stream and the stroke's cost as they'd be without
it. In version 1 or 2, so does every stretch. That later strokes are packed the same too is only
tested.

**In versions 2 and 4, one flipped bit is never missed or called a cut.** Flip any one bit of a
saved drawing. `decode`, `History.open` and a Reader all fail, and not as `:truncated`, whatever
`max_samples` is. Reading the stroke that has the flip fails as `:damaged` at its start.

**In versions 2 and 4, a stroke that's cut short is reported as `:truncated` at its start.**
- So is one that's followed by any number of zeros after the cut, unless it then passes its check,
  or is one flipped bit from passing.
- Nothing is called a cut unless a stroke seems to run past the end of the file, or into the zeros
  at its end. Damage can look like that too, as the table of accidents above shows.

**A new drawing is in version 4,** and adding and undoing never change a drawing's version. A check
adds exactly five bytes to a stroke.

**No stream makes its reader panic or loop forever.** That goes for `decode`, `History.open` and a
Reader, whatever the bytes are, and for adding any stroke with any stretches. `undo` and `get`
always end, and can only panic at the two checks below. `stet add` still counts seven loops that may
not terminate, since it doesn't use these claims.

**Nothing is proved about time or memory.** A small file can hold enough samples to use up your
memory, so pass `max_samples` if you don't trust it. That limit is only tested.

## What's checked at run time
When `undo` or `get` goes back to the stream, it panics if a stroke that the History holds can't be
unpacked, or if one borrows from a stroke that isn't there. Only a bug should cause either.

## What's only tested
- That a whole drawing comes back. It's tried on generated strokes, the ends of every range, a day's
  drawing, an hour-long stroke, and long sessions of drawing, undoing and opening.
- That `max_samples` limits the total, and refuses nothing that's within it.
- That no version's format changes. A plain encoder and decoder, in tests/plain.tests, pin the bytes
  and the costs. The proofs would still pass if the packer and the reader changed together.
- That accidents other than one flip are caught by a check, and how often they're called a cut.
  test/damaged_files.sh tries over 800,000 in each of versions 2 and 4, and none has given a wrong
  sample. Nor did eight million more in version 2.
- That every processor writes the same bytes, and reads what another wrote. That's tried on x86-64
  with no vectors, AVX2 and AVX-512, and on Wasm and JavaScript, as far as the machine can run them.
  **It hasn't been tried on arm64.**
- That a stroke's size alone is also what it would be if no earlier stroke had borrowed.
- That a stream that's cut short keeps its whole strokes, and that damage is reported at the same
  stroke however far ahead it's unpacked. How much damage version 1 notices is measured, as above.
- That you can undo and draw on in a damaged stream that opens.
- That no lift takes 4 ms as a stream grows to 150 MB, natively and on Wasm, or after opening or
  undos, or natively with scaled numbers. The strokes are of up to two seconds, and a longer one
  takes longer in proportion. A JavaScript build is over a hundred times slower, and doesn't meet
  that.
- That the memory of a History or a Reader stays near the figures above.
- That hatching is recognized, and that packing is small.
- That steps of every size are found, and that they and stretches are used where they pay. The
  proofs would still pass if none ever was.
- That a program that adds the package can be released. slow/release.sh tries each call alone, all
  of them together, a program with claims of its own, and a web page.
- That `stet run` can run each call natively, as JavaScript and as Wasm.

## Where things are
In codec/, record.stet and header.stet frame the strokes, and section.stet packs each one both ways
and chooses. hatching.stet finds a similar stroke, and guide.stet fits its motion to the new one.
model.stet codes a stroke's samples with block.stet, predictor.stet, errors.stet and
range_coder.stet. trail.stet keeps what undo needs, and growth.stet lets the stream grow without a
pause.

A section only sees counts. gauge.stet chooses a scale for each of a stroke's numbers, from its
steps and from what stretch.stet offers. units.stet and scale.stet turn values into counts and back,
and put the scales in the header.

To read, skimmer.stet finds the sections, and cursor.stet takes several at once through
unpacker.stet. stream.stet does that for a History, and reader.stet and tape.stet for a Reader.
torn.stet tells a save that ends in zeros from damage.

To follow the proofs, start with `Place` in range_coder.stet, and then course.stet, which says
what's coded for each step. For the checks, read codec/proofs/damage.stet. The lemmas are in
codec/proofs/, and `stet doc FILE --code` prints a file without its proofs. tests/README.md says
which test checks what.

**After changing a claim or a proof, run slow/release.sh,** which takes five to ten minutes. A
project that adds the package proves its claims again, and can fail where this folder passes. It
doesn't get proofs/found/, so no proof may need the longer search. Nor does it infer that a spec
function's number or list fits the code that it's passed to, so say that with a `require`.
