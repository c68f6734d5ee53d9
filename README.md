# penstroke
penstroke stores every movement of a tablet's pen, and loses nothing. It's a Stet package for people
who write drawing programs, and want an artist's work to be undone stroke by stroke or replayed at
any size. You give it each stroke as the pen lifts, and it gives you bytes to save. A sample, which
is one report of the pen's position, pressure, tilt and time, takes about a byte and a half.

## Drawing, undoing, saving and replaying
Add the package to your project with `stet add PATH/TO/THIS/FOLDER local/penstroke`. Expect to wait
two or three minutes for that, and two to four for your first release, since each proves the
package's claims. Later releases reuse the proofs. Then save this as src/main.stet, and `stet run`
it.

```stet
import local/penstroke { History, Reader, Sample }

fn main() {
  // Draw. Add each stroke as the pen lifts.
  var history = History.new()
  history.add([
    Sample { x: 1000, y: 2000, pressure: 90, tilt_x: 30, tilt_y: -12, time: 0 },
    Sample { x: 1014, y: 2003, pressure: 260, tilt_x: 30, tilt_y: -12, time: 4 },
  ])

  // Undo a slip of the pen.
  history.add([Sample { x: 5, y: 5, pressure: 1, time: 900 }])
  history.undo()

  // Save. These bytes are the whole drawing.
  saved = history.bytes

  // Open it again, and draw on.
  var opened = History.open(saved)
  opened.add([Sample { x: 1200, y: 2100, pressure: 300, time: 1500 }])
  Console.print("{opened.stroke_count()} strokes take {opened.bytes.size} bytes")

  // Replay.
  for stroke in Reader.new(opened.bytes) {
    for sample in stroke { Console.print("time {sample.time}: {sample.x}, {sample.y}") }
  }
}
```

It prints this:

```text
2 strokes take 43 bytes
time 0: 1000, 2000
time 4: 1014, 2003
time 1500: 1200, 2100
```

A build or a release also prints a long remark that begins "The guards that stay in simd functions".
It's about the package's own code, and you don't need to do anything about it.

**Drawing.** The units are yours. A time can be any Int, and the other numbers any i32. When the
artist is hatching, which means drawing many parallel lines, a stroke can borrow the motion of an
earlier one and so take fewer bytes. `add` returns the stroke's size, its size without borrowing,
and which stroke it borrowed from.

**Undoing.** `undo` removes the latest stroke and returns its samples, or returns none if there are
no strokes left. To redo a stroke, add it again. If you first gave it stretches, which are described
below, give them again too, or it may take many more bytes than it did.

**Saving.** `history.bytes` is complete after every call. It only changes at its end, so you can
keep a file up to date by appending and truncating. The package uses no files itself. To keep the
example's drawing in one, import `io`, call `io.save("drawing.pen", saved)` and open
`io.read("drawing.pen")`. Then `stet needs src/main.stet --fix` lets your program use that file.

**Replaying.** A Reader returns one stroke at a time. Its `offset` is the position in the bytes at
which the next stroke starts, so it begins at 4 and ends at their size. `penstroke.decode(bytes)`
returns all of the strokes at once, and `history.get(index)` returns one.

## Scaled numbers
**Whole steps are found for you.** If a number only moves by multiples of some step all through a
stroke, as a millisecond clock in nanoseconds does, it's packed in those steps. The values needn't
be multiples of the step, and it may change between strokes. A stroke of one or two samples seldom
shows a step, so it relies on a longer one before it.

A step can be as large as the largest Int, and a larger one isn't used. Only a stroke with just two
different times, at least 2^63 apart, has such a step, and it still comes back exactly.

**If the scale isn't whole, give a stretch.** It says that each value is
offset + round(k × to / from), for some whole k. Any number but time can have one.

```stet
// The tablet's pressure goes up to 1,023, and the system stretches that to 65,535.
pressure = Stretch.new(from: 1023, to: 65_535, offset: 0, rounding: :nearest)
added = history.add_stretched(stroke, Stretches { pressure })
for field in added.misfits { Log.line("the stretch for {field} doesn't fit") }
```

The rounding is `:down`, toward minus infinity, or `:nearest`, with halves going up. `Stretch.new`
fails with `InvalidStretch` unless 1 ≤ from ≤ to ≤ 16,777,216 and the offset fits in an i32. A
stretch that doesn't fit every value is ignored for that number and that stroke. You get back the
numbers that you drew either way, and a reader needs to be told nothing.

Once they were scaled, a sketch and a day's drawing took at most 0.22% more than in the tablet's own
units, or 1.11% with a stray value in every fiftieth stroke. **But steps and stretches don't always
pay.** Each of these figures is from one drawing, and yours may cost more.
- A wrong stretch that fits just some strokes cost 13%, so correct one that's reported.
- A right stretch can cost more than none, if it changes at every stroke and the strokes are short.
  With five samples each, a drawing took 36,952 bytes, against 17,482 without.
- A step is kept for one stray value in a stroke, but a second loses that number's step for the
  stroke. Two late times in every tenth stroke cost 12%.

## Damaged files
Reading fails with a `ReadError`. If that has an offset, the bytes before it are a whole drawing,
which you can open. **Pass `max_samples` if you don't trust a file,** since a byte can hold a
thousand samples of a resting pen, and a small file can use up your memory. It limits what's read,
and not what you draw next.

Except in version 1, which is described below, each stroke has a check that takes five bytes. A
Reader returns every stroke before a damaged one, and then fails at that stroke's start. `decode`
and `History.open` fail with the same error.
- A file that's cut inside a stroke is `:truncated`. So is one that ends in zeros where the rest
  should be, as it can after a power cut. Open the bytes before the offset, and add the lost strokes
  again.
- One flipped bit is always `:damaged`, or `:unknown_format` in the first four bytes.
- A stroke that ends in zeros, but that one flipped bit would mend, is `:damaged` too. That was 1 in
  1,500 of the torn saves that were tried. It also happens by chance, to a stroke of n bytes about n
  times in 500 million, or 1 in 400 for one that's an hour long.
- Any other accident gets past a check about once in four billion times. That includes a stroke
  that's repeated, left out, or left over from before an undo. A check doesn't stop a forgery.

**Some accidents can be mistaken for a cut, so keep a copy of a `:truncated` file before you drop
its end.** These rates are for drawings of five to seven strokes, and most are lower in a large one.
One drawing in 256 ends in a zero, and there almost any accident inside the last stroke, other than
one flip, is called a cut.

| Accident | Called a cut |
|-|-|
| A flipped bit, or whole strokes that are swapped | Never |
| A run of zeros that stops before the end | 1 in 3,300 |
| A whole stroke that's repeated or left out | 1 in 1,600 |
| A run of random bytes, anywhere | 1 in 1,400 |
| Random bytes in place of a stroke | 1 in 400, and at worst 1 in 256 |
| One random byte in a stroke's size | 1 in 220, and at worst 1 in 64 |
| A run of bytes that's written twice | 1 in 150 |
| A run of bytes that's left out | 1 in 4, and nearly always if it's inside the last stroke |
| One stray byte after the last stroke | 7 in 8 |

A small drawing is also called cut short if an accident sets its fourth byte to 1, which takes two
flips.

## Old drawings
A drawing's version is its fourth byte. A new one is in version 4, and there's no version 3. One in
version 1 or 2 opens and replays, and stays in its version as you draw and undo. It has no steps,
and its stretches are only checked.

**Version 1 has no checks, so damage can give wrong samples.** In drawings of five hatched lines, a
flipped bit in the first four went unnoticed about once in 400 times, but in the last stroke it was
once in five. The coder starts afresh about every 32,000 samples, and the stroke before each fresh
start is as exposed as the last. If a crash leaves the end of the last stroke as zeros, that isn't
taken for a cut, and it's misread about once in six times. A damaged size in the middle of the file
can be reported as `:truncated`, so keep the rest.

To bring an old drawing up to date, copy it into a new one, and save that in its place:

```stet
var history = History.new()
for stroke in Reader.new(old_bytes) { history.add(stroke) }
```

That shrank a drawing in whole steps from 290,716 bytes to 87,810. It can also enlarge one, as it
did a thousand rectangles by 9%.

## Size, speed and memory
**These figures come from a simulated artist and tablets.** The coder was tuned on them, and hasn't
been tried on real recordings.

| Tablet | Bits a sample | Saved on strokes that borrow |
|-|-:|-:|
| 200 units/mm, 240 Hz | 12.9 | 14% |
| 40 units/mm, 133 Hz | 11.0 | 18% |
| The first, with six times the noise and times in nanoseconds | 17.5 | 9% |

Four million samples are over four hours with the pen down. On a shared Xeon server, they take about
0.6 s to draw, 0.2 s to open and 0.3 s to replay, or 0.6 s for each on one core. With all six
numbers scaled, drawing takes about twice as long, and replaying a third longer. A JavaScript build
is over a hundred times slower.

- `add` takes 9 µs on average, and a longer stroke takes longer in proportion. The slowest of ten
  million calls took 3 ms, as the drawing grew to 1.2 GB.
- A History reserves up to twice its drawing's size, and over three times while it moves to more
  memory. A copy of a History has no such room, so its first `add` can take as long as copying did.
- Undoing up to eight strokes that you've just drawn unpacks nothing. Further back, or just after
  opening, about one undo in sixteen takes 2.6 ms, as each `get` does.
- A Reader unpacks about a million samples ahead, and always whole strokes. So about one `next` in
  10,000 takes 40 ms, or 120 ms on one core. Those samples take 8 bytes each, or 40 in a stroke that
  has large jumps or ragged times, or that runs past a fresh start. Each stroke takes about 100 more.

The first of these commands replays a sketch as a picture, with the strokes that borrowed in blue.
The others measure sizes and times.

    stet build demo/main.stet -o tmp/demo && tmp/demo > tmp/sketch.svg
    stet build bench/main.stet -o tmp/bench && tmp/bench
    stet build bench/day.stet -o tmp/day && tmp/day

## What's proved
These hold for every version unless they name some, and with any steps and stretches.

**One stroke comes back exactly,** provided that the reader has learned the same from earlier
strokes as the packer had. Both then learn the same from this one.

**Adding a stroke changes none of the bytes before it.**

**A stroke borrows only when that makes it smaller.** One earlier stroke is tried at most, and it's
used whenever it saves a byte. The two sizes that `add` reports are the true ones.

**Undo leaves exactly the bytes that were there before the stroke was added.** If you add up to
eight strokes, each of under 32,768 samples, and undo them, each comes back exactly. The next stroke
then gets the bytes and the cost that it would have had without them. If a saved drawing opens, it
has as many strokes as when it was saved, and each undo leaves the bytes that it would have left
then.

**A stretch is reported just when it doesn't fit,** and is refused just when it's out of range. One
that doesn't fit leaves the bytes and that stroke's cost as they'd be without it. In version 1 or 2,
so does every stretch.

**In versions 2 and 4, one flipped bit is never missed or called a cut.** `decode`, `History.open`
and a Reader all fail, and not as `:truncated`, whatever `max_samples` is. Reading the stroke that
has the flip fails as `:damaged` at its start.

**In versions 2 and 4, reading a stroke that's cut short fails as `:truncated` at its start.** So
does reading one that has zeros after the cut, unless it then passes its check, or is one flipped
bit from passing. Nothing is called a cut unless a stroke seems to run past the end of the file, or
into the zeros at its end.

**A new drawing is in version 4,** and adding and undoing never change a drawing's version. A check
adds exactly five bytes to a stroke.

**No file makes `decode`, `History.open` or a Reader panic or loop forever,** and no stroke does
that to `add` or `add_stretched`. `stet add` still counts seven loops that may not terminate, since
it doesn't use these claims. `undo` and `get` always end, but they make two checks as they run. They
panic if a stroke that the History holds can't be unpacked, or borrows from one that isn't there,
and only a bug should cause either.

## What's only tested
The code that goes through a drawing and hands out its strokes is proved not to crash or hang, but
not to return the right ones. Nothing is proved about time or memory. So these are only tested:
- A whole drawing opens, and comes back from `decode`, a Reader or `get`.
- After a flip, a cut or zeros, you get just the earlier strokes, and then that stroke's error.
  Adding the lost strokes again gives the file that should have been saved.
- Other accidents are caught by a check. Over 800,000 are tried in each of versions 2 and 4, and
  none has given a wrong sample. The rates above are measured.
- You can undo and draw on in a damaged file that opens.
- Undo returns the stroke and leaves no trace when that's a longer one, one from further back, or
  one that was in the file when you opened it.
- A stretch that doesn't fit changes nothing for later strokes.
- `max_samples` limits the total, and refuses nothing that's within it.
- Hatching is recognized, steps are found, steps and stretches are used where they pay, and the
  result is small. A stroke's size alone is also what it would be if no earlier one had borrowed.
- No version's format changes, and every processor writes the same bytes. That's tried on x86-64
  with no vectors, AVX2 and AVX-512, and on Wasm and JavaScript, as far as the machine can run them.
  **It hasn't been tried on arm64.**
- No stroke of up to two seconds takes 4 ms to add as a drawing grows to 150 MB, natively or on
  Wasm, or natively after opening or undos, or with scaled numbers. Memory stays near the figures
  above.
- A program that adds the package can be released, and `stet run` can run each call natively, as
  JavaScript and as Wasm.

## Working on the package
codec/README.md says how the coder works and where each part is. tests/README.md says which test
checks what, and NOTES.md has the rules that a change has to keep.
