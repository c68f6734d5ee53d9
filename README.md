# penstroke
A lossless coder for tablet strokes, as a Stet package. It predicts each sample from the pen's speed
and curvature, or from a similar recent stroke when the artist is hatching, and codes the errors
according to pen speed. A sample takes about a byte and a half.

Add it to your project with `stet add PATH/TO/THIS/FOLDER local/penstroke`.

```stet
import local/penstroke { History, Reader, Sample }

fn main() {
  var history = History.new()

  // Add each stroke as the pen lifts.
  history.add([
    Sample { x: 1000, y: 2000, pressure: 90, tilt_x: 30, tilt_y: -12, time: 0 },
    Sample { x: 1014, y: 2003, pressure: 260, tilt_x: 30, tilt_y: -12, time: 4 },
  ])

  history.add([Sample { x: 5, y: 5, pressure: 1, time: 900 }])
  history.undo()

  // history.bytes is the stream to save. This replays it.
  for stroke in Reader.new(history.bytes) {
    for sample in stroke { Console.print("{sample.time}: {sample.x}, {sample.y}") }
  }
}
```

| Call | What it does |
|-|-|
| `History.new()`, `History.open(bytes)` | Starts a drawing, or carries on from a saved one. |
| `history.add(stroke)` | Packs a stroke. Returns its size in bytes, its size without borrowing, and which stroke it borrowed from. |
| `history.undo()` | Removes the latest stroke and returns it. To redo, add it again. |
| `history.bytes` | The stream. It's complete after every call, and only changes at its end, so you can keep a file up to date by appending and truncating. |
| `history.stroke_count()`, `history.get(index)` | Counts the strokes, or unpacks one. |
| `penstroke.decode(bytes)`, `Reader.new(bytes)` | Unpacks all the strokes, or one at a time. |

A time can be any Int, and the other fields any i32. Pass the tablet's own units, since numbers that
have been scaled up take more bits.

**Damaged streams.** Reading fails with a `ReadError`. After `:truncated(offset)`, the bytes before
that offset are a whole stream, which you can open. A byte can hold a thousand samples of a resting
pen, so pass `max_samples` if you don't trust a stream.

**There's no checksum,** so damage can give wrong samples, and a Reader may return some before it
fails. Damage is mostly noticed because it throws later strokes off. In drawings of five hatched
lines, a flipped bit in the first four goes unnoticed about once in 400 times, but **in the last
stroke it's about once in five.** The coder starts afresh about every 32,000 samples, and the stroke
before each fresh start is as exposed as the last. If that matters, save a checksum beside the bytes.

## Demo and benchmarks
The demo packs a sketch and replays it as a picture, with the strokes that borrowed in blue.

    stet build demo/main.stet -o tmp/demo && tmp/demo > tmp/sketch.svg
    stet build bench/main.stet -o tmp/bench && tmp/bench
    stet build bench/day.stet -o tmp/day && tmp/day

The first benchmark draws 50,000 strokes, which is over four hours with the pen down. **Its artist and
tablets are simulated.** The coder was tuned on them, and hasn't been tried on real recordings.

| Tablet | Bits a sample | Saved on strokes that borrow |
|-|-:|-:|
| 200 units/mm, 240 Hz | 12.4 | 15% |
| 40 units/mm, 133 Hz | 10.1 | 20% |
| The first, with six times the noise and times in nanoseconds | 17.0 | 10% |

On the first, second differences packed by `xz -9` take 15.6 bits.

The second benchmark times whole days on that tablet, with one to five undos after about every
fiftieth stroke. These times are from a shared Xeon server, whose speed drifts by a fifth or more.

| For four million samples | Four cores | One core |
|-|-:|-:|
| Drawing, with the undos | 0.55 s | 0.55 s |
| Opening | 0.16 s | 0.54 s |
| Replaying | 0.25 s | 0.58 s |

- `add` takes 9 µs on average. The slowest call took 2.5 ms, in a stream of 6 MB.
- Undoing up to eight strokes that you've just drawn decodes nothing. Further back, or in a
  stream that's just been opened, about one undo in sixteen takes 2.6 ms, as each `get` does.
- A Reader unpacks up to a million samples ahead, which take 8 bytes each, or 32 in a stroke with
  large jumps or ragged times. So about one `next` in 10,000 takes 40 ms, or 120 ms on one core.
- The benchmark peaks at 26 MB, with a stream of 6.4 MB.

## What's proved
These hold for every call that returns.
- A stroke borrows only if that adds fewer bytes to the stream than its size alone, as `add` reports
  it. That this size is right is only tested.
- Adding a stroke changes none of the bytes before it.
- Undo leaves exactly the bytes that were there before the stroke was added.

## What's only tested
- That every sample comes back exactly. It's tried on generated strokes, the ends of every range, a
  day's drawing and an hour-long stroke. A plain encoder and decoder, in tests/plain.tests, pin the
  bytes and the costs.
- That strokes drawn after an undo or `open` are packed just as they would have been without it, and
  that undo finds the strokes of an opened stream.
- That a stroke's size alone is what it would be if no stroke ever borrowed.
- That unpacking ahead and on several cores reports damage at the same stroke as reading in order.
- That hatching is recognized, and that packing is small and quick.
- That no stroke or damaged stream causes a panic. Some indexes and sums are checked at run time.

## Where things are
In codec/, record.stet and header.stet frame the strokes, and section.stet packs each one both ways
and chooses. hatching.stet finds a similar stroke, and guide.stet fits its motion to the new one.
model.stet codes a stroke's samples with block.stet, predictor.stet, errors.stet and
range_coder.stet. trail.stet keeps what undo needs.

To read, skimmer.stet finds the sections, and cursor.stet takes several at once through
unpacker.stet. stream.stet does that for a History, and reader.stet and tape.stet for a Reader.
