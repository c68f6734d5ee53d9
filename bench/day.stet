// Times whole days of drawing. Each is added a stroke at a time with some undos, opened again from
// its bytes, and replayed. Strokes are made as they're needed, so the memory is mostly the
// package's.
//
//   day [DAYS [STROKES]]

import penstroke { History, Reader, Sample }
import random
import ../demo/artist { Artist }

type Times { drawing: Duration = 0s, opening: Duration = 0s, replaying: Duration = 0s }

fn main() {
  counts = Env.args().map(arg => Size.of(arg.to_int() else -1) else panic("{arg} isn't a count"))
  days = counts.get(0) else 10
  var times = Times {}
  for seed in 0..days { run_day(seed, counts.get(1) else 50_000, edit times) }

  Log.line("draw {times.drawing}, open {times.opening}, replay {times.replaying}")
  Log.line("{times.drawing + times.opening + times.replaying} in all, without the artist's time")
}

fn run_day(seed: Int, stroke_count: Size, edit times: Times) {
  history = reopen(draw(seed, stroke_count, edit times), edit times)

  start = Clock.monotonic()
  var samples = 0, checksum = 0
  for stroke in Reader.new(history.bytes) {
    samples += stroke.size
    for sample in stroke { checksum = checksum *% 3 +% sum_of(sample) }
  }

  times.replaying += Clock.monotonic() - start
  Console.print("{samples} samples in {history.bytes.size} bytes, with the checksum {checksum}")
}

// Returns the drawing's bytes.
fn draw(seed: Int, stroke_count: Size, edit times: Times) -> List<u8> {
  var artist = Artist.new(seed), rng = random.new(seed), history = History.new()
  while history.stroke_count() < stroke_count {
    var strokes = artist.passage()
    for edit stroke in strokes { stroke = artist.falter(stroke) }

    start = Clock.monotonic()
    for stroke in strokes.first_items(stroke_count - history.stroke_count()) {
      history.add(stroke)
      if rng.chance(0.02) {
        for _ in 0..=rng.below(5) { history.undo() }
      }
    }

    times.drawing += Clock.monotonic() - start
  }

  history.bytes
}

fn reopen(take saved: List<u8>, edit times: Times) -> History {
  start = Clock.monotonic()
  history = History.open(saved)
  times.opening += Clock.monotonic() - start
  history
}

fn sum_of(sample: Sample) -> Int {
  sample.time +% (Int(sample.x) + sample.y + sample.pressure + sample.tilt_x + sample.tilt_y)
}
