// Prints each lift of the pen that made the artist wait. test/lifts.sh builds and runs this.
//
//   lifts [layers]

import penstroke { History, Sample, Stretches }
import random
import ../../demo/artist { Artist }
import ../../demo/sketch { stepped, window_stretches, windowed }

// A tablet reports about this often.
const max_wait = 4ms

fn main() {
  if not Env.args().is_empty() {
    report("in layers of many bytes", lifts_in_layers(List.filled_by(20, wide_noise), 24_000))
    report("in layers of many strokes", lifts_in_layers([[]], 2_200_000))
    return
  }

  report("in a large drawing", lifts_while_growing())
  report("after opening", lifts_after_opening())
  report("after undos", lifts_after_undos())
  report("of scaled strokes", scaled_lifts())
}

fn report(occasion: Str, lifts: [Duration]) {
  for at, time in lifts {
    if time >= max_wait { Console.print("lift {at} {occasion}") }
  }

  Log.line("the slowest of {lifts.size} lifts {occasion} took {lifts.max() else 0s}")
}

// Undo puts off relearning until the next lift, so this times that one after runs of every length.
fn lifts_after_undos() -> List<Duration> {
  var artist = Artist.new(1), history = History.new(), lifts = List<Duration>()
  for depth in 1..=40 {
    for stroke in artist.drawing(2 * depth) { lifts.push(lift(edit history, stroke)) }
    if depth % 3 == 0 { history = History.open(history.bytes) }
    for _ in 0..depth { history.undo() }
    lifts.push(lift(edit history, artist.curve()))
  }

  // A stroke that nearly fills a section is the most that there could be to relearn.
  scribble = artist.drawing(500).join([]).first_items(30_000)
  for depth in 1..=3 {
    history = History.new()
    for stroke in [artist.curve(), copy scribble] + artist.hatching(2) { history.add(stroke) }
    for _ in 0..depth { history.undo() }
    lifts.push(lift(edit history, artist.curve()))
  }

  lifts
}

// Some are stretched, some zoom at every stroke, and some have a stray. There are undos too.
fn scaled_lifts() -> List<Duration> {
  var artist = Artist.new(1), history = History.new(), lifts = List<Duration>()
  stretches = window_stretches()
  for at, own in artist.drawing(20_000) {
    var stroke = if at / 100 % 2 == 0 {
      windowed(own)
    } else {
      stepped(own, zoom: i32(1 + at % 40))
    }

    if at % 7 == 0 { stroke[stroke.size - 1].time += 1 }
    if at % 50 == 49 {
      for _ in 0..at % 9 { history.undo() }
    }

    lifts.push(lift(edit history, stroke, stretches))
  }

  lifts
}

// Twenty-four days of drawing.
fn lifts_while_growing() -> List<Duration> {
  var artist = Artist.new(1), history = History.new(), lifts = List<Duration>()
  strokes = artist.drawing(5000)
  lifts.reserve(1_200_000)
  for at in 0..1_200_000 { lifts.push(lift(edit history, strokes[at % strokes.size])) }
  lifts
}

fn lifts_after_opening() -> List<Duration> {
  var artist = Artist.new(1), history = History.new(), lifts = List<Duration>()
  strokes = artist.drawing(5000)
  for _ in 0..3 {
    for at in 0..45_000 { history.add(strokes[at % strokes.size]) }
    var opened = History.open(history.bytes)
    for stroke in strokes { lifts.push(lift(edit opened, stroke)) }
  }

  lifts
}

// Lists that grow side by side can't both be extended where they lie.
fn lifts_in_layers(strokes: [List<Sample>], count: Size) -> List<Duration> {
  var layers = [History.new(), History.new()], lifts = List<Duration>()

  // Wasm is compiled as it's first used.
  for at in 0..3000 { layers[0].add(strokes[at % strokes.size]) }

  lifts.reserve(2 * count)
  for at in 0..2 * count {
    lifts.push(lift(edit layers[at % 2], strokes[at / 2 % strokes.size]))
  }

  lifts
}

// Two seconds that take 6 KB, so that a stream grows quickly.
fn wide_noise(seed: Int) -> List<Sample> {
  var rng = random.new(seed)
  List.filled_by(480, time => Sample {
    x: i32.wrap(rng.next()),
    y: i32.wrap(rng.next()),
    pressure: i32.wrap(rng.next()),
    time,
  })
}

fn lift(edit history: History, stroke: [Sample], stretches: Stretches = Stretches {}) -> Duration {
  start = Clock.monotonic()
  history.add_stretched(stroke, stretches)
  Clock.monotonic() - start
}
