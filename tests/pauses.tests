// Repeated samples, pauses and times that run backward.

import penstroke { Sample, decode }
import ../demo/artist { Artist }
import ./helpers { history_of }

// Checks that the strokes come back, and returns their cost in bits.
fn cost(strokes: [List<Sample>]) -> Int {
  history = history_of(strokes)
  expect decode(history.bytes) == strokes
  8 * history.bytes.size
}

fn curve() -> List<Sample> {
  var artist = Artist.new(5)
  artist.curve()
}

fn stuttering(stroke: [Sample]) -> List<Sample> {
  var samples = List<Sample>()
  for at, sample in stroke {
    samples.grow_by(if at % 10 == 9 { 2 } else { 1 }, sample)
  }

  samples
}

test "a sample that's reported twice costs under a byte" {
  stroke = curve()
  expect cost([stuttering(stroke)]) - cost([stroke]) < 8 * (stroke.size / 10)
}

test "a resting pen costs under half a bit a sample" {
  stroke = curve()
  last = stroke[stroke.size - 1]
  rest = List.filled_by(400, at => Sample { ..last, time: last.time + 4 * (at + 1) })
  expect cost([stroke + rest]) - cost([stroke]) < 200
}

test "a pause of a minute doesn't make the samples after it dearer" {
  var paused = curve()
  for at in 50..paused.size { paused[at].time += 60_000 }
  expect cost([paused]) - cost([curve()]) <= 56
}

test "repeats and pauses may come anywhere, and time may run backward" (steps: List<(Bool, Int)>) {
  var stroke = List<Sample>(), latest = Sample { x: 0, y: 0, pressure: 0, time: 0 }
  for (moves, wait) in steps {
    if moves { latest.x += 3 }
    latest.time +%= wait
    stroke.push(latest)
  }

  _ = cost([stroke, stroke])
}
