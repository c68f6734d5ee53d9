import ./hatching { keep }
import ./header { Header }
import ./point { points_of }

// Checks that the strokes come back, and returns how many of them were kept whole.
fn round_trip(strokes: [List<Sample>]) -> Int {
  var tape = Tape.new(Span { start: 0, end: 0, samples: 50 }, 0)
  var steps = List<Squeezed>.filled(50, [0, 0])
  for end, stroke in strokes {
    tape.push(edit steps, keep(points_of(stroke), Header { size: stroke.size, loan: none }), end)
  }

  kept_whole = tape.entries.count(entry => entry.whole is not none)
  for end, stroke in strokes { expect tape.pop(steps) == (stroke, end) }
  expect tape.pop(steps) is none
  kept_whole
}

test "any strokes come back" (strokes: List<List<Sample>>) { _ = round_trip(strokes) }

test "a stroke that there's no room for is kept whole" {
  rest = List.filled(26, Sample { x: 1, y: 2, pressure: 3, time: 4 })
  expect round_trip([rest, rest, rest]) == 1
}

test "a step is squeezed just when each of its channels fits" {
  channel = each(0..6)
  limit = 1 << (widths[channel] - 1)
  change = each(-limit - 1, -limit, limit - 1, limit)
  var step = [0; 6]
  step[channel] = change
  start = Sample { x: 7, y: -7, pressure: 0, time: 100_000 }
  stroke = [start, start, start.after(step) else panic("the step is short")]
  expect round_trip([stroke, [start, start]]) == Int(not (-limit <= change < limit))
}
