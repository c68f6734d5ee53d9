// Numbers that move in whole steps. tests/programs/scaled.stet has the sizes of whole drawings.

import penstroke { History, Sample, decode }
import ../demo/sketch { sketch, stepped }
import ./helpers { history_in, history_of }

test "a stepped drawing borrows as the tablet's own does, and soon takes the same bytes" {
  var own = History.new(), scaled = History.new()
  for at, stroke in sketch(12) {
    (own_cost, cost) = (own.add(stroke), scaled.add(stepped(stroke)))

    // A loan that saves just one byte can be a tie in the other drawing.
    saved = cost.size_alone - cost.size + own_cost.size_alone - own_cost.size
    expect cost.borrowed_from == own_cost.borrowed_from or saved == 1
    if at > 0 { expect cost.size <= own_cost.size + 1 }
  }

  expect decode(scaled.bytes) == sketch(12).map(stroke => stepped(stroke))
}

test "both of a stroke's sizes include its steps" {
  [first, second] = sketch(2) else panic("there are two strokes")
  var own = history_of([first]), scaled = copy own
  (own_cost, cost) = (own.add(second), scaled.add(stepped(second)))
  expect cost.borrowed_from == 0 and scaled.bytes.size == history_of([first]).bytes.size + cost.size
  expect cost.size > own_cost.size + 10 and cost.size_alone > own_cost.size_alone + 10
}

test "undo takes back the steps that were learned" {
  strokes = sketch(3).map(stroke => stepped(stroke))
  mistake = stepped(sketch(1)[0], zoom: 3)
  var history = history_of([strokes[0], mistake])
  if each(false, true) { history = History.open(history.bytes) }
  expect history.get(1) == mistake and history.undo() == mistake
  for stroke in strokes[1..] { history.add(stroke) }
  expect history.bytes == history_of(strokes).bytes
}

test "an old drawing has no steps, so copying it into a new one shrinks it" {
  strokes = sketch(5).map(stroke => stepped(stroke))
  saved = history_in(each(1, 2), strokes).bytes
  expect decode(saved) == strokes and 2 * history_of(strokes).bytes.size < saved.size
}
