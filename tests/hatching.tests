// Which strokes borrow, from which, and what that saves.

import penstroke { Cost, History, Sample, decode }
import ../demo/artist { Artist }
import ./helpers { arc, line }

// Checks that the strokes come back, and returns what each one cost.
fn costs_of(strokes: [List<Sample>]) -> List<Cost> {
  var history = History.new(), costs = List<Cost>()
  for stroke in strokes { costs.push(history.add(stroke)) }
  expect decode(history.bytes) == strokes
  costs
}

fn mirrored(stroke: [Sample]) -> List<Sample> {
  stroke.map(sample => Sample { ..sample, x: -sample.x, y: -sample.y })
}

test "hand-drawn hatching borrows, and saves over a twelfth" {
  var artist = Artist.new(3)
  costs = costs_of(artist.hatching(20))
  expect costs[0].borrowed_from is none
  expect costs[1..].all(cost => cost.borrowed_from is not none and cost.size < cost.size_alone)
  expect 12 * costs.sum(cost => cost.size) < 11 * costs.sum(cost => cost.size_alone)
}

test "hatching back and forth borrows from lines that went the same way" {
  var artist = Artist.new(4), lines = artist.hatching(8)
  for index in 1..8 by 2 { lines[index] = mirrored(lines[index]) }
  for index, cost in costs_of(lines) {
    expect cost.borrowed_from.map(source => source % 2)
      == if index < 2 { none } else { some(index % 2) }
  }
}

test "a pasted copy borrows its source's noise too" {
  var artist = Artist.new(5)
  curve = artist.curve()
  pasted = costs_of([curve, curve.map(sample => Sample { ..sample, x: sample.x + 700 })])[1]
  expect pasted.borrowed_from == 0 and 2 * pasted.size < pasted.size_alone
}

test "a stroke that only looks like an earlier one doesn't borrow" {
  // They agree at every eighth of the way, but the first shakes in between.
  smooth = arc(33)
  var shaky = copy smooth
  for at in 1..33 by 4 { shaky[at].y += i32(40 * at) }
  expect costs_of([shaky, smooth])[1].borrowed_from is none
  expect costs_of([shaky, shaky])[1].borrowed_from == 0
}

test "a stroke can borrow from sixteen strokes back, and no further" {
  (dots, source) = each((15, some(0)), (16, none))
  strokes = [arc(40)] + List.filled(dots, arc(1)) + [arc(40, 300)]
  expect costs_of(strokes)[dots + 1].borrowed_from == source
}

test "of two sources that are equally near, the later is borrowed from" {
  expect costs_of(List.filled(3, line(0))) == [
    Cost { size: 25, size_alone: 25, borrowed_from: none },
    Cost { size: 17, size_alone: 19, borrowed_from: 0 },
    Cost { size: 14, size_alone: 16, borrowed_from: 1 },
  ]
}
