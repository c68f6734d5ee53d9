// Drawings that were saved in each version of the format.

import penstroke { History, Reader, Sample, Stretch, Stretches, decode }
import ./helpers { blank_in, history_of, replay, three_lines }

// The three lines, as they were saved in version 1.
const saved: List<u8> = [
  0x50, 0x45, 0x4e, 0x01, 0x14, 0x12, 0x47, 0x85, 0xdf, 0xc4, 0x3b, 0xba, 0x47, 0xfb, 0x74, 0x39,
  0x97, 0x31, 0x9f, 0x31, 0x5d, 0x6b, 0x2e, 0x72, 0x0e, 0x80, 0x13, 0xb3, 0x48, 0x49, 0x70, 0x20,
  0x78, 0xaa, 0x9d, 0xa8, 0x03, 0xc0, 0x0c, 0x80, 0x28, 0x42, 0x82, 0x00, 0x2f, 0x2e, 0xb2, 0xfe,
  0x96, 0xc6,
]

test "a drawing in version 1 keeps its bytes and costs as it's undone and drawn on" {
  expect decode(saved) == three_lines()

  var history = History.open(saved)
  for stroke in reverse three_lines() { expect history.undo() == stroke }
  expect history.bytes == saved[..4]

  costs = three_lines().map(stroke => history.add(stroke))
  expect costs.map(cost => (cost.size, cost.size_alone)) == [(20, 20), (14, 17), (12, 14)]
  expect history.bytes == saved
}

// The three lines, as they were saved in version 2.
const saved_with_checks: List<u8> = [
  0x50, 0x45, 0x4e, 0x02, 0xf4, 0x14, 0x12, 0x47, 0x85, 0xdf, 0xc4, 0x3b, 0xba, 0x47, 0xfb, 0x74,
  0x39, 0x97, 0x31, 0x9f, 0x31, 0x5d, 0x6b, 0x2e, 0x72, 0xbf, 0xf1, 0x11, 0x66, 0xee, 0x0e, 0x80,
  0x13, 0xb3, 0x48, 0x49, 0x70, 0x20, 0x78, 0xaa, 0x9d, 0xa8, 0x03, 0xc0, 0x72, 0xe3, 0xbb, 0x24,
  0xec, 0x0c, 0x80, 0x28, 0x42, 0x82, 0x00, 0x2f, 0x2e, 0xb2, 0xfe, 0x96, 0xc6, 0x08, 0x00, 0xb0,
  0x8a,
]

test "a drawing in version 2 keeps its bytes and costs as it's undone and drawn on" {
  expect decode(saved_with_checks) == three_lines()

  var history = History.open(saved_with_checks)
  for stroke in reverse three_lines() { expect history.undo() == stroke }
  expect history.bytes == saved_with_checks[..4]

  costs = three_lines().map(stroke => history.add(stroke))
  expect costs.map(cost => (cost.size, cost.size_alone)) == [(25, 25), (19, 22), (17, 19)]
  expect history.bytes == saved_with_checks
}

test "in an old drawing a stretch changes nothing, but one that doesn't fit is reported" {
  bytes = each(saved, saved_with_checks)
  stretches = Stretches { y: Stretch.new(1, 2, 0, :down), pressure: Stretch.new(1, 30, 200, :down) }
  var history = History.open(bytes)
  for _ in 0..3 { history.undo() }

  var without = copy history
  for stroke in three_lines() {
    added = history.add_stretched(stroke, stretches)
    expect added.misfits == [:y] and added.cost == without.add(stroke)
  }

  expect history.bytes == bytes
}

test "a new drawing is in version 4, and its sizes add up" {
  var history = History.new()
  costs = three_lines().map(stroke => history.add(stroke))
  expect history.bytes.starts_with([0x50, 0x45, 0x4e, 0x04]) and history.bytes.size <= 65
  expect decode(history.bytes) == three_lines()
  expect history.bytes.size == 4 + costs.sum(cost => cost.size)

  history.undo()
  expect history.bytes == history_of(three_lines()[..2]).bytes
}

test "an old drawing can be copied into a new one" {
  var history = History.new()
  old_bytes = each(saved, saved_with_checks)
  for stroke in Reader.new(old_bytes) { history.add(stroke) }
  expect history.bytes == history_of(three_lines()).bytes
}

test "in version 2, a stroke takes at most five bytes more than in version 1" (
  strokes: List<List<Sample>>,
) {
  var first = blank_in(1), second = blank_in(2)
  for stroke in strokes {
    (before, now) = (first.add(stroke), second.add(stroke))
    expect now.size <= before.size + 5 and now.borrowed_from == before.borrowed_from
    expect now.size_alone - now.size == before.size_alone - before.size
  }
}

test "there's no version 3" {
  expect replay([0x50, 0x45, 0x4e, 0x03]).1?.text()
    == "this isn't a version 1, 2 or 4 stream of pen strokes"
}
