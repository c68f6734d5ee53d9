// What can happen to a new drawing's file, and what its reader is then told.

import penstroke { History }
import ./helpers { bounds_of, history_of, replay, three_lines }

test "a save that a crash left ending in zeros is damaged, and can be made again" {
  strokes = three_lines()
  (whole, start) = (history_of(strokes).bytes, bounds_of(strokes)[2])
  for at in start..whole.size {
    var bytes = copy whole
    bytes[at..].fill(0)
    if bytes == whole { continue }
    expect replay(bytes) == (strokes[..2], :damaged(start))

    var history = History.open(bytes[..start])
    history.add(strokes[2])
    expect history.bytes == whole
  }
}

test "a stroke that's written twice, or left out, is damaged" {
  strokes = three_lines()
  (whole, bounds) = (history_of(strokes).bytes, bounds_of(strokes))
  last = whole[bounds[2]..]
  expect replay(concat([whole, last])) == (strokes, :damaged(whole.size))
  expect replay(concat([whole[..bounds[1]], last])) == (strokes[..1], :damaged(bounds[1]))
}

test "a flip in the first stroke's first byte isn't called a cut" {
  var bytes = history_of(three_lines()).bytes
  bytes[4] ^= 0x80
  expect replay(bytes) == ([], :damaged(4))
}
