// Drawings that are long enough for the coder to start afresh.

import penstroke { History, Reader, Sample, decode }
import ../demo/artist { Artist }
import ./helpers { arc, history_in, history_of }

// Five sections, each with a patch of hatching. Empty strokes fill them soonest.
fn drawing() -> List<List<Sample>> {
  var artist = Artist.new(8), strokes = List<List<Sample>>()
  for lines in 2..7 {
    patch = artist.hatching(lines)
    strokes += patch
    if lines < 6 {
      strokes.grow_by((32768 - patch.sum(line => 16 + line.size)).ceil_div(16), [])
    }
  }

  strokes
}

test "sections that are unpacked together come back in order" {
  set_time_limit(120s)

  strokes = drawing()
  var history = history_of(strokes), reopened = History.open(history.bytes)
  expect decode(history.bytes) == strokes
  expect reopened.add(strokes[strokes.size - 2]) == history.add(strokes[strokes.size - 2])
  expect reopened.bytes == history.bytes
}

test "damage in a later section is reported in its turn" {
  set_time_limit(120s)

  strokes = [arc(16)] + List.filled(2046, arc(0)) + [arc(9)]
  var history = history_in(each(1, 2, 4), strokes)
  start = history.bytes.size
  history.add(arc(30))

  // The zeros at the end are noticed first, but the damaged samples come before them.
  var bytes = history.bytes + [0, 0]
  bytes[start + 6..start + 12].fill(0xff)
  var reader = Reader.new(bytes)
  for stroke in strokes { expect reader.next() == stroke }
  for _ in 0..2 { expect reader.next() fails :damaged(_) }
  expect reader.offset == start
  _ = History.open(bytes) catch failure {
    expect failure == :damaged(start)
    return
  }

  panic("the damaged stream was opened")
}
