// What can happen to the file of a drawing that has checks, and what its reader is then told.

import penstroke { History, ReadError, Sample }
import ./helpers { Drawing, arc, flips_of, history_in, replay, three_lines }

test "a stroke that's written twice, or left out, is damaged" {
  version: u8 = each(2, 4)
  strokes = three_lines()
  Drawing { bytes: whole, bounds, .. } = Drawing.new(version, strokes)
  last = whole[bounds[2]..]
  expect replay(concat([whole, last])) == (strokes, :damaged(whole.size))
  expect replay(concat([whole[..bounds[1]], last])) == (strokes[..1], :damaged(bounds[1]))
}

test "a flip in the first stroke's first byte isn't called a cut" {
  version: u8 = each(2, 4)
  var bytes = history_in(version, three_lines()).bytes
  bytes[4] ^= 0x80
  expect replay(bytes) == ([], :damaged(4))
}

test "each flipped bit is damage at its own stroke" {
  set_time_limit(120s)

  version: u8 = each(2, 4)

  // An empty stroke has the shortest record.
  strokes: List<List<Sample>> = each(three_lines(), [[], [], arc(1), []])
  Drawing { bytes: whole, bounds, .. } = Drawing.new(version, strokes)
  for (at, bytes) in flips_of(whole, 0, whole.size) {
    expect replay(bytes, max_samples: strokes.sum(stroke => stroke.size))
      == if bounds.find_last_where(start => start <= at) is some(index) {
        (copy strokes[..index], some(:damaged(bounds[index])))
      } else {
        ([], some(:unknown_format))
      }
  }
}

test "a stray byte after the last stroke is mostly taken for the start of another" {
  version: u8 = each(2, 4)
  whole = history_in(version, three_lines()).bytes
  for byte in 0..256 {
    failure: ReadError = if 0 < byte < 32 { :damaged(whole.size) } else { :truncated(whole.size) }
    expect replay(whole + [u8(byte)]) == (three_lines(), failure)
  }
}

test "a file that's really cut keeps its whole strokes, and says so" {
  version: u8 = each(2, 4)
  strokes = three_lines()
  Drawing { bytes: whole, bounds, .. } = Drawing.new(version, strokes)
  for index in 0..=3 {
    expect replay(whole[..bounds[index]]) == (strokes[..index], none)
  }

  for index in 0..3 {
    for cut in bounds[index] + 1..bounds[index + 1] {
      expect replay(whole[..cut]) == (strokes[..index], :truncated(bounds[index]))
    }
  }
}

test "a drawing that's in one file twice is damaged where the second begins" {
  whole = history_in(4, three_lines()).bytes
  (found, failure) = replay(whole + whole)
  expect found == three_lines()
  expect failure?.text() == "the stream is damaged, in or before the stroke at byte 65"
}
