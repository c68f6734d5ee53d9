// Reading files that are whole: what comes back, a Reader's offset, and max_samples.

import penstroke { History, Reader, Sample, decode }
import ../demo/artist { Artist }
import ./helpers { arc, history_in, history_of, line, replay, three_lines }

test "every sample comes back exactly" (strokes: List<List<Sample>>) {
  expect decode(history_in(each(1, 2, 4), strokes).bytes) == strokes
}

test "a drawing comes back exactly, from under two and a half bytes a sample" {
  var artist = Artist.new(1)
  strokes = artist.drawing(12)
  history = history_of(strokes)
  expect decode(history.bytes) == strokes
  expect 2 * history.bytes.size < 5 * strokes.sum(stroke => stroke.size)
}

test "dots and empty strokes keep their places" {
  strokes: List<List<Sample>> = [[], arc(1), arc(1), [], [], arc(2)]
  expect decode(history_in(each(1, 2, 4), strokes).bytes) == strokes
}

test "max_samples limits the total" {
  bytes = history_in(each(1, 2, 4), [arc(5), arc(6)]).bytes
  expect decode(bytes, max_samples: 11).size == 2
  expect decode(bytes, max_samples: 10) fails :too_many_samples(_)
}

test "a reader's offset is where its next stroke starts, and a copy has its own" {
  strokes = three_lines()
  bytes = history_of(strokes).bytes
  var reader = Reader.new(bytes)
  expect reader.offset == 4
  expect reader.next() == strokes[0] and reader.offset == 29

  var earlier = copy reader
  expect reader.next() == strokes[1] and reader.offset == 48
  expect reader.next() == strokes[2] and reader.offset == 65
  for _ in 0..2 { expect reader.next() is none and reader.offset == 65 }

  expect earlier.offset == 29
  expect earlier.next() == strokes[1] and earlier.next() == strokes[2]
}

test "empty strokes don't count toward max_samples" {
  strokes: List<List<Sample>> = [[], [], []]
  bytes = history_of(strokes).bytes
  expect bytes.size == 22 and replay(bytes, max_samples: 0) == (strokes, none)
}

test "max_samples limits what's opened, and not what's drawn next" {
  bytes = history_of(three_lines()).bytes
  expect replay(bytes, max_samples: 23).1?.text() == "the stroke at byte 48 goes over max_samples"

  var history = History.open(bytes, max_samples: 24)
  history.add(line(0))
  expect history.stroke_count() == 4 and history.bytes.size == 80
}
