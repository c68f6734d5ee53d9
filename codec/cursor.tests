import ../demo/artist { Artist }
import ../tests/helpers { Drawing, blank_in, history_of }
import ./record { put_record }
import ./sample { Sample }
import ./units { values_of }

test "cursors that run side by side each find their own strokes" {
  var artist = Artist.new(2), stream = List<u8>(), cursors = List<Cursor>()
  patches = List.filled_by(side_by_side, at => artist.hatching(1 + (at + 2) % 4))
  for patch in patches {
    offset = stream.size + 4
    stream.extend(history_of(patch).bytes)
    cursors.push(Cursor { offset, end: stream.size })
  }

  var found = List.filled(side_by_side, List<List<Sample>>())
  unpack(
    stream,
    edit cursors,
    (index, stroke, _) => found[index].push(values_of(stroke.points, stroke.units)),
  )
  expect found == patches
}

test "groups have every section once, in order, and are never empty or too large" (count: u8) {
  spans = List.filled_by(count, start => Span { start, end: start + 1 })
  expect in_groups(spans).flatten() == spans
  expect in_groups(spans).all(group => 1 <= group.size <= side_by_side)
}

test "damage in one section loses no stroke before it, and repeats none" {
  var artist = Artist.new(2), stream = blank_in(1).bytes, spans = List<Span>()
  drawings = List.filled_by(side_by_side, _ => Drawing.new(1, artist.hatching(4)))
  (damaged, kept) = (each(0..side_by_side), each(0..4))
  for index, drawing in drawings {
    start = stream.size
    for at in 0..4 {
      // In version 1, a short record is a byte for its size and then its payload.
      var payload = copy drawing.bytes[drawing.bounds[at] + 1..drawing.bounds[at + 1]]

      // Spare zeros are only noticed once the whole stroke has been unpacked.
      if index == damaged and at == kept { payload.grow_by(8, 0) }
      put_record(edit stream, payload)
    }

    spans.push(Span { start, end: stream.size })
  }

  var found = List.filled(side_by_side, List<List<Sample>>()), stop: Size? = none
  _ = unpack_spans(stream, spans, (index, stroke, _) => {
    found[index].push(values_of(stroke.points, stroke.units))
  }) catch damage {
    stop = damage.offset
  }

  expect stop == spans[damaged].start + drawings[damaged].bounds[kept] - 4
  expect found[damaged] == drawings[damaged].strokes[..kept]
  for index in 0..damaged { expect found[index] == drawings[index].strokes }
}
