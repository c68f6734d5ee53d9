import ../demo/artist { Artist }
import ../tests/helpers { history_of }
import ./sample { Sample }
import ./units { values_of }

test "cursors that run side by side each find their own strokes" {
  var artist = Artist.new(2), stream = List<u8>(), cursors = List<Cursor>()
  patches = List.filled_by(side_by_side, at => artist.hatching(1 + (at + 2) % 4))
  for patch in patches {
    offset = stream.size + 4
    stream.extend(history_of(patch).bytes)
    cursors.push(Cursor { offset, end: stream.size })
  }

  var found = List.filled(side_by_side, List<List<Sample>>())
  unpack(
    stream,
    edit cursors,
    (index, stroke, _) => found[index].push(values_of(stroke.points, stroke.units)),
  )
  expect found == patches
}

test "groups have every section once, in order, and are never empty or too large" (count: u8) {
  spans = List.filled_by(count, start => Span { start, end: start + 1 })
  expect in_groups(spans).flatten() == spans
  expect in_groups(spans).all(group => 1 <= group.size <= side_by_side)
}
