import ./tests/helpers { arc, history_of }

test "undo and get reach across the end of a section" {
  set_time_limit(120s)

  // Dots fill a section soonest.
  strokes = List.filled_by(1930, index => arc(1, index * index))
  var history = history_of(strokes)
  expect history.section_starts == [4, history.starts[1928]]
  expect history.get(1929) == strokes[1929]

  before = copy history
  for index in reverse 1927..1930 { expect history.undo() == strokes[index] }
  for stroke in strokes[1927..] { history.add(stroke) }
  expect history.bytes == before.bytes and history.starts == before.starts
  expect history.section_starts == before.section_starts
  expect history.trail.section == before.trail.section
}
