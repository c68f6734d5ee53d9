// Undoing and redoing, with opening and copying in between.

import penstroke { History, Sample, decode }
import ../demo/artist { Artist }
import ../demo/sketch { sketch, window_stretches, windowed }
import ./helpers { arc, blank_in, history_in, history_of, line, three_lines }

type ArcSize = Int where 0 <= it <= 12
type Action = draw(List<Sample>) | draw_arc(ArcSize) | undo | reopen

test "a history is always what drawing just its strokes would give" (actions: List<Action>) {
  version: u8 = each(1, 2, 4)
  var history = blank_in(version), strokes = List<List<Sample>>()
  for action in actions {
    match action {
      :draw(stroke) => {
        history.add(stroke)
        strokes.push(stroke)
      }
      :draw_arc(size) => {
        history.add(arc(size, 50 * strokes.size))
        strokes.push(arc(size, 50 * strokes.size))
      }
      :undo => expect history.undo() == strokes.pop()
      :reopen => history = History.open(history.bytes)
    }

    expect history.stroke_count() == strokes.size
  }

  expect history.bytes == history_in(version, strokes).bytes
  expect decode(history.bytes) == strokes
}

test "there's nothing to undo or get in an empty history" {
  var history = History.new()
  expect history.undo() is none
  expect history.get(0) is none and history.get(-1) is none
  expect history.bytes == History.new().bytes
}

test "a run of undos of any length leaves no trace" {
  set_time_limit(120s)

  var artist = Artist.new(6)
  strokes = artist.drawing(30)
  depth = each(1, 5, 9, 17, 30)
  var history = history_of(strokes)
  for stroke in reverse strokes.last_items(depth) { expect history.undo() == stroke }
  for stroke in strokes[27..] { history.add(stroke) }
  expect history.bytes == history_of(copy strokes[..30 - depth] + copy strokes[27..]).bytes
}

test "a copy of a history has its own undos" {
  var original = history_of(three_lines()), other = copy original
  other.undo()
  expect other.bytes.size == 48 and original.bytes.size == 65
  expect original.undo() == line(2) and original.bytes == other.bytes
}

test "redoing a stroke only gives the same bytes if it has its stretches again" {
  (strokes, stretches) = (sketch(3).map(windowed), window_stretches())
  var history = History.new()
  for stroke in strokes { history.add_stretched(stroke, stretches) }
  first_bytes = history.bytes
  expect first_bytes.size == 310 and decode(first_bytes) == strokes

  for _ in 0..3 { history.undo() }
  for stroke in strokes { history.add_stretched(stroke, stretches) }
  expect history.bytes == first_bytes

  for _ in 0..3 { history.undo() }
  for stroke in strokes { history.add(stroke) }
  expect history.bytes.size == 554 and decode(history.bytes) == strokes
}
