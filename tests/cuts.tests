// Files that stop short of a stroke's end.

import penstroke { History, ReadError }
import ../demo/sketch { sketch, window_stretches, windowed }
import ./helpers { Drawing, arc, history_in, replay, three_lines }

test "a file that's cut anywhere keeps its whole strokes, and says so" {
  expect_cuts_are_cuts(
    Drawing.new(each(1, 2, 4), each(three_lines(), [arc(9), arc(1, 70), arc(14, 500)]))
  )
}

test "so does a stretched drawing" {
  expect_cuts_are_cuts(Drawing.new(4, sketch(3).map(windowed), window_stretches()))
}

fn expect_cuts_are_cuts(drawing: Drawing) {
  for cut in 0..4 { expect replay(drawing.bytes[..cut]) == ([], :unknown_format) }
  for cut in 4..=drawing.bytes.size {
    kept = drawing.strokes_before(cut)
    start = drawing.bounds[kept]
    failure: ReadError? = if cut == start { none } else { :truncated(start) }
    expect replay(drawing.bytes[..cut]) == (drawing.strokes[..kept], failure)
  }
}

test "a drawing can carry on after a save that was cut short" {
  whole = history_in(each(1, 2, 4), [arc(8), arc(20, 300)]).bytes
  torn = whole[..whole.size - 1]
  var history = History.open(torn) catch :truncated(offset) { History.open(torn[..offset]) }
  expect history.stroke_count() == 1 and history.get(0) == arc(8)
  history.add(arc(20, 300))
  expect history.bytes == whole
}

test "a stray byte after the last stroke is mostly taken for the start of another" {
  version: u8 = each(2, 4)
  whole = history_in(version, three_lines()).bytes
  for byte in 0..256 {
    failure: ReadError = if 0 < byte < 32 { :damaged(whole.size) } else { :truncated(whole.size) }
    expect replay(whole + [u8(byte)]) == (three_lines(), failure)
  }
}
