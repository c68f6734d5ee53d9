// Files in version 2 or 4 that have one flipped bit. zeros.tests has those that also end in zeros.

import penstroke { Sample }
import ../demo/sketch { sketch, window_stretches, windowed }
import ./helpers { Drawing, arc, flips_of, history_in, replay, three_lines }

test "each flipped bit is damage at its own stroke" {
  set_time_limit(120s)

  // An empty stroke has the shortest record.
  strokes: List<List<Sample>> = each(three_lines(), [[], [], arc(1), []])
  expect_flips_are_damage(
    Drawing.new(each(2, 4), strokes),
    max_samples: strokes.sum(stroke => stroke.size),
  )
}

test "so is each one in a stretched drawing" {
  set_time_limit(120s)

  expect_flips_are_damage(Drawing.new(4, sketch(3).map(windowed), window_stretches()))
}

fn expect_flips_are_damage(drawing: Drawing, max_samples: Size = Size.largest()) {
  for (_, bytes) in flips_of(drawing.bytes, 0, 4) {
    expect replay(bytes, max_samples) == ([], :unknown_format)
  }

  for (at, bytes) in flips_of(drawing.bytes, 4, drawing.bytes.size) {
    kept = drawing.strokes_before(at)
    expect replay(bytes, max_samples) == (drawing.strokes[..kept], :damaged(drawing.bounds[kept]))
  }
}

test "a flip in the first stroke's first byte isn't called a cut" {
  version: u8 = each(2, 4)
  var bytes = history_in(version, three_lines()).bytes
  bytes[4] ^= 0x80
  expect replay(bytes) == ([], :damaged(4))
}
