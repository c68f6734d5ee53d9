// Files with records that are out of place or made up, and drawing on after damage that isn't
// noticed. Cuts, flipped bits and zeros have files of their own.

import penstroke { History, Reader, Sample, decode }
import ../codec/record { put_record }
import ../demo/sketch { window_stretches, windowed }
import ./helpers { Drawing, arc, blank_in, flips_of, history_in, replay, three_lines }

test "a stroke that's written twice, or left out, is damaged" {
  version: u8 = each(2, 4)
  strokes = three_lines()
  Drawing { bytes: whole, bounds, .. } = Drawing.new(version, strokes)
  last = whole[bounds[2]..]
  expect replay(concat([whole, last])) == (strokes, :damaged(whole.size))
  expect replay(concat([whole[..bounds[1]], last])) == (strokes[..1], :damaged(bounds[1]))
}

test "a drawing that's in one file twice is damaged where the second begins" {
  whole = history_in(4, three_lines()).bytes
  (found, failure) = replay(whole + whole)
  expect found == three_lines()
  expect failure?.text() == "the stream is damaged, in or before the stroke at byte 65"
}

test "another version, or an impossible record size, is refused" {
  header = blank_in(each(1, 2, 4)).bytes
  expect decode(['P', 'E', 'N', each(0, 3, 5)]) fails :unknown_format
  expect decode(header + List.filled(12, u8(0xff))) fails :damaged(4)
}

test "a reader that has failed keeps failing, whatever the record holds" (payload: List<u8>) {
  size = min(payload.size, 100)
  bytes = history_in(each(1, 2, 4), [arc(5)]).bytes + [u8(size + 1)] + copy payload[..size]
  var reader = Reader.new(bytes, max_samples: 300)
  expect reader.next() == arc(5)
  _ = reader.next() catch first {
    _ = reader.next() catch second {
      expect second == first
      return
    }

    panic("the reader went on after it failed")
  }
}

// A pen that barely moves, so that a little damage can stop it altogether.
fn creeping(size: Size) -> List<Sample> {
  List.filled_by(size, at => Sample { x: i32(at), y: 0, pressure: 50, time: 4 * at })
}

// If the stream opens at all, it has to behave as any other does from then on.
fn carry_on_from(damaged: [u8]) {
  found = decode(damaged, max_samples: 100) catch _ { return }
  var history = History.open(damaged)
  history.add(arc(6))

  // Once it's opened again, undo has to learn the damaged stroke from its samples.
  history = History.open(history.bytes)
  expect history.undo() == arc(6)
  history.add(arc(9, 40))
  expect decode(history.bytes) == found + [arc(9, 40)]
  for index, stroke in reverse found + [arc(9, 40)] {
    expect history.get(index) == stroke and history.undo() == stroke
  }
}

test "damage that goes unnoticed in version 1 doesn't spoil what's drawn after it" {
  set_time_limit(120s)

  whole = history_in(1, [creeping(each(2..10))]).bytes
  for (_, bytes) in flips_of(whole, 4, whole.size) { carry_on_from(bytes) }
}

test "a forged stroke in version 4 doesn't spoil what's drawn after it" {
  set_time_limit(120s)

  // Each flip is given a sound check, so it can reach the units.
  whole = Drawing.new(4, [windowed(arc(5))], window_stretches()).bytes
  payload = whole[6..whole.size - 4]
  for (_, forged) in flips_of(payload, 0, payload.size) {
    var bytes = copy whole[..4]
    put_record(edit bytes, forged)
    carry_on_from(bytes)
  }
}
