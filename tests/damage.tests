import penstroke { History, Sample, decode }
import ../codec/record { put_record }
import ../demo/sketch { window_stretches, windowed }
import ./helpers { Drawing, arc, flips_of, history_in }

// A pen that barely moves, so that a little damage can stop it altogether.
fn creeping(size: Size) -> List<Sample> {
  List.filled_by(size, at => Sample { x: i32(at), y: 0, pressure: 50, time: 4 * at })
}

// If the stream opens at all, it has to behave as any other does from then on.
fn carry_on_from(damaged: [u8]) {
  found = decode(damaged, max_samples: 100) catch _ { return }
  var history = History.open(damaged)
  history.add(arc(6))

  // Once it's opened again, undo has to learn the damaged stroke from its samples.
  history = History.open(history.bytes)
  expect history.undo() == arc(6)
  history.add(arc(9, 40))
  expect decode(history.bytes) == found + [arc(9, 40)]
  for index, stroke in reverse found + [arc(9, 40)] {
    expect history.get(index) == stroke and history.undo() == stroke
  }
}

test "damage that goes unnoticed in version 1 doesn't spoil what's drawn after it" {
  set_time_limit(120s)

  whole = history_in(1, [creeping(each(2..10))]).bytes
  for (_, bytes) in flips_of(whole, 4, whole.size) { carry_on_from(bytes) }
}

test "a forged stroke in version 4 doesn't spoil what's drawn after it" {
  set_time_limit(120s)

  // Each flip is given a sound check, so it can reach the units.
  whole = Drawing.new(4, [windowed(arc(5))], window_stretches()).bytes
  payload = whole[6..whole.size - 4]
  for (_, forged) in flips_of(payload, 0, payload.size) {
    var bytes = copy whole[..4]
    put_record(edit bytes, forged)
    carry_on_from(bytes)
  }
}
