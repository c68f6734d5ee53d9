// Has claims that rest on those of the package's calls. slow/release.sh releases this.

import penstroke { History, Reader, Sample, Stretch, Stretches, decode }

fn main() {
  var history = History.new()
  stroke = [Sample { x: 38, y: 20, pressure: 300, time: 0 }]
  draw(edit history, stroke, Stretches { x: stretch_to(2) })
  take_back(edit history)
  if is_readable(whole_part(history.bytes)) and comes_back(history, stroke) {
    Console.print("done")
  }
}

fn stretch_to(to: Int) -> Stretch? {
  claim (result is not none) == (1 <= to <= 16_777_216)

  Stretch.new(1, to, 0, :down) catch _ { return none }
}

fn draw(edit history: History, stroke: [Sample], stretches: Stretches) {
  claim never panics
  claim terminates
  claim history.bytes.starts_with(old history.bytes)
  claim history.stroke_count() == (old history).stroke_count() + 2

  cost = history.add(stroke)
  added = history.add_stretched(stroke, stretches)

  // This is here to rely on the claims about costs.
  prove cost.size <= cost.size_alone and added.cost.size <= added.cost.size_alone

  // And this, on the one about misfits.
  prove if stretches.x is none { not added.misfits.has(:x) }
}

fn take_back(edit history: History) {
  claim terminates
  claim (old history.bytes).starts_with(history.bytes)

  _ = history.get(0)
  history.undo()
}

fn is_readable(bytes: [u8]) -> Bool {
  claim never panics
  claim terminates

  {
    opened = History.open(bytes)
    prove opened.bytes == bytes
    var reader = Reader.new(bytes)
    reader.next() == decode(bytes).first()
  } catch _ {
    false
  }
}

fn comes_back(take history: History, stroke: [Sample]) -> Bool {
  require stroke.size < 32_768
  claim result

  history.add(stroke)
  history.undo() == stroke
}

// The offset of a cut is always in the stream, whichever call reports it.
fn whole_part(bytes: [u8]) -> [u8] {
  claim never panics

  {
    _ = History.open(bytes)
    _ = decode(bytes)

    // This is here to rely on the claim about a stream that reads to its end.
    prove bytes.size >= 4

    var reader = Reader.new(bytes)
    _ = reader.next()
  } catch failure {
    if failure is :truncated(offset) { return bytes[..offset] }
  }

  bytes
}
