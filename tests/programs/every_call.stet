// Makes a stretch, and uses every call in README.md. test/running.sh runs this, and
// slow/release.sh releases it.

import penstroke { History, Reader, Sample, Stretch, Stretches, decode }

fn main() {
  stroke = List.filled_by(8, i => Sample { x: i32(3 * i * i), y: 20, pressure: 300, time: 5 * i })
  var history = History.new()
  history.add(stroke)
  history = History.open(history.bytes)

  stretch = Stretch.new(from: 1, to: 3, offset: 0, rounding: :nearest)
  added = history.add_stretched(stroke, Stretches { x: stretch, y: stretch })
  history.add([])

  if added.misfits != [:y] { panic("20 isn't a multiple of 3") }
  if history.undo() != [] or history.stroke_count() != 2 { panic("undo went wrong") }
  if history.get(1) != stroke { panic("get went wrong") }
  if decode(history.bytes) != [stroke, stroke] { panic("decode went wrong") }
  if Reader.new(history.bytes).list() != [stroke, stroke] { panic("the Reader went wrong") }
  Console.print("every call worked")
}
