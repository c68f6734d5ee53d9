// Checks the sizes of whole drawings whose numbers are scaled. test/scaled.sh builds and runs this.

import penstroke { Cost, History, Reader, Sample, decode }
import ../../demo/artist { Artist, Tablet, coarse_tablet, noisy_tablet }
import ../../demo/sketch { sketch, stepped, zoomed }

type Drawing { bytes: List<u8>, costs: List<Cost> }

fn main() {
  check_the_sketch()
  check_scaling("the sketch", sketch())
  check_scaling("the coarse tablet", day_on(coarse_tablet))
  for (name, tablet) in [("the fine tablet", Tablet {}), ("the noisy tablet", noisy_tablet)] {
    strokes = day_on(tablet)
    check_size(name, drawn(strokes), size_before(strokes), max_percent: 1)
  }
}

fn check_the_sketch() {
  own = sketch()
  steps = own.map(stroke => stepped(stroke))
  ensure(
    own[21][2] == Sample { x: 849, y: 635, pressure: 116, tilt_x: 30, time: 21_015 },
    "it's the sketch",
  )
  ensure(size_before(own) == 87_633 and size_before(steps) == 290_716, "version 2 keeps its sizes")
  ensure(drawn(steps).loans() >= 750, "stepped hatching borrows")
}

fn check_scaling(name: Str, own: [List<Sample>]) {
  before = size_before(own)
  check_size(name, drawn(own), before, max_percent: 1)
  check_size("{name}, stepped", drawn(own.map(stroke => stepped(stroke))), before, max_percent: 3)
  check_size("{name}, zoomed", drawn(zoomed(own)), before, max_percent: 10)
}

fn check_size(name: Str, drawing: Drawing, before: Int, max_percent: Int) {
  size = drawing.bytes.size
  extra = (100.0 * F64(size - before) / F64(before)).to_fixed(2)
  Console.print(
    "{name}: {size} bytes, which is {extra}% over {before}, and {drawing.loans()} borrow"
  )
  ensure(100 * size <= (100 + max_percent) * before, "{name} takes at most {max_percent}% more")
}

fn day_on(tablet: Tablet) -> List<List<Sample>> {
  var artist = Artist.new(1, tablet)
  artist.drawing(50_000)
}

// The strokes' size in version 2.
fn size_before(strokes: [List<Sample>]) -> Int {
  var history = History.open(['P', 'E', 'N', 2])
  for stroke in strokes { history.add(stroke) }
  history.bytes.size
}

fn drawn(strokes: [List<Sample>]) -> Drawing {
  var history = History.new(), costs = List<Cost>()
  for stroke in strokes { costs.push(history.add(stroke)) }
  ensure(history.bytes.size == 4 + costs.sum(cost => cost.size), "the sizes add up")
  check_reading(history, strokes)
  Drawing { bytes: history.bytes, costs }
}

// `get` and deep undos are slow, so they're only tried on some of the strokes.
fn check_reading(history: History, strokes: [List<Sample>]) {
  ensure(decode(history.bytes) == strokes, "the drawing decodes")
  ensure(Reader.new(history.bytes).list() == strokes, "the drawing replays")
  var opened = History.open(history.bytes)
  for at in 0..strokes.size by max(strokes.size / 50, 1) {
    ensure(opened.get(at) == strokes[at], "get returns the stroke")
  }

  for stroke in reverse strokes.last_items(1000) {
    ensure(opened.undo() == stroke, "undo returns the stroke")
  }
}

fn Drawing.loans(self) -> Int { @costs.count(cost => cost.borrowed_from is not none) }

fn ensure(holds: Bool, rule: Str) {
  if not holds { panic("it isn't so that {rule}") }
}
