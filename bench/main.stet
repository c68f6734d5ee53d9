// Measures sizes and times on a day's drawing, for a few kinds of tablet.

import penstroke { History, Reader, Sample }
import ../demo/artist { Artist, Tablet, coarse_tablet, noisy_tablet }

const stroke_count = 50_000

fn main() {
  for (name, tablet) in [("fine", Tablet {}), ("coarse", coarse_tablet), ("noisy", noisy_tablet)] {
    var artist = Artist.new(1, tablet)
    Console.print("A {name} tablet")
    measure(artist.drawing(stroke_count))
  }
}

fn measure(strokes: [List<Sample>]) {
  samples = strokes.sum(stroke => stroke.size)
  var history = History.new(), lifts = List<Duration>(), borrowed = 0, if_alone = 0, loans = 0
  for stroke in strokes {
    start = Clock.monotonic()
    cost = history.add(stroke)
    lifts.push(Clock.monotonic() - start)
    if cost.borrowed_from is not none {
      loans += 1
      borrowed += cost.size
      if_alone += cost.size_alone
    }
  }

  bits = F64(8 * history.bytes.size) / F64(samples)
  Console.print("  size    {samples.with_commas()} samples at {bits.to_fixed(2)} bits each")
  Console.print(
    "  borrow  {loans.with_commas()} strokes, in {100 * borrowed / if_alone}% of their size alone"
  )
  Console.print("  add     {summary(lifts)}")

  reading = timed(() => { _ = Reader.new(history.bytes).count() })
  Console.print("  read    {reading.micros() * 1000 / samples} ns a sample")
  undos = List.filled_by(1000, _ => timed(() => { history.undo() }))
  Console.print("  undo    {summary(undos)}")
}

fn timed<E>(work: fn() fails E) -> Duration fails E {
  start = Clock.monotonic()
  work()
  Clock.monotonic() - start
}

fn summary(times: [Duration]) -> Text {
  micros = times.map(time => time.micros()).sorted()
  count = micros.size
  "mean {micros.sum() / count} us, 99% under {micros[count * 99 / 100]} us, worst {micros[count - 1]} us"
}
