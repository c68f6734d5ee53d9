// Packs a fixed drawing to standard output, or checks that standard input holds that drawing.
// test/processors.sh builds this for each kind of processor.
//
//   exchange write
//   exchange read

import io
import penstroke { History, Sample, decode }
import random
import ../../demo/artist { Artist, Tablet }
import ../../demo/sketch { sketch, window_stretches, windowed, zoomed }
import ../helpers { noise }

fn main() {
  [job] = Env.args() else panic("say write or read")
  strokes = drawing()
  if job == "write" {
    var history = History.new()
    for stroke in strokes { history.add_stretched(stroke, window_stretches()) }
    io.write_stdout(history.bytes)
  } else if decode(io.read_stdin()) != strokes {
    panic("the samples aren't those that were drawn")
  }
}

fn drawing() -> List<List<Sample>> {
  var strokes = List<List<Sample>>(), rng = random.new(1)
  for tablet in [Tablet {}, Tablet { noise: 3.0, ticks_per_second: 1e9 }] {
    var artist = Artist.new(1, tablet)
    for stroke in artist.drawing(300) { strokes.push(artist.falter(stroke)) }
  }

  var scaled = zoomed(sketch(60)) + sketch(20).map(windowed)
  scaled[70][30].time += 1
  strokes += scaled

  // Processors differ most at the ends of a float's range. A long steady line takes the predictor's
  // estimates toward zero, and wide noise makes them overflow.
  strokes.push(List.filled_by(5000, at => Sample { x: i32(7 * at), y: 0, pressure: 9, time: at }))
  for _ in 0..200 { strokes.grow_by(2, noise(edit rng)) }
  strokes
}
