// Flips each bit of some small drawings in version 1, to check what README.md says about damage
// that goes unnoticed. Most is only noticed when it throws a later stroke off, and the last stroke
// has none.

import penstroke { Sample, decode }
import ../demo/artist { Artist }
import ../tests/helpers { Drawing, flips_of }

type Tally { flips: Int = 0, unnoticed: Int = 0 }

fn main() {
  var earlier = Tally {}, last = Tally {}
  for seed in 0..10 {
    var artist = Artist.new(seed)
    drawing = Drawing.new(1, artist.hatching(5))
    for (at, bytes) in flips_of(drawing.bytes, 4, drawing.bytes.size) {
      intact = drawing.strokes_before(at)
      edit tally = if intact == 4 { last } else { earlier }
      tally.flips += 1
      tally.unnoticed += Int(is_unnoticed(bytes, drawing.strokes, intact))
    }
  }

  earlier.check("an earlier stroke", max_percent: 1)
  last.check("the last stroke", max_percent: 25)
}

fn is_unnoticed(bytes: [u8], strokes: [List<Sample>], intact: Size) -> Bool {
  found = decode(bytes) catch _ { return false }
  if found.first_items(intact) != strokes[..intact] { panic("damage reached backward") }
  found != strokes
}

fn Tally.check(self, place: Str, max_percent: Int) {
  Console.print("{@unnoticed} of {@flips} flips in {place} gave wrong samples with no error")
  if 100 * @unnoticed > max_percent * @flips { panic("too much damage went unnoticed") }
}
