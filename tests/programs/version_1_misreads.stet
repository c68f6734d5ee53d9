// Version 1 has no checks, so damage can give wrong samples with no error. This measures how often,
// for the figures in README.md.

import penstroke { decode }
import ../../demo/artist { Artist }
import ../helpers { Drawing, ensure, flips_of }

type Tally { tries: Int = 0, misreads: Int = 0 }

fn main() {
  check_flips()
  check_zeros()
}

// Most flips are only noticed when they throw a later stroke off, and the last stroke has none.
fn check_flips() {
  var earlier = Tally {}, last = Tally {}
  for seed in 0..10 {
    drawing = five_lines(seed)
    for (at, bytes) in flips_of(drawing.bytes, 4, drawing.bytes.size) {
      intact = drawing.strokes_before(at)
      edit tally = if intact == 4 { last } else { earlier }
      tally.tries += 1
      found = decode(bytes) catch _ { continue }
      ensure(found.first_items(intact) == drawing.strokes[..intact], "earlier strokes are kept")
      tally.misreads += Int(found != drawing.strokes)
    }
  }

  earlier.check("flips in an earlier stroke", max_percent: 1)
  last.check("flips in the last stroke", max_percent: 25)
}

// A crash can leave a file at its full length, with zeros in place of its last bytes.
fn check_zeros() {
  var tally = Tally {}
  for seed in 0..40 {
    drawing = five_lines(seed)
    start = drawing.bounds[4]
    for at in start..drawing.bytes.size {
      var bytes = copy drawing.bytes
      bytes[at..].fill(0)
      tally.tries += 1
      found = decode(bytes) catch failure {
        ensure(failure == :damaged(start), "a tear is reported at its stroke")
        continue
      }

      ensure(found[..4] == drawing.strokes[..4], "earlier strokes are kept")
      tally.misreads += Int(found != drawing.strokes)
    }
  }

  tally.check("tears", max_percent: 20)
}

fn five_lines(seed: Int) -> Drawing {
  var artist = Artist.new(seed)
  Drawing.new(1, artist.hatching(5))
}

fn Tally.check(self, damage: Str, max_percent: Int) {
  Console.print("{@misreads} of {@tries} {damage} gave wrong samples with no error")
  ensure(100 * @misreads <= max_percent * @tries, "at most {max_percent}% are misread")
}
