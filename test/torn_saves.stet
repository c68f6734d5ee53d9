// A crash can leave a file at its full length, with zeros in place of its last bytes. This checks
// what README.md says about that in version 1.

import penstroke { decode }
import ../demo/artist { Artist }
import ../tests/helpers { Drawing }

fn main() {
  var tears = 0, unnoticed = 0
  for seed in 0..40 {
    var artist = Artist.new(seed)
    Drawing { strokes, bytes: whole, bounds, .. } = Drawing.new(1, artist.hatching(5))
    start = bounds[4]
    for at in start..whole.size {
      var bytes = copy whole
      bytes[at..].fill(0)
      tears += 1
      found = decode(bytes) catch failure {
        if failure != :damaged(start) { panic("the tear wasn't reported at its stroke") }
        continue
      }

      if found[..4] != strokes[..4] { panic("the tear reached backward") }
      unnoticed += Int(found != strokes)
    }
  }

  Console.print("{unnoticed} of {tears} tears gave wrong samples with no error")
  if 5 * unnoticed > tears { panic("too many tears went unnoticed") }
}
