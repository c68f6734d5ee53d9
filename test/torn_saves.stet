// A crash can leave a file at its full length, with zeros in place of its last bytes. This checks
// what README.md says about that in version 1.

import penstroke { History, decode }
import ../demo/artist { Artist }

fn main() {
  var tears = 0, unnoticed = 0
  for seed in 0..40 {
    var artist = Artist.new(seed), history = History.open(['P', 'E', 'N', 1])
    strokes = artist.hatching(5)
    for stroke in strokes[..4] { history.add(stroke) }
    start = history.bytes.size
    history.add(strokes[4])

    for at in start..history.bytes.size {
      var bytes = copy history.bytes
      bytes[at..].fill(0)
      tears += 1
      found = decode(bytes) catch failure {
        if failure != :damaged(start) { panic("the tear wasn't reported at its stroke") }
        continue
      }

      if found[..4] != strokes[..4] { panic("the tear reached backward") }
      unnoticed += Int(found != strokes)
    }
  }

  Console.print("{unnoticed} of {tears} tears gave wrong samples with no error")
  if 5 * unnoticed > tears { panic("too many tears went unnoticed") }
}
