// Damages a stream in many ways. Reading it mustn't panic, or spoil a stroke before the damage.
// test/damage.sh builds and runs this.

import penstroke { History, Sample }
import random
import ../../demo/artist { Artist }
import ../helpers { garble, read_all }

const rounds = 100_000

fn main() {
  try_on(History.open(['P', 'E', 'N', 1]))
  try_on(History.open(['P', 'E', 'N', 2]))
  try_on(History.new())
}

fn try_on(take history: History) {
  var artist = Artist.new(1), rng = random.new(2), ends = List<Int>()
  var strokes = artist.hatching(6)
  strokes[2].insert(9, strokes[2][9])
  strokes[3][5] = Sample {
    x: i32.max_value(),
    y: i32.min_value(),
    pressure: 0,
    time: Int.max_value(),
  }

  for stroke in strokes {
    history.add(stroke)
    ends.push(history.bytes.size)
  }

  var refused = 0
  for _ in 0..rounds {
    var bytes = copy history.bytes
    start = rng.below(bytes.size)
    garble(edit bytes[start..], edit rng)

    (found, failure) = read_all(bytes)
    refused += Int(failure is not none)
    intact = ends.count(end => end <= start)
    if found.first_items(intact) != strokes[..intact] {
      panic("damage at {start} reached backward")
    }

    if history.bytes[3] != 1 and bytes != history.bytes and found.size == strokes.size {
      panic("damage at {start} got past its check")
    }
  }

  Console.print("{refused} of {rounds} damaged streams were refused")
  if refused < rounds * 95 / 100 { panic("too much damage went unnoticed") }
}
