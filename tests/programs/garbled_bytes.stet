// Garbles a stream in many ways. Reading it mustn't panic, or spoil a stroke before the damage.

import penstroke { Sample }
import random
import ../../demo/artist { Artist }
import ../helpers { Drawing, garble, read_all }

const rounds = 100_000

fn main() {
  for version in [u8(1), 2, 4] { try_on(version) }
}

fn try_on(version: u8) {
  var artist = Artist.new(1), rng = random.new(2)
  var strokes = artist.hatching(6)
  strokes[2].insert(9, strokes[2][9])
  strokes[3][5] = Sample {
    x: i32.max_value(),
    y: i32.min_value(),
    pressure: 0,
    time: Int.max_value(),
  }

  drawing = Drawing.new(version, strokes)
  var refused = 0
  for _ in 0..rounds {
    var bytes = copy drawing.bytes
    start = rng.below(bytes.size)
    garble(edit bytes[start..], edit rng)

    (found, failure) = read_all(bytes)
    refused += Int(failure is not none)
    intact = drawing.strokes_before(start)
    if found.first_items(intact) != strokes[..intact] {
      panic("damage at {start} reached backward")
    }

    if version != 1 and bytes != drawing.bytes and found.size == strokes.size {
      panic("damage at {start} got past its check")
    }
  }

  Console.print("{refused} of {rounds} damaged streams were refused")
  if refused < rounds * 95 / 100 { panic("too much damage went unnoticed") }
}
