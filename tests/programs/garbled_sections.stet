// Sections are unpacked together and ahead of time, which mustn't change what a caller is told. The
// checksum is of what the package said of version 1 when it read one stroke after another.

import crc
import random
import ../../demo/artist { Artist }
import ../helpers { blank_in, garble, read_and_open, whole_size }

fn main() {
  var artist = Artist.new(3), rng = random.new(4), report = ""
  var history = blank_in(1)
  for _ in 0..40 {
    for stroke in artist.hatching(8) { history.add(artist.falter(stroke)) }

    // Empty strokes fill a section soonest.
    for _ in 0..2030 { history.add([]) }
  }

  for _ in 0..120 {
    var bytes = copy history.bytes
    garble(edit bytes[4 + rng.below(bytes.size - 4)..], edit rng)
    if rng.chance(0.2) { bytes.truncate(4 + rng.below(bytes.size)) }
    report.add(outcome(bytes, rng.below(50_000)))
  }

  if crc.crc32(0, report) != 0xb468c3be { panic("a damaged stream isn't reported as it was") }
}

fn outcome(bytes: [u8], max_samples: Size) -> Text {
  (found, failure) = read_and_open(bytes, max_samples)
  total = found.sum(stroke => stroke.sum(sample => Int(sample.x)))
  "{total} up to {whole_size(bytes, failure)}, and then {failure?.text() else "the end"}\n"
}
