// Damages a stream in many ways. Reading it mustn't panic, or spoil a stroke before the damage.

import crc
import penstroke { History, ReadError, Reader, Sample }
import random
import ../demo/artist { Artist }

const rounds = 100_000

fn main() {
  check_a_short_stream()
  check_a_stream_of_many_sections()
}

fn check_a_short_stream() {
  var artist = Artist.new(1), rng = random.new(2), history = History.new(), ends = List<Int>()
  var strokes = artist.hatching(6)
  strokes[2].insert(9, strokes[2][9])
  strokes[3][5] = Sample {
    x: i32.max_value(),
    y: i32.min_value(),
    pressure: 0,
    time: Int.max_value(),
  }

  for stroke in strokes {
    history.add(stroke)
    ends.push(history.bytes.size)
  }

  var refused = 0
  for _ in 0..rounds {
    var bytes = copy history.bytes
    start = rng.below(bytes.size)
    damage(edit bytes[start..], edit rng)

    var found = List<List<Sample>>()
    read_into(edit found, bytes) catch _ { refused += 1 }
    intact = ends.count(end => end <= start)
    if found.first_items(intact) != strokes[..intact] {
      panic("damage at {start} reached backward")
    }
  }

  Console.print("{refused} of {rounds} damaged streams were refused")
  if refused < rounds * 95 / 100 { panic("too much damage went unnoticed") }
}

// Sections are unpacked together and ahead of time, which mustn't change what a caller is told. The
// checksum is of what the package said when it read one stroke after another.
fn check_a_stream_of_many_sections() {
  var artist = Artist.new(3), rng = random.new(4), history = History.new(), report = ""
  for _ in 0..40 {
    for stroke in artist.hatching(8) { history.add(artist.falter(stroke)) }

    // Empty strokes fill a section soonest.
    for _ in 0..2030 { history.add([]) }
  }

  for _ in 0..120 {
    var bytes = copy history.bytes
    damage(edit bytes[4 + rng.below(bytes.size - 4)..], edit rng)
    if rng.chance(0.2) { bytes.truncate(4 + rng.below(bytes.size)) }
    report.add(outcome(bytes, rng.below(50_000)))
  }

  if crc.crc32(0, report) != 0xb468c3be { panic("a damaged stream isn't reported as it was") }
}

fn outcome(bytes: [u8], max_samples: Size) -> Text {
  var reader = Reader.new(bytes, max_samples), total = 0, reading: ReadError? = none
  loop {
    stroke = reader.next() catch failure {
      reading = failure
      break
    }

    total += (stroke else break).sum(sample => Int(sample.x))
  }

  var opening: ReadError? = none
  _ = History.open(bytes, max_samples) catch failure { opening = failure }
  if opening != reading { panic("open and a Reader disagree") }
  "{total} up to {reader.offset}, and then {reading.map(failure => failure.text()) else "the end"}\n"
}

fn damage(edit bytes: [u8], edit rng: random.Rng) {
  run = min(1 + rng.below(40), bytes.size)
  match rng.below(4) {
    0 => bytes[..run].fill(0)
    1 => bytes[..run].fill(0xff)
    2 => bytes[..run].copy_from(rng.bytes(run))
    else => bytes[0] ^= u8(1) << rng.below(8)
  }
}

fn read_into(edit strokes: List<List<Sample>>, bytes: [u8]) {
  for stroke in Reader.new(bytes) { strokes.push(stroke) }
}
