// What the tests and the programs in programs/ share.

import penstroke { Added, History, ReadError, Reader, Sample, Stretches, decode }
import random { Rng }

// A program has no `expect`, so it uses this.
pub fn ensure(holds: Bool, rule: Str) {
  if not holds { panic("it isn't so that {rule}") }
}

// A drawing with no strokes. A new one is in version 4, so an older one has to be opened.
pub fn blank_in(version: u8) -> History {
  if version == 4 { return History.new() }
  History.open(['P', 'E', 'N', version]) catch _ { panic("there's no version {version}") }
}

pub fn history_in(version: u8, strokes: [List<Sample>]) -> History {
  var history = blank_in(version)
  for stroke in strokes { history.add(stroke) }
  history
}

pub fn history_of(strokes: [List<Sample>]) -> History { history_in(4, strokes) }

// A saved drawing, and what's known from drawing it.
pub data Drawing {
  strokes: List<List<Sample>>,
  bytes: List<u8>,
  bounds: List<Size>,  // Where each stroke starts, and where the last one ends.
  lifts: List<Added>,
}

pub fn Drawing.new(
  version: u8,
  take strokes: List<List<Sample>>,
  stretches: Stretches = Stretches {},
) -> Drawing {
  var history = blank_in(version), bounds: List<Size> = [history.bytes.size], lifts = List<Added>()
  for stroke in strokes {
    lifts.push(history.add_stretched(stroke, stretches))
    bounds.push(history.bytes.size)
  }

  Drawing { strokes, bytes: history.bytes, bounds, lifts }
}

// How many strokes end at or before this offset.
pub fn Drawing.strokes_before(self, offset: Int) -> Size {
  @bounds[1..].count(end => end <= offset)
}

// A short parabola.
pub fn arc(size: Size, left: Int = 0) -> List<Sample> {
  List.filled_by(size, at => Sample {
    x: i32(left + 9 * at),
    y: i32(at * at),
    pressure: 300,
    time: 4 * at,
  })
}

// One of a row of parallel lines, each of which can borrow from those before it.
pub fn line(k: Int) -> List<Sample> {
  List.filled_by(8, i => Sample {
    x: i32(100 * k + 10 * i),
    y: i32(i * i),
    pressure: i32(200 + 30 * i),
    time: 500 * k + 5 * i,
  })
}

pub fn three_lines() -> List<List<Sample>> { List.filled_by(3, line) }

// A stroke in which each channel is random, with its own width.
pub fn noise(edit rng: Rng) -> List<Sample> {
  shifts = List.filled_by(6, _ => rng.below(64))
  List.filled_by(rng.below(200), _ => {
    fields = shifts.map(shift => Int.wrap(rng.next()) >> shift)
    Sample {
      x: i32.wrap(fields[0]),
      y: i32.wrap(fields[1]),
      pressure: i32.wrap(fields[2]),
      tilt_x: i32.wrap(fields[3]),
      tilt_y: i32.wrap(fields[4]),
      time: fields[5],
    }
  })
}

// The strokes that were read, and why the reading stopped short.
pub type Outcome = (List<List<Sample>>, ReadError?)

// Goes through the bytes with a Reader.
pub fn read_all(bytes: [u8], max_samples: Size = Size.largest()) -> Outcome {
  var found = List<List<Sample>>()
  var reader = Reader.new(bytes, max_samples) catch failure { return (found, failure) }
  loop {
    stroke = reader.next() catch failure {
      ensure(reader.offset == whole_size(bytes, failure), "a Reader stops where it failed")
      return (found, failure)
    }

    found.push(stroke else break)
  }

  ensure(reader.offset == bytes.size, "a Reader stops at the end")
  (found, none)
}

// The same, but opening has to agree.
pub fn read_and_open(bytes: [u8], max_samples: Size = Size.largest()) -> Outcome {
  (found, reading) = read_all(bytes, max_samples)
  var opening: ReadError? = none
  _ = History.open(bytes, max_samples) catch failure { opening = failure }
  ensure(opening == reading, "open and a Reader agree")
  (found, reading)
}

// Decoding has to agree too. Use this one, unless there's too much to read three times.
pub fn replay(bytes: [u8], max_samples: Size = Size.largest()) -> Outcome {
  (found, reading) = read_and_open(bytes, max_samples)
  ensure(failure_of(bytes, max_samples) == reading, "decode and a Reader agree")
  (found, reading)
}

// Why the bytes don't decode.
pub fn failure_of(bytes: [u8], max_samples: Size = Size.largest()) -> ReadError? {
  _ = decode(bytes, max_samples) catch failure { return failure }
  none
}

// How many of the bytes come before the stroke that a failure is about.
pub fn whole_size(bytes: [u8], failure: ReadError?) -> Size {
  reason = failure else return bytes.size
  match reason {
    :truncated(offset) | :damaged(offset) | :too_many_samples(offset) => offset
    :unknown_format => 0
  }
}

pub fn with_flip(bytes: [u8], at: Size, bit: Int) -> List<u8> {
  require at < bytes.size, 0 <= bit < 8

  var flipped = copy bytes
  flipped[at] ^= u8(1) << bit
  flipped
}

// Each way to flip one bit in from..to, with the offset of the byte that it's in.
pub fn flips_of(bytes: [u8], from: Size, to: Size) -> List<(Size, List<u8>)> {
  require from <= to <= bytes.size

  List.filled_by(8 * (to - from), k => (from + k / 8, with_flip(bytes, from + k / 8, k % 8)))
}

// Overwrites the first few bytes with zeros, ones or noise, or flips a bit in the first.
pub fn garble(edit bytes: [u8], edit rng: Rng) {
  run = min(1 + rng.below(40), bytes.size)
  match rng.below(4) {
    0 => bytes[..run].fill(0)
    1 => bytes[..run].fill(0xff)
    2 => bytes[..run].copy_from(rng.bytes(run))
    else => bytes[0] ^= u8(1) << rng.below(8)
  }
}
