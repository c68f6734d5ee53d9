// Checks the rules on drawings and strokes that are too large for an ordinary test.

import crc
import penstroke { History, Sample, decode }
import random
import ../../demo/artist { Artist }
import ../../demo/sketch { window_stretches, windowed }
import ../helpers { Drawing, blank_in, ensure, failure_of, flips_of, noise, with_flip }

fn main() {
  first = blank_in(1)
  check_a_day_of_drawing(first, 0x7b966f92)
  check_an_hour_long_stroke(first, 0xf50a2ea2)
  check_noise_of_every_width(first, 0x1bc930cb)

  second = blank_in(2)
  check_a_day_of_drawing(second, 0x8c9c14d5)
  check_an_hour_long_stroke(second, 0xf66c2af8)
  check_noise_of_every_width(second, 0x027930f8)
  check_sizes_of_every_width(second)
  check_a_damaged_version(second)
  check_zeros_over_many_sections(version: 2)

  check_a_day_of_drawing(History.new(), 0xe344fecf)
  check_an_hour_long_stroke(History.new(), 0xfce261bf)
  check_noise_of_every_width(History.new(), 0xd5d42238)
  check_a_damaged_version(History.new())
  check_zeros_over_many_sections(version: 4)
  check_flips_before_a_zero()
  check_a_long_scaled_stroke(0x4187aef9)
}

fn check_a_day_of_drawing(blank: History, checksum: u32) {
  var artist = Artist.new(1), rng = random.new(2), history = copy blank, tidy = copy blank
  strokes = artist.drawing(50_000)
  for stroke in strokes {
    before = tidy.bytes.size
    cost = tidy.add(stroke)
    ensure(tidy.bytes.size - before <= cost.size_alone, "borrowing never costs more")

    // This history also gets a few mistakes now and then, which are all undone.
    if rng.chance(0.002) {
      mistakes = artist.hatching(rng.between(1, 6)) + [artist.curve()]
      for mistake in mistakes { history.add(mistake) }
      for mistake in reverse mistakes {
        ensure(history.undo() == mistake, "undo returns the stroke")
      }
    }

    history.add(stroke)
  }

  ensure(history.bytes == tidy.bytes, "undone strokes leave no trace")
  ensure(decode(history.bytes) == strokes, "the drawing comes back")
  ensure_unchanged(history.bytes, checksum)

  // These strokes span more than a section.
  var reopened = History.open(history.bytes)
  last = strokes.last_items(500)
  for stroke in reverse last {
    ensure(reopened.undo() == stroke, "saved strokes can be undone")
  }

  for stroke in last { reopened.add(stroke) }
  ensure(reopened.bytes == tidy.bytes, "redoing gives the same stream")
}

fn check_an_hour_long_stroke(blank: History, checksum: u32) {
  var artist = Artist.new(3), history = copy blank, scribble = List<Sample>()
  while scribble.size < 240 * 3600 { scribble.append(artist.curve()) }
  history.add(scribble)
  history.add(artist.curve())
  ensure(history.get(0) == scribble, "a long stroke comes back")
  ensure_unchanged(history.bytes, checksum)

  history.undo()
  ensure(history.undo() == scribble, "a long stroke can be undone")

  // The same goes for one that comes after other strokes.
  strokes = artist.hatching(3)
  for stroke in [strokes[0], strokes[1], scribble] { history.add(stroke) }
  history.undo()
  history.add(strokes[2])
  ensure(decode(history.bytes) == strokes, "an undone long stroke leaves no trace")
}

fn check_a_long_scaled_stroke(checksum: u32) {
  var artist = Artist.new(3), own = List<Sample>(), history = History.new(), plain = History.new()
  while own.size < 240 * 3600 { own.append(artist.curve()) }
  scribble = windowed(own)
  added = history.add_stretched(scribble, window_stretches())
  ensure(added.misfits.is_empty(), "the stretches fit")
  ensure(100 * added.cost.size <= 101 * plain.add(own).size, "it's as small as the tablet's own")
  ensure(decode(history.bytes) == [scribble], "a long scaled stroke comes back")
  ensure_unchanged(history.bytes, checksum)
  ensure(history.undo() == scribble, "a long scaled stroke can be undone")
}

fn check_noise_of_every_width(blank: History, checksum: u32) {
  var rng = random.new(4), history = copy blank, strokes = List<List<Sample>>()
  for _ in 0..3000 {
    stroke = noise(edit rng)
    strokes.grow_by(rng.between(1, 3), stroke)
  }

  for stroke in strokes { history.add(stroke) }
  ensure(decode(history.bytes) == strokes, "noise comes back")
  ensure_unchanged(history.bytes, checksum)
}

// A stroke's size takes from one to four bytes here, and every bit near its start is flipped.
fn check_sizes_of_every_width(blank: History) {
  var rng = random.new(5)
  for size in [10, 1000, 10_000, 600_000] {
    stroke =
      List.filled_by(size, time => Sample { x: i32.wrap(rng.next()), y: 0, pressure: 0, time })
    var history = copy blank, first = blank_in(1)
    ensure(history.add(stroke).size == first.add(stroke).size + 5, "a check takes five bytes")
    for at in 4..12 {
      ensure(failure_of(history.bytes[..at + 1]) == :truncated(4), "a cut is called one")
      var torn = copy history.bytes
      torn[at..].fill(0)
      ensure(failure_of(torn) == :truncated(4), "a save that ends in zeros is called a cut")
      for (_, bytes) in flips_of(history.bytes, at, at + 1) {
        ensure(failure_of(bytes) == :damaged(4), "a flip is called damage")
      }
    }
  }
}

fn check_zeros_over_many_sections(version: u8) {
  var artist = Artist.new(7), rng = random.new(8)
  Drawing { strokes, bytes: whole, bounds, .. } = Drawing.new(version, artist.drawing(5000))
  for _ in 0..10 {
    kept = rng.below(strokes.size)
    var bytes = copy whole[..bounds[kept] + rng.below(6)]
    bytes.grow_to(whole.size + 10_000_000, 0)
    ensure(failure_of(bytes) == :truncated(bounds[kept]), "millions of zeros are called a cut")

    var reopened = History.open(bytes[..bounds[kept]])
    for stroke in strokes[kept..] { reopened.add(stroke) }
    ensure(reopened.bytes == whole, "the save can be made again")
  }
}

// The stroke is five minutes long, and is nudged until its check ends in a zero.
fn check_flips_before_a_zero() {
  var artist = Artist.new(9), rng = random.new(10), history = History.new(), stroke = List<Sample>()
  while stroke.size < 240 * 300 { stroke.append(artist.curve()) }
  history.add(stroke)
  while history.bytes.last() != 0 {
    history = History.new()
    stroke[0].x += 1
    history.add(stroke)
  }

  for _ in 0..200 {
    bytes = with_flip(history.bytes, rng.between(4, history.bytes.size - 1), rng.below(8))
    ensure(failure_of(bytes) == :damaged(4), "a flip before a zero is called damage")
  }
}

// Version 1 has no check, but it mustn't find a stroke in the bytes of version 2 or 4.
fn check_a_damaged_version(blank: History) {
  var artist = Artist.new(6)
  rest = artist.drawing(200)
  for seed in 0..900 {
    var history = copy blank
    history.add(artist.curve().first_items(seed % 150))
    for stroke in rest { history.add(stroke) }
    var bytes = history.bytes
    bytes[3] = 1
    ensure(failure_of(bytes) is some(:damaged(4) | :truncated(4)), "no stroke is found")
  }
}

// The checksums are of what the package first wrote in each version.
fn ensure_unchanged(bytes: [u8], checksum: u32) {
  ensure(crc.crc32(0, bytes) == checksum, "the stream is what it always was")
}
