// Puts drawings that have checks through every kind of accident. Whatever it was, a Reader has to
// return the strokes before the first byte that changed, and stop at the next.
//
//   accidents DRAWINGS

import penstroke { ReadError, Sample }
import random { Rng }
import ../../demo/artist { Artist }
import ../helpers { Drawing, read_all, with_flip }

// How many of each, in a thousand, may be called a cut though the file doesn't end in a zero. One
// that does has just one right answer. README.md gives the rates for both together.
table Accident     | max_cuts: Int {
  cut              | 1000
  flip             | 0
  flip_near_start  | 0
  zeros            | 0
  ones             | 0
  noise            | 1
  noise_from_start | 4
  noise_in_size    | 16
  bytes_twice      | 10
  bytes_left_out   | 1000
  stroke_twice     | 0
  stroke_left_out  | 0
  strokes_swapped  | 0
  stale_strokes    | 0
  torn             | 0
}

data Misread { seed: Int, accident: Accident }
data TooManyCuts { accident: Accident, cuts: Int, tries: Int }

const tries_per_drawing = 20

fn main() {
  [count] = Env.args() else panic("say how many drawings to try")
  drawings = count.to_int() else panic("{count} isn't a count")
  for version in [u8(2), 4] {
    for accident in Accident.all { try_on(drawings, version, accident) }
  }
}

fn try_on(drawings: Int, version: u8, accident: Accident) {
  var cuts = 0, cuts_at_zeros = 0
  for seed in 0..drawings {
    var rng = random.new(seed)
    drawing = Drawing.new(version, sketch(seed, edit rng))
    for _ in 0..tries_per_drawing {
      bytes = after(drawing, accident, edit rng)
      (found, failure) = read_all(bytes)
      if not allows(drawing, bytes, found, failure) { fail Misread { seed, accident } }
      if failure is not some(:truncated(_)) { continue }
      if bytes.last() == 0 { cuts_at_zeros += 1 } else { cuts += 1 }
    }
  }

  tries = drawings * tries_per_drawing
  Console.print(
    "{accident} in version {version}: {cuts + cuts_at_zeros} of {tries} were called a cut"
  )
  if 1000 * cuts > accident.max_cuts * tries { fail TooManyCuts { accident, cuts, tries } }
}

// Lines of every length, down to none at all. Copies can have the very same payload.
fn sketch(seed: Int, edit rng: Rng) -> List<List<Sample>> {
  var artist = Artist.new(seed), strokes = artist.hatching(5)
  for edit stroke in strokes { stroke.truncate(rng.below(1 << rng.below(10))) }
  if rng.chance(0.3) { strokes.grow_by(2, strokes[4]) }
  strokes
}

fn after(drawing: Drawing, accident: Accident, edit rng: Rng) -> List<u8> {
  Drawing { strokes, bytes, bounds, .. } = drawing
  from = rng.between(bounds[0], bytes.size - 1)
  to = min(from + 1 + rng.below(1 << rng.below(9)), bytes.size)
  index = rng.below(strokes.size)
  (start, end) = (bounds[index], bounds[index + 1])
  match accident {
    :cut => copy bytes[..from]
    :flip => with_flip(bytes, from, rng.below(8))
    :flip_near_start => with_flip(bytes, start + rng.below(min(4, end - start)), rng.below(8))
    :zeros => spliced(bytes, from, to, List.filled(to - from, u8(0)))
    :ones => spliced(bytes, from, to, List.filled(to - from, u8(0xff)))
    :noise => spliced(bytes, from, to, rng.bytes(to - from))
    :noise_from_start => spliced(bytes, start, end, rng.bytes(end - start))
    :noise_in_size => spliced(bytes, start + 1, start + 2, rng.bytes(1))
    :bytes_twice => spliced(bytes, to, to, bytes[from..to])
    :bytes_left_out => spliced(bytes, from, to, [])
    :stroke_twice => spliced(bytes, end, end, bytes[start..end])
    :stroke_left_out => spliced(bytes, start, end, [])
    :strokes_swapped => {
      next_end = bounds.get(index + 2) else end
      spliced(bytes, start, next_end, concat([bytes[end..next_end], bytes[start..end]]))
    }

    :torn => concat([bytes[..from], List.filled(1 + rng.below(2 * (bytes.size - from)), u8(0))])

    // The strokes from here on were saved after one that's since been undone and drawn again.
    :stale_strokes => {
      var earlier = copy strokes
      for edit sample in earlier[index] { sample.x += 1 }
      undone = Drawing.new(version: bytes[3], strokes: earlier)
      concat([bytes[..end], undone.bytes[undone.bounds[index + 1]..]])
    }
  }
}

fn spliced(bytes: [u8], from: Int, to: Int, replacement: [u8]) -> List<u8> {
  concat([bytes[..from], replacement, bytes[to..]])
}

// Whether this is the right thing for a Reader to find in these bytes.
fn allows(drawing: Drawing, bytes: [u8], found: [List<Sample>], failure: ReadError?) -> Bool {
  intact = drawing.bounds[1..].count(end => bytes.starts_with(drawing.bytes[..end]))
  start = drawing.bounds[intact]
  if found != drawing.strokes[..intact] { return false }
  if bytes.size == start { return failure is none }
  if bytes.last() == 0 {
    return failure
      == if looks_torn(drawing, bytes, intact) { :truncated(start) } else { :damaged(start) }
  }

  failure == :truncated(start)
    or failure == :damaged(start) and not drawing.bytes.starts_with(bytes)
}

// Whether bytes that end in zeros are cut short at this stroke, which is the first that changed.
fn looks_torn(drawing: Drawing, bytes: [u8], index: Size) -> Bool {
  start = drawing.bounds[index]
  if drawing.bounds.get(index + 1) is some(end) and end <= bytes.size {
    var flips = 0
    for at in start..end { flips += (bytes[at] ^ drawing.bytes[at]).count_ones() }
    if flips == 1 { return false }
  }

  var written = copy bytes
  while written.last() == 0 { written.pop() }
  written.size <= start or read_all(written).1 == :truncated(start)
}
