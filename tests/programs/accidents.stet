// Puts drawings that have checks through every kind of accident. Whatever it was, a Reader has to
// return the strokes before the first byte that changed, and stop at the next. test/accidents.sh
// builds and runs this.
//
//   accidents DRAWINGS

import penstroke { History, ReadError, Sample }
import random { Rng }
import ../../demo/artist { Artist }
import ../helpers { read_all }

// How many of each, in a thousand, may be called a cut though the file doesn't end in a zero. One
// that does has just one right answer. README.md gives the rates for both together.
table Accident     | max_cuts: Int {
  cut              | 1000
  flip             | 0
  flip_near_start  | 0
  zeros            | 0
  ones             | 0
  noise            | 1
  noise_from_start | 4
  noise_in_size    | 16
  bytes_twice      | 10
  bytes_left_out   | 1000
  stroke_twice     | 0
  stroke_left_out  | 0
  strokes_swapped  | 0
  stale_strokes    | 0
  torn             | 0
}

// The bounds are where each stroke starts, and where the last one ends.
type Drawing { version: u8, strokes: List<List<Sample>>, bytes: List<u8>, bounds: List<Int> }

data Misread { seed: Int, accident: Accident }
data TooManyCuts { accident: Accident, cuts: Int, tries: Int }

const tries_per_drawing = 20

fn main() {
  [count] = Env.args() else panic("say how many drawings to try")
  drawings = count.to_int() else panic("{count} isn't a count")
  for version in [u8(2), 4] {
    for accident in Accident.all { try_on(drawings, version, accident) }
  }
}

fn try_on(drawings: Int, version: u8, accident: Accident) {
  var cuts = 0, cuts_at_zeros = 0
  for seed in 0..drawings {
    var rng = random.new(seed)
    drawing = Drawing.of(version, sketch(seed, edit rng))
    for _ in 0..tries_per_drawing {
      bytes = drawing.after(accident, edit rng)
      (found, failure) = read_all(bytes)
      if not drawing.allows(bytes, found, failure) { fail Misread { seed, accident } }
      if failure is not some(:truncated(_)) { continue }
      if bytes.last() == 0 { cuts_at_zeros += 1 } else { cuts += 1 }
    }
  }

  tries = drawings * tries_per_drawing
  Console.print(
    "{accident} in version {version}: {cuts + cuts_at_zeros} of {tries} were called a cut"
  )
  if 1000 * cuts > accident.max_cuts * tries { fail TooManyCuts { accident, cuts, tries } }
}

// Lines of every length, down to none at all. Copies can have the very same payload.
fn sketch(seed: Int, edit rng: Rng) -> List<List<Sample>> {
  var artist = Artist.new(seed), strokes = artist.hatching(5)
  for edit stroke in strokes { stroke.truncate(rng.below(1 << rng.below(10))) }
  if rng.chance(0.3) { strokes.grow_by(2, strokes[4]) }
  strokes
}

fn Drawing.of(version: u8, take strokes: List<List<Sample>>) -> Drawing {
  var history = History.open(['P', 'E', 'N', version]), bounds: List<Int> = [history.bytes.size]
  for stroke in strokes {
    history.add(stroke)
    bounds.push(history.bytes.size)
  }

  Drawing { version, strokes, bytes: history.bytes, bounds }
}

fn Drawing.after(self, accident: Accident, edit rng: Rng) -> List<u8> {
  from = rng.between(@bounds[0], @bytes.size - 1)
  to = min(from + 1 + rng.below(1 << rng.below(9)), @bytes.size)
  index = rng.below(@strokes.size)
  (start, end) = (@bounds[index], @bounds[index + 1])
  match accident {
    :cut => copy @bytes[..from]
    :flip => @flipped(from, edit rng)
    :flip_near_start => @flipped(start + rng.below(min(4, end - start)), edit rng)
    :zeros => @spliced(from, to, List.filled(to - from, u8(0)))
    :ones => @spliced(from, to, List.filled(to - from, u8(0xff)))
    :noise => @spliced(from, to, rng.bytes(to - from))
    :noise_from_start => @spliced(start, end, rng.bytes(end - start))
    :noise_in_size => @spliced(start + 1, start + 2, rng.bytes(1))
    :bytes_twice => @spliced(to, to, @bytes[from..to])
    :bytes_left_out => @spliced(from, to, [])
    :stroke_twice => @spliced(end, end, @bytes[start..end])
    :stroke_left_out => @spliced(start, end, [])
    :strokes_swapped => {
      next_end = @bounds.get(index + 2) else end
      @spliced(start, next_end, concat([@bytes[end..next_end], @bytes[start..end]]))
    }

    :torn =>
      @spliced(from, @bytes.size, List.filled(1 + rng.below(2 * (@bytes.size - from)), u8(0)))

    // The strokes from here on were saved after one that's since been undone and drawn again.
    :stale_strokes => {
      var earlier = copy @strokes
      for edit sample in earlier[index] { sample.x += 1 }
      undone = Drawing.of(@version, earlier)
      @spliced(end, @bytes.size, undone.bytes[undone.bounds[index + 1]..])
    }
  }
}

fn Drawing.spliced(self, from: Int, to: Int, bytes: [u8]) -> List<u8> {
  concat([@bytes[..from], bytes, @bytes[to..]])
}

fn Drawing.flipped(self, at: Int, edit rng: Rng) -> List<u8> {
  @spliced(at, at + 1, [@bytes[at] ^ (u8(1) << rng.below(8))])
}

// Whether this is the right thing for a Reader to find in these bytes.
fn Drawing.allows(self, bytes: [u8], found: [List<Sample>], failure: ReadError?) -> Bool {
  intact = @bounds[1..].count(end => bytes.starts_with(@bytes[..end]))
  start = @bounds[intact]
  if found != @strokes[..intact] { return false }
  if bytes.size == start { return failure is none }
  if bytes.last() == 0 {
    return failure == if @looks_torn(bytes, intact) { :truncated(start) } else { :damaged(start) }
  }

  failure == :truncated(start) or failure == :damaged(start) and not @bytes.starts_with(bytes)
}

// Whether bytes that end in zeros are cut short at this stroke, which is the first that changed.
fn Drawing.looks_torn(self, bytes: [u8], index: Size) -> Bool {
  start = @bounds[index]
  if @bounds.get(index + 1) is some(end) and end <= bytes.size {
    var flips = 0
    for at in start..end { flips += (bytes[at] ^ @bytes[at]).count_ones() }
    if flips == 1 { return false }
  }

  var written = copy bytes
  while written.last() == 0 { written.pop() }
  written.size <= start or read_all(written).1 == :truncated(start)
}
