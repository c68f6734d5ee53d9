// Puts new drawings through every kind of accident. Whatever it was, a Reader has to return the
// strokes before the first byte that changed, and stop at the next. test/accidents.sh builds and
// runs this.
//
//   accidents ROUNDS

import penstroke { History, ReadError, Reader, Sample }
import random { Rng }
import ../../demo/artist { Artist }

type Accident =
  | zeros
  | ones
  | noise
  | bytes_twice
  | bytes_left_out
  | stroke_twice
  | stroke_left_out
  | strokes_swapped
  | stale_strokes

// The bounds are where each stroke starts, and where the last one ends.
type Drawing { strokes: List<List<Sample>>, bytes: List<u8>, bounds: List<Int> }

data Misread { seed: Int, accident: Accident }

fn main() {
  [count] = Env.args() else panic("say how many rounds to try")
  for seed in 0..(count.to_int() else panic("{count} isn't a count")) {
    var rng = random.new(seed)
    drawing = Drawing.of(sketch(seed, edit rng))
    for accident in Accident.all {
      for _ in 0..20 {
        if not drawing.is_read_soundly(drawing.after(accident, edit rng)) {
          fail Misread { seed, accident }
        }
      }
    }
  }
}

// Lines of every length, down to none at all. Copies can have the very same payload.
fn sketch(seed: Int, edit rng: Rng) -> List<List<Sample>> {
  var artist = Artist.new(seed), strokes = artist.hatching(5)
  for edit stroke in strokes { stroke.truncate(rng.below(1 << rng.below(10))) }
  if rng.chance(0.3) { strokes.grow_by(2, strokes[4]) }
  strokes
}

fn Drawing.of(take strokes: List<List<Sample>>) -> Drawing {
  var history = History.new(), bounds: List<Int> = [history.bytes.size]
  for stroke in strokes {
    history.add(stroke)
    bounds.push(history.bytes.size)
  }

  Drawing { strokes, bytes: history.bytes, bounds }
}

fn Drawing.after(self, accident: Accident, edit rng: Rng) -> List<u8> {
  from = rng.between(@bounds[0], @bytes.size - 1)
  to = min(from + 1 + rng.below(1 << rng.below(9)), @bytes.size)
  index = rng.below(@strokes.size)
  (start, end) = (@bounds[index], @bounds[index + 1])
  match accident {
    :zeros => @spliced(from, to, List.filled(to - from, u8(0)))
    :ones => @spliced(from, to, List.filled(to - from, u8(0xff)))
    :noise => @spliced(from, to, rng.bytes(to - from))
    :bytes_twice => @spliced(to, to, @bytes[from..to])
    :bytes_left_out => @spliced(from, to, [])
    :stroke_twice => @spliced(end, end, @bytes[start..end])
    :stroke_left_out => @spliced(start, end, [])
    :strokes_swapped => {
      next_end = @bounds.get(index + 2) else end
      @spliced(start, next_end, concat([@bytes[end..next_end], @bytes[start..end]]))
    }

    // The strokes from here on were saved after one that's since been undone and drawn again.
    :stale_strokes => {
      var earlier = copy @strokes
      for edit sample in earlier[index] { sample.x += 1 }
      undone = Drawing.of(earlier)
      @spliced(end, @bytes.size, undone.bytes[undone.bounds[index + 1]..])
    }
  }
}

fn Drawing.spliced(self, from: Int, to: Int, bytes: [u8]) -> List<u8> {
  concat([@bytes[..from], bytes, @bytes[to..]])
}

fn Drawing.is_read_soundly(self, bytes: [u8]) -> Bool {
  intact = @bounds[1..].count(end => bytes.starts_with(@bytes[..end]))
  start = @bounds[intact]
  (found, failure) = read(bytes)
  found == @strokes[..intact]
    and if bytes.size == start {
      failure is none
    } else {
      failure == :damaged(start) or failure == :truncated(start)
    }
}

fn read(bytes: [u8]) -> (List<List<Sample>>, ReadError?) {
  var found = List<List<Sample>>()
  {
    for stroke in Reader.new(bytes) { found.push(stroke) }
  } catch failure {
    return (found, failure)
  }

  (found, none)
}
