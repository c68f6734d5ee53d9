// Checks what the proofs leave out, against a plain list of strokes: whole drawings, deep undos,
// and streams that are cut or damaged. Its sessions cross many sections, and take each version in
// turn.
//
//   sessions COUNT

import penstroke { History, Sample, Stretches, decode }
import random { Rng }
import ../../demo/artist { Artist }
import ../../demo/sketch { stepped, window_stretches, windowed }
import ../helpers { Drawing, blank_in, ensure, garble, noise, read_and_open, whole_size }

// These lie around the sizes at which a stroke fills a section, or is too long for the trail.
const long_sizes = [16_368, 32_735, 32_736, 32_751, 32_752, 32_767, 32_768, 32_769, 32_770]

type Session {
  rng: Rng,
  artist: Artist,
  history: History,
  stretches: Stretches,  // These are given with every stroke, whether or not they fit.
  strokes: List<List<Sample>> = [],
}

fn main() {
  [count] = Env.args() else panic("say how many sessions to try")
  for seed in 0..(count.to_int() else panic("{count} isn't a count")) {
    Log.line("session {seed}")
    version = u8(1 << (seed % 3))
    var session = Session {
      rng: random.new(seed),
      artist: Artist.new(seed),
      history: blank_in(version),
      stretches: if seed % 2 == 0 { window_stretches() } else { Stretches {} },
    }

    for _ in 0..150 { session.act() }
    tidy = Drawing.new(version, session.strokes, session.stretches)
    session.check_whole(tidy)
    for _ in 0..3 {
      session.check_cut(tidy)
      session.check_damaged()
    }
  }
}

fn Session.act(edit self) {
  match @rng.below(8) {
    0 => @history = History.open(@history.bytes)
    1 => {
      index = @rng.below(@strokes.size + 1)
      ensure(@history.get(index) == @strokes.get(index), "get returns the stroke")
    }
    2 | 3 => for _ in 0..=@rng.below(1 << @rng.below(7)) {
      ensure(@history.undo() == @strokes.pop(), "undo returns the stroke")
    }
    else => for stroke in @next_strokes() {
      @history.add_stretched(stroke, @stretches)
      @strokes.push(stroke)
    }
  }
}

fn Session.next_strokes(edit self) -> List<List<Sample>> {
  match @rng.below(8) {
    0 => List.filled(@rng.between(1, 3), noise(edit @rng))
    1 => List.filled(@rng.below(1000), copy @artist.curve().first_items(@rng.below(6)))
    2 => copy @strokes.last_items(2)
    3 => {
      size = long_sizes[@rng.below(long_sizes.size)]
      var scribble = List<Sample>()
      while scribble.size < size { scribble.append(@artist.falter(@artist.curve())) }
      [@scaled(scribble[..size], way: @rng.below(8))]
    }
    4 | 5 => {
      way = @rng.below(4)
      @artist.passage().map(stroke => @scaled(stroke.first_items(1 << @rng.below(12)), way))
    }
    else => @artist.passage()
  }
}

// Now and then it has a value or two that stray.
fn Session.scaled(edit self, stroke: [Sample], way: Int) -> List<Sample> {
  var samples = match way {
    0 | 1 => windowed(stroke)
    2 => stepped(stroke)
    3 => stepped(stroke, zoom: i32(@rng.between(1, 40)))
    else => return copy stroke
  }

  while @rng.chance(0.2) {
    edit sample = samples[@rng.below(samples.size)]
    if @rng.chance(0.5) { sample.time += 1 } else { sample.x -= 1 }
  }

  samples
}

// The tidy drawing has just the strokes that are left, drawn in one go.
fn Session.check_whole(self, tidy: Drawing) {
  ensure(@history.bytes == tidy.bytes, "undoing and opening leave no trace")
  samples = Size(@strokes.sum(stroke => stroke.size))
  ensure(read_and_open(tidy.bytes, samples) == (@strokes, none), "the drawing comes back")
  if @strokes.find_last_where(stroke => stroke.size > 0) is some(last) {
    (found, failure) = read_and_open(tidy.bytes, samples - 1)
    ensure(
      found == @strokes[..last] and failure == :too_many_samples(tidy.bounds[last]),
      "limits hold",
    )
  }
}

fn Session.check_cut(edit self, tidy: Drawing) {
  cut = @rng.between(tidy.bounds[0], @history.bytes.size)
  whole = tidy.strokes_before(cut)
  (found, failure) = read_and_open(@history.bytes[..cut])
  ensure(found == @strokes[..whole], "a cut keeps the whole strokes")
  ensure(
    if cut == tidy.bounds[whole] {
      failure is none
    } else {
      failure == :truncated(tidy.bounds[whole])
    },
    "a cut inside a stroke is reported",
  )
}

// Damage near the end is the likeliest to go unnoticed.
fn Session.check_damaged(edit self) {
  if @strokes.is_empty() { return }
  var bytes = copy @history.bytes
  start = max(bytes.size - 1 - @rng.below(1 << @rng.below(22)), 4)
  garble(edit bytes[start..], edit @rng)
  (found, failure) = read_and_open(bytes)
  bytes.truncate(whole_size(bytes, failure))

  var history = History.open(bytes)
  kept = max(found.size - @rng.below(3), 0)
  for stroke in reverse found[kept..] {
    ensure(history.undo() == stroke, "undo returns what was read from a damaged stream")
  }

  later = @artist.passage()
  for stroke in later { history.add(stroke) }
  ensure(decode(history.bytes) == copy found[..kept] + later, "damage spoils no later stroke")
}
