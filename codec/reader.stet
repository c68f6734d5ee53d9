// Reads a stream a stroke at a time, so that a drawing can be replayed without holding all of it.
// It unpacks a batch of sections ahead, on several cores.

import parallel
import system
import ./cursor { Cursor, in_groups, unpack }
import ./header { section_work }
import ./record { ReadError, signature }
import ./sample { Sample }
import ./skimmer { Skimmer, Span }
import ./tape { Squeezed, Tape, room_for }
import ./unpacker { side_by_side }

// Each takes about a quarter of a megabyte. With fewer, the cores spend longer waiting for each
// other.
const sections_in_batch = 8 * side_by_side

// A section's tape, and where its group's part of the reader's steps begins.
type Recorded { tape: Tape, steps_start: Size }

pub type Reader {
  stream: [u8],
  pub readonly offset: Size,  // Where the next stroke starts.
  skimmer: Skimmer,
  tapes: Deque<Recorded> = Deque(),
  steps: List<Squeezed> = [],
}

// A byte can hold a thousand samples, so limit their total if the stream isn't trusted.
pub fn Reader.new(stream: [u8], max_samples: Size = system.default_decode_limit) -> Reader
    fails ReadError {
  Reader { stream, offset: signature.size, skimmer: Skimmer.new(stream, max_samples) }
}

pub Reader is Iterator {
  // A failure doesn't move the reader on, so it keeps failing in the same way.
  fn next(edit self) -> List<Sample>? fails ReadError {
    loop {
      if @tapes.is_empty() { @read_ahead() }
      edit playing = @tapes.first() else break
      if playing.tape.pop(@steps[playing.steps_start..]) is some((stroke, end)) {
        @offset = end
        return stroke
      }

      // A tape stops short at a stroke that couldn't be unpacked.
      if @offset < playing.tape.span.end { fail :damaged(@offset) }
      @tapes.pop_front()
    }

    if @skimmer.failure is some(failure) { fail failure }
    none
  }
}

fn Reader.read_ahead(edit self) {
  (stream, groups) = (@stream, in_groups(@next_batch()))
  var bounds: List<Int> = [0]
  for at, group in groups { bounds.push(bounds[at] + group.sum(room_for)) }

  // Batches differ a little, and this leaves room for a later one.
  needed = bounds[groups.size]
  if needed > @steps.size {
    @steps = []
    @steps = List<Squeezed>.filled(needed + needed / 32, [0, 0])
  }

  recorded = parallel.map_parts(
    edit @steps,
    bounds,
    (at, edit steps) => record(stream, groups[at], edit steps),
  )
  for at, tapes in take recorded {
    for tape in take tapes { @tapes.push_back(Recorded { tape, steps_start: bounds[at] }) }
  }
}

fn Reader.next_batch(edit self) -> List<Span> {
  // The first batch is small, for a caller who only wants a glimpse.
  limit = if @offset == signature.size { 1 } else { sections_in_batch }

  // A section may end with a stroke of any length, so the samples are limited too.
  var spans = List<Span>(), samples = 0, starts = List<Size>()
  while spans.size < limit and samples < limit * section_work {
    span = @skimmer.next_span(edit starts) else break
    spans.push(span)
    samples += span.samples
  }

  spans
}

// Damage in one section stops those beside it, so then each is done again by itself.
fn record(stream: [u8], spans: [Span], edit steps: [Squeezed]) -> List<Tape> {
  var tapes = List.filled_by(spans.size, at => Tape.new(spans[at], spans[..at].sum(room_for)))
  fill(edit tapes, edit steps, stream) catch _ {
    for at in 0..tapes.size {
      tapes[at].erase()
      fill(edit tapes[at..at + 1], edit steps, stream) catch _ {}
    }
  }

  tapes
}

fn fill(edit tapes: [Tape], edit steps: [Squeezed], stream: [u8]) {
  var cursors = tapes.map(tape => Cursor { offset: tape.span.start, end: tape.span.end })
  unpack(stream, edit cursors, (index, stroke, end) => tapes[index].push(edit steps, stroke, end))
}
