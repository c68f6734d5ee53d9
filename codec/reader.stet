// Reads a stream a stroke at a time, so that a drawing can be replayed without holding all of it.
// It unpacks a batch of sections ahead, on several cores.

import parallel
import system
import ./cursor { Cursor, unpack }
import ./header { section_work }
import ./record { ReadError, signature }
import ./sample { Sample }
import ./skimmer { Skimmer, Span }
import ./tape { Tape }
import ./unpacker { side_by_side }

// Each takes about a quarter of a megabyte. With fewer, the cores spend longer waiting for each
// other.
const sections_in_batch = 8 * side_by_side

pub type Reader {
  stream: [u8],
  pub readonly offset: Size,  // Where the next stroke starts.
  skimmer: Skimmer,
  batch: Deque<Unpacked> = Deque(),
}

// If a section is damaged, its tape has the strokes before the one that couldn't be read.
type Unpacked { tape: Tape, is_damaged: Bool = false }

// A byte can hold a thousand samples, so limit their total if the stream isn't trusted.
pub fn Reader.new(stream: [u8], max_samples: Size = system.default_decode_limit) -> Reader
    fails ReadError {
  Reader { stream, offset: signature.size, skimmer: Skimmer.new(stream, max_samples) }
}

pub Reader is Iterator {
  // A failure doesn't move the reader on, so it keeps failing in the same way.
  fn next(edit self) -> List<Sample>? fails ReadError {
    loop {
      if @batch.is_empty() { @read_ahead() }
      edit section = @batch.first() else break
      if section.tape.pop() is some((stroke, end)) {
        @offset = end
        return stroke
      }

      if section.is_damaged { fail :damaged(@offset) }
      @batch.pop_front()
    }

    if @skimmer.failure is some(failure) { fail failure }
    none
  }
}

fn Reader.read_ahead(edit self) {
  var spans = List<Span>(), samples = 0

  // A section may end with a stroke of any length, so the samples are limited too.
  while spans.size < sections_in_batch and samples < sections_in_batch * section_work {
    span = @skimmer.next_span(_ => {}) else break
    spans.push(span)
    samples += span.samples
  }

  stream = @stream
  groups = parallel.map(spans.chunks(side_by_side).list(), group => {
    together = unpack_together(stream, group)
    if not together[0].is_damaged { return together }
    group.flat_map(span => unpack_together(stream, [span]))
  })

  for group in take groups {
    for section in take group { @batch.push_back(section) }
  }
}

// If any of the sections is damaged, they're all marked as that.
fn unpack_together(stream: [u8], spans: [Span]) -> List<Unpacked> {
  var cursors = spans.map(span => Cursor { offset: span.start, end: span.end })
  var sections = spans.map(span => Unpacked { tape: Tape.new(span) })
  unpack(
    stream,
    edit cursors,
    (index, stroke, end) => sections[index].tape.push(stroke, end),
  ) catch _ {
    for edit section in sections { section.is_damaged = true }
  }

  sections
}
