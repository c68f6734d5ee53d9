// Reads a stream a stroke at a time, so that a drawing can be replayed without holding all of it.
// It unpacks a batch of sections ahead, on several cores.

import parallel
import system
import ./cursor { in_groups, unpack_spans }
import ./header { section_work }
import ./record { ReadError, may_be_cut, may_reach, signature_size }
import ./sample { Sample }
import ./skimmer { Skimmer, Span }
import ./tape { Squeezed, Tape, room_for }
import ./unpacker { side_by_side }

// Each takes about a quarter of a megabyte. With fewer, the cores spend longer waiting for each
// other.
const sections_in_batch = 8 * side_by_side

// A tape keeps a copy of each stroke's units that are new. This many count as one more section.
const units_in_section = 512

// A section's tape, and where its group's part of the reader's steps begins.
type Queued { tape: Tape, steps_start: Size }

pub type Reader {
  pub readonly offset: Size,  // Where the next stroke starts.
  skimmer: Skimmer,
  tapes: Deque<Queued> = Deque(),
  steps: List<Squeezed> = [],
}
  claim every queued in @tapes { queued.steps_start + queued.tape.room_end <= @steps.size }

// The stream that it reads.
pub spec fn Reader.source(self) -> [u8] { @skimmer.stream }

// How many bytes it has yet to skim, and how many strokes it has unpacked but not returned.
pub spec fn Reader.bytes_ahead(self) -> Int { @skimmer.stream.size - @skimmer.offset }

pub spec fn Reader.strokes_ready(self) -> Int {
  claim result >= 0

  @tapes.items().sum(queued => queued.tape.left())
}

// A byte can hold a thousand samples, so limit their total if the stream isn't trusted.
pub fn Reader.new(stream: [u8], max_samples: Size = system.default_decode_limit) -> Reader
    fails ReadError {
  claim if succeeds { result.source() == stream }
  claim never fails :truncated(_)
  claim never panics

  Reader { offset: signature_size, skimmer: Skimmer.new(stream, max_samples) }
}

pub Reader is Iterator {
  // A failure doesn't move the reader on, so it keeps failing in the same way.
  fn next(edit self) -> List<Sample>? fails ReadError {
    claim @source() == (old self).source()
    claim if succeeds and result is none { may_reach(@source(), @source().size) }
    claim if fails :truncated(offset) { may_be_cut(@source(), offset) }
    claim never panics
    claim terminates
    claim if succeeds and result is not none {
      @bytes_ahead() < (old self).bytes_ahead()
        or @bytes_ahead() == (old self).bytes_ahead()
          and @strokes_ready() < (old self).strokes_ready()
    }

    loop {
      invariant @bytes_ahead() < (old self).bytes_ahead()
        or @bytes_ahead() == (old self).bytes_ahead()
          and @strokes_ready() <= (old self).strokes_ready()
      decreases (@bytes_ahead(), @tapes.size)

      if @tapes.is_empty() { @read_ahead() }
      edit playing = @tapes.first() else break
      if playing.tape.pop(@steps[playing.steps_start..]) is some((stroke, end)) {
        @offset = end
        return stroke
      }

      // A tape stops short at a stroke that couldn't be unpacked.
      if @offset < playing.tape.span.end { fail :damaged(@offset) }
      @tapes.pop_front()
    }

    if @skimmer.failure is some(failure) { fail failure }
    none
  }
}

fn Reader.read_ahead(edit self) {
  proved require @tapes.is_empty()
  claim @source() == (old self).source()
  claim if @tapes.is_empty() { @skimmer.has_stopped() }
  claim @bytes_ahead() < (old self).bytes_ahead()
    or @bytes_ahead() == (old self).bytes_ahead() and @tapes.is_empty()

  (stream, groups) = (@skimmer.stream, in_groups(@next_batch()))
  bounds = bounds_of(groups)

  // Batches differ a little, and this leaves room for a later one.
  needed = bounds[groups.size]
  if needed > @steps.size {
    @steps = []
    @steps = List<Squeezed>.filled(needed + needed / 32, [0, 0])
  }

  filled = parallel.map_parts(
    edit @steps,
    bounds,
    (at, edit steps) => tapes_of(stream, groups[at], edit steps),
  )
  prove every at, tapes in filled { have_room(tapes, bounds[at + 1] - bounds[at]) }
  for at, tapes in take filled {
    invariant at == 0 or not @tapes.is_empty()

    for tape in take tapes { @tapes.push_back(Queued { tape, steps_start: bounds[at] }) }
  }
}

// Where each group's part of the steps begins, and where the last one ends.
fn bounds_of(groups: [List<Span>]) -> List<Int> {
  proved require groups.size <= sections_in_batch,
    every group in groups { group.size <= side_by_side }
  claim result.size == groups.size + 1
    and result[groups.size] <= groups.size * side_by_side * section_work
  claim every bound in result { 0 <= bound <= result[groups.size] }
  claim every at, group in groups { result[at + 1] == result[at] + room_in(group) }

  var bounds: List<Int> = [0]
  for at, group in groups {
    invariant bounds.size == at + 1 and bounds[at] <= at * side_by_side * section_work
    invariant every bound in bounds { 0 <= bound <= bounds[at] }

    bounds.push(bounds[at] + group.sum(room_for))
  }

  bounds
}

spec fn room_in(spans: [Span]) -> Int {
  claim 0 <= result <= spans.size * section_work

  spans.sum(room_for)
}

spec fn have_room(tapes: [Tape], steps: Int) -> Bool {
  every tape in tapes { tape.room_end <= steps }
}

fn Reader.next_batch(edit self) -> List<Span> {
  claim result.size <= sections_in_batch and identical(@tapes, old @tapes)
  claim @source() == (old self).source() and if result.is_empty() { @skimmer.has_stopped() }
  claim @bytes_ahead() < (old self).bytes_ahead()
    or @bytes_ahead() == (old self).bytes_ahead() and result.is_empty()

  // The first batch is small, for a caller who only wants a glimpse.
  limit = if @offset == signature_size { 1 } else { sections_in_batch }

  // A section may end with a stroke of any length, so the samples are limited too.
  var spans = List<Span>(), samples = 0, new_units = 0, starts = List<Size>()
  while spans.size + new_units / units_in_section < limit and samples < limit * section_work {
    span = @skimmer.next_span(edit starts) else break
    spans.push(span)
    samples += span.samples
    new_units += span.new_units
  }

  spans
}

// Returns a tape for each section. The first that's damaged stops short there, and `next` never
// gets past it.
fn tapes_of(stream: [u8], spans: [Span], edit steps: [Squeezed]) -> List<Tape> {
  proved require spans.size <= side_by_side, room_in(spans) <= steps.size
  claim have_room(result, steps.size) and result.size == spans.size

  var tapes = List<Tape>(), room_start: Size = 0
  for at, span in spans {
    invariant tapes.size == at
      and room_start == room_in(spans[..at])
      and have_room(tapes, room_start)

    tapes.push(Tape.new(span, room_start))
    room_start += room_for(span)
  }

  _ = unpack_spans(stream, spans, (index, stroke, end) => {
    invariant have_room(tapes, steps.size)

    tapes[index].push(edit steps, stroke, end)
  }) catch _ {}

  tapes
}
