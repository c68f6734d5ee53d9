// A lossless coder for tablet strokes. Add each stroke to a History as the pen lifts, and save its
// bytes. To get the strokes back, pass those to `decode` or a Reader.

pub module

must only panic explicitly

part codec/proofs/history

import system
import ./codec/growth { Growth, with_room }
import ./codec/header { section_work }
import ./codec/point { points_of }
import ./codec/reader
import ./codec/record
import ./codec/sample
import ./codec/section { Section }
import ./codec/stream
import ./codec/stretch { Offers, is_misfit, no_offers, sort_out }
import ./codec/trail { Trail }
import ./codec/units { Units }

pub type Sample = sample.Sample
pub type Reader = reader.Reader
pub type ReadError = record.ReadError
pub type Stretch = stretch.Stretch
pub type Stretches = stretch.Stretches
pub type Rounding = stretch.Rounding
pub type InvalidStretch = stretch.InvalidStretch
pub type Field = stretch.Field

// How many bytes a stroke added to the stream, how many it would have added without borrowing, and
// the index of the stroke whose motion it borrowed.
pub data Cost { size: Int, size_alone: Int, borrowed_from: Int? }

// What a stroke cost, and the fields whose stretches didn't fit it, in the order of a Sample's.
pub data Added { cost: Cost, misfits: List<Field> }

// A drawing's strokes, packed in the order that they were drawn.
pub type History {
  pub readonly bytes: List<u8>,
  starts: List<Size>,  // Where each stroke's record starts.
  section_starts: List<Size>,
  trail: Trail,
  bytes_growth: Growth<u8> = Growth<u8>.new(),
  starts_growth: Growth<Size> = Growth<Size>.new(),
}
  claim record.is_framed(@bytes, @starts, @bytes.size)
  claim @bytes_growth.follows(@bytes) and @starts_growth.follows(@starts)

pub fn History.new() -> History {
  claim result.bytes == record.signature_v4

  History {
    bytes: copy record.signature_v4[..],
    starts: [],
    section_starts: [],
    trail: Trail.new(Section.new()),
  }
}

// Carries on from a saved stream, in the version that it's in. Its strokes can be undone like any
// others.
pub fn History.open(bytes: [u8], max_samples: Size = system.default_decode_limit) -> History
    fails ReadError {
  claim if succeeds {
    result.bytes == bytes and record.may_reach(bytes, bytes.size)
  }

  claim if fails :truncated(offset) { record.may_be_cut(bytes, offset) }
  claim never panics
  claim terminates

  stream.Contents { starts, section_starts, section } = stream.scan(bytes, max_samples)
  (roomy_bytes, bytes_growth) = with_room(bytes)
  (roomy_starts, starts_growth) = with_room(starts)
  History {
    bytes: roomy_bytes,
    starts: roomy_starts,
    section_starts,
    trail: Trail.new(section),
    bytes_growth,
    starts_growth,
  }
}

pub fn History.stroke_count(self) -> Size { @starts.size }

// Packs a stroke onto the end of the stream. It may have any number of samples, even none.
pub fn History.add(edit self, stroke: [Sample]) -> ignorable Cost {
  claim never panics
  claim terminates
  claim if result.borrowed_from is none {
    result.size == result.size_alone
  } else {
    result.size < result.size_alone
  }

  claim @bytes.size == old @bytes.size + result.size
  claim @bytes.starts_with(old @bytes)
  claim @has_grown(old self, stroke, no_offers, result)

  @pack(stroke, no_offers)
}

// The same, for a stroke whose numbers were stretched. A stretch that doesn't fit is ignored.
pub fn History.add_stretched(edit self, stroke: [Sample], stretches: Stretches) -> ignorable Added {
  claim never panics
  claim terminates
  claim @has_grown(old self, stroke, sort_out(stretches, stroke).0, result.cost)
  claim result.misfits == sort_out(stretches, stroke).1
  claim every field: Field {
    result.misfits.has(field) == is_misfit(stretches, field, stroke)
  }

  (offers, misfits) = sort_out(stretches, stroke)
  Added { cost: @pack(stroke, offers), misfits }
}

// All that adding a stroke does.
internal spec fn History.has_grown(
  self,
  before: History,
  stroke: [Sample],
  offers: Offers,
  cost: Cost,
) -> Bool {
  require stroke.size <= Size.max_items()

  count = before.starts.size
  (if cost.borrowed_from is none {
    cost.size == cost.size_alone
  } else {
    cost.size < cost.size_alone
  })
    and @bytes.size == before.bytes.size + cost.size
    and @bytes.starts_with(before.bytes)
    and @starts.size == count + 1
    and @starts[..count] == before.starts
    and @starts[count] == before.bytes.size
    and @has_added(
      before.bytes,
      count,
      before.trail.coder,
      stroke,
      before.trail.coder.units_for(points_of(stroke), offered(before.bytes, offers)),
      cost,
    )
    and if stroke.size < section_work { @trail.has_drawn(before.trail, stroke) }
}

fn History.pack(edit self, stroke: [Sample], offers: Offers) -> Cost {
  claim @has_grown(old self, stroke, offers, result)

  (latest, framing) = (@starts.size - 1, record.framing_after(@bytes))
  if @trail.starts_section() { @section_starts.push(@bytes.size) }
  @starts.push(@bytes.size)
  packed = @trail.pack(stroke, offered(@bytes, offers))
  record.put_record(edit @bytes, packed.payload)
  proof record.framed_with_one_more(old @bytes, old @starts, old @bytes.size, @bytes, @bytes.size)

  size = record.record_size(packed.payload.size, framing)
  @bytes_growth.keep_up(edit @bytes, size)
  @starts_growth.keep_up(edit @starts, 1)
  Cost {
    size,
    size_alone: record.record_size(packed.size_alone, framing),
    borrowed_from: packed.header.loan.map(loan => latest - loan.age),
  }
}

// Before version 4 a stroke has no units, so there's nothing to offer.
fn offered(bytes: [u8], offers: Offers) -> Offers? {
  if record.has_units(bytes) { offers } else { none }
}

// Removes the latest stroke and returns it, or returns none if there are no strokes. To redo it,
// add it again.
pub fn History.undo(edit self) -> ignorable List<Sample>? {
  claim terminates
  claim (result is none) == (old @starts).is_empty()
  claim if (old @starts).last() is some(last) {
    @bytes == (old @bytes).first_items(last) and @starts + [last] == old @starts
  } else {
    @bytes == old @bytes and @starts.is_empty()
  }

  claim if (old @trail).depth() > 0 and not (old @starts).is_empty() {
    result is some(stroke) and @trail.has_undone(old @trail, stroke)
  }

  start = try @starts.last()
  proof record.framed_with_one_fewer(@bytes, @starts)
  stroke = @trail.pop() else @lay_new_trail()
  @bytes_growth.truncate(edit @bytes, start)
  @starts_growth.truncate(edit @starts, @starts.size - 1)
  if @section_starts.last() == start { @section_starts.pop() }
  stroke
}

// Going back to the stream unpacks up to a whole section, so one trip serves this many undos. With
// more, each trip would have more strokes to learn from again.
const undos_per_trip = 16

// Unpacks the latest stroke, and lays a trail through those just before it for the next undos.
fn History.lay_new_trail(edit self) -> List<Sample> {
  require not @starts.is_empty()

  (stroke, trail) = @revisit(max(@starts.size - undos_per_trip, 0), @starts.size - 1)
  @trail = trail
  stroke
}

// Unpacks one stroke, counting from 0. For many in order, a Reader is much faster.
pub fn History.get(self, index: Int) -> List<Sample>? {
  claim terminates

  if 0 <= index < @starts.size { @revisit(index, index).0 } else { none }
}

// Returns the stroke at `last`, and a trail to it from `first`, or from the start of its section.
fn History.revisit(self, first: Size, last: Size) -> (List<Sample>, Trail) {
  require first <= last < @starts.size

  sections_before = @section_starts.partition_point(start => start <= @starts[last])
  section_start = @section_starts[..sections_before].last() else record.signature_size
  end = @starts.get(last + 1) else @bytes.size
  stream.revisit(@bytes, section_start, max(@starts[first], section_start), end) catch _ {
    panic("a History only holds strokes that it can read")
  }
}

// Returns all of a stream's strokes. A byte can hold a thousand samples, so limit their total if
// the stream isn't trusted.
pub fn decode(bytes: [u8], max_samples: Size = system.default_decode_limit) -> List<List<Sample>>
    fails ReadError {
  claim if succeeds { record.may_reach(bytes, bytes.size) }
  claim if fails :truncated(offset) { record.may_be_cut(bytes, offset) }
  claim never panics
  claim terminates

  var strokes = List<List<Sample>>(), unread = Reader.new(bytes, max_samples)
  loop {
    decreases (unread.bytes_ahead(), unread.strokes_ready())

    strokes.push(unread.next() else return strokes)
  }
}
