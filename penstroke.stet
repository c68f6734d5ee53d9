// A lossless coder for tablet strokes. Add each stroke to a History as the pen lifts, and save its
// bytes. To get the strokes back, pass those to `decode` or a Reader.

pub module

import system
import ./codec/sample
import ./codec/section { Section }
import ./codec/stream { Place }
import ./codec/trail { Trail }

pub type Sample = sample.Sample
pub type Reader = stream.Reader
pub type ReadError = stream.ReadError

// How many bytes a stroke added to the stream, how many it would have added without borrowing, and
// the index of the stroke whose motion it borrowed.
pub data Cost { size: Int, size_alone: Int, borrowed_from: Int? }

// A drawing's strokes, packed in the order that they were drawn.
pub type History { pub readonly bytes: List<u8>, places: List<Place>, trail: Trail }

pub fn History.new() -> History {
  History { bytes: copy stream.signature[..], places: [], trail: Trail.new(Section.new()) }
}

// Carries on from a saved stream. Its strokes can be undone like any others.
pub fn History.open(bytes: [u8], max_samples: Size = system.default_decode_limit) -> History
    fails ReadError {
  claim if succeeds { result.bytes == bytes }

  (places, section) = stream.scan(bytes, max_samples)
  History { bytes, places, trail: Trail.new(section) }
}

pub fn History.stroke_count(self) -> Size { @places.size }

// Packs a stroke onto the end of the stream. It may have any number of samples, even none.
pub fn History.add(edit self, stroke: [Sample]) -> ignorable Cost {
  claim if result.borrowed_from is none {
    result.size == result.size_alone
  } else {
    result.size < result.size_alone
  }

  claim @bytes.size == old @bytes.size + result.size
  claim @bytes.starts_with(old @bytes)
  claim @places.size == old @places.size + 1 and @places[..old @places.size] == old @places
  claim @places[old @places.size].start == old @bytes.size

  latest = @places.size - 1
  @places.push(stream.next_place(@places, @trail.starts_section(), @bytes.size))
  packed = @trail.pack(stroke)
  stream.put_record(edit @bytes, packed.payload)
  Cost {
    size: stream.record_size(packed.payload.size),
    size_alone: stream.record_size(packed.size_alone),
    borrowed_from: packed.loan.map(loan => latest - loan.age),
  }
}

// Removes the latest stroke and returns it, or returns none if there are no strokes. To redo it,
// add it again.
pub fn History.undo(edit self) -> ignorable List<Sample>? {
  claim (result is none) == (old @places).is_empty()
  claim if (old @places).last() is some(last) {
    @bytes == (old @bytes).first_items(last.start) and @places + [last] == old @places
  } else {
    @bytes == old @bytes and @places.is_empty()
  }

  place = try @places.last()
  stroke = @trail.pop() else @lay_new_trail()
  @bytes.truncate(place.start)
  @places.pop()
  stroke
}

// Unpacks the latest stroke, and lays a trail through those just before it for the next undos.
fn History.lay_new_trail(edit self) -> List<Sample> {
  require not @places.is_empty()

  section_start = @places[@places.size - 1].section_start
  (stroke, trail) = @revisit(@places.last_items(16).filter(place => place.start >= section_start))
  @trail = trail
  stroke
}

// Unpacks one stroke, counting from 0. For many in order, a Reader is much faster.
pub fn History.get(self, index: Int) -> List<Sample>? { @revisit([try @places.get(index)]).0 }

fn History.revisit(self, places: [Place]) -> (List<Sample>, Trail) {
  stream.revisit(@bytes, places) catch _ { panic("a History only holds strokes that it can read") }
}

// Returns all of a stream's strokes. A byte can hold a thousand samples, so limit their total if
// the stream isn't trusted.
pub fn decode(bytes: [u8], max_samples: Size = system.default_decode_limit) -> List<List<Sample>>
    fails ReadError {
  Reader.new(bytes, max_samples).list()
}
