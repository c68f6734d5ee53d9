// A lossless coder for tablet strokes. Add each stroke to a History as the pen lifts, and save its
// bytes. To get the strokes back, pass those to `decode` or a Reader.

pub module

import system
import ./codec/sample
import ./codec/section { Section }
import ./codec/stream

pub type Sample = sample.Sample
pub type Reader = stream.Reader
pub type ReadError = stream.ReadError

// A drawing's strokes, packed in the order that they were drawn.
pub type History { pub readonly bytes: List<u8>, section: Section }

pub fn History.new() -> History {
  History { bytes: copy stream.header[..], section: Section.new() }
}

// Packs a stroke onto the end of the stream. It may have any number of samples, even none.
pub fn History.add(edit self, stroke: [Sample]) {
  stream.put_record(edit @bytes, @section.pack(stroke))
}

// Returns all of a stream's strokes. A byte can hold hundreds of samples, so limit their total if
// the stream isn't trusted.
pub fn decode(bytes: [u8], max_samples: Size = system.default_decode_limit) -> List<List<Sample>>
    fails ReadError {
  Reader.new(bytes, max_samples).list()
}
