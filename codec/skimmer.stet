// Finds a stream's sections by reading only its headers.

import ./header { HeaderCoder }
import ./record { ReadError, Record, read_record, signature }

// Where a section's records lie, and how much is in them.
pub data Span { start: Size, end: Size, strokes: Size = 0, samples: Size = 0 }

pub type Skimmer {
  stream: [u8],
  offset: Size = signature.size,
  headers: HeaderCoder = HeaderCoder.new(),
  samples_left: Size,

  // Why it stopped before the stream's end. That only counts if the spans before it can be
  // unpacked.
  pub readonly failure: ReadError? = none,
}

pub fn Skimmer.new(stream: [u8], max_samples: Size) -> Skimmer fails ReadError {
  if not stream.starts_with(signature) { fail :unknown_format }
  Skimmer { stream, samples_left: max_samples }
}

// Returns the next section, or as much of it as can be read. It reports where each record starts.
pub fn Skimmer.next_span(edit self, found_record: fn(Size)) -> Span? {
  var span = Span { start: @offset, end: @offset }
  while @offset < @stream.size and @failure is none {
    Record { header, end, .. } = read_record(
      @stream, @offset, @headers, @samples_left,
    ) catch failure {
      @failure = failure
      break
    }

    found_record(@offset)
    @offset = end
    @samples_left -= header.size
    @headers.learn(header)
    span = Span { ..span, end, strokes: span.strokes + 1, samples: span.samples + header.size }
    if @headers.starts_section() { break }
  }

  if span.strokes == 0 { none } else { span }
}
