// Finds a stream's sections by reading only its headers.

import ./header { HeaderCoder }
import ./record {
  ReadError, Record, framed_with_one_more, has_signature, is_framed, may_be_cut, may_reach,
  reaches_past_record, read_record, signature_size,
}

// Where a section's records lie, and how much is in them.
pub data Span { start: Size, end: Size, strokes: Size = 0, samples: Size = 0, new_units: Size = 0 }

pub type Skimmer {
  pub readonly stream: [u8],
  pub readonly offset: Size = signature_size,
  headers: HeaderCoder = HeaderCoder.new(),
  pub readonly samples_left: Size,

  // Why it stopped before the stream's end. That only counts if the spans before it can be
  // unpacked.
  pub readonly failure: ReadError? = none,
}
  claim @offset <= @stream.size and may_reach(@stream, @offset)
  claim if @failure is some(:truncated(start)) { may_be_cut(@stream, start) }

pub spec fn Skimmer.has_stopped(self) -> Bool { @offset == @stream.size or @failure is not none }

pub fn Skimmer.new(stream: [u8], max_samples: Size) -> Skimmer fails ReadError {
  claim if succeeds {
    result.stream == stream and result.failure is none and is_framed(stream, [], result.offset)
  }

  claim never fails :truncated(_)

  if not has_signature(stream) { fail :unknown_format }
  Skimmer { stream, samples_left: max_samples }
}

// Returns the next section, or as much of it as can be read. It notes where each record starts.
pub fn Skimmer.next_span(edit self, edit starts: List<Size>) -> Span? {
  claim @stream == old @stream
  claim if is_framed(@stream, old starts, old @offset) { is_framed(@stream, starts, @offset) }
  claim if result is some(span) {
    span.start == old @offset
      and span.start < span.end
      and span.end == @offset
      and span.samples + @samples_left == old @samples_left
  } else {
    @offset == old @offset and @samples_left == old @samples_left and @has_stopped()
  }

  var span = Span { start: @offset, end: @offset }
  while @offset < @stream.size and @failure is none {
    invariant @stream == old @stream and span.start == old @offset and span.end == @offset
    invariant span.strokes <= span.end - span.start
      and (span.strokes > 0 or span.end == span.start and span.samples == 0)
    invariant span.samples + @samples_left == old @samples_left

    // It only moves past records that pass.
    invariant may_reach(@stream, @offset)

    Record { header, end, .. } = read_record(
      @stream, @offset, @headers, @samples_left,
    ) catch failure {
      @failure = failure
      break
    }

    proof reaches_past_record(@stream, @offset, end)
    starts.push(@offset)
    @offset = end
    @samples_left -= header.size
    if header.units is some(units) and @headers.units.is_news(units) { span.new_units += 1 }
    @headers.learn(header)
    span = Span { ..span, end, strokes: span.strokes + 1, samples: span.samples + header.size }
    if @headers.starts_section() { break }
  }

  if span.strokes == 0 { none } else { span }
}
