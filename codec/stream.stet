// What a History needs from its stream: to scan all of it, and to go back to any stroke.

import parallel
import ./cursor { Cursor, Damage, in_groups, unpack, unpack_spans }
import ./record { ReadError, is_framed, may_be_cut, may_reach }
import ./sample { Sample }
import ./section { Section }
import ./skimmer { Skimmer, Span }
import ./trail { Trail }
import ./units { values_of }
import ./unpacker { side_by_side }

// Where each record and each section starts, and the section as the last stroke left it.
pub data Contents { starts: List<Size>, section_starts: List<Size>, section: Section }

// Unpacks every stroke, to be sure that each can be.
pub fn scan(stream: [u8], max_samples: Size) -> Contents fails ReadError {
  claim if succeeds { is_framed(stream, result.starts, stream.size) }
  claim if succeeds { may_reach(stream, stream.size) }
  claim if fails :truncated(offset) { may_be_cut(stream, offset) }

  var skimmer = Skimmer.new(stream, max_samples), starts = List<Size>(), spans = List<Span>()
  loop {
    invariant skimmer.stream == stream and is_framed(stream, starts, skimmer.offset)
    decreases stream.size - skimmer.offset

    spans.push(skimmer.next_span(edit starts) else break)
  }

  var endings = parallel.map(in_groups(spans), group => unpack_group(stream, group)) catch damage {
    fail :damaged(damage.offset)
  }

  if skimmer.failure is some(failure) { fail failure }
  section = if endings.pop() is some(some(last)) { last.value } else { Section.new() }
  Contents { starts, section_starts: spans.map(span => span.start), section }
}

// Returns the section at the stream's end, if these spans reach it.
fn unpack_group(stream: [u8], spans: [Span]) -> Box<Section>? fails Damage {
  require spans.size <= side_by_side

  var cursors = unpack_spans(stream, spans, (_, _, _) => {})
  last = try cursors.pop()
  if last.end == stream.size { Box.of(last.section) } else { none }
}

// Unpacks the records in start..end, which lie in the section that begins at `section_start`.
// Returns the last one's stroke, and a trail through the others.
pub fn revisit(stream: [u8], section_start: Size, start: Size, end: Size) -> (List<Sample>, Trail) {
  var cursors = [Cursor { offset: section_start, end: start }]
  unpack(stream, edit cursors, (_, _, _) => {})

  var trail = Trail.new(cursors[0].section), last = List<Sample>()
  cursors[0].end = end
  unpack(stream, edit cursors, (_, stroke, reached) => {
    if reached < end {
      trail.retrace(stroke)
    } else {
      last = values_of(stroke.points, stroke.units)
    }
  })

  (last, trail)
}
