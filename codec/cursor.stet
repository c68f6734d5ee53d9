// Unpacks the records of several sections at once.

import system
import ./block { Block }
import ./hatching { Kept }
import ./header { Header }
import ./range_coder { Invalid }
import ./record { Record, read_record }
import ./section { Section }
import ./skimmer { Span }
import ./unpacker { Unpacker, advance, side_by_side }

// A place in a stream, the section as it is there, and where to stop.
pub data Cursor { offset: Size, end: Size, section: Section = Section.new() }

// Splits sections into even groups to unpack side by side. The number of groups suits two cores or
// four.
pub fn in_groups(spans: [Span]) -> List<List<Span>> {
  claim result.size <= spans.size and every group in result { group.size <= side_by_side }
  claim spans.is_empty() or not result.is_empty()
  claim every group in result { not group.is_empty() }

  count = min(spans.size.ceil_div(side_by_side).round_up(4), spans.size)
  List.filled_by(count, at => {
    (start, end) = group_bounds(spans.size, count, at)
    copy spans[start..end]
  })
}

fn group_bounds(size: Size, count: Size, at: Size) -> (Size, Size) {
  require at < count, size <= side_by_side * count
  claim result.0 <= result.1 <= size and result.1 - result.0 <= side_by_side
  claim if count <= size { result.0 < result.1 }

  (Int(i128(size) * at / count), Int(i128(size) * (at + 1) / count))
}

// Where a stroke starts that can't be unpacked.
pub data Damage { offset: Size }

// Unpacks whole sections side by side, and returns a cursor at the end of each. It reports each
// stroke once, as `unpack` does, including all of those before the first that's damaged.
pub fn unpack_spans(stream: [u8], spans: [Span], found: fn(Size, Kept, Size)) -> List<Cursor>
    fails Damage {
  require spans.size <= side_by_side

  var cursors = spans.map(cursor_over)
  unpack(stream, edit cursors, found) catch _ {
    // Damage in one section stops those beside it, so each is done again by itself.
    for index, span in spans {
      reported = cursors[index].offset
      cursors[index] = cursor_over(span)
      unpack(stream, edit cursors[index..index + 1], (_, stroke, end) => {
        if end > reported { found(index, stroke, end) }
      }) catch _ {
        fail Damage { offset: cursors[index].offset }
      }
    }
  }

  cursors
}

fn cursor_over(span: Span) -> Cursor { Cursor { offset: span.start, end: span.end } }

// Which cursor an unpacker is working for, and the record that it's on, if any.
type Job { cursor: Size, record: (Header, Size)? = none }

// How much of the stream a job could have left to read.
spec fn Job.left(self, stream_size: Int) -> Int {
  claim result > 0

  if @record is some((_, end)) { max(stream_size - end, 0) + 1 } else { max(stream_size, 0) + 2 }
}

// Whether each job has its own cursor, and an unpacker that's free or has that cursor's model.
spec fn are_paired(jobs: [Job], unpackers: [Unpacker], cursors: [Cursor]) -> Bool {
  jobs.size == unpackers.size and jobs.size <= side_by_side and every slot, job in jobs {
    job.cursor < cursors.size
      and (every other in 0..slot { jobs[other].cursor != job.cursor })
      and if job.record is some((header, _)) {
        cursors[job.cursor].section.has_model_for(header.loan)
      } else {
        unpackers[slot].is_free()
      }
  }
}

// Moves each cursor to its end. Each stroke is reported with its cursor's index and its record's
// end. After a failure, one of the cursors is at a damaged record, and none has a section that can
// be used.
pub fn unpack(stream: [u8], edit cursors: [Cursor], found: fn(Size, Kept, Size)) fails Invalid {
  require cursors.size <= side_by_side

  var jobs = List.filled_by(cursors.size, cursor => Job { cursor })
  var unpackers = List.filled_by(cursors.size, _ => Unpacker.new()), block = Block.new()
  while not jobs.is_empty() {
    invariant are_paired(jobs, unpackers, cursors)
    invariant jobs.is_empty() or any unpacker in unpackers { unpacker.left() == 0 }
    decreases jobs.sum(job => job.left(stream.size))

    spec left = jobs.sum(job => job.left(stream.size))
    for slot in reverse 0..jobs.size {
      invariant are_paired(jobs, unpackers, cursors) and slot <= jobs.size
      invariant every later in slot..jobs.size { jobs[later].record is not none }
      invariant jobs.sum(job => job.left(stream.size)) <= left
      invariant jobs.sum(job => job.left(stream.size)) < left
        or any at in 0..slot { unpackers[at].left() == 0 }

      if not unpackers[slot].is_done() { continue }
      edit cursor = cursors[jobs[slot].cursor]
      if jobs[slot].record is some((header, end)) {
        stroke = cursor.section.finish_unpacking(edit unpackers[slot], edit block, header)
        found(jobs[slot].cursor, stroke, end)
        cursor.offset = end
      }

      if cursor.offset == cursor.end {
        jobs.swap_remove(slot)
        unpackers.swap_remove(slot)
        continue
      }

      Record { header, decoder, end } = read_record(
        stream, cursor.offset, cursor.section.headers, system.no_limit,
      ) catch _ {
        fail Invalid {}
      }

      cursor.section.start_unpacking(edit unpackers[slot], header, decoder)
      jobs[slot].record = (header, end)
    }

    advance(edit unpackers)
  }
}
