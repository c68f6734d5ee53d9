// Unpacks the records of several sections at once.

import system
import ./block { Block }
import ./hatching { Kept, Loan }
import ./range_coder { Invalid }
import ./record { Record, read_record }
import ./section { Section }
import ./skimmer { Span }
import ./unpacker { Unpacker, advance, side_by_side }

// A place in a stream, the section as it is there, and where to stop.
pub data Cursor { offset: Size, end: Size, section: Section = Section.new() }

// Splits sections into even groups to unpack side by side. The number of groups suits two cores or
// four.
pub fn in_groups(spans: [Span]) -> List<List<Span>> {
  count = min(spans.size.ceil_div(side_by_side).round_up(4), spans.size)
  List.filled_by(count, at => copy spans[spans.size * at / count..spans.size * (at + 1) / count])
}

// Which cursor an unpacker is working for, and the record that it's on, if any.
type Job { cursor: Size, record: (Loan?, Size)? = none }

// Moves each cursor to its end. Each stroke is reported with its cursor's index and its record's
// end. After a failure, one of the cursors is at a damaged record, and none has a section that can
// be used.
pub fn unpack(stream: [u8], edit cursors: [Cursor], found: fn(Size, Kept, Size)) fails Invalid {
  require cursors.size <= side_by_side

  var jobs = List.filled_by(cursors.size, cursor => Job { cursor })
  var unpackers = List.filled_by(cursors.size, _ => Unpacker.new()), block = Block.new()
  while not jobs.is_empty() {
    for slot in reverse 0..jobs.size {
      if not unpackers[slot].is_done() { continue }
      edit cursor = cursors[jobs[slot].cursor]
      if jobs[slot].record is some((loan, end)) {
        found(
          jobs[slot].cursor,
          cursor.section.finish_unpacking(edit unpackers[slot], edit block, loan),
          end,
        )
        cursor.offset = end
      }

      if cursor.offset == cursor.end {
        jobs.swap_remove(slot)
        unpackers.swap_remove(slot)
        continue
      }

      Record { header, decoder, end } = read_record(
        stream, cursor.offset, cursor.section.headers, system.no_limit,
      ) catch _ {
        fail Invalid {}
      }

      cursor.section.start_unpacking(edit unpackers[slot], header, decoder)
      jobs[slot].record = (header.loan, end)
    }

    advance(edit unpackers)
  }
}
