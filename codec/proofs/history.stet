part of penstroke

import ../header { Header }
import ../units { counts_of, stand_for }

// Whether a stroke's record follows these bytes, and its cost is the true one. The size alone is
// that of the record that the stroke would have had without borrowing.
spec fn History.has_added(
  self,
  before: [u8],
  index: Int,
  coder: Section,
  stroke: [Sample],
  units: Units?,
  cost: Cost,
) -> Bool {
  opaque

  if @bytes.size != before.size + cost.size or cost.size < 0 or stroke.size > Size.max_items() {
    return false
  }

  (points, framing) = (counts_of(points_of(stroke), units), record.framing_after(before))
  payload = record.payload_of(@bytes[before.size..], framing)
  @bytes == before + record.record_of(payload, framing)
    and any size: Size {
      size == coder.size_alone(points, units)
        and cost.size_alone == record.record_size(size, framing)
    }
    and any header: Header {
      header.units == units
        and coder.packs_as(points, header, payload)
        and if header.loan is some(loan) {
          cost.borrowed_from is some(source) and source == index - 1 - loan.age
        } else {
          cost.borrowed_from is none
        }
    }
}

// Whether this is `before` with these strokes added, all of which are still on the trail.
internal spec fn History.is_ahead(self, before: History, strokes: [List<Sample>]) -> Bool {
  (turns, count) = (@trail.turns, before.starts.size)
  if @starts.size != count + strokes.size or @trail.depth() < strokes.size { return false }
  first = turns.size - strokes.size
  @bytes.starts_with(before.bytes)
    and record.start_at(@starts, @bytes.size, count) == before.bytes.size
    and every at in count..@starts.size { @starts[at] >= before.bytes.size }
    and identical(
      if strokes.is_empty() { @trail.coder } else { turns[first].before },
      before.trail.coder,
    )
    and every at, stroke in strokes {
      stand_for(turns[first + at].stroke.points, turns[first + at].stroke.units, stroke)
    }
}

internal proof fn History.adds_one_way(
  self,
  other: History,
  before: History,
  stroke: [Sample],
  offers: Offers,
  cost: Cost,
  other_cost: Cost,
) {
  spec coder = before.trail.coder
  spec units = coder.units_for(points_of(stroke), offered(before.bytes, offers))

  require @has_added(before.bytes, before.starts.size, coder, stroke, units, cost)
  require other.has_added(before.bytes, before.starts.size, coder, stroke, units, other_cost)

  claim @bytes == other.bytes and cost == other_cost

  spec framing = record.framing_after(before.bytes)
  spec payload = record.payload_of(@bytes[before.bytes.size..], framing)
  spec other_payload = record.payload_of(other.bytes[before.bytes.size..], framing)
  spec counts = counts_of(points_of(stroke), units)
  prove every header: Header {
    every other_header: Header {
      if header.units == other_header.units
          and coder.packs_as(counts, header, payload)
          and coder.packs_as(counts, other_header, other_payload) {
        header == other_header and payload == other_payload
      }
    }
  } by {
    coder.packs_one_way(counts, (header, payload), (other_header, other_payload))
  }
}

internal proof fn History.has_same_starts(self, other: History) {
  require @bytes == other.bytes
  claim @starts == other.starts

  record.framed_one_way(@bytes, @starts, other.starts)
}

internal proof fn History.shows_flip(self, at: Int, bit: Int) {
  require record.has_checks(@bytes), 0 <= at < @bytes.size, 0 <= bit < 8

  spec after = record.flipped(@bytes, at, bit)

  claim not record.may_reach(after, after.size)
  claim every offset in 0..after.size + 1 { not record.may_be_cut(after, offset) }

  record.flip_damages_stream(@bytes, @starts, at, bit)
}
