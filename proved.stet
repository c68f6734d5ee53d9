// Laws that involve more than one call. They add strokes with any stretches, and the first says
// that `add` is the same as giving none.

import ./codec/block { Block }
import ./codec/hatching { kept_one_way }
import ./codec/header { HeaderCoder }
import ./codec/model { Model }
import ./codec/point { points_of }
import ./codec/range_coder { Place }
import ./codec/record {
  cut_record_looks_cut, flip_damages_record, flipped, framing_after, has_checks, has_units,
  put_record, read_record, record_size, has_one_flip, starts_sound, torn_record_looks_cut,
}
import ./codec/section { Section }
import ./codec/stretch { Offers, no_offers, sort_out, without }
import ./codec/units { counts_of, values_of }
import ./codec/unpacker { Unpacker, advance }
import ./penstroke { Field, History, Sample, Stretches, decode }

pub fn add_gives_no_stretches(before: History, stroke: [Sample]) -> Bool {
  claim result

  var history = copy before, other = copy before
  cost = history.add(stroke)
  added = other.add_stretched(stroke, Stretches {})
  proof history.adds_one_way(other, before, stroke, no_offers, cost, added.cost)
  history.bytes == other.bytes and cost == added.cost and added.misfits.is_empty()
}

// A stretch that doesn't fit leaves the stream and the cost as if it hadn't been given.
pub fn a_misfit_changes_nothing(
  before: History,
  stroke: [Sample],
  stretches: Stretches,
  field: Field,
) -> Bool {
  claim result

  var history = copy before, tidy = copy before
  added = history.add_stretched(stroke, stretches)
  if not added.misfits.has(field) { return true }
  tidy_added = tidy.add_stretched(stroke, without(stretches, field))

  spec offers = sort_out(stretches, stroke).0
  prove offers == sort_out(without(stretches, field), stroke).0
  proof history.adds_one_way(tidy, before, stroke, offers, added.cost, tidy_added.cost)
  history.bytes == tidy.bytes and added.cost == tidy_added.cost
}

// In version 1 or 2, no stretch changes anything.
pub fn an_old_drawing_ignores_stretches(
  before: History,
  stroke: [Sample],
  stretches: Stretches,
) -> Bool {
  require not has_units(before.bytes)
  claim result

  var history = copy before, plain = copy before
  added = history.add_stretched(stroke, stretches)
  cost = plain.add(stroke)
  proof history.adds_one_way(plain, before, stroke, no_offers, added.cost, cost)
  history.bytes == plain.bytes and added.cost == cost
}

pub fn undo_restores_the_stream(before: History, stroke: [Sample], stretches: Stretches) -> Bool {
  claim result

  var history = copy before
  history.add_stretched(stroke, stretches)
  history.undo()
  history.bytes == before.bytes and history.stroke_count() == before.stroke_count()
}

// A stroke can still be undone after a later one has come and gone.
pub fn undo_goes_further_back(
  before: History,
  first: [Sample],
  second: [Sample],
  stretches: [Stretches; 2],
) -> Bool {
  claim result

  var history = copy before
  history.add_stretched(first, stretches[0])
  history.add_stretched(second, stretches[1])
  history.undo()
  history.undo()
  history.bytes == before.bytes
}

// Undo returns each of the last eight strokes, and the next is packed as if they'd never been
// drawn. A longer stroke, or one from further back, is unpacked from the stream instead.
pub fn undos_leave_no_trace(
  before: History,
  mistakes: [List<Sample>],
  next: [Sample],
  stretches: [Stretches; 9],
) -> Bool {
  require mistakes.size <= 8, mistakes.all(stroke => stroke.size < 32_768)
  claim result

  var history = copy before, tidy = copy before
  for at, stroke in mistakes {
    invariant history.is_ahead(before, mistakes[..at])

    history.add_stretched(stroke, stretches[at])
  }

  for at, stroke in reverse mistakes {
    invariant history.is_ahead(before, mistakes[..at])

    if history.undo() != stroke { return false }
  }

  added = history.add_stretched(next, stretches[8])
  tidy_added = tidy.add_stretched(next, stretches[8])
  proof history.adds_one_way(
    tidy,
    before,
    next,
    sort_out(stretches[8], next).0,
    added.cost,
    tidy_added.cost,
  )
  added == tidy_added and history.bytes == tidy.bytes
}

// Opening a history's bytes finds the same strokes, so undo cuts them at the same place.
pub fn opening_finds_the_strokes(saved: History) -> Bool {
  claim result

  var history = copy saved, opened = History.open(saved.bytes) catch _ { return true }
  proof opened.has_same_starts(history)
  if opened.stroke_count() != history.stroke_count() { return false }
  for _ in 0..saved.stroke_count() {
    proof opened.has_same_starts(history)
    opened.undo()
    history.undo()
    if opened.bytes != history.bytes { return false }
  }

  true
}

// A stroke that's packed into a record is unpacked exactly, and both sides learn the same from it,
// so the same goes for the next. This makes the calls that a History and a Reader make for one
// stroke. Finding a stream's sections, and handing out their records, is only tested.
pub fn a_stroke_comes_back(
  before: Section,
  stroke: [Sample],
  stretches: Stretches,
  take stream: List<u8>,
  later: [u8],
) -> ProofOnly<Bool> {
  claim succeeds and result

  var packing = copy before, block = Block.new(), spare = Box.of(Model.new())
  offers: Offers? = if has_units(stream) { sort_out(stretches, stroke).0 } else { none }
  units = packing.units_for(points_of(stroke), offers)
  counts = counts_of(points_of(stroke), units)
  spec points = counts
  packed = packing.pack(edit block, edit spare, counts, units)
  start = stream.size
  put_record(edit stream, packed.payload)
  spec end = stream.size
  spec written = stream[start..]
  stream.extend(later)

  spec header = packed.header
  proof { unfold before.packs_as(points, header, packed.payload) }

  prove before.wrote(points, header, packed.payload) and stream[start..end] == written
  prove before.headers.written(Place.new(), header).holds(packed.payload)

  var unpacking = copy before, unpackers = [Unpacker.new()]
  record = read_record(stream, start, unpacking.headers, stroke.size)
  unpacking.start_unpacking(edit unpackers[0], record.header, record.decoder)
  advance(edit unpackers)
  prove before.is_read_by(unpackers[0], points, header)
  kept = unpacking.finish_unpacking(edit unpackers[0], edit block, record.header)
  samples = values_of(kept.points, kept.units)

  proof if packed.kept is some(packed_kept) {
    kept_one_way(kept, packed_kept)
    before.teaches_one_thing(packing, unpacking, kept)
  }

  proof_only(samples == stroke and record.end == end and identical(unpacking, packing))
}

// In version 2 or 4, a record with any one bit flipped is reported as damaged, at its start.
pub fn a_flip_is_damage(
  take stream: List<u8>,
  payload: [u8],
  later: [u8],
  at: Size,
  bit: Int,
  headers: HeaderCoder,
  max_samples: Size,
) -> Bool {
  require has_checks(stream), 0 <= bit < 8
  claim result

  start = stream.size
  spec before = stream
  put_record(edit stream, payload)
  end = stream.size
  if at < start or at >= end { return true }
  stream.extend(later)
  spec sound = stream[start..]
  stream[at] ^= u8(1) << bit

  proof if framing_after(before) is :checked(previous) {
    flip_damages_record(sound, end - start, previous, at - start, bit)
  }

  _ = read_record(stream, start, headers, max_samples) catch failure {
    return failure == :damaged(start)
  }

  false
}

// In version 2 or 4, a record that's cut anywhere is reported as cut short, at its start.
pub fn a_cut_is_a_cut(
  take stream: List<u8>,
  payload: [u8],
  cut: Size,
  headers: HeaderCoder,
  max_samples: Size,
) -> Bool {
  require has_checks(stream)
  claim result

  start = stream.size
  spec before = stream
  put_record(edit stream, payload)
  if cut <= start or cut >= stream.size { return true }

  proof if framing_after(before) is :checked(previous) {
    cut_record_looks_cut(stream[start..], previous, cut - start)
  }

  _ = read_record(stream[..cut], start, headers, max_samples) catch failure {
    return failure == :truncated(start)
  }

  false
}

// The same goes if any number of zeros follow the cut, unless they leave a record that passes its
// check, or is one flipped bit from passing.
pub fn a_cut_before_zeros_is_a_cut(
  take stream: List<u8>,
  payload: [u8],
  cut: Size,
  zeros: Size,
  headers: HeaderCoder,
  max_samples: Size,
) -> ProofOnly<Bool> {
  require has_checks(stream)
  claim result

  start = stream.size
  :checked(previous) = framing_after(stream) else return proof_only(false)
  put_record(edit stream, payload)
  if cut < start or cut >= stream.size { return proof_only(true) }
  spec whole = stream[start..]
  stream.truncate(cut)
  stream.grow_by(zeros, 0)
  proof torn_record_looks_cut(whole, previous, cut - start, stream[start..])

  var is_cut = false
  _ = read_record(stream, start, headers, max_samples) catch failure {
    is_cut = failure == :truncated(start)
  }

  proof_only(
    is_cut or starts_sound(stream[start..], previous) or has_one_flip(stream[start..], previous),
  )
}

pub proof fn a_check_takes_five_bytes(payload_size: Size, previous: u32) {
  claim record_size(payload_size, :checked(previous)) == record_size(payload_size, :plain) + 5
}

// With any one bit flipped, a drawing in version 2 or 4 doesn't decode or open, and isn't called
// cut short.
pub fn a_flip_never_passes(history: History, at: Size, bit: Int, max_samples: Size) -> Bool {
  require has_checks(history.bytes), at < history.bytes.size, 0 <= bit < 8
  claim result

  var bytes = copy history.bytes, refusals = 0
  bytes[at] ^= u8(1) << bit
  proof history.shows_flip(at, bit)
  _ = decode(bytes, max_samples) catch failure { refusals += Int(failure is not :truncated(_)) }
  _ = History.open(bytes, max_samples) catch failure {
    refusals += Int(failure is not :truncated(_))
  }

  refusals == 2
}
