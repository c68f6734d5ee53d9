// What tells a cut from damage, in a stream that has checks.

part of record

// Whether these bytes stop short of the end of their first record, with nothing else wrong so far.
pub spec fn looks_cut(bytes: [u8]) -> Bool {
  guard = bytes.first() else return true
  body = bytes[guard_size..]
  if leb128.end(body, 0) == 0 { return guard >= 32 and body.size < 8 - Int(guard) / 32 }
  is_guarded(bytes) and leb128.first(body) > 0 and stated_size(bytes) > bytes.size
}

pub spec fn starts_sound(bytes: [u8], previous: u32) -> Bool {
  is_sound(bytes, stated_size(bytes), previous)
}

// Whether these bytes start with neither a sound record nor one that's cut short.
pub spec fn is_damaged(bytes: [u8], previous: u32) -> Bool {
  not looks_cut(bytes) and not starts_sound(bytes, previous)
}

pub spec fn counts_as_cut(bytes: [u8], previous: u32) -> Bool {
  looks_cut(bytes) or looks_torn(bytes, previous)
}

pub spec fn flipped(bytes: [u8], at: Int, bit: Int) -> [u8] {
  require 0 <= at < bytes.size, 0 <= bit < 8

  bytes.with_item_at(at, bytes[at] ^ (u8(1) << bit))
}

pub proof fn cut_record_looks_cut(record: [u8], previous: u32, size: Int) {
  require is_record(record, :checked(previous)), 0 <= size < record.size
  claim looks_cut(record[..size])

  starts_with_record(record, record.size, previous)
  if size > 0 {
    same_prefix(record[..size][guard_size..], record[guard_size..])
  }
}

// The record is the first `size` of these bytes.
pub proof fn flip_damages_record(bytes: [u8], size: Int, previous: u32, at: Int, bit: Int) {
  require 0 <= at < size <= bytes.size, 0 <= bit < 8, is_record(bytes[..size], :checked(previous))
  claim is_damaged(flipped(bytes, at, bit), previous)
  claim has_one_flip(flipped(bytes, at, bit), previous)

  spec after = flipped(bytes, at, bit)
  spec width = leb128.end(bytes[guard_size..], 0)
  spec prefix = bytes[guard_size..][..width]
  spec check_at = size - check_size
  starts_with_record(bytes, size, previous)

  prove flipped(after, at, bit) == bytes
  prove mends(after, previous, at, bit)

  // The guard catches a flip in itself or in the prefix.
  if at <= width { guard_shows_flip(bytes, at, bit) }

  // Any later flip leaves the check where it was, and that catches it.
  if at > width {
    same_prefix(prefix, bytes[guard_size..])
    same_prefix(prefix, after[guard_size..])
    prove stated_size(after) == size
    if at < check_at {
      crc.crc32c_shows_change(previous, bytes[..check_at], at, after[at])
    }
  }
}

proof fn flip_changes_remainder(byte: u8, bit: Int) {
  require 0 <= bit < 8
  claim (Int(byte ^ (u8(1) << bit)) - Int(byte)) % 31 != 0
}

// Where the sound records end that follow one another from `start`.
pub spec fn sound_end(stream: [u8], start: Int) -> Int {
  opaque

  require stream.size <= Size.max_items()
  decreases stream.size - start

  if start < 0 or start >= stream.size { return start }
  :checked(previous) = framing_after(stream[..start]) else return start
  size = stated_size(stream[start..])
  if is_sound(stream[start..], size, previous) { sound_end(stream, start + size) } else { start }
}

// Whether a reader may get to this offset. With checks, it only passes sound records.
pub spec fn may_reach(stream: [u8], offset: Int) -> Bool {
  require stream.size <= Size.max_items()

  has_signature(stream)
    and signature_size <= offset <= stream.size
    and if has_checks(stream) {
      sound_end(stream, offset) == sound_end(stream, signature_size)
    }
}

// Whether a reader may say that the stream is cut short at this offset.
pub spec fn may_be_cut(stream: [u8], offset: Int) -> Bool {
  require stream.size <= Size.max_items()

  may_reach(stream, offset)
    and if framing_after(stream[..offset]) is :checked(previous) {
      counts_as_cut(stream[offset..], previous)
    }
}

pub proof fn reaches_past_record(stream: [u8], start: Int, end: Int) {
  require stream.size <= Size.max_items()
  require may_reach(stream, start), start < end <= stream.size
  require is_record(stream[start..end], framing_after(stream[..start]))
  claim may_reach(stream, end)

  if framing_after(stream[..start]) is :checked(previous) {
    starts_with_record(stream[start..], end - start, previous)
  }
}

// With a flip at `at`, a reader that gets to one of the records before it will stop at that one.
proof fn stops_at_flip(stream: [u8], starts: [Size], index: Int, at: Int, bit: Int) {
  require stream.size <= Size.max_items()
  require is_framed(stream, starts, stream.size), has_checks(stream)
  require 0 <= index < starts.size,
    signature_size <= starts[index] <= at < stream.size,
    0 <= bit < 8
  decreases starts.size - index

  spec after = flipped(stream, at, bit)
  spec stop = sound_end(after, starts[index])

  claim starts[index] <= stop <= at
  claim framing_after(after[..stop]) is :checked(check) and not counts_as_cut(after[stop..], check)

  spec start = starts[index]
  spec end = start_at(starts, stream.size, index + 1)
  if framing_after(stream[..start]) is :checked(previous) {
    if at < end {
      flip_damages_record(stream[start..], end - start, previous, at - start, bit)
    } else {
      starts_with_record(after[start..], end - start, previous)
      stops_at_flip(stream, starts, index + 1, at, bit)
    }
  }
}

// With any one bit flipped, a stream that has checks is neither whole nor cut short.
pub proof fn flip_damages_stream(stream: [u8], starts: [Size], at: Int, bit: Int) {
  require stream.size <= Size.max_items()
  require is_framed(stream, starts, stream.size), has_checks(stream)
  require 0 <= at < stream.size, 0 <= bit < 8

  spec after = flipped(stream, at, bit)

  claim not may_reach(after, after.size)
  claim every offset in 0..after.size + 1 { not may_be_cut(after, offset) }

  // The signatures are two bits apart, so a flip in one never gives another.
  if at >= signature_size { stops_at_flip(stream, starts, 0, at, bit) }
}
