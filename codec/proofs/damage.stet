// What tells a cut from damage, in version 2.

part of record

// Whether these bytes stop short of the end of their first record, with nothing else wrong so far.
pub spec fn looks_cut(bytes: [u8]) -> Bool {
  guard = bytes.first() else return true
  body = bytes[guard_size..]
  if leb128.end(body, 0) == 0 { return guard >= 32 and body.size < 8 - Int(guard) / 32 }
  is_guarded(bytes) and leb128.first(body) > 0 and stated_size(bytes) > bytes.size
}

// Whether these bytes start with neither a sound record nor one that's cut short.
pub spec fn is_damaged(bytes: [u8], previous: u32) -> Bool {
  not looks_cut(bytes) and not is_sound(bytes, stated_size(bytes), previous)
}

pub spec fn flipped(bytes: [u8], at: Int, bit: Int) -> [u8] {
  require 0 <= at < bytes.size, 0 <= bit < 8

  bytes.with_item_at(at, bytes[at] ^ (u8(1) << bit))
}

pub proof fn cut_record_looks_cut(record: [u8], previous: u32, size: Int) {
  require is_record(record, :checked(previous)), 0 <= size < record.size
  claim looks_cut(record[..size])

  starts_with_record(record, record.size, previous)
  if size > 0 {
    same_prefix(record[..size][guard_size..], record[guard_size..])
  }
}

// The record is the first `size` of these bytes.
pub proof fn flip_damages_record(bytes: [u8], size: Int, previous: u32, at: Int, bit: Int) {
  require 0 <= at < size <= bytes.size, 0 <= bit < 8, is_record(bytes[..size], :checked(previous))
  claim is_damaged(flipped(bytes, at, bit), previous)

  spec after = flipped(bytes, at, bit)
  spec width = leb128.end(bytes[guard_size..], 0)
  starts_with_record(bytes, size, previous)
  flip_changes_remainder(bytes[at], bit)
  if at == 0 {
    prove after[guard_size..] == bytes[guard_size..]
    prove not is_guarded(after)
  } else if at <= width {
    spec prefix = bytes[guard_size..][..width]
    prove after[guard_size..][..width] == prefix.with_item_at(at - 1, after[at])
    prove after[guard_size..][..width].sum() == prefix.sum() - bytes[at] + after[at]
    prove not is_guarded(after)
  } else {
    spec prefix = bytes[guard_size..][..width]
    same_prefix(prefix, bytes[guard_size..])
    same_prefix(prefix, after[guard_size..])
    prove stated_size(after) == size
    spec check_at = size - check_size
    if at < check_at {
      prove after[..check_at] == bytes[..check_at].with_item_at(at, after[at])
      crc.crc32c_shows_change(previous, bytes[..check_at], at, after[at])
      prove after[check_at..size] == bytes[check_at..size]
      same_le_bytes(
        crc.crc32c_of(previous, bytes[..check_at]),
        crc.crc32c_of(previous, after[..check_at]),
      )
    } else {
      prove after[..check_at] == bytes[..check_at]
      prove after[check_at..size][at - check_at] != bytes[check_at..size][at - check_at]
    }
  }
}

proof fn flip_changes_remainder(byte: u8, bit: Int) {
  require 0 <= bit < 8
  claim (Int(byte ^ (u8(1) << bit)) - Int(byte)) % 31 != 0 by { cases bit }
}

proof fn same_le_bytes(a: u32, b: u32) { claim (a.le_bytes() == b.le_bytes()) == (a == b) }
