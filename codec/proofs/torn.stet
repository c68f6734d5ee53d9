// What tells a save that ends in zeros from a flipped bit.

part of record

pub spec fn without_end_zeros(bytes: [u8]) -> [u8] {
  claim result.is_prefix_of(bytes) and result.last() != 0
  claim every at in result.size..bytes.size { bytes[at] == 0 }

  if bytes.last() == 0 { without_end_zeros(bytes[..bytes.size - 1]) } else { bytes }
}

// Whether these bytes would start with a sound record, if one of their bits were flipped.
pub spec fn has_one_flip(bytes: [u8], previous: u32) -> Bool {
  opaque

  any at in 0..bytes.size {
    any bit in 0..8 { mends(bytes, previous, at, bit) }
  }
}

spec fn mends(bytes: [u8], previous: u32, at: Int, bit: Int) -> Bool {
  opaque

  0 <= at < bytes.size and 0 <= bit < 8 and starts_sound(flipped(bytes, at, bit), previous)
}

// Whether a record that doesn't pass counts as cut short, because of the zeros at the end.
pub spec fn looks_torn(bytes: [u8], previous: u32) -> Bool {
  is_damaged(bytes, previous)
    and looks_cut(without_end_zeros(bytes))
    and not has_one_flip(bytes, previous)
}

// Whether these bytes start with a size that passes its guard, and are long enough for it.
spec fn has_extent(bytes: [u8]) -> Bool {
  is_guarded(bytes) and leb128.first(bytes[guard_size..]) > 0 and stated_size(bytes) <= bytes.size
}

// The bits that are wrong in the check of a record of this size.
spec fn mismatch_in(bytes: [u8], size: Int, previous: u32) -> u32 {
  require check_size <= size <= bytes.size

  crc.crc32c_of(previous, bytes[..size - check_size]) ^ bytes.load_le32(size - check_size)
}

// The mismatch that a flip gives, if this many of its record's bits come after it.
spec fn effect_of(distance: Int) -> u32 { crc.Crc.shift_bits(0x8000_0000, polynomial, distance) }

proof fn sound_is_no_mismatch(bytes: [u8], previous: u32) {
  claim starts_sound(bytes, previous)
    == (has_extent(bytes) and mismatch_in(bytes, stated_size(bytes), previous) == 0)
}

proof fn register_after_flip(register: u32, data: [u8], at: Int, bit: Int, count: Int) {
  require 0 <= at < data.size, 0 <= bit < 8, 0 <= count <= data.size
  decreases count

  spec before = crc.Crc.register_after(register, polynomial, data, count)

  claim crc.Crc.register_after(register, polynomial, flipped(data, at, bit), count)
    == if count <= at { before } else { before ^ effect_of(8 * (count - at) + 31 - bit) }

  if count > 0 {
    register_after_flip(register, data, at, bit, count - 1)
    spec fed = crc.Crc.register_after(register, polynomial, data, count - 1) ^ u32(data[count - 1])
    spec distance = 8 * (count - 1 - at) + 31 - bit
    if count > at {
      effect_in_check(31 - bit)
      prove crc.Crc.register_after(register, polynomial, flipped(data, at, bit), count - 1)
          ^ u32(flipped(data, at, bit)[count - 1])
        == fed ^ effect_of(distance)

      crc.shift_bits_xor(fed, effect_of(distance), polynomial, 8)
      crc.shift_bits_add(0x8000_0000, polynomial, distance, 8)
    }
  }
}

proof fn effect_in_check(distance: Int) {
  require 0 <= distance < 32
  decreases distance
  claim effect_of(distance) == u32(1) << (31 - distance)

  if distance > 0 { effect_in_check(distance - 1) }
}

proof fn flip_in_word(word: [u8], at: Int, bit: Int) {
  require word.size == 4, 0 <= at < 4, 0 <= bit < 8
  claim flipped(word, at, bit).load_le32(0) == word.load_le32(0) ^ (u32(1) << (8 * at + bit))
}

proof fn mismatch_after_flip(bytes: [u8], size: Int, previous: u32, at: Int, bit: Int) {
  require check_size <= size <= bytes.size, 0 <= at < size, 0 <= bit < 8
  claim mismatch_in(flipped(bytes, at, bit), size, previous)
    == mismatch_in(bytes, size, previous) ^ effect_of(8 * (size - at) - 1 - bit)

  spec check_at = size - check_size
  spec after = flipped(bytes, at, bit)
  if at < check_at {
    prove after[..check_at] == flipped(bytes[..check_at], at, bit)
    register_after_flip(~previous, bytes[..check_at], at, bit, check_at)
  } else {
    effect_in_check(8 * (size - at) - 1 - bit)
    flip_in_word(bytes[check_at..size], at - check_at, bit)
    prove after.load_le32(check_at)
      == bytes.load_le32(check_at) ^ effect_of(8 * (size - at) - 1 - bit)
  }
}

// Bytes that start with the same guard and prefix state the same size.
proof fn same_extent(bytes: [u8], other: [u8]) {
  require is_guarded(bytes)
  require bytes[..guard_size + leb128.end(bytes[guard_size..], 0)].is_prefix_of(other)
  claim is_guarded(other)
    and leb128.end(other[guard_size..], 0) == leb128.end(bytes[guard_size..], 0)
    and leb128.first(other[guard_size..]) == leb128.first(bytes[guard_size..])

  spec prefix = bytes[guard_size..][..leb128.end(bytes[guard_size..], 0)]
  same_prefix(prefix, bytes[guard_size..])
  same_prefix(prefix, other[guard_size..])
}

proof fn guard_shows_flip(bytes: [u8], at: Int, bit: Int) {
  require is_guarded(bytes), 0 <= at <= leb128.end(bytes[guard_size..], 0), 0 <= bit < 8
  claim not is_guarded(flipped(bytes, at, bit))

  spec after = flipped(bytes, at, bit)
  spec width = leb128.end(bytes[guard_size..], 0)
  flip_changes_remainder(bytes[at], bit)
  if at >= guard_size {
    prove after[guard_size..][..width]
      == bytes[guard_size..][..width].with_item_at(at - guard_size, after[at])
  }
}

// If a size passes its guard, only a flip in the payload or the check can mend its record.
proof fn flip_mends_check(bytes: [u8], previous: u32, at: Int, bit: Int) {
  require has_extent(bytes), not starts_sound(bytes, previous), 0 <= at < bytes.size, 0 <= bit < 8

  spec size = stated_size(bytes)
  spec width = leb128.end(bytes[guard_size..], 0)
  spec after = flipped(bytes, at, bit)

  claim mends(bytes, previous, at, bit)
    == (width < at < size
      and mismatch_in(bytes, size, previous) == effect_of(8 * (size - at) - 1 - bit))

  sound_is_no_mismatch(bytes, previous)
  sound_is_no_mismatch(after, previous)
  if at <= width {
    guard_shows_flip(bytes, at, bit)
  } else {
    same_extent(bytes, after)
    if at < size { mismatch_after_flip(bytes, size, previous, at, bit) }
  }
}

proof fn one_flip_in_check(bytes: [u8], previous: u32) {
  require has_extent(bytes), not starts_sound(bytes, previous)

  spec size = stated_size(bytes)
  spec bits = 8 * (size - guard_size - leb128.end(bytes[guard_size..], 0))
  spec mismatch = mismatch_in(bytes, size, previous)

  claim has_one_flip(bytes, previous) == any distance in 0..bits { effect_of(distance) == mismatch }

  prove every distance in 0..bits {
    if effect_of(distance) == mismatch { has_one_flip(bytes, previous) }
  } by {
    flip_mends_check(bytes, previous, size - 1 - distance / 8, 7 - distance % 8)
  }

  prove every at in 0..bytes.size {
    every bit in 0..8 {
      if mends(bytes, previous, at, bit) {
        any distance in 0..bits { effect_of(distance) == mismatch }
      }
    }
  } by {
    flip_mends_check(bytes, previous, at, bit)
  }
}

// Otherwise, only a flip in the guard or the prefix can.
proof fn flip_mends_size(bytes: [u8], previous: u32, at: Int, bit: Int) {
  require not has_extent(bytes), 0 <= at < bytes.size, 0 <= bit < 8

  spec after = flipped(bytes, at, bit)

  claim if has_extent(after) { at <= leb128.end(after[guard_size..], 0) <= max_width }
  claim mends(bytes, previous, at, bit)
    == (has_extent(after) and mismatch_in(after, stated_size(after), previous) == 0)

  if has_extent(after) and at > leb128.end(after[guard_size..], 0) { same_extent(after, bytes) }
}

proof fn one_flip_in_size(bytes: [u8], previous: u32) {
  require not has_extent(bytes)
  claim every at in guard_size + max_width..bytes.size {
    every bit in 0..8 { not mends(bytes, previous, at, bit) }
  } by {
    flip_mends_size(bytes, previous, at, bit)
  }
}

// With zeros in place of all but its first bytes, a record looks cut once they're taken off.
pub proof fn torn_record_looks_cut(record: [u8], previous: u32, size: Int, torn: [u8]) {
  require is_record(record, :checked(previous)), 0 <= size < record.size
  require record[..size].is_prefix_of(torn), every at in size..torn.size { torn[at] == 0 }
  claim looks_cut(without_end_zeros(torn))

  cut_record_looks_cut(record, previous, without_end_zeros(torn).size)
}
