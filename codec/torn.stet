// Tells a save that ends in zeros from damage, in a stream that has checks.

part of record

// CRC-32C's, with its bits reversed.
const polynomial: u32 = 0x82f6_3b78

// Whether a record that doesn't pass is one that a save left unfinished, with zeros for the rest.
fn is_torn(bytes: [u8], previous: u32) -> Bool {
  proved require is_damaged(bytes, previous)
  claim result == looks_torn(bytes, previous)

  written = bytes[..(bytes.find_last_where(byte => byte != 0) else -1) + 1]
  _ = read_checked(written, 0, previous) catch failure {
    // A whole record can end in zeros too, and a flip in it mustn't be passed off as a cut.
    return failure is :truncated(_) and not is_one_flip_off(bytes, previous)
  }

  false
}

// Whether flipping one bit would make a record pass that doesn't.
fn is_one_flip_off(bytes: [u8], previous: u32) -> Bool {
  proved require not starts_sound(bytes, previous)
  claim result == has_one_flip(bytes, previous)

  // A size that passes its guard has no flip in it.
  if mismatch_of(bytes, bytes, previous) is some((mismatch, size)) {
    proof one_flip_in_check(bytes, previous)
    return comes_from_one_flip(mismatch, size)
  }

  for at in 0..min(bytes.size, guard_size + max_width) {
    for bit in 0..8 {
      invariant every lower in 0..bit { not mends(bytes, previous, at, lower) }

      var head = copy bytes.first_items(guard_size + max_width)
      head[at] ^= u8(1) << bit
      proof flip_mends_size(bytes, previous, at, bit)
      if mismatch_of(head, bytes, previous) is some((0, _)) { return true }
    }
  }

  proof one_flip_in_size(bytes, previous)
  false
}

// Reads a record with the guard and the prefix from `head` in place of its own. Returns the bits
// that are wrong in its check, and the size of its payload and check.
fn mismatch_of(head: [u8], bytes: [u8], previous: u32) -> (u32, Size)? {
  spec whole = head + bytes[min(head.size, bytes.size)..]
  spec payload_start = guard_size + leb128.end(whole[guard_size..], 0)

  proved require min(bytes.size, guard_size + max_width) <= head.size <= bytes.size
  claim (result is not none) == has_extent(whole)
  claim if result is some((mismatch, size)) {
    size == stated_size(whole) - payload_start
      and if whole[payload_start..] == bytes[payload_start..] {
        mismatch == mismatch_in(whole, stated_size(whole), previous)
      }
  }

  proof if is_guarded(whole) { same_extent(whole, head) }
  proof if is_guarded(head) { same_extent(head, whole) }
  (at, payload_size) = read_size(head, 0) catch _ { return none }
  if payload_size > bytes.size - at - check_size { return none }
  check_at = at + Int(payload_size)
  check = crc.crc32c(crc.crc32c(previous, head[..at]), bytes[at..check_at])
  (check ^ bytes.load_le32(check_at), check_at + check_size - at)
}

// Whether a flip in a record's last `size` bytes gives this mismatch. That only depends on how far
// from the end it is: the last bit gives itself, and each earlier one is one shift further through
// the CRC.
fn comes_from_one_flip(mismatch: u32, size: Size) -> Bool {
  claim result == any distance in 0..8 * size { effect_of(distance) == mismatch }

  var effect = u32(1) << 31
  for distance in 0..8 * size {
    // This is what ties the loop to `mismatch_after_flip`.
    invariant effect == effect_of(distance)

    if effect == mismatch { return true }
    effect = (effect >> 1) ^ (polynomial * (effect & 1))
  }

  false
}
