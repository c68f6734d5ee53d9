import ../tests/helpers { flips_of }

// A stream with one record, whose CRC carries on from `previous`.
fn stream_of(previous: u32, payload: [u8]) -> List<u8> {
  var stream = copy signature_v4[..]
  stream.put_le32(previous)
  put_record(edit stream, payload)
  stream
}

const record_start = 8

fn passes(bytes: [u8], previous: u32) -> Bool {
  _ = read_checked(bytes, 0, previous) catch _ { return false }
  true
}

fn some_flip_passes(bytes: [u8], previous: u32) -> Bool {
  flips_of(bytes, 0, bytes.size).any(((_, mended)) => passes(mended, previous))
}

test "every flip is found, in the guard, the prefix, the payload or the check" {
  payload = List.filled_by(each(0, 1, 9, 127), at => u8.wrap(37 * at))
  record = stream_of(5, payload)[record_start..]
  later = List.filled(each(0, 9), u8(0))
  for (_, bytes) in flips_of(concat([record, later]), 0, record.size) {
    expect is_one_flip_off(bytes, 5)
  }
}

test "a flip is found just when trying each one finds it" (
  previous: u32,
  payload: [u8; 3],
  changes: [(u8, u8); 2],
) {
  var bytes = copy stream_of(previous, payload)[record_start..]
  for (at, bit) in changes { bytes[Int(at) % bytes.size] ^= u8.wrap(1 << (bit % 12)) }
  if passes(bytes, previous) { return }
  expect is_one_flip_off(bytes, previous) == some_flip_passes(bytes, previous)
}

test "a flip in a size is damage, even if the rest of its record is zeros" {
  var stream = stream_of(0xd7fbc825, [])
  expect stream[record_start..] == [0xe1, 1, 0, 0, 0, 0]
  stream[record_start + 1] = 0
  expect read_record(stream, record_start, HeaderCoder.new(), 0) fails :damaged(8)
}
