part of record

pub proof fn framed_with_one_more(
  before: [u8],
  starts: [Size],
  start: Size,
  stream: [u8],
  end: Int,
) {
  require before.size <= Size.max_items(), stream.size <= Size.max_items()
  require is_framed(before, starts, start), start <= before.size, start <= end <= stream.size
  require stream[..start] == before[..start]
  require is_record(stream[start..end], framing_after(before[..start]))
  claim is_framed(stream, starts + [start], end)
}

pub proof fn framed_with_one_fewer(stream: [u8], starts: [Size]) {
  require stream.size <= Size.max_items()
  require is_framed(stream, starts, stream.size), starts.size > 0

  spec last = starts[starts.size - 1]

  claim last < stream.size and is_framed(stream[..last], starts[..starts.size - 1], last)
}

// A stream's bytes say where its records start.
pub proof fn framed_one_way(stream: [u8], a: [Size], b: [Size]) {
  require stream.size <= Size.max_items()
  require is_framed(stream, a, stream.size), is_framed(stream, b, stream.size)
  claim a == b

  prove every at in 0..min(a.size, b.size) + 1 {
    start_at(a, stream.size, at) == start_at(b, stream.size, at)
  } by {
    if at > 0 {
      spec in_a = stream[a[at - 1]..start_at(a, stream.size, at)]
      spec in_b = stream[b[at - 1]..start_at(b, stream.size, at)]
      spec framing = framing_after(stream[..a[at - 1]])
      if in_a.size <= in_b.size {
        record_ends_once(in_a, in_b, framing)
      } else {
        record_ends_once(in_b, in_a, framing)
      }
    }
  }
}

// A record's first bytes say where it ends, whatever follows it.
proof fn record_ends_once(a: [u8], b: [u8], framing: Framing) {
  require is_record(a, framing), is_record(b, framing), a.is_prefix_of(b)
  claim a.size == b.size

  same_prefix(body_of(a, framing), body_of(b, framing))
}

proof fn same_prefix(short: [u8], long: [u8]) {
  require short.is_prefix_of(long)
  claim if leb128.end(short, 0) > 0 or 0 < leb128.end(long, 0) <= short.size {
    leb128.end(short, 0) == leb128.end(long, 0) and leb128.first(short) == leb128.first(long)
  }

  same_end(short, long, 0)
  same_value(short, long, leb128.end(short, 0))
}

proof fn same_end(short: [u8], long: [u8], at: Int) {
  require short.is_prefix_of(long), at >= 0
  decreases max(leb128.max_size - at, 0)
  claim leb128.end(long, at) == 0 or leb128.end(long, at) > at
  claim leb128.end(short, at)
    == if leb128.end(long, at) <= short.size { leb128.end(long, at) } else { 0 }

  if at < leb128.max_size { same_end(short, long, at + 1) }
}

proof fn same_value(short: [u8], long: [u8], size: Int) {
  require short.is_prefix_of(long), size <= short.size
  claim leb128.value(short, size) == leb128.value(long, size)
}

// The size that a checked record at the start of these bytes says it has.
spec fn stated_size(bytes: [u8]) -> Int {
  body = bytes[min(guard_size, bytes.size)..]
  guard_size + leb128.end(body, 0) + leb128.first(body) - 1 + check_size
}

// This is `is_record` of the first `size` bytes, as a reader finds it who doesn't know that size.
spec fn is_sound(bytes: [u8], size: Int, previous: u32) -> Bool {
  is_guarded(bytes)
    and leb128.first(bytes[guard_size..]) > 0
    and size == stated_size(bytes)
    and size <= bytes.size
    and bytes[size - check_size..size]
      == crc.crc32c_of(previous, bytes[..size - check_size]).le_bytes()
}

proof fn starts_with_record(bytes: [u8], size: Int, previous: u32) {
  require 0 <= size <= bytes.size
  claim is_record(bytes[..size], :checked(previous)) == is_sound(bytes, size, previous)
  claim if is_sound(bytes, size, previous) {
    payload_of(bytes[..size], :checked(previous))
      == bytes[guard_size + leb128.end(bytes[guard_size..], 0)..size - check_size]
  }

  if size >= guard_size + check_size {
    same_prefix(bytes[guard_size..size - check_size], bytes[guard_size..])
    same_prefix(bytes[guard_size..size], bytes[guard_size..])
  }
}
