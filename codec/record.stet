// A stream is a signature, and then a record for each stroke:
//
//   signature   the bytes "PEN", and the format's version, which is 1, 2 or 4
//   record      a body in version 1, and a guard, a body and a check in the others
//   guard       a byte that's worked out from the prefix, by `guard_of`
//   body        a prefix, which is the payload's size plus one in LEB128, and then the payload
//   check       the CRC-32C of the record's other bytes, in four bytes with the lowest first
//
// Each CRC carries on from the four bytes before its record, which are the last record's check or
// the signature. So a record only passes if it follows the strokes that it was packed after.
//
// No record starts with 0, so the zeros that a crash can leave at a file's end aren't read as
// strokes.

part torn, proofs/damage, proofs/record, proofs/torn

import crc
import leb128
import ./header { Header, HeaderCoder, TooLong }
import ./range_coder { Decoder, Invalid, Place }

pub const signature_size = 4

// Any two signatures are at least two bits apart, which is why there's no version 3.
pub const signature_v4: [u8; signature_size] = ['P', 'E', 'N', 4]
const signature_v2: [u8; signature_size] = ['P', 'E', 'N', 2]
const signature_v1: [u8; signature_size] = ['P', 'E', 'N', 1]

const guard_size = 1
const max_width = 7  // Of a prefix that has a guard.
const check_size = 4

pub fn has_signature(stream: [u8]) -> Bool {
  has_checks(stream) or stream.starts_with(signature_v1)
}

// Whether a stream is in version 2 or 4.
pub fn has_checks(stream: [u8]) -> Bool {
  stream.starts_with(signature_v4) or stream.starts_with(signature_v2)
}

// Whether a stream is in version 4, where each stroke has units.
pub fn has_units(stream: [u8]) -> Bool { stream.starts_with(signature_v4) }

// An offset is where the stroke that couldn't be read starts. The bytes before it are a whole
// stream.
pub type ReadError = unknown_format | truncated(Size) | damaged(Size) | too_many_samples(Size)

pub ReadError is Shown {
  fn text(self) -> Text {
    match self {
      :unknown_format => "this isn't a version 1, 2 or 4 stream of pen strokes"
      :truncated(offset) => "the stroke at byte {offset} is cut short"
      :damaged(offset) => "the stream is damaged, in or before the stroke at byte {offset}"
      :too_many_samples(offset) => "the stroke at byte {offset} goes over max_samples"
    }
  }
}

// Whether a record has a check, and if so, what its CRC carries on from.
pub type Framing = plain | checked(u32)

// How the record that comes after these bytes is framed.
pub fn framing_after(stream: [u8]) -> Framing {
  if has_checks(stream) { :checked(stream.load_le32(stream.size - 4)) } else { :plain }
}

pub fn record_size(payload_size: Size, framing: Framing) -> Int {
  body_size = (payload_size + 1).bit_width().ceil_div(7) + payload_size
  if framing is :plain { body_size } else { guard_size + body_size + check_size }
}

// The check can't be found without the prefix, so that needs a guard of its own. The top three bits
// give its width, and the others change with any one of its bits. The width counts down, so that a
// stream whose version is damaged into 1 seems to start with a size that's far too large to unpack.
fn guard_of(prefix: [u8]) -> u8 {
  require 1 <= prefix.size <= max_width

  u8(32 * (8 - prefix.size) + prefix.sum(byte => Int(byte)) % 31)
}

spec fn is_body(bytes: [u8]) -> Bool {
  opaque

  claim if result { bytes.size > 0 }

  leb128.end(bytes, 0) > 0 and leb128.first(bytes) == bytes.size - leb128.end(bytes, 0) + 1
}

spec fn body_of(record: [u8], framing: Framing) -> [u8] {
  if framing is :plain { return record }
  if record.size < guard_size + check_size { return [] }
  record[guard_size..record.size - check_size]
}

// Whether these bytes start with a guard, and then the prefix that it's for.
spec fn is_guarded(bytes: [u8]) -> Bool {
  guard = bytes.first() else return false
  (width, rest) = (8 - Int(guard) / 32, bytes[guard_size..])
  width < 8 and leb128.end(rest, 0) == width and rest[..width].sum() % 31 == guard % 32
}

// Whether these bytes are one sound record, and no more.
pub spec fn is_record(bytes: [u8], framing: Framing) -> Bool {
  opaque

  claim if result { bytes.size > 0 }

  is_body(body_of(bytes, framing))
    and if framing is :checked(previous) {
      check_at = bytes.size - check_size
      is_guarded(bytes)
        and bytes[check_at..] == crc.crc32c_of(previous, bytes[..check_at]).le_bytes()
    }
}

pub spec fn payload_of(record: [u8], framing: Framing) -> [u8] {
  body = body_of(record, framing)
  body[leb128.end(body, 0)..]
}

// Whether a stream's first `end` bytes are a signature, and then a record at each of these starts.
pub spec fn is_framed(stream: [u8], starts: [Size], end: Int) -> Bool {
  opaque

  require stream.size <= Size.max_items()

  has_signature(stream)
    and end <= stream.size
    and start_at(starts, end, 0) == signature_size
    and every at, start in starts {
      next = start_at(starts, end, at + 1)
      start < next <= end and is_record(stream[start..next], framing_after(stream[..start]))
    }
}

pub spec fn start_at(starts: [Size], end: Int, at: Int) -> Int {
  if 0 <= at < starts.size { starts[at] } else { end }
}

pub spec fn record_of(payload: [u8], framing: Framing) -> [u8] {
  prefix = leb128.encoding(payload.size + 1)
  :checked(previous) = framing else return prefix + payload
  guarded = [u8.wrap(32 * (8 - prefix.size) + prefix.sum() % 31)] + prefix + payload
  guarded + crc.crc32c_of(previous, guarded).le_bytes()
}

pub fn put_record(edit stream: List<u8>, payload: [u8]) {
  spec framed = framing_after(old stream)

  claim stream == old stream + record_of(payload, framed)
  claim stream.starts_with(old stream)
  claim stream.size == old stream.size + record_size(payload.size, framed)
  claim is_record(stream[old stream.size..], framed)
  claim payload_of(stream[old stream.size..], framed) == payload

  (start, framing) = (stream.size, framing_after(stream))
  leb128.put(edit stream, u64(payload.size + 1))
  if framing is :checked(_) { stream.insert(start, guard_of(stream[start..])) }
  stream.extend(payload)
  if framing is :checked(previous) { stream.put_le32(crc.crc32c(previous, stream[start..])) }
}

// The decoder has read the header, and is ready for the samples.
pub data Record { header: Header, decoder: Decoder, end: Size }

pub fn read_record(stream: [u8], start: Size, headers: HeaderCoder, max_samples: Size) -> Record
    fails ReadError {
  spec framing = framing_after(stream.first_items(start))

  claim if succeeds {
    start < result.end <= stream.size and is_record(stream[start..result.end], framing)
  }

  claim if succeeds {
    result.decoder.input == payload_of(stream[start..result.end], framing)
  }

  claim if succeeds {
    headers.allows(result.header)
      and result.header.size <= max_samples
      and result.decoder.has_begun()
  }

  // A whole record is never called truncated, and its header is the one that was written.
  claim every end in start..stream.size + 1 {
    if is_record(stream[start..end], framing) {
      not fails :truncated(_) and every header: Header {
        after = headers.written(Place.new(), header)
        is_valid = headers.allows(header)
          and header.size <= max_samples
          and has_units(stream.first_items(start)) == (header.units is not none)
        if is_valid and after.holds(payload_of(stream[start..end], framing)) {
          succeeds
            and result.end == end
            and result.header == header
            and result.decoder.place() == after
        }
      }
    }
  }

  // With checks, a cut is told from damage, whatever the headers and the limit are.
  claim if framing is :checked(previous) and start <= stream.size {
    (fails :truncated(_)) == counts_as_cut(stream[start..], previous)
      and if is_damaged(stream[start..], previous) and not looks_torn(stream[start..], previous) {
        fails :damaged(_)
      }
  }

  claim if fails :truncated(offset) { offset == start }
  claim if fails :damaged(offset) { offset == start }

  (payload, end) = match framing_after(stream.first_items(start)) {
    :plain => read_plain(stream, start)
    :checked(previous) => read_checked(stream, start, previous) catch :damaged(_) {
      fail if is_torn(stream[start..], previous) { :truncated(start) } else { :damaged(start) }
    }
  }

  var decoder = Decoder.new(payload)
  header = headers.read(
    edit decoder,
    max_samples,
    has_units(stream.first_items(start)),
  ) catch failure {
    match failure {
      Invalid(_) => fail :damaged(start)
      TooLong(_) => fail :too_many_samples(start)
    }
  }

  Record { header, decoder, end }
}

spec fn holds_payload(stream: [u8], start: Int, end: Int, framing: Framing, payload: [u8]) -> Bool {
  0 <= start < end <= stream.size
    and is_record(stream[start..end], framing)
    and payload == payload_of(stream[start..end], framing)
}

// Each of these returns a record's payload, and where the record ends.
fn read_plain(stream: [u8], start: Size) -> ([u8], Size) fails ReadError {
  claim if succeeds { holds_payload(stream, start, result.1, :plain, result.0) }
  claim every end in start..stream.size + 1 {
    if is_record(stream[start..end], :plain) { succeeds and result.1 == end }
  }

  prove every end in start..stream.size + 1 {
    if is_record(stream[start..end], :plain) or 0 < leb128.end(stream[start..], 0) <= end - start {
      leb128.end(stream[start..end], 0) == leb128.end(stream[start..], 0)
        and leb128.first(stream[start..end]) == leb128.first(stream[start..])
    }
  } by {
    same_prefix(stream[start..end], stream[start..])
  }

  var at = Int(start)
  prefix = leb128.read(stream, edit at) else {
    fail if stream.size - at < leb128.max_size { :truncated(start) } else { :damaged(start) }
  }

  if prefix == 0 { fail :damaged(start) }
  if prefix - 1 > stream.size - at { fail :truncated(start) }
  end = at + Int(prefix - 1)
  (stream[at..end], end)
}

fn read_checked(stream: [u8], start: Size, previous: u32) -> ([u8], Size) fails ReadError {
  claim if start <= stream.size {
    (fails :truncated(_)) == looks_cut(stream[start..])
      and (fails :damaged(_)) == is_damaged(stream[start..], previous)
  }

  claim if succeeds {
    holds_payload(stream, start, result.1, :checked(previous), result.0)
  }

  claim every end in start..stream.size + 1 {
    if is_record(stream[start..end], :checked(previous)) { succeeds and result.1 == end }
  }

  prove every end in start..stream.size + 1 {
    is_record(stream[start..end], :checked(previous))
      == is_sound(stream[start..], end - start, previous)
  } by {
    starts_with_record(stream[start..], end - start, previous)
  }

  (at, payload_size) = read_size(stream, start)

  // Only a size that has passed its guard can show that the stream was cut.
  if payload_size > stream.size - at - check_size { fail :truncated(start) }
  check_at = at + Int(payload_size)
  if stream.load_le32(check_at) != crc.crc32c(previous, stream[start..check_at]) {
    fail :damaged(start)
  }

  proof starts_with_record(stream[start..], check_at + check_size - start, previous)
  (stream[at..check_at], check_at + check_size)
}

// Returns where a checked record's payload starts and its size, if that passes its guard.
fn read_size(stream: [u8], start: Size) -> (Size, u64) fails ReadError {
  guard = stream.get(start) else fail :truncated(start)
  width = 8 - Int(guard) / 32
  if width == 8 { fail :damaged(start) }

  var at = start + guard_size
  prefix = leb128.read(stream, edit at) else {
    fail if stream.size - at < width { :truncated(start) } else { :damaged(start) }
  }

  if at != start + guard_size + width or prefix == 0 { fail :damaged(start) }
  if guard != guard_of(stream[at - width..at]) { fail :damaged(start) }
  (at, prefix - 1)
}
