// A stream is a signature, and then a record for each stroke:
//
//   signature   the bytes "PEN", and the format's version, which is 1
//   record      the payload's size plus one, as a LEB128 number, and then the payload
//
// No record starts with 0, so the zeros that a crash can leave at a file's end aren't read as
// strokes.

part proofs/record

import leb128
import ./header { Header, HeaderCoder, TooLong }
import ./range_coder { Decoder, Invalid, Place }

pub const signature: [u8; 4] = ['P', 'E', 'N', 1]

// An offset is where the stroke that couldn't be read starts. The bytes before it are a whole
// stream.
pub type ReadError = unknown_format | truncated(Size) | damaged(Size) | too_many_samples(Size)

pub ReadError is Shown {
  fn text(self) -> Text {
    match self {
      :unknown_format => "this isn't a version 1 stream of pen strokes"
      :truncated(offset) => "the stroke at byte {offset} is cut short"
      :damaged(offset) => "the stream is damaged, in or before the stroke at byte {offset}"
      :too_many_samples(offset) => "the stroke at byte {offset} goes over max_samples"
    }
  }
}

pub fn record_size(payload_size: Size) -> Int {
  (payload_size + 1).bit_width().ceil_div(7) + payload_size
}

// Whether these bytes are one record, and no more.
pub spec fn is_record(bytes: [u8]) -> Bool {
  opaque

  claim if result { bytes.size > 0 }

  leb128.end(bytes, 0) > 0 and leb128.first(bytes) == payload_of(bytes).size + 1
}

pub spec fn payload_of(record: [u8]) -> [u8] { record[leb128.end(record, 0)..] }

// Whether a stream's first `end` bytes are the signature, and then a record at each of these
// starts.
pub spec fn is_framed(stream: [u8], starts: [Size], end: Int) -> Bool {
  opaque

  stream.starts_with(signature)
    and end <= stream.size
    and start_at(starts, end, 0) == signature.size
    and every at, start in starts {
      next = start_at(starts, end, at + 1)
      start < next <= end and is_record(stream[start..next])
    }
}

pub spec fn start_at(starts: [Size], end: Int, at: Int) -> Int {
  if 0 <= at < starts.size { starts[at] } else { end }
}

pub spec fn record_of(payload: [u8]) -> [u8] { leb128.encoding(payload.size + 1) + payload }

pub fn put_record(edit stream: List<u8>, payload: [u8]) {
  claim stream == old stream + record_of(payload)
  claim stream.starts_with(old stream)
  claim stream.size == old stream.size + record_size(payload.size)
  claim is_record(stream[old stream.size..]) and payload_of(stream[old stream.size..]) == payload

  leb128.put(edit stream, u64(payload.size + 1))
  stream.extend(payload)
  proof leb128.reads_back(stream[old stream.size..], u64(payload.size + 1))
}

// The decoder has read the header, and is ready for the samples.
pub data Record { header: Header, decoder: Decoder, end: Size }

pub fn read_record(stream: [u8], start: Size, headers: HeaderCoder, max_samples: Size) -> Record
    fails ReadError {
  claim if succeeds {
    start < result.end <= stream.size and is_record(stream[start..result.end])
  }

  claim if succeeds {
    result.decoder.input == payload_of(stream[start..result.end])
  }

  claim if succeeds {
    headers.allows(result.header)
      and result.header.size <= max_samples
      and result.decoder.has_begun()
  }

  // A whole record is never called truncated, and its header is the one that was written.
  claim every end in start..stream.size + 1 {
    if is_record(stream[start..end]) {
      not fails :truncated(_) and every header: Header {
        after = headers.written(Place {}, header)
        is_valid = headers.allows(header) and header.size <= max_samples
        if is_valid and after.holds(payload_of(stream[start..end])) {
          succeeds
            and result.end == end
            and result.header == header
            and result.decoder.place() == after
        }
      }
    }
  }

  prove every end in start..stream.size + 1 {
    if is_record(stream[start..end]) or 0 < leb128.end(stream[start..], 0) <= end - start {
      leb128.end(stream[start..end], 0) == leb128.end(stream[start..], 0)
        and leb128.first(stream[start..end]) == leb128.first(stream[start..])
    }
  } by {
    same_prefix(stream[start..end], stream[start..])
  }

  var at = Int(start)
  prefix = leb128.read(stream, edit at) else {
    fail if stream.size - at < leb128.max_size { :truncated(start) } else { :damaged(start) }
  }

  if prefix == 0 { fail :damaged(start) }
  if prefix - 1 > stream.size - at { fail :truncated(start) }
  end = at + Int(prefix - 1)
  var decoder = Decoder.new(stream[at..end])
  header = headers.read(edit decoder, max_samples) catch failure {
    match failure {
      Invalid(_) => fail :damaged(start)
      TooLong(_) => fail :too_many_samples(start)
    }
  }

  Record { header, decoder, end }
}
