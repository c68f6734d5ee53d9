// A stream is a signature, and then a record for each stroke:
//
//   signature   the bytes "PEN", and the format's version, which is 1
//   record      the payload's size plus one, as a LEB128 number, and then the payload
//
// No record starts with 0, so the zeros that a crash can leave at a file's end aren't read as
// strokes.

import leb128
import ./header { Header, HeaderCoder, TooLong }
import ./range_coder { Decoder, Invalid }

pub const signature: [u8; 4] = ['P', 'E', 'N', 1]

// An offset is where the stroke that couldn't be read starts. The bytes before it are a whole
// stream.
pub type ReadError = unknown_format | truncated(Size) | damaged(Size) | too_many_samples(Size)

pub ReadError is Shown {
  fn text(self) -> Text {
    match self {
      :unknown_format => "this isn't a version 1 stream of pen strokes"
      :truncated(offset) => "the stroke at byte {offset} is cut short"
      :damaged(offset) => "the stream is damaged, in or before the stroke at byte {offset}"
      :too_many_samples(offset) => "the stroke at byte {offset} goes over max_samples"
    }
  }
}

pub fn record_size(payload_size: Size) -> Int {
  (payload_size + 1).bit_width().ceil_div(7) + payload_size
}

pub fn put_record(edit stream: List<u8>, payload: [u8]) {
  claim stream.starts_with(old stream)
  claim stream.size == old stream.size + record_size(payload.size)

  leb128.put(edit stream, u64(payload.size + 1))
  stream.extend(payload)
}

// The decoder has read the header, and is ready for the samples.
pub data Record { header: Header, decoder: Decoder, end: Size }

pub fn read_record(stream: [u8], start: Size, headers: HeaderCoder, max_samples: Size) -> Record
    fails ReadError {
  claim if succeeds { start < result.end <= stream.size }

  var at = Int(start)
  prefix = leb128.read(stream, edit at) else {
    fail if stream.size - at < leb128.max_size { :truncated(start) } else { :damaged(start) }
  }

  if prefix == 0 { fail :damaged(start) }
  if prefix - 1 > stream.size - at { fail :truncated(start) }
  end = at + Int(prefix - 1)
  var decoder = Decoder.new(stream[at..end])
  header = headers.read(edit decoder, max_samples) catch failure {
    match failure {
      Invalid(_) => fail :damaged(start)
      TooLong(_) => fail :too_many_samples(start)
    }
  }

  Record { header, decoder, end }
}
