// A stream is a signature, and then a record for each stroke:
//
//   signature   the bytes "PEN", and the format's version, which is 1
//   record      the payload's size plus one, as a LEB128 number, and then the payload
//
// No record starts with 0, so the zeros that a crash can leave at a file's end aren't read as
// strokes.

import leb128
import system
import ./block { Block }
import ./hatching { Kept }
import ./header { TooLong }
import ./point { samples_of }
import ./range_coder { Decoder, Invalid }
import ./sample { Sample }
import ./section { Section }
import ./trail { Trail }
import ./unpacker { Unpacker, advance }

pub const signature: [u8; 4] = ['P', 'E', 'N', 1]

// An offset is where the stroke that couldn't be read starts. The bytes before it are a whole
// stream.
pub type ReadError = unknown_format | truncated(Size) | damaged(Size) | too_many_samples(Size)

pub ReadError is Shown {
  fn text(self) -> Text {
    match self {
      :unknown_format => "this isn't a version 1 stream of pen strokes"
      :truncated(offset) => "the stroke at byte {offset} is cut short"
      :damaged(offset) => "the stream is damaged, in or before the stroke at byte {offset}"
      :too_many_samples(offset) => "the stroke at byte {offset} goes over max_samples"
    }
  }
}

// Where a stroke's record starts, and where the first record of its section does.
pub data Place { start: Size, section_start: Size }

pub fn record_size(payload_size: Size) -> Int {
  (payload_size + 1).bit_width().ceil_div(7) + payload_size
}

pub fn put_record(edit stream: List<u8>, payload: [u8]) {
  claim stream.starts_with(old stream)
  claim stream.size == old stream.size + record_size(payload.size)

  leb128.put(edit stream, u64(payload.size + 1))
  stream.extend(payload)
}

// Reads a stream a stroke at a time, so that a drawing can be replayed without holding all of it.
pub type Reader {
  stream: [u8],
  pub readonly offset: Size,  // Where the next stroke starts.
  section: Section = Section.new(),
  samples_left: Size,
  unpackers: [Unpacker; 1] = [Unpacker.new()],
  is_broken: Bool = false,
  block: Box<Block> = Block.new(),
}

// A byte can hold a thousand samples, so limit their total if the stream isn't trusted.
pub fn Reader.new(stream: [u8], max_samples: Size = system.default_decode_limit) -> Reader
    fails ReadError {
  if not stream.starts_with(signature) { fail :unknown_format }
  Reader { stream, offset: signature.size, samples_left: max_samples }
}

pub Reader is Iterator {
  // A failure doesn't move the reader on, so it keeps failing in the same way.
  fn next(edit self) -> List<Sample>? fails ReadError {
    if @offset == @stream.size { return none }
    samples_of(@read_record().points)
  }
}

fn Reader.read_record(edit self) -> Kept fails ReadError {
  claim if succeeds { old @offset < @offset <= @stream.size } else { @offset == old @offset }

  var at = Int(@offset)
  prefix = leb128.read(@stream, edit at) else {
    fail if @stream.size - at < leb128.max_size { :truncated(@offset) } else { :damaged(@offset) }
  }

  if prefix == 0 { fail :damaged(@offset) }
  if prefix - 1 > @stream.size - at { fail :truncated(@offset) }
  end = at + Int(prefix - 1)
  stroke = @unpack(at, end) catch failure {
    match failure {
      Invalid(_) => fail :damaged(@offset)
      TooLong(_) => fail :too_many_samples(@offset)
    }
  }

  @samples_left -= stroke.points.size
  @offset = end
  stroke
}

fn Reader.unpack(edit self, start: Int, end: Int) -> Kept {
  if @is_broken { fail Invalid {} }
  var decoder = Decoder.new(@stream[start..end])
  header = @section.headers.read(edit decoder, @samples_left)
  @is_broken = true
  @section.start_unpacking(edit @unpackers[0], header, decoder)
  advance(edit @unpackers)
  stroke = @section.finish_unpacking(edit @unpackers[0], edit @block, header.loan)
  @is_broken = false
  stroke
}

// Returns the place of a record that starts at this offset, after the records at `places`.
pub fn next_place(places: [Place], starts_section: Bool, start: Size) -> Place {
  if places.last() is some(last) and not starts_section {
    Place { start, section_start: last.section_start }
  } else {
    Place { start, section_start: start }
  }
}

// Reads a whole stream. Returns each stroke's place, and the section as the last one left it.
pub fn scan(stream: [u8], max_samples: Size) -> (List<Place>, Section) fails ReadError {
  var reader = Reader.new(stream, max_samples), places = List<Place>()
  while reader.offset < stream.size {
    places.push(next_place(places, reader.section.is_empty(), reader.offset))
    _ = reader.read_record()
  }

  (places, take reader.section)
}

// Returns the stroke at the last of these places, and a trail through the others. They have to be
// in one section.
pub fn revisit(stream: [u8], places: [Place]) -> (List<Sample>, Trail) fails ReadError {
  require not places.is_empty()

  var reader = Reader { stream, offset: places[0].section_start, samples_left: system.no_limit }
  while reader.offset < places[0].start { _ = reader.read_record() }
  var trail = Trail.new(reader.section)
  for _ in places[1..] { trail.retrace(reader.read_record()) }
  (samples_of(reader.read_record().points), trail)
}
