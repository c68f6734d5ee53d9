// A range coder, which can spend a fraction of a bit on a likely symbol.
//
// The output is one long big-endian fraction. Each symbol narrows an interval in proportion to its
// probability, and the output is the shortest fraction inside the last interval. Only a window of
// 56 bits is worked on, and it moves along 32 bits at a time.

// Probabilities are counted in 32,768ths.
pub const probability_bits = 15
pub const certain = 1 << probability_bits

const window_bits = 56
const window_bytes = window_bits / 8
const full_range = 1 << window_bits
const min_range = 1 << (window_bits - 32)

// The most raw bits that are coded in one step.
const chunk_bits = 16

pub type Share = Int where 0 <= it <= certain
pub type BitCount = Int where 0 <= it <= 64

// The bytes aren't what an Encoder writes.
pub data Invalid {}

pub type Encoder { output: List<u8> = [], low: Int = 0, range: Int = full_range }

pub fn Encoder.new() -> Encoder { Encoder {} }

// Writes the symbol that owns start..end out of 0..certain.
pub inline fn Encoder.put(edit self, start: Share, end: Share) {
  require start < end

  @narrow(@range >> probability_bits, start, end)
}

// Writes the low bits of a number, at a cost of one bit each.
pub inline fn Encoder.put_bits(edit self, bits: u64, count: BitCount) {
  for done in 0..count by chunk_bits {
    width = min(count - done, chunk_bits)
    chunk = Int((bits >> done) & ((u64(1) << width) - 1))
    @narrow(@range >> width, chunk, chunk + 1)
  }
}

// Ends the output with as few bytes as will do, given that a Decoder pads it with zeros.
pub fn Encoder.finish(take self) -> List<u8> {
  var tail_size = 0
  while @low.round_up(tail_unit(tail_size)) >= @low + @range { tail_size += 1 }

  @low = @low.round_up(tail_unit(tail_size))
  size = @output.size + tail_size
  write_word(edit @output, @low)
  @output.truncate(size)
  take @output
}

inline fn Encoder.narrow(edit self, unit: Int, start: Int, end: Int) {
  @low += unit * start
  @range = unit * (end - start)
  if @range < min_range {
    write_word(edit @output, @low)
    @low = (@low & (min_range - 1)) << 32
    @range <<= 32
  }
}

// Writes the window's top 32 bits, and carries any overflow into the bytes before them.
fn write_word(edit output: List<u8>, low: Int) {
  if low >= full_range {
    for at in reverse 0..output.size {
      output[at] +%= 1
      if output[at] != 0 { break }
    }
  }

  output.put_be32(u32.wrap(low / min_range))
}

// What the last byte is worth, when the output ends this many bytes into the window.
fn tail_unit(tail_size: Int) -> Int {
  require 0 <= tail_size <= 4

  full_range >> (8 * tail_size)
}

pub type Decoder {
  input: [u8],
  window_start: Size = 0,
  offset: Int,  // How far the input's fraction lies above the interval's start.
  range: Int = full_range,
}

pub fn Decoder.new(input: [u8]) -> Decoder {
  Decoder { input, offset: read_padded(input, 0, window_bytes) }
}

// Returns a point in the next symbol's share. Pass the share that has it to `accept`.
pub inline fn Decoder.peek(self) -> Int fails Invalid {
  point = @offset / (@range >> probability_bits)
  if point >= certain { fail Invalid {} }
  point
}

pub inline fn Decoder.accept(edit self, start: Share, end: Share) fails Invalid {
  require start < end

  @narrow(@range >> probability_bits, start, end)
}

pub inline fn Decoder.get_bits(edit self, count: BitCount) -> u64 fails Invalid {
  var bits = u64(0)
  for done in 0..count by chunk_bits {
    width = min(count - done, chunk_bits)
    unit = @range >> width
    chunk = @offset / unit
    if chunk >= 1 << width { fail Invalid {} }
    @narrow(unit, chunk, chunk + 1)
    bits |= u64(chunk) << done
  }

  bits
}

// Fails if the input has more in it than the symbols that were read.
pub fn Decoder.finish(self) fails Invalid {
  tail_size = @input.size - @window_start
  if tail_size > 4 or @offset >= tail_unit(tail_size) { fail Invalid {} }
}

inline fn Decoder.narrow(edit self, unit: Int, start: Int, end: Int) fails Invalid {
  @offset -= unit * start
  @range = unit * (end - start)
  if @range < min_range {
    next = @window_start + window_bytes
    word = if @input.be32(next) is some(whole) { Int(whole) } else { read_padded(@input, next, 4) }
    @offset = (@offset << 32) | word
    @range <<= 32
    @window_start += 4
    if @window_start > @input.size { fail Invalid {} }
  }
}

// Reads a big-endian number. The format says that zeros follow the end of the input.
fn read_padded(input: [u8], start: Int, size: Int) -> Int {
  var number = 0
  for at in start..start + size { number = number * 256 + Int(input.get(at) else 0) }
  number
}
