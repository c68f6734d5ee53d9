// A range coder, which can spend a fraction of a bit on a likely symbol.
//
// The output is one long big-endian fraction. Each symbol narrows an interval in proportion to its
// probability, and the output is the shortest fraction inside the last interval. Only a window of
// 56 bits is worked on, and it moves along 32 bits at a time.

// Probabilities are counted in 32,768ths.
pub const probability_bits = 15
pub const certain = 1 << probability_bits

const window_bits = 56
const window_bytes = window_bits / 8
const full_range = 1 << window_bits
const min_range = 1 << (window_bits - 32)

// The most raw bits that are coded in one step.
pub const chunk_bits = 16

pub type Share = Int where 0 <= it <= certain
type Range = Int where it >= min_range
pub type BitCount = Int where 0 <= it <= 64

// The bytes aren't what an Encoder writes.
pub data Invalid {}

// The part of the interval that's in the window.
pub type Interval { low: Int = 0, range: Range = full_range }

// Each word has 32 bits of the output, and above them any carry into the word before it.
pub type Words { items: List<Int> = [], count: Int = 0 }

// A hot loop can work on a copy of the interval, which then stays in registers.
pub data Encoder { words: Words = Words {}, interval: Interval = Interval {} }

pub fn Encoder.new(expected_words: Size = 0) -> Encoder {
  Encoder { words: Words { items: List.filled(expected_words, 0) } }
}

// Writes the symbol that owns start..end out of 0..certain.
pub inline fn Encoder.put(edit self, start: Share, end: Share) {
  require start < end

  @interval.put(edit @words, start, end)
}

pub inline fn Interval.put(edit self, edit words: Words, start: Int, end: Int) {
  @narrow(edit words, @range >> probability_bits, start, end - start)
}

// Writes a number of up to `chunk_bits` bits.
pub inline fn Interval.put_chunk(edit self, edit words: Words, chunk: Int, width: Int) {
  @narrow(edit words, @range >> width, chunk, 1)
}

// Writes the low bits of a number, at a cost of one bit each.
pub inline fn Encoder.put_bits(edit self, bits: u64, count: BitCount) {
  for done in 0..count by chunk_bits {
    width = min(count - done, chunk_bits)
    @interval.put_chunk(edit @words, Int((bits >> done) & ((u64(1) << width) - 1)), width)
  }
}

// How many bytes `finish` would return.
pub fn Encoder.size(self) -> Size { 4 * @words.count + @interval.tail_size() }

// Ends the output with as few bytes as will do, given that a Decoder pads it with zeros.
pub fn Encoder.finish(self) -> List<u8> {
  claim result.size == @size()

  var output = List.filled(4 * @words.count + 4, u8(0))
  var word = @interval.rounded_low(@interval.tail_size()) / min_range
  output.store_be32(4 * @words.count, u32.wrap(word))
  for at in reverse 0..@words.count {
    word = @words.items[at] + (word >> 32)
    output.store_be32(4 * at, u32.wrap(word))
  }

  output.truncate(@size())
  output
}

fn Interval.tail_size(self) -> Int {
  var size = 0
  for shorter in 0..4 { size += Int(@rounded_low(shorter) >= @low + @range) }
  size
}

inline fn Interval.rounded_low(self, tail_size: Int) -> Int {
  below = tail_unit(tail_size) - 1
  (@low + below) & ~below
}

inline fn Interval.narrow(edit self, edit words: Words, unit: Int, start: Int, size: Int) {
  @low += unit * start
  var range = unit * size
  if range < min_range {
    if words.count == words.items.size { words.grow() }
    words.items[words.count] = @low >> (window_bits - 32)
    words.count += 1
    @low = (@low & (min_range - 1)) << 32
    range <<= 32
  }

  @range = range
}

fn Words.grow(edit self) { @items.grow_by(@count + 16, 0) }

// What the last byte is worth, when the output ends this many bytes into the window.
fn tail_unit(tail_size: Int) -> Int {
  require 0 <= tail_size <= 4

  full_range >> (8 * tail_size)
}

pub type Decoder {
  input: [u8],
  window_start: Size = 0,
  offset: Int,  // How far the input's fraction lies above the interval's start.
  range: Range = full_range,
}

pub fn Decoder.new(input: [u8]) -> Decoder {
  Decoder {
    input,
    offset: input.be64(0).map(bytes => Int(bytes >> 8)) else read_padded(input, 0, window_bytes),
  }
}

// Returns a point in the next symbol's share. Pass the share that has it to `accept`.
pub inline fn Decoder.peek(self) -> Int fails Invalid {
  point = quotient(@offset, @range >> probability_bits)
  if point >= certain { fail Invalid {} }
  Int(point)
}

// Returns the top 16 bits of the range, and half the offset at the same scale. They give nearly the
// same point as `peek`, with no division.
pub inline fn Decoder.glance(self) -> (Int, Int) {
  below = @range.bit_width() - 16
  (@range >> below, (@offset >> below) >> 1)
}

// Whether the next symbol's point is in this share.
pub inline fn Decoder.is_in(self, start: Int, end: Int) -> Bool {
  unit = @range >> probability_bits
  0 <= @offset - unit * start < unit * (end - start)
}

pub inline fn Decoder.accept(edit self, start: Int, end: Int) {
  unit = @range >> probability_bits
  @narrow(@offset - unit * start, unit * (end - start))
}

// Reads a number of up to `chunk_bits` bits. The width can only be 0 after a symbol.
pub inline fn Decoder.get_chunk(edit self, width: Int) -> u64 fails Invalid {
  unit = @range >> width
  chunk = quotient(@offset, unit)
  if chunk >> width != 0 { fail Invalid {} }
  @narrow(@offset - Int(chunk) * unit, unit)
  chunk
}

pub inline fn Decoder.get_bits(edit self, count: BitCount) -> u64 fails Invalid {
  var bits = u64(0)
  for done in 0..count by chunk_bits { bits |= @get_chunk(min(count - done, chunk_bits)) << done }
  bits
}

// Fails if the input has more in it than the symbols that were read.
pub fn Decoder.finish(self) fails Invalid {
  tail_size = @input.size - @window_start
  if not (0 <= tail_size <= 4) or @offset >= tail_unit(tail_size) { fail Invalid {} }
}

inline fn Decoder.narrow(edit self, offset: Int, range: Int) {
  if range >= min_range {
    (@offset, @range) = (offset, range)
    return
  }

  next = @window_start + window_bytes
  word = if @input.be32(next) is some(whole) { Int(whole) } else { read_padded(@input, next, 4) }
  (@offset, @range) = ((offset << 32) | word, range << 32)
  @window_start += 4

  // Past the input's end, the offset is put outside the interval, so that the next read fails.
  if @window_start > @input.size { @offset = @range }
}

// Both numbers are scaled up by bits that they have to spare. `/` tests whether 32 bits are enough,
// and otherwise that would be a branch that can't be predicted.
inline fn quotient(number: Int, divisor: Int) -> u64 { 256 * u64(number) / (256 * u64(divisor)) }

// Reads a big-endian number. The format says that zeros follow the end of the input.
fn read_padded(input: [u8], start: Int, size: Int) -> Int {
  var number = 0
  for at in start..start + size { number = number * 256 + Int(input.get(at) else 0) }
  number
}
