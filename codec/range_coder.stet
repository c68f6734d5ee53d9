// A range coder, which can spend a fraction of a bit on a likely symbol.
//
// The output is one long big-endian fraction. Each symbol narrows an interval in proportion to its
// probability, and the output is the shortest fraction inside the last interval. Only a window of
// 56 bits is worked on, and it moves along 32 bits at a time.

part proofs/range_coder

// Probabilities are counted in 32,768ths.
pub const probability_bits = 15
pub const certain = 1 << probability_bits

const window_bits = 56
const window_bytes = window_bits / 8
const full_range = 1 << window_bits
const min_range = 1 << (window_bits - 32)

// The most raw bits that are coded at once.
pub const chunk_bits = 16

pub type Share = Int where 0 <= it <= certain
type Range = Int where it >= min_range
pub type BitCount = Int where 0 <= it <= 64

// The bytes aren't what an Encoder writes.
pub data Invalid {}

// The interval with all of its digits, after the window has moved along `at` bytes. Each writer
// claims that it takes an Encoder from a place to `place.with_…(value)`. Its reader claims that if
// the input lies in that place, it returns the value and takes a Decoder there too.
//
// `stet run --wasm` can't compile a `where` on a spec type, so this and the others have claims.
pub spec type Place { pub readonly low: Int, pub readonly range: Int, pub readonly at: Int }
  claim min_range <= @range <= full_range and @at >= 0

// The place before anything is written.
pub spec fn Place.new() -> Place { Place { low: 0, range: full_range, at: 0 } }

// Whether the input's fraction lies in the interval.
pub spec fn Place.holds(self, input: [u8]) -> Bool {
  @at <= input.size and 0 <= leading(input, @at + window_bytes) - @low < @range
}

// Whether the input does, and has nothing more in it.
pub spec fn Place.ends(self, input: [u8]) -> Bool {
  @holds(input)
    and input.size <= @at + 4
    and leading(input, @at + window_bytes) - @low < full_range >> (8 * (input.size - @at))
}

// How many bytes it takes to end the output here.
pub spec fn Place.size(self) -> Int {
  opaque

  @at + bytes_needed(@low, @range)
}

// An interval has only one ending of each size.
pub proof fn Place.ends_once(self, a: [u8], b: [u8]) {
  require @ends(a), @ends(b), a.size == b.size
  claim a == b

  zeros_follow(a, @at + window_bytes)
  zeros_follow(b, @at + window_bytes)
  spec unit = power_of_256(@at + window_bytes - a.size)
  prove -unit < (leading(a, a.size) - leading(b, a.size)) * unit < unit
  leading_is_unique(a, b, a.size)
}

// Whether the interval lies between 0 and 1, as every one that comes from a new Encoder does.
pub spec fn Place.is_fraction(self) -> Bool {
  0 <= @low and @low + @range <= power_of_256(@at) * full_range
}

// Writing only narrows an interval, so what's written later can't spoil what was written before.
pub spec fn Place.lies_in(self, outer: Place) -> Bool {
  (not outer.is_fraction() or @is_fraction()) and every input: List<u8> {
    if @holds(input) { outer.holds(input) }
  }
}

pub spec fn Place.with_share(self, start: Int, end: Int) -> Place {
  opaque

  require 0 <= start < end <= certain
  claim result.lies_in(self)

  @narrowed(@range / certain, start, end - start)
}

pub spec fn Place.with_chunk(self, chunk: Int, width: Int) -> Place {
  opaque

  require 0 <= width <= chunk_bits, 0 <= chunk < 1 << width
  claim result.lies_in(self)
  claim if width == 0 { result == self }

  @narrowed(@range >> width, chunk, 1)
}

pub spec fn Place.with_bits(self, bits: u64, count: Int) -> Place {
  opaque

  require 0 <= count <= 64
  claim result.lies_in(self)
  claim if count == 0 { result == self }
  claim if count <= chunk_bits { result == @with_chunk(Int(low_bits(bits, count)), count) }

  @with_bits_from(bits, count, 0)
}

spec fn Place.with_bits_from(self, bits: u64, count: Int, done: Int) -> Place {
  require 0 <= done, 0 <= count <= 64
  decreases max(count - done, 0)
  claim result.lies_in(self)

  if done >= count { return self }
  width = min(count - done, chunk_bits)
  @with_chunk(Int(low_bits(bits >> done, width)), width)
    .with_bits_from(bits, count, done + chunk_bits)
}

pub spec fn low_bits(bits: u64, count: Int) -> u64 {
  require count >= 0

  if count >= 64 { bits } else { bits & ((u64(1) <<% count) -% 1) }
}

// The part of the interval that's in the window.
pub type Interval { low: Int = 0, range: Range = full_range }
  claim 0 <= @low and @range <= full_range and @low + @range <= 2 * full_range

// Each word has 32 bits of the output, and above them any carry into the word before it.
pub type Words { items: List<Int> = [], count: Int = 0 }
  claim 0 <= @count <= @items.size
  claim every word in @items { 0 <= word < 1 << 33 }

pub spec fn Interval.place(self, words: Words) -> Place {
  Place {
    low: words_value(words.items[..words.count]) * full_range + @low,
    range: @range,
    at: 4 * words.count,
  }
}

// A hot loop can work on a copy of the interval, which then stays in registers.
pub data Encoder { words: Words = Words {}, interval: Interval = Interval {} }

pub spec fn Encoder.place(self) -> Place { @interval.place(@words) }

pub fn Encoder.new(expected_words: Size = 0) -> Encoder {
  claim result.place() == Place.new() and result.place().is_fraction()

  Encoder { words: Words { items: List.filled(expected_words, 0) } }
}

// Writes the symbol that owns start..end out of 0..certain.
pub inline fn Encoder.put(edit self, start: Share, end: Share) {
  require start < end
  claim @place() == (old self).place().with_share(start, end)

  @interval.put(edit @words, start, end)
}

pub inline fn Interval.put(edit self, edit words: Words, start: Int, end: Int) {
  proved require 0 <= start < end <= certain
  claim @place(words) == (old self).place(old words).with_share(start, end)

  @narrow(edit words, @range >> probability_bits, start, end - start)
}

// Writes a number of up to `chunk_bits` bits.
pub inline fn Interval.put_chunk(edit self, edit words: Words, chunk: Int, width: Int) {
  proved require 0 <= width <= chunk_bits, 0 <= chunk < 1 << width
  claim @place(words) == (old self).place(old words).with_chunk(chunk, width)

  @narrow(edit words, @range >> width, chunk, 1)
}

// Writes the low bits of a number, at a cost of one bit each.
pub inline fn Encoder.put_bits(edit self, bits: u64, count: BitCount) {
  claim @place() == (old self).place().with_bits(bits, count)

  for done in 0..count by chunk_bits {
    invariant @place().with_bits_from(bits, count, done)
      == (old self).place().with_bits(bits, count)

    width = min(count - done, chunk_bits)
    @interval.put_chunk(edit @words, Int((bits >> done) & ((u64(1) << width) - 1)), width)
  }
}

// How many bytes `finish` would return.
pub fn Encoder.size(self) -> Size {
  claim result == @place().size()

  4 * @words.count + @interval.tail_size()
}

// Ends the output with as few bytes as will do, given that a Decoder pads it with zeros.
pub fn Encoder.finish(self) -> List<u8> {
  claim result.size == @size() and result.size == @place().size()
  claim if @place().is_fraction() { @place().ends(result) }

  spec words = @words.items[..@words.count]
  spec top = @interval.rounded_low(@interval.tail_size()) / min_range

  var output = List.filled(4 * @words.count + 4, u8(0))
  var word = @interval.rounded_low(@interval.tail_size()) / min_range
  output.store_be32(4 * @words.count, u32.wrap(word))
  for at in reverse 0..@words.count {
    invariant word == carried(words, top, at) and 0 <= word < 1 << 34
    invariant every k in at..@words.count + 1 {
      carried(words, top, k) >= 0 and word_at(output, k) == carried(words, top, k) % (1 << 32)
    }

    word = @words.items[at] + (word >> 32)
    output.store_be32(4 * at, u32.wrap(word))
  }

  proof output_is_rounded_low(self, output)
  output.truncate(@size())
  output
}

fn Interval.tail_size(self) -> Int {
  claim 0 <= result <= 4 and @rounded_low(result) < @low + @range
  claim result == bytes_needed(@low, @range)

  var size = 0
  for shorter in 0..4 { size += Int(@rounded_low(shorter) >= @low + @range) }
  size
}

inline fn Interval.rounded_low(self, tail_size: Int) -> Int {
  below = tail_unit(tail_size) - 1
  (@low + below) & ~below
}

inline fn Interval.narrow(edit self, edit words: Words, unit: Int, start: Int, size: Int) {
  proved require unit > 0, start >= 0, size > 0, unit * (start + size) <= @range
  claim @place(words) == (old self).place(old words).narrowed(unit, start, size)

  @low += unit * start
  var range = unit * size
  if range < min_range {
    if words.count == words.items.size { words.grow() }
    words.items[words.count] = @low >> (window_bits - 32)
    words.count += 1
    @low = (@low & (min_range - 1)) << 32
    range <<= 32
  }

  @range = range
}

fn Words.grow(edit self) { @items.grow_by(@count + 16, 0) }

// What the last byte is worth, when the output ends this many bytes into the window.
fn tail_unit(tail_size: Int) -> Int {
  require 0 <= tail_size <= 4

  full_range >> (8 * tail_size)
}

pub type Decoder {
  pub readonly input: [u8],
  window_start: Size = 0,
  offset: Int,  // How far the input's fraction lies above the interval's start.
  range: Range = full_range,
}
  claim 0 <= @offset <= @range <= full_range and @offset < full_range
  claim @window_start <= @input.size or @offset == @range and @window_start <= @input.size + 4

pub spec fn Decoder.place(self) -> Place {
  Place {
    low: leading(@input, @window_start + window_bytes) - @offset,
    range: @range,
    at: @window_start,
  }
}

pub spec fn Decoder.has_begun(self) -> Bool { @range < full_range }

pub fn Decoder.new(input: [u8]) -> Decoder {
  claim result.input == input and result.place() == Place.new()

  Decoder {
    input,
    offset: input.be64(0).map(bytes => Int(bytes >> 8)) else read_padded(input, 0, window_bytes),
  }
}

// Returns a point in the next symbol's share. Pass the share that has it to `accept`.
pub inline fn Decoder.peek(self) -> Int fails Invalid {
  claim if succeeds { 0 <= result < certain }
  claim every start in 0..certain {
    every end in start + 1..certain + 1 {
      @is_in(start, end) == (succeeds and start <= result < end)
    }
  }

  point = quotient(@offset, @range >> probability_bits)
  if point >= certain { fail Invalid {} }
  Int(point)
}

// Returns the top 16 bits of the range, and half the offset with the same shift. They give nearly
// the same point as `peek`, with no division.
pub inline fn Decoder.glance(self) -> (Int, Int) {
  below = @range.bit_width() - 16
  (@range >> below, (@offset >> below) >> 1)
}

// Whether the next symbol's point is in this share.
pub inline fn Decoder.is_in(self, start: Int, end: Int) -> Bool {
  proved require 0 <= start < end <= certain
  claim if @place().with_share(start, end).holds(@input) { result }

  unit = @range >> probability_bits
  0 <= @offset - unit * start < unit * (end - start)
}

pub inline fn Decoder.accept(edit self, start: Int, end: Int) {
  proved require 0 <= start < end <= certain, @is_in(start, end)
  spec after = (old self).place().with_share(start, end)

  claim @input == old @input
  claim if after.holds(@input) { @place() == after }
  claim if end - start < certain { @has_begun() }

  unit = @range >> probability_bits
  @narrow(@offset - unit * start, unit * (end - start))
}

// Reads a number of up to `chunk_bits` bits. The width can only be 0 after a symbol.
pub inline fn Decoder.get_chunk(edit self, width: Int) -> u64 fails Invalid {
  proved require 0 <= width <= chunk_bits, width > 0 or @has_begun()
  claim @input == old @input
  claim if succeeds { result < 1 << width and @has_begun() }
  claim every chunk in 0..1 << width {
    after = (old self).place().with_chunk(chunk, width)
    if after.holds(@input) { succeeds and result == chunk and @place() == after }
  }

  unit = @range >> width
  chunk = quotient(@offset, unit)
  if chunk >> width != 0 { fail Invalid {} }
  @narrow(@offset - Int(chunk) * unit, unit)
  chunk
}

pub inline fn Decoder.get_bits(edit self, count: BitCount) -> u64 fails Invalid {
  claim @input == old @input
  claim if succeeds { result == low_bits(result, count) }
  claim if succeeds and (count > 0 or (old self).has_begun()) { @has_begun() }
  claim every written: u64 {
    after = (old self).place().with_bits(written, count)
    if after.holds(@input) {
      succeeds and result == low_bits(written, count) and @place() == after
    }
  }

  var bits = u64(0), done = 0
  while done < count {
    invariant 0 <= done < count + chunk_bits
    invariant @input == old @input and bits == low_bits(bits, min(done, count))

    // Reading any chunk begins the decoder.
    invariant if done > 0 or (old self).has_begun() { @has_begun() }
    invariant every written: u64 {
      after = (old self).place().with_bits(written, count)
      if after.holds(@input) {
        bits == low_bits(written, min(done, count))
          and @place().with_bits_from(written, count, done) == after
      }
    }

    spec earlier = bits
    width = min(count - done, chunk_bits)
    chunk = @get_chunk(width)
    bits |= chunk << done
    prove every written: u64 {
      if chunk == low_bits(written >> done, width) and earlier == low_bits(written, done) {
        bits == low_bits(written, done + width)
      }
    } by {
      chunks_join(written, done, width)
    }

    done += chunk_bits
  }

  bits
}

// Fails if the input has more in it than the symbols that were read.
pub fn Decoder.finish(self) fails Invalid {
  claim if @place().ends(@input) { succeeds }

  tail_size = @input.size - @window_start
  if not (0 <= tail_size <= 4) or @offset >= tail_unit(tail_size) { fail Invalid {} }
}

inline fn Decoder.narrow(edit self, offset: Int, range: Int) {
  proved require 0 <= offset < range <= full_range, @offset < @range
  spec after = (old self).place().narrowed_to(old @offset - offset, range)

  claim @input == old @input
  claim if after.at <= @input.size { @place() == after }
  claim if range < full_range { @has_begun() }

  if range >= min_range {
    (@offset, @range) = (offset, range)
    return
  }

  next = @window_start + window_bytes
  word = if @input.be32(next) is some(whole) { Int(whole) } else { read_padded(@input, next, 4) }
  (@offset, @range) = ((offset << 32) | word, range << 32)
  @window_start += 4

  // Past the input's end, the offset is put outside the interval, so that the next read fails.
  if @window_start > @input.size { @offset = @range }
}

// Both numbers are shifted up by bits that they have to spare. `/` tests whether 32 bits are
// enough, and otherwise that would be a branch that can't be predicted.
inline fn quotient(number: Int, divisor: Int) -> u64 { 256 * u64(number) / (256 * u64(divisor)) }

// Reads a big-endian number. The format says that zeros follow the end of the input.
fn read_padded(input: [u8], start: Int, size: Int) -> Int {
  require 0 <= start <= 1 << 60, 0 <= size <= window_bytes
  claim 0 <= result < power_of_256(size)
  claim leading(input, start + size) == leading(input, start) * power_of_256(size) + result

  var number = 0
  for at in start..start + size {
    // The number has just the bytes that were read, so it can't overflow.
    invariant 0 <= number < power_of_256(at - start)

    number = number * 256 + Int(input.get(at) else 0)
  }

  number
}
