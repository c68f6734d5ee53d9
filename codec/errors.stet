// Codes prediction errors, given how large each is expected to be.
//
// The errors 0, -1, 1, -2… are numbered 0, 1, 2, 3… The expected size says how many of that
// number's low bits are noise, and those are written raw. It also picks the distribution that codes
// the rest.

import leb128
import ./range_coder { BitCount, Decoder, Encoder, Interval, Invalid, Words, certain, chunk_bits }
import ./sample { Lanes, Step, channel_count, lane_count }

const symbol_count = 16

// This symbol stands for itself and every larger number. The excess follows it.
const escape = symbol_count - 1

// A level is an expected size, in half octaves from this one.
pub const min_expected: F32 = 0.03125
pub const max_expected: F32 = 1e18

// Errors have raw bits from this level, which is an expected size of 2, and one more for each
// octave.
const first_noisy_level = 12
const distribution_count = first_noisy_level + 4

type Symbol = Int where 0 <= it < symbol_count
pub type Level = Int where 0 <= it < 130

// How often each symbol has come up lately. Symbol k owns starts[k]..starts[k + 1].
type Distribution { starts: [i16; symbol_count] }
  // Every symbol keeps a share, so any error can be written.
  claim @starts[0] == 0 and every k in 1..symbol_count { @starts[k - 1] < @starts[k] }

type DistributionIndex = Int where 0 <= it < distribution_count

// How often a distribution has been used, until it's trusted.
const trusted = 128
type Uses = u32 where it <= trusted

// What has been learned about one channel's errors.
pub type ErrorCoder {
  distributions: [Distribution; distribution_count],
  uses: [Uses; distribution_count] = [0; distribution_count],
}

const untrained = untrained_distributions()

pub fn ErrorCoder.new() -> ErrorCoder { ErrorCoder { distributions: untrained } }

pub inline fn ErrorCoder.put(edit self, edit encoder: Encoder, error: Int, expected: F32) {
  @write(edit encoder, error, level_of(expected))
  @learn(error, level_of(expected))
}

pub inline fn ErrorCoder.learn(edit self, error: Int, level: Level) {
  @learn_symbol(
    distribution_index(level),
    Int(min(leb128.zigzag(error) >> raw_bits(level), escape)),
  )
}

pub inline fn ErrorCoder.write(self, edit encoder: Encoder, error: Int, level: Level) {
  code = leb128.zigzag(error)
  high = code >> raw_bits(level)
  symbol = Int(min(high, escape))

  index = distribution_index(level)
  encoder.put(@distributions[index].starts[symbol], @distributions[index].end(symbol))
  if symbol == escape { put_number(edit encoder, high - escape) }
  encoder.put_bits(code, raw_bits(level))
}

pub inline fn ErrorCoder.read(self, edit decoder: Decoder, level: Level) -> Int fails Invalid {
  index = distribution_index(level)
  symbol = @distributions[index].symbol_at(decoder.peek())
  decoder.accept(@distributions[index].starts[symbol], @distributions[index].end(symbol))

  var high = u64(symbol)
  if symbol == escape {
    high = high.checked_add(get_number(edit decoder)) else fail Invalid {}
    if high.leading_zeros() < raw_bits(level) { fail Invalid {} }
  }

  leb128.from_zigzag((high << raw_bits(level)) | decoder.get_bits(raw_bits(level)))
}

pub const block_size = 64
const lanes_in_block = block_size * lane_count
const lanes_in_pair = 2 * lane_count
const no_bits = [u32(0); lanes_in_pair]

type SmallIndex = u8 where it < distribution_count
type SmallSymbol = u8 where it < escape
type SmallWidth = u8 where it <= chunk_bits

// The errors of a block of steps, taken apart for coding. A step is left out if any of its errors
// is large, which means that it needs an escape or a whole chunk of raw bits.
pub type SmallErrors {
  indexes: [SmallIndex; lanes_in_block] = [0; lanes_in_block],
  symbols: [SmallSymbol; lanes_in_block] = [0; lanes_in_block],
  widths: [SmallWidth; lanes_in_block] = [0; lanes_in_block],
  noise: [u16; lanes_in_block] = [0; lanes_in_block],
  large_lanes: [u8; block_size] = [0; block_size],
}

pub fn SmallErrors.new() -> SmallErrors { SmallErrors {} }

pub inline fn SmallErrors.has(self, step: Int) -> Bool { @large_lanes[step] == 0 }

pub inline fn SmallErrors.set_pair(
  edit self,
  pair: Size,
  errors: [i32; lanes_in_pair],
  expected: [F32; lanes_in_pair],
) {
  require pair < block_size / 2

  var levels = no_bits, widths = no_bits, codes = no_bits, highs = no_bits, large = u16(0)
  for k in 0..lanes_in_pair {
    levels[k] = small_level(expected[k])
    widths[k] = small_width(levels[k])
    codes[k] = u32.wrap((errors[k] <<% 1) ^ (errors[k] >> 31))
    highs[k] = codes[k] >> widths[k]
  }

  start = pair * lanes_in_pair
  for k in 0..lanes_in_pair { @indexes[start + k] = u8(small_index(levels[k])) }
  for k in 0..lanes_in_pair { @symbols[start + k] = u8(min(highs[k], escape - 1)) }
  for k in 0..lanes_in_pair { @widths[start + k] = u8(widths[k]) }
  for k in 0..lanes_in_pair {
    @noise[start + k] = u16.wrap(codes[k] & ((1 << widths[k]) - 1))
  }

  for k in 0..lanes_in_pair {
    large |= if (highs[k] >= escape) | (widths[k] == chunk_bits) { u16(1) << k } else { 0 }
  }

  @large_lanes.store_le16(2 * pair, large)
}

// Does what `put` does. It's quicker not to test for raw bits in a channel that often has them.
pub inline fn ErrorCoder.put_small(
  edit self,
  edit interval: Interval,
  edit words: Words,
  errors: SmallErrors,
  at: Int,
  is_noisy: Bool,
) {
  (index, symbol) = (Int(errors.indexes[at]), Int(errors.symbols[at]))
  (start, end) = (@distributions[index].starts[symbol], @distributions[index].starts[symbol + 1])
  interval.put(edit words, start, end)
  @learn_symbol(index, symbol)
  if is_noisy or errors.widths[at] != 0 {
    interval.put_chunk(edit words, errors.noise[at], errors.widths[at])
  }
}

pub inline fn ErrorCoder.learn_small(edit self, errors: SmallErrors, at: Int) {
  @learn_symbol(errors.indexes[at], errors.symbols[at])
}

type IndexLane = u32 where it < distribution_count
type WidthLane = u32 where it <= chunk_bits

// One step's errors, as they're read. Each is either in `codes` or in `large`, and is 0 in the
// other.
pub type IncomingErrors {
  levels: [u32; lane_count] = [0; lane_count],
  indexes: [IndexLane; lane_count] = [0; lane_count],
  widths: [WidthLane; lane_count] = [0; lane_count],
  codes: [u32; lane_count] = [0; lane_count],
  large: Step = [0; channel_count],
  pub readonly has_large: Bool = false,
}

pub fn IncomingErrors.new() -> IncomingErrors { IncomingErrors {} }

pub inline fn IncomingErrors.expect_sizes(edit self, expected: Lanes) {
  var levels = [u32(0); lane_count]
  for k in 0..lane_count { levels[k] = small_level(expected[k]) }
  var indexes: [IndexLane; lane_count] = [0; lane_count]
  var widths: [WidthLane; lane_count] = [0; lane_count]
  for k in 0..lane_count { indexes[k] = small_index(levels[k]) }
  for k in 0..lane_count { widths[k] = small_width(levels[k]) }
  (@levels, @indexes, @widths) = (levels, indexes, widths)
}

pub inline fn IncomingErrors.small_parts(self) -> [i32; lane_count] {
  var errors = [i32(0); lane_count]
  for k in 0..lane_count { errors[k] = i32(@codes[k] >> 1) ^ -i32(@codes[k] & 1) }
  errors
}

pub fn IncomingErrors.take_all(edit self) -> Step {
  var errors = replace(edit @large, [0; channel_count])
  for channel in 0..channel_count { errors[channel] |= leb128.from_zigzag(@codes[channel]) }
  @has_large = false
  errors
}

// With `get_noise`, this does what `read` and `learn` do.
pub inline fn ErrorCoder.get_symbol(
  edit self,
  edit errors: IncomingErrors,
  edit decoder: Decoder,
  channel: Int,
) fails Invalid {
  (index, width) = (Int(errors.indexes[channel]), Int(errors.widths[channel]))
  symbol = @distributions[index].guess(decoder)
  (start, end) = (@distributions[index].starts[symbol], @distributions[index].starts[symbol + 1])
  if not decoder.is_in(start, end) or width == chunk_bits {
    return @get_large(edit errors, edit decoder, channel)
  }

  @learn_symbol(index, symbol)
  decoder.accept(start, end)
  errors.codes[channel] = u32(symbol)
}

// Reads the raw bits that follow a symbol.
pub inline fn IncomingErrors.get_noise(edit self, edit decoder: Decoder, channel: Int)
    fails Invalid {
  width = Int(@widths[channel])
  @codes[channel] = (@codes[channel] << width) | u32(decoder.get_chunk(width))
}

pub inline fn IncomingErrors.has_noise(self, channel: Int) -> Bool { @widths[channel] != 0 }

simd fn ErrorCoder.get_large(
  edit self,
  edit errors: IncomingErrors,
  edit decoder: Decoder,
  channel: Int,
) fails Invalid {
  error = @read(edit decoder, errors.levels[channel])
  @learn(error, errors.levels[channel])
  (errors.codes[channel], errors.widths[channel]) = (0, 0)
  (errors.large[channel], errors.has_large) = (error, true)
}

// These three are `level_of`, `raw_bits` and `distribution_index` for a vector's lanes.
inline fn small_level(expected: F32) -> u32 {
  (expected.bits() >> 22) - (min_expected.bits() >> 22)
}

inline fn small_width(level: u32) -> u32 {
  min((max(level, first_noisy_level - 2) - (first_noisy_level - 2)) >> 1, chunk_bits)
}

inline fn small_index(level: u32) -> u32 { min(level, distribution_count - 2 + (level & 1)) }

// Writes a number of unknown size, as its width in unary and then the bits below its top one.
pub fn put_number(edit encoder: Encoder, number: u64) {
  width = number.bit_width()
  for _ in 0..width { encoder.put_bits(1, 1) }
  encoder.put_bits(0, 1)
  if width > 0 { encoder.put_bits(number, width - 1) }
}

pub fn get_number(edit decoder: Decoder) -> u64 fails Invalid {
  if decoder.get_bits(1) == 0 { return 0 }
  for top in 0..64 {
    if decoder.get_bits(1) == 0 { return (u64(1) << top) | decoder.get_bits(top) }
  }

  fail Invalid {}
}

// A float's exponent and the top bit of its fraction are its logarithm in half octaves.
pub inline fn level_of(expected: F32) -> Level {
  Int(expected.bits() >> 22) - Int(min_expected.bits() >> 22)
}

inline fn raw_bits(level: Level) -> BitCount { max(level - first_noisy_level + 2, 0) / 2 }

// Without their raw bits, all large errors look alike, so they share the last two distributions.
inline fn distribution_index(level: Level) -> Int { min(level, distribution_count - 2 + level % 2) }

inline fn Distribution.end(self, symbol: Symbol) -> Int {
  if symbol == escape { certain } else { Int(@starts[symbol + 1]) }
}

// The symbol that most likely comes next, leaving out the escape. The caller has to check it.
inline fn Distribution.guess(self, decoder: Decoder) -> Int {
  (range, half_offset) = decoder.glance()
  (scale, point) = (u16.wrap(range), i16.wrap(half_offset))
  var beyond = u32(0)
  for k in 0..symbol_count {
    start = i16.wrap((u32(u16.wrap(@starts[k])) * u32(scale)) >> 16)
    beyond |= if start > point { u32(1) << k } else { 0 }
  }

  ((beyond | (1 << escape)) >> 1).trailing_zeros()
}

inline fn Distribution.symbol_at(self, point: Int) -> Symbol {
  narrow_point = i16(point)
  var reached = u32(0)
  for k in 0..symbol_count {
    reached |= if @starts[k] <= narrow_point { u32(1) << k } else { 0 }
  }

  reached.count_ones() - 1
}

// Moves toward the distribution in which every other symbol has a share of 1. It moves quickly
// while it's new, and more slowly once it has seen enough to be trusted.
inline fn ErrorCoder.learn_symbol(edit self, index: DistributionIndex, symbol: Symbol) {
  pace = paces[@uses[index]]
  @uses[index] = pace.next
  var starts = @distributions[index].starts
  for k in 0..symbol_count {
    starts[k] +%= i16((i32(targets[symbol][k] -% starts[k]) * i32(pace.rate[k % 2])) >> 16)
  }

  @distributions[index].starts = starts
}

// The rate is in 65,536ths.
type Pace { rate: [i16; 2], next: Uses }
const paces = pace_table()

fn pace_table() -> [Pace; trusted + 1] {
  var rows = [Pace { rate: [512; 2], next: trusted }; trusted + 1]
  for uses in 0..trusted {
    rows[uses] = Pace { rate: [if uses < 32 { 2048 } else { 1024 }; 2], next: u32(uses + 1) }
  }

  rows
}

const targets = target_starts()

fn target_starts() -> [[i16; symbol_count]; symbol_count] {
  var rows = [[i16(0); symbol_count]; symbol_count]
  for symbol in 0..symbol_count {
    for k in 0..symbol_count {
      rows[symbol][k] = i16(if k <= symbol { k } else { certain - symbol_count + k })
    }
  }

  rows
}

// Each starts as the geometric distribution whose mean suits its level.
fn untrained_distributions() -> [Distribution; distribution_count] {
  var distributions = [Distribution { starts: [0; symbol_count] }; distribution_count]
  for level in 0..distribution_count {
    mean_in_64ths = ((5 + 2 * (level % 2)) << (level / 2)) >> raw_bits(level)
    var left = certain - symbol_count
    for k in 0..symbol_count {
      distributions[level].starts[k] = i16(certain - symbol_count - left + k)
      left = left * mean_in_64ths / (mean_in_64ths + 64)
    }
  }

  distributions
}
