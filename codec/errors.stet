// Codes prediction errors, given how large each is expected to be.
//
// The errors 0, -1, 1, -2… are numbered 0, 1, 2, 3… The expected size says how many of that
// number's low bits are noise, and those are written raw. It also picks the distribution that codes
// the rest.

part proofs/errors

import leb128
import ./number { get_number, is_int, put_number, with_number }
import ./range_coder {
  BitCount, Decoder, Encoder, Interval, Invalid, Place, Words, certain, chunk_bits, low_bits,
}
import ./sample { Lanes, Step, block_size, channel_count, lane_count, lanes_in_block }

const symbol_count = 16

// This symbol stands for itself and every larger number. The excess follows it.
const escape = symbol_count - 1

// A level is an expected size, in half octaves from this one.
pub const min_expected: F32 = 0.03125
pub const max_expected: F32 = 1e18

// Errors have raw bits from this level, which is an expected size of 2, and one more for each
// octave.
const first_noisy_level = 12
const distribution_count = first_noisy_level + 4

pub spec fn is_expected(size: F32) -> Bool { min_expected <= size <= max_expected }

type Symbol = Int where 0 <= it < symbol_count
pub type Level = Int where 0 <= it < 130

// How often each symbol has come up lately. Symbol k owns starts[k]..starts[k + 1].
type Distribution { starts: [i16; symbol_count] }
  // Every symbol keeps a share, so any error can be written.
  claim @starts[0] == 0 and every k in 1..symbol_count { @starts[k - 1] < @starts[k] }

type DistributionIndex = Int where 0 <= it < distribution_count

// How often a distribution has been used, until it's trusted.
const trusted = 128
type Uses = u32 where it <= trusted

// What has been learned about one channel's errors.
pub type ErrorCoder {
  distributions: [Distribution; distribution_count],
  uses: [Uses; distribution_count] = [0; distribution_count],
}

const untrained = untrained_distributions()

pub fn ErrorCoder.new() -> ErrorCoder { ErrorCoder { distributions: untrained } }

// The place that follows this one, once an error is written.
pub spec fn ErrorCoder.written(self, place: Place, error: Int, level: Level) -> Place {
  opaque

  require is_int(error)
  claim result.lies_in(place)

  after_symbol = @distributions[distribution_index(level)].written(place, symbol_of(error, level))
  with_excess(after_symbol, leb128.zigzag(error) >> raw_bits(level))
    .with_bits(leb128.zigzag(error), raw_bits(level))
}

spec fn with_excess(place: Place, high: u64) -> Place {
  opaque

  claim result.lies_in(place)

  if high < escape { place } else { with_number(place, u64(high - escape)) }
}

pub spec fn ErrorCoder.taught(self, error: Int, level: Level) -> ErrorCoder {
  opaque

  require is_int(error)

  @taught_symbol(distribution_index(level), symbol_of(error, level))
}

spec fn ErrorCoder.taught_symbol(self, index: DistributionIndex, symbol: Symbol) -> ErrorCoder {
  opaque

  var coder = self
  coder.learn_symbol(index, symbol)
  coder
}

spec fn symbol_of(error: Int, level: Level) -> Symbol {
  require is_int(error)

  Int(min(leb128.zigzag(error) >> raw_bits(level), escape))
}

spec fn Distribution.written(self, place: Place, symbol: Symbol) -> Place {
  place.with_share(@starts[symbol], @end(symbol))
}

pub inline fn ErrorCoder.put(edit self, edit encoder: Encoder, error: Int, expected: F32) {
  proved require is_expected(expected)
  claim encoder.place() == (old self).written((old encoder).place(), error, level_of(expected))
  claim self == (old self).taught(error, level_of(expected))

  @write(edit encoder, error, level_of(expected))
  @learn(error, level_of(expected))
}

pub inline fn ErrorCoder.learn(edit self, error: Int, level: Level) {
  claim self == (old self).taught(error, level)

  @learn_symbol(
    distribution_index(level),
    Int(min(leb128.zigzag(error) >> raw_bits(level), escape)),
  )
}

pub inline fn ErrorCoder.write(self, edit encoder: Encoder, error: Int, level: Level) {
  claim encoder.place() == @written((old encoder).place(), error, level)

  code = leb128.zigzag(error)
  high = code >> raw_bits(level)
  symbol = Int(min(high, escape))

  index = distribution_index(level)
  encoder.put(@distributions[index].starts[symbol], @distributions[index].end(symbol))
  if symbol == escape { put_number(edit encoder, high - escape) }
  encoder.put_bits(code, raw_bits(level))
}

pub inline fn ErrorCoder.read(self, edit decoder: Decoder, level: Level) -> Int fails Invalid {
  claim decoder.input == old decoder.input
  claim if succeeds { decoder.has_begun() }
  claim every error: Int {
    after = @written((old decoder).place(), error, level)
    if after.holds(decoder.input) { succeeds and result == error and decoder.place() == after }
  }

  prove every error: Int { splits_and_joins(error, raw_bits(level)) } by {
    code_splits(error, raw_bits(level))
  }

  index = distribution_index(level)
  symbol = @distributions[index].symbol_at(decoder.peek())
  prove every error: Int {
    if @written(decoder.place(), error, level).holds(decoder.input) {
      symbol == symbol_of(error, level)
    }
  } by {
    only_written_symbol_is_next(self, decoder, error, level, symbol)
  }

  decoder.accept(@distributions[index].starts[symbol], @distributions[index].end(symbol))
  high = get_high(edit decoder, symbol, raw_bits(level))
  noise = decoder.get_bits(raw_bits(level))
  leb128.from_zigzag((high <<% raw_bits(level)) | noise)
}

// Returns the part of an error's code that's above this many raw bits, given its symbol.
inline fn get_high(edit decoder: Decoder, symbol: Symbol, width: BitCount) -> u64 fails Invalid {
  proved require decoder.has_begun()
  claim decoder.input == old decoder.input
  claim if succeeds { decoder.has_begun() }
  claim every high: u64 {
    after = with_excess((old decoder).place(), high)
    if symbol == min(high, escape)
        and high.leading_zeros() >= width
        and after.holds(decoder.input) {
      succeeds and result == high and decoder.place() == after
    }
  }

  if symbol < escape { return u64(symbol) }
  high = get_number(edit decoder).checked_add(escape) else fail Invalid {}
  if high.leading_zeros() < width { fail Invalid {} }
  high
}

const lanes_in_pair = 2 * lane_count
const no_bits = [u32(0); lanes_in_pair]

type SmallIndex = u8 where it < distribution_count
type SmallSymbol = u8 where it < escape
type SmallWidth = u8 where it <= chunk_bits

// The errors of a block of steps, taken apart for coding. A step is left out if any of its errors
// is large, which means that it needs an escape or a whole chunk of raw bits.
pub type SmallErrors {
  indexes: [SmallIndex; lanes_in_block] = [0; lanes_in_block],
  symbols: [SmallSymbol; lanes_in_block] = [0; lanes_in_block],
  widths: [SmallWidth; lanes_in_block] = [0; lanes_in_block],
  noise: [u16; lanes_in_block] = [0; lanes_in_block],
  large_lanes: [u8; block_size] = [0; block_size],
}
  claim every at in 0..lanes_in_block { @noise[at] < 1 << @widths[at] }

// Whether a lane has this error's parts, and the error is small.
pub spec fn SmallErrors.describes(self, at: Int, error: Int, level: Level) -> Bool {
  opaque

  require is_int(error)
  claim if result { -(1 << 20) < error < 1 << 20 } by {
    small_code_is_small(error, raw_bits(level))
  }

  0 <= at < lanes_in_block
    and @indexes[at] == distribution_index(level)
    and @widths[at] == raw_bits(level)
    and raw_bits(level) < chunk_bits
    and @symbols[at] == leb128.zigzag(error) >> raw_bits(level)
    and @noise[at] == low_bits(leb128.zigzag(error), raw_bits(level))
}

pub fn SmallErrors.new() -> SmallErrors { SmallErrors {} }

pub inline fn SmallErrors.has(self, step: Int) -> Bool {
  require 0 <= step < block_size

  @large_lanes[step] == 0
}

pub inline fn SmallErrors.set_pair(
  edit self,
  pair: Size,
  errors: [i32; lanes_in_pair],
  expected: [F32; lanes_in_pair],
) {
  require pair < block_size / 2
  proved require every size in expected { is_expected(size) }
  claim every k in 0..lanes_in_pair {
    if @has(2 * pair + k / lane_count) {
      @describes(pair * lanes_in_pair + k, errors[k], level_of(expected[k]))
    }
  }

  // The steps before these are left alone.
  claim every step in 0..2 * pair { @has(step) == (old self).has(step) }
  claim every at in 0..pair * lanes_in_pair {
    every error: Int {
      every level: Level {
        @describes(at, error, level) == (old self).describes(at, error, level)
      }
    }
  }

  var levels = no_bits, widths = no_bits, codes = no_bits, highs = no_bits, large = u16(0)
  for k in 0..lanes_in_pair {
    levels[k] = small_level(expected[k])
    widths[k] = small_width(levels[k])
    codes[k] = u32.wrap((errors[k] <<% 1) ^ (errors[k] >> 31))
    highs[k] = codes[k] >> widths[k]
  }

  start = pair * lanes_in_pair
  for k in 0..lanes_in_pair { @indexes[start + k] = u8(small_index(levels[k])) }
  for k in 0..lanes_in_pair { @symbols[start + k] = u8(min(highs[k], escape - 1)) }
  for k in 0..lanes_in_pair { @widths[start + k] = u8(widths[k]) }
  for k in 0..lanes_in_pair {
    @noise[start + k] = u16.wrap(codes[k] & ((1 << widths[k]) - 1))
  }

  for k in 0..lanes_in_pair {
    // Without this, the proof below is too long a search for a project that adds the package.
    invariant every done in 0..k {
      if (large >> done) & 1 == 0 { highs[done] < escape and widths[done] < chunk_bits }
    }

    large |= if (highs[k] >= escape) | (widths[k] == chunk_bits) { u16(1) << k } else { 0 }
  }

  @large_lanes.store_le16(2 * pair, large)
  prove every k in 0..lanes_in_pair {
    if @has(2 * pair + k / lane_count) { highs[k] < escape and widths[k] < chunk_bits }
  } by {
    cases k
  }

  prove every k in 0..lanes_in_pair {
    codes[k] == leb128.zigzag(errors[k]) and levels[k] == level_of(expected[k])
  } by {
    narrow_zigzag(errors[k])
  }

  prove every k in 0..lanes_in_pair {
    @indexes[start + k] == small_index(levels[k])
      and @widths[start + k] == widths[k]
      and @symbols[start + k] == min(highs[k], escape - 1)
      and @noise[start + k] == u16.wrap(codes[k] & ((1 << widths[k]) - 1))
  }

  prove every k in 0..lanes_in_pair {
    if highs[k] < escape and widths[k] < chunk_bits {
      @describes(start + k, errors[k], level_of(expected[k]))
    }
  } by {
    narrow_split(codes[k], widths[k])
  }
}

// Does what `put` does. It's quicker not to test for raw bits in a channel that often has them.
pub inline fn ErrorCoder.put_small(
  edit self,
  edit interval: Interval,
  edit words: Words,
  errors: SmallErrors,
  at: Int,
  is_noisy: Bool,
) {
  proved require 0 <= at < lanes_in_block
  claim every error: Int {
    every level: Level {
      if errors.describes(at, error, level) {
        interval.place(words) == (old self).written((old interval).place(old words), error, level)
          and self == (old self).taught(error, level)
      }
    }
  }

  (index, symbol) = (Int(errors.indexes[at]), Int(errors.symbols[at]))
  (start, end) = (@distributions[index].starts[symbol], @distributions[index].starts[symbol + 1])
  interval.put(edit words, start, end)
  @learn_symbol(index, symbol)
  if is_noisy or errors.widths[at] != 0 {
    interval.put_chunk(edit words, errors.noise[at], errors.widths[at])
  }
}

pub inline fn ErrorCoder.learn_small(edit self, errors: SmallErrors, at: Int) {
  proved require 0 <= at < lanes_in_block
  claim every error: Int {
    every level: Level {
      if errors.describes(at, error, level) { self == (old self).taught(error, level) }
    }
  }

  @learn_symbol(errors.indexes[at], errors.symbols[at])
}

type IndexLane = u32 where it < distribution_count
type WidthLane = u32 where it <= chunk_bits

// One step's errors, as they're read. Each is either in `codes` or in `large`, and is 0 in the
// other.
pub type IncomingErrors {
  levels: [u32; lane_count] = [0; lane_count],
  indexes: [IndexLane; lane_count] = [0; lane_count],
  widths: [WidthLane; lane_count] = [0; lane_count],
  codes: [u32; lane_count] = [0; lane_count],
  large: Step = [0; channel_count],
  pub readonly has_large: Bool = false,
}
  claim every level in @levels { level < 130 }
  claim @has_large or @large == [0; channel_count]
  claim every code in @codes { code < 1 << 20 }

// Whether a channel's error is next to be read at this level.
pub spec fn IncomingErrors.expects(self, channel: Int, level: Level) -> Bool {
  0 <= channel < channel_count
    and @levels[channel] == level
    and @large[channel] == 0
    and @indexes[channel] == distribution_index(level)
    and @widths[channel] == min(raw_bits(level), chunk_bits)
}

// Whether a channel has its symbol, and has room for its raw bits.
pub spec fn IncomingErrors.has_symbol(self, channel: Int) -> Bool {
  0 <= channel < channel_count and @codes[channel] < escape
}

// Whether it has all of this error but the raw bits.
pub spec fn IncomingErrors.awaits(self, channel: Int, error: Int) -> Bool {
  require is_int(error)

  @has_symbol(channel)
    and if @large[channel] == 0 {
      @codes[channel] == leb128.zigzag(error) >> @widths[channel]
    } else {
      @large[channel] == error and @codes[channel] == 0 and @widths[channel] == 0
    }
}

pub spec fn IncomingErrors.with_noise(self, place: Place, channel: Int, error: Int) -> Place {
  require 0 <= channel < channel_count, is_int(error)

  place.with_bits(leb128.zigzag(error), @widths[channel])
}

// The error that has been read in a channel.
pub spec fn IncomingErrors.error(self, channel: Int) -> Int {
  require 0 <= channel < channel_count

  @large[channel] | leb128.from_zigzag(@codes[channel])
}

// Whether only this channel differs from how it was.
pub spec fn IncomingErrors.keeps_others(self, before: IncomingErrors, channel: Int) -> Bool {
  @levels == before.levels and @indexes == before.indexes and every k in 0..channel_count {
    k == channel
      or @widths[k] == before.widths[k]
        and @codes[k] == before.codes[k]
        and @large[k] == before.large[k]
  }
}

pub fn IncomingErrors.new() -> IncomingErrors { IncomingErrors {} }

pub inline fn IncomingErrors.expect_sizes(edit self, expected: Lanes) {
  proved require every size in expected { is_expected(size) }
  claim @has_large == old @has_large
  claim every k in 0..channel_count { @has_large or @expects(k, level_of(expected[k])) }

  var levels = [u32(0); lane_count]
  for k in 0..lane_count { levels[k] = small_level(expected[k]) }
  var indexes: [IndexLane; lane_count] = [0; lane_count]
  var widths: [WidthLane; lane_count] = [0; lane_count]
  for k in 0..lane_count { indexes[k] = small_index(levels[k]) }
  for k in 0..lane_count { widths[k] = small_width(levels[k]) }
  (@levels, @indexes, @widths) = (levels, indexes, widths)
}

pub inline fn IncomingErrors.small_parts(self) -> [i32; lane_count] {
  claim every k in 0..channel_count {
    @has_large or result[k] == @error(k) and -(1 << 20) < result[k] < 1 << 20
  }

  var errors = [i32(0); lane_count]
  for k in 0..lane_count { errors[k] = i32(@codes[k] >> 1) ^ -i32(@codes[k] & 1) }
  errors
}

pub fn IncomingErrors.take_all(edit self) -> Step {
  claim not @has_large and every k in 0..channel_count { result[k] == (old self).error(k) }

  var errors = replace(edit @large, [0; channel_count])
  for channel in 0..channel_count { errors[channel] |= leb128.from_zigzag(@codes[channel]) }
  @has_large = false
  errors
}

// With `get_noise`, this does what `read` and `learn` do.
pub inline fn ErrorCoder.get_symbol(
  edit self,
  edit errors: IncomingErrors,
  edit decoder: Decoder,
  channel: Int,
) fails Invalid {
  proved require 0 <= channel < channel_count
  claim decoder.input == old decoder.input and errors.keeps_others(old errors, channel)
  claim if succeeds { decoder.has_begun() and errors.has_symbol(channel) }
  claim every error: Int {
    every level: Level {
      after = (old self).written((old decoder).place(), error, level)
      if (old errors).expects(channel, level) and after.holds(decoder.input) {
        succeeds
          and errors.awaits(channel, error)
          and self == (old self).taught(error, level)
          and errors.with_noise(decoder.place(), channel, error) == after
      }
    }
  }

  (index, width) = (Int(errors.indexes[channel]), Int(errors.widths[channel]))
  symbol = @distributions[index].guess(decoder)
  (start, end) = (@distributions[index].starts[symbol], @distributions[index].starts[symbol + 1])
  if not decoder.is_in(start, end) or width == chunk_bits {
    return @get_large(edit errors, edit decoder, channel)
  }

  prove every error: Int {
    every level: Level {
      if errors.expects(channel, level)
          and @written(decoder.place(), error, level).holds(decoder.input) {
        symbol == leb128.zigzag(error) >> width
          and symbol == symbol_of(error, level)
          and @written(decoder.place(), error, level)
            == decoder.place().with_share(start, end).with_bits(leb128.zigzag(error), width)
      }
    }
  } by {
    only_written_symbol_is_next(self, decoder, error, level, symbol)
  }

  @learn_symbol(index, symbol)
  decoder.accept(start, end)
  errors.codes[channel] = u32(symbol)
}

// Reads the raw bits that follow a symbol.
pub inline fn IncomingErrors.get_noise(edit self, edit decoder: Decoder, channel: Int)
    fails Invalid {
  proved require @has_symbol(channel), decoder.has_begun()
  claim decoder.input == old decoder.input and @keeps_others(old self, channel)
  claim if succeeds { decoder.has_begun() }
  claim every error: Int {
    after = (old self).with_noise((old decoder).place(), channel, error)
    if (old self).awaits(channel, error) and after.holds(decoder.input) {
      succeeds and @error(channel) == error and decoder.place() == after
    }
  }

  width = Int(@widths[channel])
  spec high = @codes[channel]
  noise = decoder.get_chunk(width)
  @codes[channel] = (@codes[channel] << width) | u32(noise)
  prove every error: Int {
    code = leb128.zigzag(error)
    if high == code >> width and noise == low_bits(code, width) {
      leb128.from_zigzag(@codes[channel]) == error
    }
  }

  prove if @large[channel] == 0 { @error(channel) == leb128.from_zigzag(@codes[channel]) }
  prove if high == 0 and width == 0 { @codes[channel] == 0 and @error(channel) == @large[channel] }
}

pub inline fn IncomingErrors.has_noise(self, channel: Int) -> Bool {
  proved require 0 <= channel < channel_count
  claim every error: Int {
    if @awaits(channel, error) and not result { @error(channel) == error }
  }

  @widths[channel] != 0
}

simd fn ErrorCoder.get_large(
  edit self,
  edit errors: IncomingErrors,
  edit decoder: Decoder,
  channel: Int,
) fails Invalid {
  require 0 <= channel < channel_count
  spec level = Int(old errors.levels[channel])

  claim decoder.input == old decoder.input and errors.keeps_others(old errors, channel)
  claim if succeeds {
    decoder.has_begun() and errors.codes[channel] == 0 and errors.widths[channel] == 0
  }

  claim every error: Int {
    after = (old self).written((old decoder).place(), error, level)
    if after.holds(decoder.input) {
      succeeds
        and errors.large[channel] == error
        and self == (old self).taught(error, level)
        and decoder.place() == after
    }
  }

  error = @read(edit decoder, errors.levels[channel])
  @learn(error, errors.levels[channel])
  (errors.codes[channel], errors.widths[channel]) = (0, 0)
  (errors.large[channel], errors.has_large) = (error, true)
}

// These three are `level_of`, `raw_bits` and `distribution_index` for a vector's lanes.
inline fn small_level(expected: F32) -> u32 {
  proved require is_expected(expected)
  claim result == level_of(expected)

  (expected.bits() >> 22) - (min_expected.bits() >> 22)
}

inline fn small_width(level: u32) -> u32 {
  claim if level < 130 { result == min(raw_bits(Int(level)), chunk_bits) }

  min((max(level, first_noisy_level - 2) - (first_noisy_level - 2)) >> 1, chunk_bits)
}

inline fn small_index(level: u32) -> u32 {
  claim if level < 130 { result == distribution_index(Int(level)) }

  min(level, distribution_count - 2 + (level & 1))
}

// A float's exponent and the top bit of its fraction are its logarithm in half octaves.
pub inline fn level_of(expected: F32) -> Level {
  proved require is_expected(expected)

  Int(expected.bits() >> 22) - Int(min_expected.bits() >> 22)
}

inline fn raw_bits(level: Level) -> BitCount { max(level - first_noisy_level + 2, 0) / 2 }

// Without their raw bits, all large errors look alike, so they share the last two distributions.
inline fn distribution_index(level: Level) -> Int { min(level, distribution_count - 2 + level % 2) }

inline fn Distribution.end(self, symbol: Symbol) -> Int {
  if symbol == escape { certain } else { Int(@starts[symbol + 1]) }
}

// The symbol that most likely comes next, leaving out the escape. The caller has to check it.
inline fn Distribution.guess(self, decoder: Decoder) -> Int {
  claim 0 <= result < escape

  (range, half_offset) = decoder.glance()
  (scale, point) = (u16.wrap(range), i16.wrap(half_offset))
  var beyond = u32(0)
  for k in 0..symbol_count {
    start = i16.wrap((u32(u16.wrap(@starts[k])) * u32(scale)) >> 16)
    beyond |= if start > point { u32(1) << k } else { 0 }
  }

  ((beyond | (1 << escape)) >> 1).trailing_zeros()
}

inline fn Distribution.symbol_at(self, point: Int) -> Symbol {
  proved require 0 <= point < certain
  claim @starts[result] <= point < @end(result)

  narrow_point = i16(point)
  var reached = u32(0)
  for k in 0..symbol_count {
    reached |= if @starts[k] <= narrow_point { u32(1) << k } else { 0 }
  }

  reached.count_ones() - 1
}

// Moves toward the distribution in which every other symbol has a share of 1. It moves quickly
// while it's new, and more slowly once it has seen enough to be trusted.
inline fn ErrorCoder.learn_symbol(edit self, index: DistributionIndex, symbol: Symbol) {
  claim every k in 1..symbol_count {
    @distributions[index].starts[k - 1] < @distributions[index].starts[k]
  }

  pace = paces[@uses[index]]
  @uses[index] = pace.next
  var starts = @distributions[index].starts
  for k in 0..symbol_count {
    starts[k] = toward(starts[k], targets[symbol][k], pace.rate[k % 2])
  }

  spec before = @distributions[index].starts
  prove pace.rate[0] == pace.rate[1] and (pace.rate[0] is 512 | 1024 | 2048)
  prove every k in 0..symbol_count {
    before[k] >= 0
      and targets[symbol][k] == if k <= symbol { k } else { certain - symbol_count + k }
  }

  @distributions[index].starts = starts
}

inline fn toward(start: i16, target: i16, rate: i16) -> i16 {
  start +% i16((i32(target -% start) * i32(rate)) >> 16)
}

// The rate is in 65,536ths.
type Pace { rate: [i16; 2], next: Uses }
const paces = pace_table()

fn pace_table() -> [Pace; trusted + 1] {
  var rows = [Pace { rate: [512; 2], next: trusted }; trusted + 1]
  for uses in 0..trusted {
    rows[uses] = Pace { rate: [if uses < 32 { 2048 } else { 1024 }; 2], next: u32(uses + 1) }
  }

  rows
}

const targets = target_starts()

fn target_starts() -> [[i16; symbol_count]; symbol_count] {
  var rows = [[i16(0); symbol_count]; symbol_count]
  for symbol in 0..symbol_count {
    for k in 0..symbol_count {
      rows[symbol][k] = i16(if k <= symbol { k } else { certain - symbol_count + k })
    }
  }

  rows
}

fn untrained_distributions() -> [Distribution; distribution_count] {
  var distributions = [untrained_distribution(0); distribution_count]
  for level in 1..distribution_count { distributions[level] = untrained_distribution(level) }
  distributions
}

// It's the geometric distribution whose mean suits its level.
fn untrained_distribution(level: DistributionIndex) -> Distribution {
  mean_in_64ths = ((5 + 2 * (level % 2)) << (level / 2)) >> raw_bits(level)
  var starts = [i16(0); symbol_count], left = certain - symbol_count
  for k in 0..symbol_count {
    invariant 0 <= left <= certain - symbol_count and starts[0] == 0

    // So the next start is beyond the last.
    invariant if k == 0 {
      left == certain - symbol_count
    } else {
      starts[k - 1] < certain - symbol_count - left + k
    }

    starts[k] = i16(certain - symbol_count - left + k)
    left = left * mean_in_64ths / (mean_in_64ths + 64)
  }

  Distribution { starts }
}
