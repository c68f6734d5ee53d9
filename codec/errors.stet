// Codes prediction errors, given how large each is expected to be.
//
// The errors 0, -1, 1, -2… are numbered 0, 1, 2, 3… The expected size says how many of that
// number's low bits are noise, and those are written raw. It also picks the distribution that codes
// the rest.
//
// This file codes one error at a time. small_errors.stet and incoming_errors.stet do the same more
// quickly, for the packer and the unpacker.

part distribution, incoming_errors, small_errors, proofs/errors

import leb128
import ./number { get_number, is_int, put_number, with_number }
import ./range_coder {
  BitCount, Decoder, Encoder, Interval, Invalid, Place, Words, certain, chunk_bits, low_bits,
}
import ./sample { Lanes, Step, block_size, channel_count, lane_count, lanes_in_block }

// A level is an expected size, in half octaves from this one.
pub const min_expected: F32 = 0.03125
pub const max_expected: F32 = 1e18

// Errors have raw bits from this level, which is an expected size of 2, and one more for each
// octave.
const first_noisy_level = 12
const distribution_count = first_noisy_level + 4

pub spec fn is_expected(size: F32) -> Bool { min_expected <= size <= max_expected }

// There are just under 65 octaves from `min_expected` to `max_expected`, with two levels in each.
const level_count = 130
pub type Level = Int where 0 <= it < level_count

type DistributionIndex = Int where 0 <= it < distribution_count

// What has been learned about one channel's errors.
pub type ErrorCoder {
  distributions: [Distribution; distribution_count],
  uses: [Uses; distribution_count] = [0; distribution_count],
}

pub fn ErrorCoder.new() -> ErrorCoder { ErrorCoder { distributions: untrained } }

// The place that follows this one, once an error is written.
pub spec fn ErrorCoder.written(self, place: Place, error: Int, level: Level) -> Place {
  opaque

  require is_int(error)
  claim result.lies_in(place)

  after_symbol = @distributions[distribution_index(level)].written(place, symbol_of(error, level))
  with_excess(after_symbol, leb128.zigzag(error) >> raw_bits(level))
    .with_bits(leb128.zigzag(error), raw_bits(level))
}

spec fn with_excess(place: Place, high: u64) -> Place {
  opaque

  claim result.lies_in(place)

  if high < escape { place } else { with_number(place, u64(high - escape)) }
}

pub spec fn ErrorCoder.taught(self, error: Int, level: Level) -> ErrorCoder {
  opaque

  require is_int(error)

  @taught_symbol(distribution_index(level), symbol_of(error, level))
}

spec fn ErrorCoder.taught_symbol(self, index: DistributionIndex, symbol: Symbol) -> ErrorCoder {
  opaque

  var coder = self
  coder.learn_symbol(index, symbol)
  coder
}

spec fn symbol_of(error: Int, level: Level) -> Symbol {
  require is_int(error)

  Int(min(leb128.zigzag(error) >> raw_bits(level), escape))
}

pub inline fn ErrorCoder.put(edit self, edit encoder: Encoder, error: Int, expected: F32) {
  proved require is_expected(expected)
  claim encoder.place() == (old self).written((old encoder).place(), error, level_of(expected))
  claim self == (old self).taught(error, level_of(expected))

  @write(edit encoder, error, level_of(expected))
  @learn(error, level_of(expected))
}

pub inline fn ErrorCoder.learn(edit self, error: Int, level: Level) {
  claim self == (old self).taught(error, level)

  @learn_symbol(
    distribution_index(level),
    Int(min(leb128.zigzag(error) >> raw_bits(level), escape)),
  )
}

pub inline fn ErrorCoder.write(self, edit encoder: Encoder, error: Int, level: Level) {
  claim encoder.place() == @written((old encoder).place(), error, level)

  code = leb128.zigzag(error)
  high = code >> raw_bits(level)
  symbol = Int(min(high, escape))

  index = distribution_index(level)
  encoder.put(@distributions[index].starts[symbol], @distributions[index].end(symbol))
  if symbol == escape { put_number(edit encoder, high - escape) }
  encoder.put_bits(code, raw_bits(level))
}

pub inline fn ErrorCoder.read(self, edit decoder: Decoder, level: Level) -> Int fails Invalid {
  claim decoder.input == old decoder.input
  claim if succeeds { decoder.has_begun() }
  claim every error: Int {
    after = @written((old decoder).place(), error, level)
    if after.holds(decoder.input) { succeeds and result == error and decoder.place() == after }
  }

  prove every error: Int { splits_and_joins(error, raw_bits(level)) } by {
    code_splits(error, raw_bits(level))
  }

  index = distribution_index(level)
  symbol = @distributions[index].symbol_at(decoder.peek())
  prove every error: Int {
    if @written(decoder.place(), error, level).holds(decoder.input) {
      symbol == symbol_of(error, level)
    }
  } by {
    only_written_symbol_is_next(self, decoder, error, level, symbol)
  }

  decoder.accept(@distributions[index].starts[symbol], @distributions[index].end(symbol))
  high = get_high(edit decoder, symbol, raw_bits(level))
  noise = decoder.get_bits(raw_bits(level))
  leb128.from_zigzag((high <<% raw_bits(level)) | noise)
}

// Returns the part of an error's code that's above this many raw bits, given its symbol.
inline fn get_high(edit decoder: Decoder, symbol: Symbol, width: BitCount) -> u64 fails Invalid {
  proved require decoder.has_begun()
  claim decoder.input == old decoder.input
  claim if succeeds { decoder.has_begun() }
  claim every high: u64 {
    after = with_excess((old decoder).place(), high)
    if symbol == min(high, escape)
        and high.leading_zeros() >= width
        and after.holds(decoder.input) {
      succeeds and result == high and decoder.place() == after
    }
  }

  if symbol < escape { return u64(symbol) }
  high = get_number(edit decoder).checked_add(escape) else fail Invalid {}
  if high.leading_zeros() < width { fail Invalid {} }
  high
}

// A float's exponent and the top bit of its fraction are its logarithm in half octaves.
pub inline fn level_of(expected: F32) -> Level {
  proved require is_expected(expected)

  Int(expected.bits() >> 22) - Int(min_expected.bits() >> 22)
}

inline fn raw_bits(level: Level) -> BitCount { max(level - first_noisy_level + 2, 0) / 2 }

// Without their raw bits, all large errors look alike, so they share the last two distributions.
inline fn distribution_index(level: Level) -> Int { min(level, distribution_count - 2 + level % 2) }

// These three are `level_of`, `raw_bits` and `distribution_index` for a vector's lanes.
inline fn small_level(expected: F32) -> u32 {
  proved require is_expected(expected)
  claim result == level_of(expected)

  (expected.bits() >> 22) - (min_expected.bits() >> 22)
}

inline fn small_width(level: u32) -> u32 {
  claim if level < level_count { result == min(raw_bits(Int(level)), chunk_bits) }

  min((max(level, first_noisy_level - 2) - (first_noisy_level - 2)) >> 1, chunk_bits)
}

inline fn small_index(level: u32) -> u32 {
  claim if level < level_count { result == distribution_index(Int(level)) }

  min(level, distribution_count - 2 + (level & 1))
}
