// Codes prediction errors, given how large each is expected to be.
//
// The errors 0, -1, 1, -2… are numbered 0, 1, 2, 3… The expected size says how many of that
// number's low bits are noise, and those are written raw. It also picks the distribution that codes
// the rest.

import leb128
import ./range_coder { BitCount, Decoder, Encoder, Invalid, certain }

const symbol_count = 16

// This symbol stands for itself and every larger number. The excess follows it.
const escape = symbol_count - 1

// A level is an expected size, in half octaves from this one.
pub const min_expected: F32 = 0.03125
pub const max_expected: F32 = 1e18

// Errors have raw bits from this level, which is an expected size of 2, and one more for each
// octave.
const first_noisy_level = 12
const distribution_count = first_noisy_level + 4

type Symbol = Int where 0 <= it < symbol_count
type Level = Int where 0 <= it < 130

// How often each symbol has come up lately. Symbol k owns starts[k]..starts[k + 1].
type Distribution { starts: [i16; symbol_count], uses: u8 = 0 }

// What has been learned about one channel's errors.
pub type ErrorCoder { distributions: [Distribution; distribution_count] }

const untrained = untrained_distributions()

pub fn ErrorCoder.new() -> ErrorCoder { ErrorCoder { distributions: untrained } }

pub inline fn ErrorCoder.put(edit self, edit encoder: Encoder, error: Int, expected: F32) {
  level = level_of(expected)
  code = leb128.zigzag(error)
  high = code >> raw_bits(level)
  symbol = Int(min(high, escape))

  edit distribution = @distributions[distribution_index(level)]
  encoder.put(distribution.starts[symbol], distribution.end(symbol))
  distribution.learn(symbol)
  if symbol == escape { put_number(edit encoder, high - escape) }
  encoder.put_bits(code, raw_bits(level))
}

pub inline fn ErrorCoder.get(edit self, edit decoder: Decoder, expected: F32) -> Int fails Invalid {
  level = level_of(expected)
  edit distribution = @distributions[distribution_index(level)]
  symbol = distribution.symbol_at(decoder.peek())
  decoder.accept(distribution.starts[symbol], distribution.end(symbol))
  distribution.learn(symbol)

  var high = u64(symbol)
  if symbol == escape {
    high = high.checked_add(get_number(edit decoder)) else fail Invalid {}
    if high.leading_zeros() < raw_bits(level) { fail Invalid {} }
  }

  leb128.from_zigzag((high << raw_bits(level)) | decoder.get_bits(raw_bits(level)))
}

// Writes a number of unknown size, as its width in unary and then the bits below its top one.
pub fn put_number(edit encoder: Encoder, number: u64) {
  width = number.bit_width()
  for _ in 0..width { encoder.put_bits(1, 1) }
  encoder.put_bits(0, 1)
  if width > 0 { encoder.put_bits(number, width - 1) }
}

pub fn get_number(edit decoder: Decoder) -> u64 fails Invalid {
  if decoder.get_bits(1) == 0 { return 0 }
  for top in 0..64 {
    if decoder.get_bits(1) == 0 { return (u64(1) << top) | decoder.get_bits(top) }
  }

  fail Invalid {}
}

// A float's exponent and the top bit of its fraction are its logarithm in half octaves.
inline fn level_of(expected: F32) -> Level {
  Int(expected.bits() >> 22) - Int(min_expected.bits() >> 22)
}

inline fn raw_bits(level: Level) -> BitCount { max(level - first_noisy_level + 2, 0) / 2 }

// Without their raw bits, all large errors look alike, so they share the last two distributions.
inline fn distribution_index(level: Level) -> Int { min(level, distribution_count - 2 + level % 2) }

inline fn Distribution.end(self, symbol: Symbol) -> Int {
  if symbol == escape { certain } else { Int(@starts[symbol + 1]) }
}

inline fn Distribution.symbol_at(self, point: Int) -> Symbol {
  narrow_point = i16(point)
  var reached = u32(0)
  for k in 0..symbol_count {
    reached |= if @starts[k] <= narrow_point { u32(1) << k } else { 0 }
  }

  reached.count_ones() - 1
}

// Moves toward the distribution in which every other symbol has a share of 1. It moves quickly
// while it's new, and more slowly once it has seen enough to be trusted.
inline fn Distribution.learn(edit self, symbol: Symbol) {
  rate = 5 + Int(@uses >= 32) + Int(@uses >= 128)
  @uses += u8(Int(@uses < 128))
  for k in 0..symbol_count { @starts[k] +%= (targets[symbol][k] -% @starts[k]) >> rate }
}

const targets = target_starts()

fn target_starts() -> [[i16; symbol_count]; symbol_count] {
  var rows = [[i16(0); symbol_count]; symbol_count]
  for symbol in 0..symbol_count {
    for k in 0..symbol_count {
      rows[symbol][k] = i16(if k <= symbol { k } else { certain - symbol_count + k })
    }
  }

  rows
}

// Each starts as the geometric distribution whose mean suits its level.
fn untrained_distributions() -> [Distribution; distribution_count] {
  var distributions = [Distribution { starts: [0; symbol_count] }; distribution_count]
  for level in 0..distribution_count {
    mean_in_64ths = ((5 + 2 * (level % 2)) << (level / 2)) >> raw_bits(level)
    var left = certain - symbol_count
    for k in 0..symbol_count {
      distributions[level].starts[k] = i16(certain - symbol_count - left + k)
      left = left * mean_in_64ths / (mean_in_64ths + 64)
    }
  }

  distributions
}
