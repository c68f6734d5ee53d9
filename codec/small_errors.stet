// The packer's quick way to code errors. It takes a whole block of them apart in vectors, and is
// proved to write just what `ErrorCoder.put` would.

part of errors

const lanes_in_pair = 2 * lane_count
const no_bits = [u32(0); lanes_in_pair]

type SmallIndex = u8 where it < distribution_count
type SmallSymbol = u8 where it < escape
type SmallWidth = u8 where it <= chunk_bits

// The errors of a block of steps, taken apart for coding. A step is left out if any of its errors
// is large, which means that it needs an escape or a whole chunk of raw bits.
pub type SmallErrors {
  indexes: [SmallIndex; lanes_in_block] = [0; lanes_in_block],
  symbols: [SmallSymbol; lanes_in_block] = [0; lanes_in_block],
  widths: [SmallWidth; lanes_in_block] = [0; lanes_in_block],
  noise: [u16; lanes_in_block] = [0; lanes_in_block],
  large_lanes: [u8; block_size] = [0; block_size],
}
  claim every at in 0..lanes_in_block { @noise[at] < 1 << @widths[at] }

// Whether a lane has this error's parts, and the error is small.
pub spec fn SmallErrors.describes(self, at: Int, error: Int, level: Level) -> Bool {
  opaque

  require is_int(error)
  claim if result { -(1 << 20) < error < 1 << 20 } by {
    small_code_is_small(error, raw_bits(level))
  }

  0 <= at < lanes_in_block
    and @indexes[at] == distribution_index(level)
    and @widths[at] == raw_bits(level)
    and raw_bits(level) < chunk_bits
    and @symbols[at] == leb128.zigzag(error) >> raw_bits(level)
    and @noise[at] == low_bits(leb128.zigzag(error), raw_bits(level))
}

pub fn SmallErrors.new() -> SmallErrors { SmallErrors {} }

pub inline fn SmallErrors.has(self, step: Int) -> Bool {
  require 0 <= step < block_size

  @large_lanes[step] == 0
}

pub inline fn SmallErrors.set_pair(
  edit self,
  pair: Size,
  errors: [i32; lanes_in_pair],
  expected: [F32; lanes_in_pair],
) {
  require pair < block_size / 2
  proved require every size in expected { is_expected(size) }
  claim every k in 0..lanes_in_pair {
    if @has(2 * pair + k / lane_count) {
      @describes(pair * lanes_in_pair + k, errors[k], level_of(expected[k]))
    }
  }

  // The steps before these are left alone.
  claim every step in 0..2 * pair { @has(step) == (old self).has(step) }
  claim every at in 0..pair * lanes_in_pair {
    every error: Int {
      every level: Level {
        @describes(at, error, level) == (old self).describes(at, error, level)
      }
    }
  }

  var levels = no_bits, widths = no_bits, codes = no_bits, highs = no_bits, large = u16(0)
  for k in 0..lanes_in_pair {
    levels[k] = small_level(expected[k])
    widths[k] = small_width(levels[k])
    codes[k] = u32.wrap((errors[k] <<% 1) ^ (errors[k] >> 31))
    highs[k] = codes[k] >> widths[k]
  }

  start = pair * lanes_in_pair
  for k in 0..lanes_in_pair { @indexes[start + k] = u8(small_index(levels[k])) }
  for k in 0..lanes_in_pair { @symbols[start + k] = u8(min(highs[k], escape - 1)) }
  for k in 0..lanes_in_pair { @widths[start + k] = u8(widths[k]) }
  for k in 0..lanes_in_pair {
    @noise[start + k] = u16.wrap(codes[k] & ((1 << widths[k]) - 1))
  }

  for k in 0..lanes_in_pair {
    // Without this, the proof below is too long a search for a project that adds the package.
    invariant every done in 0..k {
      if (large >> done) & 1 == 0 { highs[done] < escape and widths[done] < chunk_bits }
    }

    large |= if (highs[k] >= escape) | (widths[k] == chunk_bits) { u16(1) << k } else { 0 }
  }

  @large_lanes.store_le16(2 * pair, large)
  prove every k in 0..lanes_in_pair {
    if @has(2 * pair + k / lane_count) { highs[k] < escape and widths[k] < chunk_bits }
  } by {
    cases k
  }

  prove every k in 0..lanes_in_pair {
    codes[k] == leb128.zigzag(errors[k]) and levels[k] == level_of(expected[k])
  } by {
    narrow_zigzag(errors[k])
  }

  prove every k in 0..lanes_in_pair {
    @indexes[start + k] == small_index(levels[k])
      and @widths[start + k] == widths[k]
      and @symbols[start + k] == min(highs[k], escape - 1)
      and @noise[start + k] == u16.wrap(codes[k] & ((1 << widths[k]) - 1))
  }

  prove every k in 0..lanes_in_pair {
    if highs[k] < escape and widths[k] < chunk_bits {
      @describes(start + k, errors[k], level_of(expected[k]))
    }
  } by {
    narrow_split(codes[k], widths[k])
  }
}

// Does what `put` does. It's quicker not to test for raw bits in a channel that often has them.
pub inline fn ErrorCoder.put_small(
  edit self,
  edit interval: Interval,
  edit words: Words,
  errors: SmallErrors,
  at: Int,
  is_noisy: Bool,
) {
  proved require 0 <= at < lanes_in_block
  claim every error: Int {
    every level: Level {
      if errors.describes(at, error, level) {
        interval.place(words) == (old self).written((old interval).place(old words), error, level)
          and self == (old self).taught(error, level)
      }
    }
  }

  (index, symbol) = (Int(errors.indexes[at]), Int(errors.symbols[at]))
  (start, end) = (@distributions[index].starts[symbol], @distributions[index].starts[symbol + 1])
  interval.put(edit words, start, end)
  @learn_symbol(index, symbol)
  if is_noisy or errors.widths[at] != 0 {
    interval.put_chunk(edit words, errors.noise[at], errors.widths[at])
  }
}

pub inline fn ErrorCoder.learn_small(edit self, errors: SmallErrors, at: Int) {
  proved require 0 <= at < lanes_in_block
  claim every error: Int {
    every level: Level {
      if errors.describes(at, error, level) { self == (old self).taught(error, level) }
    }
  }

  @learn_symbol(errors.indexes[at], errors.symbols[at])
}
