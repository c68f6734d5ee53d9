// The unpacker's quick way to read errors. It reads a symbol and its raw bits in separate calls, so
// that several strokes can take turns, and is proved to read just what `ErrorCoder.read` would.

part of errors

type IndexLane = u32 where it < distribution_count
type WidthLane = u32 where it <= chunk_bits

// One step's errors, as they're read. Each is either in `codes` or in `large`, and is 0 in the
// other.
pub type IncomingErrors {
  levels: [u32; lane_count] = [0; lane_count],
  indexes: [IndexLane; lane_count] = [0; lane_count],
  widths: [WidthLane; lane_count] = [0; lane_count],
  codes: [u32; lane_count] = [0; lane_count],
  large: Step = [0; channel_count],
  pub readonly has_large: Bool = false,
}
  claim every level in @levels { level < level_count }
  claim @has_large or @large == [0; channel_count]
  claim every code in @codes { code < 1 << 20 }

// Whether a channel's error is next to be read at this level.
pub spec fn IncomingErrors.expects(self, channel: Int, level: Level) -> Bool {
  0 <= channel < channel_count
    and @levels[channel] == level
    and @large[channel] == 0
    and @indexes[channel] == distribution_index(level)
    and @widths[channel] == min(raw_bits(level), chunk_bits)
}

// Whether a channel has its symbol, and has room for its raw bits.
pub spec fn IncomingErrors.has_symbol(self, channel: Int) -> Bool {
  0 <= channel < channel_count and @codes[channel] < escape
}

// Whether it has all of this error but the raw bits.
pub spec fn IncomingErrors.awaits(self, channel: Int, error: Int) -> Bool {
  require is_int(error)

  @has_symbol(channel)
    and if @large[channel] == 0 {
      @codes[channel] == leb128.zigzag(error) >> @widths[channel]
    } else {
      @large[channel] == error and @codes[channel] == 0 and @widths[channel] == 0
    }
}

pub spec fn IncomingErrors.with_noise(self, place: Place, channel: Int, error: Int) -> Place {
  require 0 <= channel < channel_count, is_int(error)

  place.with_bits(leb128.zigzag(error), @widths[channel])
}

// The error that has been read in a channel.
pub spec fn IncomingErrors.error(self, channel: Int) -> Int {
  require 0 <= channel < channel_count

  @large[channel] | leb128.from_zigzag(@codes[channel])
}

// Whether only this channel differs from how it was.
pub spec fn IncomingErrors.keeps_others(self, before: IncomingErrors, channel: Int) -> Bool {
  @levels == before.levels and @indexes == before.indexes and every k in 0..channel_count {
    k == channel
      or @widths[k] == before.widths[k]
        and @codes[k] == before.codes[k]
        and @large[k] == before.large[k]
  }
}

pub fn IncomingErrors.new() -> IncomingErrors { IncomingErrors {} }

pub inline fn IncomingErrors.expect_sizes(edit self, expected: Lanes) {
  proved require every size in expected { is_expected(size) }
  claim @has_large == old @has_large
  claim every k in 0..channel_count { @has_large or @expects(k, level_of(expected[k])) }

  var levels = [u32(0); lane_count]
  for k in 0..lane_count { levels[k] = small_level(expected[k]) }
  var indexes: [IndexLane; lane_count] = [0; lane_count]
  var widths: [WidthLane; lane_count] = [0; lane_count]
  for k in 0..lane_count { indexes[k] = small_index(levels[k]) }
  for k in 0..lane_count { widths[k] = small_width(levels[k]) }
  (@levels, @indexes, @widths) = (levels, indexes, widths)
}

pub inline fn IncomingErrors.small_parts(self) -> [i32; lane_count] {
  claim every k in 0..channel_count {
    @has_large or result[k] == @error(k) and -(1 << 20) < result[k] < 1 << 20
  }

  var errors = [i32(0); lane_count]
  for k in 0..lane_count { errors[k] = i32(@codes[k] >> 1) ^ -i32(@codes[k] & 1) }
  errors
}

pub fn IncomingErrors.take_all(edit self) -> Step {
  claim not @has_large and every k in 0..channel_count { result[k] == (old self).error(k) }

  var errors = replace(edit @large, [0; channel_count])
  for channel in 0..channel_count { errors[channel] |= leb128.from_zigzag(@codes[channel]) }
  @has_large = false
  errors
}

// With `get_noise`, this does what `read` and `learn` do.
pub inline fn ErrorCoder.get_symbol(
  edit self,
  edit errors: IncomingErrors,
  edit decoder: Decoder,
  channel: Int,
) fails Invalid {
  proved require 0 <= channel < channel_count
  claim decoder.input == old decoder.input and errors.keeps_others(old errors, channel)
  claim if succeeds { decoder.has_begun() and errors.has_symbol(channel) }
  claim every error: Int {
    every level: Level {
      after = (old self).written((old decoder).place(), error, level)
      if (old errors).expects(channel, level) and after.holds(decoder.input) {
        succeeds
          and errors.awaits(channel, error)
          and self == (old self).taught(error, level)
          and errors.with_noise(decoder.place(), channel, error) == after
      }
    }
  }

  (index, width) = (Int(errors.indexes[channel]), Int(errors.widths[channel]))
  symbol = @distributions[index].guess(decoder)
  (start, end) = (@distributions[index].starts[symbol], @distributions[index].starts[symbol + 1])
  if not decoder.is_in(start, end) or width == chunk_bits {
    return @get_large(edit errors, edit decoder, channel)
  }

  prove every error: Int {
    every level: Level {
      if errors.expects(channel, level)
          and @written(decoder.place(), error, level).holds(decoder.input) {
        symbol == leb128.zigzag(error) >> width
          and symbol == symbol_of(error, level)
          and @written(decoder.place(), error, level)
            == decoder.place().with_share(start, end).with_bits(leb128.zigzag(error), width)
      }
    }
  } by {
    only_written_symbol_is_next(self, decoder, error, level, symbol)
  }

  @learn_symbol(index, symbol)
  decoder.accept(start, end)
  errors.codes[channel] = u32(symbol)
}

// Reads the raw bits that follow a symbol.
pub inline fn IncomingErrors.get_noise(edit self, edit decoder: Decoder, channel: Int)
    fails Invalid {
  proved require @has_symbol(channel), decoder.has_begun()
  claim decoder.input == old decoder.input and @keeps_others(old self, channel)
  claim if succeeds { decoder.has_begun() }
  claim every error: Int {
    after = (old self).with_noise((old decoder).place(), channel, error)
    if (old self).awaits(channel, error) and after.holds(decoder.input) {
      succeeds and @error(channel) == error and decoder.place() == after
    }
  }

  width = Int(@widths[channel])
  spec high = @codes[channel]
  noise = decoder.get_chunk(width)
  @codes[channel] = (@codes[channel] << width) | u32(noise)
  prove every error: Int {
    code = leb128.zigzag(error)
    if high == code >> width and noise == low_bits(code, width) {
      leb128.from_zigzag(@codes[channel]) == error
    }
  }

  prove if @large[channel] == 0 { @error(channel) == leb128.from_zigzag(@codes[channel]) }
  prove if high == 0 and width == 0 { @codes[channel] == 0 and @error(channel) == @large[channel] }
}

pub inline fn IncomingErrors.has_noise(self, channel: Int) -> Bool {
  proved require 0 <= channel < channel_count
  claim every error: Int {
    if @awaits(channel, error) and not result { @error(channel) == error }
  }

  @widths[channel] != 0
}

simd fn ErrorCoder.get_large(
  edit self,
  edit errors: IncomingErrors,
  edit decoder: Decoder,
  channel: Int,
) fails Invalid {
  require 0 <= channel < channel_count
  spec level = Int(old errors.levels[channel])

  claim decoder.input == old decoder.input and errors.keeps_others(old errors, channel)
  claim if succeeds {
    decoder.has_begun() and errors.codes[channel] == 0 and errors.widths[channel] == 0
  }

  claim every error: Int {
    after = (old self).written((old decoder).place(), error, level)
    if after.holds(decoder.input) {
      succeeds
        and errors.large[channel] == error
        and self == (old self).taught(error, level)
        and decoder.place() == after
    }
  }

  error = @read(edit decoder, errors.levels[channel])
  @learn(error, errors.levels[channel])
  (errors.codes[channel], errors.widths[channel]) = (0, 0)
  (errors.large[channel], errors.has_large) = (error, true)
}
