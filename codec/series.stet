// Codes a kind of number that only comes now and then, such as the gap between two strokes.

import leb128
import ./errors { ErrorCoder, Level, level_of, max_expected }
import ./number { is_int }
import ./range_coder { Decoder, Encoder, Invalid, Place }

type Width = Int where 0 <= it <= 8 * 64

// It expects a number to be about as wide as the last few. The width is in eighths of a bit.
// Averaging widths, and not sizes, keeps one huge number from spoiling those that follow.
pub type Series { coder: ErrorCoder, usual_width: Width }

pub fn Series.new() -> Series { Series { coder: ErrorCoder.new(), usual_width: 8 * 6 } }

pub spec fn Series.written(self, place: Place, number: Int) -> Place {
  opaque

  require is_int(number)
  claim result.lies_in(place)

  @coder.written(place, number, @level())
}

pub spec fn Series.taught(self, number: Int) -> Series {
  opaque

  require is_int(number)

  var series = self
  series.learn(number)
  series
}

pub simd fn Series.put(edit self, edit encoder: Encoder, number: Int) {
  claim encoder.place() == (old self).written((old encoder).place(), number)
  claim self == (old self).taught(number)

  @write(edit encoder, number)
  @learn(number)
}

pub simd fn Series.get(edit self, edit decoder: Decoder) -> Int fails Invalid {
  claim if succeeds { self == (old self).taught(result) }
  claim decoder.input == old decoder.input
  claim if succeeds { decoder.has_begun() }
  claim every number: Int {
    after = (old self).written((old decoder).place(), number)
    if after.holds(decoder.input) { succeeds and result == number and decoder.place() == after }
  }

  number = @read(edit decoder)
  @learn(number)
  number
}

pub inline fn Series.write(self, edit encoder: Encoder, number: Int) {
  claim encoder.place() == @written((old encoder).place(), number)

  @coder.write(edit encoder, number, @level())
}

pub inline fn Series.read(self, edit decoder: Decoder) -> Int fails Invalid {
  claim decoder.input == old decoder.input
  claim if succeeds { decoder.has_begun() }
  claim every number: Int {
    after = @written((old decoder).place(), number)
    if after.holds(decoder.input) { succeeds and result == number and decoder.place() == after }
  }

  @coder.read(edit decoder, @level())
}

pub inline fn Series.learn(edit self, number: Int) {
  @coder.learn(number, @level())
  @usual_width = (3 * @usual_width + 8 * leb128.zigzag(number).bit_width()) / 4
}

inline fn Series.level(self) -> Level {
  min(level_of(0.5) + 2 * (@usual_width / 8), level_of(max_expected))
}
