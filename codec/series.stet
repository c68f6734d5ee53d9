// Codes a kind of number that only comes now and then, such as the gap between two strokes.

import leb128
import ./errors { ErrorCoder, max_expected }
import ./range_coder { Decoder, Encoder, Invalid }

// It expects a number to be about as wide as the last few. The width is in eighths of a bit.
// Averaging widths, and not sizes, keeps one huge number from spoiling those that follow.
pub type Series { coder: ErrorCoder, usual_width: Int }

pub fn Series.new() -> Series { Series { coder: ErrorCoder.new(), usual_width: 8 * 6 } }

pub fn Series.put(edit self, edit encoder: Encoder, number: Int) {
  @coder.put(edit encoder, number, @expected())
  @learn(number)
}

pub fn Series.get(edit self, edit decoder: Decoder) -> Int fails Invalid {
  number = @coder.get(edit decoder, @expected())
  @learn(number)
  number
}

fn Series.expected(self) -> F32 { min(F32(0.5).ldexp(@usual_width / 8), max_expected) }

fn Series.learn(edit self, number: Int) {
  @usual_width = (3 * @usual_width + 8 * leb128.zigzag(number).bit_width()) / 4
}
