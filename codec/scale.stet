// How one channel's values stand to the counts that are packed in their place:
//
//   value = (count × to + phase) / from, rounded down
//
// A divisor's scale is from 1. A stretch's offset and rounding both go into the phase.

import ./number { get_number, put_number, with_number }
import ./range_coder { BitCount, Decoder, Encoder, Invalid, Place, low_bits }

pub const max_stretch = 1 << 24

pub data Scale { from: Int, to: Int, phase: Int }
  where 1 <= from <= to and 0 <= phase < to and (from == 1 or to <= max_stretch)

pub const unscaled = Scale { from: 1, to: 1, phase: 0 }

// The scale of the values that lie a multiple of the divisor from this one.
pub fn Scale.through(value: Int, divisor: Int) -> Scale {
  require divisor >= 1

  Scale { from: 1, to: divisor, phase: value.floor_mod(divisor) }
}

// The product wraps, since near the least time it's only the phase that brings it back in range.
pub fn Scale.value_of(self, count: Int) -> Int { (count *% @to +% @phase).floor_div(@from) }

// The count that gives a value, if any does. It's no further from zero than the value is.
pub fn Scale.count_of(self, value: Int) -> Int {
  claim if i32.of(value) is not none { i32.of(result) is not none }

  // Only a time is wide enough to wrap, and no packer stretches one.
  if @from == 1 { value.floor_div(@to) } else { (value *% @from -% @phase).ceil_div(@to) }
}

pub fn Scale.has(self, value: Int) -> Bool { @value_of(@count_of(value)) == value }

// Whether two scales differ in nothing but their phase.
pub fn Scale.is_like(self, other: Scale) -> Bool { @from == other.from and @to == other.to }

// The place once a scale is written that follows this one.
pub spec fn Scale.written(self, place: Place, next: Scale) -> Place {
  opaque

  claim result.lies_in(place)

  flagged = place.with_bits(u64(Int(@is_like(next))), 1)
  sized = if @is_like(next) {
    flagged
  } else {
    with_number(with_number(flagged, u64(next.from - 1)), u64(next.to - 1))
  }

  sized.with_bits(u64(next.phase), phase_bits(next.to))
}

pub fn Scale.write(self, edit encoder: Encoder, next: Scale) {
  claim encoder.place() == @written((old encoder).place(), next)

  encoder.put_bits(u64(Int(@is_like(next))), 1)
  if not @is_like(next) {
    put_number(edit encoder, u64(next.from - 1))
    put_number(edit encoder, u64(next.to - 1))
  }

  encoder.put_bits(u64(next.phase), phase_bits(next.to))
}

pub fn Scale.read(self, edit decoder: Decoder) -> Scale fails Invalid {
  claim decoder.input == old decoder.input
  claim if succeeds { decoder.has_begun() }
  claim every next: Scale {
    after = @written((old decoder).place(), next)
    if after.holds(decoder.input) { succeeds and result == next and decoder.place() == after }
  }

  prove every next: Scale { low_bits(u64(next.phase), phase_bits(next.to)) == next.phase } by {
    phase_fits(next.phase, next.to)
  }

  var from = @from, to = @to
  if decoder.get_bits(1) == 0 {
    from = get_positive(edit decoder)
    to = get_positive(edit decoder)
  }

  phase = decoder.get_bits(phase_bits(to))
  if from > to or phase >= to or from > 1 and to > max_stretch { fail Invalid {} }
  Scale { from, to, phase: Int(phase) }
}

fn get_positive(edit decoder: Decoder) -> Int fails Invalid {
  number = get_number(edit decoder)
  if number >= Int.max_value() { fail Invalid {} }
  Int(number) + 1
}

fn phase_bits(to: Int) -> BitCount {
  require to >= 1

  (to - 1).bit_width()
}

proof fn phase_fits(phase: Int, to: Int) {
  require 0 <= phase < to <= Int.max_value()
  claim low_bits(u64(phase), phase_bits(to)) == phase
}
