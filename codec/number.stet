// Codes a number of any size, with nothing to learn.

import ./range_coder { Decoder, Encoder, Invalid, Place, low_bits }

// A proof's numbers have no limit, so it needs this of any that it passes to code.
pub spec fn is_int(number: Int) -> Bool { Int.min_value() <= number <= Int.max_value() }

pub spec fn with_number(place: Place, number: u64) -> Place {
  opaque

  claim result.lies_in(place)

  with_unary(place, number.bit_width()).with_bits(number, max(number.bit_width() - 1, 0))
}

spec fn with_unary(place: Place, count: Int) -> Place {
  claim result.lies_in(place)

  if count <= 0 { place.with_bits(0, 1) } else { with_unary(place.with_bits(1, 1), count - 1) }
}

// Writes a number of unknown size, as its width in unary and then the bits below its top one.
pub fn put_number(edit encoder: Encoder, number: u64) {
  claim encoder.place() == with_number((old encoder).place(), number)

  width = number.bit_width()
  for done in 0..width {
    invariant with_unary(encoder.place(), width - done) == with_unary((old encoder).place(), width)

    encoder.put_bits(1, 1)
  }

  encoder.put_bits(0, 1)
  if width > 0 { encoder.put_bits(number, width - 1) }
}

pub fn get_number(edit decoder: Decoder) -> u64 fails Invalid {
  claim decoder.input == old decoder.input
  claim if succeeds { decoder.has_begun() }
  claim every number: u64 {
    after = with_number((old decoder).place(), number)
    if after.holds(decoder.input) { succeeds and result == number and decoder.place() == after }
  }

  prove every number: u64 { has_top_bit(number) }

  if decoder.get_bits(1) == 0 { return 0 }
  for top in 0..64 {
    invariant every number: u64 {
      if with_number((old decoder).place(), number).holds(decoder.input) {
        top < number.bit_width()
          and with_unary(decoder.place(), number.bit_width() - top - 1)
            == with_unary((old decoder).place(), number.bit_width())
      }
    }

    if decoder.get_bits(1) == 0 { return (u64(1) << top) | decoder.get_bits(top) }
  }

  fail Invalid {}
}

spec fn has_top_bit(number: u64) -> Bool {
  top = number.bit_width() - 1
  if top < 0 { number == 0 } else { (u64(1) << top) | low_bits(number, top) == number }
}
