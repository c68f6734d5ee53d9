// Codes a yes or a no, and learns how likely each is.

import ./range_coder { Decoder, Interval, Invalid, Place, Words, certain }

// Each answer takes a 32nd of the other's share, rounded down, so neither share reaches 0.
const rate = 5

pub type Flag { share_of_no: Int = certain - certain / 32 } where 0 < share_of_no < certain

pub fn Flag.new() -> Flag { Flag {} }

// It starts out expecting a yes half as often.
pub fn Flag.rare() -> Flag { Flag { share_of_no: certain - certain / 64 } }

pub spec fn Flag.written(self, place: Place, is_yes: Bool) -> Place {
  claim result.lies_in(place)

  if is_yes { place.with_share(@share_of_no, certain) } else { place.with_share(0, @share_of_no) }
}

pub inline fn Flag.write(self, edit interval: Interval, edit words: Words, is_yes: Bool) {
  claim interval.place(words) == @written((old interval).place(old words), is_yes)

  (start, end) = if is_yes { (@share_of_no, certain) } else { (0, @share_of_no) }
  interval.put(edit words, start, end)
}

pub inline fn Flag.read(self, edit decoder: Decoder) -> Bool fails Invalid {
  claim decoder.input == old decoder.input
  claim if succeeds { decoder.has_begun() }
  claim every is_yes: Bool {
    after = @written((old decoder).place(), is_yes)
    if after.holds(decoder.input) { succeeds and result == is_yes and decoder.place() == after }
  }

  if decoder.is_in(0, @share_of_no) {
    decoder.accept(0, @share_of_no)
    return false
  }

  if not decoder.is_in(@share_of_no, certain) { fail Invalid {} }
  decoder.accept(@share_of_no, certain)
  true
}

pub inline fn Flag.learn(edit self, is_yes: Bool) {
  @share_of_no += if is_yes { -(@share_of_no >> rate) } else { (certain - @share_of_no) >> rate }
}
