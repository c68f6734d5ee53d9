// Codes a yes or a no, and learns how likely each is.

import ./range_coder { Decoder, Interval, Invalid, Words, certain }

// Each answer takes a 32nd of the other's share, rounded down, so neither share reaches 0.
const rate = 5

pub type Flag { share_of_no: Int = certain - certain / 32 } where 0 < share_of_no < certain

pub fn Flag.new() -> Flag { Flag {} }

pub inline fn Flag.write(self, edit interval: Interval, edit words: Words, is_yes: Bool) {
  (start, end) = if is_yes { (@share_of_no, certain) } else { (0, @share_of_no) }
  interval.put(edit words, start, end)
}

pub inline fn Flag.read(self, edit decoder: Decoder) -> Bool fails Invalid {
  if decoder.is_in(0, @share_of_no) {
    decoder.accept(0, @share_of_no)
    return false
  }

  if not decoder.is_in(@share_of_no, certain) { fail Invalid {} }
  decoder.accept(@share_of_no, certain)
  true
}

pub inline fn Flag.learn(edit self, is_yes: Bool) {
  @share_of_no += if is_yes { -(@share_of_no >> rate) } else { (certain - @share_of_no) >> rate }
}
