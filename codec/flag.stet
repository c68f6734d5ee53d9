// Codes a yes or a no, and learns how likely each is.

import ./range_coder { Decoder, Encoder, Interval, Invalid, Words, certain }

// Each answer takes a 32nd of the other's share, rounded down, so neither share reaches 0.
const rate = 5

pub type Flag { share_of_no: Int = certain - certain / 32 } where 0 < share_of_no < certain

pub fn Flag.new() -> Flag { Flag {} }

pub inline fn Flag.put(edit self, edit encoder: Encoder, is_yes: Bool) {
  if is_yes { encoder.put(@share_of_no, certain) } else { encoder.put(0, @share_of_no) }
  @learn(is_yes)
}

pub inline fn Flag.put_no(edit self, edit interval: Interval, edit words: Words) {
  interval.put(edit words, 0, @share_of_no)
  @learn(false)
}

pub inline fn Flag.get(edit self, edit decoder: Decoder) -> Bool fails Invalid {
  is_yes = decoder.peek() >= @share_of_no
  if is_yes { decoder.accept(@share_of_no, certain) } else { decoder.accept(0, @share_of_no) }
  @learn(is_yes)
  is_yes
}

pub inline fn Flag.learn(edit self, is_yes: Bool) {
  @share_of_no += if is_yes { -(@share_of_no >> rate) } else { (certain - @share_of_no) >> rate }
}
