// Codes which samples repeat the one before them in all but their time. The predictor never sees
// those, since it would take one for a dead stop and a sudden start.

import ./flag { Flag }
import ./range_coder { Decoder, Encoder, Interval, Invalid, Words }
import ./series { Series }

pub type Repeats {
  flags: [Flag; 2] = [Flag.new(); 2],  // Repeats come in runs, so there's a flag for after one.
  was_repeat: Bool = false,
  wait: Int = 0,  // The time that the latest repeat took.
  wait_changes: Series = Series.new(),
}

pub fn Repeats.new() -> Repeats { Repeats {} }

pub inline fn Repeats.put_move(edit self, edit interval: Interval, edit words: Words) {
  @flags[Int(@was_repeat)].write(edit interval, edit words, false)
  @learn_flag(false)
}

pub inline fn Repeats.put_repeat(edit self, edit encoder: Encoder, wait: Int) {
  @flags[Int(@was_repeat)].write(edit encoder.interval, edit encoder.words, true)
  @learn_flag(true)
  @wait_changes.put(edit encoder, wait -% @wait)
  @wait = wait
}

pub inline fn Repeats.get_is_repeat(edit self, edit decoder: Decoder) -> Bool fails Invalid {
  if @flags[Int(@was_repeat)].read(edit decoder) { @learn_flag(true) } else { @learn_flag(false) }
  @was_repeat
}

// Returns the time that a repeat takes.
pub fn Repeats.get_wait(edit self, edit decoder: Decoder) -> Int fails Invalid {
  @wait +%= @wait_changes.get(edit decoder)
  @wait
}

pub inline fn Repeats.learn_flag(edit self, is_repeat: Bool) {
  @flags[Int(@was_repeat)].learn(is_repeat)
  @was_repeat = is_repeat
}
