// Codes which samples repeat the one before them in all but their time. The predictor never sees
// those, since it would take one for a dead stop and a sudden start.

import ./flag { Flag }
import ./number { is_int }
import ./range_coder { Decoder, Encoder, Interval, Invalid, Place, Words }
import ./series { Series }

pub type Repeats {
  flags: [Flag; 2] = [Flag.new(); 2],  // Repeats come in runs, so there's a flag for after one.
  was_repeat: Bool = false,
  wait: Int = 0,  // The time that the latest repeat took.
  wait_changes: Series = Series.new(),
}

pub fn Repeats.new() -> Repeats { Repeats {} }

pub spec fn Repeats.flag_written(self, place: Place, is_repeat: Bool) -> Place {
  opaque

  claim result.lies_in(place)

  @flags[Int(@was_repeat)].written(place, is_repeat)
}

pub spec fn Repeats.taught_flag(self, is_repeat: Bool) -> Repeats {
  opaque

  var repeats = self
  repeats.learn_flag(is_repeat)
  repeats
}

pub spec fn Repeats.wait_written(self, place: Place, wait: Int) -> Place {
  opaque

  require is_int(wait)
  claim result.lies_in(place)

  @wait_changes.written(place, wait -% @wait)
}

pub spec fn Repeats.taught_wait(self, wait: Int) -> Repeats {
  opaque

  require is_int(wait)

  Repeats { ..self, wait, wait_changes: @wait_changes.taught(wait -% @wait) }
}

pub inline fn Repeats.put_move(edit self, edit interval: Interval, edit words: Words) {
  claim interval.place(words) == (old self).flag_written((old interval).place(old words), false)
  claim self == (old self).taught_flag(false)

  @flags[Int(@was_repeat)].write(edit interval, edit words, false)
  @learn_flag(false)
}

pub inline fn Repeats.put_repeat(edit self, edit encoder: Encoder, wait: Int) {
  spec flagged = (old self).taught_flag(true)

  claim encoder.place()
    == flagged.wait_written((old self).flag_written((old encoder).place(), true), wait)
  claim self == flagged.taught_wait(wait)

  @flags[Int(@was_repeat)].write(edit encoder.interval, edit encoder.words, true)
  @learn_flag(true)
  @wait_changes.put(edit encoder, wait -% @wait)
  @wait = wait
}

pub inline fn Repeats.get_is_repeat(edit self, edit decoder: Decoder) -> Bool fails Invalid {
  claim if succeeds { self == (old self).taught_flag(result) }
  claim decoder.input == old decoder.input
  claim if succeeds { decoder.has_begun() }
  claim every is_repeat: Bool {
    after = (old self).flag_written((old decoder).place(), is_repeat)
    if after.holds(decoder.input) {
      succeeds and result == is_repeat and decoder.place() == after
    }
  }

  if @flags[Int(@was_repeat)].read(edit decoder) { @learn_flag(true) } else { @learn_flag(false) }
  @was_repeat
}

// Returns the time that a repeat takes.
pub fn Repeats.get_wait(edit self, edit decoder: Decoder) -> Int fails Invalid {
  claim if succeeds { self == (old self).taught_wait(result) }
  claim decoder.input == old decoder.input
  claim if succeeds { decoder.has_begun() }
  claim every wait: Int {
    after = (old self).wait_written((old decoder).place(), wait)
    if after.holds(decoder.input) { succeeds and result == wait and decoder.place() == after }
  }

  @wait +%= @wait_changes.get(edit decoder)
  @wait
}

pub inline fn Repeats.learn_flag(edit self, is_repeat: Bool) {
  @flags[Int(@was_repeat)].learn(is_repeat)
  @was_repeat = is_repeat
}
