part of unpacker

// How far an unpacker has got with the step from its latest point. It goes through these in order,
// with `errors` and `noise` for each channel in turn. A repeat goes from `flagged` to `between`.
spec type Stage = between | flagged(Bool) | moving | errors(Int) | noise(Int) | stepped

pub spec fn Script.wrote(self, input: [u8]) -> Bool {
  input.size <= Size.max_items()
    and @course.written(@start).ends(input)
    and every point in @course.stroke { is_point(point) }
}

spec fn Script.with_flag(self, at: Int) -> Place {
  require @course.has_step(at)

  @course.repeats(at).flag_written(@course.with_steps(@start, at), @course.is_repeat(at))
}

spec fn Script.with_errors(self, at: Int, channels: Int) -> Place {
  require @course.has_step(at), 0 <= channels <= channel_count

  @course.with_errors(@course.with_steps(@start, at), at, channels)
}

spec fn Unpacker.has_points(self) -> Bool { not @points.is_empty() }

spec fn Unpacker.has_symbol(self, channel: Int) -> Bool {
  @errors.has_symbol(channel) and @decoder.has_begun()
}

spec fn Unpacker.is_reading(self, script: Script) -> Bool {
  @size == script.course.stroke.size
    and identical(@guide, script.course.guide)
    and script.wrote(@decoder.input)
}

spec fn Unpacker.is_starting(self, script: Script, forecast: Forecast) -> Bool {
  @is_reading(script)
    and identical(@model.value, script.course.model)
    and script.course.forecast == forecast
    and @decoder.place() == script.start
    and not @errors.has_large
}

// Whether it has read this many channels of the first sample, and nothing else.
spec fn Unpacker.has_jump(self, script: Script, jump: Step, channels: Int) -> Bool {
  require 0 <= channels <= channel_count

  (course, model) = (script.course, script.course.model)
  @is_reading(script)
    and not @errors.has_large
    and @decoder.place() == course.with_jump(script.start, channels)
    and identical(@model.value, Model { ..model, starts: @model.starts })
    and every k in 0..channel_count {
      if k < channels {
        jump[k] == course.jump()[k] and @model.starts[k] == model.starts[k].taught(course.jump()[k])
      } else {
        @model.starts[k] == model.starts[k]
      }
    }
}

// Whether its state is what the script says that it should be, at this stage.
spec fn Unpacker.is_at(self, script: Script, stage: Stage) -> Bool {
  opaque

  course = script.course
  at = @points.size - if stage is :stepped { 2 } else { 1 }
  if at < 0 or not @is_reading(script) { return false }
  if @points != course.stroke[..@points.size] or @latest != course.stroke[@points.size - 1] {
    return false
  }

  if not course.has_starts(@model.value) or not is_pen(@predictor, @model.habits, course, at) {
    return false
  }

  if not course.has_step(at) {
    return stage is :between | :moving | :errors(0) and @is_between(script, at)
  }

  match stage {
    :between => @is_between(script, at)
    :flagged(is_repeat) => is_repeat == course.is_repeat(at) and @has_flag(script, at)
    :moving => not course.is_repeat(at)
      and @has_flag(script, at)
      and @band == course.band(at)
      and identical(@prediction.guide_step, course.guide.step(at))
    :errors(channel) => 0 <= channel <= channel_count
      and @has_prediction(course, at)
      and @model.is_partway(course, at, channel)
      and @has_errors(course, at, channel, channel)
      and @decoder.place() == script.with_errors(at, channel)
    :noise(channel) => 0 <= channel < channel_count
      and @has_prediction(course, at)
      and @model.is_partway(course, at, channel + 1)
      and @has_errors(course, at, channel, channel + 1)
      and @errors.awaits(channel, course.error(at, channel))
      and @errors.with_noise(@decoder.place(), channel, course.error(at, channel))
        == script.with_errors(at, channel + 1)
    :stepped => @has_prediction(course, at)
      and @is_between(script, at + 1)
      and identical(@step, lanes_of(course.step(at)))
  }
}

spec fn Unpacker.is_between(self, script: Script, at: Int) -> Bool {
  require 0 <= at < script.course.stroke.size

  not @errors.has_large
    and script.course.has_tables(@model.value, at)
    and @decoder.place() == script.course.with_steps(script.start, at)
}

spec fn Unpacker.has_flag(self, script: Script, at: Int) -> Bool {
  require script.course.has_step(at)

  course = script.course
  not @errors.has_large
    and @decoder.place() == script.with_flag(at)
    and @model.repeats == course.repeats(at).taught_flag(course.is_repeat(at))
    and every k in 0..channel_count { @model.coders[k] == course.coder(at, k) }
}

spec fn Unpacker.has_prediction(self, course: Course, at: Int) -> Bool {
  require course.has_step(at)

  not course.is_repeat(at)
    and @band == course.band(at)
    and identical(@prediction, course.prediction(at))
}

// Whether it has the errors of the channels before `read`, and awaits those from `unread` on.
spec fn Unpacker.has_errors(self, course: Course, at: Int, read: Int, unread: Int) -> Bool {
  require course.has_step(at)

  every k in 0..channel_count {
    (k >= read or @errors.error(k) == course.error(at, k))
      and (k < unread or @errors.expects(k, course.level(at, k)))
  }
}

spec fn Unpacker.is_at_error(self, script: Script, channel: Int) -> Bool {
  (course, at) = (script.course, @points.size - 1)
  if not course.has_step(at) or not (0 <= channel < channel_count) { return false }
  (coder, error, level) =
    (@model.coders[channel], course.error(at, channel), course.level(at, channel))
  @errors.expects(channel, level)
    and coder.taught(error, level) == course.coder(at + 1, channel)
    and coder.written(@decoder.place(), error, level) == script.with_errors(at, channel + 1)
    and script.with_errors(at, channel + 1).holds(@decoder.input)
}

proof fn Unpacker.next_error(self, script: Script, channel: Int) {
  require @is_at(script, :errors(channel)), 0 <= channel < channel_count, @left() > 0
  claim @is_at_error(script, channel)

  script.course.holds_errors(script.start, @decoder.input, @points.size - 1, channel + 1)
}

// Whether its errors are those of the step from its latest point to this one.
spec fn Unpacker.leads_to(self, point: Point) -> Bool {
  is_point(@latest) and is_point(point) and every k in 0..channel_count {
    @errors.error(k) == step_between(@latest, point)[k] -% rounded(@prediction.step[k])
  }
}

proof fn short_step_is_exact(from: Point, next: Point, point: Point) {
  require is_point(from), is_point(point), not is_leap(from, next)
  require every k in 0..channel_count { short_step(from, next)[k] == step_between(from, point)[k] }
  claim next == point
    and identical(floats_of(short_step(from, next)), lanes_of(step_between(from, point)))

  same_floats(short_step(from, next), step_between(from, point))
}

spec fn Unpacker.has_script_at(self, stage: Stage) -> Bool {
  any script: Script { @is_at(script, stage) }
}

// Whether it has gone from one stage to another of any script that it was following.
spec fn Unpacker.has_moved(self, before: Unpacker, from: Stage, to: Stage) -> Bool {
  @left() <= before.left() and every script: Script {
    if before.is_at(script, from) { @is_at(script, to) }
  }
}

spec fn are_at(unpackers: [Unpacker], first: [Unpacker], stage: Stage) -> Bool {
  unpackers.size == first.size
    and every at, unpacker in unpackers { unpacker.has_moved(first[at], :errors(0), stage) }
}

spec fn have_same_left(a: [Unpacker], b: [Unpacker]) -> Bool {
  a.size == b.size and every at, unpacker in a { unpacker.left() == b[at].left() }
}
