// Unpacks a stroke's samples. Each symbol has to wait for the one before it, which would leave the
// processor mostly idle, so strokes from different sections can be unpacked side by side.

part proofs/unpacker

import cpu/simd512
import ./block { is_pen }
import ./course { Course }
import ./errors { IncomingErrors }
import ./guide { Guide }
import ./model { Forecast, Model }
import ./point {
  Point, Row, floats_of, is_leap, is_point, is_repeat, point_is_unique, point_of, same_floats,
  sample_of, short_step, step_between,
}
import ./predictor { BandIndex, Prediction, Predictor, like_gaits_agree, rounded, rounded_short }
import ./range_coder { Decoder, Invalid, Place }
import ./sample { Lanes, Step, channel_count, lane_count, lanes_of, pressure_channel, time_channel }

// How many it takes to keep one core busy.
pub const side_by_side = 4

// Between calls, it has either finished its stroke or predicted a step that isn't a repeat.
pub type Unpacker {
  predictor: Predictor = Predictor.new(0),
  prediction: Prediction = Prediction.new(),
  errors: IncomingErrors = IncomingErrors.new(),
  latest: Point = [0; lane_count],
  step: Lanes = [0.0; lane_count],
  band: BandIndex = 0,
  decoder: Decoder = Decoder.new([]),
  model: Box<Model> = Box.of(Model.new()),  // This is a spare, except during a stroke.
  guide: Guide = Guide.still(),
  points: List<Point> = [],
  size: Size = 0,
}
  claim @points.size <= @size and @guide.covers(@size - 1)

// What a packer wrote, and the place where the stroke's samples began.
pub spec data Script { course: Course, start: Place }

// Whether it's partway through what a script wrote, or at its end, with everything right so far.
pub spec fn Unpacker.follows(self, script: Script) -> Bool { @is_at(script, :errors(0)) }

pub spec fn Unpacker.has_script(self) -> Bool {
  any script: Script { @follows(script) }
}

// Whether it has kept to any script that it was following. Once it's done, it doesn't change.
pub spec fn Unpacker.carries_on(self, before: Unpacker) -> Bool {
  @has_moved(before, :errors(0), :errors(0)) and (before.left() > 0 or identical(self, before))
}

// Whether it has been given an empty stroke, just as that was written.
pub spec fn Unpacker.has_nothing(self, model: Model) -> Bool {
  @is_idle() and identical(@model.value, model) and @decoder.place().ends(@decoder.input)
}

pub spec fn Unpacker.is_free(self) -> Bool { @size == 0 }

pub spec fn Unpacker.is_idle(self) -> Bool { @size == 0 and not @errors.has_large }

// How many samples it has yet to unpack.
pub spec fn Unpacker.left(self) -> Int { @size - @points.size }

pub fn Unpacker.new() -> Unpacker { Unpacker {} }

// Starts on a stroke of this size. It leaves a spare in place of the model, until `finish`.
pub simd fn Unpacker.start(
  edit self,
  edit model: Box<Model>,
  decoder: Decoder,
  size: Size,
  forecast: Forecast,
  take guide: Guide,
) fails Invalid {
  from decoder
  proved require @is_free(), guide.covers(size - 1)
  claim if size == 0 and (old self).is_idle() and decoder.place().ends(decoder.input) {
    succeeds and @has_nothing((old model).value)
  }

  claim every script: Script {
    course = script.course
    is_written = identical(course.model, (old model).value)
      and course.stroke.size == size
      and course.forecast == forecast
      and identical(course.guide, guide)
      and script.start == decoder.place()
      and script.wrote(decoder.input)
    if (old self).is_idle() and is_written { succeeds and @follows(script) }
  }

  swap(edit @model, edit model)
  (@decoder, @size, @guide) = (decoder, size, guide)
  if size == 0 { return }

  // The size may be a lie, so a long stroke's memory is only taken as its samples arrive.
  // Having only two sizes of list lets each core's allocator keep fewer pages.
  @points.reserve_exact(if size <= 64 { 64 } else { 512 })
  @read_first(forecast)
  @find_next_move()
  @predict()
}

inline fn Unpacker.read_first(edit self, forecast: Forecast) fails Invalid {
  proved require @points.is_empty(), @size > 0
  claim if succeeds { @points.size == 1 }
  claim every script: Script {
    if (old self).is_starting(script, forecast) { succeeds and @is_at(script, :between) }
  }

  var jump: Step = [0; channel_count]
  for channel in 0..channel_count {
    invariant @points.is_empty() and @size == old @size
    invariant every script: Script {
      if (old self).is_starting(script, forecast) { @has_jump(script, jump, channel) }
    }

    prove every script: Script {
      if @has_jump(script, jump, channel) {
        @model.starts[channel].written(@decoder.place(), script.course.jump()[channel])
          .holds(@decoder.input)
      }
    } by {
      script.course.holds_jump(script.start, @decoder.input, channel + 1)
    }

    jump[channel] = @model.starts[channel].get(edit @decoder)
  }

  prove every script: Script {
    if (old self).is_starting(script, forecast) {
      jump == script.course.jump()
        and point_of(sample_of(script.course.stroke[0])) == script.course.stroke[0]
    }
  } by {
    point_is_unique(script.course.stroke[0])
  }

  @push(point_of(forecast.start.after(jump) else fail Invalid {}))
  @predictor = Predictor.new(forecast.interval)
}

pub inline fn Unpacker.is_done(self) -> Bool { @points.size == @size }

// Returns the stroke, and gives back the model, which has learned from it.
pub fn Unpacker.finish(edit self, edit model: Box<Model>) -> List<Point> fails Invalid {
  require @is_done()
  claim if succeeds { @is_free() }
  claim every given: Model {
    if (old self).has_nothing(given) {
      succeeds and result.is_empty() and identical(model.value, given) and @is_idle()
    }
  }

  claim every script: Script {
    if (old self).follows(script) {
      succeeds
        and result == script.course.stroke
        and script.course.teaches(model.value)
        and @is_idle()
    }
  }

  @decoder.finish()
  swap(edit @model, edit model)
  points = @points.take()
  @size = 0
  points
}

// Moves them all on, until one is done. After a failure, none of them can go on.
pub simd fn advance(edit unpackers: [Unpacker]) fails Invalid {
  require unpackers.size <= side_by_side
  claim if every unpacker in old unpackers { unpacker.left() == 0 or unpacker.has_script() } {
    succeeds
  }

  claim if succeeds {
    every at, unpacker in unpackers { unpacker.carries_on((old unpackers)[at]) }
  }

  claim if succeeds {
    unpackers.is_empty() or unpackers.any(unpacker => unpacker.is_done())
  }

  simd512.enable()
  var is_any_done = unpackers.is_empty() or unpackers.any(unpacker => unpacker.is_done())
  while not is_any_done {
    invariant are_at(unpackers, old unpackers, :errors(0))
    invariant identical(unpackers, old unpackers)
      or every unpacker in old unpackers { unpacker.left() > 0 }
    invariant is_any_done == (unpackers.is_empty() or unpackers.any(unpacker => unpacker.is_done()))
    decreases if unpackers.is_empty() { 0 } else { unpackers[0].left() }

    spec before = unpackers
    for channel in 0..channel_count {
      invariant are_at(unpackers, old unpackers, :errors(channel))
        and have_same_left(unpackers, before)

      each_of(edit unpackers, (edit unpacker) => unpacker.get_symbol(channel))
      prove are_at(unpackers, old unpackers, :noise(channel)) and have_same_left(unpackers, before)
      prove every unpacker in unpackers { unpacker.has_symbol(channel) }
      each_of(edit unpackers, (edit unpacker) => unpacker.get_noise(channel))
    }

    take_steps(edit unpackers)
    is_any_done = find_next_moves(edit unpackers)
  }
}

inline fn take_steps(edit unpackers: [Unpacker]) fails Invalid {
  proved require every unpacker in unpackers { not unpacker.is_done() }
  claim if fails {
    any unpacker in old unpackers { not unpacker.has_script_at(:errors(channel_count)) }
  }

  claim if succeeds {
    every at, unpacker in unpackers {
      unpacker.has_moved((old unpackers)[at], :errors(channel_count), :between)
        and unpacker.left() < (old unpackers)[at].left()
        and unpacker.has_points()
    }
  }

  for done, edit unpacker in unpackers {
    invariant every at in 0..done {
      unpackers[at].has_moved((old unpackers)[at], :errors(channel_count), :stepped)
        and unpackers[at].left() < (old unpackers)[at].left()
        and unpackers[at].has_points()
    }

    unpacker.take_step()
  }

  for edit unpacker in unpackers { unpacker.learn() }
}

// Returns whether any of them is done.
inline fn find_next_moves(edit unpackers: [Unpacker]) -> Bool fails Invalid {
  proved require every unpacker in unpackers { unpacker.has_points() }
  claim if fails {
    any unpacker in old unpackers { not unpacker.has_script_at(:between) }
  }

  claim if succeeds {
    result == unpackers.any(unpacker => unpacker.is_done()) and every at, unpacker in unpackers {
      unpacker.has_moved((old unpackers)[at], :between, :errors(0))
    }
  }

  var is_any_done = false
  for done, edit unpacker in unpackers {
    invariant is_any_done == any at in 0..done { unpackers[at].left() == 0 }
    invariant every at in 0..done {
      unpackers[at].has_moved((old unpackers)[at], :between, :moving)
    }

    unpacker.find_next_move()
    is_any_done |= unpacker.is_done()
  }

  for edit unpacker in unpackers { unpacker.predict() }

  is_any_done
}

// A loop would spend a good part of these short jobs on finding each unpacker.
inline fn each_of<E>(edit unpackers: [Unpacker], work: fn(edit Unpacker) fails E) fails E {
  work(edit unpackers[0])
  if unpackers.size > 1 { work(edit unpackers[1]) }
  if unpackers.size > 2 { work(edit unpackers[2]) }
  if unpackers.size > 3 { work(edit unpackers[3]) }
}

inline fn Unpacker.get_symbol(edit self, channel: Int) fails Invalid {
  proved require 0 <= channel < channel_count, not @is_done()
  claim @left() == (old self).left()
  claim if succeeds { @has_symbol(channel) }
  claim every script: Script {
    if (old self).is_at(script, :errors(channel)) { succeeds and @is_at(script, :noise(channel)) }
  }

  prove every script: Script {
    if @is_at(script, :errors(channel)) { @is_at_error(script, channel) }
  } by {
    @next_error(script, channel)
  }

  @model.coders[channel].get_symbol(edit @errors, edit @decoder, channel)
}

inline fn Unpacker.get_noise(edit self, channel: Int) fails Invalid {
  proved require @has_symbol(channel), not @is_done()
  claim @left() == (old self).left()
  claim every script: Script {
    if (old self).is_at(script, :noise(channel)) {
      succeeds and @is_at(script, :errors(channel + 1))
    }
  }

  prove every script: Script {
    if @is_at(script, :noise(channel)) {
      script.with_errors(@points.size - 1, channel + 1).holds(@decoder.input)
    }
  } by {
    script.course.holds_errors(script.start, @decoder.input, @points.size - 1, channel + 1)
  }

  // It's quicker not to test for raw bits in a channel that often has them.
  if channel > pressure_channel and not @errors.has_noise(channel) { return }
  @errors.get_noise(edit @decoder, channel)
}

inline fn Unpacker.take_step(edit self) fails Invalid {
  proved require not @is_done()
  claim if succeeds { @left() < (old self).left() and @has_points() }
  claim every script: Script {
    if (old self).is_at(script, :errors(channel_count)) { succeeds and @is_at(script, :stepped) }
  }

  prove every script: Script {
    if @is_at(script, :errors(channel_count)) { @leads_to(script.course.stroke[@points.size]) }
  }

  (next, floats) = @next_point()

  // No packer writes a move that goes nowhere. Undo would relearn it as a repeat, and then pack
  // later strokes with a model that no reader has.
  if is_repeat(@latest, next) { fail Invalid {} }
  @push(next)
  @step = floats
}

// Returns the point that the prediction and the errors lead to, and the step to it.
inline fn Unpacker.next_point(edit self) -> (Point, Lanes) fails Invalid {
  claim identical(self, Unpacker { ..old self, errors: @errors })
  claim every point: Point {
    if (old self).leads_to(point) {
      succeeds
        and result.0 == point
        and identical(result.1, lanes_of(step_between(@latest, point)))
        and not @errors.has_large
    }
  }

  (predicted, errors, latest) = (@prediction.step, @errors.small_parts(), @latest)
  var step: Row = [0; lane_count], next: Point = [0; lane_count]
  for k in 0..lane_count { step[k] = rounded_short(predicted[k]) +% errors[k] }
  for k in 0..lane_count { next[k] = latest[k] +% step[k] }

  var floats = floats_of(step)
  if @errors.has_large or is_leap(latest, next) {
    (next, floats) = @long_step()
  } else {
    prove short_step(latest, next) == step
    prove every point: Point {
      if @leads_to(point) {
        next == point and identical(floats, lanes_of(step_between(latest, point)))
      }
    } by {
      prove every k in 0..channel_count { step[k] == step_between(latest, point)[k] }
      short_step_is_exact(latest, next, point)
    }
  }

  (next, floats)
}

inline fn Unpacker.learn(edit self) {
  claim @left() == (old self).left() and @points == old @points
  claim every script: Script {
    if (old self).is_at(script, :stepped) { @is_at(script, :between) }
  }

  @predictor.advance(edit @model.habits.bands[@band], @prediction, @step)
  prove every script: Script {
    if (old self).is_at(script, :stepped) {
      is_pen(@predictor, @model.habits, script.course, @points.size - 1)
    }
  } by {
    unfold script.course.prediction(@points.size - 2)
    unfold script.course.pen(@points.size - 1)
    unfold script.course.gait(@points.size - 1)
  }
}

// Works out the next point and the step to it in 64 bits.
fn Unpacker.long_step(edit self) -> (Point, Lanes) fails Invalid {
  claim identical(self, Unpacker { ..old self, errors: @errors })
  claim every point: Point {
    if (old self).leads_to(point) {
      succeeds
        and result.0 == point
        and identical(result.1, lanes_of(step_between(@latest, point)))
        and not @errors.has_large
    }
  }

  var step = @errors.take_all()
  for channel in 0..channel_count { step[channel] +%= rounded(@prediction.step[channel]) }
  prove every point: Point {
    if (old self).leads_to(point) {
      step == step_between(@latest, point) and point_of(sample_of(point)) == point
    }
  } by {
    point_is_unique(point)
  }

  (point_of(sample_of(@latest).after(step) else fail Invalid {}), lanes_of(step))
}

inline fn Unpacker.find_next_move(edit self) fails Invalid {
  proved require @has_points()
  claim @left() <= (old self).left()
  claim every script: Script {
    if (old self).is_at(script, :between) { succeeds and @is_at(script, :moving) }
  }

  if @is_done() { return }
  if @get_is_repeat() {
    @read_repeats()
    if @is_done() { return }
  }

  guide_step = @guide.step(@points.size - 1)
  @band = @predictor.gait.band(guide_step)
  @prediction.guide_step = guide_step
  prove every script: Script {
    at = @points.size - 1
    if (old self).is_at(script, :between) {
      script.course.has_step(at) and @band == script.course.band(at)
    }
  } by {
    like_gaits_agree(@predictor.gait, script.course.gait(@points.size - 1), guide_step)
  }
}

inline fn Unpacker.get_is_repeat(edit self) -> Bool fails Invalid {
  proved require @has_points(), not @is_done()
  claim @size == old @size and @points == old @points and @latest == old @latest
  claim every script: Script {
    if (old self).is_at(script, :between) { succeeds and @is_at(script, :flagged(result)) }
  }

  prove every script: Script {
    at = @points.size - 1
    if @is_at(script, :between) { script.with_flag(at).holds(@decoder.input) }
  } by {
    script.course.holds_steps(script.start, @decoder.input, @points.size)
    if not script.course.is_repeat(@points.size - 1) {
      script.course.holds_errors(script.start, @decoder.input, @points.size - 1, 0)
    }
  }

  @model.repeats.get_is_repeat(edit @decoder)
}

inline fn Unpacker.predict(edit self) {
  claim @left() == (old self).left()
  claim every script: Script {
    if (old self).is_at(script, :moving) { @is_at(script, :errors(0)) }
  }

  prediction = @predictor.predict(@model.habits.bands[@band], @prediction.guide_step)
  @errors.expect_sizes(prediction.expected_error)
  @prediction = prediction
  prove every script: Script {
    if (old self).is_at(script, :moving) and not @is_done() {
      identical(prediction, script.course.prediction(@points.size - 1))
        and @model.is_partway(script.course, @points.size - 1, 0)
    }
  } by {
    script.course.tables_follow(@points.size - 1)
  }
}

// Reads a run of repeats, after the flag of its first.
fn Unpacker.read_repeats(edit self) fails Invalid {
  proved require @has_points(), not @is_done()
  claim @has_points() and @left() <= (old self).left()
  claim every script: Script {
    if (old self).is_at(script, :flagged(true)) {
      succeeds and @is_at(script, if @is_done() { :between } else { :flagged(false) })
    }
  }

  loop {
    invariant every script: Script {
      if (old self).is_at(script, :flagged(true)) { @is_at(script, :flagged(true)) }
    }

    decreases @left()

    @read_repeat()
    if @is_done() or not @get_is_repeat() { return }
  }
}

inline fn Unpacker.read_repeat(edit self) fails Invalid {
  proved require @has_points(), not @is_done()
  claim @has_points() and @left() <= (old self).left() - Int(succeeds)
  claim every script: Script {
    if (old self).is_at(script, :flagged(true)) { succeeds and @is_at(script, :between) }
  }

  spec at = @points.size - 1
  prove every script: Script {
    if @is_at(script, :flagged(true)) {
      @model.repeats.wait_written(@decoder.place(), script.course.step(at)[time_channel])
          == script.course.with_steps(script.start, at + 1)
        and script.course.with_steps(script.start, at + 1).holds(@decoder.input)
    }
  } by {
    script.course.holds_steps(script.start, @decoder.input, at + 1)
  }

  var sample = sample_of(@latest)
  sample.time +%= @model.repeats.get_wait(edit @decoder)
  @push(point_of(sample))
  prove every script: Script {
    if (old self).is_at(script, :flagged(true)) {
      @latest == script.course.stroke[at + 1]
        and script.course.has_tables(@model.value, at + 1)
        and is_pen(@predictor, @model.habits, script.course, at + 1)
    }
  } by {
    point_is_unique(script.course.stroke[at + 1])
    script.course.tables_follow(at)
    prove sample == sample_of(script.course.stroke[at + 1])
  }
}

inline fn Unpacker.push(edit self, point: Point) {
  proved require not @is_done()

  @latest = point
  @points.push(point)
}
