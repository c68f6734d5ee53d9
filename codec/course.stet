// What's coded for a stroke, said one step at a time. It's only for claims: the packer, which works
// a block at a time, and the Unpacker are each proved to follow it.

import ./errors { ErrorCoder, Level, level_of }
import ./guide { Guide }
import ./model { Forecast, Model }
import ./point { Point, is_repeat, sample_of, step_between }
import ./predictor { Band, BandIndex, Gait, Prediction, Predictor, band_count, rounded }
import ./range_coder { Place }
import ./repeats { Repeats }
import ./sample { Lanes, Step, channel_count, lanes_of, time_channel }

// A stroke that isn't empty, and all that its coding depends on. Its step `at` leads from the point
// at that index to the next, and the state `at` is the one just before that step.
pub spec type Course {
  pub readonly model: Model,
  pub readonly stroke: List<Point>,
  pub readonly forecast: Forecast,
  pub readonly guide: Guide,
}
  claim 1 <= @stroke.size <= Size.max_items() and @guide.covers(@stroke.size - 1)

pub spec fn Course.new(model: Model, stroke: [Point], forecast: Forecast, guide: Guide) -> Course {
  require 1 <= stroke.size <= Size.max_items(), guide.covers(stroke.size - 1)

  Course { model, stroke, forecast, guide }
}

pub spec fn Course.has_step(self, at: Int) -> Bool { 0 <= at < @stroke.size - 1 }

pub spec fn Course.jump(self) -> Step { @forecast.start.step_to(sample_of(@stroke[0])) }

pub spec fn Course.step(self, at: Int) -> Step {
  require @has_step(at)

  step_between(@stroke[at], @stroke[at + 1])
}

pub spec fn Course.is_repeat(self, at: Int) -> Bool {
  require @has_step(at)

  is_repeat(@stroke[at], @stroke[at + 1])
}

pub spec fn Course.gait(self, at: Int) -> Gait {
  opaque

  require 0 <= at < @stroke.size

  if at == 0 { return Predictor.new(@forecast.interval).gait }
  var gait = @gait(at - 1)
  if not @is_repeat(at - 1) { gait.advance(lanes_of(@step(at - 1)), @guide.step(at - 1)) }
  gait
}

pub spec fn Course.band(self, at: Int) -> BandIndex {
  require @has_step(at)

  @gait(at).band(@guide.step(at))
}

// All that a prediction depends on.
pub data Pen { predictor: Predictor, bands: [Band; band_count] }

// What it becomes by taking a step. It's for claims, which can't call a function that edits.
fn Pen.moved(self, index: BandIndex, step: Lanes, guide_step: Lanes) -> Pen {
  var predictor = @predictor, bands = @bands, band = @bands[index]
  predictor.advance(edit band, @predictor.predict(@bands[index], guide_step), step)
  bands[index] = band
  Pen { predictor, bands }
}

pub spec fn Course.pen(self, at: Int) -> Pen {
  opaque

  require 0 <= at < @stroke.size

  if at == 0 {
    return Pen { predictor: Predictor.new(@forecast.interval), bands: @model.habits.bands }
  }

  if @is_repeat(at - 1) { return @pen(at - 1) }
  @pen(at - 1).moved(@band(at - 1), lanes_of(@step(at - 1)), @guide.step(at - 1))
}

pub spec fn Course.prediction(self, at: Int) -> Prediction {
  opaque

  require @has_step(at)

  @pen(at).predictor.predict(@pen(at).bands[@band(at)], @guide.step(at))
}

pub spec fn Course.error(self, at: Int, channel: Int) -> Int {
  require @has_step(at), 0 <= channel < channel_count

  @step(at)[channel] -% rounded(@prediction(at).step[channel])
}

pub spec fn Course.level(self, at: Int, channel: Int) -> Level {
  require @has_step(at), 0 <= channel < channel_count

  level_of(@prediction(at).expected_error[channel])
}

pub spec fn Course.coder(self, at: Int, channel: Int) -> ErrorCoder {
  opaque

  require 0 <= at < @stroke.size, 0 <= channel < channel_count

  if at == 0 { return @model.coders[channel] }
  before = @coder(at - 1, channel)
  if @is_repeat(at - 1) { return before }
  before.taught(@error(at - 1, channel), @level(at - 1, channel))
}

pub spec fn Course.repeats(self, at: Int) -> Repeats {
  opaque

  require 0 <= at < @stroke.size

  if at == 0 { return @model.repeats }
  flagged = @repeats(at - 1).taught_flag(@is_repeat(at - 1))
  if @is_repeat(at - 1) { flagged.taught_wait(@step(at - 1)[time_channel]) } else { flagged }
}

pub proof fn Course.tables_follow(self, at: Int) {
  require @has_step(at)

  spec flagged = @repeats(at).taught_flag(@is_repeat(at))

  claim @repeats(at + 1)
    == if @is_repeat(at) { flagged.taught_wait(@step(at)[time_channel]) } else { flagged }
  claim every k in 0..channel_count {
    @coder(at + 1, k)
      == if @is_repeat(at) {
        @coder(at, k)
      } else {
        @coder(at, k).taught(@error(at, k), @level(at, k))
      }
  }
}

// Whether a model's tables have learned from the first sample, and the steps before this one.
pub spec fn Course.has_tables(self, model: Model, at: Int) -> Bool {
  require 0 <= at < @stroke.size

  model.repeats == @repeats(at)
    and every channel in 0..channel_count { model.coders[channel] == @coder(at, channel) }
}

pub spec fn Course.has_starts(self, model: Model) -> Bool {
  every channel in 0..channel_count {
    model.starts[channel] == @model.starts[channel].taught(@jump()[channel])
  }
}

// Whether this is the model that has learned from the whole stroke.
pub spec fn Course.teaches(self, model: Model) -> Bool {
  @has_starts(model)
    and @has_tables(model, @stroke.size - 1)
    and identical(model.habits.bands, @pen(@stroke.size - 1).bands)
}

// The place once this many of the first sample's channels are written.
pub spec fn Course.with_jump(self, place: Place, channels: Int) -> Place {
  opaque

  require 0 <= channels <= channel_count
  claim result.lies_in(place)

  if channels == 0 { return place }
  @model.starts[channels - 1].written(@with_jump(place, channels - 1), @jump()[channels - 1])
}

// The place once a step's flag, and this many of its errors, are written.
pub spec fn Course.with_errors(self, place: Place, at: Int, channels: Int) -> Place {
  opaque

  require @has_step(at), 0 <= channels <= channel_count
  claim result.lies_in(place)

  if channels == 0 { return @repeats(at).flag_written(place, false) }
  last = channels - 1
  @coder(at, last).written(@with_errors(place, at, last), @error(at, last), @level(at, last))
}

pub spec fn Course.with_step(self, place: Place, at: Int) -> Place {
  require @has_step(at)
  claim result.lies_in(place)

  if not @is_repeat(at) { return @with_errors(place, at, channel_count) }
  flagged = @repeats(at).flag_written(place, true)
  @repeats(at).taught_flag(true).wait_written(flagged, @step(at)[time_channel])
}

// The place once the first sample, and the steps before this one, are written.
pub spec fn Course.with_steps(self, place: Place, at: Int) -> Place {
  opaque

  require 0 <= at < @stroke.size
  claim result.lies_in(place)

  if at == 0 {
    @with_jump(place, channel_count)
  } else {
    @with_step(@with_steps(place, at - 1), at - 1)
  }
}

pub spec fn Course.written(self, place: Place) -> Place { @with_steps(place, @stroke.size - 1) }

// The steps of a course that one block holds.
pub spec type Run { pub readonly course: Course, pub readonly start: Int, pub readonly count: Int }
  claim 0 <= @start and 0 <= @count and @start + @count < @course.stroke.size

pub spec fn Course.run(self, start: Int, count: Int) -> Run {
  opaque

  require 0 <= start, 0 <= count, start + count < @stroke.size
  claim identical(result.course, self) and result.start == start and result.count == count

  Run { course: self, start, count }
}

pub spec fn Run.points(self) -> [Point] { @course.stroke[@start..@start + @count + 1] }

// An input that holds a whole stroke holds each part of it.
pub proof fn Course.holds_steps(self, place: Place, input: [u8], at: Int) {
  require 0 <= at < @stroke.size, @written(place).holds(input), input.size <= Size.max_items()
  decreases @stroke.size - at
  claim @with_steps(place, at).holds(input)

  if @has_step(at) { @holds_steps(place, input, at + 1) }
}

pub proof fn Course.holds_errors(self, place: Place, input: [u8], at: Int, channels: Int) {
  require @has_step(at), not @is_repeat(at), 0 <= channels <= channel_count
  require @written(place).holds(input), input.size <= Size.max_items()
  decreases channel_count - channels
  claim @with_errors(@with_steps(place, at), at, channels).holds(input)

  if channels < channel_count {
    @holds_errors(place, input, at, channels + 1)
  } else {
    @holds_steps(place, input, at + 1)
  }
}

pub proof fn Course.holds_jump(self, place: Place, input: [u8], channels: Int) {
  require 0 <= channels <= channel_count,
    @written(place).holds(input),
    input.size <= Size.max_items()
  decreases channel_count - channels
  claim @with_jump(place, channels).holds(input)

  if channels < channel_count {
    @holds_jump(place, input, channels + 1)
  } else {
    @holds_steps(place, input, 0)
  }
}
