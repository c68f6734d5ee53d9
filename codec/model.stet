// Packs and unpacks one stroke, and learns from it. Both directions have to learn exactly the same.

import hint
import ./block { Block }
import ./errors { ErrorCoder, block_size }
import ./flag { Flag }
import ./guide { Guide }
import ./point {
  Point, float_step, floats_of, is_leap, is_repeat, sample_of, short_step, step_between,
}
import ./predictor { Habits, Prediction, Predictor, rounded }
import ./range_coder { Decoder, Encoder, Invalid }
import ./sample {
  Lanes, Sample, Step, channel_count, lane_count, lanes_of, origin, pressure_channel, time_channel,
  zeros,
}
import ./series { Series }

// What's expected of a stroke before any of it has been read.
pub data Forecast { start: Sample = origin, interval: Int = 0 }

// Codes which samples repeat the one before them in all but their time. The predictor never sees
// those, since it would take one for a dead stop and a sudden start.
type Repeats {
  flags: [Flag; 2] = [Flag.new(); 2],  // Repeats come in runs, so there's a flag for after one.
  was_repeat: Bool = false,
  wait: Int = 0,  // The time that the latest repeat took.
  wait_changes: Series = Series.new(),
}

pub type Model {
  starts: [Series; channel_count] = [Series.new(); channel_count],
  habits: Habits = Habits.new(),
  coders: [ErrorCoder; channel_count] = [ErrorCoder.new(); channel_count],
  repeats: Repeats = Repeats {},
}

pub fn Model.new() -> Model { Model {} }

// The block is scratch space.
pub fn Model.put_samples(
  edit self,
  edit encoder: Encoder,
  edit block: Box<Block>,
  stroke: [Point],
  forecast: Forecast,
  guide: Guide,
) {
  @follow(edit encoder, edit block, stroke, forecast, guide, is_written: true)
}

// Learns from a stroke just as `put_samples` would.
pub fn Model.learn_samples(
  edit self,
  edit block: Box<Block>,
  stroke: [Point],
  forecast: Forecast,
  guide: Guide,
) {
  var ignored = Encoder.new()
  @follow(edit ignored, edit block, stroke, forecast, guide, is_written: false)
}

fn Model.follow(
  edit self,
  edit encoder: Encoder,
  edit block: Box<Block>,
  stroke: [Point],
  forecast: Forecast,
  guide: Guide,
  is_written: Bool,
) {
  first = stroke.first() else return
  for channel, change in forecast.start.step_to(sample_of(first)) {
    @starts[channel].put(edit encoder, change)
  }

  var predictor = Predictor.new(forecast.interval)
  for start in 0..stroke.size - 1 by block_size {
    points = stroke[start..].first_items(block_size + 1)
    block.fill(edit predictor, edit @habits, points, guide, start)
    if is_written {
      @put_block(edit encoder, block.value, points)
    } else {
      @learn_block(edit encoder, block.value, points)
    }
  }
}

simd fn Model.put_block(edit self, edit encoder: Encoder, block: Block, points: [Point]) {
  require points.size <= block_size + 1

  var interval = encoder.interval
  for at in 0..points.size - 1 {
    if block.errors.has(at) {
      @repeats.flags[Int(replace(edit @repeats.was_repeat, false))].put_no(
        edit interval,
        edit encoder.words,
      )
      for channel in 0..channel_count {
        @coders[channel].put_small(
          edit interval,
          edit encoder.words,
          block.errors,
          at * lane_count + channel,
          channel <= pressure_channel,
        )
      }
    } else {
      hint.cold_path()
      encoder.interval = interval
      @put_odd(edit encoder, block, points, at)
      interval = encoder.interval
    }
  }

  encoder.interval = interval
}

simd fn Model.learn_block(edit self, edit ignored: Encoder, block: Block, points: [Point]) {
  require points.size <= block_size + 1

  for at in 0..points.size - 1 {
    if block.errors.has(at) {
      @repeats.learn_move()
      for channel in 0..channel_count {
        @coders[channel].learn_small(block.errors, at * lane_count + channel)
      }
    } else {
      hint.cold_path()
      @put_odd(edit ignored, block, points, at)
    }
  }
}

// Writes a repeat, or a step with a large error.
simd fn Model.put_odd(edit self, edit encoder: Encoder, block: Block, points: [Point], at: Size) {
  hint.no_inline()
  step = step_between(points[at], points[at + 1])
  if is_repeat(points[at], points[at + 1]) {
    return @repeats.put_repeat(edit encoder, step[time_channel])
  }

  @repeats.put_move(edit encoder)
  for channel in 0..channel_count {
    lane = at * lane_count + channel
    @coders[channel].put(
      edit encoder,
      step[channel] -% rounded(block.predicted[lane]),
      block.expected_errors[lane],
    )
  }
}

pub simd fn Model.get_samples(
  edit self,
  edit decoder: Decoder,
  size: Size,
  forecast: Forecast,
  guide: Guide,
) -> List<Sample> fails Invalid {
  if size == 0 { return [] }
  var jump: Step = [0; channel_count]
  for channel in 0..channel_count { jump[channel] = @starts[channel].get(edit decoder) }
  var latest = forecast.start.after(jump) else fail Invalid {}

  // The size may be a lie, so memory is only taken as samples arrive.
  var stroke: List<Sample> = [latest], predictor = Predictor.new(forecast.interval)
  for at in 0..size - 1 {
    if @repeats.get(edit decoder) is some(wait) {
      latest.time +%= wait
      stroke.push(latest)
      continue
    }

    band = predictor.gait.band(guide.step(at))
    prediction = predictor.predict(@habits.bands[band], guide.step(at))
    step = @get_step(edit decoder, prediction)
    predictor.advance(edit @habits.bands[band], prediction, lanes_of(step))
    latest = latest.after(step) else fail Invalid {}
    stroke.push(latest)
  }

  stroke
}

inline fn Model.get_step(edit self, edit decoder: Decoder, prediction: Prediction) -> Step
    fails Invalid {
  var step: Step = [0; channel_count]
  for channel in 0..channel_count {
    error = @coders[channel].get(edit decoder, prediction.expected_error[channel])
    step[channel] = rounded(prediction.step[channel]) +% error
  }

  step
}

inline fn Repeats.put_move(edit self, edit encoder: Encoder) {
  @flags[Int(@was_repeat)].put(edit encoder, false)
  @was_repeat = false
}

inline fn Repeats.learn_move(edit self) {
  @flags[Int(@was_repeat)].learn(false)
  @was_repeat = false
}

fn Repeats.put_repeat(edit self, edit encoder: Encoder, wait: Int) {
  @flags[Int(@was_repeat)].put(edit encoder, true)
  @was_repeat = true
  @wait_changes.put(edit encoder, wait -% @wait)
  @wait = wait
}

// If the next step is a repeat, returns the time that it takes.
inline fn Repeats.get(edit self, edit decoder: Decoder) -> Int? fails Invalid {
  @was_repeat = @flags[Int(@was_repeat)].get(edit decoder)
  if not @was_repeat { return none }
  @wait +%= @wait_changes.get(edit decoder)
  @wait
}
