// Packs one stroke, and learns from it. An Unpacker has to learn exactly the same.

import ./block { Block }
import ./errors { ErrorCoder, block_size }
import ./guide { Guide }
import ./point { Point, is_repeat, sample_of, step_between }
import ./predictor { Habits, Predictor, rounded }
import ./range_coder { Encoder }
import ./repeats { Repeats }
import ./sample { Sample, channel_count, lane_count, origin, pressure_channel, time_channel }
import ./series { Series }

// What's expected of a stroke before any of it has been read.
pub data Forecast { start: Sample = origin, interval: Int = 0 }

pub data Model {
  starts: [Series; channel_count] = [Series.new(); channel_count],
  habits: Habits = Habits.new(),
  coders: [ErrorCoder; channel_count] = [ErrorCoder.new(); channel_count],
  repeats: Repeats = Repeats.new(),
}

const untrained = Model {}

pub fn Model.new() -> Model { untrained }

// The block is scratch space.
pub fn Model.put_samples(
  edit self,
  edit encoder: Encoder,
  edit block: Box<Block>,
  stroke: [Point],
  forecast: Forecast,
  guide: Guide,
) {
  @follow(edit encoder, edit block, stroke, forecast, guide, is_written: true)
}

// Learns from a stroke just as `put_samples` would.
pub fn Model.learn_samples(
  edit self,
  edit block: Box<Block>,
  stroke: [Point],
  forecast: Forecast,
  guide: Guide,
) {
  var ignored = Encoder.new()
  @follow(edit ignored, edit block, stroke, forecast, guide, is_written: false)
}

simd fn Model.follow(
  edit self,
  edit encoder: Encoder,
  edit block: Box<Block>,
  stroke: [Point],
  forecast: Forecast,
  guide: Guide,
  is_written: Bool,
) {
  first = stroke.first() else return
  for channel, change in forecast.start.step_to(sample_of(first)) {
    @starts[channel].put(edit encoder, change)
  }

  var predictor = Predictor.new(forecast.interval)
  for start in 0..stroke.size - 1 by block_size {
    points = stroke[start..].first_items(block_size + 1)
    block.fill(edit predictor, edit @habits, points, guide, start)
    if is_written {
      @put_block(edit encoder, block.value, points)
    } else {
      @learn_block(edit encoder, block.value, points)
    }
  }
}

simd fn Model.put_block(edit self, edit encoder: Encoder, block: Block, points: [Point]) {
  require points.size <= block_size + 1

  var interval = encoder.interval
  for at in 0..points.size - 1 {
    if block.errors.has(at) {
      @repeats.put_move(edit interval, edit encoder.words)
      for channel in 0..channel_count {
        @coders[channel].put_small(
          edit interval,
          edit encoder.words,
          block.errors,
          at * lane_count + channel,
          channel <= pressure_channel,
        )
      }
    } else {
      encoder.interval = interval
      @put_odd(edit encoder, block, points, at)
      interval = encoder.interval
    }
  }

  encoder.interval = interval
}

simd fn Model.learn_block(edit self, edit ignored: Encoder, block: Block, points: [Point]) {
  require points.size <= block_size + 1

  for at in 0..points.size - 1 {
    if block.errors.has(at) {
      @repeats.learn_flag(false)
      for channel in 0..channel_count {
        @coders[channel].learn_small(block.errors, at * lane_count + channel)
      }
    } else {
      @put_odd(edit ignored, block, points, at)
    }
  }
}

// Writes a repeat, or a step with a large error.
simd fn Model.put_odd(edit self, edit encoder: Encoder, block: Block, points: [Point], at: Size) {
  step = step_between(points[at], points[at + 1])
  if is_repeat(points[at], points[at + 1]) {
    return @repeats.put_repeat(edit encoder, step[time_channel])
  }

  @repeats.put_move(edit encoder.interval, edit encoder.words)
  for channel in 0..channel_count {
    lane = at * lane_count + channel
    @coders[channel].put(
      edit encoder,
      step[channel] -% rounded(block.predicted[lane]),
      block.expected_errors[lane],
    )
  }
}
