// Packs and unpacks one stroke, and learns from it. Both directions have to learn exactly the same.

import ./errors { ErrorCoder }
import ./predictor { Habits, Predictor }
import ./range_coder { Decoder, Encoder, Invalid }
import ./sample { Sample, Step, channel_count, lanes_of, origin, time_channel }
import ./series { Series }

// What's expected of a stroke before any of it has been read.
pub data Forecast { size: Size = 0, start: Sample = origin, interval: Int = 0 }

// A stroke has more samples than its reader allows.
pub data TooLong {}

pub type Model {
  sizes: Series = Series.new(),
  starts: [Series; channel_count] = [Series.new(); channel_count],
  habits: Habits = Habits.new(),
  coders: [ErrorCoder; channel_count] = [ErrorCoder.new(); channel_count],
}

pub fn Model.new() -> Model { Model {} }

pub simd fn Model.put(edit self, edit encoder: Encoder, stroke: [Sample], forecast: Forecast) {
  @sizes.put(edit encoder, stroke.size - forecast.size)
  first = stroke.first() else return
  for channel, change in forecast.start.step_to(first) {
    @starts[channel].put(edit encoder, change)
  }

  var predictor = Predictor.new(forecast.interval)
  for at in 1..stroke.size {
    @put_step(edit encoder, edit predictor, stroke[at - 1].step_to(stroke[at]))
  }
}

pub simd fn Model.get(
  edit self,
  edit decoder: Decoder,
  forecast: Forecast,
  max_size: Size,
) -> List<Sample> fails Invalid | TooLong {
  size = Size.of(forecast.size +% @sizes.get(edit decoder)) else fail Invalid {}
  if size > max_size { fail TooLong {} }
  if size == 0 { return [] }

  var jump: Step = [0; channel_count]
  for channel in 0..channel_count { jump[channel] = @starts[channel].get(edit decoder) }
  var latest = forecast.start.after(jump) else fail Invalid {}

  // The size may be a lie, so memory is only taken as samples arrive.
  var stroke: List<Sample> = [latest], predictor = Predictor.new(forecast.interval)
  for _ in 1..size {
    latest = latest.after(@get_step(edit decoder, edit predictor)) else fail Invalid {}
    stroke.push(latest)
  }

  stroke
}

inline fn Model.put_step(edit self, edit encoder: Encoder, edit predictor: Predictor, step: Step) {
  prediction = predictor.predict(@habits)
  for channel in 0..channel_count {
    error = step[channel] -% prediction.rounded(channel)
    @coders[channel].put(edit encoder, error, prediction.expected_error[channel])
  }

  predictor.advance(edit @habits, prediction, lanes_of(step))
}

inline fn Model.get_step(edit self, edit decoder: Decoder, edit predictor: Predictor) -> Step
    fails Invalid {
  prediction = predictor.predict(@habits)
  var step: Step = [0; channel_count]
  for channel in 0..channel_count {
    error = @coders[channel].get(edit decoder, prediction.expected_error[channel])
    step[channel] = prediction.rounded(channel) +% error
  }

  predictor.advance(edit @habits, prediction, lanes_of(step))
  step
}
