// Packs and unpacks one stroke, and learns from it. Both directions have to learn exactly the same.

import ./errors { ErrorCoder }
import ./flag { Flag }
import ./guide { Guide }
import ./predictor { Habits, Prediction, Predictor }
import ./range_coder { Decoder, Encoder, Invalid }
import ./sample { Sample, Step, channel_count, is_repeat, lanes_of, origin, time_channel }
import ./series { Series }

// What's expected of a stroke before any of it has been read.
pub data Forecast { size: Size = 0, start: Sample = origin, interval: Int = 0 }

// A stroke has more samples than its reader allows.
pub data TooLong {}

// Codes which samples repeat the one before them in all but their time. The predictor never sees
// those, since it would take one for a dead stop and a sudden start.
type Repeats {
  flags: [Flag; 2] = [Flag.new(); 2],  // Repeats come in runs, so there's a flag for after one.
  was_repeat: Bool = false,
  wait: Int = 0,  // The time that the latest repeat took.
  wait_changes: Series = Series.new(),
}

pub type Model {
  sizes: Series = Series.new(),
  starts: [Series; channel_count] = [Series.new(); channel_count],
  habits: Habits = Habits.new(),
  coders: [ErrorCoder; channel_count] = [ErrorCoder.new(); channel_count],
  repeats: Repeats = Repeats {},
}

pub fn Model.new() -> Model { Model {} }

// A stroke's size is coded apart from its samples, since its guide depends on it.
pub fn Model.put_size(edit self, edit encoder: Encoder, size: Size, forecast: Forecast) {
  @sizes.put(edit encoder, size - forecast.size)
}

pub fn Model.get_size(edit self, edit decoder: Decoder, forecast: Forecast, max_size: Size) -> Size
    fails Invalid | TooLong {
  size = Size.of(forecast.size +% @sizes.get(edit decoder)) else fail Invalid {}
  if size > max_size { fail TooLong {} }
  size
}

pub simd fn Model.put_samples(
  edit self,
  edit encoder: Encoder,
  stroke: [Sample],
  forecast: Forecast,
  guide: Guide,
) {
  first = stroke.first() else return
  for channel, change in forecast.start.step_to(first) {
    @starts[channel].put(edit encoder, change)
  }

  var predictor = Predictor.new(forecast.interval)
  for at in 0..stroke.size - 1 {
    step = stroke[at].step_to(stroke[at + 1])
    if @repeats.put(edit encoder, step) { continue }
    prediction = predictor.predict(@habits, guide.step(at))
    @put_step(edit encoder, step, prediction)
    predictor.advance(edit @habits, prediction, lanes_of(step))
  }
}

pub simd fn Model.get_samples(
  edit self,
  edit decoder: Decoder,
  size: Size,
  forecast: Forecast,
  guide: Guide,
) -> List<Sample> fails Invalid {
  if size == 0 { return [] }
  var jump: Step = [0; channel_count]
  for channel in 0..channel_count { jump[channel] = @starts[channel].get(edit decoder) }
  var latest = forecast.start.after(jump) else fail Invalid {}

  // The size may be a lie, so memory is only taken as samples arrive.
  var stroke: List<Sample> = [latest], predictor = Predictor.new(forecast.interval)
  for at in 0..size - 1 {
    if @repeats.get(edit decoder) is some(wait) {
      latest.time +%= wait
      stroke.push(latest)
      continue
    }

    prediction = predictor.predict(@habits, guide.step(at))
    step = @get_step(edit decoder, prediction)
    predictor.advance(edit @habits, prediction, lanes_of(step))
    latest = latest.after(step) else fail Invalid {}
    stroke.push(latest)
  }

  stroke
}

inline fn Model.put_step(edit self, edit encoder: Encoder, step: Step, prediction: Prediction) {
  for channel in 0..channel_count {
    error = step[channel] -% prediction.rounded(channel)
    @coders[channel].put(edit encoder, error, prediction.expected_error[channel])
  }
}

inline fn Model.get_step(edit self, edit decoder: Decoder, prediction: Prediction) -> Step
    fails Invalid {
  var step: Step = [0; channel_count]
  for channel in 0..channel_count {
    error = @coders[channel].get(edit decoder, prediction.expected_error[channel])
    step[channel] = prediction.rounded(channel) +% error
  }

  step
}

// Returns true if the step is a repeat, in which case all of it has been written.
inline fn Repeats.put(edit self, edit encoder: Encoder, step: Step) -> Bool {
  @flags[Int(@was_repeat)].put(edit encoder, is_repeat(step))
  @was_repeat = is_repeat(step)
  if not @was_repeat { return false }
  @wait_changes.put(edit encoder, step[time_channel] -% @wait)
  @wait = step[time_channel]
  true
}

// If the next step is a repeat, returns the time that it takes.
inline fn Repeats.get(edit self, edit decoder: Decoder) -> Int? fails Invalid {
  @was_repeat = @flags[Int(@was_repeat)].get(edit decoder)
  if not @was_repeat { return none }
  @wait +%= @wait_changes.get(edit decoder)
  @wait
}
