// Unpacks a stroke's samples. Each symbol has to wait for the one before it, which would leave the
// processor mostly idle, so strokes from different sections can be unpacked side by side.

import cpu/simd512
import ./errors { IncomingErrors }
import ./guide { Guide }
import ./model { Forecast, Model }
import ./point { Point, Row, floats_of, is_leap, point_of, sample_of }
import ./predictor { BandIndex, Prediction, Predictor, rounded, rounded_short }
import ./range_coder { Decoder, Invalid }
import ./sample { Lanes, Step, channel_count, lane_count, lanes_of, pressure_channel }

// How many it takes to keep one core busy.
pub const side_by_side = 4

// Between calls, it has either finished its stroke or predicted a step that isn't a repeat.
pub type Unpacker {
  predictor: Predictor = Predictor.new(0),
  prediction: Prediction = Prediction {},
  errors: IncomingErrors = IncomingErrors.new(),
  latest: Point = [0; lane_count],
  step: Lanes = [0.0; lane_count],
  band: BandIndex = 0,
  decoder: Decoder = Decoder.new([]),
  model: Box<Model> = Box.of(Model.new()),  // This is a spare, except during a stroke.
  guide: Guide = Guide.still(),
  points: List<Point> = [],
  size: Size = 0,
}

pub fn Unpacker.new() -> Unpacker { Unpacker {} }

// Starts on a stroke of this size. It leaves a spare in place of the model, until `finish`.
pub simd fn Unpacker.start(
  edit self,
  edit model: Box<Model>,
  decoder: Decoder,
  size: Size,
  forecast: Forecast,
  take guide: Guide,
) fails Invalid {
  from decoder

  swap(edit @model, edit model)
  (@decoder, @size, @guide) = (decoder, size, guide)
  if size == 0 { return }

  // The size may be a lie, so a long stroke's memory is only taken as its samples arrive.
  // Having only two sizes of list lets each core's allocator keep fewer pages.
  @points.reserve_exact(if size <= 64 { 64 } else { 512 })
  var jump: Step = [0; channel_count]
  for channel in 0..channel_count { jump[channel] = @model.starts[channel].get(edit @decoder) }
  @push(point_of(forecast.start.after(jump) else fail Invalid {}))
  @predictor = Predictor.new(forecast.interval)
  @find_next_move()
  @predict()
}

pub inline fn Unpacker.is_done(self) -> Bool { @points.size == @size }

// Returns the stroke, and gives back the model, which has learned from it.
pub fn Unpacker.finish(edit self, edit model: Box<Model>) -> List<Point> fails Invalid {
  require @is_done()

  @decoder.finish()
  swap(edit @model, edit model)
  @size = 0
  @points.take()
}

// Moves them all on, until one is done. After a failure, none of them can go on.
pub simd fn advance(edit unpackers: [Unpacker]) fails Invalid {
  require unpackers.size <= side_by_side

  simd512.enable()
  var is_any_done = unpackers.is_empty() or unpackers.any(unpacker => unpacker.is_done())
  while not is_any_done {
    for channel in 0..channel_count {
      each_of(edit unpackers, (edit unpacker) => {
        unpacker.model.coders[channel].get_symbol(
          edit unpacker.errors,
          edit unpacker.decoder,
          channel,
        )
      })

      // It's quicker not to test for raw bits in a channel that often has them.
      each_of(edit unpackers, (edit unpacker) => {
        if channel > pressure_channel and not unpacker.errors.has_noise(channel) { return }
        unpacker.errors.get_noise(edit unpacker.decoder, channel)
      })
    }

    for edit unpacker in unpackers { unpacker.take_step() }
    for edit unpacker in unpackers { unpacker.learn() }
    for edit unpacker in unpackers {
      unpacker.find_next_move()
      is_any_done |= unpacker.is_done()
    }

    for edit unpacker in unpackers { unpacker.predict() }
  }
}

// A loop would spend a good part of these short steps on finding each unpacker.
inline fn each_of<E>(edit unpackers: [Unpacker], work: fn(edit Unpacker) fails E) fails E {
  work(edit unpackers[0])
  if unpackers.size > 1 { work(edit unpackers[1]) }
  if unpackers.size > 2 { work(edit unpackers[2]) }
  if unpackers.size > 3 { work(edit unpackers[3]) }
}

inline fn Unpacker.take_step(edit self) fails Invalid {
  (predicted, errors, latest) = (@prediction.step, @errors.small_parts(), @latest)
  var step: Row = [0; lane_count], next: Point = [0; lane_count]
  for k in 0..lane_count { step[k] = rounded_short(predicted[k]) +% errors[k] }
  for k in 0..lane_count { next[k] = latest[k] +% step[k] }

  var floats = floats_of(step)
  if @errors.has_large or is_leap(latest, next) { (next, floats) = @long_step() }

  @push(next)
  @step = floats
}

inline fn Unpacker.learn(edit self) {
  @predictor.advance(edit @model.habits.bands[@band], @prediction, @step)
}

// Works out the next point and the step to it in 64 bits.
fn Unpacker.long_step(edit self) -> (Point, Lanes) fails Invalid {
  var step = @errors.take_all()
  for channel in 0..channel_count { step[channel] +%= rounded(@prediction.step[channel]) }
  (point_of(sample_of(@latest).after(step) else fail Invalid {}), lanes_of(step))
}

inline fn Unpacker.find_next_move(edit self) fails Invalid {
  if @is_done() { return }
  if @model.repeats.get_is_repeat(edit @decoder) {
    @read_repeats()
    if @is_done() { return }
  }

  guide_step = @guide.step(@points.size - 1)
  @band = @predictor.gait.band(guide_step)
  @prediction.guide_step = guide_step
}

inline fn Unpacker.predict(edit self) {
  prediction = @predictor.predict(@model.habits.bands[@band], @prediction.guide_step)
  @errors.expect_sizes(prediction.expected_error)
  @prediction = prediction
}

// Reads a run of repeats, after the flag of its first.
fn Unpacker.read_repeats(edit self) fails Invalid {
  var sample = sample_of(@latest)
  loop {
    sample.time +%= @model.repeats.get_wait(edit @decoder)
    @push(point_of(sample))
    if @is_done() or not @model.repeats.get_is_repeat(edit @decoder) { return }
  }
}

inline fn Unpacker.push(edit self, point: Point) {
  @latest = point
  @points.push(point)
}
