// Packs one stroke, and learns from it. An Unpacker has to learn exactly the same.

import ./block { Block, is_pen }
import ./course { Course, Run }
import ./errors { ErrorCoder }
import ./guide { Guide }
import ./point { Point, is_repeat, sample_of, step_between }
import ./predictor { Habits, Predictor, rounded }
import ./range_coder { Encoder, Place }
import ./repeats { Repeats }
import ./sample {
  Sample, block_size, channel_count, lane_count, origin, pressure_channel, time_channel,
}
import ./series { Series }

// What's expected of a stroke before any of it has been read.
pub data Forecast { start: Sample = origin, interval: Int = 0 }

pub data Model {
  starts: [Series; channel_count] = [Series.new(); channel_count],
  habits: Habits = Habits.new(),
  coders: [ErrorCoder; channel_count] = [ErrorCoder.new(); channel_count],
  repeats: Repeats = Repeats.new(),
}

const untrained = Model {}

pub fn Model.new() -> Model { untrained }

// The place once a stroke's samples are written.
pub spec fn Model.written(
  self,
  place: Place,
  stroke: [Point],
  forecast: Forecast,
  guide: Guide,
) -> Place {
  opaque

  claim result.lies_in(place)

  if not can_follow(stroke, guide) { return place }
  Course.new(self, stroke, forecast, guide).written(place)
}

pub spec fn can_follow(stroke: [Point], guide: Guide) -> Bool {
  1 <= stroke.size <= Size.max_items() and guide.covers(stroke.size - 1)
}

// Whether this is what a model becomes by learning from a stroke.
pub spec fn Model.is_taught(
  self,
  before: Model,
  stroke: [Point],
  forecast: Forecast,
  guide: Guide,
) -> Bool {
  opaque

  if not can_follow(stroke, guide) { return identical(self, before) }
  Course.new(before, stroke, forecast, guide).teaches(self)
}

pub proof fn Model.teaches_one_thing(
  self,
  a: Model,
  b: Model,
  stroke: [Point],
  forecast: Forecast,
  guide: Guide,
) {
  require a.is_taught(self, stroke, forecast, guide), b.is_taught(self, stroke, forecast, guide)
  claim identical(a, b)
}

// The block is scratch space.
pub fn Model.put_samples(
  edit self,
  edit encoder: Encoder,
  edit block: Box<Block>,
  stroke: [Point],
  forecast: Forecast,
  guide: Guide,
) {
  proved require guide.covers(stroke.size - 1)
  claim encoder.place() == (old self).written((old encoder).place(), stroke, forecast, guide)
  claim @is_taught(old self, stroke, forecast, guide)

  @follow(edit encoder, edit block, stroke, forecast, guide, is_written: true)
}

// Learns from a stroke just as `put_samples` would.
pub fn Model.learn_samples(
  edit self,
  edit block: Box<Block>,
  stroke: [Point],
  forecast: Forecast,
  guide: Guide,
) {
  proved require guide.covers(stroke.size - 1)
  claim @is_taught(old self, stroke, forecast, guide)

  var ignored = Encoder.new()
  @follow(edit ignored, edit block, stroke, forecast, guide, is_written: false)
}

simd fn Model.follow(
  edit self,
  edit encoder: Encoder,
  edit block: Box<Block>,
  stroke: [Point],
  forecast: Forecast,
  guide: Guide,
  is_written: Bool,
) {
  proved require guide.covers(stroke.size - 1)
  claim if is_written {
    encoder.place() == (old self).written((old encoder).place(), stroke, forecast, guide)
  }

  claim @is_taught(old self, stroke, forecast, guide)

  first = stroke.first() else return
  spec course = Course.new(self, stroke, forecast, guide)
  spec place = encoder.place()

  for channel, change in forecast.start.step_to(sample_of(first)) {
    invariant encoder.place() == course.with_jump(place, channel)

    @starts[channel].put(edit encoder, change)
  }

  var predictor = Predictor.new(forecast.interval), start: Size = 0
  while start < stroke.size - 1 {
    invariant start < stroke.size and course.has_starts(self) and course.has_tables(self, start)

    // Each block starts with the pen where the course has it.
    invariant is_pen(predictor, @habits, course, start)

    points = stroke[start..].first_items(block_size + 1)
    run: ProofOnly<Run> = proof_only(course.run(start, points.size - 1))
    block.fill(edit predictor, edit @habits, points, guide, start, run)
    if is_written {
      @put_block(edit encoder, block.value, points, run, proof_only(place))
    } else {
      @learn_block(edit encoder, block.value, points, run)
    }

    start += points.size - 1
  }
}

spec fn is_filled(block: Block, points: [Point], run: Run) -> Bool {
  points == run.points()
    and run.count <= block_size
    and every at in 0..run.count { block.has_step(run, at) }
}

// Whether the coders before this channel have learned from a step, and the others haven't.
pub spec fn Model.is_partway(self, course: Course, at: Int, channel: Int) -> Bool {
  require course.has_step(at)

  @repeats == course.repeats(at + 1) and every k in 0..channel_count {
    @coders[k] == if k < channel { course.coder(at + 1, k) } else { course.coder(at, k) }
  }
}

// The place is where the stroke's samples began.
simd fn Model.put_block(
  edit self,
  edit encoder: Encoder,
  block: Block,
  points: [Point],
  run: ProofOnly<Run>,
  place: ProofOnly<Place>,
) {
  require points.size <= block_size + 1
  proved require is_filled(block, points, run), run.course.has_tables(self, run.start)
  proved require encoder.place() == run.course.with_steps(place, run.start)
  claim run.course.has_tables(self, run.start + run.count)
  claim encoder.place() == run.course.with_steps(place, run.start + run.count)
  claim @starts == old @starts and identical(@habits, old @habits)

  spec course = run.course
  var interval = encoder.interval
  for at in 0..points.size - 1 {
    invariant course.has_tables(self, run.start + at)
    invariant interval.place(encoder.words) == course.with_steps(place, run.start + at)

    spec before = interval.place(encoder.words)
    proof { unfold block.has_step(run, at) }
    proof course.tables_follow(run.start + at)
    if block.errors.has(at) {
      @repeats.put_move(edit interval, edit encoder.words)
      for channel in 0..channel_count {
        invariant @is_partway(course, run.start + at, channel)
        invariant interval.place(encoder.words)
          == course.with_errors(before, run.start + at, channel)

        proof {
          unfold course.with_errors(before, run.start + at, channel + 1)
        }

        @coders[channel].put_small(
          edit interval,
          edit encoder.words,
          block.errors,
          at * lane_count + channel,
          channel <= pressure_channel,
        )
      }
    } else {
      encoder.interval = interval
      @put_odd(edit encoder, block, points, at, run)
      interval = encoder.interval
    }
  }

  encoder.interval = interval
}

simd fn Model.learn_block(
  edit self,
  edit ignored: Encoder,
  block: Block,
  points: [Point],
  run: ProofOnly<Run>,
) {
  require points.size <= block_size + 1
  proved require is_filled(block, points, run), run.course.has_tables(self, run.start)
  claim run.course.has_tables(self, run.start + run.count)
  claim @starts == old @starts and identical(@habits, old @habits)

  for at in 0..points.size - 1 {
    invariant run.course.has_tables(self, run.start + at)

    proof { unfold block.has_step(run, at) }
    proof run.course.tables_follow(run.start + at)
    if block.errors.has(at) {
      @repeats.learn_flag(false)
      for channel in 0..channel_count {
        invariant @is_partway(run.course, run.start + at, channel)

        @coders[channel].learn_small(block.errors, at * lane_count + channel)
      }
    } else {
      @put_odd(edit ignored, block, points, at, run)
    }
  }
}

// Writes a repeat, or a step with a large error.
simd fn Model.put_odd(
  edit self,
  edit encoder: Encoder,
  block: Block,
  points: [Point],
  at: Size,
  run: ProofOnly<Run>,
) {
  require at < block_size, at + 1 < points.size
  proved require is_filled(block, points, run), run.course.has_tables(self, run.start + at)
  claim run.course.has_tables(self, run.start + at + 1)
  claim encoder.place() == run.course.with_step((old encoder).place(), run.start + at)
  claim @starts == old @starts and identical(@habits, old @habits)

  proof { unfold block.has_step(run, at) }
  proof run.course.tables_follow(run.start + at)
  step = step_between(points[at], points[at + 1])
  if is_repeat(points[at], points[at + 1]) {
    return @repeats.put_repeat(edit encoder, step[time_channel])
  }

  @repeats.put_move(edit encoder.interval, edit encoder.words)
  for channel in 0..channel_count {
    invariant @is_partway(run.course, run.start + at, channel)
    invariant encoder.place()
      == run.course.with_errors((old encoder).place(), run.start + at, channel)

    lane = at * lane_count + channel
    @coders[channel].put(
      edit encoder,
      step[channel] -% rounded(block.predicted[lane]),
      block.expected_errors[lane],
    )
  }
}
