// Works out what to code for a run of a stroke's steps. It goes over them in three short loops,
// which is faster than one long one, since only the second has to wait for the step before.

part proofs/block

import cpu/simd512
import ./course { Course, Run }
import ./errors { SmallErrors, is_expected, level_of, min_expected }
import ./guide { Guide }
import ./point { Point, Row, float_step, is_leap, is_repeat, max_short, short_step }
import ./predictor { BandIndex, Habits, Predictor, band_count, like_gaits_agree, rounded_short }
import ./sample { Lanes, block_size, channel_count, lane_count, lanes_in_block, lanes_of, zeros }

// This is in place of a band, for a step that the predictor doesn't see.
const repeat = band_count
type BandOrRepeat = u8 where it <= repeat

// This is in place of a repeat or a leap. Its error in the spare lane is never small.
const odd_step: Row = [0, 0, 0, 0, 0, 0, 0, i32.max_value()]

pub type Block {
  float_steps: [Lanes; block_size] = [zeros; block_size],
  steps: [i32; lanes_in_block] = [0; lanes_in_block],
  pub readonly predicted: [F32; lanes_in_block] = [0.0; lanes_in_block],
  pub readonly expected_errors: [F32; lanes_in_block] = [min_expected; lanes_in_block],
  pub readonly errors: SmallErrors = SmallErrors.new(),
  bands: [BandOrRepeat; block_size] = [0; block_size],
}
  claim every size in @expected_errors { is_expected(size) }

// Whether it has all that's needed to code a step. That leaves nothing to what it held before.
pub spec fn Block.has_step(self, run: Run, at: Int) -> Bool {
  opaque

  require 0 <= at < run.count <= block_size

  (course, index) = (run.course, run.start + at)
  if not @errors.has(at) { return @has_prediction(run, at) }
  @has_prediction(run, at) and not course.is_repeat(index) and every k in 0..channel_count {
    @errors.describes(at * lane_count + k, course.error(index, k), course.level(index, k))
  }
}

pub spec fn Block.has_prediction(self, run: Run, at: Int) -> Bool {
  require 0 <= at < run.count <= block_size

  prediction = run.course.prediction(run.start + at)
  run.course.is_repeat(run.start + at) or every k in 0..channel_count {
    identical(@predicted[at * lane_count + k], prediction.step[k])
      and identical(@expected_errors[at * lane_count + k], prediction.expected_error[k])
  }
}

pub spec fn is_pen(predictor: Predictor, habits: Habits, course: Course, at: Int) -> Bool {
  require 0 <= at < course.stroke.size

  identical(predictor, course.pen(at).predictor)
    and identical(habits.bands, course.pen(at).bands)
    and predictor.gait.is_like(course.gait(at))
}

pub fn Block.new() -> Box<Block> { Box.of(Block {}) }

// Fills the block with the steps between these points, the first of which is `start` in its stroke.
pub fn Block.fill(
  edit self,
  edit predictor: Predictor,
  edit habits: Habits,
  points: [Point],
  guide: Guide,
  start: Size,
  run: ProofOnly<Run>,
) {
  require 1 <= points.size <= block_size + 1
  proved require points == run.points(), identical(guide, run.course.guide), start == run.start
  proved require is_pen(predictor, habits, run.course, run.start)
  claim is_pen(predictor, habits, run.course, run.start + run.count)
  claim every at in 0..run.count { @has_step(run, at) }

  guide_steps = guide.steps_from(start, points.size - 1)
  @measure(predictor, points, guide_steps, run)
  @predict(edit predictor, edit habits, guide_steps, run)
  @split_errors(guide_steps.size, run)
}

simd fn Block.measure(
  edit self,
  predictor: Predictor,
  points: [Point],
  guide_steps: [Lanes],
  run: ProofOnly<Run>,
) {
  require guide_steps.size <= block_size, points.size == guide_steps.size + 1
  proved require points == run.points(), are_guide_steps(guide_steps, run)
  proved require predictor.gait.is_like(run.course.gait(run.start))
  claim every at in 0..run.count { @has_band(run, at) and @has_row(run, at) }

  simd512.enable()
  var gait = predictor.gait
  for at, guide_step in guide_steps {
    // So each step gets the band that the course gives it.
    invariant gait.is_like(run.course.gait(run.start + at))
    invariant every done in 0..at { @has_row(run, done) }

    proof like_gaits_agree(gait, run.course.gait(run.start + at), guide_step)
    (from, to) = (points[at], points[at + 1])
    var step = odd_step
    if is_repeat(from, to) {
      @bands[at] = repeat
    } else {
      floats = float_step(from, to)
      if not is_leap(from, to) { step = short_step(from, to) }
      @float_steps[at] = floats
      @bands[at] = u8(gait.band(guide_step))
      gait.advance(floats, guide_step)
    }

    for k in 0..lane_count { @steps[at * lane_count + k] = step[k] }
  }
}

simd fn Block.predict(
  edit self,
  edit predictor: Predictor,
  edit habits: Habits,
  guide_steps: [Lanes],
  run: ProofOnly<Run>,
) {
  require guide_steps.size <= block_size
  proved require are_guide_steps(guide_steps, run), is_pen(predictor, habits, run.course, run.start)
  proved require every at in 0..run.count { @has_band(run, at) }
  claim is_pen(predictor, habits, run.course, run.start + run.count)
  claim @steps == old @steps and every at in 0..run.count { @has_prediction(run, at) }

  simd512.enable()
  var at = 0
  while at < guide_steps.size {
    // The predictor and its habits keep pace with the course.
    invariant 0 <= at <= run.count and is_pen(predictor, habits, run.course, run.start + at)
    invariant every done in 0..at { @has_prediction(run, done) }

    index = @bands[at]
    if index == repeat {
      at += 1
      continue
    }

    // This copy stays in registers for as long as the pen keeps its speed.
    var band = habits.bands[index]
    while at < guide_steps.size and @bands[at] == index {
      invariant identical(predictor, run.course.pen(run.start + at).predictor)
      invariant predictor.gait.is_like(run.course.gait(run.start + at))
      invariant identical(
        habits.bands.with_item_at(index, band),
        run.course.pen(run.start + at).bands,
      )

      // The course's next pen comes from the same two calls.
      proof { unfold run.course.pen(run.start + at + 1) }
      prediction = predictor.predict(band, guide_steps[at])
      prove identical(prediction, run.course.prediction(run.start + at))
      predictor.advance(edit band, prediction, @float_steps[at])
      for k in 0..lane_count { @predicted[at * lane_count + k] = prediction.step[k] }
      for k in 0..lane_count {
        @expected_errors[at * lane_count + k] = prediction.expected_error[k]
      }

      at += 1
    }

    habits.bands[index] = band
  }
}

// It takes two steps at a time, so it may do one that's left over from an earlier block.
simd fn Block.split_errors(edit self, count: Size, run: ProofOnly<Run>) {
  require count <= block_size
  proved require count == run.count
  proved require every at in 0..count { @has_row(run, at) and @has_prediction(run, at) }
  claim every at in 0..count { @has_step(run, at) }

  simd512.enable()
  for pair in 0..(count + 1) / 2 {
    invariant every at in 0..min(2 * pair, count) { @has_step(run, at) }

    start = 2 * lane_count * pair
    var errors = [i32(0); 2 * lane_count], expected = [F32(0); 2 * lane_count]
    for k in 0..2 * lane_count {
      errors[k] = @steps[start + k] -% rounded_short(@predicted[start + k])
    }

    for k in 0..2 * lane_count { expected[k] = @expected_errors[start + k] }

    // An error that's small in 32 bits is the true one, and an odd step never has only those.
    @errors.set_pair(pair, errors, expected)
  }
}
