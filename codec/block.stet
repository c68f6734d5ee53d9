// Works out what to code for a run of a stroke's steps. It goes over them in three short loops,
// which is faster than one long one, since only the second has to wait for the step before.

import cpu/simd512
import ./errors { SmallErrors, block_size, min_expected }
import ./guide { Guide }
import ./point { Point, Row, float_step, is_leap, is_repeat, short_step }
import ./predictor { BandIndex, Habits, Predictor, band_count, rounded_short }
import ./sample { Lanes, lane_count, zeros }

const lanes_in_block = block_size * lane_count

// This is in place of a band, for a step that the predictor doesn't see.
const repeat = band_count
type BandOrRepeat = u8 where it <= repeat

// This is in place of a repeat or a leap. Its error in the spare lane is never small.
const odd_step: Row = [0, 0, 0, 0, 0, 0, 0, i32.max_value()]

pub type Block {
  float_steps: [Lanes; block_size] = [zeros; block_size],
  steps: [i32; lanes_in_block] = [0; lanes_in_block],
  pub readonly predicted: [F32; lanes_in_block] = [0.0; lanes_in_block],
  pub readonly expected_errors: [F32; lanes_in_block] = [min_expected; lanes_in_block],
  pub readonly errors: SmallErrors = SmallErrors.new(),
  bands: [BandOrRepeat; block_size] = [0; block_size],
}

pub fn Block.new() -> Box<Block> { Box.of(Block {}) }

// Fills the block with the steps between these points, the first of which is `start` in its stroke.
pub fn Block.fill(
  edit self,
  edit predictor: Predictor,
  edit habits: Habits,
  points: [Point],
  guide: Guide,
  start: Size,
) {
  require 1 <= points.size <= block_size + 1

  guide_steps = guide.steps_from(start, points.size - 1)
  @measure(predictor, points, guide_steps)
  @predict(edit predictor, edit habits, guide_steps)
  @split_errors(guide_steps.size)
}

simd fn Block.measure(edit self, predictor: Predictor, points: [Point], guide_steps: [Lanes]) {
  require guide_steps.size <= block_size, points.size == guide_steps.size + 1

  simd512.enable()
  var gait = predictor.gait
  for at, guide_step in guide_steps {
    (from, to) = (points[at], points[at + 1])
    var step = odd_step
    if is_repeat(from, to) {
      @bands[at] = repeat
    } else {
      floats = float_step(from, to)
      if not is_leap(from, to) { step = short_step(from, to) }
      @float_steps[at] = floats
      @bands[at] = u8(gait.band(guide_step))
      gait.advance(floats, guide_step)
    }

    for k in 0..lane_count { @steps[at * lane_count + k] = step[k] }
  }
}

simd fn Block.predict(
  edit self,
  edit predictor: Predictor,
  edit habits: Habits,
  guide_steps: [Lanes],
) {
  require guide_steps.size <= block_size

  simd512.enable()
  var at = 0
  while at < guide_steps.size {
    index = @bands[at]
    if index == repeat {
      at += 1
      continue
    }

    // This copy stays in registers for as long as the pen keeps its speed.
    var band = habits.bands[index]
    while at < guide_steps.size and @bands[at] == index {
      prediction = predictor.predict(band, guide_steps[at])
      predictor.advance(edit band, prediction, @float_steps[at])
      for k in 0..lane_count { @predicted[at * lane_count + k] = prediction.step[k] }
      for k in 0..lane_count {
        @expected_errors[at * lane_count + k] = prediction.expected_error[k]
      }

      at += 1
    }

    habits.bands[index] = band
  }
}

// It takes two steps at a time, so it may do one that's left over from an earlier block.
simd fn Block.split_errors(edit self, count: Size) {
  require count <= block_size

  simd512.enable()
  for pair in 0..(count + 1) / 2 {
    start = 2 * lane_count * pair
    var errors = [i32(0); 2 * lane_count], expected = [F32(0); 2 * lane_count]
    for k in 0..2 * lane_count {
      errors[k] = @steps[start + k] -% rounded_short(@predicted[start + k])
    }

    for k in 0..2 * lane_count { expected[k] = @expected_errors[start + k] }
    @errors.set_pair(pair, errors, expected)
  }
}
