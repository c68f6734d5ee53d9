// Predicts the pen's next step, and how wrong that prediction is likely to be.
//
// The pen is expected to keep its velocity, plus a weighted sum of its latest accelerations and of
// a term that carries it around its curve. The weights are learned from the errors so far
// (normalized least mean squares), so they come to suit the tablet's noise and the artist's hand.
// Each band of pen speed has its own weights and its own usual size of error.
//
// The decoder repeats this arithmetic, so every constant here, and the order of every operation, is
// part of the format. It only uses float operations that IEEE 754 defines exactly.

import ./errors { is_expected, max_expected, min_expected }
import ./point { max_short }
import ./sample {
  Lanes, Step, channel_count, lane_count, lanes_of, time_channel, x_channel, y_channel, zeros,
}

// The inputs to the weighted sum are the curve's term, and then the accelerations, newest first.
const input_count = 9

// A stroke's first steps have little to go on, so each has a band to itself.
const opening_bands = 3
const speed_bands = 10
pub const band_count = opening_bands + speed_bands

// Whether each channel tends to keep moving. Tilt tends to stay where it is.
const momentum: Lanes = [1.0, 1.0, 1.0, 0.0, 0.0, 1.0, 0.0, 0.0]

// How far one step moves each kind of estimate.
const weight_rate: F32 = 0.09375
const usual_error_rate: F32 = 0.0625
const surprise_rate: F32 = 0.25

// An error counts for at most this many times its expected size, so one jolt is soon forgotten.
const outlier_ratio: F32 = 8.0

// An error counts for at least this much, since the usual error is a divisor.
const min_error: F32 = 0.0078125

pub type BandIndex = Int where 0 <= it < band_count

// What has been learned about the pen at one speed.
pub type Band { weights: [Lanes; input_count], usual_error: Lanes, uses: u32 where it <= 255 = 0 }
  claim every size in @usual_error { 0.001 <= size <= 1e20 }

// What's kept from one stroke to the next.
pub type Habits { pub bands: [Band; band_count] }

pub fn Habits.new() -> Habits {
  var weights = [zeros; input_count]
  for input in 0..3 { weights[input] = [0.25, 0.25, 0.25, 0.0, 0.0, 0.0, 0.0, 0.0] }
  band = Band { weights, usual_error: [4.0, 4.0, 8.0, 0.5, 0.5, 1.0, 1.0, 1.0] }
  Habits { bands: [band; band_count] }
}

// How quickly a band learns, after each number of uses.
type Pace { weights: F32, usual_error: F32 where 0.05 <= it <= 0.6, next: u32 where it <= 255 }
const paces = pace_table()

fn pace_table() -> [Pace; 256] {
  var rows = [Pace { weights: 0.0, usual_error: 0.5, next: 0 }; 256]
  for uses in 0..256 {
    boost = 1.0 / F32(uses + 2)
    rows[uses] = Pace {
      weights: weight_rate + boost,
      usual_error: usual_error_rate + boost,
      next: u32(min(uses + 1, 255)),
    }
  }

  rows
}

// All that a step's band depends on.
type OpeningSteps = Int where 0 <= it <= opening_bands
pub type Gait { velocity: Lanes, opening_steps: OpeningSteps = 0 }

// Whether two gaits choose the same bands.
pub spec fn Gait.is_like(self, other: Gait) -> Bool {
  @opening_steps == other.opening_steps
    and identical(@velocity[x_channel], other.velocity[x_channel])
    and identical(@velocity[y_channel], other.velocity[y_channel])
}

// Whether this is like the gait that follows another, after a step.
pub spec fn Gait.follows(self, before: Gait, step: Lanes, guide_step: Lanes) -> Bool {
  @opening_steps == min(before.opening_steps + 1, opening_bands) and every k in 0..2 {
    identical(@velocity[k], momentum[k] * (step[k] - guide_step[k]))
  }
}

pub proof fn like_gaits_agree(a: Gait, b: Gait, guide_step: Lanes) {
  require a.is_like(b)
  claim a.band(guide_step) == b.band(guide_step)
}

pub inline fn Gait.band(self, guide_step: Lanes) -> BandIndex {
  if @opening_steps == opening_bands { return speed_band(@coasting(guide_step)) }
  @opening_steps
}

pub inline fn Gait.advance(edit self, step: Lanes, guide_step: Lanes) {
  claim @follows(old self, step, guide_step)

  var velocity = zeros
  for k in 0..lane_count { velocity[k] = momentum[k] * (step[k] - guide_step[k]) }
  @velocity = velocity
  if @opening_steps < opening_bands { @opening_steps += 1 }
}

inline fn Gait.coasting(self, guide_step: Lanes) -> Lanes {
  var step = @velocity
  for k in 0..lane_count { step[k] += guide_step[k] }
  step
}

const lag_count = input_count - 1
type Lag = Int where 0 <= it < lag_count
type Acceleration { size: Lanes = zeros, square: Lanes = zeros }

// Follows one stroke. Its velocity and accelerations are relative to the stroke's guide.
pub type Predictor {
  pub readonly gait: Gait,
  curve_term: Lanes = zeros,
  surprise: Lanes = [1.0; lane_count],  // How this stroke's latest errors compare with the usual.

  // This ring is written out twice, so that it can be read from `newest` on without wrapping.
  accelerations: [Acceleration; 2 * lag_count] = [Acceleration {}; 2 * lag_count],
  newest: Lag = 0,
  was_late: Bool = false,
}
  claim every ratio in @surprise { 0.0 <= ratio <= 9.0 }

// Its claim can't be a `proved require` of `advance`. In a program that never packs or unpacks,
// only claims call that, and a release then refuses to rely on it.
pub type Prediction {
  pub step: Lanes = zeros,
  pub guide_step: Lanes = zeros,
  pub readonly expected_error: Lanes = [min_expected; lane_count],
}
  claim every size in @expected_error { is_expected(size) }

pub fn Prediction.new() -> Prediction { Prediction {} }

// A prediction beyond an Int's range is just a poor one, so the nearest Int will do.
pub inline fn rounded(step: F32) -> Int { step.round_half_even().to_int_clamped() }

// The same in 32 bits. What's cut off here is too far from any short step to have a small error.
pub inline fn rounded_short(step: F32) -> i32 {
  claim result == rounded(step).clamp(-2 * max_short, 2 * max_short)

  i32(step.round_half_even().to_int_clamped(-2 * max_short, 2 * max_short))
}

// The interval is the time that's expected between the first two samples.
pub fn Predictor.new(interval: Int) -> Predictor {
  var velocity = zeros
  velocity[time_channel] = F32(interval)
  Predictor { gait: Gait { velocity } }
}

inline fn Predictor.input(self, input: Int) -> Lanes {
  if input == 0 { @curve_term } else { @accelerations[@newest + input - 1].size }
}

pub inline fn Predictor.predict(self, band: Band, guide_step: Lanes) -> Prediction {
  claim identical(result.guide_step, guide_step)

  coasting = @gait.coasting(guide_step)

  // The newest inputs are added last, so that the rest needn't wait for the step before.
  var step = zeros, expected_error = zeros
  for input in reverse 0..input_count {
    value = @input(input)
    for k in 0..lane_count {
      term = band.weights[input][k] * value[k]
      step[k] = if input == lag_count { term } else { step[k] + term }
    }
  }

  for k in 0..lane_count { step[k] += coasting[k] }
  for k in 0..lane_count {
    expected_error[k] = expected_size(band.usual_error[k], @surprise[k])
  }

  Prediction { step, guide_step, expected_error }
}

inline fn expected_size(usual: F32, surprise: F32) -> F32 {
  claim if 0.001 <= usual <= 1e20 and 0.0 <= surprise <= 9.0 { is_expected(result) }

  lesser(usual * (0.25 + 0.75 * surprise) + min_expected, max_expected)
}

// Learns from the step that the pen really took, and moves on to the next.
pub inline fn Predictor.advance(edit self, edit band: Band, prediction: Prediction, step: Lanes) {
  claim @gait.follows(old @gait, step, prediction.guide_step)

  var error = zeros, limit = zeros
  for k in 0..lane_count { error[k] = step[k] - prediction.step[k] }
  for k in 0..lane_count { limit[k] = outlier_ratio * prediction.expected_error[k] }

  pace = paces[band.uses]
  band.uses = pace.next
  @correct_weights(edit band, error, pace.weights)

  var surprise = @surprise, usual = band.usual_error
  for k in 0..lane_count {
    size = counted_size(error[k], limit[k])
    surprise[k] = next_surprise(surprise[k], size, usual[k])
    usual[k] = next_usual(usual[k], size, pace.usual_error)
  }

  (@surprise, band.usual_error) = (surprise, usual)

  var typical = step, overdue = u32(0)
  for k in 0..lane_count {
    overdue |= if error[k] > prediction.step[k] + limit[k] { u32(1) << k } else { 0 }
  }

  // One late sample is a pause, and says nothing about the next. Two in a row are a new rate.
  if overdue & (1 << time_channel) != 0 {
    if not @was_late { typical[time_channel] = prediction.step[time_channel] }
    @was_late = true
  } else {
    @was_late = false
  }

  @remember(typical, prediction.guide_step)
}

// Even an error that's infinite, or isn't a number, counts as a finite one.
inline fn counted_size(error: F32, limit: F32) -> F32 {
  claim if 0.0 <= limit <= 1e19 { 0.005 <= result <= 2e19 }

  lesser(error.abs(), limit + 1.0) + min_error
}

inline fn next_surprise(surprise: F32, size: F32, usual: F32) -> F32 {
  claim if 0.0 <= surprise <= 9.0 and 0.005 <= size <= 2e19 and 0.001 <= usual <= 1e20 {
    0.0 <= result <= 9.0
  }

  surprise + surprise_rate * (lesser(size / usual, outlier_ratio) - surprise)
}

inline fn next_usual(usual: F32, size: F32, rate: F32) -> F32 {
  claim if 0.001 <= usual <= 1e20 and 0.005 <= size <= 2e19 and 0.05 <= rate <= 0.6 {
    0.001 <= result <= 1e20
  }

  usual + rate * (size - usual)
}

inline fn Predictor.correct_weights(self, edit band: Band, error: Lanes, rate: F32) {
  var energy = [F32(1); lane_count], correction = zeros
  for lag in reverse 0..lag_count {
    square = @accelerations[@newest + lag].square
    for k in 0..lane_count { energy[k] += square[k] }
  }

  // With the error in the divisor, no jolt can move a weight by more than half the rate.
  for k in 0..lane_count {
    energy[k] += @curve_term[k] * @curve_term[k]
    correction[k] = rate * error[k] / (energy[k] + error[k] * error[k])
  }

  for input in reverse 0..input_count {
    value = @input(input)
    for k in 0..lane_count { band.weights[input][k] += correction[k] * value[k] }
  }
}

inline fn Predictor.remember(edit self, step: Lanes, guide_step: Lanes) {
  claim @gait.follows(old @gait, step, guide_step)

  // The pen was already moving as it landed, so its first acceleration isn't a real one.
  if @gait.opening_steps == 1 { @set_newest(Acceleration {}) }

  (second, third) = (@input(1), @input(2))
  var size = zeros, square = zeros, recent = zeros
  for k in 0..lane_count {
    size[k] = step[k] - guide_step[k] - @gait.velocity[k]
    square[k] = size[k] * size[k]
    recent[k] = size[k] + second[k] + third[k]
  }

  @newest = (@newest - 1) & (lag_count - 1)
  @set_newest(Acceleration { size, square })
  @gait.advance(step, guide_step)
  @curve_term = curve_term(@gait.velocity, recent)
}

inline fn Predictor.set_newest(edit self, acceleration: Acceleration) {
  @accelerations[@newest] = acceleration
  @accelerations[@newest + lag_count] = acceleration
}

// On a curve, the acceleration turns as fast as the pen does. This is the change that makes, given
// the velocity and the sum of three accelerations. The other axis of x's or y's lane k is k ^ 1.
inline fn curve_term(v: Lanes, a: Lanes) -> Lanes {
  var other_v = zeros, other_a = zeros, squares = zeros, damping = zeros, term = zeros
  for k in 0..lane_count { other_v[k] = v[k ^ 1] }
  for k in 0..lane_count { other_a[k] = a[k ^ 1] }
  for k in 0..lane_count { squares[k] = a[k] * a[k] }
  for k in 0..lane_count {
    damping[k] = v[k] * v[k] + other_v[k] * other_v[k] + squares[k & ~1] + squares[k | 1] + 16.0
  }

  for k in 0..lane_count {
    // This is the curvature times the speed, damped where the pen is too slow to have a direction.
    turn = (other_v[k] * a[k] - v[k] * other_a[k]) / damping[k]
    term[k] = if k <= y_channel { turn * other_a[k] } else { 0.0 }
  }

  term
}

// There's a band for each doubling of the speed.
inline fn speed_band(step: Lanes) -> BandIndex {
  claim never panics

  var sizes = zeros
  for k in 0..lane_count { sizes[k] = step[k].abs() }
  speed = lesser(sizes[x_channel] + sizes[y_channel] + 1.0, F32(1 << (speed_bands - 1)))
  prove 1.0 <= speed <= 512.0
  opening_bands + Int(speed.bits() >> 23) - 127
}

// Unlike `min`, this makes no promise about NaNs, so it's one instruction.
inline fn lesser(a: F32, b: F32) -> F32 {
  if a < b { a } else { b }
}
