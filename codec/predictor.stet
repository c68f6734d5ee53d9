// Predicts the pen's next step, and how wrong that prediction is likely to be.
//
// The pen is expected to keep its velocity, plus a weighted sum of its latest accelerations and of
// a term that carries it around its curve. The weights are learned from the errors so far
// (normalized least mean squares), so they come to suit the tablet's noise and the artist's hand.
// Each band of pen speed has its own weights and its own usual size of error.
//
// The decoder repeats this arithmetic, so every constant here, and the order of every operation, is
// part of the format. It only uses float operations that IEEE 754 defines exactly.

import ./errors { max_expected, min_expected }
import ./sample {
  Lanes, Step, channel_count, lane_count, lanes_of, time_channel, x_channel, y_channel, zeros,
}

// The inputs to the weighted sum are the curve's term, and then the accelerations, newest first.
const input_count = 9

// A stroke's first steps have little to go on, so each has a band to itself.
const opening_bands = 3
const speed_bands = 10
const band_count = opening_bands + speed_bands

// Whether each channel tends to keep moving. Tilt tends to stay where it is.
const momentum: Lanes = [1.0, 1.0, 1.0, 0.0, 0.0, 1.0, 0.0, 0.0]

// How far one step moves each kind of estimate.
const weight_rate: F32 = 0.09375
const usual_error_rate: F32 = 0.0625
const surprise_rate: F32 = 0.25

// An error counts for at most this many times its expected size, so one jolt is soon forgotten.
const outlier_ratio: F32 = 8.0

// An error counts for at least this much, since the usual error is a divisor.
const min_error: F32 = 0.0078125

type BandIndex = Int where 0 <= it < band_count

// What has been learned about the pen at one speed.
type Band { weights: [Lanes; input_count], usual_error: Lanes, uses: u8 = 0 }

// What's kept from one stroke to the next.
pub type Habits { bands: [Band; band_count] }

pub fn Habits.new() -> Habits {
  var weights = [zeros; input_count]
  for input in 0..3 { weights[input] = [0.25, 0.25, 0.25, 0.0, 0.0, 0.0, 0.0, 0.0] }
  band = Band { weights, usual_error: [4.0, 4.0, 8.0, 0.5, 0.5, 1.0, 1.0, 1.0] }
  Habits { bands: [band; band_count] }
}

// Follows one stroke. Its velocity and accelerations are relative to the stroke's guide.
pub type Predictor {
  steps_seen: Size = 0,
  velocity: Lanes,
  inputs: [Lanes; input_count] = [zeros; input_count],
  surprise: Lanes = [1.0; lane_count],  // How this stroke's latest errors compare with the usual.
  was_late: Bool = false,
}

pub type Prediction {
  step: Lanes,
  guide_step: Lanes,
  pub readonly expected_error: Lanes,
  band: BandIndex,
}

// A prediction beyond an Int's range is just a poor one, so the nearest Int will do.
pub inline fn Prediction.rounded(self, channel: Int) -> Int {
  @step[channel].round_half_even().to_int_clamped()
}

// The interval is the time that's expected between the first two samples.
pub fn Predictor.new(interval: Int) -> Predictor {
  var velocity = zeros
  velocity[time_channel] = F32(interval)
  Predictor { velocity }
}

pub inline fn Predictor.predict(self, habits: Habits, guide_step: Lanes) -> Prediction {
  var coasting = zeros
  for k in 0..lane_count { coasting[k] = @velocity[k] + guide_step[k] }
  index = if @steps_seen < opening_bands { @steps_seen } else { speed_band(coasting) }
  band = habits.bands[index]

  // The newest inputs are added last, so that the rest needn't wait for the step before.
  var step = zeros, expected_error = zeros
  for input in reverse 0..input_count {
    for k in 0..lane_count { step[k] += band.weights[input][k] * @inputs[input][k] }
  }

  for k in 0..lane_count { step[k] += coasting[k] }
  for k in 0..lane_count {
    size = band.usual_error[k] * (0.25 + 0.75 * @surprise[k])
    expected_error[k] = lesser(size + min_expected, max_expected)
  }

  Prediction { step, guide_step, expected_error, band: index }
}

// Learns from the step that the pen really took, and moves on to the next.
pub inline fn Predictor.advance(
  edit self,
  edit habits: Habits,
  prediction: Prediction,
  step: Lanes,
) {
  var error = zeros
  for k in 0..lane_count { error[k] = step[k] - prediction.step[k] }

  // A new band learns quickly.
  edit band = habits.bands[prediction.band]
  boost = 1.0 / F32(Int(band.uses) + 2)
  band.uses += u8(Int(band.uses < 255))
  band.correct_weights(@inputs, error, weight_rate + boost)

  for k in 0..lane_count {
    size = lesser(error[k].abs(), outlier_ratio * prediction.expected_error[k] + 1.0) + min_error
    ratio = lesser(size / band.usual_error[k], outlier_ratio)
    @surprise[k] += surprise_rate * (ratio - @surprise[k])
    band.usual_error[k] += (usual_error_rate + boost) * (size - band.usual_error[k])
  }

  var departure = zeros
  for k in 0..lane_count { departure[k] = step[k] - prediction.guide_step[k] }

  // One late sample is a pause, and says nothing about the next. Two in a row are a new rate.
  due = prediction.step[time_channel]
  is_late = error[time_channel] > due + outlier_ratio * prediction.expected_error[time_channel]
  if is_late and not @was_late { departure[time_channel] = due }
  @was_late = is_late
  @remember(departure)
}

inline fn Band.correct_weights(edit self, inputs: [Lanes; input_count], error: Lanes, rate: F32) {
  var energy = [F32(1); lane_count], correction = zeros
  for input in reverse 0..input_count {
    for k in 0..lane_count { energy[k] += inputs[input][k] * inputs[input][k] }
  }

  // With the error in the divisor, no jolt can move a weight by more than half the rate.
  for k in 0..lane_count {
    correction[k] = rate * error[k] / (energy[k] + error[k] * error[k])
  }

  for input in 0..input_count {
    for k in 0..lane_count { @weights[input][k] += correction[k] * inputs[input][k] }
  }
}

inline fn Predictor.remember(edit self, step: Lanes) {
  // The pen was already moving as it landed, so its first acceleration isn't a real one.
  if @steps_seen == 1 { @inputs[1] = zeros }

  for input in reverse 2..input_count { @inputs[input] = @inputs[input - 1] }
  for k in 0..lane_count { @inputs[1][k] = step[k] - @velocity[k] }
  for k in 0..lane_count { @velocity[k] = momentum[k] * step[k] }
  @inputs[0] = @curve_term()
  @steps_seen += 1
}

// On a curve, the acceleration turns as fast as the pen does. This is the change that makes.
inline fn Predictor.curve_term(self) -> Lanes {
  vx = @velocity[x_channel]
  vy = @velocity[y_channel]
  ax = @inputs[1][x_channel] + @inputs[2][x_channel] + @inputs[3][x_channel]
  ay = @inputs[1][y_channel] + @inputs[2][y_channel] + @inputs[3][y_channel]

  // This is the curvature times the speed, damped where the pen is too slow to have a direction.
  turn = (vx * ay - vy * ax) / (vx * vx + vy * vy + ax * ax + ay * ay + 16.0)
  [-turn * ay, turn * ax, 0.0, 0.0, 0.0, 0.0, 0.0, 0.0]
}

// There's a band for each doubling of the speed.
inline fn speed_band(step: Lanes) -> BandIndex {
  speed = step[x_channel].abs() + step[y_channel].abs() + 1.0
  exponent = Int(speed.bits() >> 23) - 127
  opening_bands + min(exponent, speed_bands - 1)
}

// Unlike `min`, this makes no promise about NaNs, so it's one instruction.
inline fn lesser(a: F32, b: F32) -> F32 {
  if a < b { a } else { b }
}
