// An earlier stroke's motion, stretched to a new stroke's number of samples. The predictor then
// follows only the difference between the two. Position and pressure are guided. Tilt and time
// aren't, since their steps are mostly rounding, which doesn't repeat from line to line.
//
// As in the predictor, the arithmetic here is part of the format.

import ./sample { Lanes, Sample, is_repeat, lane_count, lanes_of, zeros }

// A shorter stroke has no shape to speak of.
pub const min_guided_size = 4

// Whether a stroke of one size can guide a stroke of another.
pub fn can_guide(source_size: Size, size: Size) -> Bool {
  min(source_size, size) >= min_guided_size and size <= 2 * source_size and source_size <= 2 * size
}

pub type Guide {
  steps: List<Lanes> = [],
  stride: F32 = 0.0,  // How far to move through `steps` for each step of the new stroke.
  gain: Lanes = zeros,
}

// A guide that never moves, for a stroke that's predicted alone.
pub fn Guide.still() -> Guide { Guide {} }

// Smoothing takes out the source's sensor noise, which only an exact copy would share.
pub fn Guide.new(source: [Sample], size: Size, is_smoothed: Bool) -> Guide {
  require can_guide(source.size, size)

  steps = motion_of(source)

  // A slower stroke covers the same ground in more steps, so each of them is shorter.
  gain = F32(source.size - 1) / F32(size - 1)
  Guide {
    steps: if is_smoothed { smoothed(steps) } else { steps },
    stride: F32(source.size - 2) / F32(size - 2),
    gain: [gain, gain, gain, 0.0, 0.0, 0.0, 0.0, 0.0],
  }
}

// The step that's suggested from the new stroke's sample at this index to the next.
pub inline fn Guide.step(self, index: Size) -> Lanes {
  if @steps.is_empty() { return zeros }
  position = F32(index) * @stride

  // The last step is the far end of the last pair.
  at = position.to_int_clamped(0, @steps.size - 2)
  fraction = position - F32(at)

  var step = zeros
  for k in 0..lane_count {
    step[k] = @gain[k] * (@steps[at][k] + fraction * (@steps[at + 1][k] - @steps[at][k]))
  }

  step
}

// A repeated sample would be a hole in the motion, so the step before it stands in for it.
fn motion_of(source: [Sample]) -> List<Lanes> {
  var latest = zeros
  List.filled_by(source.size - 1, at => {
    step = source[at].step_to(source[at + 1])
    if not is_repeat(step) { latest = lanes_of(step) }
    latest
  })
}

// A five-point Savitzky-Golay filter, which unlike an average doesn't flatten a flick's peak.
fn smoothed(steps: [Lanes]) -> List<Lanes> {
  var smooth = copy steps
  for at in 2..steps.size - 2 {
    for k in 0..lane_count {
      outer = steps[at - 2][k] + steps[at + 2][k]
      inner = steps[at - 1][k] + steps[at + 1][k]
      smooth[at][k] = (17.0 * steps[at][k] + 12.0 * inner - 3.0 * outer) / 35.0
    }
  }

  smooth
}
