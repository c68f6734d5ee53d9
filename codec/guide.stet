// An earlier stroke's motion, resampled to a new stroke's number of samples. The predictor then
// follows only the difference between the two. Position and pressure are guided. Tilt and time
// aren't, since their steps are mostly rounding, which doesn't repeat from line to line.
//
// As in the predictor, the arithmetic here is part of the format.

import cpu/simd512
import ./point { Point, float_step, is_repeat }
import ./sample { Lanes, block_size, lane_count, zeros }

// A shorter stroke has no shape to speak of.
pub const min_guided_size = 4

// Whether a stroke of one size can guide a stroke of another.
pub fn can_guide(source_size: Size, size: Size) -> Bool {
  min(source_size, size) >= min_guided_size and size <= 2 * source_size and source_size <= 2 * size
}

// It has a step for each of the new stroke's, or none.
pub type Guide { steps: List<Lanes> = [] }

// A guide that never moves, for a stroke that's predicted alone.
pub fn Guide.still() -> Guide { Guide {} }

// Smoothing takes out the source's sensor noise, which only an exact copy would share.
pub simd fn Guide.new(source: [Point], size: Size, is_smoothed: Bool) -> Guide {
  require can_guide(source.size, size)
  claim result.covers(size - 1)

  simd512.enable()
  var motion = motion_of(source)
  if is_smoothed { smooth(edit motion) }
  Guide { steps: resampled(motion, size - 1) }
}

// Whether it has this many steps.
pub fn Guide.covers(self, count: Int) -> Bool { @steps.is_empty() or count <= @steps.size }

// The step that's suggested from the new stroke's sample at this index to the next.
pub inline fn Guide.step(self, index: Int) -> Lanes {
  require index >= 0, @steps.is_empty() or index < @steps.size

  if @steps.is_empty() { zeros } else { @steps[index] }
}

const stillness = [zeros; block_size]

pub fn Guide.steps_from(self, start: Size, count: Size) -> [Lanes] {
  require count <= block_size, @covers(start + count)
  claim result.size == count and every at in 0..count { identical(result[at], @step(start + at)) }

  if @steps.is_empty() { stillness[..count] } else { @steps[start..start + count] }
}

inline fn resampled(motion: [Lanes], count: Size) -> List<Lanes> {
  require motion.size >= 2

  // A slower stroke covers the same ground in more steps, so each of them is shorter.
  gain = F32(motion.size) / F32(count)
  gains: Lanes = [gain, gain, gain, 0.0, 0.0, 0.0, 0.0, 0.0]
  stride = F32(motion.size - 1) / F32(count - 1)

  // The last step is the far end of the last pair.
  last_pair = motion.size - 2
  var steps = List.filled(count, zeros)
  for index, edit step in steps {
    position = F32(index) * stride
    at = position.to_int_clamped(0, last_pair)
    (from, to, fraction) = (motion[at], motion[at + 1], position - F32(at))
    for k in 0..lane_count {
      step[k] = gains[k] * (from[k] + fraction * (to[k] - from[k]))
    }
  }

  steps
}

// A repeated sample would be a hole in the motion, so the step before it stands in for it.
inline fn motion_of(source: [Point]) -> List<Lanes> {
  var latest = zeros
  List.filled_by(source.size - 1, at => {
    (from, to) = (source[at], source[at + 1])
    if not is_repeat(from, to) { latest = float_step(from, to) }
    latest
  })
}

// A five-point Savitzky-Golay filter, which unlike an average doesn't flatten a flick's peak.
inline fn smooth(edit steps: [Lanes]) {
  var earlier = steps[0], before = steps[1]
  for at in 2..steps.size - 2 {
    (middle, after, later) = (steps[at], steps[at + 1], steps[at + 2])
    var smoothed = zeros
    for k in 0..lane_count {
      outer = earlier[k] + later[k]
      inner = before[k] + after[k]
      smoothed[k] = (17.0 * middle[k] + 12.0 * inner - 3.0 * outer) / 35.0
    }

    (earlier, before, steps[at]) = (before, middle, smoothed)
  }
}
