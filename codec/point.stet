// A sample as one vector, which is how the codec's loops handle it.

import ./sample {
  Channel, Lanes, Sample, Step, channel_count, lane_count, lanes_of, time_channel, zeros,
}

pub type Row = [i32; lane_count]

// It has the five 32-bit fields, the time's low and high halves, and a zero. The low half's top bit
// is flipped, so that it's ordered like the other lanes.
pub type Point = Row

pub spec fn is_point(row: Row) -> Bool { row[7] == 0 }

const top_bit = 1 << 31

pub inline fn point_of(sample: Sample) -> Point {
  claim sample_of(result) == sample and is_point(result)

  [
    sample.x,
    sample.y,
    sample.pressure,
    sample.tilt_x,
    sample.tilt_y,
    i32.wrap(sample.time ^ top_bit),
    i32(sample.time >> 32),
    0,
  ]
}

pub inline fn sample_of(point: Point) -> Sample {
  time = (Int(point[6]) << 32) + (Int(point[5]) + top_bit)
  Sample { x: point[0], y: point[1], pressure: point[2], tilt_x: point[3], tilt_y: point[4], time }
}

pub inline fn value_in(point: Point, channel: Channel) -> Int {
  claim result == sample_of(point).value(channel)

  if channel == time_channel { sample_of(point).time } else { point[channel] }
}

// No two points stand for the same sample.
pub proof fn point_is_unique(point: Point) {
  require is_point(point)
  claim point_of(sample_of(point)) == point
}

pub spec fn are_points_of(points: [Point], samples: [Sample]) -> Bool {
  points.size == samples.size
    and every at, point in points { is_point(point) and sample_of(point) == samples[at] }
}

pub fn points_of(samples: [Sample]) -> List<Point> {
  claim are_points_of(result, samples)

  samples.map(sample => point_of(sample))
}

pub fn samples_of(points: [Point]) -> List<Sample> {
  claim result.size == points.size and every at, point in points { result[at] == sample_of(point) }

  points.map(point => sample_of(point))
}

pub inline fn step_between(from: Point, to: Point) -> Step {
  claim sample_of(from).after(result) == sample_of(to)

  sample_of(from).step_to(sample_of(to))
}

// The step between two points, unless it's a leap.
pub inline fn short_step(from: Point, to: Point) -> Row {
  claim every k in 0..lane_count { result[k] == to[k] -% from[k] }

  var step: Row = [0; lane_count]
  for k in 0..lane_count { step[k] = to[k] -% from[k] }
  step
}

// No channel of a short step is larger than this.
pub const max_short = 1 << 28

const short_limits: [u32; lane_count] = [
  max_short,
  max_short,
  max_short,
  max_short,
  max_short,
  max_short,
  0,
  0,
]

// Whether a step has to be worked out in 64 bits.
pub inline fn is_leap(from: Point, to: Point) -> Bool {
  // Any other step is the same in 32 bits.
  claim result or every k in 0..channel_count {
    short_step(from, to)[k] == step_between(from, to)[k]
      and -max_short <= short_step(from, to)[k] <= max_short
  }

  claim result or from[6] == to[6] and from[7] == to[7]

  step = short_step(from, to)
  var leaps = u32(0)
  for k in 0..lane_count {
    has_wrapped = (to[k] ^ from[k]) & (to[k] ^ step[k]) < 0
    is_long = u32.wrap(step[k]) +% short_limits[k] > 2 *% short_limits[k]
    leaps |= if has_wrapped | is_long { u32(1) << k } else { 0 }
  }

  prove every k in 0..lane_count {
    if leaps == 0 {
      step[k] == to[k] - from[k] and -Int(short_limits[k]) <= step[k] <= short_limits[k]
    }
  }

  leaps != 0
}

// Whether two points differ in nothing but their time.
pub inline fn is_repeat(from: Point, to: Point) -> Bool {
  claim result == every k in 0..time_channel { from[k] == to[k] }

  var changes = u32(0)
  for k in 0..lane_count {
    changes |= if from[k] != to[k] { u32(1) << k } else { 0 }
  }

  changes & 0b11111 == 0
}

pub inline fn float_step(from: Point, to: Point) -> Lanes {
  claim identical(result, lanes_of(step_between(from, to)))

  if is_leap(from, to) { return lanes_of(step_between(from, to)) }

  proof same_floats(short_step(from, to), step_between(from, to))
  floats_of(short_step(from, to))
}

pub proof fn same_floats(row: Row, step: Step) {
  require row[6] == 0, row[7] == 0, every k in 0..channel_count { row[k] == step[k] }
  claim identical(floats_of(row), lanes_of(step))
}

pub inline fn floats_of(row: Row) -> Lanes {
  claim every k in 0..lane_count { identical(result[k], F32(Int(row[k]))) }

  var lanes = zeros
  for k in 0..lane_count { lanes[k] = F32(row[k]) }
  lanes
}
