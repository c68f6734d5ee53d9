// A sample as one vector, which is how the codec's loops handle it.

import ./sample { Lanes, Sample, Step, lane_count, lanes_of, zeros }

pub type Row = [i32; lane_count]

// It has the five 32-bit fields, the time's low and high halves, and a zero. The low half's top bit
// is flipped, so that it's ordered like the other lanes.
pub type Point = Row

const top_bit = 1 << 31

pub inline fn point_of(sample: Sample) -> Point {
  [
    sample.x,
    sample.y,
    sample.pressure,
    sample.tilt_x,
    sample.tilt_y,
    i32.wrap(sample.time ^ top_bit),
    i32(sample.time >> 32),
    0,
  ]
}

pub inline fn sample_of(point: Point) -> Sample {
  time = (Int(point[6]) << 32) + (Int(point[5]) + top_bit)
  Sample { x: point[0], y: point[1], pressure: point[2], tilt_x: point[3], tilt_y: point[4], time }
}

pub fn points_of(samples: [Sample]) -> List<Point> { samples.map(sample => point_of(sample)) }

pub fn samples_of(points: [Point]) -> List<Sample> { points.map(point => sample_of(point)) }

pub inline fn step_between(from: Point, to: Point) -> Step {
  sample_of(from).step_to(sample_of(to))
}

// The step between two points, unless it's a leap.
pub inline fn short_step(from: Point, to: Point) -> Row {
  var step: Row = [0; lane_count]
  for k in 0..lane_count { step[k] = to[k] -% from[k] }
  step
}

// No channel of a short step is larger than this.
pub const max_short = 1 << 28

const short_limits: [u32; lane_count] = [
  max_short,
  max_short,
  max_short,
  max_short,
  max_short,
  max_short,
  0,
  0,
]

// Whether a step has to be worked out in 64 bits.
pub inline fn is_leap(from: Point, to: Point) -> Bool {
  step = short_step(from, to)
  var leaps = u32(0)
  for k in 0..lane_count {
    has_wrapped = (to[k] ^ from[k]) & (to[k] ^ step[k]) < 0
    is_long = u32.wrap(step[k]) +% short_limits[k] > 2 *% short_limits[k]
    leaps |= if has_wrapped | is_long { u32(1) << k } else { 0 }
  }

  leaps != 0
}

// Whether two points differ in nothing but their time.
pub inline fn is_repeat(from: Point, to: Point) -> Bool {
  var changes = u32(0)
  for k in 0..lane_count {
    changes |= if from[k] != to[k] { u32(1) << k } else { 0 }
  }

  changes & 0b11111 == 0
}

pub inline fn float_step(from: Point, to: Point) -> Lanes {
  if is_leap(from, to) { return lanes_of(step_between(from, to)) }

  floats_of(short_step(from, to))
}

pub inline fn floats_of(row: Row) -> Lanes {
  var lanes = zeros
  for k in 0..lane_count { lanes[k] = F32(row[k]) }
  lanes
}
