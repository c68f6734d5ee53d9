// One report from a tablet. The units are the caller's, and no field has to rise or stay in a
// range.
pub data Sample { x: i32, y: i32, pressure: i32, tilt_x: i32 = 0, tilt_y: i32 = 0, time: Int }

// Inside the codec, a sample is a row of channels, in the order of its fields.
pub const channel_count = 6
pub const x_channel = 0
pub const y_channel = 1
pub const pressure_channel = 2
pub const time_channel = 5

// The change in each channel from one sample to the next.
pub type Step = [Int; channel_count]

// An estimate for each channel, padded so that it fills one vector register.
pub const lane_count = 8
pub type Lanes = [F32; lane_count]
pub const zeros: Lanes = [0.0; lane_count]

// The packer works on this many steps at a time.
pub const block_size = 64
pub const lanes_in_block = block_size * lane_count

pub const origin = Sample { x: 0, y: 0, pressure: 0, time: 0 }

internal type Channel = Int where 0 <= it < channel_count

internal inline fn Sample.value(self, channel: Channel) -> Int {
  values: [Int; channel_count] = [@x, @y, @pressure, @tilt_x, @tilt_y, @time]
  values[channel]
}

// The time wraps, so that there's a step between any two samples.
pub inline fn Sample.step_to(self, next: Sample) -> Step {
  claim @after(result) == next

  [
    Int(next.x) - @x,
    Int(next.y) - @y,
    Int(next.pressure) - @pressure,
    Int(next.tilt_x) - @tilt_x,
    Int(next.tilt_y) - @tilt_y,
    next.time -% @time,
  ]
}

// Returns none if the step takes a field out of its range.
pub inline fn Sample.after(self, step: Step) -> Sample? {
  Sample {
    x: try moved(@x, step[0]),
    y: try moved(@y, step[1]),
    pressure: try moved(@pressure, step[2]),
    tilt_x: try moved(@tilt_x, step[3]),
    tilt_y: try moved(@tilt_y, step[4]),
    time: @time +% step[5],
  }
}

inline fn moved(value: i32, change: Int) -> i32? { i32.of(try change.checked_add(value)) }

pub inline fn lanes_of(step: Step) -> Lanes {
  [F32(step[0]), F32(step[1]), F32(step[2]), F32(step[3]), F32(step[4]), F32(step[5]), 0.0, 0.0]
}
