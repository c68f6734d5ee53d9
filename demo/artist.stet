// A simulated artist and tablet, for the demo, the benchmark and the tests.

import math { pi, tau }
import penstroke { Sample }
import random

pub data Tablet {
  units_per_mm: F64 = 200.0,
  samples_per_second: F64 = 240.0,
  ticks_per_second: F64 = 1000.0,
  pressure_levels: F64 = 8192.0,
  noise: F64 = 0.5,  // In position units, for a pen at rest. A moving pen has more.
}

pub const coarse_tablet = Tablet {
  units_per_mm: 40.0,
  samples_per_second: 133.0,
  pressure_levels: 1024.0,
  noise: 0.2,
}

pub const noisy_tablet = Tablet { noise: 3.0, ticks_per_second: 1e9 }

// A quantity that swings as a stroke goes from 0 to 1.
type Wave { size: F64, cycles: F64, phase: F64 }

fn Wave.at(self, progress: F64) -> F64 { @size * (tau * @cycles * progress + @phase).sin() }

// What the hand means to do. Distances are in millimeters, and angles in radians.
type Gesture {
  x: F64,
  y: F64,
  seconds: F64,
  length: F64,
  heading: F64,
  hook: F64,  // The turn that a flick makes as the pen comes up.
  force: F64,
  turning: Wave,
  surging: Wave,
  pressing: Wave,
}

pub type Artist { tablet: Tablet, rng: random.Rng, reports: Int = 0 }

pub fn Artist.new(seed: Int, tablet: Tablet = Tablet {}) -> Artist {
  Artist { tablet, rng: random.new(seed) }
}

// Draws a long, winding line.
pub fn Artist.curve(edit self) -> List<Sample> {
  seconds = @between(0.4, 2.0)
  gesture = @gesture(seconds, seconds * @between(20.0, 120.0), @between(0.5, 2.5))
  @perform(gesture)
}

// Draws quick parallel lines. No two have quite the same length, timing, angle or force.
pub fn Artist.hatching(edit self, lines: Size) -> List<List<Sample>> {
  flick = @gesture(@between(0.1, 0.22), @between(10.0, 28.0), 0.12)
  var strokes = List<List<Sample>>()
  for line in 0..lines {
    across = 0.9 * F64(line) + 0.12 * @rng.normal()
    gesture = Gesture {
      ..flick,
      x: flick.x - across * flick.heading.sin() + 0.1 * @rng.normal(),
      y: flick.y + across * flick.heading.cos() + 0.1 * @rng.normal(),
      seconds: flick.seconds * @between(0.9, 1.1),
      length: flick.length * @between(0.9, 1.1),
      heading: flick.heading + 0.02 * @rng.normal(),
      force: flick.force * @between(0.9, 1.1),
      surging: Wave { ..flick.surging, phase: flick.surging.phase + 0.1 * @rng.normal() },
      pressing: Wave { ..flick.pressing, phase: flick.pressing.phase + 0.1 * @rng.normal() },
    }

    strokes.push(@perform(gesture))
  }

  strokes
}

// Draws a few outlines, and then a patch of hatching.
pub fn Artist.passage(edit self) -> List<List<Sample>> {
  var strokes = List<List<Sample>>()
  for _ in 0..@rng.between(2, 8) { strokes.push(@curve()) }
  strokes + @hatching(@rng.between(10, 40))
}

pub fn Artist.drawing(edit self, stroke_count: Size) -> List<List<Sample>> {
  var strokes = List<List<Sample>>()
  while strokes.size < stroke_count { strokes.append(@passage()) }
  strokes.truncate(stroke_count)
  strokes
}

// Repeats about one point in a hundred, and pauses after one in five hundred.
pub fn Artist.falter(edit self, stroke: [Sample]) -> List<Sample> {
  interval = rounded(@tablet.ticks_per_second / @tablet.samples_per_second)
  var samples = List<Sample>(), delay = 0
  for sample in stroke {
    samples.push(Sample { ..sample, time: sample.time + delay })
    if @rng.chance(0.01) {
      delay += interval
      samples.push(Sample { ..sample, time: sample.time + delay })
    }

    if @rng.chance(0.002) { delay += interval * @rng.between(10, 500) }
  }

  samples
}

fn Artist.gesture(edit self, seconds: F64, length: F64, winding: F64) -> Gesture {
  Gesture {
    x: @between(40.0, 260.0),
    y: @between(40.0, 170.0),
    seconds,
    length,
    heading: @between(0.0, tau),
    hook: @between(-1.0, 1.0),
    force: @between(0.2, 0.7),
    turning: @wave(winding),
    surging: @wave(0.25),
    pressing: @wave(0.15),
  }
}

fn Artist.perform(edit self, gesture: Gesture) -> List<Sample> {
  tablet = @tablet
  count = max(Int(rounded(gesture.seconds * tablet.samples_per_second)), 2)
  tremor = Wave { ..@wave(0.02), cycles: gesture.seconds * @between(8.0, 12.0) }
  @reports += rounded(@between(0.08, 0.2) * tablet.samples_per_second)

  var samples = List<Sample>(), x = gesture.x, y = gesture.y
  for index in 0..count {
    progress = (F64(index) + 0.5) / F64(count)
    swell = (pi * progress).sin()
    step = gesture.length / F64(count) * (0.2 + 1.25 * swell) * (1.0 + gesture.surging.at(progress))
    heading = gesture.heading + gesture.turning.at(progress) + gesture.hook * progress.powi(6)
    x += step * heading.cos()
    y += step * heading.sin()

    noise = tablet.noise * (1.0 + step * tablet.samples_per_second / 200.0)
    force = gesture.force * swell.sqrt() * (1.0 + gesture.pressing.at(progress))
    ticks = F64(@reports) / tablet.samples_per_second * tablet.ticks_per_second
    samples.push(Sample {
      x: rounded((x + tremor.at(progress)) * tablet.units_per_mm + noise * @rng.normal()),
      y: rounded((y + tremor.at(progress + 0.2)) * tablet.units_per_mm + noise * @rng.normal()),
      pressure: rounded((force + 0.0002 * @rng.normal()) * tablet.pressure_levels),
      tilt_x: rounded(40.0 - 0.15 * x + 0.1 * @rng.normal()),
      tilt_y: rounded(30.0 - 0.15 * y + 0.1 * @rng.normal()),
      time: ticks.to_int() else panic("the tablet's clock has run out"),
    })

    @reports += 1
  }

  samples
}

fn Artist.wave(edit self, size: F64) -> Wave {
  Wave { size, cycles: @between(0.5, 2.0), phase: @between(0.0, tau) }
}

fn Artist.between(edit self, low: F64, high: F64) -> F64 { low + (high - low) * @rng.float() }

fn rounded(reading: F64) -> i32 {
  i32(reading.round().to_int() else panic("the reading is out of the tablet's range"))
}
