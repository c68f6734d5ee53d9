// A sketch that's worked out in whole numbers, and the ways that a paint program is handed a
// tablet's samples. It's for the benchmark and the tests.

import penstroke { Sample, Stretch, Stretches }

// The first strokes of a thousand, in the tablet's own units.
pub fn sketch(stroke_count: Size = 1000) -> List<List<Sample>> {
  List.filled_by(stroke_count, k => List.filled_by(60, i => {
    h = (60 * k + i).pow(2) % 1009
    w = (i * (k / 20)).pow(2) % 23
    Sample {
      x: i32(40 * k + i * i * (90 - i) / 40 + h % 3),
      y: i32(30 * (k % 25) + i * i / 3 + w),
      pressure: i32(i * (59 - i) + h % 5),
      tilt_x: i32(30 - i / 10),
      tilt_y: i32(-(i / 15)),
      time: 1000 * k + 15 * i / 2,
    }
  }))
}

// Every number moves in whole steps.
pub fn stepped(stroke: [Sample], zoom: i32 = 16) -> List<Sample> {
  stroke.map(sample => Sample {
    x: zoom * sample.x + 5,
    y: zoom * sample.y + 5,
    pressure: 64 * sample.pressure,
    tilt_x: 100 * sample.tilt_x,
    tilt_y: 100 * sample.tilt_y,
    time: 1_000_000 * sample.time + 123_456,
  })
}

const zooms: [i32; 4] = [16, 3, 40, 1]

// The same, with a new zoom after every fifty strokes.
pub fn zoomed(strokes: [List<Sample>]) -> List<List<Sample>> {
  List.filled_by(strokes.size, at => stepped(strokes[at], zooms[at / 50 % 4]))
}

// The tilts and times are stepped, and the others have been through `window_stretches`.
pub fn windowed(stroke: [Sample]) -> List<Sample> {
  var samples = stepped(stroke)
  for at, edit sample in samples {
    sample.x = i32((Int(stroke[at].x) * 491_520).floor_div(44_704) - 300)
    sample.y = i32((Int(stroke[at].y) * 491_520).floor_div(44_704) - 300)
    sample.pressure = i32((2 * Int(stroke[at].pressure) * 65_535 + 1023).floor_div(2 * 1023))
  }

  samples
}

pub fn window_stretches() -> Stretches {
  position = Stretch.new(44_704, 491_520, -300, :down)
  Stretches { x: position, y: position, pressure: Stretch.new(1023, 65_535, 0, :nearest) }
}
