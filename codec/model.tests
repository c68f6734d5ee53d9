import random
import ./point { points_of, samples_of }
import ./range_coder { Decoder }
import ./unpacker { Unpacker, advance }

// Checks that the stroke reads back and teaches both sides the same, and returns its cost in bits.
fn cost(stroke: [Sample], forecast: Forecast = Forecast {}, guide: Guide = Guide.still()) -> Int {
  var writing = Model.new(), encoder = Encoder.new(), block = Block.new()
  writing.put_samples(edit encoder, edit block, points_of(stroke), forecast, guide)
  output = encoder.finish()

  var reading = Box.of(Model.new()), unpackers = [Unpacker.new()]
  unpackers[0].start(edit reading, Decoder.new(output), stroke.size, forecast, guide)
  advance(edit unpackers)
  expect samples_of(unpackers[0].finish(edit reading)) == stroke
  expect reading.value == writing
  8 * output.size
}

fn path(size: Size, position: fn(F64) -> (F64, F64)) -> List<Sample> {
  List.filled_by(size, at => {
    (x, y) = position(F64(at))
    Sample { x: nearest(x), y: nearest(y), pressure: 500, time: 5 * at }
  })
}

fn nearest(x: F64) -> i32 { i32(x.round().to_int() else panic("the path is too large")) }

test "any stroke reads back, whatever was expected" (
  stroke: List<Sample>,
  start: Sample,
  interval: Int,
) {
  _ = cost(stroke, Forecast { start, interval })
}

test "a stroke that leaps between the ends of every range reads back" {
  low = i32.min_value()
  high = i32.max_value()
  corners = [
    Sample { x: low, y: high, pressure: low, tilt_x: high, tilt_y: low, time: Int.min_value() },
    Sample { x: high, y: low, pressure: high, tilt_x: low, tilt_y: high, time: Int.max_value() },
    origin,
  ]

  var rng = random.new(1)
  _ = cost(List.filled_by(300, _ => corners[rng.below(3)]))
}

test "a fast, steady line costs under two bits a sample" {
  expect cost(path(300, t => (90.0 * t, -40.0 * t))) < 2 * 300
}

test "a fast circle costs little more than the rounding of its points" {
  // Its steps are 300 units long, so x and y alone would take 20 bits as plain differences.
  expect cost(path(300, t => (3000.0 * (t / 10.0).cos(), 3000.0 * (t / 10.0).sin()))) < 7 * 300
}

test "noise at high speed doesn't make the slow parts dearer" {
  var rng = random.new(1), model = Model.new(), sizes = List<Int>()
  slow = path(12, t => (t, 0.0))
  for _ in 0..12 {
    for stroke in [path(40, t => (400.0 * t + min(t, 5.0).powi(2) * rng.normal(), 0.0)), slow] {
      var encoder = Encoder.new(), block = Block.new()
      forecast = Forecast { start: stroke[0], interval: 5 }
      model.put_samples(edit encoder, edit block, points_of(stroke), forecast, Guide.still())
      sizes.push(encoder.finish().size)
    }
  }

  expect sizes[22] > 30 and sizes[23] < 8
}

test "any stroke reads back, whatever guides it" (
  source: [Sample; 6],
  stroke: [Sample; 9],
  is_smoothed: Bool,
) {
  _ = cost(stroke, guide: Guide.new(points_of(source), stroke.size, is_smoothed))
}

test "a zigzag costs far less when another one guides it" {
  source = path(60, t => (40.0 * t, 500.0 * (t % 7.0)))
  stroke = path(60, t => (900.0 + 42.0 * t, 500.0 * (t % 7.0)))
  expect 3 * cost(stroke, guide: Guide.new(points_of(source), 60, false)) < cost(stroke)
}
