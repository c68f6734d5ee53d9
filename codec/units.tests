import ./point { points_of }

// Checks that the units read back, and returns their size in bytes.
fn size_of(coder: UnitCoder, units: Units) -> Int {
  var encoder = Encoder.new()
  coder.write(edit encoder, units)
  payload = encoder.finish()

  var decoder = Decoder.new(payload)
  expect coder.read(edit decoder) == units
  decoder.finish()
  payload.size
}

test "any units read back, and take no bytes the second time" (first: Units, second: Units) {
  var coder = UnitCoder.new()
  for units in [first, second] {
    _ = size_of(coder, units)
    coder.learn(units)
    expect size_of(coder, Units { scales: units.scales }) == 0
  }
}

test "values that share a divisor come back from small counts" {
  samples = List.filled_by(4, at => Sample {
    x: i32(16 * at + 5),
    y: i32(5 - 16 * at),
    pressure: 7,
    time: 1_000_000 * at + 123,
  })

  var units = Units {}
  units.scales[..2].fill(Scale.through(5, 16))
  units.scales[5] = Scale.through(123, 1_000_000)
  points = counts_of(points_of(samples), units)
  expect sample_of(points[3]) == Sample { x: 3, y: -3, pressure: 7, time: 3 }
  expect values_of(points, units) == samples
}
