import ./point { point_of, points_of }
import ./sample { origin, time_channel }
import ./stretch { no_offers }
import ./units { counts_of, values_of }

// A pen that speeds up, in multiples of this divisor.
fn times(size: Size, divisor: Int, first: Int = 0) -> List<Sample> {
  List.filled_by(size, at => Sample { ..origin, time: first + divisor * at * at })
}

fn chosen(samples: [Sample], latest: Scale = unscaled, anchor: Int = -1) -> Scale {
  units_after(samples, latest, anchor).scales[time_channel]
}

fn units_after(samples: [Sample], latest: Scale, anchor: Int = -1) -> Units {
  var scales = Units {}.scales
  scales[time_channel] = latest
  units_for(points_of(samples), no_offers, scales, Sample {
    ..origin,
    time: latest.count_of(anchor),
  })
}

test "any stroke comes back from the units that are chosen for it" (
  samples: List<Sample>,
  offers: Offers,
  latest: Scales,
  start: Sample,
) {
  units = units_for(points_of(samples), offers, latest, start)
  expect values_of(counts_of(points_of(samples), units), units) == samples
}

test "a divisor is found whatever its size, and wherever its values lie" {
  divisor = each(2, 3, 100, 999_999_937, 1_000_000_000, 8_000_000_000)
  first = each(0, 5, -7, Int.min_value())
  expect chosen(times(20, divisor, first)) == Scale.through(first, divisor)
}

type Count = Int where 0 <= it < 8

// The divisor is a few parts of a power of two, or of a number beside one, since that's where
// arithmetic of any width goes wrong.
test "the divisor that's found is the largest that every move is a multiple of" (
  counts: List<Count>,
  channel: Channel,
  parts: Count,
) {
  least = if channel == time_channel { Int.min_value() } else { i32.min_value() }
  for bits in 1..=64 {
    for nudge in -1..=1 {
      divisor = ((i128(1) << bits) + nudge) / (parts + 1)
      stroke = counts.map(count => point_with(channel, least + divisor * (count % (parts + 2))))
      expect divisors_of(stroke)[channel] == (Int.of(plain_divisor(stroke, channel)) else 1)
    }
  }
}

fn point_with(channel: Channel, value: i128) -> Point {
  var point =
    point_of(Sample { ..origin, time: if channel == time_channel { Int.wrap(value) } else { 0 } })
  if channel != time_channel { point[channel] = i32.wrap(value) }
  point
}

fn plain_divisor(stroke: [Point], channel: Channel) -> i128 {
  var divisor = i128(0)
  for point in stroke {
    var rest = (i128(value_in(point, channel)) - value_in(stroke[0], channel)).abs()
    while rest != 0 { (divisor, rest) = (rest, divisor % rest) }
  }

  divisor
}

test "a divisor is found across the whole of a time's range" {
  ends = times(9, 1000, -9_000_000_000_000_000_000) + times(9, 1000, 9_000_000_000_000_000_000)
  expect chosen(ends) == Scale.through(0, 1000)
}

test "a divisor is found when every move is too long for an Int" {
  divisor = 3_000_000_000_000_000_000
  samples = List.filled_by(20, at => Sample { ..origin, time: divisor * [-2, 2, -2, 3][at % 4] })
  expect chosen(samples) == Scale.through(0, divisor)
}

test "a stroke that's too short to show a divisor is left as it is" {
  expect chosen(times(each(0..4), 16, 5)) == unscaled
}

test "a divisor carries on through a stroke that's too short to show it" {
  sixteens = Scale.through(5, 16)
  samples = times(each(0..4), each(0, 16, 32), 21)
  expect chosen(samples, sixteens) == sixteens
}

test "a divisor follows a zoom or a pan" {
  divisor = each(1, 3, 16, 32, 40)
  expect chosen(times(20, divisor, 6), Scale.through(5, 16)) == Scale.through(6, divisor)
}

test "an even clock's divisor is the one that it shares with the stroke before" {
  ticks = List.filled_by(30, at => Sample { ..origin, time: 3_000_123 + 8_000_000 * at })
  latest = each(unscaled, Scale.through(123, 8_000_000))
  expect chosen(ticks, latest, anchor: 123) == Scale.through(123, 1_000_000)
}

test "a divisor is kept for all but one stray value, and given up for two" {
  millions = Scale.through(5, 1_000_000)
  var samples = times(20, 1_000_000, 5)
  at = each(0, 7, 19)
  samples[at].time += each(1, -1)
  units = units_after(samples, millions)
  expect units.scales[time_channel] == millions
  expect units.stray == Stray { channel: time_channel, at, value: samples[at].time }
  expect values_of(counts_of(points_of(samples), units), units) == samples

  samples[3].time += 1
  expect units_after(samples, millions) == Units {}
}
