import ./point { points_of }
import ./sample { origin, time_channel }
import ./stretch { no_offers }
import ./units { counts_of, values_of }

// A pen that speeds up, in these steps.
fn times(size: Size, step: Int, first: Int = 0) -> List<Sample> {
  List.filled_by(size, at => Sample { ..origin, time: first + step * at * at })
}

fn chosen(samples: [Sample], latest: Scale = unscaled, anchor: Int = -1) -> Scale {
  units_after(samples, latest, anchor).scales[time_channel]
}

fn units_after(samples: [Sample], latest: Scale, anchor: Int = -1) -> Units {
  var scales = Units {}.scales
  scales[time_channel] = latest
  units_for(points_of(samples), no_offers, scales, Sample {
    ..origin,
    time: latest.count_of(anchor),
  })
}

test "any stroke comes back from the units that are chosen for it" (
  samples: List<Sample>,
  offers: Offers,
  latest: Scales,
  start: Sample,
) {
  units = units_for(points_of(samples), offers, latest, start)
  expect values_of(counts_of(points_of(samples), units), units) == samples
}

test "a step is found whatever its size, and wherever its values lie" {
  step = each(2, 3, 100, 999_999_937, 1_000_000_000, 8_000_000_000)
  first = each(0, 5, -7, Int.min_value())
  expect chosen(times(20, step, first)) == Scale.through(first, step)
}

test "a step is found across the whole of a time's range" {
  ends = times(9, 1000, -9_000_000_000_000_000_000) + times(9, 1000, 9_000_000_000_000_000_000)
  expect chosen(ends) == Scale.through(0, 1000)
}

test "a stroke that's too short to show a step is left as it is" {
  expect chosen(times(each(0..4), 16, 5)) == unscaled
}

test "a step carries on through a stroke that's too short to show it" {
  sixteens = Scale.through(5, 16)
  samples = times(each(0..4), each(0, 16, 32), 21)
  expect chosen(samples, sixteens) == sixteens
}

test "a step follows a zoom or a pan" {
  step = each(1, 3, 16, 32, 40)
  expect chosen(times(20, step, 6), Scale.through(5, 16)) == Scale.through(6, step)
}

test "an even clock's step is the one that it shares with the stroke before" {
  ticks = List.filled_by(30, at => Sample { ..origin, time: 3_000_123 + 8_000_000 * at })
  latest = each(unscaled, Scale.through(123, 8_000_000))
  expect chosen(ticks, latest, anchor: 123) == Scale.through(123, 1_000_000)
}

test "a step is kept for all but one stray value, and given up for two" {
  millions = Scale.through(5, 1_000_000)
  var samples = times(20, 1_000_000, 5)
  at = each(0, 7, 19)
  samples[at].time += each(1, -1)
  units = units_after(samples, millions)
  expect units.scales[time_channel] == millions
  expect units.stray == Stray { channel: time_channel, at, value: samples[at].time }
  expect values_of(counts_of(points_of(samples), units), units) == samples

  samples[3].time += 1
  expect units_after(samples, millions) == Units {}
}
