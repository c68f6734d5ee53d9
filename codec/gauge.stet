// Finds a stroke's whole steps, and chooses its units. As with hatching, the choice can be changed
// without changing the format.

import ./sample { Channel, Sample, channel_count }
import ./scale { Scale, unscaled }
import ./stretch { Offers }
import ./units { Scales, Stray, Units, covers }

// Savings and costs are rough, and in 256ths of a bit.
const bit = 256

// A new step has to save this much in one stroke. That's less than it takes to write, since later
// strokes use it for nothing, but a step that's only a coincidence seldom gets there.
const step_cost = 12 * bit

// A stretch that the caller gave is no coincidence.
const stretch_cost = 2 * bit

// This is about what a stray takes to write.
const stray_cost = 80 * bit

// An even pace is predicted in any units, so it takes this many such moves to count as one turn.
const moves_in_turn = 64

// `latest` has the scales of the stroke before, and `start` the counts that the first sample is
// coded against.
pub fn units_for(samples: [Sample], offers: Offers, latest: Scales, start: Sample) -> Units {
  claim result.fits(samples)

  // Time goes first, since its step is the likeliest to need the one stray.
  var units = Units { scales: latest }
  for channel in reverse 0..channel_count {
    invariant every done in channel..channel_count {
      covers(units.scales[done], units.stray, samples, done)
    }

    invariant if units.stray is some(odd) { odd.channel >= channel }

    step = whole_step(samples, channel)
    if step <= 1 and latest[channel] == unscaled and offers[channel] is none { continue }
    gauge = Gauge {
      latest: latest[channel],
      offer: offers[channel],
      anchor: latest[channel].value_of(start.value(channel)),
      step,
      turns: turns_in(samples, channel),
    }

    best = gauge.best_scale(samples, channel)
    if units.stray is none
        and gauge.saving(gauge.latest) - stray_cost > gauge.saving(best)
        and only_stray(gauge.latest, samples, channel) is some(stray) {
      units.stray = stray
    } else {
      units.scales[channel] = best
    }
  }

  units
}

// What's known of one channel of a stroke. The anchor is the value that its first is coded against.
type Gauge { latest: Scale, offer: Scale?, anchor: Int, step: Int where it >= 0, turns: Size }

// Returns the scale that fits and saves the most, or the first of those that tie.
fn Gauge.best_scale(self, samples: [Sample], channel: Channel) -> Scale {
  claim covers(result, none, samples, channel)

  first = (samples.first() else return @latest).value(channel)
  var candidates: List<Scale> = [@latest]
  if @offer is some(scale) { candidates.push(scale) }
  if @latest.from == 1 { candidates.push(Scale.through(first, @latest.to)) }
  if @step > 1 {
    // A clock that ticks evenly only shows its true step in the gap between two strokes.
    candidates.push(Scale.through(first, @step.gcd(distance(first, @anchor))))
    candidates.push(Scale.through(first, @step))
  }

  var best = unscaled
  for scale in candidates {
    invariant covers(best, none, samples, channel)

    if @saving(scale) > @saving(best) and scale.has_all(samples, channel) { best = scale }
  }

  best
}

// A new phase has no cost here, since it takes about as many bits as it saves on the first sample.
fn Gauge.saving(self, scale: Scale) -> i128 {
  cost = if scale.is_like(@latest) { 0 } else if @offer == scale { stretch_cost } else { step_cost }
  i128(@turns + Int(scale.has(@anchor))) * bits_saved(scale) - cost
}

// Returns the value that's off this scale, if there's just one.
fn only_stray(scale: Scale, samples: [Sample], channel: Channel) -> Stray? {
  claim if result is some(stray) {
    stray.channel == channel and covers(scale, stray, samples, channel)
  }

  at = try samples.find_where(sample => not scale.has(sample.value(channel)))
  if not scale.has_all(samples[at + 1..], channel) { return none }
  Stray { channel, at, value: samples[at].value(channel) }
}

// The largest number that every move is a multiple of, or 0 if the channel never moves.
fn whole_step(samples: [Sample], channel: Channel) -> Int {
  claim result >= 0

  var step = 0
  for at in 1..samples.size {
    move = distance(samples[at - 1].value(channel), samples[at].value(channel))
    if move != 0 and move != step { step = move.gcd(step) }
    if step == 1 { break }
  }

  step
}

// Two times that are too far apart for an Int show nothing about a step, so they count as 0.
inline fn distance(a: Int, b: Int) -> Int {
  claim result >= 0

  max(a, b).checked_sub(min(a, b)) else 0
}

// About how many of a channel's moves can't be predicted. Those are what a scale makes cheaper.
fn turns_in(samples: [Sample], channel: Channel) -> Size {
  claim result <= samples.size

  var turns: Size = 0, even_moves: Size = 0
  for at in 2..samples.size {
    invariant turns + even_moves <= at - 2

    middle = samples[at - 1].value(channel)
    move = samples[at].value(channel) -% middle
    if move != middle -% samples[at - 2].value(channel) {
      turns += 1
    } else if move != 0 {
      even_moves += 1
    }
  }

  turns + even_moves / moves_in_turn
}

// The logarithm of to / from, on a straight line between the powers of two.
fn bits_saved(scale: Scale) -> Int {
  claim 0 <= result <= 64 * bit

  octaves = (scale.to / scale.from).bit_width() - 1
  (octaves - 1) * bit + Int(i128(scale.to) * bit / (i128(scale.from) << octaves))
}
