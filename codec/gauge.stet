// Finds a stroke's whole steps, and chooses its units. As with hatching, the choice can be changed
// without changing the format.

import ./sample { Channel, Sample, channel_count }
import ./scale { Scale, unscaled }
import ./stretch { Offers }
import ./units { Scales, Units }

// Savings and costs are rough, and in 256ths of a bit.
const bit = 256

// A new step has to save this much in one stroke. That's less than it takes to write, since later
// strokes use it for nothing, but a step that's only a coincidence seldom gets there.
const step_cost = 12 * bit

// A stretch that the caller gave is no coincidence.
const stretch_cost = 2 * bit

// An even pace is predicted in any units, so it takes this many such moves to count as one turn.
const moves_in_turn = 64

// `latest` has the scales of the stroke before, and `start` the counts that the first sample is
// coded against.
pub fn units_for(samples: [Sample], offers: Offers, latest: Scales, start: Sample) -> Units {
  claim result.fits(samples)

  var scales = latest
  for channel in 0..channel_count {
    invariant every done in 0..channel { has_all(scales[done], samples, done) }

    anchor = latest[channel].value_of(start.value(channel))
    scales[channel] = best_scale(samples, channel, offers[channel], latest[channel], anchor)
  }

  Units { scales }
}

spec fn has_all(scale: Scale, samples: [Sample], channel: Channel) -> Bool {
  every sample in samples { scale.has(sample.value(channel)) }
}

// Returns the scale that fits and saves the most, or the first of those that tie.
fn best_scale(
  samples: [Sample],
  channel: Channel,
  offer: Scale?,
  latest: Scale,
  anchor: Int,
) -> Scale {
  claim has_all(result, samples, channel)

  first = (samples.first() else return latest).value(channel)
  step = whole_step(samples, channel)
  if step <= 1 and latest == unscaled and offer is none { return unscaled }

  var candidates: List<Scale> = [latest]
  if offer is some(scale) { candidates.push(scale) }
  if latest.from == 1 { candidates.push(Scale.through(first, latest.to)) }
  if step > 1 {
    // A clock that ticks evenly only shows its true step in the gap between two strokes.
    candidates.push(Scale.through(first, step.gcd(distance(first, anchor))))
    candidates.push(Scale.through(first, step))
  }

  turns = turns_in(samples, channel)
  var best = unscaled, best_saving = -cost_of(unscaled, offer, latest)
  for scale in candidates {
    invariant has_all(best, samples, channel)

    saving = (turns + Int(scale.has(anchor))) * bits_saved(scale) - cost_of(scale, offer, latest)
    if saving > best_saving and scale.has_all(samples, channel) {
      (best, best_saving) = (scale, saving)
    }
  }

  best
}

// The largest number that every move is a multiple of, or 0 if the channel never moves.
fn whole_step(samples: [Sample], channel: Channel) -> Int {
  claim result >= 0

  var step = 0
  for at in 1..samples.size {
    move = distance(samples[at - 1].value(channel), samples[at].value(channel))
    if move != 0 and move != step { step = move.gcd(step) }
    if step == 1 { break }
  }

  step
}

// Two times that are too far apart for an Int show nothing about a step, so they count as 0.
inline fn distance(a: Int, b: Int) -> Int {
  claim result >= 0

  max(a, b).checked_sub(min(a, b)) else 0
}

// About how many of a channel's moves can't be predicted. Those are what a scale makes cheaper.
fn turns_in(samples: [Sample], channel: Channel) -> Size {
  claim result <= samples.size

  var turns: Size = 0, even_moves: Size = 0
  for at in 2..samples.size {
    invariant turns + even_moves <= at - 2

    middle = samples[at - 1].value(channel)
    move = samples[at].value(channel) -% middle
    if move != middle -% samples[at - 2].value(channel) {
      turns += 1
    } else if move != 0 {
      even_moves += 1
    }
  }

  turns + even_moves / moves_in_turn
}

// The logarithm of to / from, on a straight line between the powers of two.
fn bits_saved(scale: Scale) -> Int {
  claim 0 <= result <= 64 * bit

  octaves = (scale.to / scale.from).bit_width() - 1
  (octaves - 1) * bit + Int(i128(scale.to) * bit / (i128(scale.from) << octaves))
}

// A new phase takes about as many bits as it saves on the first sample.
fn cost_of(scale: Scale, offer: Scale?, latest: Scale) -> Int {
  if scale.is_like(latest) { 0 } else if offer == scale { stretch_cost } else { step_cost }
}
