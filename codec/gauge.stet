// Finds a stroke's divisors, and chooses its units. As with hatching, the choice can be changed
// without changing the format.
//
// A divisor is a number that each of a channel's moves is a multiple of. README.md calls it a whole
// step, but in the codec a step is always the move from one sample to the next.

import ./point { Point, Row, is_leap, max_short, short_step, value_in }
import ./sample { Channel, Sample, channel_count, lane_count }
import ./scale { Scale, unscaled }
import ./stretch { Offers }
import ./units { Scales, Stray, Units, covers }

// Savings and costs are rough, and in 256ths of a bit.
const bit = 256

// A new divisor has to save this much in one stroke. That's less than it takes to write, since
// later strokes use it for nothing, but a divisor that's only a coincidence seldom gets there.
const divisor_cost = 12 * bit

// A stretch that the caller gave is no coincidence.
const stretch_cost = 2 * bit

// This is about what a stray takes to write.
const stray_cost = 80 * bit

// An even pace is predicted in any units, so it takes this many such moves to count as one turn.
const moves_in_turn = 64

// `latest` has the scales of the stroke before, and `start` the counts that the first sample is
// coded against.
pub fn units_for(stroke: [Point], offers: Offers, latest: Scales, start: Sample) -> Units {
  claim result.fits(stroke)

  divisors = divisors_of(stroke)

  // Time goes first, since its divisor is the likeliest to need the one stray.
  var units = Units { scales: latest }
  for channel in reverse 0..channel_count {
    invariant every done in channel..channel_count {
      covers(units.scales[done], units.stray, stroke, done)
    }

    invariant if units.stray is some(odd) { odd.channel >= channel }

    divisor = divisors[channel]
    if divisor <= 1 and latest[channel] == unscaled and offers[channel] is none { continue }
    gauge = Gauge {
      latest: latest[channel],
      offer: offers[channel],
      anchor: latest[channel].value_of(start.value(channel)),
      divisor,
      turns: turns_in(stroke, channel),
    }

    best = gauge.best_scale(stroke, channel)
    if units.stray is none
        and gauge.saving(gauge.latest) - stray_cost > gauge.saving(best)
        and only_stray(gauge.latest, stroke, channel) is some(stray) {
      units.stray = stray
    } else {
      units.scales[channel] = best
    }
  }

  units
}

// What's known of one channel of a stroke. The anchor is the value that its first is coded against.
type Gauge { latest: Scale, offer: Scale?, anchor: Int, divisor: Int where it >= 0, turns: Size }

// Returns the scale that fits and saves the most, or the first of those that tie.
fn Gauge.best_scale(self, stroke: [Point], channel: Channel) -> Scale {
  claim covers(result, none, stroke, channel)

  first = value_in(stroke.first() else return @latest, channel)
  var candidates: List<Scale> = [@latest]
  if @offer is some(scale) { candidates.push(scale) }
  if @latest.from == 1 { candidates.push(Scale.through(first, @latest.to)) }
  if @divisor > 1 {
    // A clock that ticks evenly only shows its true divisor in the gap between two strokes.
    gap = Int.of(distance(first, @anchor)) else 0
    candidates.push(Scale.through(first, @divisor.gcd(gap)))
    candidates.push(Scale.through(first, @divisor))
  }

  var best = unscaled
  for scale in candidates {
    if @saving(scale) > @saving(best) and has_all(scale, stroke, channel) { best = scale }
  }

  best
}

// A new phase has no cost here, since it takes about as many bits as it saves on the first sample.
fn Gauge.saving(self, scale: Scale) -> i128 {
  cost = if scale.is_like(@latest) {
    0
  } else if @offer == scale {
    stretch_cost
  } else {
    divisor_cost
  }

  i128(@turns + Int(scale.has(@anchor))) * bits_saved(scale) - cost
}

// Returns the value that's off this scale, if there's just one.
fn only_stray(scale: Scale, stroke: [Point], channel: Channel) -> Stray? {
  claim if result is some(stray) {
    stray.channel == channel and covers(scale, stray, stroke, channel)
  }

  at = try stroke.find_where(point => not scale.has(value_in(point, channel)))
  if not has_all(scale, stroke[at + 1..], channel) { return none }
  Stray { channel, at, value: value_in(stroke[at], channel) }
}

fn has_all(scale: Scale, stroke: [Point], channel: Channel) -> Bool {
  claim result == every point in stroke { scale.has(value_in(point, channel)) }

  stroke.all(point => scale.has(value_in(point, channel)))
}

// Whether each of a channel's moves is a multiple of this divisor.
spec fn moves_by(stroke: [Point], channel: Channel, divisor: Int) -> Bool {
  require divisor >= 1

  every at in 1..stroke.size {
    (value_in(stroke[at], channel) - value_in(stroke[at - 1], channel)) % divisor == 0
  }
}

fn divisors_of(stroke: [Point]) -> [Int; channel_count] {
  claim every divisor in result { divisor >= 0 }

  ruled_out = lanes_without_divisor(stroke)
  var divisors = [1; channel_count]
  for channel in 0..channel_count {
    if ruled_out[channel] == 0 { divisors[channel] = divisor_of(stroke, channel) }
  }

  divisors
}

// Marks the channels in which two moves in a row differ by 1, so that there's no divisor to find. A
// tablet's own numbers nearly always show that, and it's much quicker than a gcd. It works in 32
// bits, so it gives up on a stroke that has a leap.
simd fn lanes_without_divisor(stroke: [Point]) -> Row {
  // No divisor is ever ruled out that the stroke has.
  claim every channel in 0..channel_count {
    every divisor: Int {
      if divisor > 1 and moves_by(stroke, channel, divisor) { result[channel] == 0 }
    }
  }

  var marks: Row = [0; lane_count], latest_move: Row = [0; lane_count]
  for at in 1..stroke.size {
    invariant every channel in 0..channel_count {
      -max_short <= latest_move[channel] <= max_short and every divisor: Int {
        if divisor > 1 and moves_by(stroke, channel, divisor) {
          marks[channel] == 0 and latest_move[channel] % divisor == 0
        }
      }
    }

    if is_leap(stroke[at - 1], stroke[at]) { return [0; lane_count] }
    move = short_step(stroke[at - 1], stroke[at])
    change = short_step(latest_move, move)
    for k in 0..lane_count {
      marks[k] |= if (change[k] == 1) | (change[k] == -1) { 1 } else { 0 }
    }

    latest_move = move
  }

  marks
}

// The largest number that every move is a multiple of, or 0 if the channel never moves.
fn divisor_of(stroke: [Point], channel: Channel) -> Int {
  claim result >= 0

  var divisor = u64(0)
  for at in 1..stroke.size {
    move = distance(value_in(stroke[at - 1], channel), value_in(stroke[at], channel))
    if move != 0 and move != divisor { divisor = move.gcd(divisor) }
    if divisor == 1 { break }
  }

  // No scale can hold a larger one.
  Int.of(divisor) else 1
}

// Two times can be too far apart for an Int.
inline fn distance(a: Int, b: Int) -> u64 { u64.wrap(max(a, b) -% min(a, b)) }

// About how many of a channel's moves can't be predicted. Those are what a scale makes cheaper.
fn turns_in(stroke: [Point], channel: Channel) -> Size {
  claim result <= stroke.size

  var turns: Size = 0, even_moves: Size = 0
  for at in 2..stroke.size {
    middle = value_in(stroke[at - 1], channel)
    move = value_in(stroke[at], channel) -% middle
    if move != middle -% value_in(stroke[at - 2], channel) {
      turns += 1
    } else if move != 0 {
      even_moves += 1
    }
  }

  turns + even_moves / moves_in_turn
}

// What a scale saves on each turn. It takes the logarithm of to / from on a straight line between
// the powers of two.
fn bits_saved(scale: Scale) -> Int {
  claim 0 <= result <= 64 * bit

  octaves = (scale.to / scale.from).bit_width() - 1
  logarithm = (octaves - 1) * bit + Int(i128(scale.to) * bit / (i128(scale.from) << octaves))

  // Even a slight stretch roughens a smooth line, by its rounding.
  if scale.from < scale.to { max(logarithm, bit / 8) } else { 0 }
}
