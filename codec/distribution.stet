// How likely each symbol is, which is learned from those that have come up.

part of errors

const symbol_count = 16

// This symbol stands for itself and every larger number. The excess follows it.
const escape = symbol_count - 1

type Symbol = Int where 0 <= it < symbol_count

// How often each symbol has come up lately. Symbol k owns starts[k]..starts[k + 1].
type Distribution { starts: [i16; symbol_count] }
  // Every symbol keeps a share, so any error can be written.
  claim @starts[0] == 0 and every k in 1..symbol_count { @starts[k - 1] < @starts[k] }

// How often a distribution has been used, until it's trusted.
const trusted = 128
type Uses = u32 where it <= trusted

spec fn Distribution.written(self, place: Place, symbol: Symbol) -> Place {
  place.with_share(@starts[symbol], @end(symbol))
}

inline fn Distribution.end(self, symbol: Symbol) -> Int {
  if symbol == escape { certain } else { Int(@starts[symbol + 1]) }
}

// The symbol that most likely comes next, leaving out the escape. The caller has to check it.
inline fn Distribution.guess(self, decoder: Decoder) -> Int {
  claim 0 <= result < escape

  (range, half_offset) = decoder.glance()
  (top_bits, point) = (u16.wrap(range), i16.wrap(half_offset))
  var beyond = u32(0)
  for k in 0..symbol_count {
    start = i16.wrap((u32(u16.wrap(@starts[k])) * u32(top_bits)) >> 16)
    beyond |= if start > point { u32(1) << k } else { 0 }
  }

  ((beyond | (1 << escape)) >> 1).trailing_zeros()
}

inline fn Distribution.symbol_at(self, point: Int) -> Symbol {
  proved require 0 <= point < certain
  claim @starts[result] <= point < @end(result)

  narrow_point = i16(point)
  var reached = u32(0)
  for k in 0..symbol_count {
    reached |= if @starts[k] <= narrow_point { u32(1) << k } else { 0 }
  }

  reached.count_ones() - 1
}

// Moves toward the distribution in which every other symbol has a share of 1. It moves quickly
// while it's new, and more slowly once it has seen enough to be trusted.
inline fn ErrorCoder.learn_symbol(edit self, index: DistributionIndex, symbol: Symbol) {
  claim every k in 1..symbol_count {
    @distributions[index].starts[k - 1] < @distributions[index].starts[k]
  }

  pace = paces[@uses[index]]
  @uses[index] = pace.next
  var starts = @distributions[index].starts
  for k in 0..symbol_count {
    starts[k] = toward(starts[k], targets[symbol][k], pace.rate[k % 2])
  }

  spec before = @distributions[index].starts
  prove pace.rate[0] == pace.rate[1] and (pace.rate[0] is 512 | 1024 | 2048)
  prove every k in 0..symbol_count {
    before[k] >= 0
      and targets[symbol][k] == if k <= symbol { k } else { certain - symbol_count + k }
  }

  @distributions[index].starts = starts
}

inline fn toward(start: i16, target: i16, rate: i16) -> i16 {
  start +% i16((i32(target -% start) * i32(rate)) >> 16)
}

// The rate is in 65,536ths.
type Pace { rate: [i16; 2], next: Uses }
const paces = pace_table()

fn pace_table() -> [Pace; trusted + 1] {
  var rows = [Pace { rate: [512; 2], next: trusted }; trusted + 1]
  for uses in 0..trusted {
    rows[uses] = Pace { rate: [if uses < 32 { 2048 } else { 1024 }; 2], next: u32(uses + 1) }
  }

  rows
}

const targets = target_starts()

fn target_starts() -> [[i16; symbol_count]; symbol_count] {
  var rows = [[i16(0); symbol_count]; symbol_count]
  for symbol in 0..symbol_count {
    for k in 0..symbol_count {
      rows[symbol][k] = i16(if k <= symbol { k } else { certain - symbol_count + k })
    }
  }

  rows
}

const untrained = untrained_distributions()

fn untrained_distributions() -> [Distribution; distribution_count] {
  var distributions = [untrained_distribution(0); distribution_count]
  for level in 1..distribution_count { distributions[level] = untrained_distribution(level) }
  distributions
}

// It's the geometric distribution whose mean suits its level.
fn untrained_distribution(level: DistributionIndex) -> Distribution {
  mean_in_64ths = ((5 + 2 * (level % 2)) << (level / 2)) >> raw_bits(level)
  var starts = [i16(0); symbol_count], left = certain - symbol_count
  for k in 0..symbol_count {
    invariant 0 <= left <= certain - symbol_count and starts[0] == 0

    // So the next start is beyond the last.
    invariant if k == 0 {
      left == certain - symbol_count
    } else {
      starts[k - 1] < certain - symbol_count - left + k
    }

    starts[k] = i16(certain - symbol_count - left + k)
    left = left * mean_in_64ths / (mean_in_64ths + 64)
  }

  Distribution { starts }
}
