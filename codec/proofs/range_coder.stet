part of range_coder

// What a number is multiplied by when this many bytes are put after it.
spec fn power_of_256(bytes: Int) -> Int {
  claim result >= 1

  if bytes <= 0 { 1 } else { 256 * power_of_256(bytes - 1) }
}

// The number that the input's first bytes make, with zeros past its end.
spec fn leading(input: [u8], count: Int) -> Int {
  if count <= 0 {
    0
  } else {
    256 * leading(input, count - 1) + (input.get(count - 1) else 0)
  }
}

spec fn words_value(words: [Int]) -> Int {
  last = words.last() else return 0
  words_value(words[..words.size - 1]) * (1 << 32) + last
}

spec fn Place.narrowed(self, unit: Int, start: Int, size: Int) -> Place {
  require unit > 0, start >= 0, size > 0, unit * (start + size) <= @range

  @narrowed_to(unit * start, unit * size)
}

spec fn Place.narrowed_to(self, rise: Int, range: Int) -> Place {
  require 0 < range <= full_range
  claim if rise >= 0 and rise + range <= @range { result.lies_in(self) }
  claim every input: List<u8> {
    if result.holds(input) {
      0 <= leading(input, @at + window_bytes) - @low - rise < range
    }
  }

  if range >= min_range { return Place { low: @low + rise, range, at: @at } }
  Place { low: (@low + rise) * (1 << 32), range: range * (1 << 32), at: @at + 4 }
}

proof fn chunks_join(bits: u64, done: Int, width: Int) {
  require 0 <= done, 0 < width <= chunk_bits, done + width <= 64
  claim low_bits(bits, done) | (low_bits(bits >> done, width) <<% done)
    == low_bits(bits, done + width) by bits
}

spec fn word_at(output: [u8], k: Int) -> Int {
  require 0 <= k, 4 * k + 4 <= output.size

  ((Int(output[4 * k]) * 256 + output[4 * k + 1]) * 256 + output[4 * k + 2]) * 256
    + output[4 * k + 3]
}

// A word, with the carry from all those after it. `top` is the part of the window that's kept.
spec fn carried(words: [Int], top: Int, k: Int) -> Int {
  require 0 <= k <= words.size
  decreases words.size - k

  if k == words.size { top } else { words[k] + carried(words, top, k + 1) / (1 << 32) }
}

// The output's first words are the sum of the Encoder's, unless a carry ran out of the first.
proof fn carries_add_up(words: [Int], top: Int, output: [u8], k: Int) {
  require 0 <= k <= words.size, output.size == 4 * words.size + 4
  require every j in 0..words.size + 1 {
    carried(words, top, j) >= 0 and word_at(output, j) == carried(words, top, j) % (1 << 32)
  }

  spec sum = words_value(words[..k]) * (1 << 32) + carried(words, top, k)

  claim if sum < power_of_256(4 * k + 4) { leading(output, 4 * k + 4) == sum }

  if k > 0 { carries_add_up(words, top, output, k - 1) }
}

proof fn same_leading(a: [u8], b: [u8], count: Int) {
  require every at in 0..count { (a.get(at) else 0) == (b.get(at) else 0) }
  claim leading(a, count) == leading(b, count)
}

// The bytes that `finish` cuts off are zeros, so what's left is the interval's start, rounded up.
proof fn output_is_rounded_low(encoder: Encoder, output: [u8]) {
  spec count = encoder.words.count
  spec words = encoder.words.items[..count]
  spec tail = encoder.interval.tail_size()
  spec rounded = encoder.interval.rounded_low(tail)
  spec kept = output[..4 * count + tail]

  require output.size == 4 * count + 4
  require every k in 0..count + 1 {
    carried(words, rounded / min_range, k) >= 0
      and word_at(output, k) == carried(words, rounded / min_range, k) % (1 << 32)
  }

  claim if encoder.place().is_fraction() { encoder.place().ends(kept) }

  carries_add_up(words, rounded / min_range, output, count)
  prove 0 <= rounded - encoder.interval.low < full_range >> (8 * tail) by { cases tail }
  prove rounded % (full_range >> (8 * tail)) == 0 and rounded % min_range == 0 by { cases tail }
  prove every at in 4 * count + tail..4 * count + 4 { output[at] == 0 } by { cases tail }
  same_leading(kept, output, 4 * count + window_bytes)
  prove leading(output, 4 * count + window_bytes) == leading(output, 4 * count + 4) * min_range
  prove power_of_256(4 * count + 4) == power_of_256(4 * count) * (1 << 32)
}

// How many of the window's bytes it takes to make a fraction in the interval.
spec fn bytes_needed(low: Int, range: Int) -> Int {
  Int(misses(low, range, 1 << 56))
    + Int(misses(low, range, 1 << 48))
    + Int(misses(low, range, 1 << 40))
    + Int(misses(low, range, 1 << 32))
}

// Whether the interval has no multiple of the unit.
spec fn misses(low: Int, range: Int, unit: Int) -> Bool {
  require unit > 0

  (low + unit - 1).floor_div(unit) * unit >= low + range
}

proof fn zeros_follow(input: [u8], count: Int) {
  require count >= input.size
  claim leading(input, count) == leading(input, input.size) * power_of_256(count - input.size)
}

proof fn leading_is_unique(a: [u8], b: [u8], count: Int) {
  require 0 <= count <= a.size, count <= b.size, leading(a, count) == leading(b, count)
  claim a[..count] == b[..count]

  if count > 0 { leading_is_unique(a, b, count - 1) }
}
