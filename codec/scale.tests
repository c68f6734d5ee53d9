type Divisor = Int where it >= 1

test "a divisor's scale has just the values that lie a multiple of it apart" (
  value: Int,
  divisor: Divisor,
  other: Int,
) {
  scale = Scale.through(value, divisor)
  expect scale.has(value)
  expect scale.has(other) == ((i128(other) - value) % divisor == 0)
}

test "a divisor's scale reaches both ends of a time's range" {
  value = each(Int.min_value(), Int.max_value())
  expect Scale.through(value, each(1, 3, 1_000_000_000, Int.max_value())).has(value)
}

test "any scale reads back, whatever came before it" (before: Scale, scale: Scale) {
  next = each(scale, Scale { ..before, phase: scale.phase % before.to })
  var encoder = Encoder.new()
  before.write(edit encoder, next)
  payload = encoder.finish()

  var decoder = Decoder.new(payload)
  expect before.read(edit decoder) == next
  decoder.finish()
}

test "numbers that aren't a scale are refused" {
  numbers: (u64, u64, u64) = each((6, 5, 0), (1, 5, 5), (2, max_stretch + 1, 0), (1, 1 << 63, 0))
  (from, to, phase) = numbers
  var encoder = Encoder.new()
  encoder.put_bits(0, 1)
  put_number(edit encoder, from - 1)
  put_number(edit encoder, to - 1)
  encoder.put_bits(phase, (to - 1).bit_width())
  payload = encoder.finish()

  var decoder = Decoder.new(payload)
  expect unscaled.read(edit decoder) fails Invalid {}
}
