fn size_at(level: Level) -> F32 { F32.from_bits(min_expected.bits() + (u32(level) << 22)) }

fn ErrorCoder.get(edit self, edit decoder: Decoder, expected: F32) -> Int {
  error = @read(edit decoder, level_of(expected))
  @learn(error, level_of(expected))
  error
}

// Checks that the errors read back, and returns how many bytes they took.
fn round_trip(errors: [(Int, Level)]) -> Int {
  var writing = ErrorCoder.new(), encoder = Encoder.new()
  for (error, level) in errors { writing.put(edit encoder, error, size_at(level)) }
  output = encoder.finish()

  var reading = ErrorCoder.new(), decoder = Decoder.new(output)
  for (error, level) in errors { expect reading.get(edit decoder, size_at(level)) == error }
  decoder.finish()
  output.size
}

expect level_of(min_expected) == 0 and level_of(2.0) == first_noisy_level
expect level_of(max_expected) == level_count - 1 and level_count == 130

test "any error reads back, whatever size was expected" (errors: List<(Int, Level)>) {
  _ = round_trip(errors)
}

test "the largest errors read back at every level" {
  for level in 0..level_count {
    _ = round_trip([(Int.min_value(), level), (Int.max_value(), level)])
  }
}

test "an error that keeps coming up costs a small part of a bit" {
  expect round_trip(List<(Int, Level)>.filled(800, (3, 10))) < 15
}

test "a symbol that never comes up keeps a share" {
  var coder = ErrorCoder.new()
  index = each(0, distribution_count - 1)
  common = each(0, 7, escape)
  for _ in 0..1500 { coder.learn_symbol(index, common) }
  distribution = coder.distributions[index]
  for symbol in 0..symbol_count {
    expect distribution.starts[symbol] < distribution.end(symbol)
  }
}

test "an excess that doesn't fit in 64 bits is refused" {
  (level, excess) = each((0, u64.max_value()), (15, u64(1) << 62))
  var encoder = Encoder.new()
  encoder.put(untrained[level].starts[escape], certain)
  put_number(edit encoder, excess)
  output = encoder.finish()

  var coder = ErrorCoder.new(), decoder = Decoder.new(output)
  expect coder.get(edit decoder, size_at(level)) fails Invalid {}
}
