test "a loan from a stroke that's missing, empty, short or too long is refused" {
  var coder = HeaderCoder.new(), encoder = Encoder.new()
  for size in [0, 3, 13] { coder.learn(Header { size, loan: none }) }
  coder.write(edit encoder, Header { size: 6, loan: Loan { age: each(0..4), is_smoothed: true } })
  payload = encoder.finish()

  var decoder = Decoder.new(payload)
  expect coder.read(edit decoder, 100) fails Invalid {}
}

test "any size reads back, whatever size was expected" (size: Size, expected: Size) {
  coder = HeaderCoder { latest_size: expected }
  var encoder = Encoder.new()
  coder.write(edit encoder, Header { size, loan: none })
  payload = encoder.finish()

  var decoder = Decoder.new(payload)
  expect coder.read(edit decoder, size) == Header { size, loan: none }
  decoder.finish()
}
