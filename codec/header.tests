test "a loan from a stroke that's missing, empty, short or too long is refused" {
  var coder = HeaderCoder.new(), encoder = Encoder.new()
  for size in [0, 3, 13] { coder.learn(Header { size, loan: none }) }
  coder.write(edit encoder, Header { size: 6, loan: Loan { age: each(0..4), is_smoothed: true } })
  payload = encoder.finish()

  var decoder = Decoder.new(payload)
  expect coder.read(edit decoder, 100, has_units: false) fails Invalid {}
}

test "any size and units read back, whatever size was expected" (
  size: Size,
  expected: Size,
  units: Units?,
) {
  coder = HeaderCoder { latest_size: expected }
  var encoder = Encoder.new()
  coder.write(edit encoder, Header { size, loan: none, units })
  payload = encoder.finish()

  var decoder = Decoder.new(payload)
  expect coder.read(edit decoder, size, has_units: units is not none)
    == Header { size, loan: none, units }
  decoder.finish()
}
