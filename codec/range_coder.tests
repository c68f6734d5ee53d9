type Point = Int where 0 <= it < certain
type Item = symbol(Point, Point) | bits(u64, BitCount)

fn encoded(items: [Item]) -> List<u8> {
  var encoder = Encoder.new()
  for item in items {
    match item {
      :symbol(a, b) => encoder.put(min(a, b), max(a, b) + 1)
      :bits(bits, count) => encoder.put_bits(bits, count)
    }
  }

  encoder.finish()
}

fn expect_items(input: [u8], items: [Item]) {
  var decoder = Decoder.new(input)
  for item in items {
    match item {
      :symbol(a, b) => {
        expect min(a, b) <= decoder.peek() <= max(a, b)
        decoder.accept(min(a, b), max(a, b) + 1)
      }
      :bits(bits, count) => expect i128(decoder.get_bits(count)) == i128(bits) % (i128(1) << count)
    }
  }

  decoder.finish()
}

test "the output is the shortest fraction in the interval" {
  expect encoded([]) == []
  expect encoded([:symbol(0, 99)]) == []
  expect encoded([:symbol(certain / 2, certain - 1)]) == [0x80]
  expect encoded([:bits(0xab, 8), :bits(0xc, 4)]) == [0xab, 0xc0]
}

test "symbols and raw bits read back" (items: List<Item>) { expect_items(encoded(items), items) }

test "a carry runs back through words that were already written" {
  // The middle half always has 1/2 inside it, so the output is 7f ff ff… until the last symbol.
  var items = List.filled(200, Item.symbol(certain / 4, certain * 3 / 4 - 1))
  items.push(:symbol(certain - 1, certain - 1))
  output = encoded(items)
  expect output[0] == 0x80 and output[1..24].all(byte => byte == 0)
  expect_items(output, items)
}

test "reading far past the end, or stopping short of it, is refused" {
  var decoder = Decoder.new([1, 2])
  expect decoder.finish() fails Invalid {}
  expect decoder.get_bits(64) fails Invalid {}
}
