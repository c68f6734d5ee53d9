part of errors

// An error's code can be put together again from its high part and its raw bits.
spec fn splits_and_joins(error: Int, width: Int) -> Bool {
  require is_int(error), 0 <= width < 64

  code = leb128.zigzag(error)
  leb128.from_zigzag(code) == error
    and (code >> width).leading_zeros() >= width
    and ((code >> width) <<% width) | low_bits(code, width) == code
    and (code >> width) << width == (code >> width) <<% width
}

proof fn code_splits(error: Int, width: Int) {
  require is_int(error), 0 <= width < 64
  claim splits_and_joins(error, width)
}

proof fn small_code_is_small(error: Int, width: Int) {
  require is_int(error), 0 <= width < chunk_bits, leb128.zigzag(error) >> width < escape
  claim -(1 << 20) < error < 1 << 20
}

proof fn narrow_zigzag(error: i32) {
  claim u32.wrap((error <<% 1) ^ (error >> 31)) == leb128.zigzag(error) by bits
}

proof fn narrow_split(code: u32, width: u32) {
  require width <= chunk_bits
  claim u16.wrap(code & ((1 << width) - 1)) == low_bits(u64(code), width)
  claim code >> width == u64(code) >> width
}

proof fn only_written_symbol_is_next(
  coder: ErrorCoder,
  decoder: Decoder,
  error: Int,
  level: Level,
  symbol: Symbol,
) {
  require is_int(error)

  spec distribution = coder.distributions[distribution_index(level)]
  spec written = symbol_of(error, level)

  claim if coder.written(decoder.place(), error, level).holds(decoder.input) {
    decoder.is_in(distribution.starts[symbol], distribution.end(symbol)) == (symbol == written)
  }

  prove if coder.written(decoder.place(), error, level).holds(decoder.input) {
    distribution.written(decoder.place(), written).holds(decoder.input)
      and decoder.is_in(distribution.starts[written], distribution.end(written))
  }

  prove symbol == written
    or distribution.end(symbol) <= distribution.starts[written]
    or distribution.end(written) <= distribution.starts[symbol]
}
