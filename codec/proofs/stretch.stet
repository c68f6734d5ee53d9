// A stretch's scale has just the values that the stretch does.

part of stretch

proof fn Stretch.has_its_values(self, value: i32) {
  claim @scale().has(value) == @gives(value)

  spec scale = @scale()
  spec count = scale.count_of(value)

  // The stretch's k is the scale's count, less the whole counts that went into its offset.
  spec shift = (@from * @offset + @half()).floor_div(@to)
  scale_is_exact(scale, value)
  @is_shifted(count - shift, shift)

  // A count that gives the value leads to a k, and any k that does leads to the same count.
  prove if scale.has(value) { @value(count - shift) == value }
  prove every k: Int {
    if @value(k) == value { scale.has(value) }
  } by {
    @is_shifted(k, shift)
    has_one_count(scale, value, k + shift)
  }
}

spec fn exact_value(scale: Scale, count: Int) -> Int {
  (count * scale.to + scale.phase).floor_div(scale.from)
}

proof fn Stretch.is_shifted(self, k: Int, shift: Int) {
  require shift == (@from * @offset + @half()).floor_div(@to)
  claim @value(k) == exact_value(@scale(), k + shift)

  prove @value(k) == @offset + (k * @to + @half()).floor_div(@from)

  multiple_comes_out(k * @to + @half(), @from, @offset)
}

proof fn multiple_comes_out(number: Int, divisor: Int, times: Int) {
  require divisor > 0
  claim (number + divisor * times).floor_div(divisor) == number.floor_div(divisor) + times
}

// Nothing wraps in 32 bits.
proof fn scale_is_exact(scale: Scale, value: i32) {
  require scale.to <= max_stretch
  claim scale.value_of(scale.count_of(value)) == exact_value(scale, scale.count_of(value))
}

proof fn has_one_count(scale: Scale, value: i32, count: Int) {
  require scale.to <= max_stretch, exact_value(scale, count) == value
  claim scale.count_of(value) == count
}
