part of block

spec fn Block.has_band(self, run: Run, at: Int) -> Bool {
  require 0 <= at < run.count <= block_size

  (course, index) = (run.course, run.start + at)
  if course.is_repeat(index) { return @bands[at] == repeat }
  @bands[at] == course.band(index) and identical(@float_steps[at], lanes_of(course.step(index)))
}

spec fn Block.has_row(self, run: Run, at: Int) -> Bool {
  require 0 <= at < run.count <= block_size

  (course, index) = (run.course, run.start + at)
  if @steps[at * lane_count + 7] == i32.max_value() { return true }
  not course.is_repeat(index) and every k in 0..channel_count {
    @steps[at * lane_count + k] == course.step(index)[k]
      and -max_short <= course.step(index)[k] <= max_short
  }
}

spec fn are_guide_steps(steps: [Lanes], run: Run) -> Bool {
  steps.size == run.count
    and every at, step in steps { identical(step, run.course.guide.step(run.start + at)) }
}

spec fn Block.short_error(self, lane: Int) -> i32 {
  require 0 <= lane < lanes_in_block

  @steps[lane] -% rounded_short(@predicted[lane])
}

// An error that's small in 32 bits is the true one, and a repeat or a leap never has only those.
proof fn small_errors_are_exact(block: Block, run: Run, at: Int) {
  require 0 <= at < run.count <= block_size, block.has_row(run, at), block.has_prediction(run, at)
  require every k in 0..lane_count {
    lane = at * lane_count + k
    if block.errors.has(at) {
      block.errors.describes(lane, block.short_error(lane), level_of(block.expected_errors[lane]))
    }
  }

  claim block.has_step(run, at)

  if block.errors.has(at) {
    prove -(1 << 20) < block.short_error(at * lane_count + 7) < 1 << 20
    prove block.steps[at * lane_count + 7] != i32.max_value()
    prove every k in 0..channel_count {
      block.short_error(at * lane_count + k) == run.course.error(run.start + at, k)
    } by {
      prove -(1 << 20) < block.short_error(at * lane_count + k) < 1 << 20
    }
  }
}
