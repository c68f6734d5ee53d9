part of block

spec fn Block.has_band(self, run: Run, at: Int) -> Bool {
  require 0 <= at < run.count <= block_size

  (course, index) = (run.course, run.start + at)
  if course.is_repeat(index) { return @bands[at] == repeat }
  @bands[at] == course.band(index) and identical(@float_steps[at], lanes_of(course.step(index)))
}

spec fn Block.has_row(self, run: Run, at: Int) -> Bool {
  require 0 <= at < run.count <= block_size

  (course, index) = (run.course, run.start + at)
  if @steps[at * lane_count + 7] == i32.max_value() { return true }
  not course.is_repeat(index) and every k in 0..channel_count {
    @steps[at * lane_count + k] == course.step(index)[k]
      and -max_short <= course.step(index)[k] <= max_short
  }
}

spec fn are_guide_steps(steps: [Lanes], run: Run) -> Bool {
  steps.size == run.count
    and every at, step in steps { identical(step, run.course.guide.step(run.start + at)) }
}
