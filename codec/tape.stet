// Holds a section's strokes from when they're unpacked until they're read, in a quarter of the
// memory that their samples would take.

import ./hatching { Kept }
import ./header { section_work }
import ./point { Point, Row, sample_of, samples_of, short_step }
import ./sample { Sample, lane_count, origin, time_channel }
import ./skimmer { Span }
import ./units { Units, restore, stand_for }

// A step's even lanes are squeezed into one word, and its odd lanes into the other. This is how
// many bits each lane has, and how many lie above them.
pub type Squeezed = [i32; 2]
type Shift = i32 where 0 <= it < 32
const widths: [Shift; lane_count] = [13, 13, 14, 5, 5, 14, 0, 0]
const bits_above: [Shift; lane_count] = [0, 0, 13, 13, 27, 18, 0, 0]

// A stroke's steps are kept relative to the time that its first one took. If any doesn't fit, the
// stroke is kept whole, in a list of just its size. An Unpacker's list can be many times larger.
type Entry {
  first: Point,
  interval: i32,
  first_step: Size,
  steps_end: Size,
  end: Size,
  whole: List<Sample>?,
  units: Frozen<Units?>,  // Strokes in a row share these, until they change.
}

// Its steps lie in a list that it shares with other tapes, and these are indexes into that.
pub type Tape {
  pub readonly span: Span,
  entries: List<Entry> = [],
  next_entry: Size = 0,
  room_start: Size,
  steps_end: Size,
  pub readonly room_end: Size,
}
  claim @next_entry <= @entries.size and @room_start <= @steps_end <= @room_end
  claim every entry in @entries {
    @room_start <= entry.first_step <= entry.steps_end <= @steps_end
  }

// How many strokes it has yet to return.
pub spec fn Tape.left(self) -> Int {
  claim result >= 0

  @entries.size - @next_entry
}

// Whether the stroke that's this far from the front is this one, and its record ends there.
pub spec fn Tape.has(self, steps: [Squeezed], at: Int, stroke: Kept, end: Int) -> Bool {
  0 <= at < @left()
    and @room_end <= steps.size
    and @entries[@next_entry + at].units.value == stroke.units
    and @entries[@next_entry + at].has(steps, stroke.points, end)
}

spec fn Entry.has(self, steps: [Squeezed], points: [Point], end: Int) -> Bool {
  require @first_step <= @steps_end <= steps.size

  if @end != end { return false }
  if @whole is some(samples) { return samples == points.map(point => sample_of(point)) }
  points.first() == @first and leads_through(steps[@first_step..@steps_end], @interval, points)
}

spec fn leads_through(steps: [Squeezed], interval: i32, points: [Point]) -> Bool {
  points.size == steps.size + 1
    and every at, step in steps { points[at + 1] == after(points[at], step, interval) }
}

pub fn room_for(span: Span) -> Size {
  claim result <= section_work

  min(span.samples, section_work)
}

pub fn Tape.new(span: Span, room_start: Size) -> Tape {
  require room_start <= Size.max_items()
  claim result.room_end == room_start + room_for(span)

  var tape = Tape { span, room_start, steps_end: room_start, room_end: room_start + room_for(span) }
  tape.entries.reserve_exact(span.strokes)
  tape
}

// `end` is where the stroke's record ends.
pub simd fn Tape.push(edit self, edit steps: [Squeezed], stroke: Kept, end: Size) {
  proved require @room_end <= steps.size
  claim @left() == (old self).left() + 1 and @has(steps, @left() - 1, stroke, end)

  // It leaves alone the strokes before this one, and the other tapes' steps.
  claim every at in 0..(old self).left() {
    every earlier: Kept {
      every earlier_end: Size {
        if (old self).has(old steps, at, earlier, earlier_end) {
          @has(steps, at, earlier, earlier_end)
        }
      }
    }
  }

  claim @room_start == old @room_start and @room_end == old @room_end
  claim every at in 0..steps.size {
    @room_start <= at < @room_end or steps[at] == (old steps)[at]
  }

  points = stroke.points
  var entry = Entry {
    first: points.first() else [0; lane_count],
    interval: 0,
    first_step: @steps_end,
    steps_end: @steps_end,
    end,
    whole: none,
    units: @shared(stroke.units),
  }

  if points.size >= 2 {
    entry.interval = points[1][time_channel] -% points[0][time_channel]
  }

  steps_end = @steps_end + points.size - 1
  if @steps_end <= steps_end <= @room_end
      and squeeze_all(edit steps[@steps_end..steps_end], points, entry.interval) {
    (entry.steps_end, @steps_end) = (steps_end, steps_end)
  } else {
    entry.whole = samples_of(points)
  }

  prove every earlier in @entries {
    steps[earlier.first_step..earlier.steps_end]
      == (old steps)[earlier.first_step..earlier.steps_end]
  }

  @entries.push(entry)
}

fn Tape.shared(self, units: Units?) -> Frozen<Units?> {
  claim result.value == units

  if @entries.last() is some(latest) and latest.units.value == units { return latest.units }
  Frozen.of(units)
}

// Returns whether every step fits.
inline fn squeeze_all(edit steps: [Squeezed], points: [Point], interval: i32) -> Bool {
  require points.size == steps.size + 1
  claim if result { leads_through(steps, interval, points) }

  var lost: Row = [0; lane_count]
  for at, edit squeezed in steps {
    invariant if lost == [0; lane_count] {
      every done in 0..at {
        points[done + 1] == after(points[done], steps[done], interval)
      }
    }

    spec lost_before = lost
    step = short_step(usual_step(interval), short_step(points[at], points[at + 1]))
    words = squeeze(step)
    squeezed = [words[0], words[1]]
    back = unsqueeze(words)
    for k in 0..lane_count { lost[k] |= step[k] ^ back[k] }
    prove every k in 0..lane_count { lost[k] != 0 or lost_before[k] == 0 and step[k] == back[k] }
    prove words == spread(squeezed)
    prove if lost == [0; lane_count] { points[at + 1] == after(points[at], squeezed, interval) }
  }

  lost == [0; lane_count]
}

// Returns the next stroke, and where its record ends.
pub simd fn Tape.pop(edit self, steps: [Squeezed]) -> (List<Sample>, Size)? {
  proved require @room_end <= steps.size
  claim @room_end == old @room_end and @left() == (old self).left() - Int(result is not none)
  claim every given: Kept {
    every end: Size {
      if (old self).has(steps, 0, given, end) {
        result is some(stroke)
          and stand_for(given.points, given.units, stroke.0)
          and stroke.1 == end
      }
    }
  }

  // The strokes after it are left alone.
  claim every at in 0..@left() {
    every later: Kept {
      every end: Size {
        @has(steps, at, later, end) == (old self).has(steps, at + 1, later, end)
      }
    }
  }

  edit entry = try @entries.get(@next_entry)
  @next_entry += 1
  var samples = entry.whole.take()
    else unsqueeze_all(entry.first, steps[entry.first_step..entry.steps_end], entry.interval)
  restore(edit samples, entry.units.value)
  (samples, entry.end)
}

inline fn unsqueeze_all(first: Point, steps: [Squeezed], interval: i32) -> List<Sample> {
  claim every points: List<Point> {
    if leads_through(steps, interval, points) and points[0] == first {
      result == points.map(point => sample_of(point))
    }
  }

  var point = copy first, samples = List<Sample>()
  samples.reserve_exact(steps.size + 1)
  samples.push(sample_of(point))
  for at, squeezed in steps {
    invariant samples.size == at + 1
    invariant every points: List<Point> {
      if leads_through(steps, interval, points) and points[0] == first {
        point == points[at] and every done, sample in samples { sample == sample_of(points[done]) }
      }
    }

    point = after(point, squeezed, interval)
    samples.push(sample_of(point))
  }

  samples
}

inline fn after(point: Point, squeezed: Squeezed, interval: i32) -> Point {
  (step, usual) = (unsqueeze(spread(squeezed)), usual_step(interval))
  var next: Point = [0; lane_count]
  for k in 0..lane_count { next[k] = point[k] +% (step[k] +% usual[k]) }
  next
}

inline fn usual_step(interval: i32) -> Row {
  var usual: Row = [0; lane_count]
  usual[time_channel] = interval
  usual
}

inline fn spread(squeezed: Squeezed) -> Row {
  var words: Row = [0; lane_count]
  for k in 0..lane_count { words[k] = squeezed[k % 2] }
  words
}

// Returns the two words, repeated across a row.
inline fn squeeze(step: Row) -> Row {
  claim every k in 0..lane_count { result[k] == result[k % 2] }

  var placed: Row = [0; lane_count], pairs: Row = [0; lane_count], words: Row = [0; lane_count]
  for k in 0..lane_count {
    placed[k] = (step[k] & ((1 << widths[k]) - 1)) <<% ((32 - bits_above[k] - widths[k]) % 32)
  }

  for k in 0..lane_count { pairs[k] = placed[k] | placed[k ^ 4] }
  for k in 0..lane_count { words[k] = pairs[k] | pairs[k ^ 2] }
  words
}

inline fn unsqueeze(words: Row) -> Row {
  var step: Row = [0; lane_count]
  for k in 0..lane_count {
    step[k] = if widths[k] == 0 {
      0
    } else {
      (words[k] <<% bits_above[k]) >> ((32 - widths[k]) % 32)
    }
  }

  step
}
