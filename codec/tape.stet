// Holds a section's strokes from when they're unpacked until they're read, in a quarter of the
// memory that their samples would take.

import ./hatching { Kept }
import ./header { section_work }
import ./point { Point, Row, sample_of, samples_of, short_step }
import ./sample { Sample, lane_count, origin, time_channel }
import ./skimmer { Span }

// A step's even lanes are squeezed into one word, and its odd lanes into the other. This is how
// many bits each lane has, and how many lie above them.
pub type Squeezed = [i32; 2]
type Shift = i32 where 0 <= it < 32
const widths: [Shift; lane_count] = [13, 13, 14, 5, 5, 14, 0, 0]
const bits_above: [Shift; lane_count] = [0, 0, 13, 13, 27, 18, 0, 0]

// A stroke's steps are kept relative to the time that its first one took. If any doesn't fit, the
// stroke is kept whole.
type Entry { first: Point, interval: i32, size: Size, end: Size, whole: Kept? }

// Its steps lie in a list that it shares with other tapes, and these are indexes into that.
pub type Tape {
  pub readonly span: Span,
  entries: List<Entry> = [],
  next_entry: Size = 0,
  next_step: Size,
  steps_end: Size,
  room_end: Size,
}

pub fn room_for(span: Span) -> Size { min(span.samples, section_work) }

pub fn Tape.new(span: Span, room_start: Size) -> Tape {
  room_end = room_start + room_for(span)
  var tape = Tape { span, next_step: room_start, steps_end: room_start, room_end }
  tape.entries.reserve_exact(span.strokes)
  tape
}

pub fn Tape.erase(edit self) {
  @entries.truncate(@next_entry)
  @steps_end = @next_step
}

// `end` is where the stroke's record ends.
pub simd fn Tape.push(edit self, edit steps: [Squeezed], stroke: Kept, end: Size) {
  points = stroke.points
  var entry = Entry {
    first: points.first() else [0; lane_count],
    interval: 0,
    size: points.size,
    end,
    whole: none,
  }

  if points.size >= 2 {
    entry.interval = points[1][time_channel] -% points[0][time_channel]
  }

  if not @push_steps(edit steps, points, entry.interval) { entry.whole = stroke }
  @entries.push(entry)
}

inline fn Tape.push_steps(
  edit self,
  edit steps: [Squeezed],
  points: [Point],
  interval: i32,
) -> Bool {
  end = @steps_end + max(points.size - 1, 0)
  if end > @room_end { return false }
  var lost: Row = [0; lane_count], usual: Row = [0; lane_count]
  usual[time_channel] = interval
  for at, edit squeezed in steps[@steps_end..end] {
    step = short_step(usual, short_step(points[at], points[at + 1]))
    words = squeeze(step)
    squeezed = [words[0], words[1]]
    back = unsqueeze(words)
    for k in 0..lane_count { lost[k] |= step[k] ^ back[k] }
  }

  if lost != [0; lane_count] { return false }
  @steps_end = end
  true
}

// Returns the next stroke, and where its record ends.
pub simd fn Tape.pop(edit self, steps: [Squeezed]) -> (List<Sample>, Size)? {
  edit entry = try @entries.get(@next_entry)
  @next_entry += 1
  if entry.whole.take() is some(stroke) { return (samples_of(stroke.points), entry.end) }
  if entry.size == 0 { return ([], entry.end) }

  var point = copy entry.first, usual: Row = [0; lane_count], samples = List<Sample>()
  usual[time_channel] = entry.interval
  samples.reserve_exact(entry.size)
  samples.push(sample_of(point))
  for squeezed in steps[@next_step..@next_step + entry.size - 1] {
    var words: Row = [0; lane_count]
    for k in 0..lane_count { words[k] = squeezed[k % 2] }
    step = unsqueeze(words)
    for k in 0..lane_count { point[k] +%= step[k] +% usual[k] }
    samples.push(sample_of(point))
  }

  @next_step += entry.size - 1
  (samples, entry.end)
}

// Returns the two words, repeated across a row.
inline fn squeeze(step: Row) -> Row {
  var placed: Row = [0; lane_count], pairs: Row = [0; lane_count], words: Row = [0; lane_count]
  for k in 0..lane_count {
    placed[k] = (step[k] & ((1 << widths[k]) - 1)) <<% ((32 - bits_above[k] - widths[k]) % 32)
  }

  for k in 0..lane_count { pairs[k] = placed[k] | placed[k ^ 4] }
  for k in 0..lane_count { words[k] = pairs[k] | pairs[k ^ 2] }
  words
}

inline fn unsqueeze(words: Row) -> Row {
  var step: Row = [0; lane_count]
  for k in 0..lane_count {
    step[k] = if widths[k] == 0 {
      0
    } else {
      (words[k] <<% bits_above[k]) >> ((32 - widths[k]) % 32)
    }
  }

  step
}
