// Runs the package under limits on memory.

import penstroke { History, Reader, Sample, Stretches }
import tasks
import ../../demo/artist { Artist }
import ../../demo/sketch { stepped, window_stretches, windowed }

const megabyte = 1 << 20
const section_size = 1 << 15

data Stopped { job: Text, reason: tasks.StopReason }

fn main() {
  check_readers()
  check_scaled_readers()
  check_histories()
}

fn check_histories() {
  var artist = Artist.new(1), history = History.new()
  for stroke in artist.drawing(12_000) { history.add(stroke) }
  ensure_fits("opening 1.5 MB", 64 * megabyte, () => History.open(history.bytes).stroke_count())

  // Curves make for many bytes, and empty strokes for many starts.
  for count in [1, 100, 1000, 3000, 10_000, 30_000] {
    check_history(artist.curve(), count)
    check_history([], 20 * count)
  }

  check_history(stepped(artist.curve()), 3000)
}

// A History's memory is in proportion to its drawing, whether that was drawn or opened.
fn check_history(stroke: [Sample], count: Int) {
  bytes = repeated(stroke, count)
  memory = 2 * megabyte + 4 * (bytes.size + 8 * count)
  strokes = "{count} strokes of {stroke.size} samples"
  ensure_fits("drawing {strokes}", memory, () => repeated(stroke, count).size)
  ensure_fits("opening {strokes}", memory, () => {
    var history = History.open(bytes)
    history.add(stroke).size
  })
}

fn check_readers() {
  taps = repeated(jerky(2), 120_000)
  ensure_fits("replaying taps", 16 * megabyte, () => Reader.new(taps).count())
  for size in [0, 1, 2, 3, 10, 64, 65, 200, 512, 513, 1025, 5000, 40_000] {
    // There's no room to squeeze a stroke that's longer than a section.
    check_replay(resting(size), per_sample: if size <= section_size { 8 } else { 40 })
    check_replay(jerky(size), per_sample: 40)
  }
}

// The steps of these are far too large to squeeze, but their counts aren't.
fn check_scaled_readers() {
  check_replay(stepped(resting(5000)), per_sample: 8)
  for size in [10, 200] {
    check_replay(windowed(swaying(size)), per_sample: 8, stretches: window_stretches())
  }

  // Each of these strokes is a nanosecond later, so no two in a row have the same units.
  for size in [3, 10] {
    var history = History.new(), stroke = stepped(swaying(size))
    for _ in 0..3 * strokes_ahead(size) {
      for edit sample in stroke { sample.time += 1 }
      history.add(stroke)
    }

    check_reader(history.bytes, size, per_sample: 8)
  }
}

// A Reader's memory goes by what it has unpacked ahead, which is 32 sections or a million samples.
fn strokes_ahead(size: Size) -> Int { 32 * section_size.ceil_div(16 + size) }

fn check_replay(stroke: [Sample], per_sample: Int, stretches: Stretches = Stretches {}) {
  check_reader(repeated(stroke, 3 * strokes_ahead(stroke.size), stretches), stroke.size, per_sample)
}

fn check_reader(bytes: [u8], size: Size, per_sample: Int) {
  ensure_fits(
    "replaying strokes of {size} samples, at {per_sample} bytes each",
    8 * megabyte + strokes_ahead(size) * (128 + per_sample * size),
    () => Reader.new(bytes).count(),
  )
}

fn swaying(size: Size) -> List<Sample> {
  List.filled_by(size, at => Sample {
    x: i32(at * at % 7 * 301 + at % 2),
    y: 0,
    pressure: i32(at % 3 * 400),
    tilt_x: i32(at % 2),
    time: 15 * at / 2,
  })
}

fn resting(size: Size) -> List<Sample> {
  List.filled_by(size, at => Sample { x: 0, y: 0, pressure: 5, time: at })
}

// The tilt jumps too far for a Reader to squeeze these samples.
fn jerky(size: Size) -> List<Sample> {
  List.filled_by(size, at => Sample { x: 0, y: 0, pressure: 5, tilt_x: i32(at % 2 * 20), time: at })
}

fn repeated(stroke: [Sample], count: Int, stretches: Stretches = Stretches {}) -> List<u8> {
  var history = History.new()
  for _ in 0..count { history.add_stretched(stroke, stretches) }
  history.bytes
}

fn ensure_fits(job: Str, memory: Int, work: fn() -> Int fails penstroke.ReadError) {
  // An isolated task has one core, so this also compares that with all of them.
  answer = tasks.isolated(
    limits: tasks.Limits { memory },
    () => work(),
  ) catch tasks.StopReport(report) {
    fail Stopped { job, reason: report.reason }
  }

  if answer != work() { panic("the answer isn't the same without the limit") }
}
