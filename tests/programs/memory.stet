// Runs the package under limits on memory. test/memory.sh builds and runs this.

import penstroke { History, Reader, Sample }
import tasks

const megabyte = 1 << 20

data Stopped { job: Text, reason: tasks.StopReason }

fn main() {
  taps = repeated(jerky(2), 120_000)
  ensure_fits("replaying taps", 16 * megabyte, () => Reader.new(taps).count())
}

// The tilt jumps too far for a Reader to squeeze these samples.
fn jerky(size: Size) -> List<Sample> {
  List.filled_by(size, at => Sample { x: 0, y: 0, pressure: 5, tilt_x: i32(at % 2 * 20), time: at })
}

fn repeated(stroke: [Sample], count: Int) -> List<u8> {
  var history = History.new()
  for _ in 0..count { history.add(stroke) }
  history.bytes
}

fn ensure_fits(job: Str, memory: Int, work: fn() -> Int fails penstroke.ReadError) {
  _ = tasks.isolated(limits: tasks.Limits { memory }, () => work()) catch tasks.StopReport(report) {
    fail Stopped { job, reason: report.reason }
  }
}
