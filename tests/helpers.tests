import penstroke { History, ReadError, Reader, Sample, Stretches, decode }

pub fn history_of(strokes: [List<Sample>]) -> History {
  var history = History.new()
  for stroke in strokes { history.add(stroke) }
  history
}

pub fn stretched_history(strokes: [List<Sample>], stretches: Stretches) -> History {
  var history = History.new()
  for stroke in strokes { history.add_stretched(stroke, stretches) }
  history
}

pub fn history_in(version: u8, strokes: [List<Sample>]) -> History {
  var history = History.open(['P', 'E', 'N', version])
  for stroke in strokes { history.add(stroke) }
  history
}

// A short parabola.
pub fn arc(size: Size, left: Int = 0) -> List<Sample> {
  List.filled_by(size, at => Sample {
    x: i32(left + 9 * at),
    y: i32(at * at),
    pressure: 300,
    time: 4 * at,
  })
}

// Strokes A, B and C, for k = 0, 1 and 2.
pub fn line(k: Int) -> List<Sample> {
  List.filled_by(8, i => Sample {
    x: i32(100 * k + 10 * i),
    y: i32(i * i),
    pressure: i32(200 + 30 * i),
    time: 500 * k + 5 * i,
  })
}

pub fn three_lines() -> List<List<Sample>> { List.filled_by(3, line) }

// Returns the strokes that a Reader finds, and why it stopped short. Decoding and opening have to
// agree with it.
pub fn replay(bytes: [u8], max_samples: Size = Size.largest()) -> (List<List<Sample>>, ReadError?) {
  var found = List<List<Sample>>(), reading: ReadError? = none
  {
    for stroke in Reader.new(bytes, max_samples) { found.push(stroke) }
  } catch failure {
    reading = failure
  }

  var decoding: ReadError? = none, opening: ReadError? = none
  _ = decode(bytes, max_samples) catch failure { decoding = failure }
  _ = History.open(bytes, max_samples) catch failure { opening = failure }
  expect decoding == reading and opening == reading
  (found, reading)
}

// Where each stroke starts in a drawing, and where the last one ends.
pub fn bounds_in(version: u8, strokes: [List<Sample>]) -> List<Size> {
  List.filled_by(strokes.size + 1, count => history_in(version, strokes[..count]).bytes.size)
}
