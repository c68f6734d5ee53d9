import penstroke { History, Sample }

pub fn history_of(strokes: [List<Sample>]) -> History {
  var history = History.new()
  for stroke in strokes { history.add(stroke) }
  history
}

// A short parabola.
pub fn arc(size: Size, left: Int = 0) -> List<Sample> {
  List.filled_by(size, at => Sample {
    x: i32(left + 9 * at),
    y: i32(at * at),
    pressure: 300,
    time: 4 * at,
  })
}

// Strokes A, B and C, for k = 0, 1 and 2.
pub fn line(k: Int) -> List<Sample> {
  List.filled_by(8, i => Sample {
    x: i32(100 * k + 10 * i),
    y: i32(i * i),
    pressure: i32(200 + 30 * i),
    time: 500 * k + 5 * i,
  })
}

pub fn three_lines() -> List<List<Sample>> { List.filled_by(3, line) }
