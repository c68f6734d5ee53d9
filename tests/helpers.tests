import penstroke { History, Sample }

pub fn history_of(strokes: [List<Sample>]) -> History {
  var history = History.new()
  for stroke in strokes { history.add(stroke) }
  history
}

// A short parabola.
pub fn arc(size: Size, left: Int = 0) -> List<Sample> {
  List.filled_by(size, at => Sample {
    x: i32(left + 9 * at),
    y: i32(at * at),
    pressure: 300,
    time: 4 * at,
  })
}
