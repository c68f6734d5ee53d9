// Draws a sketch, packs each stroke as the pen lifts, and replays the stream as an SVG picture on
// standard output. Strokes that borrowed an earlier one's motion are blue.

import markup
import penstroke { History, Sample }
import ./artist { Artist }

fn main() {
  var artist = Artist.new(12), history = History.new(), costs = List<penstroke.Cost>()
  strokes = artist.drawing(160)
  for stroke in strokes { costs.push(history.add(stroke)) }

  // A slip of the pen is undone.
  history.add(artist.curve())
  history.undo()

  replayed = penstroke.decode(history.bytes)
  samples = replayed.sum(stroke => stroke.size)
  loans = costs.count(cost => cost.borrowed_from is not none)
  Log.line("{replayed.size} strokes of {samples} samples in all took {history.bytes.size} bytes")
  Log.line("{loans} borrowed, which saved {costs.sum(cost => cost.size_alone - cost.size)} bytes")
  Log.line("every sample came back exactly: {replayed == strokes}")

  var groups = List<Html>()
  for index, stroke in replayed {
    groups.push(inked(stroke, if costs[index].borrowed_from is none { "#222" } else { "#26b" }))
  }

  picture: Html = """
    <svg xmlns="http://www.w3.org/2000/svg" viewBox="{view_box(replayed.join([]))}" stroke-linecap="round">{groups}</svg>
    """
  Console.print(picture.text())
}

// The line is thicker where the pen pressed harder.
fn inked(stroke: [Sample], color: Str) -> Html {
  var lines = List<Html>()
  for at in 1..stroke.size {
    (from, to) = (stroke[at - 1], stroke[at])
    width = 15 + to.pressure / 50
    lines.push("<path d='M{from.x} {from.y}L{to.x} {to.y}' stroke-width='{width}'/>")
  }

  "<g stroke='{color}'>{lines}</g>"
}

fn view_box(samples: [Sample]) -> Text {
  xs = samples.map(sample => sample.x).sorted()
  ys = samples.map(sample => sample.y).sorted()
  last = samples.size - 1
  "{xs[0] - 1000} {ys[0] - 1000} {xs[last] - xs[0] + 2000} {ys[last] - ys[0] + 2000}"
}
