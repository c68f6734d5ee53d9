// Remembers the latest strokes, and finds the one that a new stroke is most like. The search only
// makes a suggestion, so it can be changed without changing the format.

import ./guide { can_guide }
import ./header { Age, Header, Loan, remembered_strokes }
import ./point { Point }
import ./sample { x_channel, y_channel }
import ./units { Units }

// How far the pen has come in x and y, after each eighth of a stroke's samples.
const outline_points = 8
type Offset = Int where -(1 << 32) < it < 1 << 32
type Outline = [Offset; 2 * outline_points]

// A stroke that's kept unpacked, and what it borrowed. Its points are counts, if it has units.
pub type KeptStroke {
  pub readonly points: List<Point>,
  pub readonly loan: Loan?,
  pub readonly units: Units?,
  outline: Outline,
}
  claim @outline == outline_of(@points)

pub type Kept = Frozen<KeptStroke>

pub fn keep(take points: List<Point>, header: Header) -> Kept {
  claim result.points == points and result.loan == header.loan and result.units == header.units

  outline = outline_of(points)
  Frozen.of(KeptStroke { points, loan: header.loan, units: header.units, outline })
}

pub inline fn KeptStroke.header(self) -> Header {
  Header { size: @points.size, loan: @loan, units: @units }
}

pub proof fn kept_one_way(a: Kept, b: Kept) {
  require a.points == b.points, a.header() == b.header()
  claim identical(a, b)
}

pub type RecentStrokes { newest_first: Deque<Kept> }
  claim @newest_first.size <= remembered_strokes

pub spec fn RecentStrokes.size_of(self, age: Age) -> Size {
  if age < @newest_first.size { @newest_first[age].points.size } else { 0 }
}

pub fn RecentStrokes.new() -> RecentStrokes { RecentStrokes { newest_first: Deque() } }

pub fn RecentStrokes.push(edit self, take stroke: Kept) {
  claim @size_of(0) == stroke.points.size
  claim every age in 1..remembered_strokes { @size_of(age) == (old self).size_of(age - 1) }

  if @newest_first.size == remembered_strokes { @newest_first.pop_back() }
  @newest_first.push_front(stroke)
}

// What it becomes by `push`. It's for claims, which can't call a function that edits.
pub fn RecentStrokes.pushed(self, stroke: Kept) -> RecentStrokes {
  var strokes = copy self
  strokes.push(stroke)
  strokes
}

pub fn RecentStrokes.get(self, age: Age) -> [Point] {
  proved require @size_of(age) > 0
  claim result.size == @size_of(age)

  @newest_first[age].points
}

// Suggests the stroke with the nearest outline, or the latest of those that tie.
pub simd fn RecentStrokes.suggest(self, stroke: [Point]) -> Loan? {
  claim if result is some(loan) { can_guide(@size_of(loan.age), stroke.size) }

  outline = outline_of(stroke)

  // A stroke that differs by half of this one's whole extent isn't worth the time of a trial.
  var best: Age? = none, best_distance = distance(outline, [0; 2 * outline_points]) / 2
  for age, earlier in @newest_first {
    if not can_guide(earlier.points.size, stroke.size) { continue }
    apart = distance(outline, earlier.outline)
    if apart < best_distance {
      best = age
      best_distance = apart
    }
  }

  // A hand doesn't repeat an outline exactly, so that's a copy, and shares its source's noise.
  Loan { age: try best, is_smoothed: best_distance > 0 }
}

fn outline_of(stroke: [Point]) -> Outline {
  var outline: Outline = [0; 2 * outline_points]
  first = stroke.first() else return outline
  for part in 0..outline_points {
    reached = stroke[(stroke.size - 1) * (part + 1) / outline_points]
    outline[2 * part] = Int(reached[x_channel]) - first[x_channel]
    outline[2 * part + 1] = Int(reached[y_channel]) - first[y_channel]
  }

  outline
}

fn distance(a: Outline, b: Outline) -> Int {
  var total = 0
  for k in 0..a.size { total += (a[k] - b[k]).abs() }
  total
}
