test "a seed always gives the same drawing" {
  var first = Artist.new(7), second = Artist.new(7)
  expect first.drawing(10) == second.drawing(10)
}

test "hatched lines aren't copies of each other" {
  var artist = Artist.new(1)
  lines = artist.hatching(12)
  expect Set.of(lines.map(line => line.size)).size > 2
  expect Set.of(lines.map(line => line[20].x - line[0].x)).size > 8
}
