test "a seed always gives the same drawing" {
  var first = Artist.new(7), second = Artist.new(7)
  expect first.drawing(10) == second.drawing(10)
}

test "hatched lines aren't copies of each other" {
  var artist = Artist.new(1)
  lines = artist.hatching(12)
  expect Set.of(lines.map(line => line.size)).size > 2
  expect Set.of(lines.map(line => line[20].x - line[0].x)).size > 8
}

test "a faltering stroke has repeated points and pauses" {
  var artist = Artist.new(1)
  steady = artist.drawing(8).join([])
  stroke = artist.falter(steady)
  expect stroke.size > steady.size
  expect stroke[stroke.size - 1].time - steady[steady.size - 1].time
    > 4 * (stroke.size - steady.size)
}
