import ./header { patience }
import ./point { points_of }

fn line(size: Size) -> List<Sample> {
  List.filled_by(size, at => Sample { x: i32(at), y: 0, pressure: 0, time: at })
}

test "what was learned from borrowing is dropped when it goes unused" {
  var section = Section.new(), block = Block.new(), spare = Box.of(Model.new())
  zigzag = line(30).map(sample => Sample { ..sample, y: sample.x % 3 * 900 })
  for _ in 0..2 { _ = section.pack(edit block, edit spare, points_of(zigzag)) }
  for _ in 0..patience {
    expect section.borrowing is not none
    _ = section.pack(edit block, edit spare, points_of(line(1)))
  }

  expect section.borrowing is none
}

test "a stroke's size alone is what it would be if no stroke ever borrowed" {
  var section = Section.new()
  var block = Block.new()
  var spare = Box.of(Model.new())
  var solitary = Section.new()
  var loans = 0
  for size in [30, 30, 9, 30, 31, 30] {
    stroke = line(size).map(sample => Sample { ..sample, y: sample.x % 3 * 900 })
    packed = section.pack(edit block, edit spare, points_of(stroke))
    loans += Int(packed.header.loan is not none)
    solitary.recent = RecentStrokes.new()
    expect solitary.pack(edit block, edit spare, points_of(stroke)).payload.size
      == packed.size_alone
  }

  expect loans >= 3
}
