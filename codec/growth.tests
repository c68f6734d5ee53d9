import sim

type Amount = Int where 0 <= it <= 3000
type Change = add(Amount) | remove(Amount)

test "a list never outgrows its memory, and moving it changes nothing" (changes: List<Change>) {
  // It starts just short of a move, which takes several calls.
  var plain = List.filled_by(120_000, at => u8.wrap(at / 7))
  var (items, growth) = with_room(plain[..80_000])
  items.extend(plain[80_000..])
  for turn, change in changes {
    match change {
      :add(count) => {
        plain.grow_by(count, u8.wrap(turn))
        expect sim.bytes_allocated(() => items.grow_by(count, u8.wrap(turn))) == 0
        growth.keep_up(edit items, count)
      }
      :remove(count) => {
        plain.truncate(max(plain.size - count, 0))
        growth.truncate(edit items, plain.size)
      }
    }
  }

  expect items == plain
}

test "moving keeps ahead of a list that grows by a hundredth at a time" {
  var (items, growth) = with_room(List.filled(1000, u8(0)))
  while items.size < 4_000_000 {
    count = items.size / 100
    expect sim.bytes_allocated(() => items.grow_by(count, 0)) == 0
    growth.keep_up(edit items, count)
  }
}
