// Numbers that move in whole steps. programs/scaled.stet has the sizes of whole drawings.

import penstroke { History, Sample, decode }
import ../demo/sketch { sketch, stepped }
import ./helpers { history_in, history_of }

test "a stepped drawing borrows as the tablet's own does, and soon takes the same bytes" {
  var own = History.new(), scaled = History.new()
  for at, stroke in sketch(12) {
    (own_cost, cost) = (own.add(stroke), scaled.add(stepped(stroke)))

    // A loan that saves just one byte can be a tie in the other drawing.
    saved = cost.size_alone - cost.size + own_cost.size_alone - own_cost.size
    expect cost.borrowed_from == own_cost.borrowed_from or saved == 1
    if at > 0 { expect cost.size <= own_cost.size + 1 }
  }

  expect decode(scaled.bytes) == sketch(12).map(stroke => stepped(stroke))
}

test "both of a stroke's sizes include its steps" {
  [first, second] = sketch(2) else panic("there are two strokes")
  var own = history_of([first]), scaled = copy own
  (own_cost, cost) = (own.add(second), scaled.add(stepped(second)))
  expect cost.borrowed_from == 0 and scaled.bytes.size == history_of([first]).bytes.size + cost.size
  expect cost.size > own_cost.size + 10 and cost.size_alone > own_cost.size_alone + 10
}

test "undo takes back the steps that were learned" {
  strokes = sketch(3).map(stroke => stepped(stroke))
  mistake = stepped(sketch(1)[0], zoom: 3)
  var history = history_of([strokes[0], mistake])
  if each(false, true) { history = History.open(history.bytes) }
  expect history.get(1) == mistake and history.undo() == mistake
  for stroke in strokes[1..] { history.add(stroke) }
  expect history.bytes == history_of(strokes).bytes
}

test "an old drawing has no steps, so copying it into a new one shrinks it" {
  strokes = sketch(5).map(stroke => stepped(stroke))
  saved = history_in(each(1, 2), strokes).bytes
  expect decode(saved) == strokes and 2 * history_of(strokes).bytes.size < saved.size
}

// Five of these steps are 1 less than 2^32.
const wide_step = 858_993_459

fn wide_clock() -> List<Sample> {
  List.filled_by(200, i => Sample {
    x: i32(i),
    y: 0,
    pressure: 0,
    time: wide_step * (5 * i + i * i % 7),
  })
}

test "a wide step is found in a time" {
  bytes = history_of([wide_clock()]).bytes
  expect bytes.size <= 105 and decode(bytes) == [wide_clock()]
  expect history_in(1, [wide_clock()]).bytes.size == 844
  expect history_in(2, [wide_clock()]).bytes.size == 849
}

test "a wide step is found in a position" {
  stroke = List.filled_by(200, i => Sample {
    x: i32(-2_147_483_648 + wide_step * (i * i % 7)),
    y: i32(i),
    pressure: 0,
    time: 5 * i,
  })

  bytes = history_of([stroke]).bytes
  expect bytes.size <= 95 and decode(bytes) == [stroke]
}

test "a step can be the largest Int, and a larger one isn't used" {
  (later, size) = each((-1, 70), (0, 1778))
  stroke = List.filled_by(200, i => Sample {
    x: i32(i),
    y: 0,
    pressure: 0,
    time: if i * i % 7 <= 1 { Int.min_value() } else { later },
  })

  bytes = history_of([stroke]).bytes
  expect bytes.size == size and decode(bytes) == [stroke]
}

// The wide clock's first five samples, packed without their step.
const stepless: List<u8> = [
  0x50, 0x45, 0x4e, 0x04, 0xf3, 0x32, 0x0b, 0x6c, 0xb0, 0x00, 0x00, 0x00, 0x16, 0x24, 0xa4, 0x4c,
  0xcb, 0xff, 0xff, 0x88, 0x61, 0x09, 0x3b, 0x88, 0x81, 0xce, 0xaa, 0xff, 0xff, 0xfe, 0xf6, 0x47,
  0xf2, 0xbd, 0x5e, 0x31, 0xec, 0xb2, 0x9a, 0xff, 0xd1, 0xc6, 0x02, 0x8b, 0x8a, 0x52, 0x37, 0x7f,
  0xff, 0xff, 0xf4, 0x60, 0x86, 0x31, 0x94, 0x84, 0x68, 0xcf, 0x9e,
]

test "a drawing that was saved without its step opens, and can be drawn on" {
  (start, stroke) = (copy wide_clock()[..5], wide_clock())
  expect decode(stepless) == [start]

  var history = History.open(stepless)
  history.add(stroke)
  expect decode(history.bytes) == [start, stroke]
  expect history.undo() == stroke and history.bytes == stepless
}
