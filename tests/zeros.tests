// A power cut can leave a file at its full length, with zeros for what wasn't yet written.

import penstroke { History, ReadError, Sample }
import ./helpers { arc, failure_of, flips_of, history_in, history_of, replay, three_lines }

// The three lines in version 4. In version 2 they start at the same places.
const drawing: List<u8> = [
  0x50, 0x45, 0x4e, 0x04, 0xf4, 0x14, 0x12, 0x47, 0x85, 0xc8, 0x45, 0x5e, 0x06, 0x3e, 0xdb, 0xf1,
  0x6b, 0x55, 0x95, 0x62, 0x5e, 0xbf, 0x15, 0x7c, 0xa1, 0x8f, 0x65, 0xbf, 0x1d, 0xee, 0x0e, 0x80,
  0x13, 0x66, 0xf1, 0x91, 0x53, 0x8d, 0xf8, 0x75, 0xbf, 0x65, 0xf5, 0xc0, 0xf6, 0x94, 0xce, 0x5f,
  0xec, 0x0c, 0x80, 0x27, 0xab, 0x38, 0x13, 0xaa, 0xde, 0x25, 0x5c, 0xd1, 0xdf, 0xfe, 0x5b, 0x99,
  0x2f,
]

const starts = [4, 29, 48]

// A sound drawing of one dot, whose check ends in a zero.
const dotted: List<u8> = [
  0x50, 0x45, 0x4e, 0x04, 0xea, 0x0a, 0x03, 0x68, 0xa8, 0x89, 0xfa, 0xba, 0xca, 0xc1, 0xde, 0xe1,
  0xeb, 0xbd, 0x00,
]

fn dot(x: i32) -> List<Sample> { [Sample { x, y: 20, pressure: 300, time: 0 }] }

fn zeros(count: Size) -> List<u8> { List.filled(count, u8(0)) }

fn zeroed(take bytes: List<u8>, from: Size, to: Size) -> List<u8> {
  bytes[from..to].fill(0)
  bytes
}

test "a save that ends in zeros is cut short, and can be made again" {
  strokes = three_lines()
  whole = each(drawing, history_in(2, strokes).bytes)
  for at in 4..65 {
    kept = starts.count(start => start <= at) - 1
    bytes = zeroed(whole, at, 65)
    expect replay(bytes) == (strokes[..kept], :truncated(starts[kept]))

    var history = History.open(bytes[..starts[kept]])
    for stroke in strokes[kept..] { history.add(stroke) }
    expect history.bytes == whole
  }

  expect replay(zeroed(whole, 3, 65)) == ([], :unknown_format)
}

test "zeros may run past the drawing's end" {
  set_time_limit(120s)

  expect replay(drawing + zeros(each(1, 10_000_000))) == (three_lines(), :truncated(65))
  expect replay(concat([drawing[..40], zeros(4096)])) == (three_lines()[..1], :truncated(29))
}

test "zeros that aren't at the end are damage, and those that are don't hide any" {
  strokes = three_lines()
  expect replay(zeroed(drawing, 52, 58)) == (strokes[..2], :damaged(48))
  expect replay(zeroed(drawing, 40, 48)) == (strokes[..1], :damaged(29))
  expect replay(drawing + zeros(8) + [0xff]) == (strokes, :damaged(65))

  var bytes = zeroed(drawing, 55, 65)
  bytes[10..12].fill(0xff)
  expect replay(bytes) == ([], :damaged(4))
}

test "a stroke whose check ends in a zero is whole" {
  expect replay(dotted) == ([dot(333)], none)
  expect replay(dotted + zeros(5)) == ([dot(333)], :truncated(19))
}

test "a flip in a stroke whose check ends in a zero is still damage" {
  later = zeros(each(0, 5))
  for (_, bytes) in flips_of(dotted + later, 4, dotted.size) {
    expect replay(bytes) == ([], :damaged(4))
  }
}

test "zeros that wipe out just one bit are the same as a flip, and so are damage" {
  var flips = 0
  for x in 0..200 {
    whole = history_of([dot(i32(x))]).bytes
    last = whole[whole.size - 1]
    if last == 0 { continue }
    is_flip = (last & (last - 1)) == 0
    failure: ReadError = if is_flip { :damaged(4) } else { :truncated(4) }
    expect replay(zeroed(whole, whole.size - 1, whole.size)) == ([], failure)
    flips += Int(is_flip)
  }

  expect flips > 0
}

test "a stroke that one flipped bit would mend is damaged, whatever zeros follow it" {
  whole: List<u8> = [
    0x50, 0x45, 0x4e, 0x04, 0xe8, 0x08, 0x02, 0xe6, 0x15, 0xce, 0x28, 0xfa, 0x3f, 0x78, 0x44, 0xa9,
    0x02,
  ]

  expect history_of([dot(38)]).bytes == whole
  expect replay(zeroed(whole, 16, 17) + zeros(each(0, 100))) == ([], :damaged(4))
  expect replay(zeroed(whole, 15, 17)) == ([], :truncated(4))
}

test "a limit only counts the strokes before the zeros" {
  bytes = zeroed(drawing, 55, 65)
  expect replay(bytes, max_samples: 16) == (three_lines()[..2], :truncated(48))
  expect replay(bytes, max_samples: 15) == (three_lines()[..1], :too_many_samples(29))
}

test "in version 1, zeros at the end are damage" {
  expect replay(history_in(1, three_lines()).bytes + zeros(8)) == (three_lines(), :damaged(50))
}

test "zeros at the end of a file aren't read as strokes" {
  version: u8 = each(1, 2, 4)
  bytes = history_in(version, [arc(5)]).bytes
  expect failure_of(bytes + [0, 0, 0])
    == if version == 1 { :damaged(bytes.size) } else { :truncated(bytes.size) }
}
