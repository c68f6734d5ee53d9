// Checks the sizes of whole drawings whose numbers are scaled.

import crc
import penstroke { History, Reader, Sample, Stretch, Stretches, decode }
import ../../demo/artist { Artist, Tablet, coarse_tablet, noisy_tablet }
import ../../demo/sketch { sketch, stepped, window_stretches, windowed, zoomed }
import ../helpers { Drawing, ensure, history_in }

fn main() {
  check_the_sketch()
  check_the_windowed_sketch()
  check_wide_steps()
  check_a_wrong_stretch()
  check_changing_stretches()
  check_second_strays()
  check_rectangles()
  check_scaling("the sketch", sketch())
  check_scaling("the coarse tablet", day_on(coarse_tablet))
  for (name, tablet) in [("the fine tablet", Tablet {}), ("the noisy tablet", noisy_tablet)] {
    strokes = day_on(tablet)
    check_size(name, drawn(strokes), size_in_version_2(strokes), max_percent: 1)
  }
}

fn check_the_sketch() {
  own = sketch()
  steps = own.map(stroke => stepped(stroke))
  ensure(
    own[21][2] == Sample { x: 849, y: 635, pressure: 116, tilt_x: 30, time: 21_015 },
    "it's the sketch",
  )
  ensure(
    size_in_version_2(own) == 87_633 and size_in_version_2(steps) == 290_716,
    "version 2 keeps its sizes",
  )
  ensure(loans_in(drawn(steps)) >= 750, "stepped hatching borrows")

  misled = drawn(own, window_stretches())
  ensure(misled.lifts.all(lift => lift.misfits == [:x, :y, :pressure]), "misfits are reported")
  ensure(misled.bytes == drawn(own).bytes, "misfits change nothing")
  ensure(loans_in(misled) >= 750, "the tablet's own hatching borrows")
}

fn check_the_windowed_sketch() {
  (strokes, stretches) = (sketch().map(windowed), window_stretches())
  sample = Sample { x: 9034, y: 6681, pressure: 7431, tilt_x: 3000, time: 21_015_123_456 }
  ensure(
    strokes[21][2] == sample and size_in_version_2(strokes) == 241_698,
    "it's the windowed sketch",
  )

  whole = drawn(strokes, stretches)
  ensure(whole.lifts.all(lift => lift.misfits.is_empty()), "the stretches fit")
  ensure(loans_in(whole) >= 750, "stretched hatching borrows")

  var history = History.open(whole.bytes)
  for _ in 0..600 { history.undo() }
  ensure(history.bytes == drawn(strokes[..400], stretches).bytes, "undo leaves no trace")
  for stroke in strokes[400..] { history.add_stretched(stroke, stretches) }
  ensure(history.bytes == whole.bytes, "redoing gives the same stream")

  strayed = with_strays(strokes, channel: 2)
  var tidy = History.new()
  for at, stroke in strayed {
    tidy.add_stretched(
      stroke,
      if at % 50 == 49 { Stretches { ..stretches, pressure: none } } else { stretches },
    )
  }

  misled = drawn(strayed, stretches)
  ensure(misled.bytes == tidy.bytes and misled.bytes.size <= 96_396, "a stray value costs little")
  for at, lift in misled.lifts {
    ensure(
      lift.misfits == if at % 50 == 49 { [:pressure] } else { [] },
      "just the strays are reported",
    )
  }
}

fn check_wide_steps() {
  own = drawn(sketch()).bytes
  ensure(own.size == 87_669 and crc.crc32(0, own) == 0x7457_e607, "the sketch keeps its bytes")
  for step in [4_294_967_295, 4_294_967_297] {
    slowed =
      sketch().map(stroke => stroke.map(sample => Sample { ..sample, time: step * sample.time }))
    ensure(drawn(slowed).bytes.size <= 88_000, "a time step of {step} is found")
  }
}

// README.md quotes the sizes in these four.
fn check_a_wrong_stretch() {
  wrong = Stretch.new(44_704, 45_000, 0, :down)
  misled = drawn(sketch(), Stretches { x: wrong, y: wrong, pressure: wrong })
  ensure(misled.bytes.size == 99_377, "a wrong stretch costs 13%")
}

fn check_changing_stretches() {
  var given = History.new(), strokes = List<List<Sample>>()
  for k, whole in sketch() {
    to = 491_520 + 100 * k
    stroke = whole[20..25].map(sample => Sample {
      ..sample,
      x: i32((sample.x * to).floor_div(44_704) - 300),
      y: i32((sample.y * to).floor_div(44_704) - 300),
    })

    stretch = Stretch.new(44_704, to, -300, :down)
    added = given.add_stretched(stroke, Stretches { x: stretch, y: stretch })
    ensure(added.misfits.is_empty(), "the stretches fit")
    strokes.push(stroke)
  }

  check_reading(given.bytes, strokes)
  ensure(given.bytes.size == 36_952 and drawn(strokes).bytes.size == 17_482, "they double the size")
}

fn check_second_strays() {
  var strokes = sketch().map(stroke => stepped(stroke))
  before = drawn(strokes).bytes.size
  for k in 9..strokes.size by 10 {
    for at in [3, 7] { strokes[k][at].time += 137_000 }
  }

  ensure(before == 87_810 and drawn(strokes).bytes.size == 98_200, "second strays cost 12%")
}

fn check_rectangles() {
  strokes = List.filled_by(1000, k => {
    (a, b) = (k.pow(2) % 4999, k.pow(3) % 3001)
    (c, d) = (a + 10 + 37 * k % 890, b + 10 + k.pow(2) % 887)
    (xs, ys) = ([a, c, c, a, a], [b, b, d, d, b])
    List.filled_by(5, i => Sample {
      x: i32(xs[i]),
      y: i32(ys[i]),
      pressure: 500,
      time: 1000 * k + i,
    })
  })

  ensure(
    size_in_version_2(strokes) == 14_894 and drawn(strokes).bytes.size == 16_228,
    "they grow by 9%",
  )
}

// Adds 1 to one number of one sample in every fiftieth stroke.
fn with_strays(sound: [List<Sample>], channel: Int) -> List<List<Sample>> {
  var strokes = copy sound
  for at in 49..strokes.size by 50 {
    edit sample = strokes[at][30 % strokes[at].size]
    match channel {
      0 => sample.x += 1
      1 => sample.y += 1
      2 => sample.pressure += 1
      3 => sample.tilt_x += 1
      4 => sample.tilt_y += 1
      else => sample.time += 1
    }
  }

  strokes
}

fn check_scaling(name: Str, own: [List<Sample>]) {
  (steps, stretched) = (own.map(stroke => stepped(stroke)), own.map(windowed))
  baseline = size_in_version_2(own)
  check_size(name, drawn(own), baseline, max_percent: 1)
  check_size("{name}, stepped", drawn(steps), baseline, max_percent: 3)
  check_size("{name}, windowed", drawn(stretched, window_stretches()), baseline, max_percent: 3)
  check_size("{name}, zoomed", drawn(zoomed(own)), baseline, max_percent: 10)

  // These have stretches in their first three channels, and whole steps in the others.
  for channel in 0..6 {
    strayed = drawn(with_strays(stretched, channel), window_stretches())
    check_size("{name}, with strays in channel {channel}", strayed, baseline, max_percent: 10)
  }
}

fn check_size(name: Str, drawing: Drawing, baseline: Int, max_percent: Int) {
  size = drawing.bytes.size
  extra = (100.0 * F64(size - baseline) / F64(baseline)).to_fixed(2)
  Console.print(
    "{name}: {size} bytes, which is {extra}% over {baseline}, and {loans_in(drawing)} borrow"
  )
  ensure(100 * size <= (100 + max_percent) * baseline, "{name} takes at most {max_percent}% more")
}

fn day_on(tablet: Tablet) -> List<List<Sample>> {
  var artist = Artist.new(1, tablet)
  artist.drawing(50_000)
}

// Version 2 has no steps or stretches, so it shows what they cost or save.
fn size_in_version_2(strokes: [List<Sample>]) -> Int { history_in(2, strokes).bytes.size }

// A new drawing of these strokes, once it's checked.
fn drawn(strokes: [List<Sample>], stretches: Stretches = Stretches {}) -> Drawing {
  drawing = Drawing.new(4, strokes, stretches)
  ensure(drawing.bytes.size == 4 + drawing.lifts.sum(lift => lift.cost.size), "the sizes add up")
  check_reading(drawing.bytes, strokes)
  drawing
}

// `get` and deep undos are slow, so they're only tried on some of the strokes.
fn check_reading(bytes: [u8], strokes: [List<Sample>]) {
  ensure(decode(bytes) == strokes, "the drawing decodes")
  ensure(Reader.new(bytes).list() == strokes, "the drawing replays")
  var opened = History.open(bytes)
  for at in 0..strokes.size by max(strokes.size / 50, 1) {
    ensure(opened.get(at) == strokes[at], "get returns the stroke")
  }

  for stroke in reverse strokes.last_items(1000) {
    ensure(opened.undo() == stroke, "undo returns the stroke")
  }
}

fn loans_in(drawing: Drawing) -> Int {
  drawing.lifts.count(lift => lift.cost.borrowed_from is not none)
}
