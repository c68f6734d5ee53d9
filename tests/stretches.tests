// Which stretches fit, are refused or are used. programs/scaled.stet has the sizes of whole
// drawings.

import penstroke { Field, History, InvalidStretch, Rounding, Sample, Stretch, Stretches, decode }
import ../codec/stretch { without }
import ../demo/sketch { sketch }
import ./helpers { Drawing, blank_in }

// Checks that the stroke comes back, and returns the stretches that didn't fit it.
fn misfits_of(stroke: [Sample], stretches: Stretches) -> List<Field> {
  var history = History.new()
  added = history.add_stretched(stroke, stretches)
  expect decode(history.bytes) == [stroke] and history.get(0) == stroke and history.undo() == stroke
  added.misfits
}

fn tilting(tilts: [i32]) -> List<Sample> {
  tilts.map(tilt_x => Sample { x: 0, y: 0, pressure: 0, tilt_x, time: 0 })
}

fn fits(tilts: [i32], stretch: Stretch) -> Bool {
  misfits = misfits_of(tilting(tilts), Stretches { tilt_x: stretch })
  expect misfits == [] or misfits == [:tilt_x]
  misfits.is_empty()
}

test "a stretch fits by its rounding and its offset" {
  rounding = each(Rounding.all)
  expect fits([-3, 0, 2, 5], Stretch.new(2, 5, 0, rounding)) == (rounding == :down)
  expect fits([-2, 0, 3, 5], Stretch.new(2, 5, 0, rounding)) == (rounding == :nearest)
  expect fits([-1, 1, 4, 6], Stretch.new(2, 5, 1, rounding)) == (rounding == :nearest)
  expect fits([], Stretch.new(2, 5, each(0, 1), rounding))
}

test "a stretch that's out of range is refused" {
  (from, to, offset) = each(
    (0, 5, 0),
    (6, 5, 0),
    (1, 16_777_217, 0),
    (-5, -1, 0),
    (2, 5, 1 << 31),
    (2, 5, -(1 << 31) - 1),
    (Int.min_value(), Int.max_value(), Int.min_value()),
  )
  expect Stretch.new(from, to, offset, each(Rounding.all)) fails InvalidStretch { .. }
}

test "a refusal says what a stretch needs" {
  _ = Stretch.new(6, 5, 0, :down) catch failure {
    expect failure.text()
      == "a stretch needs 1 <= from <= to <= 16777216 and a 32-bit offset, but this is from 6 to 5 with offset 0"
    return
  }

  panic("the stretch was made")
}

test "misfits are in the order of a sample's fields" {
  even = Stretch.new(1, 2, 0, :down)
  stretches = Stretches { x: even, y: even, pressure: even, tilt_x: even, tilt_y: even }
  ones = Sample { x: 1, y: 1, pressure: 1, tilt_x: 1, tilt_y: 1, time: 0 }
  expect misfits_of([ones], stretches) == [:x, :y, :pressure, :tilt_x, :tilt_y]
  expect misfits_of([Sample { ..ones, x: 2, y: 2, pressure: 2, tilt_x: 2 }], stretches) == [:tilt_y]
}

test "a stretch reaches the ends of every range" {
  stroke = [
    Sample { x: i32.min_value(), y: 0, pressure: 0, time: Int.min_value() },
    Sample { x: i32.max_value(), y: 0, pressure: 0, time: Int.max_value() },
  ]

  (from, to, offset, is_fit) = each(
    (1, 3, 2_147_483_647, true),
    (16_777_216, 16_777_216, 2_147_483_647, true),
    (1, 16_777_216, 0, false),
  )
  stretches = Stretches { x: Stretch.new(from, to, offset, :down) }

  // It takes a longer stroke for the stretch to be used.
  for samples in [copy stroke[..], List.filled(9, copy stroke[..]).join([])] {
    expect misfits_of(samples, stretches) == if is_fit { [] } else { [:x] }
  }
}

// The values of a stretch, straight from its definition.
fn value_of(stretch: Stretch, k: Int) -> Int {
  (whole, rest) =
    ((k * stretch.to).floor_div(stretch.from), (k * stretch.to).floor_mod(stretch.from))
  stretch.offset + whole + Int(stretch.rounding == :nearest and 2 * rest >= stretch.from)
}

test "a value fits just when it has the stretch's form" (stretch: Stretch, value: i32) {
  near = (Int(value) - stretch.offset) * stretch.from / stretch.to
  values = List.filled_by(7, at => value_of(stretch, near + at - 3))
  expect fits([value], stretch) == values.has(value)
  expect fits(values.filter_map(number => i32.of(number)), stretch)
}

test "any strokes come back with any stretches, and misfits change nothing" (
  lifts: List<(List<Sample>, Stretches)>,
) {
  var history = blank_in(each(2, 4)), tidy = copy history
  for (stroke, stretches) in lifts {
    added = history.add_stretched(stroke, stretches)
    var fitting = stretches
    for field in added.misfits { fitting = without(fitting, field) }
    tidy_added = tidy.add_stretched(stroke, fitting)
    expect tidy_added.cost == added.cost and tidy_added.misfits.is_empty()
  }

  expect history.bytes == tidy.bytes and decode(history.bytes) == lifts.map(lift => lift.0)
}

test "even a slight stretch is used" {
  own = sketch(12)
  stretch = Stretch.new(100, 101, 0, :down)
  strokes = own.map(stroke => stroke.map(sample => Sample {
    ..sample,
    y: i32(value_of(stretch, sample.y)),
  }))

  expect Drawing.new(4, strokes, Stretches { y: stretch }).bytes.size
    < Drawing.new(4, strokes, Stretches {}).bytes.size - 12
}

test "a stretch that fits doesn't hide a larger step" {
  stroke = tilting(List.filled_by(20, at => i32(100 * at * at)))
  loose = Stretches { tilt_x: Stretch.new(each(1, 3), each(3, 4), 0, :down) }
  expect Drawing.new(4, [stroke], loose).bytes == Drawing.new(4, [stroke], Stretches {}).bytes
}
