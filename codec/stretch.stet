// What a caller can say about numbers that were scaled by something other than a whole step.

import ./sample { Sample, channel_count }
import ./scale { Scale, max_stretch }

// `down` is toward minus infinity, and with `nearest`, halves go up.
pub type Rounding = down | nearest

// It says that each value is offset + round(k × to / from), for some whole k.
pub type Stretch {
  pub readonly from: Int,
  pub readonly to: Int,
  pub readonly offset: i32,
  pub readonly rounding: Rounding,
} where 1 <= from <= to <= max_stretch

pub data InvalidStretch { from: Int, to: Int, offset: Int }

pub InvalidStretch is Shown {
  fn text(self) -> Text {
    "a stretch needs 1 <= from <= to <= {max_stretch} and a 32-bit offset, but this is from {@from} to {@to} with offset {@offset}"
  }
}

pub fn Stretch.new(from: Int, to: Int, offset: Int, rounding: Rounding) -> Stretch
    fails InvalidStretch {
  claim never panics
  claim succeeds == (1 <= from <= to <= 16_777_216 and -(1 << 31) <= offset < 1 << 31)
  claim if succeeds {
    result.from == from
      and result.to == to
      and result.offset == offset
      and result.rounding == rounding
  }

  position = i32.of(offset) else fail InvalidStretch { from, to, offset }
  if not (1 <= from <= to <= max_stretch) { fail InvalidStretch { from, to, offset } }
  Stretch { from, to, offset: position, rounding }
}

// The value that a stretch gives for k.
pub spec fn Stretch.value(self, k: Int) -> Int {
  @offset + match @rounding {
    :down => (k * @to).floor_div(@from)
    :nearest => (2 * k * @to + @from).floor_div(2 * @from)
  }
}

// It has the same values, though it counts them from another start.
fn Stretch.scale(self) -> Scale {
  half = if @rounding is :nearest { @from / 2 } else { 0 }
  Scale { from: @from, to: @to, phase: (@from * @offset + half).floor_mod(@to) }
}

// The numbers of a sample that can be stretched, in the order of their channels.
pub type Field = x | y | pressure | tilt_x | tilt_y

pub data Stretches {
  x: Stretch? = none,
  y: Stretch? = none,
  pressure: Stretch? = none,
  tilt_x: Stretch? = none,
  tilt_y: Stretch? = none,
}

pub fn Stretches.get(self, field: Field) -> Stretch? {
  match field {
    :x => @x
    :y => @y
    :pressure => @pressure
    :tilt_x => @tilt_x
    :tilt_y => @tilt_y
  }
}

// For each channel, the scale of a stretch that was given and fits.
pub type Offers = [Scale?; channel_count]
pub const no_offers: Offers = [none; channel_count]

// Returns the stretches that fit a stroke, and the fields of those that don't.
pub fn sort_out(stretches: Stretches, samples: [Sample]) -> (Offers, List<Field>) {
  var offers = no_offers, misfits = List<Field>()
  for channel, field in Field.all {
    scale = (stretches.get(field) else continue).scale()
    if samples.all(sample => scale.has(sample.value(channel))) {
      offers[channel] = scale
    } else {
      misfits.push(field)
    }
  }

  (offers, misfits)
}
