// What a caller can say about numbers that were scaled by something other than a whole number.

part proofs/stretch

import ./sample { Channel, Sample, channel_count, time_channel }
import ./scale { Scale, max_stretch }

// `down` is toward minus infinity, and with `nearest`, halves go up.
pub type Rounding = down | nearest

// It says that each value is offset + round(k × to / from), for some whole k.
pub type Stretch {
  pub readonly from: Int,
  pub readonly to: Int,
  pub readonly offset: i32,
  pub readonly rounding: Rounding,
} where 1 <= from <= to <= max_stretch

pub data InvalidStretch { from: Int, to: Int, offset: Int }

pub InvalidStretch is Shown {
  fn text(self) -> Text {
    "a stretch needs 1 <= from <= to <= {max_stretch} and a 32-bit offset, but this is from {@from} to {@to} with offset {@offset}"
  }
}

pub fn Stretch.new(from: Int, to: Int, offset: Int, rounding: Rounding) -> Stretch
    fails InvalidStretch {
  claim never panics
  claim succeeds == (1 <= from <= to <= 16_777_216 and -(1 << 31) <= offset < 1 << 31)
  claim if succeeds {
    result.from == from
      and result.to == to
      and result.offset == offset
      and result.rounding == rounding
  }

  position = i32.of(offset) else fail InvalidStretch { from, to, offset }
  if not (1 <= from <= to <= max_stretch) { fail InvalidStretch { from, to, offset } }
  Stretch { from, to, offset: position, rounding }
}

// The value that a stretch gives for k.
spec fn Stretch.value(self, k: Int) -> Int {
  @offset + match @rounding {
    :down => (k * @to).floor_div(@from)
    :nearest => (2 * k * @to + @from).floor_div(2 * @from)
  }
}

spec fn Stretch.gives(self, value: Int) -> Bool {
  any k: Int { @value(k) == value }
}

// It has the same values, though it counts them from another start.
fn Stretch.scale(self) -> Scale {
  Scale { from: @from, to: @to, phase: (@from * @offset + @half()).floor_mod(@to) }
}

// Adding this before a division rounds it the stretch's way.
fn Stretch.half(self) -> Int {
  if @rounding is :nearest { @from / 2 } else { 0 }
}

// The numbers of a sample that can be stretched, in the order of their channels.
pub type Field = x | y | pressure | tilt_x | tilt_y

pub data Stretches {
  x: Stretch? = none,
  y: Stretch? = none,
  pressure: Stretch? = none,
  tilt_x: Stretch? = none,
  tilt_y: Stretch? = none,
}

fn Stretches.get(self, field: Field) -> Stretch? {
  match field {
    :x => @x
    :y => @y
    :pressure => @pressure
    :tilt_x => @tilt_x
    :tilt_y => @tilt_y
  }
}

// This is for claims and tests.
pub fn without(stretches: Stretches, field: Field) -> Stretches {
  claim every other: Field {
    result.get(other) == if other == field { none } else { stretches.get(other) }
  }

  match field {
    :x => Stretches { ..stretches, x: none }
    :y => Stretches { ..stretches, y: none }
    :pressure => Stretches { ..stretches, pressure: none }
    :tilt_x => Stretches { ..stretches, tilt_x: none }
    :tilt_y => Stretches { ..stretches, tilt_y: none }
  }
}

// Whether a field has a stretch, and a value that doesn't have its form.
pub spec fn is_misfit(stretches: Stretches, field: Field, samples: [Sample]) -> Bool {
  stretches.get(field) is some(stretch)
    and any sample in samples { not stretch.gives(sample.value(Int(field))) }
}

// For each channel, the scale of a stretch that was given and fits.
pub type Offers = [Scale?; channel_count]
pub const no_offers: Offers = [none; channel_count]

spec fn Stretches.offer(self, field: Field, samples: [Sample]) -> Scale? {
  if is_misfit(self, field, samples) { none } else { @get(field).map(stretch => stretch.scale()) }
}

// Returns the stretches that fit a stroke, and the fields of those that don't.
pub fn sort_out(stretches: Stretches, samples: [Sample]) -> (Offers, List<Field>) {
  claim every field: Field {
    result.1.has(field) == is_misfit(stretches, field, samples)
      and result.0[Int(field)] == stretches.offer(field, samples)
  }

  claim result.0[time_channel] is none

  var offers = no_offers, misfits = List<Field>()
  for channel, field in Field.all {
    invariant every other: Field {
      is_done = Int(other) < channel
      misfits.has(other) == (is_done and is_misfit(stretches, other, samples))
        and offers[Int(other)] == if is_done { stretches.offer(other, samples) } else { none }
    }

    stretch = stretches.get(field) else continue
    if stretch.fits(samples, channel) {
      offers[channel] = stretch.scale()
    } else {
      misfits.push(field)
    }
  }

  (offers, misfits)
}

fn Stretch.fits(self, samples: [Sample], channel: Channel) -> Bool {
  proved require channel != time_channel
  claim result == every sample in samples { @gives(sample.value(channel)) }

  scale = @scale()
  prove every sample in samples {
    scale.has(sample.value(channel)) == @gives(sample.value(channel))
  } by {
    @has_its_values(i32(sample.value(channel)))
  }

  samples.all(sample => scale.has(sample.value(channel)))
}
