// In version 4, a stroke has units, which are a scale for each channel. The rest of the codec only
// sees its counts, so a scaled stroke is predicted, borrowed from and held like the tablet's own.

import ./flag { Flag }
import ./point { Point, is_point, point_of, points_of, sample_of, samples_of }
import ./range_coder { Decoder, Encoder, Invalid, Place }
import ./sample { Sample, channel_count }
import ./scale { Scale, unscaled }

pub type Scales = [Scale; channel_count]
pub data Units { scales: Scales = [unscaled; channel_count] }

// Whether each of a stroke's values has a count.
pub spec fn Units.fits(self, samples: [Sample]) -> Bool {
  every channel in 0..channel_count {
    every sample in samples { @scales[channel].has(sample.value(channel)) }
  }
}

// Whether these counts give these samples. Before version 4 there are no units.
pub spec fn stand_for(points: [Point], units: Units?, samples: [Sample]) -> Bool {
  points.size == samples.size and every at, point in points {
    samples[at]
      == if units is some(given) { given.restored(sample_of(point)) } else { sample_of(point) }
  }
}

pub fn counts_of(samples: [Sample], units: Units?) -> List<Point> {
  claim result.size == samples.size and every point in result { is_point(point) }
  claim if units is some(given) {
    not given.fits(samples) or stand_for(result, units, samples)
  } else {
    stand_for(result, units, samples)
  }

  if units is some(given) and not given.is_plain() {
    return samples.map(sample => point_of(given.counted(sample)))
  }

  points_of(samples)
}

pub fn values_of(points: [Point], units: Units?) -> List<Sample> {
  claim stand_for(points, units, result)

  var samples = samples_of(points)
  restore(edit samples, units)
  samples
}

// Turns counts back into values, where they lie.
pub fn restore(edit samples: [Sample], units: Units?) {
  claim every at, counts in old samples {
    samples[at] == if units is some(given) { given.restored(counts) } else { counts }
  }

  given = units else return
  if given.is_plain() {
    prove every sample in samples { given.restored(sample) == sample }
    return
  }

  for edit sample in samples { sample = given.restored(sample) }
}

// Whether the counts are the values.
fn Units.is_plain(self) -> Bool { @scales.all(scale => scale.to == 1) }

fn Units.counted(self, sample: Sample) -> Sample {
  Sample {
    x: i32(@scales[0].count_of(sample.x)),
    y: i32(@scales[1].count_of(sample.y)),
    pressure: i32(@scales[2].count_of(sample.pressure)),
    tilt_x: i32(@scales[3].count_of(sample.tilt_x)),
    tilt_y: i32(@scales[4].count_of(sample.tilt_y)),
    time: @scales[5].count_of(sample.time),
  }
}

// A packer's counts are proved to give its very values, so only those of a forged record can wrap.
pub fn Units.restored(self, counts: Sample) -> Sample {
  Sample {
    x: i32.wrap(@scales[0].value_of(counts.x)),
    y: i32.wrap(@scales[1].value_of(counts.y)),
    pressure: i32.wrap(@scales[2].value_of(counts.pressure)),
    tilt_x: i32.wrap(@scales[3].value_of(counts.tilt_x)),
    tilt_y: i32.wrap(@scales[4].value_of(counts.tilt_y)),
    time: @scales[5].value_of(counts.time),
  }
}

// Each channel has a flag for whether its scale differs from the latest stroke's, and then the
// scale if it does. So units that stay the same cost a fraction of a bit.
pub type UnitCoder {
  pub readonly latest: Scales = [unscaled; channel_count],
  changes: [Flag; channel_count] = [Flag.new(); channel_count],
}

pub fn UnitCoder.new() -> UnitCoder { UnitCoder {} }

pub spec fn UnitCoder.written(self, place: Place, units: Units) -> Place {
  opaque

  claim result.lies_in(place)

  @with_scales(place, units.scales, 0)
}

// The place once the scales from this channel on are written.
spec fn UnitCoder.with_scales(self, place: Place, scales: Scales, channel: Int) -> Place {
  require 0 <= channel <= channel_count
  decreases channel_count - channel
  claim result.lies_in(place)

  if channel == channel_count { return place }
  @with_scales(@with_scale(place, scales[channel], channel), scales, channel + 1)
}

spec fn UnitCoder.with_scale(self, place: Place, scale: Scale, channel: Int) -> Place {
  opaque

  require 0 <= channel < channel_count
  claim result.lies_in(place)

  flagged = @changes[channel].written(place, scale != @latest[channel])
  if scale == @latest[channel] { flagged } else { @latest[channel].written(flagged, scale) }
}

pub fn UnitCoder.write(self, edit encoder: Encoder, units: Units) {
  claim encoder.place() == @written((old encoder).place(), units)

  for channel, scale in units.scales {
    invariant @with_scales(encoder.place(), units.scales, channel)
      == @with_scales((old encoder).place(), units.scales, 0)

    is_changed = scale != @latest[channel]
    @changes[channel].write(edit encoder.interval, edit encoder.words, is_changed)
    if is_changed { @latest[channel].write(edit encoder, scale) }
  }
}

pub fn UnitCoder.read(self, edit decoder: Decoder) -> Units fails Invalid {
  claim decoder.input == old decoder.input
  claim if succeeds { decoder.has_begun() }
  claim every units: Units {
    after = @written((old decoder).place(), units)
    if after.holds(decoder.input) { succeeds and result == units and decoder.place() == after }
  }

  var scales = @latest
  for channel in 0..channel_count {
    invariant decoder.input == old decoder.input and (channel == 0 or decoder.has_begun())
    invariant every units: Units {
      after = @with_scales((old decoder).place(), units.scales, 0)
      if after.holds(decoder.input) {
        @with_scales(decoder.place(), units.scales, channel) == after
          and every done in 0..channel { scales[done] == units.scales[done] }
      }
    }

    scales[channel] = @read_scale(edit decoder, channel)
  }

  Units { scales }
}

inline fn UnitCoder.read_scale(self, edit decoder: Decoder, channel: Int) -> Scale fails Invalid {
  proved require 0 <= channel < channel_count
  claim decoder.input == old decoder.input
  claim if succeeds { decoder.has_begun() }
  claim every scale: Scale {
    after = @with_scale((old decoder).place(), scale, channel)
    if after.holds(decoder.input) { succeeds and result == scale and decoder.place() == after }
  }

  if @changes[channel].read(edit decoder) {
    @latest[channel].read(edit decoder)
  } else {
    @latest[channel]
  }
}

pub fn UnitCoder.learn(edit self, units: Units) {
  for channel, scale in units.scales { @changes[channel].learn(scale != @latest[channel]) }
  @latest = units.scales
}
