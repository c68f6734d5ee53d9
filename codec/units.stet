// In version 4, a stroke has units, which are a scale for each channel. The rest of the codec only
// sees its counts, so a scaled stroke is predicted, borrowed from and held like the tablet's own.

import ./flag { Flag }
import ./number { get_number, put_number, with_number }
import ./point { Point, is_point, point_of, sample_of, samples_of, value_in }
import ./range_coder { Decoder, Encoder, Invalid, Place }
import ./sample { Channel, Sample, channel_count }
import ./scale { Scale, unscaled }

pub type Scales = [Scale; channel_count]
pub data Units { scales: Scales = [unscaled; channel_count], stray: Stray? = none }

// One value that's off its channel's scale, and so is written out in full. Without this, one late
// tick would put a stroke's times in nanoseconds, and throw the model off for many strokes after.
pub data Stray { channel: Channel, at: Size, value: Int }

// Whether each of a stroke's values has a count, or is its stray.
pub spec fn Units.fits(self, stroke: [Point]) -> Bool {
  every channel in 0..channel_count { covers(@scales[channel], @stray, stroke, channel) }
}

pub spec fn covers(scale: Scale, stray: Stray?, stroke: [Point], channel: Channel) -> Bool {
  every at, point in stroke {
    if stray is some(odd) and odd.channel == channel and odd.at == at {
      odd.value == value_in(point, channel)
    } else {
      scale.has(value_in(point, channel))
    }
  }
}

// Whether these counts give these samples. Before version 4 there are no units.
pub spec fn stand_for(points: [Point], units: Units?, samples: [Sample]) -> Bool {
  points.size == samples.size and every at, point in points {
    samples[at]
      == if units is some(given) { given.restored(sample_of(point), at) } else { sample_of(point) }
  }
}

pub fn counts_of(take stroke: List<Point>, units: Units?) -> List<Point> {
  claim result.size == (old stroke).size
  claim if (every point in old stroke { is_point(point) }) {
    every point in result { is_point(point) }
  }

  claim if units is some(given) and not given.fits(old stroke) {
    true
  } else {
    stand_for(result, units, (old stroke).map(point => sample_of(point)))
  }

  if units is some(given) and not given.is_plain() {
    return stroke.map(point => point_of(given.counted(sample_of(point))))
  }

  stroke
}

pub fn values_of(points: [Point], units: Units?) -> List<Sample> {
  claim stand_for(points, units, result)

  var samples = samples_of(points)
  restore(edit samples, units)
  samples
}

// Turns counts back into values, where they lie.
pub fn restore(edit samples: [Sample], units: Units?) {
  claim every at, counts in old samples {
    samples[at] == if units is some(given) { given.restored(counts, at) } else { counts }
  }

  given = units else return
  if given.is_plain() { return }
  for at, edit sample in samples { sample = given.restored(sample, at) }
}

// Whether the counts are the values.
fn Units.is_plain(self) -> Bool { @scales.all(scale => scale.to == 1) and @stray is none }

fn Units.counted(self, sample: Sample) -> Sample {
  Sample {
    x: i32(@scales[0].count_of(sample.x)),
    y: i32(@scales[1].count_of(sample.y)),
    pressure: i32(@scales[2].count_of(sample.pressure)),
    tilt_x: i32(@scales[3].count_of(sample.tilt_x)),
    tilt_y: i32(@scales[4].count_of(sample.tilt_y)),
    time: @scales[5].count_of(sample.time),
  }
}

// A packer's counts are proved to give its very values, so only those of a forged record can wrap.
pub inline fn Units.restored(self, counts: Sample, at: Int) -> Sample {
  Sample {
    x: i32.wrap(@value_of(counts.x, 0, at)),
    y: i32.wrap(@value_of(counts.y, 1, at)),
    pressure: i32.wrap(@value_of(counts.pressure, 2, at)),
    tilt_x: i32.wrap(@value_of(counts.tilt_x, 3, at)),
    tilt_y: i32.wrap(@value_of(counts.tilt_y, 4, at)),
    time: @value_of(counts.time, 5, at),
  }
}

inline fn Units.value_of(self, count: Int, channel: Channel, at: Int) -> Int {
  if @stray is some(stray) and stray.at == at and stray.channel == channel { return stray.value }
  @scales[channel].value_of(count)
}

// A first flag is clear if a stroke has the latest stroke's scales and no stray, so that costs a
// fraction of a bit. Otherwise each channel has a flag for whether its scale differs, and then the
// scale if it does. A last flag says whether a stray follows.
pub type UnitCoder {
  pub readonly latest: Scales = [unscaled; channel_count],
  news: Flag = Flag.rare(),
  changes: [Flag; channel_count] = [Flag.new(); channel_count],
  strays: Flag = Flag.new(),
}

pub fn UnitCoder.new() -> UnitCoder { UnitCoder {} }

pub spec fn UnitCoder.written(self, place: Place, units: Units) -> Place {
  opaque

  claim result.lies_in(place)

  flagged = @news.written(place, @is_news(units))
  if @is_news(units) {
    @with_stray(@with_scales(flagged, units.scales, 0), units.stray)
  } else {
    flagged
  }
}

// Whether a stroke has a stray, or scales that the latest one didn't.
pub inline fn UnitCoder.is_news(self, units: Units) -> Bool { units != Units { scales: @latest } }

const channel_bits = 3

spec fn UnitCoder.with_stray(self, place: Place, stray: Stray?) -> Place {
  opaque

  claim result.lies_in(place)

  flagged = @strays.written(place, stray is not none)
  odd = stray else return flagged
  with_number(flagged.with_bits(u64(odd.channel), channel_bits), u64(odd.at))
    .with_bits(u64.wrap(odd.value), 64)
}

// The place once the scales from this channel on are written.
spec fn UnitCoder.with_scales(self, place: Place, scales: Scales, channel: Int) -> Place {
  require 0 <= channel <= channel_count
  decreases channel_count - channel
  claim result.lies_in(place)

  if channel == channel_count { return place }
  @with_scales(@with_scale(place, scales[channel], channel), scales, channel + 1)
}

spec fn UnitCoder.with_scale(self, place: Place, scale: Scale, channel: Int) -> Place {
  opaque

  require 0 <= channel < channel_count
  claim result.lies_in(place)

  flagged = @changes[channel].written(place, scale != @latest[channel])
  if scale == @latest[channel] { flagged } else { @latest[channel].written(flagged, scale) }
}

pub fn UnitCoder.write(self, edit encoder: Encoder, units: Units) {
  claim encoder.place() == @written((old encoder).place(), units)

  is_news = @is_news(units)
  @news.write(edit encoder.interval, edit encoder.words, is_news)
  if not is_news { return }

  spec flagged = encoder.place()
  for channel, scale in units.scales {
    invariant @with_scales(encoder.place(), units.scales, channel)
      == @with_scales(flagged, units.scales, 0)

    is_changed = scale != @latest[channel]
    @changes[channel].write(edit encoder.interval, edit encoder.words, is_changed)
    if is_changed { @latest[channel].write(edit encoder, scale) }
  }

  @strays.write(edit encoder.interval, edit encoder.words, units.stray is not none)
  stray = units.stray else return
  encoder.put_bits(u64(stray.channel), channel_bits)
  put_number(edit encoder, u64(stray.at))
  encoder.put_bits(u64.wrap(stray.value), 64)
}

pub fn UnitCoder.read(self, edit decoder: Decoder) -> Units fails Invalid {
  claim decoder.input == old decoder.input
  claim if succeeds { decoder.has_begun() }
  claim every units: Units {
    after = @written((old decoder).place(), units)
    if after.holds(decoder.input) { succeeds and result == units and decoder.place() == after }
  }

  if not @news.read(edit decoder) { return Units { scales: @latest } }
  scales = @read_scales(edit decoder)
  Units { scales, stray: @read_stray(edit decoder) }
}

inline fn UnitCoder.read_scales(self, edit decoder: Decoder) -> Scales fails Invalid {
  claim decoder.input == old decoder.input
  claim every given: Scales {
    after = @with_scales((old decoder).place(), given, 0)
    if after.holds(decoder.input) { succeeds and result == given and decoder.place() == after }
  }

  var scales = @latest
  for channel in 0..channel_count {
    invariant every given: Scales {
      after = @with_scales((old decoder).place(), given, 0)
      if after.holds(decoder.input) {
        @with_scales(decoder.place(), given, channel) == after
          and every done in 0..channel { scales[done] == given[done] }
      }
    }

    scales[channel] = @read_scale(edit decoder, channel)
  }

  scales
}

inline fn UnitCoder.read_scale(self, edit decoder: Decoder, channel: Int) -> Scale fails Invalid {
  proved require 0 <= channel < channel_count
  claim decoder.input == old decoder.input
  claim every scale: Scale {
    after = @with_scale((old decoder).place(), scale, channel)
    if after.holds(decoder.input) { succeeds and result == scale and decoder.place() == after }
  }

  if @changes[channel].read(edit decoder) {
    @latest[channel].read(edit decoder)
  } else {
    @latest[channel]
  }
}

inline fn UnitCoder.read_stray(self, edit decoder: Decoder) -> Stray? fails Invalid {
  claim decoder.input == old decoder.input
  claim if succeeds { decoder.has_begun() }
  claim every stray: Stray? {
    after = @with_stray((old decoder).place(), stray)
    if after.holds(decoder.input) { succeeds and result == stray and decoder.place() == after }
  }

  if not @strays.read(edit decoder) { return none }
  channel = Channel.of(Int(decoder.get_bits(channel_bits))) else fail Invalid {}
  at = get_number(edit decoder)
  if at > Size.largest() { fail Invalid {} }
  Stray { channel, at: Int(at), value: Int.wrap(decoder.get_bits(64)) }
}

pub fn UnitCoder.learn(edit self, units: Units) {
  is_news = @is_news(units)
  @news.learn(is_news)
  if not is_news { return }
  for channel, scale in units.scales { @changes[channel].learn(scale != @latest[channel]) }
  @strays.learn(units.stray is not none)
  @latest = units.scales
}
