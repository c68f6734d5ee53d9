// A section is a run of strokes that are packed with what was learned from those before them in it.
// Each section starts from nothing, so reading or undoing a stroke never decodes more than one.

import ./guide { Guide }
import ./model { Forecast, Model, TooLong }
import ./range_coder { Decoder, Encoder, Invalid }
import ./sample { Sample }

// A section ends once it takes this much work to decode. A sample counts as 1.
const section_work = 1 << 15
const work_per_stroke = 16

pub type Section { model: Model = Model.new(), forecast: Forecast = Forecast {}, work: Int = 0 }

pub fn Section.new() -> Section { Section {} }

// Whether the next stroke is the first of a section.
pub fn Section.is_empty(self) -> Bool { @work == 0 }

pub fn Section.pack(edit self, stroke: [Sample]) -> List<u8> {
  var encoder = Encoder.new()
  @model.put_size(edit encoder, stroke.size, @forecast)
  @model.put_samples(edit encoder, stroke, @forecast, Guide.still())
  @move_past(stroke)
  encoder.finish()
}

// After a failure, the section is of no further use.
pub fn Section.unpack(edit self, payload: [u8], max_size: Size) -> List<Sample>
    fails Invalid | TooLong {
  var decoder = Decoder.new(payload)
  size = @model.get_size(edit decoder, @forecast, max_size)
  stroke = @model.get_samples(edit decoder, size, @forecast, Guide.still())
  decoder.finish()
  @move_past(stroke)
  stroke
}

fn Section.move_past(edit self, stroke: [Sample]) {
  @work += work_per_stroke + stroke.size
  if @work >= section_work {
    self = Section.new()
    return
  }

  // The next stroke is expected to start where this one started, and when this one ended.
  last = stroke.last() else return
  @forecast.size = stroke.size
  @forecast.start = Sample { ..stroke[0], time: last.time }
  if stroke.size >= 2 {
    @forecast.interval = last.time -% stroke[stroke.size - 2].time
  }
}
