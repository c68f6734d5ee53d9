// A section is a run of strokes that are packed with what was learned from those before them in it.
// Each section starts from nothing, so reading or undoing a stroke never decodes more than one.
//
// A stroke's payload has its header, its first sample, and then each step, as a repeat or as
// errors.

import ./block { Block }
import ./guide { Guide }
import ./hatching { Kept, Loan, RecentStrokes, keep }
import ./header { Header, HeaderCoder, section_work }
import ./model { Forecast, Model }
import ./point { Point, points_of, sample_of }
import ./range_coder { Decoder, Encoder, Invalid }
import ./sample { Sample }
import ./unpacker { Unpacker }

pub type Section {
  // This learns from every stroke, even one that borrows. Otherwise it would never see hatching,
  // and a loan could beat it while costing more than a coder that never borrows.
  alone: Box<Model> = Box.of(Model.new()),
  borrowing: Box<Model>? = none,  // This starts as a copy of `alone`.
  pub readonly headers: HeaderCoder = HeaderCoder.new(),
  recent: RecentStrokes = RecentStrokes.new(),
  forecast: Forecast = Forecast {},
}

// A stroke isn't kept if it's long enough to fill a section.
pub data Packed { payload: List<u8>, size_alone: Size, loan: Loan?, kept: Kept? }

pub fn Section.new() -> Section { Section {} }

// Whether the next stroke is the first of a section.
pub fn Section.is_empty(self) -> Bool { @headers.starts_section() }

// Packs the stroke both ways, and keeps the smaller. The block and the spare are scratch space.
pub fn Section.pack(
  edit self,
  edit block: Box<Block>,
  edit spare: Box<Model>,
  samples: [Sample],
) -> Packed {
  tested claim result.size_alone == (old self).size_alone(samples)
  claim if result.loan is none {
    result.payload.size == result.size_alone
  } else {
    result.payload.size < result.size_alone
  }

  stroke = points_of(samples)
  loan = @recent.suggest(stroke)
  if loan is not none and @borrowing is some(model) { spare.value = model.value }

  // This goes first, since its model may start as a copy of the other one.
  borrowing = loan.map(terms => @put_borrowing(edit block, stroke, terms))
  alone = @put_alone(edit block, stroke)
  size_alone = alone.size()
  if borrowing is some(trial) {
    if trial.size() < size_alone {
      return Packed {
        payload: trial.finish(),
        size_alone,
        loan,
        kept: @move_past_new(stroke, loan),
      }
    }

    if @headers.has_borrowed_lately() { swap(edit @model_for(loan), edit spare) }
  }

  Packed { payload: alone.finish(), size_alone, loan: none, kept: @move_past_new(stroke, none) }
}

fn Section.size_alone(self, samples: [Sample]) -> Size {
  var section = copy self, block = Block.new()
  section.put_alone(edit block, points_of(samples)).finish().size
}

// Learns from a stroke just as it did when the stroke was packed.
pub fn Section.relearn(edit self, edit block: Box<Block>, stroke: Kept) {
  if stroke.loan is some(loan) {
    (forecast, guide) = @take_loan(loan, stroke.points.size)
    @model_for(loan).learn_samples(edit block, stroke.points, forecast, guide)
  }

  @alone.learn_samples(edit block, stroke.points, @forecast, Guide.still())
  @move_past(stroke)
}

// Sets the unpacker going on a stroke whose header has been read. The section is then of no use
// until `finish_unpacking` has succeeded.
pub fn Section.start_unpacking(edit self, edit unpacker: Unpacker, header: Header, decoder: Decoder)
    fails Invalid {
  from decoder

  loan = header.loan
    else return unpacker.start(edit @alone, decoder, header.size, @forecast, Guide.still())
  (forecast, guide) = @take_loan(loan, header.size)
  unpacker.start(edit @model_for(loan), decoder, header.size, forecast, guide)
}

pub fn Section.finish_unpacking(
  edit self,
  edit unpacker: Unpacker,
  edit block: Box<Block>,
  loan: Loan?,
) -> Kept fails Invalid {
  stroke = keep(unpacker.finish(edit @model_for(loan)), loan)
  if loan is not none {
    @alone.learn_samples(edit block, stroke.points, @forecast, Guide.still())
  }

  @move_past(stroke)
  stroke
}

fn Section.model_for(self, loan: Loan?) -> edit Box<Model> {
  if loan is none { @alone } else { @borrowing else panic("it's made before it's used") }
}

fn Section.put_alone(edit self, edit block: Box<Block>, stroke: [Point]) -> Encoder {
  var encoder = Encoder.new(stroke.size + 8)
  @headers.write(edit encoder, Header { size: stroke.size, loan: none })
  @alone.put_samples(edit encoder, edit block, stroke, @forecast, Guide.still())
  encoder
}

fn Section.put_borrowing(
  edit self,
  edit block: Box<Block>,
  stroke: [Point],
  loan: Loan,
) -> Encoder {
  (forecast, guide) = @take_loan(loan, stroke.size)
  var encoder = Encoder.new(stroke.size + 8)
  @headers.write(edit encoder, Header { size: stroke.size, loan })
  @model_for(loan).put_samples(edit encoder, edit block, stroke, forecast, guide)
  encoder
}

// Readies the borrowing model, and returns what it needs for a stroke of this size.
fn Section.take_loan(edit self, loan: Loan, size: Size) -> (Forecast, Guide) {
  if @borrowing is none { @borrowing = @alone }
  source = @recent.get(loan.age) else panic("a loan is from a remembered stroke")
  (@forecast_from(source), Guide.new(source, size, loan.is_smoothed))
}

// A stroke is expected to start where the one that it's like did, and when the latest stroke ended.
fn Section.forecast_from(self, source: [Point]) -> Forecast {
  require not source.is_empty()

  Forecast { ..@forecast, start: Sample { ..sample_of(source[0]), time: @forecast.start.time } }
}

fn Section.move_past_new(edit self, take stroke: List<Point>, loan: Loan?) -> Kept? {
  if stroke.size >= section_work {
    self = Section.new()
    return none
  }

  kept = keep(stroke, loan)
  @move_past(kept)
  kept
}

fn Section.move_past(edit self, kept: Kept) {
  stroke = kept.points
  @headers.learn(Header { size: stroke.size, loan: kept.loan })
  if @headers.starts_section() {
    self = Section.new()
    return
  }

  if not @headers.has_borrowed_lately() { @borrowing = none }
  @recent.push(kept)
  last = sample_of(stroke.last() else return)
  @forecast = @forecast_from(stroke)
  @forecast.start.time = last.time
  if stroke.size >= 2 {
    @forecast.interval = last.time -% sample_of(stroke[stroke.size - 2]).time
  }
}
