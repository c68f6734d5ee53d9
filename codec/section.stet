// A section is a run of strokes that are packed with what was learned from those before them in it.
// Each section starts from nothing, so reading or undoing a stroke never decodes more than one.
//
// A stroke's payload is range coded, and has:
//
//   1 bit    whether it borrows
//   5 bits   if so, its source's age, and whether the source is smoothed
//   then     its number of samples, its first sample, and then each step, as a repeat or as errors

import ./block { Block }
import ./guide { Guide, can_guide }
import ./hatching { Kept, Loan, RecentStrokes, age_bits, keep }
import ./model { Forecast, Model, TooLong }
import ./point { Point, points_of, sample_of }
import ./range_coder { Decoder, Encoder, Invalid }
import ./sample { Sample }

// A section ends once it takes this much work to decode.
const section_work = 1 << 15

pub fn work_of(stroke_size: Size) -> Int { 16 + stroke_size }

// After this many strokes without borrowing, what was learned from borrowing is dropped. It only
// learns when it wins, so it could otherwise be stuck with bad habits that keep it from winning.
const patience = 16

pub type Section {
  // This learns from every stroke, even one that borrows. Otherwise it would never see hatching,
  // and a loan could beat it while costing more than a coder that never borrows.
  alone: Box<Model> = Box.of(Model.new()),
  borrowing: Box<Model>? = none,  // This starts as a copy of `alone`.
  strokes_since_loan: Int = 0,
  recent: RecentStrokes = RecentStrokes.new(),
  forecast: Forecast = Forecast {},
  work: Int = 0,
}

// A stroke isn't kept if it's long enough to fill a section.
pub data Packed { payload: List<u8>, size_alone: Size, loan: Loan?, kept: Kept? }

pub fn Section.new() -> Section { Section {} }

// Whether the next stroke is the first of a section.
pub fn Section.is_empty(self) -> Bool { @work == 0 }

// Packs the stroke both ways, and keeps the smaller.
pub fn Section.pack(edit self, edit block: Box<Block>, samples: [Sample]) -> Packed {
  tested claim result.size_alone == (old self).size_alone(samples)
  claim if result.loan is none {
    result.payload.size == result.size_alone
  } else {
    result.payload.size < result.size_alone
  }

  stroke = points_of(samples)
  loan = @recent.suggest(stroke)
  untried = if loan is none { none } else { copy @borrowing }

  // This goes first, since its model may start as a copy of the other one.
  borrowing = loan.map(terms => @put_borrowing(edit block, stroke, terms))
  alone = @put_alone(edit block, stroke)
  size_alone = alone.size()
  if borrowing is some(trial) {
    if trial.size() < size_alone {
      return Packed {
        payload: trial.finish(),
        size_alone,
        loan,
        kept: @move_past_new(stroke, loan),
      }
    }

    @borrowing = untried
  }

  Packed { payload: alone.finish(), size_alone, loan: none, kept: @move_past_new(stroke, none) }
}

fn Section.size_alone(self, samples: [Sample]) -> Size {
  var section = copy self, block = Block.new()
  section.put_alone(edit block, points_of(samples)).finish().size
}

// Learns from a stroke just as it did when the stroke was packed.
pub fn Section.relearn(edit self, edit block: Box<Block>, stroke: Kept) {
  if stroke.loan is some(loan) { _ = @put_borrowing(edit block, stroke.points, loan) }
  _ = @put_alone(edit block, stroke.points)
  @move_past(stroke)
}

// A failure leaves the section as it was.
pub fn Section.unpack(edit self, edit block: Box<Block>, payload: [u8], max_size: Size) -> Kept
    fails Invalid | TooLong {
  var decoder = Decoder.new(payload)
  loan = get_loan(edit decoder)
  (samples, model) = match loan {
    none => @unpack_alone(edit decoder, max_size)
    some(terms) => @unpack_borrowing(edit decoder, terms, max_size)
  }

  decoder.finish()
  stroke = keep(points_of(samples), loan)
  if loan is none {
    @alone.value = model
  } else {
    @borrowing = Box.of(model)
    var ignored = Encoder.new()
    @alone.put_size(edit ignored, samples.size, @forecast)
    @alone.learn_samples(edit block, stroke.points, @forecast, Guide.still())
  }

  @move_past(stroke)
  stroke
}

fn Section.put_alone(edit self, edit block: Box<Block>, stroke: [Point]) -> Encoder {
  var encoder = Encoder.new(stroke.size + 8)
  put_loan(edit encoder, none)
  @alone.put_size(edit encoder, stroke.size, @forecast)
  @alone.put_samples(edit encoder, edit block, stroke, @forecast, Guide.still())
  encoder
}

fn Section.unpack_alone(self, edit decoder: Decoder, max_size: Size) -> (List<Sample>, Model) {
  var model = @alone.value
  size = model.get_size(edit decoder, @forecast, max_size)
  stroke = model.get_samples(edit decoder, size, @forecast, Guide.still())
  (stroke, model)
}

fn Section.put_borrowing(
  edit self,
  edit block: Box<Block>,
  stroke: [Point],
  loan: Loan,
) -> Encoder {
  source = @recent.get(loan.age) else panic("only remembered strokes are suggested")
  forecast = @forecast_from(source)
  var encoder = Encoder.new(stroke.size + 8), model = @borrowing.take() else @alone
  put_loan(edit encoder, loan)
  model.put_size(edit encoder, stroke.size, forecast)
  guide = Guide.new(source, stroke.size, loan.is_smoothed)
  model.put_samples(edit encoder, edit block, stroke, forecast, guide)
  @borrowing = model
  encoder
}

fn Section.unpack_borrowing(
  self,
  edit decoder: Decoder,
  loan: Loan,
  max_size: Size,
) -> (List<Sample>, Model) {
  source = @recent.get(loan.age) else fail Invalid {}
  if source.is_empty() { fail Invalid {} }
  forecast = @forecast_from(source)
  var model = (@borrowing else @alone).value
  size = model.get_size(edit decoder, forecast, max_size)
  if not can_guide(source.size, size) { fail Invalid {} }
  guide = Guide.new(source, size, loan.is_smoothed)
  stroke = model.get_samples(edit decoder, size, forecast, guide)
  (stroke, model)
}

// A stroke is expected to be as long as the one that it's like, and to start where that did. It's
// expected to start when the latest stroke ended.
fn Section.forecast_from(self, source: [Point]) -> Forecast {
  require not source.is_empty()

  Forecast {
    ..@forecast,
    size: source.size,
    start: Sample { ..sample_of(source[0]), time: @forecast.start.time },
  }
}

fn Section.move_past_new(edit self, take stroke: List<Point>, loan: Loan?) -> Kept? {
  if stroke.size >= section_work {
    self = Section.new()
    return none
  }

  kept = keep(stroke, loan)
  @move_past(kept)
  kept
}

fn Section.move_past(edit self, kept: Kept) {
  stroke = kept.points
  @work += work_of(stroke.size)
  if @work >= section_work {
    self = Section.new()
    return
  }

  if kept.loan is none {
    @strokes_since_loan += 1
    if @strokes_since_loan == patience { @borrowing = none }
  } else {
    @strokes_since_loan = 0
  }

  @recent.push(kept)
  last = sample_of(stroke.last() else return)
  @forecast = @forecast_from(stroke)
  @forecast.start.time = last.time
  if stroke.size >= 2 {
    @forecast.interval = last.time -% sample_of(stroke[stroke.size - 2]).time
  }
}

fn put_loan(edit encoder: Encoder, loan: Loan?) {
  encoder.put_bits(u64(Int(loan is not none)), 1)
  terms = loan else return
  encoder.put_bits(u64(terms.age), age_bits)
  encoder.put_bits(u64(Int(terms.is_smoothed)), 1)
}

fn get_loan(edit decoder: Decoder) -> Loan? fails Invalid {
  if decoder.get_bits(1) == 0 { return none }
  age = Int(decoder.get_bits(age_bits))
  Loan { age, is_smoothed: decoder.get_bits(1) == 1 }
}
