// A section is a run of strokes that are packed with what was learned from those before them in it.
// Each section starts from nothing, so reading or undoing a stroke never decodes more than one.
//
// A stroke's payload is range coded, and has:
//
//   1 bit    whether it borrows
//   5 bits   if so, its source's age, and whether the source is smoothed
//   then     its number of samples, its first sample, and then each step, as a repeat or as errors

import ./guide { Guide, can_guide }
import ./hatching { Kept, Loan, RecentStrokes, age_bits, keep }
import ./model { Forecast, Model, TooLong }
import ./range_coder { Decoder, Encoder, Invalid }
import ./sample { Sample }

// A section ends once it takes this much work to decode.
const section_work = 1 << 15

pub fn work_of(stroke_size: Size) -> Int { 16 + stroke_size }

// After this many strokes without borrowing, what was learned from borrowing is dropped. It only
// learns when it wins, so it could otherwise be stuck with bad habits that keep it from winning.
const patience = 16

pub type Section {
  // This learns from every stroke, even one that borrows. Otherwise it would never see hatching,
  // and a loan could beat it while costing more than a coder that never borrows.
  alone: Model = Model.new(),
  borrowing: Model? = none,  // This starts as a copy of `alone`.
  strokes_since_loan: Int = 0,
  recent: RecentStrokes = RecentStrokes.new(),
  forecast: Forecast = Forecast {},
  work: Int = 0,
}

// One way to pack a stroke, and the model as that would leave it.
type Trial { payload: List<u8>, model: Model }

// A stroke isn't kept if it's long enough to fill a section.
pub data Packed { payload: List<u8>, size_alone: Size, loan: Loan?, kept: Kept? }

pub fn Section.new() -> Section { Section {} }

// Whether the next stroke is the first of a section.
pub fn Section.is_empty(self) -> Bool { @work == 0 }

// Packs the stroke both ways, and keeps the smaller.
pub fn Section.pack(edit self, stroke: [Sample]) -> Packed {
  claim result.size_alone == (old self).try_alone(stroke).payload.size
  claim if result.loan is none {
    result.payload.size == result.size_alone
  } else {
    result.payload.size < result.size_alone
  }

  alone = @try_alone(stroke)
  size_alone = alone.payload.size
  if @recent.suggest(stroke) is some(loan) {
    borrowing = @try_borrowing(stroke, loan)
    if borrowing.payload.size < size_alone {
      kept = @move_past_new(stroke, loan, alone.model, borrowing.model)
      return Packed { payload: borrowing.payload, size_alone, loan, kept }
    }
  }

  kept = @move_past_new(stroke, none, alone.model, none)
  Packed { payload: alone.payload, size_alone, loan: none, kept }
}

// Learns from a stroke just as it did when the stroke was packed.
pub fn Section.relearn(edit self, stroke: Kept) {
  borrowing = stroke.loan.map(loan => @try_borrowing(stroke.samples, loan).model)
  @move_past(stroke, @try_alone(stroke.samples).model, borrowing)
}

// A failure leaves the section as it was.
pub fn Section.unpack(edit self, payload: [u8], max_size: Size) -> Kept fails Invalid | TooLong {
  var decoder = Decoder.new(payload)
  loan = get_loan(edit decoder)
  (samples, model) = match loan {
    none => @unpack_alone(edit decoder, max_size)
    some(terms) => @unpack_borrowing(edit decoder, terms, max_size)
  }

  decoder.finish()
  stroke = keep(samples, loan)
  if loan is none {
    @move_past(stroke, model, none)
  } else {
    @move_past(stroke, @try_alone(stroke.samples).model, model)
  }

  stroke
}

fn Section.try_alone(self, stroke: [Sample]) -> Trial {
  var encoder = Encoder.new(), model = @alone
  put_loan(edit encoder, none)
  model.put_size(edit encoder, stroke.size, @forecast)
  model.put_samples(edit encoder, stroke, @forecast, Guide.still())
  Trial { payload: encoder.finish(), model }
}

fn Section.unpack_alone(self, edit decoder: Decoder, max_size: Size) -> (List<Sample>, Model) {
  var model = @alone
  size = model.get_size(edit decoder, @forecast, max_size)
  stroke = model.get_samples(edit decoder, size, @forecast, Guide.still())
  (stroke, model)
}

fn Section.try_borrowing(self, stroke: [Sample], loan: Loan) -> Trial {
  source = @recent.get(loan.age) else panic("only remembered strokes are suggested")
  forecast = @forecast_from(source)
  var encoder = Encoder.new(), model = @borrowing else @alone
  put_loan(edit encoder, loan)
  model.put_size(edit encoder, stroke.size, forecast)
  guide = Guide.new(source, stroke.size, loan.is_smoothed)
  model.put_samples(edit encoder, stroke, forecast, guide)
  Trial { payload: encoder.finish(), model }
}

fn Section.unpack_borrowing(
  self,
  edit decoder: Decoder,
  loan: Loan,
  max_size: Size,
) -> (List<Sample>, Model) {
  source = @recent.get(loan.age) else fail Invalid {}
  if source.is_empty() { fail Invalid {} }
  forecast = @forecast_from(source)
  var model = @borrowing else @alone
  size = model.get_size(edit decoder, forecast, max_size)
  if not can_guide(source.size, size) { fail Invalid {} }
  guide = Guide.new(source, size, loan.is_smoothed)
  stroke = model.get_samples(edit decoder, size, forecast, guide)
  (stroke, model)
}

// A stroke is expected to be as long as the one that it's like, and to start where that did. It's
// expected to start when the latest stroke ended.
fn Section.forecast_from(self, source: [Sample]) -> Forecast {
  require not source.is_empty()

  Forecast {
    ..@forecast,
    size: source.size,
    start: Sample { ..source[0], time: @forecast.start.time },
  }
}

fn Section.move_past_new(
  edit self,
  stroke: [Sample],
  loan: Loan?,
  alone: Model,
  borrowing: Model?,
) -> Kept? {
  if stroke.size >= section_work {
    self = Section.new()
    return none
  }

  kept = keep(stroke, loan)
  @move_past(kept, alone, borrowing)
  kept
}

// Keeps the models as this stroke left them. There's no borrowing one if it didn't borrow.
fn Section.move_past(edit self, kept: Kept, alone: Model, borrowing: Model?) {
  stroke = kept.samples
  @work += work_of(stroke.size)
  if @work >= section_work {
    self = Section.new()
    return
  }

  @alone = alone
  if borrowing is none {
    @strokes_since_loan += 1
    if @strokes_since_loan == patience { @borrowing = none }
  } else {
    @borrowing = borrowing
    @strokes_since_loan = 0
  }

  @recent.push(kept)
  last = stroke.last() else return
  @forecast = @forecast_from(stroke)
  @forecast.start.time = last.time
  if stroke.size >= 2 {
    @forecast.interval = last.time -% stroke[stroke.size - 2].time
  }
}

fn put_loan(edit encoder: Encoder, loan: Loan?) {
  encoder.put_bits(u64(Int(loan is not none)), 1)
  terms = loan else return
  encoder.put_bits(u64(terms.age), age_bits)
  encoder.put_bits(u64(Int(terms.is_smoothed)), 1)
}

fn get_loan(edit decoder: Decoder) -> Loan? fails Invalid {
  if decoder.get_bits(1) == 0 { return none }
  age = Int(decoder.get_bits(age_bits))
  Loan { age, is_smoothed: decoder.get_bits(1) == 1 }
}
