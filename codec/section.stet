// A section is a run of strokes that are packed with what was learned from those before them in it.
// Each section starts from nothing, so reading or undoing a stroke never decodes more than one.
//
// A stroke's payload has its header, its first sample, and then each step, as a repeat or as
// errors.

part proofs/section

import ./block { Block }
import ./course { Course }
import ./gauge
import ./guide { Guide }
import ./hatching { Kept, Loan, RecentStrokes, keep, remembered_strokes }
import ./header { Header, HeaderCoder, section_work }
import ./model { Forecast, Model, can_follow }
import ./point { Point, is_point, sample_of }
import ./range_coder { Decoder, Encoder, Invalid, Place }
import ./sample { Sample }
import ./stretch { Offers }
import ./units { Units }
import ./unpacker { Script, Unpacker }

pub type Section {
  // This learns from every stroke, even one that borrows. Otherwise it would never see hatching,
  // and a loan could beat it while costing more than a coder that never borrows.
  alone: Box<Model> = Box.of(Model.new()),
  borrowing: Box<Model>? = none,  // This starts as a copy of `alone`.
  pub readonly headers: HeaderCoder = HeaderCoder.new(),
  recent: RecentStrokes = RecentStrokes.new(),
  forecast: Forecast = Forecast {},
}
  claim every age in 0..remembered_strokes { @recent.size_of(age) == @headers.size_of(age) }
  claim @borrowing is not none or not @headers.has_borrowed_lately()

// The place once a stroke is written, with or without a loan.
pub spec fn Section.written(self, stroke: [Point], units: Units?, loan: Loan?) -> Place {
  opaque

  require @allows(stroke, loan)
  claim result.is_fraction()
  claim result.lies_in(@headers.written(Place.new(), Header {
    size: Size(stroke.size),
    loan,
    units,
  }))

  start = @headers.written(Place.new(), Header { size: Size(stroke.size), loan, units })
  terms = loan else return @alone.value.written(start, stroke, @forecast, Guide.still())
  (forecast, guide) = @terms_of(terms, Size(stroke.size)) else return start
  (@borrowing else @alone).value.written(start, stroke, forecast, guide)
}

// The size of a stroke's payload, if it's packed alone.
pub spec fn Section.size_alone(self, stroke: [Point], units: Units?) -> Int {
  require stroke.size <= 1 << 48

  @written(stroke, units, none).size()
}

// Whether this is how a stroke is packed. It borrows just when the suggested loan is smaller.
pub spec fn Section.packs_as(
  self,
  stroke: [Point],
  units: Units?,
  loan: Loan?,
  payload: [u8],
) -> Bool {
  opaque

  if not @allows(stroke, loan) { return false }
  suggested = @recent.suggest(stroke)
  if not @allows(stroke, suggested) { return false }
  is_smaller = @written(stroke, units, suggested).size() < @size_alone(stroke, units)
  loan == (if is_smaller { suggested } else { none })
    and @written(stroke, units, loan).ends(payload)
    and payload.size == @written(stroke, units, loan).size()
}

pub spec fn Section.allows(self, stroke: [Point], loan: Loan?) -> Bool {
  stroke.size <= 1 << 48 and @headers.allows(Header { size: Size(stroke.size), loan })
}

// Whether this is what a section becomes by learning from a stroke.
pub spec fn Section.is_taught(self, before: Section, stroke: Kept) -> Bool {
  opaque

  claim if result { before.allows(stroke.points, stroke.loan) }

  (points, loan) = (stroke.points, stroke.loan)
  if not before.allows(points, loan) { return false }
  headers =
    before.headers.taught(Header { size: points.size, loan, units: stroke.units }) else return false
  if headers.starts_section() { return identical(self, Section.new()) }

  identical(@headers, headers)
    and identical(before.recent.pushed(stroke), some(@recent))
    and @forecast == forecast_after(before.forecast, points)
    and @alone.value.is_taught(before.alone.value, points, before.forecast, Guide.still())
    and if headers.has_borrowed_lately() {
      @has_borrowed(before, points, loan)
    } else {
      @borrowing is none
    }
}

// A stroke isn't kept if it's long enough to fill a section.
pub data Packed { payload: List<u8>, size_alone: Size, loan: Loan?, kept: Kept? }

pub fn Section.new() -> Section { Section {} }

// Whether the next stroke is the first of a section.
pub fn Section.is_empty(self) -> Bool { @headers.starts_section() }

// The units that suit a stroke, if it comes next. Before version 4, there are no offers and no
// units.
pub fn Section.units_for(self, stroke: [Point], offers: Offers?) -> Units? {
  claim if result is some(units) {
    offers is not none and units.fits(stroke)
  } else {
    offers is none
  }

  gauge.units_for(stroke, try offers, @headers.units.latest, @forecast.start)
}

// Packs a stroke's counts both ways, and keeps the smaller. The block and the spare are scratch
// space.
pub fn Section.pack(
  edit self,
  edit block: Box<Block>,
  edit spare: Box<Model>,
  take stroke: List<Point>,
  units: Units? = none,
) -> Packed {
  claim result.size_alone == (old self).size_alone(old stroke, units)
  claim if result.loan is none {
    result.payload.size == result.size_alone
  } else {
    result.payload.size < result.size_alone
  }

  claim (old self).packs_as(old stroke, units, result.loan, result.payload)
  claim if result.kept is some(kept) {
    (old stroke).size < section_work
      and kept.points == old stroke
      and kept.units == units
      and kept.loan == result.loan
      and @is_taught(old self, kept)
  } else {
    (old stroke).size >= section_work and identical(self, Section.new())
  }

  loan = @recent.suggest(stroke)
  if loan is not none and @borrowing is some(model) { spare.value = model.value }

  // This goes first, since its model may start as a copy of the other one.
  borrowing: Encoder? = if loan is some(terms) {
    @put_borrowing(edit block, stroke, units, terms)
  } else {
    none
  }

  alone = @put_alone(edit block, stroke, units)
  size_alone = alone.size()
  if borrowing is some(trial) {
    if trial.size() < size_alone {
      return Packed {
        payload: trial.finish(),
        size_alone,
        loan,
        kept: @move_past_new(stroke, units, loan, proof_only(old self)),
      }
    }

    if @headers.has_borrowed_lately() { swap(edit @model_for(loan), edit spare) }
  }

  Packed {
    payload: alone.finish(),
    size_alone,
    loan: none,
    kept: @move_past_new(stroke, units, none, proof_only(old self)),
  }
}

// Learns from a stroke just as it did when the stroke was packed.
pub fn Section.relearn(edit self, edit block: Box<Block>, stroke: Kept) {
  proved require @allows(stroke.points, stroke.loan)
  claim @is_taught(old self, stroke)

  if stroke.loan is some(loan) {
    (forecast, guide) = @take_loan(loan, stroke.points.size)
    @model_for(loan).learn_samples(edit block, stroke.points, forecast, guide)
  }

  @alone.learn_samples(edit block, stroke.points, @forecast, Guide.still())
  @move_past(stroke)
}

// Whether this is the payload of a stroke that was packed with this section.
pub spec fn Section.wrote(
  self,
  stroke: [Point],
  units: Units?,
  loan: Loan?,
  payload: [u8],
) -> Bool {
  @allows(stroke, loan)
    and @written(stroke, units, loan).ends(payload)
    and payload.size <= 1 << 48
    and every point in stroke { is_point(point) }
}

pub spec fn Section.is_read_by(
  self,
  unpacker: Unpacker,
  stroke: [Point],
  units: Units?,
  loan: Loan?,
) -> Bool {
  if not @allows(stroke, loan) { return false }
  if stroke.is_empty() { return unpacker.has_nothing(@alone.value) }
  @script(stroke, units, loan) is some(script) and unpacker.follows(script)
}

// Whether it's as it was, apart from the model that an Unpacker has.
pub spec fn Section.has_lent_model(self, before: Section, loan: Loan?) -> Bool {
  @keeps_place(before)
    and if loan is none {
      identical(@borrowing, before.borrowing)
    } else {
      identical(@alone, before.alone)
    }
}

pub spec fn Section.has_model_for(self, loan: Loan?) -> Bool {
  loan is none or @borrowing is not none
}

// Sets the unpacker going on a stroke whose header has been read. The section is then of no use
// until `finish_unpacking` has succeeded.
pub fn Section.start_unpacking(edit self, edit unpacker: Unpacker, header: Header, decoder: Decoder)
    fails Invalid {
  from decoder
  proved require @headers.allows(header), unpacker.is_free()
  claim if succeeds { @has_model_for(header.loan) }
  claim every stroke: List<Point> {
    is_written = stroke.size == header.size
      and (old self).wrote(stroke, header.units, header.loan, decoder.input)
      and decoder.place() == (old @headers).written(Place.new(), header)
    if (old unpacker).is_idle() and is_written {
      succeeds
        and @has_lent_model(old self, header.loan)
        and (old self).is_read_by(unpacker, stroke, header.units, header.loan)
    }
  }

  prove every stroke: List<Point> {
    if stroke.size == header.size
        and @wrote(stroke, header.units, header.loan, decoder.input)
        and @script(stroke, header.units, header.loan) is some(script) {
      script.wrote(decoder.input) and script.course.stroke == stroke
    }
  }

  loan = header.loan
    else return unpacker.start(edit @alone, decoder, header.size, @forecast, Guide.still())
  (forecast, guide) = @take_loan(loan, header.size)
  unpacker.start(edit @model_for(loan), decoder, header.size, forecast, guide)
}

pub fn Section.finish_unpacking(
  edit self,
  edit unpacker: Unpacker,
  edit block: Box<Block>,
  units: Units?,
  loan: Loan?,
) -> Kept fails Invalid {
  proved require unpacker.is_done(), @has_model_for(loan)
  claim if succeeds { unpacker.is_free() }
  claim every before: Section {
    every points: List<Point> {
      if (old self).has_lent_model(before, loan)
          and before.is_read_by(old unpacker, points, units, loan) {
        succeeds
          and result.points == points
          and result.units == units
          and result.loan == loan
          and @is_taught(before, result)
          and unpacker.is_idle()
      }
    }
  }

  stroke = keep(unpacker.finish(edit @model_for(loan)), loan, units)
  if loan is not none {
    @alone.learn_samples(edit block, stroke.points, @forecast, Guide.still())
  }

  prove every before: Section {
    every points: List<Point> {
      if (old self).has_lent_model(before, loan)
          and before.is_read_by(old unpacker, points, units, loan) {
        stroke.points == points and @has_taught_models(before, points, loan)
      }
    }
  }

  @move_past(stroke)
  stroke
}

fn Section.model_for(self, loan: Loan?) -> edit Box<Model> {
  require loan is none or @borrowing is not none

  if loan is none { @alone } else { @borrowing else never }
}

fn Section.put_alone(edit self, edit block: Box<Block>, stroke: [Point], units: Units?) -> Encoder {
  claim result.place() == (old self).written(stroke, units, none)
  claim @keeps_place(old self) and identical(@borrowing, old @borrowing)
  claim @alone.value.is_taught((old @alone).value, stroke, @forecast, Guide.still())

  var encoder = Encoder.new(stroke.size + 8)
  @headers.write(edit encoder, Header { size: stroke.size, loan: none, units })
  @alone.put_samples(edit encoder, edit block, stroke, @forecast, Guide.still())
  encoder
}

fn Section.put_borrowing(
  edit self,
  edit block: Box<Block>,
  stroke: [Point],
  units: Units?,
  loan: Loan,
) -> Encoder {
  proved require @allows(stroke, loan)
  claim result.place() == (old self).written(stroke, units, loan)
  claim @keeps_place(old self)
    and identical(@alone, old @alone)
    and @has_borrowed(old self, stroke, loan)

  (forecast, guide) = @take_loan(loan, stroke.size)
  var encoder = Encoder.new(stroke.size + 8)
  @headers.write(edit encoder, Header { size: stroke.size, loan, units })
  @model_for(loan).put_samples(edit encoder, edit block, stroke, forecast, guide)
  encoder
}

// Readies the borrowing model, and returns what it needs for a stroke of this size.
fn Section.take_loan(edit self, loan: Loan, size: Size) -> (Forecast, Guide) {
  proved require @headers.allows(Header { size, loan })
  claim identical((old self).terms_of(loan, size), some(result)) and result.1.covers(size - 1)
  claim @keeps_place(old self) and identical(@alone, old @alone)
  claim identical(@borrowing, some(old @borrowing else old @alone))

  terms = @terms_of(loan, size) else never
  if @borrowing is none { @borrowing = @alone }
  terms
}

// It's never none, but claims can only use the result of a call like this if it's optional.
fn Section.terms_of(self, loan: Loan, size: Size) -> (Forecast, Guide)? {
  proved require @headers.allows(Header { size, loan })

  source = @recent.get(loan.age)
  (forecast_from(@forecast, source[0]), Guide.new(source, size, loan.is_smoothed))
}

// A stroke is expected to start where the one that it's like did, and when the latest stroke ended.
fn forecast_from(forecast: Forecast, start: Point) -> Forecast {
  Forecast { ..forecast, start: Sample { ..sample_of(start), time: forecast.start.time } }
}

fn forecast_after(forecast: Forecast, stroke: [Point]) -> Forecast {
  last = sample_of(stroke.last() else return forecast)
  var next = forecast_from(forecast, stroke[0])
  next.start.time = last.time
  if stroke.size >= 2 {
    next.interval = last.time -% sample_of(stroke[stroke.size - 2]).time
  }

  next
}

fn Section.move_past_new(
  edit self,
  take stroke: List<Point>,
  units: Units?,
  loan: Loan?,
  before: ProofOnly<Section>,
) -> Kept? {
  proved require @has_taught_models(before, stroke, loan)
  claim if result is some(kept) {
    stroke.size < section_work
      and kept.points == stroke
      and kept.units == units
      and kept.loan == loan
      and @is_taught(before, kept)
  } else {
    stroke.size >= section_work and identical(self, Section.new())
  }

  if stroke.size >= section_work {
    self = Section.new()
    return none
  }

  kept = keep(stroke, loan, units)
  @move_past(kept)
  kept
}

fn Section.move_past(edit self, kept: Kept) {
  proved require kept.loan is none or @borrowing is not none
  claim every before: Section {
    if (old self).has_taught_models(before, kept.points, kept.loan) { @is_taught(before, kept) }
  }

  @headers.learn(Header { size: kept.points.size, loan: kept.loan, units: kept.units })
  if @headers.starts_section() {
    self = Section.new()
    return
  }

  if not @headers.has_borrowed_lately() { @borrowing = none }
  @recent.push(kept)
  @forecast = forecast_after(@forecast, kept.points)
}
