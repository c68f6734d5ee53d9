// A section is a run of strokes that are packed with what was learned from those before them in it.
// Each section starts from nothing, so reading or undoing a stroke never decodes more than one.
//
// A stroke's payload has its header, its first sample, and then each step, as a repeat or as
// errors.

part proofs/section

import ./block { Block }
import ./course { Course }
import ./gauge
import ./guide { Guide }
import ./hatching { Kept, RecentStrokes, keep }
import ./header { Header, HeaderCoder, Loan, remembered_strokes, section_work }
import ./model { Forecast, Model, can_follow }
import ./point { Point, is_point, sample_of }
import ./range_coder { Decoder, Encoder, Invalid, Place }
import ./sample { Sample }
import ./stretch { Offers }
import ./units { Units }
import ./unpacker { Script, Unpacker }

pub type Section {
  // This learns from every stroke, even one that borrows. Otherwise it would never see hatching,
  // and a loan could beat it while costing more than a coder that never borrows.
  alone: Box<Model> = Box.of(Model.new()),
  borrowing: Box<Model>? = none,  // This starts as a copy of `alone`.
  pub readonly headers: HeaderCoder = HeaderCoder.new(),
  recent: RecentStrokes = RecentStrokes.new(),
  forecast: Forecast = Forecast {},
}
  claim every age in 0..remembered_strokes { @recent.size_of(age) == @headers.size_of(age) }
  claim @borrowing is not none or not @headers.has_borrowed_lately()

// The place once a stroke is written with this header.
pub spec fn Section.written(self, stroke: [Point], header: Header) -> Place {
  opaque

  require @allows(stroke, header)
  claim result.is_fraction()
  claim result.lies_in(@headers.written(Place.new(), header))

  start = @headers.written(Place.new(), header)
  if header.loan is none {
    return @alone.value.written(start, stroke, @forecast, Guide.still())
  }

  (forecast, guide) = @terms_of(header) else return start
  (@borrowing else @alone).value.written(start, stroke, forecast, guide)
}

// The size of a stroke's payload, if it's packed alone.
pub spec fn Section.size_alone(self, stroke: [Point], units: Units?) -> Int {
  require stroke.size <= Size.max_items()

  @written(stroke, Header { size: Size(stroke.size), loan: none, units }).size()
}

// Whether this is how a stroke is packed in the header's units. It borrows just when the suggested
// loan is smaller.
pub spec fn Section.packs_as(self, stroke: [Point], header: Header, payload: [u8]) -> Bool {
  opaque

  if not @allows(stroke, header) { return false }
  suggested = Header { ..header, loan: @recent.suggest(stroke) }
  if not @allows(stroke, suggested) { return false }
  is_smaller = @written(stroke, suggested).size() < @size_alone(stroke, header.units)
  header.loan == (if is_smaller { suggested.loan } else { none })
    and @written(stroke, header).ends(payload)
    and payload.size == @written(stroke, header).size()
}

// Whether a stroke can come next with this header.
pub spec fn Section.allows(self, stroke: [Point], header: Header) -> Bool {
  stroke.size <= Size.max_items() and stroke.size == header.size and @headers.allows(header)
}

// Whether this is what a section becomes by learning from a stroke.
pub spec fn Section.is_taught(self, before: Section, stroke: Kept) -> Bool {
  opaque

  claim if result { before.allows(stroke.points, stroke.header()) }

  (points, header) = (stroke.points, stroke.header())
  if not before.allows(points, header) { return false }
  headers = before.headers.taught(header)
  if headers.starts_section() { return identical(self, Section.new()) }

  identical(@headers, headers)
    and identical(before.recent.pushed(stroke), @recent)
    and @forecast == forecast_after(before.forecast, points)
    and @alone.value.is_taught(before.alone.value, points, before.forecast, Guide.still())
    and if headers.has_borrowed_lately() {
      @has_borrowed(before, points, header)
    } else {
      @borrowing is none
    }
}

// A stroke isn't kept if it's long enough to fill a section.
pub data Packed { header: Header, payload: List<u8>, size_alone: Size, kept: Kept? }

pub fn Section.new() -> Section { Section {} }

// Whether the next stroke is the first of a section.
pub fn Section.is_empty(self) -> Bool { @headers.starts_section() }

// The units that suit a stroke, if it comes next. Before version 4, there are no offers and no
// units.
pub fn Section.units_for(self, stroke: [Point], offers: Offers?) -> Units? {
  claim if result is some(units) {
    offers is not none and units.fits(stroke)
  } else {
    offers is none
  }

  gauge.units_for(stroke, try offers, @headers.units.latest, @forecast.start)
}

// Packs a stroke's counts both ways, and keeps the smaller. The block and the spare are scratch
// space.
pub fn Section.pack(
  edit self,
  edit block: Box<Block>,
  edit spare: Box<Model>,
  take stroke: List<Point>,
  units: Units? = none,
) -> Packed {
  claim result.size_alone == (old self).size_alone(old stroke, units)
  claim if result.header.loan is none {
    result.payload.size == result.size_alone
  } else {
    result.payload.size < result.size_alone
  }

  claim result.header.units == units
    and (old self).packs_as(old stroke, result.header, result.payload)
  claim if result.kept is some(kept) {
    (old stroke).size < section_work
      and kept.points == old stroke
      and kept.header() == result.header
      and @is_taught(old self, kept)
  } else {
    (old stroke).size >= section_work and identical(self, Section.new())
  }

  header = Header { size: stroke.size, loan: none, units }
  suggested = Header { ..header, loan: @recent.suggest(stroke) }
  if suggested.loan is not none and @borrowing is some(model) { spare.value = model.value }

  // This goes first, since its model may start as a copy of the other one.
  borrowing: Encoder? = if suggested.loan is not none {
    @put_borrowing(edit block, stroke, suggested)
  } else {
    none
  }

  alone = @put_alone(edit block, stroke, header)
  size_alone = alone.size()
  if borrowing is some(trial) {
    if trial.size() < size_alone {
      return Packed {
        header: suggested,
        payload: trial.finish(),
        size_alone,
        kept: @move_past_new(stroke, suggested, proof_only(old self)),
      }
    }

    if @headers.has_borrowed_lately() { swap(edit @model_for(suggested.loan), edit spare) }
  }

  Packed {
    header,
    payload: alone.finish(),
    size_alone,
    kept: @move_past_new(stroke, header, proof_only(old self)),
  }
}

// Learns from a stroke just as it did when the stroke was packed.
pub fn Section.relearn(edit self, edit block: Box<Block>, stroke: Kept) {
  proved require @allows(stroke.points, stroke.header())
  claim @is_taught(old self, stroke)

  if stroke.loan is not none {
    (forecast, guide) = @take_loan(stroke.header())
    @model_for(stroke.loan).learn_samples(edit block, stroke.points, forecast, guide)
  }

  @alone.learn_samples(edit block, stroke.points, @forecast, Guide.still())
  @move_past(stroke)
}

// Whether this is the payload of a stroke that was packed with this section.
pub spec fn Section.wrote(self, stroke: [Point], header: Header, payload: [u8]) -> Bool {
  @allows(stroke, header)
    and @written(stroke, header).ends(payload)
    and payload.size <= Size.max_items()
    and every point in stroke { is_point(point) }
}

pub spec fn Section.is_read_by(self, unpacker: Unpacker, stroke: [Point], header: Header) -> Bool {
  if not @allows(stroke, header) { return false }
  if stroke.is_empty() { return unpacker.has_nothing(@alone.value) }
  @script(stroke, header) is some(script) and unpacker.follows(script)
}

// Whether it's as it was, apart from the model that an Unpacker has.
pub spec fn Section.has_lent_model(self, before: Section, loan: Loan?) -> Bool {
  @keeps_place(before)
    and if loan is none {
      identical(@borrowing, before.borrowing)
    } else {
      identical(@alone, before.alone)
    }
}

pub spec fn Section.has_model_for(self, loan: Loan?) -> Bool {
  loan is none or @borrowing is not none
}

// Sets the unpacker going on a stroke whose header has been read. The section is then of no use
// until `finish_unpacking` has succeeded.
pub fn Section.start_unpacking(edit self, edit unpacker: Unpacker, header: Header, decoder: Decoder)
    fails Invalid {
  from decoder
  proved require @headers.allows(header), unpacker.is_free()
  claim if succeeds { @has_model_for(header.loan) }
  claim every stroke: List<Point> {
    is_written = (old self).wrote(stroke, header, decoder.input)
      and decoder.place() == (old @headers).written(Place.new(), header)
    if (old unpacker).is_idle() and is_written {
      succeeds
        and @has_lent_model(old self, header.loan)
        and (old self).is_read_by(unpacker, stroke, header)
    }
  }

  prove every stroke: List<Point> {
    if @wrote(stroke, header, decoder.input) and @script(stroke, header) is some(script) {
      script.wrote(decoder.input) and script.course.stroke == stroke
    }
  }

  if header.loan is none {
    return unpacker.start(edit @alone, decoder, header.size, @forecast, Guide.still())
  }

  (forecast, guide) = @take_loan(header)
  unpacker.start(edit @model_for(header.loan), decoder, header.size, forecast, guide)
}

pub fn Section.finish_unpacking(
  edit self,
  edit unpacker: Unpacker,
  edit block: Box<Block>,
  header: Header,
) -> Kept fails Invalid {
  proved require unpacker.is_done(), @has_model_for(header.loan)
  claim if succeeds { unpacker.is_free() }
  claim every before: Section {
    every points: List<Point> {
      if (old self).has_lent_model(before, header.loan)
          and before.is_read_by(old unpacker, points, header) {
        succeeds
          and result.points == points
          and result.header() == header
          and @is_taught(before, result)
          and unpacker.is_idle()
      }
    }
  }

  stroke = keep(unpacker.finish(edit @model_for(header.loan)), header)
  if header.loan is not none {
    @alone.learn_samples(edit block, stroke.points, @forecast, Guide.still())
  }

  prove every before: Section {
    every points: List<Point> {
      if (old self).has_lent_model(before, header.loan)
          and before.is_read_by(old unpacker, points, header) {
        stroke.points == points and @has_taught_models(before, points, header)
      }
    }
  }

  @move_past(stroke)
  stroke
}

fn Section.model_for(self, loan: Loan?) -> edit Box<Model> {
  require loan is none or @borrowing is not none

  if loan is none { @alone } else { @borrowing else never }
}

fn Section.put_alone(
  edit self,
  edit block: Box<Block>,
  stroke: [Point],
  header: Header,
) -> Encoder {
  proved require header.loan is none, @allows(stroke, header)
  claim result.place() == (old self).written(stroke, header)
  claim @keeps_place(old self) and identical(@borrowing, old @borrowing)
  claim @alone.value.is_taught((old @alone).value, stroke, @forecast, Guide.still())

  var encoder = Encoder.new(stroke.size + 8)
  @headers.write(edit encoder, header)
  @alone.put_samples(edit encoder, edit block, stroke, @forecast, Guide.still())
  encoder
}

fn Section.put_borrowing(
  edit self,
  edit block: Box<Block>,
  stroke: [Point],
  header: Header,
) -> Encoder {
  proved require header.loan is not none, @allows(stroke, header)
  claim result.place() == (old self).written(stroke, header)
  claim @keeps_place(old self)
    and identical(@alone, old @alone)
    and @has_borrowed(old self, stroke, header)

  (forecast, guide) = @take_loan(header)
  var encoder = Encoder.new(stroke.size + 8)
  @headers.write(edit encoder, header)
  @model_for(header.loan).put_samples(edit encoder, edit block, stroke, forecast, guide)
  encoder
}

// Readies the borrowing model, and returns what it needs for the header's stroke.
fn Section.take_loan(edit self, header: Header) -> (Forecast, Guide) {
  proved require header.loan is not none, @headers.allows(header)
  claim identical((old self).terms_of(header), some(result)) and result.1.covers(header.size - 1)
  claim @keeps_place(old self) and identical(@alone, old @alone)
  claim identical(@borrowing, some(old @borrowing else old @alone))

  terms = @terms_of(header) else never
  if @borrowing is none { @borrowing = @alone }
  terms
}

// What a stroke gets from the one that it borrows from, or none if it doesn't borrow.
fn Section.terms_of(self, header: Header) -> (Forecast, Guide)? {
  proved require @headers.allows(header)

  loan = try header.loan
  source = @recent.get(loan.age)
  (forecast_from(@forecast, source[0]), Guide.new(source, header.size, loan.is_smoothed))
}

// A stroke is expected to start where the one that it's like did, and when the latest stroke ended.
fn forecast_from(forecast: Forecast, start: Point) -> Forecast {
  Forecast { ..forecast, start: Sample { ..sample_of(start), time: forecast.start.time } }
}

fn forecast_after(forecast: Forecast, stroke: [Point]) -> Forecast {
  last = sample_of(stroke.last() else return forecast)
  var next = forecast_from(forecast, stroke[0])
  next.start.time = last.time
  if stroke.size >= 2 {
    next.interval = last.time -% sample_of(stroke[stroke.size - 2]).time
  }

  next
}

fn Section.move_past_new(
  edit self,
  take stroke: List<Point>,
  header: Header,
  before: ProofOnly<Section>,
) -> Kept? {
  proved require @has_taught_models(before, stroke, header)
  claim if result is some(kept) {
    stroke.size < section_work
      and kept.points == stroke
      and kept.header() == header
      and @is_taught(before, kept)
  } else {
    stroke.size >= section_work and identical(self, Section.new())
  }

  if stroke.size >= section_work {
    self = Section.new()
    return none
  }

  kept = keep(stroke, header)
  @move_past(kept)
  kept
}

fn Section.move_past(edit self, kept: Kept) {
  proved require kept.loan is none or @borrowing is not none
  claim every before: Section {
    if (old self).has_taught_models(before, kept.points, kept.header()) { @is_taught(before, kept) }
  }

  @headers.learn(kept.header())
  if @headers.starts_section() {
    self = Section.new()
    return
  }

  if not @headers.has_borrowed_lately() { @borrowing = none }
  @recent.push(kept)
  @forecast = forecast_after(@forecast, kept.points)
}
