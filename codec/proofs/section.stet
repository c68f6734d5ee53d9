part of section

// A stroke's bytes depend on nothing but the stroke, its units and the section.
pub proof fn Section.packs_one_way(
  self,
  stroke: [Point],
  units: Units?,
  a: (Loan?, List<u8>),
  b: (Loan?, List<u8>),
) {
  require @packs_as(stroke, units, a.0, a.1), @packs_as(stroke, units, b.0, b.1)
  claim a == b

  @written(stroke, units, a.0).ends_once(a.1, b.1)
}

spec fn Section.has_borrowed(self, before: Section, stroke: [Point], loan: Loan?) -> Bool {
  require before.allows(stroke, loan)

  terms = loan else return identical(@borrowing, before.borrowing)
  (forecast, guide) = before.terms_of(terms, Size(stroke.size)) else return false
  @borrowing is some(model)
    and model.value.is_taught((before.borrowing else before.alone).value, stroke, forecast, guide)
}

// Packing a stroke, unpacking it and relearning it all leave the very same section.
pub proof fn Section.teaches_one_thing(self, a: Section, b: Section, stroke: Kept) {
  require a.is_taught(self, stroke), b.is_taught(self, stroke)
  claim identical(a, b)

  spec points = stroke.points
  if @headers.taught(Header { size: points.size, loan: stroke.loan, units: stroke.units })
        is some(headers)
      and not headers.starts_section() {
    @alone.value.teaches_one_thing(a.alone.value, b.alone.value, points, @forecast, Guide.still())
    if stroke.loan is some(loan) and @terms_of(loan, points.size) is some((forecast, guide)) {
      if a.borrowing is some(in_a) and b.borrowing is some(in_b) {
        (@borrowing else @alone).value.teaches_one_thing(
          in_a.value, in_b.value, points, forecast, guide,
        )
      }
    }
  }
}

// What an Unpacker has to follow to read a stroke, unless it's empty.
spec fn Section.script(self, stroke: [Point], units: Units?, loan: Loan?) -> Script? {
  require @allows(stroke, loan)

  start = @headers.written(Place.new(), Header { size: Size(stroke.size), loan, units })
  (forecast, guide) = if loan is some(terms) {
    try @terms_of(terms, Size(stroke.size))
  } else {
    (@forecast, Guide.still())
  }

  model = if loan is none { @alone } else { @borrowing else @alone }
  if not can_follow(stroke, guide) { return none }
  Script { course: Course.new(model.value, stroke, forecast, guide), start }
}

// Whether it's as it was, apart from its models.
spec fn Section.keeps_place(self, before: Section) -> Bool {
  identical(@headers, before.headers)
    and identical(@recent, before.recent)
    and @forecast == before.forecast
}

// Whether its models have learned from a stroke, and nothing else has. After a loan that was only
// tried, the borrowing model has to be as it was, unless it's about to be dropped.
spec fn Section.has_taught_models(self, before: Section, stroke: [Point], loan: Loan?) -> Bool {
  before.allows(stroke, loan)
    and @keeps_place(before)
    and @alone.value.is_taught(before.alone.value, stroke, @forecast, Guide.still())
    and (loan is none and not @headers.has_borrowed_lately() or @has_borrowed(before, stroke, loan))
}
