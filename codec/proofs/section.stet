part of section

// A stroke's bytes depend on nothing but the stroke, its units and the section.
pub proof fn Section.packs_one_way(
  self,
  stroke: [Point],
  a: (Header, List<u8>),
  b: (Header, List<u8>),
) {
  require a.0.units == b.0.units, @packs_as(stroke, a.0, a.1), @packs_as(stroke, b.0, b.1)
  claim a == b

  @written(stroke, a.0).ends_once(a.1, b.1)
}

spec fn Section.has_borrowed(self, before: Section, stroke: [Point], header: Header) -> Bool {
  require before.allows(stroke, header)

  if header.loan is none { return identical(@borrowing, before.borrowing) }
  (forecast, guide) = before.terms_of(header) else return false
  @borrowing is some(model)
    and model.value.is_taught((before.borrowing else before.alone).value, stroke, forecast, guide)
}

// Packing a stroke, unpacking it and relearning it all leave the very same section.
pub proof fn Section.teaches_one_thing(self, a: Section, b: Section, stroke: Kept) {
  require a.is_taught(self, stroke), b.is_taught(self, stroke)
  claim identical(a, b)

  spec points = stroke.points
  if not @headers.taught(stroke.header()).starts_section() {
    @alone.value.teaches_one_thing(a.alone.value, b.alone.value, points, @forecast, Guide.still())
    if @terms_of(stroke.header()) is some((forecast, guide)) {
      if a.borrowing is some(in_a) and b.borrowing is some(in_b) {
        (@borrowing else @alone).value.teaches_one_thing(
          in_a.value, in_b.value, points, forecast, guide,
        )
      }
    }
  }
}

// What an Unpacker has to follow to read a stroke, unless it's empty.
spec fn Section.script(self, stroke: [Point], header: Header) -> Script? {
  require @allows(stroke, header)

  start = @headers.written(Place.new(), header)
  (forecast, guide) = if header.loan is not none {
    try @terms_of(header)
  } else {
    (@forecast, Guide.still())
  }

  model = if header.loan is none { @alone } else { @borrowing else @alone }
  if not can_follow(stroke, guide) { return none }
  Script { course: Course.new(model.value, stroke, forecast, guide), start }
}

// Whether it's as it was, apart from its models.
spec fn Section.keeps_place(self, before: Section) -> Bool {
  identical(@headers, before.headers)
    and identical(@recent, before.recent)
    and @forecast == before.forecast
}

// Whether its models have learned from a stroke, and nothing else has. After a loan that was only
// tried, the borrowing model has to be as it was, unless it's about to be dropped.
spec fn Section.has_taught_models(self, before: Section, stroke: [Point], header: Header) -> Bool {
  before.allows(stroke, header)
    and @keeps_place(before)
    and @alone.value.is_taught(before.alone.value, stroke, @forecast, Guide.still())
    and (header.loan is none and not @headers.has_borrowed_lately()
      or @has_borrowed(before, stroke, header))
}
