// A stroke's payload is range coded, and starts with:
//
//   1 bit    whether it borrows
//   5 bits   if so, its source's age, and whether the source is smoothed
//   then     its number of samples
//   then     its units, in version 4
//
// A header depends only on the headers before it in its section, and they say where that ends. So a
// stream's sections can be found without unpacking any samples.

import ./guide { can_guide }
import ./range_coder { Decoder, Encoder, Invalid, Place }
import ./series { Series }
import ./units { UnitCoder, Units }

// A section ends once it takes this much work to decode.
pub const section_work = 1 << 15

// Work is counted in samples. A stroke counts as this many more, so that even empty ones fill a
// section.
const stroke_work = 16

pub fn work_of(stroke_size: Size) -> Int { stroke_work + stroke_size }

// After this many strokes without borrowing, what was learned from borrowing is dropped. It only
// learns when it wins, so it could otherwise be stuck with bad habits that keep it from winning.
pub const patience = 16

const age_bits = 4
pub const remembered_strokes = 1 << age_bits

// The latest stroke has the age 0.
pub type Age = Int where 0 <= it < remembered_strokes

// Which stroke's motion is borrowed, and how.
pub data Loan { age: Age, is_smoothed: Bool }

pub data Header { size: Size, loan: Loan?, units: Units? = none }

// A stroke has more samples than its reader allows.
pub data TooLong {}

pub type HeaderCoder {
  sizes_alone: Series = Series.new(),
  sizes_borrowing: Series? = none,  // This starts as a copy of `sizes_alone`.
  recent_sizes: [Size; remembered_strokes] = [0; remembered_strokes],
  stroke_count: Size = 0,
  latest_size: Size = 0,  // Empty strokes don't count.
  strokes_since_loan: Int = 0,
  work: Int = 0,
  pub readonly units: UnitCoder = UnitCoder.new(),
}
  where 0 <= strokes_since_loan <= stroke_count
    and stroke_work * stroke_count <= work
    and work < section_work

pub fn HeaderCoder.new() -> HeaderCoder { HeaderCoder {} }

// Whether the next stroke is the first of a section.
pub fn HeaderCoder.starts_section(self) -> Bool { @work == 0 }

pub fn HeaderCoder.has_borrowed_lately(self) -> Bool { @sizes_borrowing is not none }

// Whether a header's loan, if it has one, is from a stroke that can guide it.
pub fn HeaderCoder.allows(self, header: Header) -> Bool {
  loan = header.loan else return true
  can_guide(@size_of(loan.age), header.size)
}

pub spec fn HeaderCoder.written(self, place: Place, header: Header) -> Place {
  opaque

  claim result.lies_in(place)

  sized = @with_size(place, header)
  if header.units is some(units) { @units.written(sized, units) } else { sized }
}

// The place once a header's loan and size are written.
spec fn HeaderCoder.with_size(self, place: Place, header: Header) -> Place {
  opaque

  claim result.lies_in(place)

  loan =
    header.loan else return @sizes_alone.written(place.with_bits(0, 1), header.size - @latest_size)
  after_age = place.with_bits(1, 1).with_bits(u64(loan.age), age_bits)
  (@sizes_borrowing else @sizes_alone).written(
    after_age.with_bits(u64(Int(loan.is_smoothed)), 1),
    header.size - @size_of(loan.age),
  )
}

// What it becomes by `learn`. It's for claims, which can't call a function that edits.
pub fn HeaderCoder.taught(self, header: Header) -> HeaderCoder {
  var coder = copy self
  coder.learn(header)
  coder
}

pub simd fn HeaderCoder.write(self, edit encoder: Encoder, header: Header) {
  claim encoder.place() == @written((old encoder).place(), header)

  @write_size(edit encoder, header)
  if header.units is some(units) { @units.write(edit encoder, units) }
}

inline fn HeaderCoder.write_size(self, edit encoder: Encoder, header: Header) {
  claim encoder.place() == @with_size((old encoder).place(), header)

  encoder.put_bits(u64(Int(header.loan is not none)), 1)
  loan = header.loan else return @sizes_alone.write(edit encoder, header.size - @latest_size)
  encoder.put_bits(u64(loan.age), age_bits)
  encoder.put_bits(u64(Int(loan.is_smoothed)), 1)
  (@sizes_borrowing else @sizes_alone).write(edit encoder, header.size - @size_of(loan.age))
}

pub simd fn HeaderCoder.read(self, edit decoder: Decoder, max_size: Size, has_units: Bool) -> Header
    fails Invalid | TooLong {
  claim if succeeds { @allows(result) and result.size <= max_size }
  claim decoder.input == old decoder.input
  claim if succeeds { decoder.has_begun() }
  claim every header: Header {
    after = @written((old decoder).place(), header)
    is_valid =
      @allows(header) and header.size <= max_size and has_units == (header.units is not none)
    if is_valid and after.holds(decoder.input) {
      succeeds and result == header and decoder.place() == after
    }
  }

  var header = @read_size(edit decoder, max_size)
  if has_units { header.units = @units.read(edit decoder) }
  header
}

inline fn HeaderCoder.read_size(self, edit decoder: Decoder, max_size: Size) -> Header
    fails Invalid | TooLong {
  claim if succeeds { @allows(result) and result.size <= max_size }
  claim decoder.input == old decoder.input
  claim if succeeds { decoder.has_begun() }
  claim every header: Header {
    after = @with_size((old decoder).place(), header)
    if @allows(header) and header.size <= max_size and after.holds(decoder.input) {
      succeeds and result == Header { ..header, units: none } and decoder.place() == after
    }
  }

  if decoder.get_bits(1) == 0 {
    return Header {
      size: checked_size(@latest_size +% @sizes_alone.read(edit decoder), max_size),
      loan: none,
    }
  }

  age = Int(decoder.get_bits(age_bits))
  is_smoothed = decoder.get_bits(1) == 1
  change = (@sizes_borrowing else @sizes_alone).read(edit decoder)

  // A stroke that's missing has a size of 0 too.
  if @size_of(age) == 0 { fail Invalid {} }
  size = checked_size(@size_of(age) +% change, max_size)
  if not can_guide(@size_of(age), size) { fail Invalid {} }
  Header { size, loan: Loan { age, is_smoothed } }
}

pub simd fn HeaderCoder.learn(edit self, header: Header) {
  claim if header.size >= section_work { @starts_section() }
  claim if @starts_section() {
    self == HeaderCoder.new()
  } else {
    @size_of(0) == header.size
      and every age in 1..remembered_strokes { @size_of(age) == (old self).size_of(age - 1) }
  }

  claim if @has_borrowed_lately() { header.loan is not none or (old self).has_borrowed_lately() }

  @work += work_of(header.size)
  if @work >= section_work {
    self = HeaderCoder.new()
    return
  }

  if header.loan is some(loan) {
    change = header.size - @size_of(loan.age)
    if @sizes_borrowing is none { @sizes_borrowing = @sizes_alone }
    if edit @sizes_borrowing is some(sizes) { sizes.learn(change) }
    @strokes_since_loan = 0
  } else {
    @strokes_since_loan += 1
    if @strokes_since_loan == patience { @sizes_borrowing = none }
  }

  if header.units is some(units) { @units.learn(units) }
  @sizes_alone.learn(header.size - @latest_size)
  if header.size > 0 { @latest_size = header.size }
  @recent_sizes[@stroke_count % remembered_strokes] = header.size
  @stroke_count += 1
}

pub fn HeaderCoder.size_of(self, age: Age) -> Size {
  @recent_sizes[(@stroke_count - 1 - age).floor_mod(remembered_strokes)]
}

fn checked_size(number: Int, max_size: Size) -> Size fails Invalid | TooLong {
  size = Size.of(number) else fail Invalid {}
  if size > max_size { fail TooLong {} }
  size
}
