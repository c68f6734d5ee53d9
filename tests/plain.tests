// A plain encoder and decoder, which spell out the format one channel at a time and share no code
// with the package. A round trip would still pass if an edit changed the format and stranded saved
// drawings, but these tests wouldn't. The decoder only reads streams that are whole. Which units a
// stroke gets isn't part of the format, so the encoder is told those that the package chose.

import penstroke { Cost, Sample, Stretches, decode }
import random
import ../demo/artist { Artist, Tablet }
import ../demo/sketch { sketch, stepped, window_stretches, windowed }
import ./helpers { Drawing, arc, blank_in }

test "the plain coder agrees on any strokes" (strokes: List<List<Sample>>) { compare(strokes) }

test "the plain coder agrees on curves, hatching, copies, repeats and pauses" {
  set_time_limit(120s)

  var artist = Artist.new(5, each(Tablet {}, Tablet { noise: 3.0, ticks_per_second: 1e9 }))
  var strokes = artist.hatching(5)
  strokes[1].insert(9, strokes[1][9])
  for edit sample in strokes[2][12..] { sample.time += 5_000_000_000 }
  strokes += List.filled(16, arc(1)) + [artist.curve(), [], strokes[0], strokes[0]]
  compare(strokes)
}

test "the plain coder agrees past the end of a section" {
  set_time_limit(120s)

  compare([arc(16)] + List.filled(2046, arc(0)) + [arc(16)])
}

test "the plain coder agrees on steps, stretches, zooms, pans and strays" {
  set_time_limit(120s)

  own = sketch(9).map(stroke => copy stroke[..20])
  var strokes = [stepped(own[0]), stepped(own[1]), [], stepped(own[2], zoom: 3), own[3]]
    + own[4..].map(windowed)
  strokes[6][9].time += 1
  for edit sample in strokes[8] { sample.time += 7 }
  compare(strokes, window_stretches())

  units = plain_decode(Drawing.new(4, strokes, window_stretches()).bytes).1
  expect units[1].scales[0] == [1, 16, 5] and units[3].scales[0] == [1, 3, 2]
  expect units[5].scales[2] == [1023, 65_535, 511] and units[8].scales[5] == [1, 1_000_000, 123_463]
  expect units[6].stray == [5, 9, strokes[6][9].time]
}

type Width = Int where 0 <= it < 64

test "the plain coder agrees on steps and errors of every width" (
  seed: Int,
  speed: Width,
  noise: Width,
) {
  var rng = random.new(seed), row: Row = [0; 6], stroke = List<Sample>()
  for _ in 0..10 {
    for edit field in row { field +%= (1 <<% speed) +% (Int.wrap(rng.next()) >> noise) }
    stroke.push(sample_of(row))
  }

  compare([stroke, stroke, stroke[1..]])
}

fn compare(strokes: [List<Sample>], stretches: Stretches = Stretches {}) {
  for version in [u8(1), 2, 4] {
    var history = blank_in(version), costs = List<Cost>()
    for stroke in strokes { costs.push(history.add_stretched(stroke, stretches).cost) }
    (found, units) = plain_decode(history.bytes)
    expect found == strokes
    expect (history.bytes, costs) == plain_encode(version, strokes, units)
    expect decode(history.bytes) == strokes
  }
}

fn plain_encode(version: u8, strokes: [List<Sample>], units: [Units]) -> (List<u8>, List<Cost>) {
  var stream: List<u8> = ['P', 'E', 'N', version]
  var costs = List<Cost>()
  var section = Section { version }
  for index, stroke in strokes {
    rows = stroke.map(sample => units[index].counts_of(row_of(sample)))
    alone = section.payload_of(rows, units[index], none)
    var payload = alone, borrowed_from: Int? = none
    if section.nearest(rows) is some(loan) {
      borrowing = section.payload_of(rows, units[index], loan)
      if borrowing.size < alone.size {
        payload = borrowing
        borrowed_from = index - 1 - loan.age
      }
    }

    record = framed(stream, payload)
    costs.push(Cost { size: record.size, size_alone: framed(stream, alone).size, borrowed_from })
    stream += record
    _ = section.read(payload)
    if section.work >= 32768 { section = Section { version } }
  }

  (stream, costs)
}

fn framed(before: [u8], payload: [u8]) -> List<u8> {
  var record = List<u8>(), prefix = payload.size + 1
  while prefix >= 128 {
    record.push(u8(128 + prefix % 128))
    prefix /= 128
  }

  record.push(u8(prefix))
  if before[3] == 1 { return concat([record, payload]) }

  guard = 256 - 32 * record.size + record.sum(byte => Int(byte)) % 31
  record = concat([[u8(guard)], record, payload])
  record + check_of(before.last_items(4), record)
}

// A CRC-32C, a bit at a time.
fn check_of(previous: [u8], bytes: [u8]) -> List<u8> {
  var register = u32(0)
  for at, byte in previous { register |= u32(~byte) << (8 * at) }
  for byte in bytes {
    register ^= u32(byte)
    for _ in 0..8 { register = (register >> 1) ^ (register % 2 * 0x82f6_3b78) }
  }

  List.filled_by(4, at => ~u8.wrap(register >> (8 * at)))
}

fn plain_decode(stream: [u8]) -> (List<List<Sample>>, List<Units>) {
  version = stream[3]
  expect stream[..3] == "PEN".bytes and version is 1 | 2 | 4
  var strokes = List<List<Sample>>()
  var all_units = List<Units>()
  var section = Section { version }
  var at = 4
  while at < stream.size {
    if version > 1 { at += 1 }
    var size = -1, place = 1
    loop {
      size += Int(stream[at]) % 128 * place
      place *= 128
      at += 1
      if stream[at - 1] < 128 { break }
    }

    (rows, units) = section.read(stream[at..at + size])
    strokes.push(units.values_of(rows).map(sample_of))
    all_units.push(units)
    if section.work >= 32768 { section = Section { version } }
    at += if version == 1 { size } else { size + 4 }
  }

  (strokes, all_units)
}

type Row = [Int; 6]

fn row_of(sample: Sample) -> Row {
  [sample.x, sample.y, sample.pressure, sample.tilt_x, sample.tilt_y, sample.time]
}

fn sample_of(row: Row) -> Sample {
  Sample {
    x: i32.wrap(row[0]),
    y: i32.wrap(row[1]),
    pressure: i32.wrap(row[2]),
    tilt_x: i32.wrap(row[3]),
    tilt_y: i32.wrap(row[4]),
    time: row[5],
  }
}

// A scale is its from, to and phase. A stray is its channel, index and value.
type Units { scales: [[Int; 3]; 6] = [[1, 1, 0]; 6], stray: [Int; 3]? = none }

fn Units.counts_of(self, row: Row) -> Row {
  var counts = row
  for c, [from, to, phase] in @scales {
    counts[c] = if from == 1 {
      row[c].floor_div(to)
    } else {
      -(phase - row[c] * from).floor_div(to)
    }
  }

  counts
}

fn Units.values_of(self, take rows: List<Row>) -> List<Row> {
  for edit row in rows {
    for c, [from, to, phase] in @scales { row[c] = (row[c] *% to +% phase).floor_div(from) }
  }

  if @stray is some([c, at, value]) { rows[at][c] = value }
  rows
}

// The other shares are for a change in each channel, and for a stray.
type UnitModel { latest: Units = Units {}, news_share: Int = 32256, shares: [Int; 7] = [31744; 7] }

fn UnitModel.read(edit self, edit input: Input, known: Units?) -> Units {
  if not input.flag(edit @news_share, known.map(units => units != @latest)) { return @latest }
  for c in 0..6 {
    (before, next) = (@latest.scales[c], known.map(units => units.scales[c]))
    if not input.flag(edit @shares[c], next.map(scale => scale != before)) { continue }
    edit scale = @latest.scales[c]
    if input.bits(1, next.map(given => i128(Int(given[..2] == before[..2])))) == 0 {
      for k in 0..2 {
        scale[k] = 1 + Int(input.number(next.map(given => i128(given[k] - 1))))
      }
    }

    scale[2] = Int(input.bits((scale[1] - 1).bit_width(), next.map(given => i128(given[2]))))
  }

  if not input.flag(edit @shares[6], known.map(units => units.stray is not none)) { return @latest }
  stray = known.map(units => units.stray else never)
  channel = Int(input.bits(3, stray.map(given => i128(given[0]))))
  at = Int(input.number(stray.map(given => i128(given[1]))))
  value = Int.wrap(input.bits(64, stray.map(given => i128(u64.wrap(given[2])))))
  Units { ..@latest, stray: [channel, at, value] }
}

type Model {
  sizes: Series = Series {},
  starts: List<Series> = List.filled(6, Series {}),
  waits: Series = Series {},
  wait: Int = 0,
  shares_of_moving: [Int; 2] = [31744; 2],
  was_repeat: Bool = false,
  tables: List<Tables> = List.filled(6, Tables {}),
  bands: Map<(Int, Int), Band> = Map(),  // By band and channel.
}

type Section {
  version: u8,
  units: UnitModel = UnitModel {},
  alone: Model = Model {},
  borrowing: Model? = none,
  strokes: List<List<Row>> = [],
  latest: List<Row> = [],  // The latest stroke that had any samples.
  since_loan: Int = 0,
  interval: Int = 0,
  work: Int = 0,
}

type Loan { age: Int, distance: Int }

fn Section.nearest(self, rows: [Row]) -> Loan? {
  var loans = List<Loan>()
  for age in 0..min(@strokes.size, 16) {
    source = @strokes[@strokes.size - 1 - age]
    shorter = min(source.size, rows.size)
    if shorter >= 4 and max(source.size, rows.size) <= 2 * shorter {
      loans.push(Loan { age, distance: distance(rows, source) })
    }
  }

  nearest = try loans.min_by(loan => loan.distance)
  if nearest.distance < distance(rows, rows[..1]) / 2 { nearest } else { none }
}

fn distance(a: [Row], b: [Row]) -> Int {
  var total = 0
  for eighth in 1..=8 {
    (in_a, in_b) = (a[(a.size - 1) * eighth / 8], b[(b.size - 1) * eighth / 8])
    for c in 0..2 { total += ((in_a[c] - a[0][c]) - (in_b[c] - b[0][c])).abs() }
  }

  total
}

fn Section.payload_of(self, rows: [Row], units: Units, loan: Loan?) -> List<u8> {
  var input = Input { bytes: [], known: rows }, unit_model = @units
  input.pull(7)
  _ = input.bits(1, i128(Int(loan is not none)))
  if loan is some(terms) {
    _ = input.bits(4, i128(terms.age))
    _ = input.bits(1, i128(Int(terms.distance > 0)))
    source = @strokes[@strokes.size - 1 - terms.age]
    var model = copy (@borrowing else @alone)
    size = model.read_size(edit input, source)
    if @version == 4 { _ = unit_model.read(edit input, units) }
    _ = model.read(
      edit input,
      size,
      source,
      motion_of(source, terms.distance > 0),
      @end_time(),
      @interval,
    )
  } else {
    var model = copy @alone
    size = model.read_size(edit input, @latest)
    if @version == 4 { _ = unit_model.read(edit input, units) }
    _ = model.read(edit input, size, @latest, [], @end_time(), @interval)
  }

  input.shortest()
}

fn Section.read(edit self, payload: [u8]) -> (List<Row>, Units) {
  var input = Input { bytes: payload }
  input.pull(7)
  var rows = List<Row>(), units = Units {}
  if input.bits(1) == 0 {
    size = @alone.read_size(edit input, @latest)
    if @version == 4 { units = @units.read(edit input, none) }
    rows = @read_alone(edit input, size)
    @since_loan += 1
    if @since_loan == 16 { @borrowing = none }
  } else {
    source = @strokes[@strokes.size - 1 - Int(input.bits(4))]
    motion = motion_of(source, input.bits(1) == 1)
    var model = @borrowing else @alone
    size = model.read_size(edit input, source)
    if @version == 4 { units = @units.read(edit input, none) }
    rows = model.read(edit input, size, source, motion, @end_time(), @interval)
    @borrowing = model
    @since_loan = 0
    input.known = rows
    _ = @alone.read_size(edit input, @latest)
    _ = @read_alone(edit input, size)
  }

  @strokes.push(rows)
  @work += 16 + rows.size
  if rows.size >= 1 { @latest = rows }
  if rows.size >= 2 { @interval = rows[rows.size - 1][5] -% rows[rows.size - 2][5] }
  (rows, units)
}

fn Section.read_alone(edit self, edit input: Input, size: Int) -> List<Row> {
  @alone.read(edit input, size, @latest, [], @end_time(), @interval)
}

fn Section.end_time(self) -> Int { @latest.last().map(row => row[5]) else 0 }

fn Model.read_size(edit self, edit input: Input, like: [Row]) -> Int {
  like.size + @sizes.read(edit input, input.known.map(rows => rows.size - like.size))
}

fn Model.read(
  edit self,
  edit input: Input,
  size: Int,
  like: [Row],
  motion: [List<F32>],
  time: Int,
  interval: Int,
) -> List<Row> {
  if size == 0 { return [] }
  var row = like.first() else [0; 6]
  row[5] = time
  for c in 0..6 {
    row[c] +%= @starts[c].read(edit input, input.known_error(0, c, row[c]))
  }

  var rows: List<Row> = [row], channels = List.filled(6, Channel {}), moves = 0
  channels[5].velocity = F32(interval)
  for at in 1..size {
    if @read_is_repeat(edit input, input.known.map(known => known[at][..5] == row[..5])) {
      @wait +%= @waits.read(edit input, input.known_error(at, 5, row[5] +% @wait))
      row[5] +%= @wait
      rows.push(row)
      continue
    }

    guide = List.filled_by(6, c => if c < motion.size {
      resampled(motion[c], size - 1, at - 1)
    } else {
      F32(0)
    })

    speed = (channels[0].velocity + guide[0]).abs() + (channels[1].velocity + guide[1]).abs() + 1.0
    band_index = if moves < 3 { moves } else { min(2 + speed.frexp().1, 12) }
    for c in 0..6 {
      edit band = @bands.get_or_insert_by((band_index, c), () => Band.new(c))
      step = channels[c].predict(band, guide[c])
      row[c] +%= step.round_half_even().to_int_clamped()
      row[c] +%= @tables[c].read(
        edit input,
        channels[c].expected(band),
        input.known_error(at, c, row[c]),
      )
      channels[c].learn(edit band, c, step, F32(row[c] -% rows[at - 1][c]), guide[c])
    }

    bend(edit channels[0], edit channels[1])
    moves += 1
    rows.push(row)
  }

  rows
}

fn Model.read_is_repeat(edit self, edit input: Input, known: Bool?) -> Bool {
  is_repeat = input.flag(edit @shares_of_moving[Int(@was_repeat)], known)
  @was_repeat = is_repeat
  is_repeat
}

// The steps of x, y and pressure.
fn motion_of(source: [Row], is_smoothed: Bool) -> List<List<F32>> {
  List.filled_by(3, c => {
    var raw = List<F32>()
    for at in 1..source.size {
      is_repeat = source[at][..5] == source[at - 1][..5]
      raw.push(if is_repeat { raw.last() else 0.0 } else { F32(source[at][c] - source[at - 1][c]) })
    }

    List.filled_by(raw.size, at => {
      if not is_smoothed or at < 2 or at >= raw.size - 2 { return raw[at] }
      near = raw[at - 1] + raw[at + 1]
      (17.0 * raw[at] + 12.0 * near - 3.0 * (raw[at - 2] + raw[at + 2])) / 35.0
    })
  })
}

fn resampled(steps: [F32], count: Int, index: Int) -> F32 {
  position = F32(index) * (F32(steps.size - 1) / F32(count - 1))
  at = position.to_int_clamped(0, steps.size - 2)
  F32(steps.size) / F32(count) * (steps[at] + (position - F32(at)) * (steps[at + 1] - steps[at]))
}

type Band { weights: [F32; 9], usual: F32, uses: Int = 0 }

fn Band.new(channel: Int) -> Band {
  var weights = [F32(0); 9]
  if channel < 3 { weights[..3].fill(0.25) }
  usual: [F32; 6] = [4.0, 4.0, 8.0, 0.5, 0.5, 1.0]
  Band { weights, usual: usual[channel] }
}

type Channel {
  velocity: F32 = 0.0,
  inputs: [F32; 9] = [0.0; 9],
  surprise: F32 = 1.0,
  moves: Int = 0,
  was_late: Bool = false,
}

fn Channel.predict(self, band: Band, guide: F32) -> F32 {
  var sum = F32(0)
  for k in reverse 0..9 { sum += band.weights[k] * @inputs[k] }
  sum + (@velocity + guide)
}

fn Channel.expected(self, band: Band) -> F32 {
  min(band.usual * (0.25 + 0.75 * @surprise) + 0.03125, 1e18)
}

fn Channel.learn(edit self, edit band: Band, channel: Int, predicted: F32, step: F32, guide: F32) {
  error = step - predicted
  limit = 8.0 * @expected(band)
  boost = 1.0 / F32(min(band.uses, 255) + 2)
  band.uses += 1

  var energy = F32(1)
  for input in reverse @inputs { energy += input * input }
  correction = (0.09375 + boost) * error / (energy + error * error)
  for k in 0..9 { band.weights[k] += correction * @inputs[k] }

  size = min(error.abs(), limit + 1.0) + 0.0078125
  @surprise += 0.25 * (min(size / band.usual, 8.0) - @surprise)
  band.usual += (0.0625 + boost) * (size - band.usual)

  is_late = channel == 5 and error > predicted + limit
  own_step = if is_late and not @was_late { predicted } else { step - guide }
  @was_late = is_late
  if @moves == 1 { @inputs[1] = 0.0 }
  for k in reverse 2..9 { @inputs[k] = @inputs[k - 1] }
  @inputs[1] = own_step - @velocity
  @velocity = if channel is 3 | 4 { 0.0 } else { own_step }
  @moves += 1
}

fn bend(edit x: Channel, edit y: Channel) {
  (vx, vy) = (x.velocity, y.velocity)
  ax = x.inputs[1] + x.inputs[2] + x.inputs[3]
  ay = y.inputs[1] + y.inputs[2] + y.inputs[3]
  turn = (vx * ay - vy * ax) / (vx * vx + vy * vy + ax * ax + ay * ay + 16.0)
  x.inputs[0] = -turn * ay
  y.inputs[0] = turn * ax
}

type Series { tables: Tables = Tables {}, width: Int = 48 }

fn Series.read(edit self, edit input: Input, known: Int?) -> Int {
  number = @tables.read(edit input, min(F32(2).powi(@width / 8) / 2.0, 1e18), known)
  @width = (3 * @width + 8 * u64(zigzag(number)).bit_width()) / 4
  number
}

type Tables { by_level: Map<Int, Table> = Map() }
type Table { bounds: List<Int>, uses: Int = 0 }

fn Table.new(level: Int) -> Table {
  mean = [5, 7, 10, 14, 20, 28, 40, 56, 80, 112, 160, 224, 160, 224, 160, 224][level]
  var bounds = List<Int>(), left = 32752
  for k in 0..16 {
    bounds.push(32752 - left + k)
    left = left * mean / (mean + 64)
  }

  Table { bounds: bounds + [32768] }
}

fn Tables.read(edit self, edit input: Input, expected: F32, known: Int?) -> Int {
  (fraction, exponent) = expected.frexp()
  level = 2 * (exponent + 4) + Int(fraction >= 0.75)
  raw_bits = max(exponent - 1, 0)
  index = if level < 16 { level } else { 14 + level % 2 }
  edit counts = @by_level.get_or_insert_by(index, () => Table.new(index))
  known_high = known.map(error => zigzag(error) >> raw_bits)
  symbol = input.symbol(counts.bounds, known_high.map(part => Int(min(part, 15))))

  slowness = if counts.uses < 32 { 32 } else if counts.uses < 128 { 64 } else { 128 }
  counts.uses += 1
  for k in 0..16 {
    target = if k <= symbol { k } else { 32752 + k }
    counts.bounds[k] += (target - counts.bounds[k]).floor_div(slowness)
  }

  var high = i128(symbol)
  if symbol == 15 { high += input.number(known_high.map(part => part - 15)) }
  code = (high << raw_bits) + input.bits(raw_bits, known.map(zigzag))
  Int(if code % 2 == 0 { code / 2 } else { -(code + 1) / 2 })
}

fn zigzag(error: Int) -> i128 {
  if error >= 0 { 2 * i128(error) } else { -2 * i128(error) - 1 }
}

// A payload. Once its stroke is known, a model can go through the same steps as in reading it, to
// write it or just to learn from it.
type Input {
  bytes: [u8],
  at: Int = 0,
  offset: Int = 0,
  range: Int = 1 << 56,
  known: List<Row>? = none,
  low: List<u8> = [],  // The start of the interval, as a big-endian fraction.
}

fn Input.known_error(self, at: Int, channel: Int, predicted: Int) -> Int? {
  @known.map(rows => rows[at][channel] -% predicted)
}

fn Input.symbol(edit self, bounds: [Int], known: Int?) -> Int {
  unit = @range / 32768
  symbol = known else (bounds.count(bound => bound * unit <= @offset) - 1)
  @narrow(unit * bounds[symbol], unit * bounds[symbol + 1])
  symbol
}

fn Input.bits(edit self, count: Int, known: i128? = none) -> i128 {
  var number = i128(0)
  for done in 0..count by 16 {
    width = min(count - done, 16)
    unit = @range >> width
    chunk = known.map(all => Int((all >> done) % (1 << width))) else (@offset / unit)
    @narrow(unit * chunk, unit * (chunk + 1))
    number += i128(chunk) << done
  }

  number
}

fn Input.flag(edit self, edit share: Int, known: Bool?) -> Bool {
  is_set = @symbol([0, share, 32768], known.map(is_so => Int(is_so))) == 1
  share += if is_set { -share / 32 } else { (32768 - share) / 32 }
  is_set
}

fn Input.number(edit self, known: i128?) -> i128 {
  var width = 0
  while @bits(1, known.map(all => min(all >> width, 1))) == 1 { width += 1 }
  if width == 0 { 0 } else { (i128(1) << (width - 1)) + @bits(width - 1, known) }
}

fn Input.narrow(edit self, start: Int, end: Int) {
  @offset = if @known is none { @offset - start } else { 0 }
  @range = end - start
  @raise_low(start)
  if @range < 1 << 24 {
    @range <<= 32
    @pull(4)
  }
}

fn Input.pull(edit self, count: Int) {
  for _ in 0..count {
    @offset = 256 * @offset + Int(@bytes.get(@at) else 0)
    @at += 1
    @low.push(0)
  }
}

fn Input.raise_low(edit self, amount: Int) {
  var carry = amount, at = @low.size
  while carry > 0 {
    at -= 1
    carry += @low[at]
    @low[at] = u8(carry % 256)
    carry /= 256
  }
}

// Returns the shortest fraction in the interval, but keeps every byte before the last seven.
fn Input.shortest(edit self) -> List<u8> {
  var window = 0
  for byte in @low.last_items(7) { window = 256 * window + byte }
  var dropped = 7
  while (-window).floor_mod(1 << (8 * dropped)) >= @range { dropped -= 1 }
  @raise_low((-window).floor_mod(1 << (8 * dropped)))
  @low[..@low.size - dropped]
}
