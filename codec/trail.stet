// The coder's state at the end of a drawing, with a short way back. It keeps the latest strokes
// unpacked, and a copy of the section from every few strokes, so that undo needn't decode anything.

import ./block { Block }
import ./hatching { Kept }
import ./header { section_work, work_of }
import ./model { Model }
import ./point { points_of }
import ./sample { Sample }
import ./section { Packed, Section }
import ./stretch { Offers }
import ./units { counts_of, stand_for, values_of }

// At least this many new strokes can be undone from the trail.
const reach = 8

// How much work lies between two copies. With more, there's less to copy and more to learn again.
const leg_work = 512

// A stroke that was drawn, and the section as it was just before.
pub spec data Turn { before: Section, stroke: Kept }
spec data TurnIndex { value: Int }

// A copy of the section, and the strokes that came after it.
type Leg {
  before: Section,
  first_turn: ProofOnly<TurnIndex>,
  strokes: List<Kept> = [],
  work: Int = 0,
}
  claim @work == work_in(@strokes)
  claim every count in 0..@strokes.size { work_in(@strokes[..count]) < leg_work }

spec fn work_in(strokes: [Kept]) -> Int { strokes.sum(stroke => 16 + stroke.points.size) }

pub type Trail {
  pub readonly section: Section,
  is_stale: Bool = false,  // Whether the section has learned from strokes that were then undone.
  legs: List<Leg> = [],
  block: Box<Block> = Block.new(),
  spare: Box<Model> = Box.of(Model.new()),

  // The section that the next stroke is packed with, and the strokes that led to it.
  pub readonly coder: ProofOnly<Section>,
  pub readonly turns: ProofOnly<List<Turn>> = proof_only([]),
}
  claim @is_stale or identical(@section, @coder)
  claim every at, turn in @turns {
    section_at(@turns, @coder, at + 1).is_taught(turn.before, turn.stroke)
  }
  claim every leg in @legs { leg.matches(@turns, @coder) }
  claim every at, leg in @legs {
    if @legs.get(at + 1) is some(next) {
      leg.strokes.size > 0 and leg.end() == next.first_turn.value
    } else {
      leg.end() == @turns.size
    }
  }

  // What undos leave for the next lift is less than one leg's work.
  claim if @is_stale { @legs.last() is some(leg) and leg.work < leg_work }

spec fn section_at(turns: [Turn], coder: Section, at: Int) -> Section {
  if 0 <= at < turns.size { turns[at].before } else { coder }
}

spec fn Leg.end(self) -> Int { @first_turn.value + @strokes.size }

spec fn Leg.matches(self, turns: [Turn], coder: Section) -> Bool {
  0 <= @first_turn.value
    and @end() <= turns.size
    and identical(@before, section_at(turns, coder, @first_turn.value))
    and every at, stroke in @strokes { identical(stroke, turns[@first_turn.value + at].stroke) }
}

// How many of the latest strokes `pop` can return.
pub spec fn Trail.depth(self) -> Int {
  claim 0 <= result <= @turns.size

  if @legs.is_empty() { 0 } else { @turns.size - @legs[0].first_turn.value }
}

pub spec fn Trail.keeps_turns(self, before: Trail) -> Bool {
  identical(@coder, before.coder) and identical(@turns, before.turns)
}

// Whether it has one more turn than it had, in which these samples were drawn.
pub spec fn Trail.has_drawn(self, before: Trail, samples: [Sample]) -> Bool {
  turn = @turns.last() else return false
  identical(@turns, before.turns + [turn])
    and identical(turn.before, before.coder)
    and stand_for(turn.stroke.points, turn.stroke.units, samples)
    and @depth() > min(before.depth(), reach)
}

// Whether it has gone back to how it was before its latest turn, in which these samples were drawn.
pub spec fn Trail.has_undone(self, before: Trail, samples: [Sample]) -> Bool {
  turn = before.turns.last() else return false
  identical(@turns, before.turns[..before.turns.size - 1])
    and identical(@coder, turn.before)
    and stand_for(turn.stroke.points, turn.stroke.units, samples)
    and @depth() == before.depth() - 1
}

pub fn Trail.new(take section: Section) -> Trail {
  claim identical(result.coder, section)

  coder: ProofOnly<Section> = proof_only(section)
  Trail { section, coder }
}

// Whether the next stroke is the first of a section.
pub fn Trail.starts_section(edit self) -> Bool {
  claim @keeps_turns(old self) and @depth() == (old self).depth()

  @catch_up()
  @section.is_empty()
}

pub fn Trail.pack(edit self, stroke: [Sample], offers: Offers?) -> Packed {
  spec chosen = (old @coder).units_for(points_of(stroke), offers)
  spec counts = counts_of(points_of(stroke), chosen)

  claim result.size_alone == (old @coder).size_alone(counts, chosen)
  claim result.header.units == chosen
    and (old @coder).packs_as(counts, result.header, result.payload)
  claim if result.header.loan is none {
    result.payload.size == result.size_alone
  } else {
    result.payload.size < result.size_alone
  }

  claim if stroke.size < section_work { @has_drawn(old self, stroke) }

  @make_room()
  points = points_of(stroke)
  units = @section.units_for(points, offers)
  packed = @section.pack(edit @block, edit @spare, counts_of(points, units), units)
  if packed.kept is some(kept) {
    push_stroke(edit @legs, kept)
    @turns = proof_only(@turns + [Turn { before: @coder, stroke: kept }])
  } else {
    // A stroke that's too long to keep breaks the trail.
    @legs.clear()
    @turns = proof_only([])
  }

  @coder = proof_only(@section)
  packed
}

// Takes in a stroke that was unpacked, as if it had just been packed.
pub fn Trail.retrace(edit self, stroke: Kept) {
  @make_room()
  if not @section.headers.allows(stroke.header()) {
    panic("a stroke is retraced from the section that it was unpacked with")
  }

  @section.relearn(edit @block, stroke)
  push_stroke(edit @legs, stroke)
  @turns = proof_only(@turns + [Turn { before: @coder, stroke }])
  @coder = proof_only(@section)
}

// Removes the latest stroke and returns it, or returns none if the trail doesn't reach it.
pub fn Trail.pop(edit self) -> List<Sample>? {
  claim if result is some(samples) {
    @has_undone(old self, samples)
  } else {
    (old self).depth() == 0
  }

  if @legs.size > 1 and @legs[@legs.size - 1].strokes.is_empty() { @legs.pop() }
  edit leg = try @legs.last()
  stroke = try leg.pop()

  // Undos come in runs, so the section isn't put right until it's needed.
  @is_stale = true
  @coder = proof_only(@turns[@turns.size - 1].before)
  @turns = proof_only(@turns[..@turns.size - 1])
  values_of(stroke.points, stroke.units)
}

fn Leg.pop(edit self) -> Kept? {
  claim identical(@before, old @before) and @first_turn == old @first_turn
  claim if result is some(stroke) {
    identical(@strokes + [stroke], old @strokes) and @work < leg_work
  } else {
    @strokes.is_empty() and identical(self, old self)
  }

  stroke = try @strokes.pop()
  @work -= work_of(stroke.points.size)
  stroke
}

fn Trail.catch_up(edit self) {
  claim not @is_stale and @keeps_turns(old self) and identical(@legs, old @legs)

  if not @is_stale { return }
  leg = @legs.last() else never
  @section = leg.before
  for at, stroke in leg.strokes {
    invariant identical(@section, section_at(@turns, @coder, leg.first_turn.value + at))

    spec before = @section
    spec after = section_at(@turns, @coder, leg.first_turn.value + at + 1)
    prove after.is_taught(before, stroke)
    @section.relearn(edit @block, stroke)
    proof before.teaches_one_thing(@section, after, stroke)
  }

  @is_stale = false
}

// Starts a new leg if the last is full, and drops those that are out of reach.
fn Trail.make_room(edit self) {
  claim not @is_stale and @legs.last() is some(leg) and leg.work < leg_work
  claim @keeps_turns(old self) and @depth() >= min((old self).depth(), reach)

  @catch_up()
  if @legs.last() is some(leg) and leg.work < leg_work { return }
  dropped = @legs_out_of_reach()
  @legs.remove_range(0, dropped)
  @legs.push(Leg { before: @section, first_turn: proof_only(TurnIndex { value: @turns.size }) })
}

fn Trail.legs_out_of_reach(self) -> Size {
  claim result == 0 or result < @legs.size and @turns.size - @legs[result].first_turn.value >= reach

  var strokes = 0
  for at in reverse 0..@legs.size {
    invariant strokes == if at == @legs.size { 0 } else { @turns.size - @legs[at].first_turn.value }

    strokes += @legs[at].strokes.size
    if strokes >= reach { return at }
  }

  0
}

fn push_stroke(edit legs: [Leg], stroke: Kept) {
  proved require legs.last() is some(leg) and leg.work < leg_work
  spec last = old legs.size - 1

  claim identical(legs[..last], (old legs)[..last])
  claim identical(legs[last].before, (old legs)[last].before)
    and legs[last].first_turn == (old legs)[last].first_turn
  claim identical(legs[last].strokes, (old legs)[last].strokes + [stroke])

  edit leg = legs.last() else never
  leg.work += work_of(stroke.points.size)
  leg.strokes.push(stroke)
}
