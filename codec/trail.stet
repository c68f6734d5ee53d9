// The coder's state at the end of a drawing, with a short way back. It keeps the latest strokes
// unpacked, and a copy of the section from every few strokes, so that undo needn't decode anything.

import ./block { Block }
import ./hatching { Kept }
import ./header { work_of }
import ./model { Model }
import ./point { samples_of }
import ./sample { Sample }
import ./section { Packed, Section }

// At least this many new strokes can be undone from the trail.
const reach = 8

// How much work lies between two copies. With more, there's less to copy and more to learn again.
const leg_work = 512

// A copy of the section, and the strokes that came after it.
type Leg { before: Section, strokes: List<Kept> = [], work: Int = 0 }

pub type Trail {
  pub readonly section: Section,
  is_stale: Bool = false,  // Whether the section has learned from strokes that were then undone.
  legs: List<Leg> = [],
  block: Box<Block> = Block.new(),
  spare: Box<Model> = Box.of(Model.new()),
}

pub fn Trail.new(take section: Section) -> Trail { Trail { section } }

// Whether the next stroke is the first of a section.
pub fn Trail.starts_section(edit self) -> Bool {
  @catch_up()
  @section.is_empty()
}

pub fn Trail.pack(edit self, stroke: [Sample]) -> Packed {
  claim if result.loan is none {
    result.payload.size == result.size_alone
  } else {
    result.payload.size < result.size_alone
  }

  @make_room()
  packed = @section.pack(edit @block, edit @spare, stroke)
  @keep(packed.kept)
  packed
}

// Takes in a stroke that was unpacked, as if it had just been packed.
pub fn Trail.retrace(edit self, stroke: Kept) {
  @make_room()
  @section.relearn(edit @block, stroke)
  @keep(stroke)
}

// Removes the latest stroke and returns it, or returns none if the trail doesn't reach it.
pub fn Trail.pop(edit self) -> List<Sample>? {
  if @legs.size > 1 and @legs[@legs.size - 1].strokes.is_empty() { @legs.pop() }
  edit leg = try @legs.last()
  stroke = try leg.strokes.pop()
  leg.work -= work_of(stroke.points.size)

  // Undos come in runs, so the section isn't put right until it's needed.
  @is_stale = true
  samples_of(stroke.points)
}

fn Trail.catch_up(edit self) {
  if not @is_stale { return }
  leg = @legs.last() else panic("pop leaves a leg")
  @section = leg.before
  for stroke in leg.strokes { @section.relearn(edit @block, stroke) }
  @is_stale = false
}

// Starts a new leg if the last is full, and drops those that are out of reach.
fn Trail.make_room(edit self) {
  @catch_up()
  if @legs.last() is some(leg) and leg.work < leg_work { return }
  while @legs.size > 1 and @legs[1..].sum(leg => leg.strokes.size) >= reach { @legs.remove(0) }
  @legs.push(Leg { before: @section })
}

// A stroke that's too long to keep breaks the trail.
fn Trail.keep(edit self, kept: Kept?) {
  stroke = kept else {
    @legs.clear()
    return
  }

  edit leg = @legs.last() else panic("make_room leaves a leg")
  leg.work += work_of(stroke.points.size)
  leg.strokes.push(stroke)
}
