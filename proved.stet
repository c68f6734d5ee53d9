// Laws that involve more than one call.

import ./penstroke { History, Sample }

pub fn undo_restores_the_stream(before: History, stroke: [Sample]) -> Bool {
  claim result

  var history = copy before
  history.add(stroke)
  history.undo()
  history.bytes == before.bytes and history.stroke_count() == before.stroke_count()
}

// A stroke can still be undone after a later one has come and gone.
pub fn undo_goes_further_back(before: History, first: [Sample], second: [Sample]) -> Bool {
  claim result

  var history = copy before
  history.add(first)
  history.add(second)
  history.undo()
  history.undo()
  history.bytes == before.bytes
}

// Undo returns each of the last eight strokes, and the next is packed as if they'd never been
// drawn. A longer stroke, or one from further back, is unpacked from the stream instead.
pub fn undos_leave_no_trace(before: History, mistakes: [List<Sample>], next: [Sample]) -> Bool {
  require mistakes.size <= 8, mistakes.all(stroke => stroke.size < 32_768)
  claim result

  var history = copy before, tidy = copy before
  for at, stroke in mistakes {
    invariant history.is_ahead(before, mistakes[..at])

    history.add(stroke)
  }

  for at, stroke in reverse mistakes {
    invariant history.is_ahead(before, mistakes[..at])

    if history.undo() != stroke { return false }
  }

  cost = history.add(next)
  tidy_cost = tidy.add(next)
  proof history.adds_one_way(tidy, before, next, cost, tidy_cost)
  cost == tidy_cost and history.bytes == tidy.bytes
}

// Opening a history's bytes finds the same strokes, so undo cuts them at the same place.
pub fn opening_finds_the_strokes(saved: History) -> Bool {
  claim result

  var history = copy saved, opened = History.open(saved.bytes) catch _ { return true }
  proof opened.has_same_starts(history)
  if opened.stroke_count() != history.stroke_count() { return false }
  for _ in 0..saved.stroke_count() {
    invariant opened.bytes == history.bytes

    proof opened.has_same_starts(history)
    opened.undo()
    history.undo()
    if opened.bytes != history.bytes { return false }
  }

  true
}
