// Laws that involve more than one call.

import ./penstroke { History, Sample }

pub fn undo_restores_the_stream(before: History, stroke: [Sample]) -> Bool {
  claim result

  var history = copy before
  history.add(stroke)
  history.undo()
  history.bytes == before.bytes and history.stroke_count() == before.stroke_count()
}

// A stroke can still be undone after a later one has come and gone.
pub fn undo_goes_further_back(before: History, first: [Sample], second: [Sample]) -> Bool {
  claim result

  var history = copy before
  history.add(first)
  history.add(second)
  history.undo()
  history.undo()
  history.bytes == before.bytes
}
