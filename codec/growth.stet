// Lets a list grow without a pause. One that outgrew its memory would be copied all at once, which
// would stall a lift in a large drawing. So before then, it's copied to a larger list a little at a
// time, and that takes its place.

// It copies at least this many items at a time, so a short list is moved in one go.
const min_copied = 1 << 14

pub type Growth<T: Plain + Copy> {
  due: Int = 0,  // A longer list has to be moved.
  moved: List<T> = [],
}

pub fn Growth.new() -> Growth<T> { Growth {} }

// Returns a copy that has room to grow.
pub fn with_room<T: Plain + Copy>(items: [T]) -> (List<T>, Growth<T>) {
  claim identical(result.0, items) and result.1.follows(items)

  var list = room_for(items)
  list.extend(items)
  (list, Growth<T> { due: due_after(items.size) })
}

// Whether what it has moved is the start of these items.
pub spec fn Growth.follows(self, items: [T]) -> Bool {
  @moved.size <= items.size and identical(@moved, items[..@moved.size])
}

// Call this after adding items to the list.
pub fn Growth.keep_up(edit self, edit items: List<T>, added: Size) {
  proved require @follows(items)
  claim identical(items, old items) and @follows(items)

  if items.size <= @due { return }
  if @moved.is_empty() { @moved = room_for(items) }
  @moved.extend(items[@moved.size..].first_items(min(min_copied + 8 * added, items.size)))
  if @moved.size == items.size {
    items = @moved.take()
    @due = due_after(items.size)
  }
}

pub fn Growth.truncate(edit self, edit items: List<T>, size: Size) {
  proved require @follows(items)
  claim identical(items, (old items).first_items(size)) and @follows(items)

  items.truncate(size)
  @moved.truncate(size)
}

// A list grows by a seventh at most while it's moved, and by half before its next move. So twice
// its size lasts until that one ends.
fn room_for<T: Plain + Copy>(items: [T]) -> List<T> {
  claim result.is_empty()

  var list = List<T>()
  list.reserve_exact(2 * items.size)
  list
}

fn due_after(size: Size) -> Int { size + size / 2 }
