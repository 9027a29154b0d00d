// Says when a collection should give back the room that it took while it was larger.

// Up to this many items, the room isn't worth the time to free it and take it again.
const few = 8

// The most items that the collection has had since it last shrank, as far as removals have shown.
pub type Peak { most: Int = 0 }

pub fn Peak.new() -> Peak { Peak {} }

// Call this after each removal, and shrink the collection if it returns true. That's only once
// three quarters of the items have gone, so the time that it takes is spread over their removals.
pub fn Peak.should_shrink_to(edit self, size: Size) -> Bool {
  is_mostly_spare = @most > max(few, 4 * size)
  @most = if is_mostly_spare { size } else { max(@most, size + 1) }
  is_mostly_spare
}
