// Says when a collection should give back the room that it took while it was larger.

// Up to this many items, the room isn't worth the time to free it and take it again.
const few = 8

// The most items that a collection has had since it last shrank. Raise it after each addition, and
// make a new one after shrinking.
pub type Peak { most: Size }

pub fn Peak.new(size: Size = 0) -> Peak { Peak { most: size } }

pub fn Peak.raise_to(edit self, size: Size) { @most = max(@most, size) }

// Whether it's time to shrink. That's only once three quarters of the items have gone, so the time
// that it takes is spread over their removals.
pub fn Peak.is_far_above(self, size: Size) -> Bool { @most > max(few, 4 * size) }
