import sim

type Kept = Int where 1 <= it <= 10

// A copy of a List has no spare room, so this asks for some, and sees whether that allocates.
fn has_room_for<T: Owned>(edit items: List<T>, more: Int) -> Bool {
  sim.bytes_allocated(() => items.reserve(more)) == 0
}

test "it takes memory for the requests that are running now, however many once were" (
  more: u8,
  kept: Kept,
) {
  var account = Account.new()
  for serial in 0..kept + more {
    account.start(Running { serial, caller: "ann", estimate: 1ms })
  }

  for _ in 0..more { account.finish(0, 1ms) }
  expect not has_room_for(edit account.running, 16 * kept)
  expect not has_room_for(edit account.bases, 16 * kept)
}
