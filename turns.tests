test "the lowest position goes first, and then the longest wait" {
  var turns = Turns.new(3)
  expect turns.first() is none
  turns.set(0, Turn { queue: 0, position: 9, since: 1 })
  turns.set(1, Turn { queue: 1, position: 5, since: 3 })
  turns.set(2, Turn { queue: 2, position: 5, since: 2 })
  for queue in [2, 1, 0] {
    expect turns.first() == queue
    turns.set(queue, none)
  }

  expect turns.first() is none
}

type SmallSize = Int where 1 <= it <= 9
type SmallPosition = Int where -2 <= it <= 2

test "it agrees with a search of every queue" (size: SmallSize, moves: List<(u8, SmallPosition?)>) {
  var turns = Turns.new(size), in_line = List<Turn>()
  for since, (pick, position) in moves {
    queue = Int(pick) % size
    turn = position.map(amount => Turn { queue, position: amount, since })
    turns.set(queue, turn)
    in_line.retain(other => other.queue != queue)
    if turn is some(joined) { in_line.push(joined) }
    expect turns.first() == in_line.min_by(other => (other.position, other.since))?.queue
  }
}
