test "the least work goes first, and then the longest wait" {
  var turns = Turns.new(3)
  expect turns.first() is none
  turns.set(0, Turn { queue: 0, work: 9, since: 1 })
  turns.set(1, Turn { queue: 1, work: 5, since: 3 })
  turns.set(2, Turn { queue: 2, work: 5, since: 2 })
  for queue in [2, 1, 0] {
    expect turns.first() == queue
    turns.set(queue, none)
  }

  expect turns.first() is none
}

type SmallSize = Int where 1 <= it <= 9
type SmallWork = Int where -2 <= it <= 2

test "it agrees with a search of every queue" (size: SmallSize, moves: List<(u8, SmallWork?)>) {
  var turns = Turns.new(size), in_line = List<Turn>()
  for since, (pick, work) in moves {
    queue = Int(pick) % size
    turn = work.map(amount => Turn { queue, work: amount, since })
    turns.set(queue, turn)
    in_line.retain(other => other.queue != queue)
    if turn is some(joined) { in_line.push(joined) }
    expect turns.first() == in_line.min_by(other => (other.work, other.since))?.queue
  }
}
