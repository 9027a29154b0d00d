// Keeps track of whose turn is next, among a fixed set of queues.
import ./units { Micros }

// A queue's place in line. The one with the lowest position goes first, and of those, the one that
// has waited since the earliest event.
pub data Turn { queue: Size, position: Micros, since: Int }

// This is a tournament. The second half of `nodes` has each queue's turn, or none if it isn't in
// line. Any other node i has the winner of nodes 2i and 2i + 1, and node 0 is unused.
pub type Turns { pub readonly size: Size, nodes: List<Turn?> }
  where size >= 1 and nodes.size == 2 * size
  claim every i in 1..@size { is_decided(@nodes, i) }
  claim every i in @size..2 * @size {
    if @nodes[i] is some(turn) { turn.queue == i - @size }
  }

pub fn Turns.new(size: Size) -> Turns {
  require size >= 1
  claim result.size == size
  claim every queue in 0..size { result.turn_of(queue) is none }

  Turns { size, nodes: List<Turn?>.filled(2 * size, none) }
}

// Returns the queue whose turn is next, if any is in line.
pub fn Turns.first(self) -> Size? {
  claim if result is some(queue) { queue < @size and @turn_of(queue) is not none }
  claim every other in 0..@size {
    if @turn_of(other) is some(theirs) {
      result is some(queue) and @turn_of(queue) is some(ours) and ours.position <= theirs.position
    }
  }

  proof winner_is_a_leaf(self, 1)
  prove every i in @size..2 * @size { is_no_later(@nodes[1], @nodes[i]) } by { root_wins(self, i) }
  @nodes[1]?.queue
}

// Moves a queue to a new place in line, or takes it out of line if `turn` is none.
pub fn Turns.set(edit self, queue: Size, turn: Turn?) {
  require queue < @size
  proved require if turn is some(given) { given.queue == queue }
  claim identical(self, Turns { ..old self, nodes: @nodes }) and @turn_of(queue) == turn
  claim every other in 0..@size {
    other == queue or @turn_of(other) == (old self).turn_of(other)
  }

  var at = @size + queue
  @nodes[at] = turn
  while at > 1 {
    invariant every i in 1..@size { i == at / 2 or is_decided(@nodes, i) }

    at /= 2
    @nodes[at] = winner(@nodes[2 * at], @nodes[2 * at + 1])
  }
}

fn winner(left: Turn?, right: Turn?) -> Turn? {
  a = left else return right
  b = right else return left
  if (a.position, a.since) <= (b.position, b.since) { left } else { right }
}

pub spec fn Turns.turn_of(self, queue: Int) -> Turn? {
  if 0 <= queue < @size { @nodes[@size + queue] } else { none }
}

spec fn is_decided(nodes: [Turn?], i: Int) -> Bool {
  0 <= i and 2 * i + 1 < nodes.size and nodes[i] == winner(nodes[2 * i], nodes[2 * i + 1])
}

spec fn is_no_later(a: Turn?, b: Turn?) -> Bool {
  if b is some(theirs) { a is some(ours) and ours.position <= theirs.position } else { true }
}

proof fn root_wins(turns: Turns, i: Int) {
  require 1 <= i < turns.nodes.size
  claim is_no_later(turns.nodes[1], turns.nodes[i])

  if i > 1 { root_wins(turns, i / 2) }
}

proof fn winner_is_a_leaf(turns: Turns, i: Int) {
  require 1 <= i < turns.nodes.size
  decreases turns.nodes.size - i
  claim if turns.nodes[i] is some(turn) { turns.turn_of(turn.queue) == turn }

  if i < turns.size {
    winner_is_a_leaf(turns, 2 * i)
    winner_is_a_leaf(turns, 2 * i + 1)
  }
}
