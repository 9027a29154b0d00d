// Keeps one queue's waiting requests, and its place in line among the other queues.
import ./account { Account, Running }
import ./holds { Holds }
import ./turns { Turn, Turns }
import ./units { Micros, Work }
import ./unreachable { unreachable }

pub data Waiting<T: Owned> { serial: Int, caller: Text, estimate: Work, request: T }

// Of the queues that are ready, the one with the lowest position goes next.
pub type Queue<T: Owned> {
  pub readonly waiting: Deque<Waiting<T>> = Deque(),
  pub readonly waiting_work: Micros = 0,
  pub readonly account: Account = Account.new(),
  since: Int = 0,                       // The event at which it began to wait for its next turn.
  pub readonly is_ready: Bool = false,  // Whether it has a request that's waiting and isn't held.
}
  claim @waiting_work == @waiting.items().sum(entry => max(entry.estimate.micros(), 1))

pub fn Queue.new() -> Queue<T> { Queue {} }

// A backlog is heavier than an empty queue, even if every estimate in it is zero.
fn Waiting.weight(self) -> Int { max(@estimate.micros(), 1) }

pub fn Queue.push(edit self, take entry: Waiting<T>) {
  spec before = old self

  claim identical(@waiting.items(), before.waiting.items() + [old entry])
  claim identical(self, Queue {
    ..before,
    waiting: @waiting,
    waiting_work: @waiting_work,
    since: @since,
  })

  claim every name: Text {
    every serial: Int {
      @has(name, serial)
        == (before.has(name, serial) or (name == old entry.caller and serial == old entry.serial))
    }
  }

  claim every name: Text {
    sent_by(name, @waiting.items())
      == sent_by(name, before.waiting.items()) + Int(name == old entry.caller)
  }

  if @waiting.is_empty() { @since = entry.serial }
  @waiting_work += entry.weight()
  @waiting.push_back(entry)
}

pub fn Queue.remove(edit self, at: Size) -> Waiting<T> {
  require at < @waiting.size
  spec before = old self

  claim identical(result, before.waiting[at])
  claim identical(@waiting.items(), before.waiting.items().without(at))
  claim every i in 0..@waiting.size {
    @waiting[i].serial == before.waiting[if i < at { i } else { i + 1 }].serial
  }

  claim identical(self, Queue { ..before, waiting: @waiting, waiting_work: @waiting_work })
  claim before.has(result.caller, result.serial)
  claim if before.is_in_order() {
    every name: Text {
      every serial: Int {
        @has(name, serial)
          == (before.has(name, serial) and not (name == result.caller and serial == result.serial))
      }
    }
  }

  claim every name: Text {
    sent_by(name, @waiting.items())
      == sent_by(name, before.waiting.items()) - Int(name == result.caller)
  }

  entry = @waiting.remove(at)
  @waiting_work -= entry.weight()
  prove every i in 0..before.waiting.size {
    i == at or identical(@waiting[if i < at { i } else { i - 1 }], before.waiting[i])
  }

  entry
}

// Charges for a request that has just been removed, and begins the wait for the next turn.
pub fn Queue.start(edit self, take run: Running, event: Int) {
  claim @account.is_after_start(old @account, old run)
  claim identical(self, Queue { ..old self, account: @account, since: event })
  claim every name: Text {
    run_by(name, @account.running)
      == run_by(name, old @account.running) + Int(name == old run.caller)
  }

  @account.start(run)
  @since = event
}

pub fn Queue.finish(edit self, at: Size, used: Work) {
  require at < @account.running.size
  spec running = old @account.running

  claim @account.is_after_finish(old @account, at, used, skip: 0)
  claim identical(self, Queue { ..old self, account: @account })
  claim every serial: Int {
    if (old self).has_started_once(serial) { @has_started_once(serial) }
  }

  claim every name: Text {
    run_by(name, @account.running) == run_by(name, running) - Int(name == running[at].caller)
  }

  @account.finish(at, used)
}

// This is a binary search, since requests wait in the order of their serial numbers.
pub fn Queue.find(self, serial: Int) -> Size? {
  proved require @is_in_order()
  claim if result is some(at) { at < @waiting.size and @waiting[at].serial == serial }
  claim if result is none {
    every i in 0..@waiting.size { @waiting[i].serial != serial }
  }

  var low = 0, high = @waiting.size
  while low < high {
    decreases high - low
    invariant every i in 0..@waiting.size {
      if @waiting[i].serial == serial { low <= i < high }
    }

    middle = (low + high) / 2
    found = @waiting[middle].serial
    if found == serial { return middle }
    if found < serial { low = middle + 1 } else { high = middle }
  }

  none
}

pub fn Queue.first_not_held(self, holds: Holds) -> Size {
  proved require @is_in_order()
  proved require any entry in @waiting.items() { not holds.holds_back(entry.caller, entry.serial) }
  claim result < @waiting.size
    and not holds.holds_back(@waiting[result].caller, @waiting[result].serial)
  claim every i in 0..result { holds.holds_back(@waiting[i].caller, @waiting[i].serial) }

  var last_held: Str? = none
  for at, entry in @waiting {
    invariant every i in 0..at { holds.holds_back(@waiting[i].caller, @waiting[i].serial) }
    invariant if last_held is some(caller) { at > 0 and caller == @waiting[at - 1].caller }

    // What follows a held request from the same caller is held too, and needs no lookup.
    if last_held is some(caller) and entry.caller == caller { continue }
    if not holds.is_held(entry.caller, entry.serial) { return at }
    last_held = entry.caller
  }

  unreachable()
}

// Updates the turn of the queue that `moved`, and of any of the `others` that has become ready or
// stopped being so. It's inline so that it costs next to nothing when there's no limit.
pub inline fn update_turns<T: Owned>(
  edit queues: List<Queue<T>>,
  edit turns: Turns,
  holds: Holds?,
  level: Micros,
  moved: Size,
  others: [Size],
) {
  require turns.size == queues.size and moved < queues.size
  proved require if holds is some(kept) { kept.size() == queues.size }
  proved require every number in others { number < queues.size }
  proved require every number, queue in queues {
    number == moved
      or (queue.is_placed_at(turns.turn_of(number))
        and (others.has(number) or queue.is_ready == queue.should_be_ready(number, holds)))
  }

  claim has_same_requests(queues, old queues) and turns.size == queues.size
  claim every number, queue in queues {
    queue.is_after_update((old queues)[number], level)
      and queue.is_placed_at(turns.turn_of(number))
      and queue.is_ready == queue.should_be_ready(number, holds)
  }

  queues[moved].update_turn(moved, edit turns, holds, level)
  for at, other in others {
    invariant every number, queue in queues {
      queue.is_placed_at(turns.turn_of(number))
        and if queue.is_ready == queue.should_be_ready(number, holds) {
          queue.is_after_update((old queues)[number], level)
        } else {
          others[at..].has(number) and identical(queue, (old queues)[number])
        }
    }

    edit queue = queues.get(other) else unreachable()
    if queue.is_ready != queue.can_start(other, holds) {
      queue.update_turn(other, edit turns, holds, level)
    }
  }
}

pub fn Queue.update_turn(edit self, number: Size, edit turns: Turns, holds: Holds?, level: Micros) {
  require number < turns.size
  proved require if holds is some(kept) { number < kept.size() }

  // A queue can't save up turns while it has nothing that could start.
  is_ready = @can_start(number, holds)
  if is_ready and not @is_ready { @account.skip_to(level) }
  @is_ready = is_ready
  turns.set(number, @turn(number))
}

fn Queue.can_start(self, number: Size, holds: Holds?) -> Bool {
  proved require if holds is some(kept) { number < kept.size() }

  if holds is some(kept) { kept.is_open(number) } else { not @waiting.is_empty() }
}

fn Queue.turn(self, number: Size) -> Turn? {
  if @is_ready {
    Turn { queue: number, position: @account.position, since: @since }
  } else {
    none
  }
}

// The claims are written in terms of these definitions, which are never compiled.

// Whether the two differ only in their requests and in some numbers.
pub spec fn Queue.has_nothing_new(self, before: Queue<T>) -> Bool {
  identical(self, Queue {
    ..before,
    waiting: @waiting,
    waiting_work: @waiting_work,
    account: @account,
    since: @since,
    is_ready: @is_ready,
  })
}

pub spec fn Queue.is_in_order(self) -> Bool {
  every i in 0..@waiting.size {
    every j in 0..i { @waiting[j].serial < @waiting[i].serial }
  }
}

pub spec fn Queue.is_all_before(self, serial: Int) -> Bool {
  every i in 0..@waiting.size { @waiting[i].serial < serial }
}

spec fn Queue.is_all_after(self, serial: Int) -> Bool {
  every i in 0..@waiting.size { serial < @waiting[i].serial }
}

// Whether the running requests are older than `serial`, and none is also waiting or there twice.
pub spec fn Queue.has_started_once(self, serial: Int) -> Bool {
  every i, run in @account.running {
    run.serial < serial
      and every j in 0..@waiting.size { @waiting[j].serial != run.serial }
      and every j in 0..i { @account.running[j].serial != run.serial }
  }
}

// Whether the running requests are in order, and older than `serial` and any that's waiting.
pub spec fn Queue.has_started_in_order(self, serial: Int) -> Bool {
  every i, run in @account.running {
    run.serial < serial
      and @is_all_after(run.serial)
      and every j in 0..i { @account.running[j].serial < run.serial }
  }
}

pub spec fn Queue.has_only_skipped(self, before: Queue<T>, level: Int) -> Bool {
  if @is_ready and not before.is_ready {
    @account.is_after_skip(before.account, level)
  } else {
    identical(@account, before.account)
  }
}

pub spec fn Queue.is_after_update(self, before: Queue<T>, level: Int) -> Bool {
  identical(self, Queue { ..before, account: @account, is_ready: @is_ready })
    and @has_only_skipped(before, level)
}

pub spec fn Queue.is_placed_at(self, turn: Turn?) -> Bool {
  if turn is some(place) {
    @is_ready and place.position == @account.position
  } else {
    not @is_ready
  }
}

pub spec fn Queue.should_be_ready(self, number: Int, holds: Holds?) -> Bool {
  if holds is some(kept) { kept.has_opener(number) } else { @waiting.size > 0 }
}

// Whether this request is waiting in the queue.
pub spec fn Queue.has(self, caller: Str, serial: Int) -> Bool { is_in(@waiting, caller, serial) }

// This is given only the requests, so a proof needn't look inside it when other fields change.
spec fn is_in<T: Owned>(waiting: Deque<Waiting<T>>, caller: Str, serial: Int) -> Bool {
  opaque
  any i in 0..waiting.size { waiting[i].caller == caller and waiting[i].serial == serial }
}

pub spec fn sent_by<T: Owned>(caller: Str, line: [Waiting<T>]) -> Int {
  line.count(entry => entry.caller == caller)
}

pub spec fn run_by(caller: Str, runs: [Running]) -> Int { runs.count(run => run.caller == caller) }

pub spec fn has_same_waiting<T: Owned>(holds: Holds, queues: [Queue<T>]) -> Bool {
  every number in 0..queues.size {
    every name: Text {
      every serial: Int {
        holds.is_waiting(name, number, serial) == queues[number].has(name, serial)
      }
    }
  }
}

pub spec fn has_same_requests<T: Owned>(now: [Queue<T>], was: [Queue<T>]) -> Bool {
  now.size == was.size
    and now.sum(queue => queue.waiting.size) == was.sum(queue => queue.waiting.size)
    and now.sum(queue => queue.account.running.size) == was.sum(queue => queue.account.running.size)
    and every name: Text {
      now.sum(queue => run_by(name, queue.account.running))
        == was.sum(queue => run_by(name, queue.account.running))
    }
    and every name: Text {
      now.sum(queue => sent_by(name, queue.waiting.items()))
        == was.sum(queue => sent_by(name, queue.waiting.items()))
    }
}
