// Defines the terms that FairQueue's claims are written in. Nothing in this folder runs in a user's
// program.
part of fairqueue

pub spec fn FairQueue.is_full(self, queue: Int) -> Bool {
  0 <= queue < @queues.size and @queues[queue].waiting.size == @limits.queue_length
}

// Whether `choice` is the lightest of the queues in `dealt` that have room, or none if none has.
spec fn is_lightest<T: Owned>(jobs: FairQueue<T>, dealt: [Size], choice: Size?) -> Bool {
  if choice is some(chosen) {
    dealt.has(chosen) and not jobs.is_full(chosen) and every other in dealt {
      jobs.is_full(other) or jobs.exact_load(chosen) <= jobs.exact_load(other)
    }
  } else {
    every queue in dealt { jobs.is_full(queue) }
  }
}

pub spec fn FairQueue.deals_like(self, other: FairQueue<T>) -> Bool {
  @key == other.key and @limits == other.limits
}

// Whether the two differ only in their requests and in some numbers.
spec fn Queue.has_nothing_new(self, before: Queue<T>) -> Bool {
  identical(self, Queue {
    ..before,
    waiting: @waiting,
    waiting_work: @waiting_work,
    account: @account,
    since: @since,
    is_ready: @is_ready,
  })
}

spec fn Queue.is_in_order(self) -> Bool {
  every i in 0..@waiting.size {
    every j in 0..i { @waiting[j].serial < @waiting[i].serial }
  }
}

spec fn Queue.is_all_before(self, serial: Int) -> Bool {
  every i in 0..@waiting.size { @waiting[i].serial < serial }
}

spec fn Queue.is_all_after(self, serial: Int) -> Bool {
  every i in 0..@waiting.size { serial < @waiting[i].serial }
}

// Whether the running requests are older than `serial`, and none is also waiting or there twice.
spec fn Queue.has_started_once(self, serial: Int) -> Bool {
  every i, run in @account.running {
    run.serial < serial
      and every j in 0..@waiting.size { @waiting[j].serial != run.serial }
      and every j in 0..i { @account.running[j].serial != run.serial }
  }
}

// Whether the running requests are in order, and older than `serial` and any that's waiting.
spec fn Queue.has_started_in_order(self, serial: Int) -> Bool {
  every i, run in @account.running {
    run.serial < serial
      and @is_all_after(run.serial)
      and every j in 0..i { @account.running[j].serial < run.serial }
  }
}

spec fn FairQueue.has_same_accounts(self, before: FairQueue<T>, except: Int?) -> Bool {
  every number in 0..@queues.size {
    number == except or identical(@queues[number].account, before.queues[number].account)
  }
}

// Whether the queues that have become ready have skipped to the level, and no other has moved.
spec fn FairQueue.has_only_skipped(self, before: FairQueue<T>, except: Int?) -> Bool {
  every number in 0..@queues.size {
    number == except or @queues[number].has_only_skipped(before.queues[number], before.level)
  }
}

spec fn Queue.has_only_skipped(self, before: Queue<T>, level: Int) -> Bool {
  if @is_ready and not before.is_ready {
    @account.is_after_skip(before.account, level)
  } else {
    identical(@account, before.account)
  }
}

spec fn Queue.is_after_update(self, before: Queue<T>, level: Int) -> Bool {
  identical(self, Queue { ..before, account: @account, is_ready: @is_ready })
    and @has_only_skipped(before, level)
}

// The level stays where it was, unless nothing is waiting or running. Then no queue is ahead of it.
spec fn FairQueue.is_level_after(self, before: FairQueue<T>) -> Bool {
  if @waiting == 0 and @running == 0 {
    every queue in @queues { queue.account.position <= @level }
  } else {
    @level == before.level
  }
}

spec fn Queue.is_placed_at(self, turn: Turn?) -> Bool {
  if turn is some(place) {
    @is_ready and place.position == @account.position
  } else {
    not @is_ready
  }
}

spec fn FairQueue.exact_load(self, queue: Int) -> Int {
  if not 0 <= queue < @queues.size { return 0 }
  max(@queues[queue].account.position - @level, 0) + @queues[queue].waiting_work
}

// The requests that are waiting in a queue, oldest first.
spec fn FairQueue.line(self, queue: Int) -> [Waiting<T>] {
  if 0 <= queue < @queues.size { @queues[queue].waiting.items() } else { [] }
}

// The requests of a queue that are running, oldest first.
spec fn FairQueue.runs(self, queue: Int) -> [Running] {
  if 0 <= queue < @queues.size { @queues[queue].account.running } else { [] }
}

spec fn FairQueue.is_running(self, ticket: Ticket) -> Bool {
  any run in @runs(ticket.queue) { run.serial == ticket.serial }
}

spec fn FairQueue.has_same_lines(self, before: FairQueue<T>, except: Int?) -> Bool {
  every queue in 0..@queues.size {
    queue == except or identical(@line(queue), before.line(queue))
  }
}

// Whether this queue has a request that isn't held, and none whose position is lower has.
spec fn FairQueue.is_next(self, queue: Int) -> Bool {
  0 <= queue < @queues.size and @has_one_not_held(queue) and every number, other in @queues {
    not @has_one_not_held(number) or @queues[queue].account.position <= other.account.position
  }
}

spec fn sent_by<T: Owned>(caller: Str, line: [Waiting<T>]) -> Int {
  line.count(entry => entry.caller == caller)
}

spec fn FairQueue.waiting_from(self, caller: Str) -> Int {
  @queues.sum(queue => sent_by(caller, queue.waiting.items()))
}

spec fn run_by(caller: Str, runs: [Running]) -> Int { runs.count(run => run.caller == caller) }

spec fn FairQueue.running_from(self, caller: Str) -> Int {
  @queues.sum(queue => run_by(caller, queue.account.running))
}

spec fn FairQueue.requests_from(self, caller: Str) -> Int {
  @waiting_from(caller) + @running_from(caller)
}

// Whether a report knows of this caller.
spec fn FairQueue.is_covered(self, caller: Text, others: [Text]) -> Bool {
  @waiting_from(caller) > 0
    or others.has(caller)
    or @queues.flat_map(queue => queue.account.running).any(run => run.caller == caller)
}

// Which requests are held, in terms of the queues alone.

spec fn FairQueue.is_held(self, caller: Str, serial: Int) -> Bool {
  opaque
  limit = @limits.caller_concurrency else return false
  running = @running_from(caller)
  running == limit or (running == limit - 1 and @has_older(caller, serial))
}

spec fn FairQueue.has_older(self, caller: Str, serial: Int) -> Bool {
  any queue in 0..@queues.size {
    any older: Int { @queues[queue].has(caller, older) and older < serial }
  }
}

// Whether this request is waiting in the queue.
spec fn Queue.has(self, caller: Str, serial: Int) -> Bool { is_in(@waiting, caller, serial) }

// This is given only the requests, so a proof needn't look inside it when other fields change.
spec fn is_in<T: Owned>(waiting: Deque<Waiting<T>>, caller: Str, serial: Int) -> Bool {
  opaque
  any i in 0..waiting.size { waiting[i].caller == caller and waiting[i].serial == serial }
}

spec fn FairQueue.has_one_not_held(self, queue: Int) -> Bool {
  opaque
  any entry in @line(queue) { not @is_held(entry.caller, entry.serial) }
}

spec fn FairQueue.oldest_not_held(self, queue: Int) -> Int {
  opaque
  @line(queue).find_where(entry => not @is_held(entry.caller, entry.serial)) else 0
}

spec fn Queue.should_be_ready(self, number: Int, holds: Holds?) -> Bool {
  if holds is some(kept) { kept.has_opener(number) } else { @waiting.size > 0 }
}

spec fn has_same_waiting<T: Owned>(holds: Holds, queues: [Queue<T>]) -> Bool {
  every number in 0..queues.size {
    every name: Text {
      every serial: Int {
        holds.is_waiting(name, number, serial) == queues[number].has(name, serial)
      }
    }
  }
}

spec fn has_same_requests<T: Owned>(now: [Queue<T>], was: [Queue<T>]) -> Bool {
  now.size == was.size
    and now.sum(queue => queue.waiting.size) == was.sum(queue => queue.waiting.size)
    and now.sum(queue => queue.account.running.size) == was.sum(queue => queue.account.running.size)
    and every name: Text {
      now.sum(queue => run_by(name, queue.account.running))
        == was.sum(queue => run_by(name, queue.account.running))
    }
    and every name: Text {
      now.sum(queue => sent_by(name, queue.waiting.items()))
        == was.sum(queue => sent_by(name, queue.waiting.items()))
    }
}
