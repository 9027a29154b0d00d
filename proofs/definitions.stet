// Defines the terms that FairQueue's claims are written in. Nothing in this folder runs in a user's
// program.
part of fairqueue

pub spec fn FairQueue.is_full(self, queue: Int) -> Bool {
  0 <= queue < @queues.size and @queues[queue].waiting.size == @limits.queue_length
}

// Whether `choice` is the lightest of the queues in `dealt` that have room, or none if none has.
spec fn is_lightest<T: Owned>(jobs: FairQueue<T>, dealt: [Size], choice: Size?) -> Bool {
  if choice is some(chosen) {
    dealt.has(chosen) and not jobs.is_full(chosen) and every other in dealt {
      jobs.is_full(other) or jobs.exact_load(chosen) <= jobs.exact_load(other)
    }
  } else {
    every queue in dealt { jobs.is_full(queue) }
  }
}

pub spec fn FairQueue.deals_like(self, other: FairQueue<T>) -> Bool {
  @key == other.key and @limits == other.limits
}

spec fn FairQueue.has_same_accounts(self, before: FairQueue<T>, except: Int?) -> Bool {
  every number in 0..@queues.size {
    number == except or identical(@queues[number].account, before.queues[number].account)
  }
}

// Whether the queues that have become ready have skipped to the level, and no other has moved.
spec fn FairQueue.has_only_skipped(self, before: FairQueue<T>, except: Int?) -> Bool {
  every number in 0..@queues.size {
    number == except or @queues[number].has_only_skipped(before.queues[number], before.level)
  }
}

// The level stays where it was, unless nothing is waiting or running. Then no queue is ahead of it.
spec fn FairQueue.is_level_after(self, before: FairQueue<T>) -> Bool {
  if @waiting == 0 and @running == 0 {
    every queue in @queues { queue.account.position <= @level }
  } else {
    @level == before.level
  }
}

spec fn FairQueue.exact_load(self, queue: Int) -> Int {
  if not 0 <= queue < @queues.size { return 0 }
  max(@queues[queue].account.position - @level, 0) + @queues[queue].waiting_work
}

// The requests that are waiting in a queue, oldest first.
spec fn FairQueue.line(self, queue: Int) -> [Waiting<T>] {
  if 0 <= queue < @queues.size { @queues[queue].waiting.items() } else { [] }
}

// The requests of a queue that are running, oldest first.
spec fn FairQueue.runs(self, queue: Int) -> [Running] {
  if 0 <= queue < @queues.size { @queues[queue].account.running } else { [] }
}

spec fn FairQueue.is_running(self, ticket: Ticket) -> Bool {
  any run in @runs(ticket.queue) { run.serial == ticket.serial }
}

spec fn FairQueue.has_same_lines(self, before: FairQueue<T>, except: Int?) -> Bool {
  every queue in 0..@queues.size {
    queue == except or identical(@line(queue), before.line(queue))
  }
}

// Whether this queue has a request that isn't held, and none whose position is lower has.
spec fn FairQueue.is_next(self, queue: Int) -> Bool {
  0 <= queue < @queues.size and @has_one_not_held(queue) and every number, other in @queues {
    not @has_one_not_held(number) or @queues[queue].account.position <= other.account.position
  }
}

spec fn FairQueue.waiting_from(self, caller: Str) -> Int {
  @queues.sum(queue => sent_by(caller, queue.waiting.items()))
}

spec fn FairQueue.running_from(self, caller: Str) -> Int {
  @queues.sum(queue => run_by(caller, queue.account.running))
}

spec fn FairQueue.requests_from(self, caller: Str) -> Int {
  @waiting_from(caller) + @running_from(caller)
}

// Whether a report knows of this caller.
spec fn FairQueue.is_covered(self, caller: Text, others: [Text]) -> Bool {
  @requests_from(caller) > 0 or others.has(caller)
}

spec fn FairQueue.is_flood(self, flood: Caller, flood_size: Int) -> Bool {
  flood.waiting >= flood_size
    and flood.waiting == @waiting_from(flood.name)
    and flood.running == @running_from(flood.name)
    and flood.refused == @callers.tallies.refusals_of(flood.name)
    and flood.used == @callers.tallies.used_by(flood.name)
    and flood.hand == @hand_of(flood.name)
}

spec fn FairQueue.is_bystander(
  self,
  bystander: Bystander,
  flood_size: Int,
  others: [Text],
) -> Bool {
  @is_covered(bystander.name, others)
    and @waiting_from(bystander.name) < flood_size
    and bystander.refused == @callers.tallies.refusals_of(bystander.name)
    and bystander.hand == @hand_of(bystander.name)
}

// Which requests are held, in terms of the queues alone.

spec fn FairQueue.is_held(self, caller: Str, serial: Int) -> Bool {
  opaque
  limit = @limits.caller_concurrency else return false
  running = @running_from(caller)
  running == limit or (running == limit - 1 and @has_older(caller, serial))
}

spec fn FairQueue.has_older(self, caller: Str, serial: Int) -> Bool {
  any queue in 0..@queues.size {
    any older: Int { @queues[queue].has(caller, older) and older < serial }
  }
}

spec fn FairQueue.has_one_not_held(self, queue: Int) -> Bool {
  opaque
  any entry in @line(queue) { not @is_held(entry.caller, entry.serial) }
}

spec fn FairQueue.oldest_not_held(self, queue: Int) -> Int {
  opaque
  @line(queue).find_where(entry => not @is_held(entry.caller, entry.serial)) else 0
}
