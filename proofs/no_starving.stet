// Proves that no queue is starved, whatever calls are made.
part of fairqueue

// Anything that a user can do to change a FairQueue. A new method that edits one needs a case here.
internal type Call = submit(Text, Work) | dispatch | finish(Ticket, Work) | cancel(Ticket)

// Makes the `earlier` calls on a new FairQueue, and then the `later` ones for as long as the queue
// `mine` is ready, which caller_limit.stet proves to mean that it has a request that isn't held.
// Returns how much more work `other` finished in that time.
//
// A round is `concurrency` requests of the longest kind. The bound doesn't depend on how many calls
// there are, and each request counts for at least a microsecond, so `mine` always gets its turn.
internal fn lead_over_waiting_queue(
  limits: Limits,
  secret: [u8],
  longest: Work,
  earlier: [Call],
  later: [Call],
  mine: Size,
  other: Size,
) -> Micros {
  proved require mine < limits.queues and other < limits.queues and mine != other
  proved require longest > 0s and every call in earlier + later { call.is_within(longest) }
  spec round = limits.concurrency * longest.micros()
  claim result <= 4 * round

  var jobs = FairQueue<Int>.new(limits, secret)
  for call in earlier {
    // A new FairQueue is balanced, and every call keeps it so.
    invariant jobs.limits == limits and jobs.is_balanced(longest)

    _ = make_call(edit jobs, call, longest)
  }

  spec start = jobs.level
  proof within_a_round(jobs, other, longest)
  proof within_a_round(jobs, mine, longest)
  var ours: Micros = 0, theirs: Micros = 0
  for call in later {
    invariant jobs.limits == limits and jobs.is_balanced(longest) and jobs.level >= start
    invariant ours >= 0 and theirs - ours <= 4 * round

    // `mine` began at most a round ahead, and only its own work takes it further.
    invariant not jobs.queues[mine].is_ready
      or jobs.queues[mine].account.settled <= start + round + ours

    // `other` pays for all of its work, from at most a round behind. Until it becomes ready, it
    // can only finish what it had started.
    invariant paid(jobs.queues[other].account, longest) >= start - round + theirs
      or (not jobs.queues[other].is_ready
        and theirs + most_in(jobs.queues[other].account, longest) <= round)

    proof within_a_round(jobs, mine, longest)
    proof within_a_round(jobs, other, longest)
    if not (jobs.queues.get(mine) else unreachable()).is_ready { break }
    if make_call(edit jobs, call, longest) is some((queue, work)) {
      if queue == mine { ours = plus(ours, work) }
      if queue == other { theirs = plus(theirs, work) }
    }

    proof within_a_round(jobs, other, longest)
    proof within_a_round(jobs, mine, longest)
  }

  theirs.checked_sub(ours) else total_is_too_large()
}

// If the call finished a request, returns its queue and its work.
fn make_call(edit jobs: FairQueue<Int>, call: Call, longest: Work) -> (Size, Micros)? {
  proved require jobs.is_balanced(longest) and call.is_within(longest) and longest > 0s
  claim jobs.is_balanced(longest) and jobs.follows_fairly(old jobs, result, longest)

  match call {
    :submit(caller, estimate) => try_submit(edit jobs, caller, estimate, longest)
    :dispatch => try_dispatch(edit jobs, longest)
    :finish(ticket, used) => return try_finish(edit jobs, ticket, used, longest)
    :cancel(ticket) => try_cancel(edit jobs, ticket, longest)
  }

  none
}

// Each kind of call has a function of its own, which keeps the proofs small.
fn try_submit(edit jobs: FairQueue<Int>, caller: Str, estimate: Work, longest: Work) {
  proved require jobs.is_balanced(longest) and estimate <= longest
  claim jobs.is_balanced(longest) and jobs.follows_fairly(old jobs, none, longest)

  _ = jobs.submit(caller, 0, estimate) catch _ {}
  proof all_within_a_round(jobs, longest)
}

fn try_dispatch(edit jobs: FairQueue<Int>, longest: Work) {
  proved require jobs.is_balanced(longest)
  claim jobs.is_balanced(longest) and jobs.follows_fairly(old jobs, none, longest)

  _ = jobs.dispatch()
  proof all_within_a_round(jobs, longest)
}

fn try_finish(
  edit jobs: FairQueue<Int>,
  ticket: Ticket,
  used: Work,
  longest: Work,
) -> (Size, Micros)? {
  proved require jobs.is_balanced(longest) and used <= longest and longest > 0s
  claim jobs.is_balanced(longest) and jobs.follows_fairly(old jobs, result, longest)

  spec before = jobs
  jobs.finish(ticket, used) catch _ { return none }
  spec now = jobs.queues[ticket.queue].account
  spec was = before.queues[ticket.queue].account
  spec skip = if jobs.queues[ticket.queue].is_ready and not before.queues[ticket.queue].is_ready {
    before.level
  } else {
    0
  }

  prove every at in 0..was.running.size {
    if now.is_after_finish(was, at, used, skip) {
      paid(now, longest) >= paid(was, longest) + max(used.micros(), 1)
    }
  } by {
    finish_pays(now, was, at, used, skip, longest)
  }

  prove most_in(now, longest) == most_in(was, longest) - longest.micros()
  prove now.settled <= max(was.settled + max(used.micros(), 1), skip)
  prove paid(now, longest) >= paid(was, longest) + max(used.micros(), 1)
  prove jobs.has_estimates_within(longest)
  proof all_within_a_round(jobs, longest)
  (ticket.queue, max(used.micros(), 1))
}

fn try_cancel(edit jobs: FairQueue<Int>, ticket: Ticket, longest: Work) {
  proved require jobs.is_balanced(longest)
  claim jobs.is_balanced(longest) and jobs.follows_fairly(old jobs, none, longest)

  _ = jobs.cancel(ticket)
  proof all_within_a_round(jobs, longest)
}

// What one call may do to each queue, given the queue and the work of any request that it finished.
spec fn FairQueue.follows_fairly(
  self,
  before: FairQueue<T>,
  finished: (Size, Micros)?,
  longest: Work,
) -> Bool {
  @limits == before.limits and @level >= before.level and every number in 0..@queues.size {
    (now, was) = (@queues[number], before.queues[number])
    work = if finished is some((queue, amount)) and queue == number { amount } else { 0 }
    work >= 0
      and paid(now.account, longest) >= paid(was.account, longest) + work
      and if was.is_ready {
        now.account.settled <= was.account.settled + work
      } else {
        most_in(now.account, longest) + work <= most_in(was.account, longest)
          and (not now.is_ready or now.account.position >= before.level)
      }
  }
}

internal spec fn Call.is_within(self, longest: Work) -> Bool {
  match self {
    :submit(_, work) | :finish(_, work) => work <= longest
    :dispatch | :cancel(_) => true
  }
}

// Whether no queue can get more than a round ahead of the level by finishing what it has started,
// and none that's ready is more than a round behind it.
spec fn FairQueue.is_balanced(self, longest: Work) -> Bool {
  round = @limits.concurrency * longest.micros()
  @has_estimates_within(longest) and every queue in @queues {
    queue.account.settled + most_in(queue.account, longest) <= @level + round
      and (not queue.is_ready or @level <= paid(queue.account, longest) + round)
  }
}

spec fn FairQueue.has_estimates_within(self, longest: Work) -> Bool {
  every number in 0..@queues.size {
    every run in @runs(number) { run.estimate <= longest }
      and every entry in @line(number) { entry.estimate <= longest }
  }
}

// The most that a queue's running requests can turn out to use.
spec fn most_in(account: Account, longest: Work) -> Int { account.running.size * longest.micros() }

// A position that all the work which a queue has yet to finish will come on top of. That's lower
// than the settled one, since running requests may use up turns that it seemed to have skipped.
spec fn paid(account: Account, longest: Work) -> Int {
  highest_start(account.bases, longest, account.settled - most_in(account, longest))
}

// The highest base, once the most that the requests before it can use is taken off each.
spec fn highest_start(bases: [Micros], longest: Work, least: Int) -> Int {
  claim result >= least and every i in 0..bases.size { result >= bases[i] - i * longest.micros() }
  claim result == least or any i in 0..bases.size { result == bases[i] - i * longest.micros() }

  last = bases.size - 1
  if last < 0 { return least }
  max(highest_start(bases[..last], longest, least), bases[last] - last * longest.micros())
}

proof fn finish_pays(now: Account, was: Account, at: Int, used: Work, skip: Int, longest: Work) {
  require used <= longest and longest > 0s
  claim if now.is_after_finish(was, at, used, skip) {
    paid(now, longest) >= paid(was, longest) + max(used.micros(), 1)
  }
}

proof fn all_within_a_round(jobs: FairQueue<Int>, longest: Work) {
  require jobs.has_estimates_within(longest)
  claim every number in 0..jobs.queues.size {
    is_within_a_round(jobs.queues[number].account, jobs.limits, longest)
  } by {
    within_a_round(jobs, number, longest)
  }
}

spec fn is_within_a_round(account: Account, limits: Limits, longest: Work) -> Bool {
  paid(account, longest) <= account.settled
    and account.position <= paid(account, longest) + most_in(account, longest)
    and 0 <= most_in(account, longest) <= limits.concurrency * longest.micros()
}

proof fn within_a_round(jobs: FairQueue<Int>, queue: Int, longest: Work) {
  require 0 <= queue < jobs.queues.size and jobs.has_estimates_within(longest)
  claim is_within_a_round(jobs.queues[queue].account, jobs.limits, longest)

  kept = jobs.queues[queue].account
  ends_within(kept.running, kept.bases, longest, paid(kept, longest))
}

proof fn ends_within(running: [Running], bases: [Micros], longest: Work, start: Int) {
  require running.size == bases.size and every run in running { run.estimate <= longest }
  require every i in 0..bases.size { 0 <= bases[i] <= start + i * longest.micros() }
  claim running.size == 0
    or account.estimated_end(running, bases) <= start + running.size * longest.micros()

  last = running.size - 1
  if last > 0 { ends_within(running[..last], bases[..last], longest, start) }
}
