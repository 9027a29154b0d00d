// Proves that no queue is starved, whatever calls are made. Nothing here runs in a user's program.
part of fairqueue

// Anything that a user can do to change a FairQueue. A new method that edits one needs a case here.
internal type Call = submit(Text, Work) | dispatch | finish(Ticket, Work) | cancel(Ticket)

// Makes the `earlier` calls on a new FairQueue, and then the `later` ones for as long as something
// is waiting in the queue `mine`. Returns how much more work `other` finished in that time.
//
// A round is `concurrency` requests of the longest kind. The bound doesn't depend on how many calls
// there are, and each request counts for at least a microsecond, so `mine` always gets its turn.
internal fn lead_over_waiting_queue(
  limits: Limits,
  secret: [u8],
  longest: Work,
  earlier: [Call],
  later: [Call],
  mine: Size,
  other: Size,
) -> Micros {
  proved require mine < limits.queues and other < limits.queues and mine != other
  proved require longest > 0s and every call in earlier + later { call.is_within(longest) }
  spec round = limits.concurrency * longest.micros()
  claim result <= 4 * round

  var jobs = FairQueue<Int>.new(limits, secret)
  for call in earlier {
    // A new FairQueue is balanced, and every call keeps it so.
    invariant jobs.limits == limits and jobs.is_balanced(longest)

    _ = make_call(edit jobs, call, longest)
  }

  spec start = jobs.level
  proof within_a_round(jobs, other, longest)
  proof within_a_round(jobs, mine, longest)
  var ours: Micros = 0, theirs: Micros = 0
  for call in later {
    invariant jobs.limits == limits and jobs.is_balanced(longest) and jobs.level >= start
    invariant ours >= 0 and theirs - ours <= 4 * round

    // `mine` began at most a round ahead, and only its own work takes it further.
    invariant jobs.queues[mine].waiting.size == 0
      or (jobs.queues[mine].floor <= start
        and jobs.queues[mine].exact_settled() <= start + round + ours)

    // `other` pays for all of its work, from at most a round behind. Until a request joins it, it
    // can only finish what it had started.
    invariant jobs.queues[other].exact_settled() >= start - round + theirs
      or (jobs.queues[other].waiting.size == 0
        and theirs + most_in(jobs.running, other, longest) <= round)

    if jobs.usage(mine).waiting == 0 { break }
    if make_call(edit jobs, call, longest) is some((queue, work)) {
      if queue == mine { ours = plus(ours, work) }
      if queue == other { theirs = plus(theirs, work) }
    }

    proof within_a_round(jobs, other, longest)
  }

  theirs.checked_sub(ours) else total_is_too_large()
}

// If the call finished a request, returns its queue and its work.
fn make_call(edit jobs: FairQueue<Int>, call: Call, longest: Work) -> (Size, Micros)? {
  proved require jobs.is_balanced(longest) and call.is_within(longest) and longest > 0s
  claim jobs.is_balanced(longest) and jobs.follows_fairly(old jobs, result, longest)

  match call {
    :submit(caller, estimate) => try_submit(edit jobs, caller, estimate, longest)
    :dispatch => try_dispatch(edit jobs, longest)
    :finish(ticket, used) => return try_finish(edit jobs, ticket, used, longest)
    :cancel(ticket) => try_cancel(edit jobs, ticket, longest)
  }

  none
}

// Each kind of call has a function of its own, which keeps the proofs small.
fn try_submit(edit jobs: FairQueue<Int>, caller: Str, estimate: Work, longest: Work) {
  proved require jobs.is_balanced(longest) and estimate <= longest
  claim jobs.is_balanced(longest) and jobs.follows_fairly(old jobs, none, longest)

  proof all_within_a_round(jobs, longest)
  _ = jobs.submit(caller, 0, estimate) catch _ {}
}

fn try_dispatch(edit jobs: FairQueue<Int>, longest: Work) {
  proved require jobs.is_balanced(longest)
  claim jobs.is_balanced(longest) and jobs.follows_fairly(old jobs, none, longest)

  spec before = jobs
  started = jobs.dispatch() else return
  prove jobs.has_estimates_within(longest)
  proof all_within_a_round(jobs, longest)
  prove every number in 0..jobs.queues.size {
    number == started.ticket.queue
      or most_in(jobs.running, number, longest) == most_in(before.running, number, longest)
  }
}

fn try_finish(
  edit jobs: FairQueue<Int>,
  ticket: Ticket,
  used: Work,
  longest: Work,
) -> (Size, Micros)? {
  proved require jobs.is_balanced(longest) and used <= longest and longest > 0s
  claim jobs.is_balanced(longest) and jobs.follows_fairly(old jobs, result, longest)

  proof all_within_a_round(jobs, longest)
  spec before = jobs
  jobs.finish(ticket, used) catch _ { return none }
  prove jobs.has_estimates_within(longest)
  proof all_within_a_round(jobs, longest)
  prove every number in 0..jobs.queues.size {
    most_in(jobs.running, number, longest)
      == most_in(before.running, number, longest)
        - if number == ticket.queue { longest.micros() } else { 0 }
  }

  (ticket.queue, max(used.micros(), 1))
}

fn try_cancel(edit jobs: FairQueue<Int>, ticket: Ticket, longest: Work) {
  proved require jobs.is_balanced(longest)
  claim jobs.is_balanced(longest) and jobs.follows_fairly(old jobs, none, longest)

  _ = jobs.cancel(ticket)
}

// What one call may do to each queue, given the queue and the work of any request that it finished.
spec fn FairQueue.follows_fairly(
  self,
  before: FairQueue<T>,
  finished: (Size, Micros)?,
  longest: Work,
) -> Bool {
  @limits == before.limits and @level >= before.level and every number in 0..@queues.size {
    (now, was) = (@queues[number], before.queues[number])
    work = if finished is some((queue, amount)) and queue == number { amount } else { 0 }
    work >= 0
      and now.exact_settled() >= was.exact_settled() + work
      and if was.waiting.size > 0 {
        now.floor == was.floor and now.exact_settled() <= max(was.exact_settled() + work, was.floor)
      } else {
        most_in(@running, number, longest) + work <= most_in(before.running, number, longest)
          and (now.waiting.size == 0 or now.exact_position() >= before.level)
      }
  }
}

internal spec fn Call.is_within(self, longest: Work) -> Bool {
  match self {
    :submit(_, work) | :finish(_, work) => work <= longest
    :dispatch | :cancel(_) => true
  }
}

// Whether no queue can get more than a round ahead of the level by finishing what it has started,
// and none that's waiting is more than a round behind it.
spec fn FairQueue.is_balanced(self, longest: Work) -> Bool {
  round = @limits.concurrency * longest.micros()
  @has_estimates_within(longest) and every number, queue in @queues {
    queue.exact_settled() + most_in(@running, number, longest) <= @level + round
      and (queue.waiting.size == 0 or @level <= queue.exact_settled() + round)
  }
}

spec fn FairQueue.has_estimates_within(self, longest: Work) -> Bool {
  every _, run in @running { run.estimate <= longest } and every number in 0..@queues.size {
    every entry in @line(number) { entry.estimate <= longest }
  }
}

// The most that a queue's running requests can turn out to use.
spec fn most_in(running: Map<Ticket, Running>, queue: Int, longest: Work) -> Int {
  running.entry_list().sum(entry => if entry.key.queue == queue { longest.micros() } else { 0 })
}

proof fn all_within_a_round(jobs: FairQueue<Int>, longest: Work) {
  require jobs.has_estimates_within(longest)
  claim every number in 0..jobs.queues.size {
    0
      <= jobs.queues[number].running_work
      <= most_in(jobs.running, number, longest)
      <= jobs.limits.concurrency * longest.micros()
  } by {
    within_a_round(jobs, number, longest)
  }
}

proof fn within_a_round(jobs: FairQueue<Int>, queue: Int, longest: Work) {
  require 0 <= queue < jobs.queues.size and jobs.has_estimates_within(longest)
  claim 0 <= jobs.queues[queue].running_work <= most_in(jobs.running, queue, longest)
  claim most_in(jobs.running, queue, longest) <= jobs.limits.concurrency * longest.micros()
}
