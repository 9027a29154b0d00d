// Says which requests are held, in terms of the queues alone, and proves that a FairQueue's `holds`
// agrees. Nothing here runs in a user's program.
part of fairqueue

// Every FairQueue meets these laws, so they hold whatever calls have been made.

pub proof fn keeps_each_caller_within_the_limit(jobs: FairQueue<Int>, caller: Text) {
  claim if jobs.limits.caller_concurrency is some(limit) { jobs.running_from(caller) <= limit }
}

// So if nothing is running, something that's waiting can start.
pub proof fn holds_the_oldest_only_while_its_caller_runs(
  jobs: FairQueue<Int>,
  caller: Text,
  serial: Int,
) {
  claim if jobs.is_held(caller, serial) and not jobs.has_older(caller, serial) {
    jobs.running_from(caller) > 0
  }
}

pub proof fn forgets_idle_callers(jobs: FairQueue<Int>, caller: Text) {
  claim if jobs.holds is some(kept) and kept.knows(caller) {
    jobs.running_from(caller) > 0 or any queue in jobs.queues {
      any serial: Int { queue.has(caller, serial) }
    }
  }

  claim jobs.tallies.knows(caller) == (jobs.requests_from(caller) > 0)

  if jobs.holds is some(kept) { holds.knows_means(kept, caller) }
}

spec fn FairQueue.is_held(self, caller: Str, serial: Int) -> Bool {
  opaque
  limit = @limits.caller_concurrency else return false
  running = @running_from(caller)
  running == limit or (running == limit - 1 and @has_older(caller, serial))
}

spec fn FairQueue.has_older(self, caller: Str, serial: Int) -> Bool {
  any queue in 0..@queues.size {
    any older: Int { @queues[queue].has(caller, older) and older < serial }
  }
}

// Whether this request is waiting in the queue.
spec fn Queue.has(self, caller: Str, serial: Int) -> Bool { is_in(@waiting, caller, serial) }

// This is given only the requests, so a proof needn't look inside it when other fields change.
spec fn is_in<T: Owned>(waiting: Deque<Waiting<T>>, caller: Str, serial: Int) -> Bool {
  opaque
  any i in 0..waiting.size { waiting[i].caller == caller and waiting[i].serial == serial }
}

spec fn FairQueue.has_one_not_held(self, queue: Int) -> Bool {
  opaque
  any entry in @line(queue) { not @is_held(entry.caller, entry.serial) }
}

spec fn FairQueue.oldest_not_held(self, queue: Int) -> Int {
  opaque
  @line(queue).find_where(entry => not @is_held(entry.caller, entry.serial)) else 0
}

spec fn Queue.should_be_ready(self, number: Int, holds: Holds?) -> Bool {
  if holds is some(kept) { kept.has_opener(number) } else { @waiting.size > 0 }
}

spec fn has_same_waiting<T: Owned>(holds: Holds, queues: [Queue<T>]) -> Bool {
  every number in 0..queues.size {
    every name: Text {
      every serial: Int {
        holds.is_waiting(name, number, serial) == queues[number].has(name, serial)
      }
    }
  }
}

spec fn has_same_requests<T: Owned>(now: [Queue<T>], was: [Queue<T>]) -> Bool {
  now.size == was.size
    and now.sum(queue => queue.waiting.size) == was.sum(queue => queue.waiting.size)
    and now.sum(queue => queue.account.running.size) == was.sum(queue => queue.account.running.size)
    and every name: Text {
      now.sum(queue => run_by(name, queue.account.running))
        == was.sum(queue => run_by(name, queue.account.running))
    }
    and every name: Text {
      now.sum(queue => sent_by(name, queue.waiting.items()))
        == was.sum(queue => sent_by(name, queue.waiting.items()))
    }
}

proof fn holds_agree<T: Owned>(jobs: FairQueue<T>) {
  claim every name: Text {
    every serial: Int {
      jobs.is_held(name, serial) == (jobs.holds is some(kept) and kept.holds_back(name, serial))
    }
  }
}

// A queue is ready exactly when it has a request that isn't held.
proof fn ready_unless_held<T: Owned>(jobs: FairQueue<T>, queue: Size) {
  require queue < jobs.queues.size
  claim jobs.queues[queue].is_ready == jobs.has_one_not_held(queue)

  holds_agree(jobs)
  line = jobs.queues[queue]
  if jobs.holds is some(kept) {
    holds.has_opener_means(kept, queue)
    prove every name: Text {
      every serial: Int {
        if kept.is_waiting(name, queue, serial) and not kept.holds_back(name, serial) {
          jobs.has_one_not_held(queue)
        }
      }
    } by {
      prove line.has(name, serial)
    }

    prove every entry in jobs.line(queue) { line.has(entry.caller, entry.serial) }
  }
}

proof fn all_ready_unless_held<T: Owned>(jobs: FairQueue<T>) {
  claim every queue in 0..jobs.queues.size {
    jobs.queues[queue].is_ready == jobs.has_one_not_held(queue)
  } by {
    ready_unless_held(jobs, queue)
  }
}

proof fn counts_each_run<T: Owned>(jobs: FairQueue<T>, queue: Size) {
  claim every run in jobs.runs(queue) {
    jobs.running_from(run.caller) > 0 and jobs.tallies.requests_of(run.caller) > 0
  }
}

proof fn even_when_idle<T: Owned>(jobs: FairQueue<T>) {
  claim if jobs.waiting == 0 and jobs.running == 0 {
    every queue in jobs.queues {
      not queue.is_ready and queue.account.position <= max(jobs.level, jobs.furthest)
    }
  }

  all_ready_unless_held(jobs)
}
