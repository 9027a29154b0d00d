// Proves the laws of the limit on each caller, and that a FairQueue's `holds` holds back just the
// requests that it should.
part of fairqueue

// Every FairQueue meets these laws, so they hold whatever calls have been made.

pub proof fn keeps_each_caller_within_the_limit(jobs: FairQueue<Int>, caller: Text) {
  claim if jobs.limits.caller_concurrency is some(limit) { jobs.running_from(caller) <= limit }
}

// So if nothing is running, something that's waiting can start.
pub proof fn holds_the_oldest_only_while_its_caller_runs(
  jobs: FairQueue<Int>,
  caller: Text,
  serial: Int,
) {
  claim if jobs.is_held(caller, serial) and not jobs.has_older(caller, serial) {
    jobs.running_from(caller) > 0
  }
}

// These lemmas connect `holds` with the definition of a held request.

proof fn holds_agree<T: Owned>(jobs: FairQueue<T>) {
  claim every name: Text {
    every serial: Int {
      jobs.is_held(name, serial)
        == (jobs.callers.holds is some(kept) and kept.holds_back(name, serial))
    }
  }
}

// A queue is ready exactly when it has a request that isn't held.
proof fn ready_unless_held<T: Owned>(jobs: FairQueue<T>, queue: Size) {
  require queue < jobs.queues.size
  claim jobs.queues[queue].is_ready == jobs.has_one_not_held(queue)

  holds_agree(jobs)
  line = jobs.queues[queue]
  if jobs.callers.holds is some(kept) {
    holds.has_opener_means(kept, queue)
    prove every name: Text {
      every serial: Int {
        if kept.is_waiting(name, queue, serial) and not kept.holds_back(name, serial) {
          jobs.has_one_not_held(queue)
        }
      }
    } by {
      prove line.has(name, serial)
    }

    prove every entry in jobs.line(queue) { line.has(entry.caller, entry.serial) }
  }
}

proof fn all_ready_unless_held<T: Owned>(jobs: FairQueue<T>) {
  claim every queue in 0..jobs.queues.size {
    jobs.queues[queue].is_ready == jobs.has_one_not_held(queue)
  } by {
    ready_unless_held(jobs, queue)
  }
}

proof fn allows_a_new_request<T: Owned>(jobs: FairQueue<T>, caller: Str, queue: Size) {
  require queue < jobs.queues.size
  claim if jobs.callers.holds is some(kept) { kept.allows(caller, :submit(queue, jobs.events)) }
}
