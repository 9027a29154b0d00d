// Proves what follows from FairQueue's claims about callers and queues that are busy or idle.
part of fairqueue

pub proof fn forgets_idle_callers(jobs: FairQueue<Int>, caller: Text) {
  claim if jobs.callers.holds is some(kept) and kept.knows(caller) {
    jobs.running_from(caller) > 0 or any queue in jobs.queues {
      any serial: Int { queue.has(caller, serial) }
    }
  }

  claim jobs.callers.tallies.knows(caller) == (jobs.requests_from(caller) > 0)

  if jobs.callers.holds is some(kept) { holds.knows_means(kept, caller) }
}

proof fn counts_each_run<T: Owned>(jobs: FairQueue<T>, queue: Size) {
  claim every run in jobs.runs(queue) {
    jobs.running_from(run.caller) > 0 and jobs.callers.tallies.requests_of(run.caller) > 0
  }
}

proof fn even_when_idle<T: Owned>(jobs: FairQueue<T>) {
  claim if jobs.waiting == 0 and jobs.running == 0 {
    every queue in jobs.queues {
      not queue.is_ready and queue.account.position <= max(jobs.level, jobs.furthest)
    }
  }

  all_ready_unless_held(jobs)
}
