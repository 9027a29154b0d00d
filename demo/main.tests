import cores
import sim

test "in one queue, the flood crowds out most customers" {
  sim.set_max_delay(0ms)
  customers = trial(one_queue, "secret").0.others
  expect customers.refused > 100 and customers.longest_wait > 500ms
}

test "in hands, no customer is refused or waits longer than one of the flood's jobs takes" {
  sim.set_max_delay(0ms)
  (scores, report) = trial(in_hands, "secret")
  expect scores.others.refused == 0 and scores.others.longest_wait <= 20ms
  expect report.floods.map(flood => flood.name) == [flooder]

  // The flood still gets what the customers leave, which is 3.2 of the 4 seconds of work.
  expect scores.flood.started >= 160
}

test "a slow flood takes every place, so customers wait even in queues of their own" {
  sim.set_max_delay(0ms)
  expect trial(in_hands, "secret", slow).0.others.longest_wait > 300ms
}

test "with a limit on each caller, no customer waits for a slow flood" {
  sim.set_max_delay(0ms)
  (scores, report) = trial(with_limit, "secret", slow)
  expect scores.others == Score { started: 200, refused: 0, longest_wait: 0s }

  // The flood still keeps its two places busy, and starts two jobs at 0, 0.4 and 0.8 seconds.
  expect scores.flood.started == 6
  expect report.floods.map(flood => (flood.name, flood.running)) == [(flooder, 2)]
}

type Ledger { sent: List<Text> = [], run: List<Text> = [] }

fn Ledger.add_sent(edit self, caller: Str) { @sent.push(caller) }

fn Ledger.add_run(edit self, caller: Str) { @run.push(caller) }

fn Ledger.snapshot(self) -> Ledger { self }

locked port Seen = Ledger { add_sent, add_run, snapshot }

fn record(job: Job) {
  _ = tasks.sleep(job.cost)
  Seen.add_run(job.caller)
}

// The pauses let the workers run out of jobs, so that another core has to wake them.
fn send_from(core: Int) {
  for n in 0..3 {
    _ = tasks.sleep(core * 2ms)
    job = Job { caller: "caller {core * 3 + n}", cost: n * 1ms, sent: Clock.monotonic() }
    send(job.caller, job, estimate: 1ms) catch e { panic("{e}") }
    Seen.add_sent(job.caller)
  }
}

// This polls, since a wake of its own could hide one that the service had left out.
fn wait_until_served(jobs: Int) {
  while Seen.snapshot().sent.size < jobs or Jobs.waiting_count() + Jobs.running_count() > 0 {
    _ = tasks.sleep(10ms)
  }
}

test "each job runs once, however many cores send jobs and however many serve them"
    with Jobs = FairQueue<Job>.new(Limits { concurrency: 2 }, "secret"), Seen = Ledger {} {
  count = each(1, 2, 3)
  servers = each(1..=count)
  simulate(() => cores.each(count, core => {
    if core >= servers { return send_from(core) }
    tasks.cancel_when(
      () => {
        send_from(core)
        wait_until_served(count * 3)
      },
      () => serve(record),
    )
  }))

  // The simulation may stop a job before it's recorded, and the service then logs that.
  Ledger { sent, run } = Seen.snapshot()
  expect Set.of(run).size == run.size and Set.of(sent).has_all(Set.of(run))
  expect run.size >= count * 3 - Log.line.calls.size
  expect Jobs.waiting_count() == 0 and Jobs.running_count() == 0
}

// A job's cost in milliseconds is its number.
fn record_unless_first(job: Job) {
  if job.cost == 1ms { panic("job 1 is broken") }
  Seen.add_run("job {job.cost.ms()}")
}

test "a job that panics gives up its place, and the rest still run in order"
    with Jobs = FairQueue<Job>.new(Limits { concurrency: 1, queues: 1, hand_size: 1 }, "secret"),
      Seen = Ledger {} {
  sim.allow_panics(1)
  for number in 1..=3 {
    send("ann", Job { caller: "ann", cost: number * 1ms, sent: Clock.monotonic() }, estimate: 10ms)
    Seen.add_sent("ann")
  }

  tasks.cancel_when(() => wait_until_served(3), () => serve(record_unless_first))
  expect Seen.snapshot().run == ["job 2", "job 3"] and Log.line.calls.size == 1
  expect Jobs.waiting_count() == 0 and Jobs.running_count() == 0
}
