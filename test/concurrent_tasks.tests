import fairqueue { FairQueue, Limits, NotRunning, Usage }
import sim
import tasks
import ./support/helpers { one_queue, panics }

shared port Jobs = FairQueue<Int>
shared port Outcomes = Ledger { add, add_refused, begin_work, end_work, snapshot }

type Ledger {
  ids: List<Int> = [],
  at_work: List<Int> = [0, 0, 0, 0],  // For each caller.
  most_at_work: Int = 0,
  most_of_one_caller: Int = 0,
  used: Int = 0,
  refused: Int = 0,
}

fn caller_of(id: Int) -> Int {
  if id == 24 { 3 } else { id % 3 }
}

fn Ledger.add(edit self, id: Int) { @ids.push(id) }

fn Ledger.add_refused(edit self, id: Int) {
  @add(id)
  @refused += 1
}

fn Ledger.begin_work(edit self, id: Int) {
  @at_work[caller_of(id)] += 1
  @most_at_work = max(@most_at_work, @at_work.sum())
  @most_of_one_caller = max(@most_of_one_caller, @at_work[caller_of(id)])
}

fn Ledger.end_work(edit self, id: Int, used: Duration) {
  @at_work[caller_of(id)] -= 1
  @used += used.micros()
}

fn Ledger.snapshot(self) -> Ledger { self }

const changed = tasks.Notify.new()
const limits = Limits { concurrency: 2, queues: 4, hand_size: 2, queue_length: 2 }

// Each client gives up after a few milliseconds, which races with its request's turn.
fn client(id: Int) {
  _ = tasks.sleep(id * 300us)
  ticket = Jobs.submit("caller {id % 3}", id, 1ms) catch full {
    return Outcomes.add_refused(full.request)
  }

  changed.wake_all()
  _ = tasks.sleep(id % 5 * 1ms)
  if Jobs.cancel(ticket) is some(request) {
    Outcomes.add(request)
    changed.wake_all()
  }
}

// The workers may start so late that every client has given up, so one more request waits for them.
fn clients() {
  _ = Jobs.submit("patient", 24, 1ms) catch e { panic("{e}") }
  changed.wake_all()
  tasks.map_index(24, id => client(id))
  _ = changed.wait_until(() => Outcomes.snapshot().ids.has(24))
}

fn worker() {
  while changed.wait_for_item(() => Jobs.dispatch()) is :ok(started) {
    Outcomes.begin_work(started.request)
    began = Clock.monotonic()
    _ = tasks.sleep(started.request % 4 * 1ms)
    used = Clock.monotonic() - began
    Outcomes.end_work(started.request, used)
    Outcomes.add(started.request)
    Jobs.finish(started.ticket, used) catch e { panic("{e}") }
    changed.wake_all()

    // Another request may have taken its place by now, and a second finish mustn't end that one.
    _ = tasks.sleep(100us)
    expect Jobs.finish(started.ticket, used) fails NotRunning {}
  }
}

fn serve_everyone() {
  // There are more workers than the limit, so that only the queue holds them back.
  simulate(() => tasks.cancel_when(clients, () => tasks.map_index(5, _ => worker())))

  ledger = Outcomes.snapshot()
  expect ledger.ids.sorted() == List.filled_by(25, id => id)
  expect 1 <= ledger.most_at_work <= 2
  expect Jobs.waiting_count() == 0 and Jobs.running_count() == 0
  expect List.filled_by(4, queue => Jobs.usage(queue).charged).sum() == ledger.used
  expect Jobs.report(flood_size: 1, others: []).refused == ledger.refused
}

test "when tasks share it, each request is refused, canceled or run, exactly once"
    with Jobs = FairQueue<Int>.new(limits, "secret"), Outcomes = Ledger {} {
  serve_everyone()
}

test "that holds with a limit on each caller too, which none of them passes"
    with Jobs = FairQueue<Int>.new(Limits { ..limits, caller_concurrency: 1 }, "secret"),
      Outcomes = Ledger {} {
  serve_everyone()
  expect Outcomes.snapshot().most_of_one_caller == 1
}

test "when tasks are refused at the same time, each refusal counts for its own caller"
    with Jobs = FairQueue<Int>.new(Limits { ..limits, queues: 2 }, "secret") {
  for n in 0..4 { _ = Jobs.submit("caller {n}", n, 1ms) }
  senders = [1, 2, 3, 2, 3, 3]
  simulate(() => tasks.map_index(senders.size, id => {
    _ = Jobs.submit("caller {senders[id]}", id, 1ms) catch _ {}
    seen = Jobs.report(flood_size: 1, others: [])
    expect seen.floods.sum(flood => flood.refused) == seen.refused
  }))

  expect Jobs.report(flood_size: 1, others: []).floods.map(flood => flood.refused) == [0, 1, 2, 3]
}

test "a queue number that's out of range stops only the call that gave it"
    with Jobs = FairQueue<Int>.new(limits, "secret") {
  sim.allow_panics(1)
  ticket = Jobs.submit("ann", 0, 1ms)
  expect panics(() => Jobs.usage(limits.queues))
  expect Jobs.usage(ticket.queue).waiting == 1
}

test "a negative estimate or duration stops only the call that gave it, and changes nothing"
    with Jobs = FairQueue<Int>.new(Limits { ..one_queue, concurrency: 2 }, "secret") {
  sim.allow_panics(2)
  ticket = Jobs.submit("A", 1, 10ms)
  expect Jobs.dispatch()?.ticket == ticket

  negative = 0s - 1us
  expect panics(() => Jobs.submit("A", 2, negative))
  expect panics(() => Jobs.finish(ticket, negative))
  expect Jobs.usage(0) == Usage { waiting: 0, used: 0, charged: 10_000 }
  expect Jobs.running_count() == 1 and Jobs.report(flood_size: 1, others: []).refused == 0

  Jobs.finish(ticket, 0s)
  expect Jobs.usage(0).charged == 0
}

test "when tasks finish at the same time, each request's work counts for its own caller"
    with Jobs = FairQueue<Int>.new(Limits { concurrency: 6, queues: 1, hand_size: 1 }, "secret") {
  senders = [1, 2, 3, 2, 3, 3]
  tickets = senders.map(n => Jobs.submit("caller {n}", n, 1ms))
  while Jobs.dispatch() is not none {}
  for n in 0..4 { _ = Jobs.submit("caller {n}", n, 1ms) }
  simulate(() => tasks.map_index(senders.size, id => {
    Jobs.finish(tickets[id], senders[id] * 1ms)
    seen = Jobs.report(flood_size: 1, others: [])
    expect seen.floods.sum(flood => Int(flood.used)) == Jobs.usage(0).used
  }))

  floods = Jobs.report(flood_size: 1, others: []).floods
  expect floods.map(flood => Int(flood.used)) == [0, 1000, 4000, 9000]
}
