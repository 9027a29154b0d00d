// Times the package under a flood, among callers that are never seen twice.
import fairqueue { Count, FairQueue, Limits, Ticket }

const rounds = 2_000_000

// In each round the flood and a new caller both submit, and one request finishes and one starts.
fn time_traffic(limits: Limits) {
  var jobs = FairQueue<Int>.new(limits, "secret"), running = Deque<Ticket>(), refused = 0
  began = Clock.monotonic()
  for round in 0..rounds {
    _ = jobs.submit("flood", round, 1ms) catch _ {}

    // Only every second round has one, so that these callers alone don't overload the service.
    if round % 2 == 0 {
      _ = jobs.submit("caller {round}", round, 1ms) catch _ { refused += 1 }
    }

    if running.size == limits.concurrency and running.pop_front() is some(ticket) {
      jobs.finish(ticket, (500 + round % 1000) * 1us)
    }

    if jobs.dispatch() is some(started) { running.push_back(started.ticket) }
  }

  nanos = (Clock.monotonic() - began).micros() * 1000 / rounds
  Console.print("{limits}\n  {nanos} ns a round, and {refused} new callers refused")
}

// Fills the queues with a million requests, reports on them, and cancels them in a scattered order.
fn time_backlog(limits: Limits) {
  count = 1_000_000
  var jobs = FairQueue<Int>.new(limits, "secret")
  tickets = List.filled_by(count, n => {
    jobs.submit(if n % 100 == 0 { "flood" } else { "caller {n}" }, n, 1ms)
  })

  began = Clock.monotonic()
  neighbors = jobs.report(flood_size: 1000).neighbors.size
  reported = Clock.monotonic()
  for n in 0..count { _ = jobs.cancel(tickets[n * 7919 % count]) }
  nanos = (Clock.monotonic() - reported).micros() * 1000 / count
  Console.print("{limits}\n  {neighbors} neighbors in {reported - began}, {nanos} ns a cancel")
}

// The flood keeps its hand full, and as many of its requests running as it may.
fn time_lone_flood(limits: Limits) {
  var jobs = FairQueue<Int>.new(limits, "secret"), running = Deque<Ticket>()
  for n in 0..limits.hand_size * limits.queue_length { _ = jobs.submit("flood", n, 1ms) }

  began = Clock.monotonic()
  for round in 0..rounds {
    while jobs.dispatch() is some(started) { running.push_back(started.ticket) }
    if running.pop_front() is some(ticket) { jobs.finish(ticket, (500 + round % 1000) * 1us) }
    _ = jobs.submit("flood", round, 1ms)
  }

  nanos = (Clock.monotonic() - began).micros() * 1000 / rounds
  Console.print("{limits}\n  {nanos} ns a request, for a flood alone")
}

// The flood fills every queue. Then it's refused, in turn with a caller that has nothing there.
fn time_refusals(queue_length: Count) {
  var jobs = FairQueue<Int>.new(Limits { concurrency: 1, queues: 6, queue_length }, "secret")
  for n in 0..6 * queue_length { _ = jobs.submit("flood", n, 1ms) }

  began = Clock.monotonic()
  for round in 0..rounds {
    _ = jobs.submit(if round % 2 == 0 { "flood" } else { "trapped" }, round, 1ms) catch _ {}
  }

  nanos = (Clock.monotonic() - began).micros() * 1000 / rounds
  refused = jobs.report(flood_size: 1).refused
  Console.print("Refusing {refused} with {jobs.waiting_count()} waiting\n  {nanos} ns a refusal")
}

// In a single queue, each of a neighbor's requests has to pass the floods' whole backlog.
fn time_passing(backlog: Count, floods: Count) {
  limits = Limits {
    concurrency: floods + 1,
    queues: 1,
    hand_size: 1,
    queue_length: backlog + floods + 1,
    caller_concurrency: 1,
  }

  var jobs = FairQueue<Int>.new(limits, "secret")
  for n in 0..backlog + floods { _ = jobs.submit("flood {n % floods}", n, 1ms) }
  while jobs.dispatch() is not none {}

  count = 100_000_000 / max(backlog, 1000)
  began = Clock.monotonic()
  for n in 0..count {
    _ = jobs.submit("ann", n, 1ms)
    if jobs.dispatch() is some(started) { jobs.finish(started.ticket, 1ms) }
  }

  nanos = (Clock.monotonic() - began).micros() * 1000 / count
  Console.print(
    "Passing {backlog} held requests of {floods.with_noun("flood", "floods")}\n  {nanos} ns a request"
  )
}

fn main() {
  time_traffic(Limits { concurrency: 64 })
  time_traffic(Limits { concurrency: 10_000, queues: 1_000_000, hand_size: 8 })
  time_traffic(Limits { concurrency: 64, queues: 4096, hand_size: 64 })
  time_backlog(Limits { concurrency: 1, queues: 512, queue_length: 5000 })

  time_traffic(Limits { concurrency: 64, caller_concurrency: 64 })
  time_lone_flood(Limits { concurrency: 8 })
  time_lone_flood(Limits { concurrency: 64, caller_concurrency: 8 })
  time_lone_flood(Limits { concurrency: 64, queue_length: 100_000, caller_concurrency: 8 })
  time_lone_flood(Limits { concurrency: 8, queues: 4096, hand_size: 64 })
  time_lone_flood(Limits { concurrency: 64, queues: 4096, hand_size: 64, caller_concurrency: 8 })
  time_backlog(Limits { concurrency: 1, queues: 512, queue_length: 5000, caller_concurrency: 1 })
  for (backlog, floods) in [(1, 1), (50, 1), (50, 2), (100_000, 1), (100_000, 2)] {
    time_passing(backlog, floods)
  }

  for queue_length in [50, 1_000_000] { time_refusals(queue_length) }
}
