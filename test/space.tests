// Checks that callers leave nothing behind, whatever becomes of their requests.
import fairqueue { FairQueue, Limits, Ticket }
import sim
import ./support/helpers { Few }

const limits = Limits { concurrency: 2, queues: 4, hand_size: 2, queue_length: 2 }

// A copy allocates all that the original holds, including any field that's added later.
fn bytes_held(jobs: FairQueue<Int>) -> Int {
  var copies = List<FairQueue<Int>>()
  copies.reserve(1)
  sim.bytes_allocated(() => copies.push(jobs))
}

// Each crowd has 16 new callers. One cancels its request, some are refused and the rest are served.
fn serve_crowd(edit jobs: FairQueue<Int>, crowd: Int) {
  var refused = 0
  for n in 0..16 {
    ticket = jobs.submit("caller {(crowd * 16 + n).zero_pad(6)}", n, 1ms) catch _ {
      refused += 1
      continue
    }

    if n == 0 { expect jobs.cancel(ticket) == n }
  }

  expect refused >= 7
  _ = jobs.report(flood_size: 1, others: ["onlooker {crowd}"])
  while jobs.dispatch() is some(first) {
    second = jobs.dispatch()
    jobs.finish(first.ticket, 1ms)
    if second is some(started) { jobs.finish(started.ticket, 0s) }
  }
}

test "it holds no more after 16,000 callers than after 160" {
  var jobs = FairQueue<Int>.new(Limits { ..limits, caller_concurrency: each(none, 1, 2) }, "secret")

  // With a request that never finishes, nothing can be put off until the queue is idle.
  if each(false, true) {
    _ = jobs.submit("stays", 0, 1ms)
    _ = jobs.dispatch()
  }

  for crowd in 0..10 { serve_crowd(edit jobs, crowd) }
  early = bytes_held(jobs)
  for crowd in 10..1000 { serve_crowd(edit jobs, crowd) }
  expect bytes_held(jobs) == early
}

test "callers that are only ever refused take no space" {
  var jobs = FairQueue<Int>.new(Limits { ..limits, queues: 2 }, "secret")
  for n in 0..4 { _ = jobs.submit("flood", n, 1ms) }
  early = bytes_held(jobs)
  for n in 0..16_000 {
    _ = jobs.submit("caller {n}", n, 1ms) catch _ {}
  }

  expect jobs.report(flood_size: 1).refused == 16_000 and bytes_held(jobs) == early
}

test "floods leave no counts of refusals behind" {
  var jobs = FairQueue<Int>.new(Limits { ..limits, caller_concurrency: each(none, 1) }, "secret")
  var early = 0
  for flood in 0..1000 {
    for n in 0..6 {
      _ = jobs.submit("flood {flood}", n, 1ms) catch _ {}
    }

    while jobs.dispatch() is some(started) { jobs.finish(started.ticket, 1ms) }
    if flood == 10 { early = bytes_held(jobs) }
  }

  expect jobs.report(flood_size: 1).refused == 2000 and bytes_held(jobs) == early
}

test "the measure sees a caller's name while its request is held" {
  var jobs = FairQueue<Int>.new(limits, "secret")
  empty = bytes_held(jobs)
  _ = jobs.submit("x".repeat(10_000), 0, 1ms)
  expect bytes_held(jobs) >= empty + 10_000
}

// Each caller in turn fills the room that's left, and cancels all but its last request.
fn bytes_after_backlogs(queue_length: Int) -> Int {
  one_queue = Limits {
    concurrency: 8,
    queues: 1,
    hand_size: 1,
    queue_length,
    caller_concurrency: 1,
  }

  var jobs = FairQueue<Int>.new(one_queue, "secret")
  for caller in 0..queue_length {
    name = "caller {caller}"
    tickets = List.filled_by(queue_length - caller, n => jobs.submit(name, n, 10ms))
    for ticket in tickets[..tickets.size - 1] { _ = jobs.cancel(ticket) }
  }

  expect jobs.waiting_count() == queue_length
  bytes_held(jobs)
}

test "a queue that's twice as long takes less than three times the memory" {
  set_time_limit(120s)
  expect bytes_after_backlogs(2000) < 3 * bytes_after_backlogs(1000)
}

type Ending = cancel_oldest | cancel_newest | cancel_scattered | run
type Backlog = Int where 1 <= it <= 300

// Fills up to `backlog` of the room that's left, and then ends all but `kept` of those requests.
fn swell(edit jobs: FairQueue<Int>, caller: Str, backlog: Int, kept: Int, ending: Ending) {
  var tickets = List<Ticket>()
  for n in 0..backlog {
    tickets.push(jobs.submit(caller, n, 1ms) catch _ { break })
  }

  while tickets.size > kept {
    ticket = tickets.remove(match ending {
      :cancel_oldest | :run => 0
      :cancel_newest => tickets.size - 1
      :cancel_scattered => 7919 % tickets.size
    })

    if ending is :run and jobs.dispatch() is some(started) {
      jobs.finish(started.ticket, 1ms)
    } else {
      _ = jobs.cancel(ticket)
    }
  }
}

// A backlog can be deep, in one queue, or wide, with a request in each of many.
test "callers take memory for the requests that they have now, whatever backlogs they had" (
  hand: u8,
  has_limit: Bool,
  swells: List<(Few, Backlog, Few, Ending)>,
) {
  queues = [1, 3, 60][Int(hand) % 3]
  var jobs = FairQueue<Int>.new(
    Limits {
      concurrency: 2,
      queues,
      hand_size: queues,
      queue_length: 300 / queues,
      caller_concurrency: if has_limit { 1 } else { none },
    },
    "secret",
  )

  // The queues keep their own room, which the limits fix, so they're all filled once beforehand.
  swell(edit jobs, "first", 300, kept: 0, ending: :cancel_newest)
  empty = bytes_held(jobs)
  for (caller, backlog, kept, ending) in swells.first_items(6) {
    swell(edit jobs, "caller {caller}", backlog, kept, ending)
    expect bytes_held(jobs) - empty <= 1500 * jobs.waiting_count()
  }
}
