import random
import sim
import tasks

fn make(limits: Limits) -> FairQueue<Text> { FairQueue.new(limits, "secret") }

test "a flood fills its own hand, and is then refused" {
  var jobs = make(Limits { concurrency: 1, queues: 16, hand_size: 3, queue_length: 2 })
  var joined = List<Size>()
  for _ in 0..6 { joined.push(jobs.submit("flood", "spam", 1ms).queue) }
  expect joined == jobs.hand_of("flood") + jobs.hand_of("flood")
  expect jobs.submit("flood", "one too many", 1ms) fails Full { request: "one too many" }
  expect jobs.waiting_count() == 6
  expect not joined.has(jobs.submit("ann", "hello", 1ms).queue)
}

test "the lightest queue is the one with the least work, and not the fewest requests" {
  var jobs = make(Limits { concurrency: 1, queues: 2, hand_size: 2 })
  heavy = jobs.submit("ann", "large", 10ms).queue
  for _ in 0..4 { expect jobs.submit("ann", "small", 3ms).queue != heavy }
  expect jobs.submit("ann", "small", 3ms).queue == heavy
}

test "a request joins a heavier queue if the lightest one is full" {
  var jobs = make(Limits { concurrency: 1, queues: 2, hand_size: 2, queue_length: 2 })
  heavy = jobs.submit("ann", "large", 1h).queue
  for _ in 0..2 { expect jobs.submit("ann", "small", 1ms).queue != heavy }
  expect jobs.submit("ann", "small", 1ms).queue == heavy
  expect jobs.submit("ann", "small", 1ms) fails Full { .. }
}

// With these limits, "ann", "bo" and "cy" each have a queue to themselves.
fn apart(concurrency: Count) -> FairQueue<Text> {
  make(Limits { concurrency, hand_size: 1, queue_length: 1000 })
}

expect Set.of(["ann", "bo", "cy"].flat_map(caller => apart(1).hand_of(caller))).size == 3

// Each request is its caller's name, so that a test can see whose turn it was.
fn add(edit jobs: FairQueue<Text>, caller: Str, count: Int, estimate: Work) {
  for _ in 0..count { _ = jobs.submit(caller, caller, estimate) }
}

fn start(edit jobs: FairQueue<Text>) -> Started<Text> {
  jobs.dispatch() else panic("nothing could start")
}

// Runs `count` requests one after another, and lists whose they were.
fn serve(edit jobs: FairQueue<Text>, count: Int, work_of: fn(Str) -> Work) -> Text {
  var callers = List<Text>()
  for _ in 0..count {
    started = start(edit jobs)
    jobs.finish(started.ticket, work_of(started.request))
    callers.push(started.request)
  }

  callers.join(" ")
}

test "no more run at once than the limit" {
  var jobs = apart(2)
  expect jobs.dispatch() is none
  add(edit jobs, "ann", 3, 1ms)
  first = start(edit jobs)
  _ = start(edit jobs)
  expect jobs.dispatch() is none and jobs.running_count() == 2 and jobs.waiting_count() == 1
  jobs.finish(first.ticket, 1ms)
  expect jobs.dispatch() is not none
}

test "a queue is charged the estimate, and then what was used instead" {
  var jobs = apart(2)
  short = jobs.submit("ann", "short", 10ms)
  long = jobs.submit("ann", "long", 20ms)
  expect jobs.usage(short.queue) == Usage { waiting: 2, used: 0, charged: 0 }
  expect start(edit jobs).ticket == short and start(edit jobs).ticket == long
  expect jobs.usage(short.queue) == Usage { waiting: 0, used: 0, charged: 30_000 }
  jobs.finish(long, 75ms)
  expect jobs.usage(short.queue) == Usage { waiting: 0, used: 75_000, charged: 85_000 }
  jobs.finish(short, 1us)
  expect jobs.usage(short.queue) == Usage { waiting: 0, used: 75_001, charged: 75_001 }
}

fn stops_usage(jobs: FairQueue<Text>, queue: Int) -> Bool {
  _ = tasks.isolated(() => jobs.usage(queue)) catch _ { return true }
  false
}

test "asking for the usage of a queue that doesn't exist stops the call" {
  sim.allow_panics(3)
  jobs = make(Limits { concurrency: 1, queues: 8 })
  expect [-1, 8, 1 << 40].all(queue => stops_usage(jobs, queue))
  expect not [0, 7].any(queue => stops_usage(jobs, queue))
}

test "a request can't be finished before it starts, or twice" {
  var jobs = apart(1)
  ticket = jobs.submit("ann", "once", 1ms)
  expect jobs.finish(ticket, 5ms) fails NotRunning {}
  _ = start(edit jobs)
  jobs.finish(ticket, 5ms)
  expect jobs.finish(ticket, 5ms) fails NotRunning {}
  expect jobs.usage(ticket.queue).charged == 5000
}

test "charges stay exact beyond the longest Duration" {
  var jobs = apart(1)
  longest = (1 << 60) * 1us
  add(edit jobs, "ann", 100, longest)
  _ = serve(edit jobs, 100, _ => longest)
  expect jobs.usage(jobs.hand_of("ann")[0]).charged == i128(1 << 60) * 100
}

test "turns go by the work that was used, whatever was estimated" {
  var jobs = apart(1)
  add(edit jobs, "ann", 9, each(0s, 1ms, 1h))
  add(edit jobs, "bo", 9, 1ms)
  order = serve(edit jobs, 9, caller => if caller == "ann" { 3ms } else { 1ms })
  expect order == "ann bo bo bo ann bo bo bo ann"
}

test "until requests finish, turns go by their estimates" {
  var jobs = apart(6)
  add(edit jobs, "ann", 6, 2ms)
  add(edit jobs, "bo", 6, 1ms)
  expect List.filled_by(6, _ => start(edit jobs).request).join(" ") == "ann bo bo ann bo bo"
}

test "queues that are level take turns, even if every estimate is zero" {
  var jobs = apart(4)
  add(edit jobs, "ann", 4, 0s)
  add(edit jobs, "bo", 4, 0s)
  expect List.filled_by(4, _ => start(edit jobs).request).join(" ") == "ann bo ann bo"
}

test "a queue can't save up turns while it's empty" {
  var jobs = apart(1)
  add(edit jobs, "ann", 200, 1ms)
  _ = serve(edit jobs, 100, _ => 1ms)
  add(edit jobs, "bo", 100, 1ms)
  expect serve(edit jobs, 6, _ => 1ms) == "bo ann bo ann bo ann"
}

test "a queue can't save up turns behind the estimate of a request that's still running" {
  var jobs = apart(2)
  add(edit jobs, "ann", 1, each(101ms, 1h))
  slow = start(edit jobs).ticket
  add(edit jobs, "bo", 200, 1ms)
  _ = serve(edit jobs, 100, _ => 1ms)
  add(edit jobs, "ann", 100, 1ms)
  jobs.finish(slow, 1ms)
  expect serve(edit jobs, 6, _ => 1ms) == "ann bo ann bo ann bo"
  expect jobs.usage(slow.queue).charged == 4000
}

test "a queue doesn't pay twice for work that was estimated too low" {
  var jobs = apart(2)
  add(edit jobs, "ann", 1, each(1h, 100ms, 1ms, 0s))
  slow = start(edit jobs).ticket
  add(edit jobs, "bo", 200, 1ms)
  _ = serve(edit jobs, 100, _ => 1ms)
  add(edit jobs, "ann", 9, 1ms)
  jobs.finish(slow, 100ms)

  // Each has now used 100 ms.
  expect serve(edit jobs, 4, _ => 1ms) == "bo ann bo ann"
}

test "a queue pays for the work that it does while a high estimate is still running" {
  var jobs = apart(2)
  add(edit jobs, "ann", 1, each(1ms, 1h))
  slow = start(edit jobs).ticket
  add(edit jobs, "bo", 100, 1ms)
  _ = serve(edit jobs, 100, _ => 1ms)
  add(edit jobs, "ann", 9, 4ms)
  _ = serve(edit jobs, 1, _ => 4ms)
  add(edit jobs, "bo", 9, 1ms)
  jobs.finish(slow, 1ms)
  expect serve(edit jobs, 4, _ => 1ms) == "bo bo bo ann"
}

test "a queue that was kept waiting by its own high estimate gets those turns back" {
  var jobs = apart(2)
  add(edit jobs, "ann", 9, 1h)
  slow = start(edit jobs).ticket
  add(edit jobs, "bo", 9, 1ms)
  expect serve(edit jobs, 4, _ => 1ms) == "bo bo bo bo"
  jobs.finish(slow, 1ms)
  expect serve(edit jobs, 5, _ => 1ms) == "ann ann ann bo ann"
}

test "a queue can't lose its debt by emptying while others wait" {
  var jobs = apart(1)
  add(edit jobs, "ann", 1, 1ms)
  add(edit jobs, "bo", 9, 1ms)
  expect serve(edit jobs, 1, _ => 3500us) == "ann"
  add(edit jobs, "ann", 1, 1ms)
  expect serve(edit jobs, 5, _ => 1ms) == "bo bo bo bo ann"
}

test "work that was done before an idle spell isn't held against a queue" {
  var jobs = apart(1)
  add(edit jobs, "ann", 1, 1ms)
  _ = serve(edit jobs, 1, _ => 1h)
  add(edit jobs, "bo", 9, 1ms)
  add(edit jobs, "ann", 9, 1ms)
  expect serve(edit jobs, 4, _ => 1ms) == "bo ann bo ann"
  expect jobs.usage(jobs.hand_of("ann")[0]).charged == (1h + 2ms).micros()
}

test "a flood's high estimates don't put a newcomer behind it" {
  var jobs = apart(4)
  add(edit jobs, "ann", 500, 1h)
  running = List.filled_by(4, _ => start(edit jobs).ticket)
  add(edit jobs, "bo", 1, 1ms)
  for ticket in running { jobs.finish(ticket, 1ms) }
  expect start(edit jobs).request == "bo"
}

test "requests that take no time can't starve another queue" {
  var jobs = apart(1)
  add(edit jobs, "ann", 2, 0s)
  add(edit jobs, "bo", 500, 0s)
  order = serve(edit jobs, 5, caller => if caller == "ann" { 3us } else { 0s })
  expect order == "ann bo bo bo ann"
  expect jobs.usage(jobs.hand_of("bo")[0]).charged == 0
}

test "an empty queue that's far ahead is heavier than one with a little waiting" {
  var jobs = make(Limits { concurrency: 1, queues: 2, hand_size: 2 })
  add(edit jobs, "ann", 2, 1ms)
  slow = start(edit jobs).ticket
  jobs.finish(slow, 1h)
  expect jobs.submit("bo", "quick", 1ms).queue != slow.queue
}

test "a neighbor goes around a flood whose estimates are all zero" {
  var jobs = make(Limits { concurrency: 1 })
  add(edit jobs, "flood", 290, 0s)
  flooded = jobs.hand_of("flood")
  for n in 0..1000 {
    ticket = jobs.submit("caller {n}", "hello", 0s)
    expect not flooded.has(ticket.queue)
    _ = jobs.cancel(ticket)
  }
}

test "canceling gives a request back, makes room and costs nothing" {
  var jobs = make(Limits { concurrency: 1, hand_size: 1, queue_length: 5 })
  tickets = List.filled_by(5, n => jobs.submit("ann", "{n}", 1ms))
  gone = each(0..5)
  expect jobs.cancel(tickets[gone]) == "{gone}" and jobs.cancel(tickets[gone]) is none
  expect jobs.usage(tickets[0].queue) == Usage { waiting: 4, used: 0, charged: 0 }
  _ = jobs.submit("ann", "5", 1ms)
  expect serve(edit jobs, 5, _ => 1ms) == "0 1 2 3 4 5".replace("{gone} ", "")
}

test "a request that has started can't be canceled" {
  var jobs = apart(1)
  ticket = jobs.submit("ann", "too late", 1ms)
  _ = start(edit jobs)
  expect jobs.cancel(ticket) is none and jobs.running_count() == 1
}

test "a queue whose only request is canceled gives up its turn" {
  var jobs = apart(2)
  ticket = jobs.submit("ann", "ann", 1ms)
  add(edit jobs, "bo", 1, 1ms)
  _ = jobs.cancel(ticket)
  expect start(edit jobs).request == "bo" and jobs.dispatch() is none
}

test "a report covers callers that are running, waiting or named, once each" {
  var jobs = make(Limits { concurrency: 1, queues: 2, hand_size: 2, queue_length: 3 })
  add(edit jobs, "running", 1, 1ms)
  _ = start(edit jobs)
  add(edit jobs, "waiting", 2, 1ms)
  add(edit jobs, "flood", 4, 1ms)
  expect jobs.submit("refused", "", 1ms) fails Full { .. }

  report = jobs.report(flood_size: 4)
  expect report.floods == [Caller { name: "flood", waiting: 4, hand: jobs.hand_of("flood") }]
  expect report.neighbors.map(neighbor => neighbor.name) == ["running", "waiting"]

  wider = jobs.report(flood_size: 4, others: ["refused", "flood", "waiting", "refused"])
  expect wider.floods == report.floods
  expect wider.neighbors.map(neighbor => neighbor.name) == ["refused", "running", "waiting"]
  expect jobs.report(flood_size: 5).floods.is_empty()
}

test "a report shows how many of a flood's requests are running, over its whole hand" {
  var jobs = make(Limits { concurrency: 4, queues: 2, hand_size: 2 })
  add(edit jobs, "ann", 1, 1ms)
  add(edit jobs, "flood", 6, 1ms)
  running = List.filled_by(4, _ => start(edit jobs))
  expect jobs.report(flood_size: 3).floods.map(flood => (flood.waiting, flood.running)) == [(3, 3)]
  for started in running { jobs.finish(started.ticket, 1ms) }
  expect jobs.report(flood_size: 3).floods.map(flood => (flood.waiting, flood.running)) == [(3, 0)]
}

test "the callers that are reported as trapped are the ones that a flood shuts out" {
  var jobs = make(Limits { concurrency: 1, queues: 8, hand_size: 3, queue_length: 2 })
  add(edit jobs, "flood", 6, 1ms)
  names = List.filled_by(1000, n => "caller {n}")
  neighbors = jobs.report(flood_size: 6, others: names).neighbors

  var refused = Set<Text>()
  for name in names {
    ticket = jobs.submit(name, name, 1ms) catch _ {
      refused.add(name)
      continue
    }

    _ = jobs.cancel(ticket)
  }

  expect refused == Set.of(neighbors.filter(each => each.is_trapped).map(each => each.name))

  // Of the 56 possible hands, 1 is the flood's and 45 others overlap it. That's 18 and 821 in 1000.
  expect 5 <= refused.size <= 31 and 785 <= neighbors.size <= 857
}

type SmallCount = Int where 1 <= it <= 4

// The two callers' estimates have nothing to do with their work, and finishes come in any order.
test "two busy queues stay within one round of each other" (concurrency: SmallCount, seed: u8) {
  var jobs = apart(concurrency), rng = random.new(seed), running = List<Started<Text>>()
  for _ in 0..100 {
    add(edit jobs, "ann", 1, rng.below(2) * 1ms)
    add(edit jobs, "bo", 1, rng.below(11) * 1ms)
  }

  (ann, bo) = (jobs.hand_of("ann")[0], jobs.hand_of("bo")[0])
  for _ in 0..90 {
    while jobs.dispatch() is some(started) { running.push(started) }
    done = running.swap_remove(rng.below(running.size))
    jobs.finish(done.ticket, (1 + rng.below(if done.request == "ann" { 10 } else { 3 })) * 1ms)
    expect (jobs.usage(ann).charged - jobs.usage(bo).charged).abs() <= concurrency * 10_000
  }
}

// This shows that the function whose bound is proved in shares.stet measures what it says.
test "a flood's lead is the work that it finishes while the other queue waits" {
  limits = Limits { concurrency: 1, hand_size: 1 }
  (ann, bo) = (make(limits).hand_of("ann")[0], make(limits).hand_of("bo")[0])

  // Ann's first request takes 3 ms, and her second then has to wait for three of Bo's.
  var earlier: List<Call> = [:submit("ann", 1ms), :submit("ann", 1ms)], later = List<Call>()
  for _ in 0..9 { earlier.push(:submit("bo", 1ms)) }
  earlier.extend([:dispatch, :finish(Ticket { queue: ann, serial: 0 }, 3ms)])
  for serial in 2..11 {
    later.extend([:dispatch, :finish(Ticket { queue: bo, serial }, 1ms)])
  }

  expect lead_over_waiting_queue(limits, "secret", 3ms, earlier, later, ann, bo) == 3000
}
