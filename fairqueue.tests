import random
import sim
import ./test/support/helpers { Driver, Few, one_queue, panics }

fn limits_of(concurrency: Int, queues: Int, hand_size: Int, queue_length: Int) -> Limits {
  Limits { concurrency, queues, hand_size, queue_length }
}

test "each limit is at least 1, and a hand is no larger than the number of queues" {
  sim.allow_panics(5)
  expect panics(() => limits_of(concurrency: 0, queues: 1, hand_size: 1, queue_length: 1))
  expect panics(() => limits_of(concurrency: 1, queues: 0, hand_size: 1, queue_length: 1))
  expect panics(() => limits_of(concurrency: 1, queues: 1, hand_size: 0, queue_length: 1))
  expect panics(() => limits_of(concurrency: 1, queues: 1, hand_size: 1, queue_length: 0))
  expect panics(() => limits_of(concurrency: 1, queues: 4, hand_size: 5, queue_length: 1))
  expect not panics(() => limits_of(concurrency: 1, queues: 4, hand_size: 4, queue_length: 1))
  expect not panics(() => limits_of(concurrency: 1, queues: 1, hand_size: 1, queue_length: 1))
}

test "a flood fills its own hand, and is then refused" {
  var jobs = Driver(Limits { concurrency: 1, queues: 16, hand_size: 3, queue_length: 2 }).jobs
  var joined = List<Size>()
  for _ in 0..6 { joined.push(jobs.submit("flood", "spam", 1ms).queue) }
  expect joined == jobs.hand_of("flood") + jobs.hand_of("flood")
  expect jobs.submit("flood", "one too many", 1ms) fails Full { request: "one too many" }
  expect jobs.waiting_count() == 6
  expect not joined.has(jobs.submit("ann", "hello", 1ms).queue)
}

test "the lightest queue is the one with the least work, and not the fewest requests" {
  var jobs = Driver(Limits { concurrency: 1, queues: 2, hand_size: 2 }).jobs
  heavy = jobs.submit("ann", "large", 10ms).queue
  for _ in 0..4 { expect jobs.submit("ann", "small", 3ms).queue != heavy }
  expect jobs.submit("ann", "small", 3ms).queue == heavy
}

test "a request joins a heavier queue if the lightest one is full" {
  var jobs = Driver(Limits { concurrency: 1, queues: 2, hand_size: 2, queue_length: 2 }).jobs
  heavy = jobs.submit("ann", "large", 1h).queue
  for _ in 0..2 { expect jobs.submit("ann", "small", 1ms).queue != heavy }
  expect jobs.submit("ann", "small", 1ms).queue == heavy
  expect jobs.submit("ann", "small", 1ms) fails Full { .. }
}

// With these limits, "ann", "bo" and "cy" each have a queue to themselves.
fn apart(concurrency: Count) -> Driver {
  Driver(Limits { concurrency, hand_size: 1, queue_length: 1000 })
}

expect Set.of(["ann", "bo", "cy"].flat_map(caller => apart(1).jobs.hand_of(caller))).size == 3

test "no more run at once than the limit" {
  var driver = apart(2)
  expect driver.jobs.dispatch() is none
  driver.add("ann", 3, 1ms)
  first = driver.start()
  _ = driver.start()
  expect driver.jobs.dispatch() is none
    and driver.jobs.running_count() == 2
    and driver.jobs.waiting_count() == 1
  driver.jobs.finish(first.ticket, 1ms)
  expect driver.jobs.dispatch() is not none
}

test "a queue is charged the estimate, and then what was used instead" {
  var driver = apart(2)
  short = driver.jobs.submit("ann", "short", 10ms)
  long = driver.jobs.submit("ann", "long", 20ms)
  expect driver.jobs.usage(short.queue) == Usage { waiting: 2, used: 0, charged: 0 }
  expect driver.start().ticket == short and driver.start().ticket == long
  expect driver.jobs.usage(short.queue) == Usage { waiting: 0, used: 0, charged: 30_000 }
  driver.jobs.finish(long, 75ms)
  expect driver.jobs.usage(short.queue) == Usage { waiting: 0, used: 75_000, charged: 85_000 }
  driver.jobs.finish(short, 1us)
  expect driver.jobs.usage(short.queue) == Usage { waiting: 0, used: 75_001, charged: 75_001 }
}

test "asking for the usage of a queue that doesn't exist stops the call" {
  sim.allow_panics(3)
  jobs = Driver(Limits { concurrency: 1, queues: 8 }).jobs
  expect [-1, 8, 1 << 40].all(queue => panics(() => jobs.usage(queue)))
  expect not [0, 7].any(queue => panics(() => jobs.usage(queue)))
}

test "a request can't be finished before it starts, or twice" {
  var driver = apart(1)
  ticket = driver.jobs.submit("ann", "once", 1ms)
  expect driver.jobs.finish(ticket, 5ms) fails NotRunning {}
  _ = driver.start()
  driver.jobs.finish(ticket, 5ms)
  expect driver.jobs.finish(ticket, 5ms) fails NotRunning {}
  expect driver.jobs.usage(ticket.queue).charged == 5000
}

test "another FairQueue's ticket, for a queue that this one lacks, changes nothing" {
  var other = Driver(Limits { concurrency: 2 })
  ticket = other.jobs.submit("ann", "elsewhere", 10ms)
  expect ticket.queue == 25

  var driver = Driver(Limits { ..one_queue, concurrency: 2 })
  driver.submit("A1 A2")
  expect driver.start().request == "A1"
  expect driver.jobs.finish(ticket, 10ms) fails NotRunning {}
  expect driver.jobs.cancel(ticket) is none
  expect driver.jobs.waiting_count() == 1 and driver.jobs.running_count() == 1
  expect driver.jobs.usage(0) == Usage { waiting: 1, used: 0, charged: 10_000 }
}

test "charges stay exact beyond the longest Duration" {
  var driver = apart(1)
  longest = (1 << 60) * 1us
  driver.add("ann", 100, longest)
  _ = driver.serve(100, _ => longest)
  expect driver.jobs.usage(driver.jobs.hand_of("ann")[0]).charged == i128(1 << 60) * 100
}

test "turns go by the work that was used, whatever was estimated" {
  var driver = apart(1)
  driver.add("ann", 9, each(0s, 1ms, 1h))
  driver.add("bo", 9, 1ms)
  order = driver.serve(9, caller => if caller == "ann" { 3ms } else { 1ms })
  expect order == "ann bo bo bo ann bo bo bo ann"
}

test "until requests finish, turns go by their estimates" {
  var driver = apart(6)
  driver.add("ann", 6, 2ms)
  driver.add("bo", 6, 1ms)
  expect List.filled_by(6, _ => driver.start().request).join(" ") == "ann bo bo ann bo bo"
}

test "queues that are level take turns, even if every estimate is zero" {
  var driver = apart(4)
  driver.add("ann", 4, 0s)
  driver.add("bo", 4, 0s)
  expect List.filled_by(4, _ => driver.start().request).join(" ") == "ann bo ann bo"
}

test "a queue can't save up turns while it's empty" {
  var driver = apart(1)
  driver.add("ann", 200, 1ms)
  _ = driver.serve(100, _ => 1ms)
  driver.add("bo", 100, 1ms)
  expect driver.serve(6, _ => 1ms) == "bo ann bo ann bo ann"
}

test "a queue can't save up turns behind the estimate of a request that's still running" {
  var driver = apart(2)
  driver.add("ann", 1, each(101ms, 1h))
  slow = driver.start().ticket
  driver.add("bo", 200, 1ms)
  _ = driver.serve(100, _ => 1ms)
  driver.add("ann", 100, 1ms)
  driver.jobs.finish(slow, 1ms)
  expect driver.serve(6, _ => 1ms) == "ann bo ann bo ann bo"
  expect driver.jobs.usage(slow.queue).charged == 4000
}

test "a queue doesn't pay twice for work that was estimated too low" {
  var driver = apart(2)
  driver.add("ann", 1, each(1h, 100ms, 1ms, 0s))
  slow = driver.start().ticket
  driver.add("bo", 200, 1ms)
  _ = driver.serve(100, _ => 1ms)
  driver.add("ann", 9, 1ms)
  driver.jobs.finish(slow, 100ms)

  // Each has now used 100 ms.
  expect driver.serve(4, _ => 1ms) == "bo ann bo ann"
}

test "a queue pays for the work that it does while a high estimate is still running" {
  var driver = apart(2)
  driver.add("ann", 1, each(1ms, 1h))
  slow = driver.start().ticket
  driver.add("bo", 100, 1ms)
  _ = driver.serve(100, _ => 1ms)
  driver.add("ann", 9, 4ms)
  _ = driver.serve(1, _ => 4ms)
  driver.add("bo", 9, 1ms)
  driver.jobs.finish(slow, 1ms)
  expect driver.serve(4, _ => 1ms) == "bo bo bo ann"
}

test "a queue that was kept waiting by its own high estimate gets those turns back" {
  var driver = apart(2)
  driver.add("ann", 9, 1h)
  slow = driver.start().ticket
  driver.add("bo", 9, 1ms)
  expect driver.serve(4, _ => 1ms) == "bo bo bo bo"
  driver.jobs.finish(slow, 1ms)
  expect driver.serve(5, _ => 1ms) == "ann ann ann bo ann"
}

test "a queue can't lose its debt by emptying while others wait" {
  var driver = apart(1)
  driver.add("ann", 1, 1ms)
  driver.add("bo", 9, 1ms)
  expect driver.serve(1, _ => 3500us) == "ann"
  driver.add("ann", 1, 1ms)
  expect driver.serve(5, _ => 1ms) == "bo bo bo bo ann"
}

test "work that was done before an idle spell isn't held against a queue" {
  var driver = apart(1)
  driver.add("ann", 1, 1ms)
  _ = driver.serve(1, _ => 1h)
  driver.add("bo", 9, 1ms)
  driver.add("ann", 9, 1ms)
  expect driver.serve(4, _ => 1ms) == "bo ann bo ann"
  expect driver.jobs.usage(driver.jobs.hand_of("ann")[0]).charged == (1h + 2ms).micros()
}

test "a flood's high estimates don't put a newcomer behind it" {
  var driver = apart(4)
  driver.add("ann", 500, 1h)
  running = List.filled_by(4, _ => driver.start().ticket)
  driver.add("bo", 1, 1ms)
  for ticket in running { driver.jobs.finish(ticket, 1ms) }
  expect driver.start().request == "bo"
}

test "requests that take no time can't starve another queue" {
  var driver = apart(1)
  driver.add("ann", 2, 0s)
  driver.add("bo", 500, 0s)
  order = driver.serve(5, caller => if caller == "ann" { 3us } else { 0s })
  expect order == "ann bo bo bo ann"
  expect driver.jobs.usage(driver.jobs.hand_of("bo")[0]).charged == 0
}

test "an empty queue that's far ahead is heavier than one with a little waiting" {
  var driver = Driver(Limits { concurrency: 1, queues: 2, hand_size: 2 })
  driver.add("ann", 2, 1ms)
  slow = driver.start().ticket
  driver.jobs.finish(slow, 1h)
  expect driver.jobs.submit("bo", "quick", 1ms).queue != slow.queue
}

test "a neighbor goes around a flood whose estimates are all zero" {
  var driver = Driver(Limits { concurrency: 1 })
  driver.add("flood", 290, 0s)
  flooded = driver.jobs.hand_of("flood")
  for n in 0..1000 {
    ticket = driver.jobs.submit("caller {n}", "hello", 0s)
    expect not flooded.has(ticket.queue)
    _ = driver.jobs.cancel(ticket)
  }
}

test "canceling gives a request back, makes room and costs nothing" {
  var driver = Driver(Limits { concurrency: 1, hand_size: 1, queue_length: 5 })
  tickets = List.filled_by(5, n => driver.jobs.submit("ann", "{n}", 1ms))
  gone = each(0..5)
  expect driver.jobs.cancel(tickets[gone]) == "{gone}" and driver.jobs.cancel(tickets[gone]) is none
  expect driver.jobs.usage(tickets[0].queue) == Usage { waiting: 4, used: 0, charged: 0 }
  _ = driver.jobs.submit("ann", "5", 1ms)
  expect driver.serve(5, _ => 1ms) == "0 1 2 3 4 5".replace("{gone} ", "")
}

test "a request that has started can't be canceled" {
  var driver = apart(1)
  ticket = driver.jobs.submit("ann", "too late", 1ms)
  _ = driver.start()
  expect driver.jobs.cancel(ticket) is none and driver.jobs.running_count() == 1
}

test "a queue whose only request is canceled gives up its turn" {
  var driver = apart(2)
  ticket = driver.jobs.submit("ann", "ann", 1ms)
  driver.add("bo", 1, 1ms)
  _ = driver.jobs.cancel(ticket)
  expect driver.start().request == "bo" and driver.jobs.dispatch() is none
}

// The two callers' estimates have nothing to do with their work, and finishes come in any order.
test "two busy queues stay within one round of each other" (concurrency: Few, seed: u8) {
  var driver = apart(concurrency), rng = random.new(seed), running = List<Started<Text>>()
  for _ in 0..100 {
    driver.add("ann", 1, rng.below(2) * 1ms)
    driver.add("bo", 1, rng.below(11) * 1ms)
  }

  (ann, bo) = (driver.jobs.hand_of("ann")[0], driver.jobs.hand_of("bo")[0])
  for _ in 0..90 {
    while driver.jobs.dispatch() is some(started) { running.push(started) }
    done = running.swap_remove(rng.below(running.size))
    driver.jobs.finish(
      done.ticket,
      (1 + rng.below(if done.request == "ann" { 10 } else { 3 })) * 1ms,
    )
    expect (driver.jobs.usage(ann).charged - driver.jobs.usage(bo).charged).abs()
      <= concurrency * 10_000
  }
}
