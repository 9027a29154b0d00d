// Examples of the limit on how many requests one caller may run. "A1" is caller A's first request.
import fairqueue { Caller, FairQueue, Full, Limits, Neighbor, Report, Ticket, Usage }
import sim
import ./support/helpers { Driver, one_queue, panics }

// Given two queues and hands of 1, this deals one to A and C, and the other to B.
const secret = "secret 6"

fn with_limit(caller_concurrency: Int) -> Limits { Limits { ..one_queue, caller_concurrency } }

test "a neighbor passes a flood's held requests, and a place stays idle" {
  var driver = Driver(with_limit(2))
  driver.submit("A1 A2 A3 A4 B1")
  expect driver.drain() == "A1 A2 B1" and driver.jobs.running_count() == 3
  expect driver.jobs.report(flood_size: 2) == Report {
    floods: [Caller { name: "A", waiting: 2, running: 2, hand: [0] }],
    neighbors: [Neighbor { name: "B", shared: [0], is_trapped: true }],
  }

  driver.finish("B1", 3ms)
  expect driver.drain() == ""
  expect driver.jobs.usage(0) == Usage { waiting: 2, used: 3000, charged: 23_000 }
  driver.finish("A2", 25ms)
  expect driver.drain() == "A3"
  expect driver.jobs.usage(0) == Usage { waiting: 1, used: 28_000, charged: 48_000 }
}

test "without the limit, a flood can take every place" {
  var driver = Driver(one_queue)
  driver.submit("A1 A2 A3 A4 B1")
  expect driver.drain() == "A1 A2 A3 A4"
}

test "two floods can fill the places between them" {
  var driver = Driver(with_limit(2))
  driver.submit("A1 A2 A3 B1 B2 B3 C1")
  expect driver.drain() == "A1 A2 B1 B2"
  for (finished, next) in [("A1", "A3"), ("B1", "B3"), ("A2", "C1")] {
    driver.finish(finished)
    expect driver.drain() == next
  }
}

test "the limit is from 1 to the concurrency" {
  sim.allow_panics(3)
  expect [-1, 0, 5].all(limit => panics(() => with_limit(limit)))
  expect not [1, 2, 3, 4].any(limit => panics(() => with_limit(limit)))
}

test "the limit is counted over the whole hand" {
  limits = Limits { concurrency: 4, queues: 8, hand_size: 3, caller_concurrency: 2 }
  var driver = Driver(limits, secret)
  driver.submit("A1 A2 A3 A4 A5 A6")
  expect driver.jobs.hand_of("A").all(queue => driver.jobs.usage(queue).waiting == 2)
  expect driver.drain() == "A1 A2"
}

test "a held request takes room, and can be canceled" {
  var driver = Driver(Limits { ..one_queue, queue_length: 2, caller_concurrency: 1 })
  driver.submit("A1")
  expect driver.drain() == "A1"
  driver.submit("A2 A3")
  expect driver.drain() == ""
  expect driver.submit("B1") fails Full { request: "B1" }
  expect driver.jobs.cancel(driver.tickets["A2"]) == "A2"
  driver.submit("B1")
  expect driver.drain() == "B1"
  driver.finish("A1")
  expect driver.drain() == "A3"
}

// Lists what each drain starts, when A's first request is slow and shares a queue with its third.
fn order_after_slow_start(limits: Limits) -> List<Text> {
  var driver = Driver(limits, secret)
  driver.submit("A1 A2 A3 A4")
  expect driver.queue_of("A1") == driver.queue_of("A3")
  expect driver.queue_of("A2") == driver.queue_of("A4")
  expect driver.queue_of("A1") != driver.queue_of("A2")
  List.filled_by(4, _ => {
    started = driver.drain()
    driver.finish(started, if started == "A1" { 50ms } else { 10ms })
    started
  })
}

test "with a limit of 1, a caller's requests start in the order that they were accepted" {
  limits = Limits { concurrency: 4, queues: 2, hand_size: 2, caller_concurrency: 1 }
  expect order_after_slow_start(limits) == ["A1", "A2", "A3", "A4"]
  expect order_after_slow_start(Limits { concurrency: 1, queues: 2, hand_size: 2 })
    == ["A1", "A2", "A4", "A3"]
}

test "a queue can't save up turns while every request in it is held" {
  limits = Limits {
    concurrency: 2,
    queues: 2,
    hand_size: 1,
    queue_length: 200,
    caller_concurrency: 1,
  }

  var driver = Driver(limits, secret)
  driver.submit("A1 A2")
  for n in 1..=110 { driver.submit("B{n}") }
  expect driver.drain() == "A1 B1"
  for n in 1..=99 {
    driver.finish("B{n}")
    expect driver.drain() == "B{n + 1}"
  }

  driver.submit("C1 C2 C3")
  expect driver.queue_of("C1") == driver.queue_of("A1")
  expect driver.queue_of("B1") != driver.queue_of("A1")
  expect driver.jobs.usage(driver.queue_of("A1")).charged == 10_000

  var last = "B100"
  for next in "C1 B101 C2 B102 C3 B103".words() {
    driver.finish(last)
    last = driver.drain()
    expect last == next
  }

  expect driver.jobs.cancel(driver.tickets["A2"]) == "A2"
}

test "a released queue skips to the level, and wins a tie with one that has waited less" {
  limits = Limits { concurrency: 3, queues: 2, hand_size: 1, caller_concurrency: 1 }
  var driver = Driver(limits, secret)
  driver.submit("A1 A2 A3 B1 B2 B3 B4 B5")
  expect driver.drain() == "A1 B1"
  for n in 1..=2 {
    driver.finish("B{n}")
    expect driver.drain() == "B{n + 1}"
  }

  // B's queue is at 30 ms and the level is at 20, so A's is released there, and not at 1.
  driver.finish("B3")
  driver.finish("A1", 1ms)
  expect driver.jobs.dispatch()?.request == "A2"
  driver.finish("A2", 11ms)
  expect driver.drain() == "B4 A3"

  // Now A's is held first and released last, and both end up at 41 ms.
  driver.submit("A4")
  driver.finish("B4", 1ms)
  expect driver.drain() == "B5"
  driver.submit("B6")
  driver.finish("B5", 10ms)
  driver.finish("A3", 10ms)
  expect driver.drain() == "A4 B6"
}

test "time spent held counts as waiting when positions tie" {
  limits = Limits { concurrency: 2, queues: 2, hand_size: 1, caller_concurrency: 1 }
  var driver = Driver(limits, secret)
  driver.submit("A1 B1 A2 B2")
  expect driver.queue_of("A1") != driver.queue_of("B1")
  expect driver.drain() == "A1 B1"
  driver.finish("B1")
  driver.finish("A1")
  expect driver.drain() == "A2 B2"
}

test "a caller's newer requests can't keep its last place from one in a queue that's far ahead" {
  limits = Limits { concurrency: 4, queues: 2, hand_size: 2, caller_concurrency: 2 }
  var driver = Driver(limits, secret)
  driver.submit("A1 A2 A3 A4")
  expect driver.drain() == "A1 A2"
  driver.finish("A1", 1h)
  driver.submit("A5 A6")
  expect driver.queue_of("A3") == driver.queue_of("A1")
  expect driver.queue_of("A5") == driver.queue_of("A2")
  expect driver.drain() == "A3"
}
