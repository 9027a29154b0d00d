// Examples of the counts of refusals in a report. "A1" is caller A's first request.
import fairqueue { Caller, FairQueue, Full, Limits, Neighbor, Report }
import ./support/helpers { Driver, room_for_3 }

fn expect_refused(edit driver: Driver, names: Str) {
  for name in names.words() { expect driver.submit(name) fails Full { request: name } }
}

fn report(driver: Driver, others: [Text] = []) -> Report {
  driver.jobs.report(flood_size: 2, others: others)
}

fn flood(name: Str, waiting: Size, running: Size, refused: Size, used: Size = 0) -> Caller {
  Caller { name, waiting, running, refused, used, hand: [0] }
}

fn trapped(name: Str, refused: Size) -> Neighbor {
  Neighbor { name, shared: [0], is_trapped: true, refused }
}

// A1, A2 and A3 are waiting. A test that calls this runs with and without the limit on each caller.
fn after_two_refusals() -> Driver {
  var driver = Driver(Limits { ..room_for_3, caller_concurrency: each(none, 2) })
  driver.submit("A1 A2 A3")
  expect_refused(edit driver, "A4 A5")
  driver
}

test "a report counts a flood's refusals, and doesn't reset them" {
  var driver = Driver(room_for_3)
  driver.submit("A1 A2 A3")
  expect report(driver).floods == [flood("A", waiting: 3, running: 0, refused: 0)]
  expect report(driver).refused == 0
  expect_refused(edit driver, "A4 A5")
  for _ in 0..2 {
    expect report(driver).floods == [flood("A", waiting: 3, running: 0, refused: 2)]
    expect report(driver).refused == 2
  }
}

test "a count goes on while requests are accepted, started, finished and canceled" {
  var driver = after_two_refusals()
  expect driver.jobs.dispatch()?.request == "A1"
  driver.submit("A6")
  expect_refused(edit driver, "A7")
  driver.finish("A1")
  driver.cancel("A2")
  expect report(driver).floods == [flood("A", waiting: 2, running: 0, refused: 3, used: 10_000)]
  expect report(driver).refused == 3
}

test "a caller keeps its count while its requests are only running" {
  var driver = after_two_refusals()
  expect driver.drain() == "A1 A2"
  driver.cancel("A3")
  driver.submit("B1 B2")
  expect report(driver) == Report {
    floods: [flood("B", waiting: 2, running: 0, refused: 0)],
    neighbors: [trapped("A", refused: 2)],
    refused: 2,
  }
}

test "a refusal counts for the caller that was refused" {
  var driver = Driver(room_for_3)
  driver.submit("B1 A1 A2")
  expect_refused(edit driver, "A3 B2 A4 A5")
  expect report(driver, others: ["C"]) == Report {
    floods: [flood("A", waiting: 2, running: 0, refused: 3)],
    neighbors: [trapped("B", refused: 1), trapped("C", refused: 0)],
    refused: 4,
  }
}

test "a held request isn't a refusal" {
  var driver = Driver(Limits { ..room_for_3, concurrency: 4, caller_concurrency: 1 })
  driver.submit("A1 B1")
  expect driver.drain() == "A1 B1"
  driver.submit("A2 A3 A4")
  expect driver.drain() == ""
  expect_refused(edit driver, "A5 B2")
  expect report(driver) == Report {
    floods: [flood("A", waiting: 3, running: 1, refused: 1)],
    neighbors: [trapped("B", refused: 1)],
    refused: 2,
  }
}

test "refusals don't change the order of the floods" {
  var driver = Driver(Limits { ..room_for_3, queue_length: 5 })
  driver.submit("A1 A2 A3 B1 B2")
  expect_refused(edit driver, "B3 B4")
  expect report(driver).refused == 2
  expect report(driver).floods == [
    flood("A", waiting: 3, running: 0, refused: 0),
    flood("B", waiting: 2, running: 0, refused: 2),
  ]
}

test "a refusal counts once, however many queues are in the hand" {
  var driver =
    Driver(Limits { concurrency: 2, queues: 2, hand_size: 2, queue_length: 1 }, "secret 6")
  driver.submit("A1 A2")
  expect_refused(edit driver, "A3")
  expect report(driver).refused == 1
  expect report(driver).floods
    == [Caller { name: "A", waiting: 2, refused: 1, hand: driver.jobs.hand_of("A") }]
}

test "a large batch can be told from a runaway client" {
  var jobs = FairQueue<Int>.new(Limits { concurrency: 2 }, "secret 2")
  expect jobs.hand_of("batch").count(queue => jobs.hand_of("runaway").has(queue)) == 0
  for n in 0..300 { _ = jobs.submit("batch", n, 10ms) }
  for n in 0..20_000 {
    _ = jobs.submit("runaway", n, 10ms) catch _ {}
  }

  found = jobs.report(flood_size: 2)
  expect found.refused == 19_700
  expect found.floods.map(caller => (caller.name, caller.waiting, caller.refused))
    == [("batch", 300, 0), ("runaway", 300, 19_700)]
}

test "the refusals of a caller with nothing waiting or running are only in the total" {
  var driver = after_two_refusals()
  expect_refused(edit driver, "B1 B2")
  expect report(driver).neighbors.is_empty()
  expect report(driver, others: ["B"]).neighbors == [trapped("B", refused: 0)]
  driver.cancel("A3")
  driver.submit("B3")
  expect_refused(edit driver, "B4")
  expect report(driver) == Report {
    floods: [flood("A", waiting: 2, running: 0, refused: 2)],
    neighbors: [trapped("B", refused: 1)],
    refused: 5,
  }
}

test "a count ends with its caller's last request, and the total stays" {
  var driver = after_two_refusals()
  driver.cancel("A2")
  driver.cancel("A3")
  if each(false, true) {
    expect driver.drain() == "A1"
    driver.finish("A1")
  } else {
    driver.cancel("A1")
  }

  driver.submit("B1 B2 A6")
  expect report(driver) == Report {
    floods: [flood("B", waiting: 2, running: 0, refused: 0)],
    neighbors: [trapped("A", refused: 0)],
    refused: 2,
  }
}
