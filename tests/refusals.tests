// Examples of the counts of refusals in a report. "A1" is caller A's first request.
import fairqueue { Caller, FairQueue, Full, Limits, Neighbor, Report }
import ./service { Service }

const room_for_3 = Limits { concurrency: 2, queues: 1, hand_size: 1, queue_length: 3 }

fn expect_refused(edit service: Service, names: Str) {
  for name in names.words() { expect service.submit(name) fails Full { request: name } }
}

fn report(service: Service, others: [Text] = []) -> Report {
  service.jobs.report(flood_size: 2, others: others)
}

fn flood(name: Str, waiting: Size, running: Size, refused: Size, used: Size = 0) -> Caller {
  Caller { name, waiting, running, refused, used, hand: [0] }
}

fn trapped(name: Str, refused: Size) -> Neighbor {
  Neighbor { name, shared: [0], is_trapped: true, refused }
}

// A1, A2 and A3 are waiting. A test that calls this runs with and without the limit on each caller.
fn after_two_refusals() -> Service {
  var service = Service(Limits { ..room_for_3, caller_concurrency: each(none, 2) })
  service.submit("A1 A2 A3")
  expect_refused(edit service, "A4 A5")
  service
}

test "a report counts a flood's refusals, and doesn't reset them" {
  var service = Service(room_for_3)
  service.submit("A1 A2 A3")
  expect report(service).floods == [flood("A", waiting: 3, running: 0, refused: 0)]
  expect report(service).refused == 0
  expect_refused(edit service, "A4 A5")
  for _ in 0..2 {
    expect report(service).floods == [flood("A", waiting: 3, running: 0, refused: 2)]
    expect report(service).refused == 2
  }
}

test "a count goes on while requests are accepted, started, finished and canceled" {
  var service = after_two_refusals()
  expect service.jobs.dispatch()?.request == "A1"
  service.submit("A6")
  expect_refused(edit service, "A7")
  service.finish("A1")
  service.cancel("A2")
  expect report(service).floods == [flood("A", waiting: 2, running: 0, refused: 3, used: 10_000)]
  expect report(service).refused == 3
}

test "a caller keeps its count while its requests are only running" {
  var service = after_two_refusals()
  expect service.drain() == "A1 A2"
  service.cancel("A3")
  service.submit("B1 B2")
  expect report(service) == Report {
    floods: [flood("B", waiting: 2, running: 0, refused: 0)],
    neighbors: [trapped("A", refused: 2)],
    refused: 2,
  }
}

test "a refusal counts for the caller that was refused" {
  var service = Service(room_for_3)
  service.submit("B1 A1 A2")
  expect_refused(edit service, "A3 B2 A4 A5")
  expect report(service, others: ["C"]) == Report {
    floods: [flood("A", waiting: 2, running: 0, refused: 3)],
    neighbors: [trapped("B", refused: 1), trapped("C", refused: 0)],
    refused: 4,
  }
}

test "a held request isn't a refusal" {
  var service = Service(Limits { ..room_for_3, concurrency: 4, caller_concurrency: 1 })
  service.submit("A1 B1")
  expect service.drain() == "A1 B1"
  service.submit("A2 A3 A4")
  expect service.drain() == ""
  expect_refused(edit service, "A5 B2")
  expect report(service) == Report {
    floods: [flood("A", waiting: 3, running: 1, refused: 1)],
    neighbors: [trapped("B", refused: 1)],
    refused: 2,
  }
}

test "refusals don't change the order of the floods" {
  var service = Service(Limits { ..room_for_3, queue_length: 5 })
  service.submit("A1 A2 A3 B1 B2")
  expect_refused(edit service, "B3 B4")
  expect report(service).refused == 2
  expect report(service).floods == [
    flood("A", waiting: 3, running: 0, refused: 0),
    flood("B", waiting: 2, running: 0, refused: 2),
  ]
}

test "a refusal counts once, however many queues are in the hand" {
  var service = Service(Limits { concurrency: 2, queues: 2, hand_size: 2, queue_length: 1 })
  service.submit("A1 A2")
  expect_refused(edit service, "A3")
  expect report(service).refused == 1
  expect report(service).floods
    == [Caller { name: "A", waiting: 2, refused: 1, hand: service.jobs.hand_of("A") }]
}

test "a large batch can be told from a runaway client" {
  var jobs = FairQueue<Int>.new(Limits { concurrency: 2 }, "secret 2")
  expect jobs.hand_of("batch").count(queue => jobs.hand_of("runaway").has(queue)) == 0
  for n in 0..300 { _ = jobs.submit("batch", n, 10ms) }
  for n in 0..20_000 {
    _ = jobs.submit("runaway", n, 10ms) catch _ {}
  }

  found = jobs.report(flood_size: 2)
  expect found.refused == 19_700
  expect found.floods.map(caller => (caller.name, caller.waiting, caller.refused))
    == [("batch", 300, 0), ("runaway", 300, 19_700)]
}

test "the refusals of a caller with nothing waiting or running are only in the total" {
  var service = after_two_refusals()
  expect_refused(edit service, "B1 B2")
  expect report(service).neighbors.is_empty()
  expect report(service, others: ["B"]).neighbors == [trapped("B", refused: 0)]
  service.cancel("A3")
  service.submit("B3")
  expect_refused(edit service, "B4")
  expect report(service) == Report {
    floods: [flood("A", waiting: 2, running: 0, refused: 2)],
    neighbors: [trapped("B", refused: 1)],
    refused: 5,
  }
}

test "a count ends with its caller's last request, and the total stays" {
  var service = after_two_refusals()
  service.cancel("A2")
  service.cancel("A3")
  if each(false, true) {
    expect service.drain() == "A1"
    service.finish("A1")
  } else {
    service.cancel("A1")
  }

  service.submit("B1 B2 A6")
  expect report(service) == Report {
    floods: [flood("B", waiting: 2, running: 0, refused: 0)],
    neighbors: [trapped("A", refused: 0)],
    refused: 2,
  }
}
