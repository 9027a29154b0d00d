// Examples of the work that a report shows for each flood. "A1" is caller A's first request.
import fairqueue { FairQueue, Limits, NotRunning, Ticket, Used }
import ./support/helpers { Driver, room_for_3 }

// Lists each flood's name, how many it has waiting and the work that it has used.
fn floods_in(jobs: FairQueue<Text>, flood_size: Int) -> List<(Text, Size, Used)> {
  jobs.report(flood_size).floods.map(flood => (flood.name, flood.waiting, flood.used))
}

// A slow request puts one of Ann's queues far ahead, while n1 keeps six others busy. Returns the
// tickets of her 12 requests.
fn submit_behind_slow_request(edit driver: Driver) -> List<Ticket> {
  slow = driver.jobs.submit("n28", "slow", 10ms)
  expect driver.jobs.dispatch()?.ticket == slow
  anns = List.filled_by(12, n => driver.jobs.submit("ann", "ann {n + 1}", 10ms))
  for n in 1..=50 { _ = driver.jobs.submit("n1", "n1 {n}", 10ms) }
  driver.jobs.finish(slow, 10s)
  anns
}

test "a stalled neighbor can be told from a flood that's being served" {
  var driver = Driver(Limits { concurrency: 1, caller_concurrency: 1 })
  anns = submit_behind_slow_request(edit driver)
  _ = driver.serve(30, _ => 10ms)
  expect floods_in(driver.jobs, 5) == [("n1", 25, 250_000), ("ann", 7, 50_000)]
  floods = driver.jobs.report(flood_size: 5).floods
  expect "{floods[0]}".contains("used: 250000,") and "{floods[1]}".contains("used: 50000,")
  _ = driver.serve(10, _ => 10ms)
  expect floods_in(driver.jobs, 5) == [("n1", 15, 350_000), ("ann", 7, 50_000)]

  expect driver.jobs.cancel(anns[5]) == "ann 6"
  expect driver.jobs.dispatch()?.request == "ann 7"
}

test "with a limit of 2, only the neighbor's requests in the shared queue have to wait" {
  var driver = Driver(Limits { concurrency: 2, caller_concurrency: 2 })
  anns = submit_behind_slow_request(edit driver)
  _ = driver.serve(30, _ => 10ms)
  expect floods_in(driver.jobs, 1) == [("n1", 30, 200_000), ("ann", 2, 100_000)]
  expect driver.jobs.usage(anns[5].queue).waiting == 2
    and driver.jobs.hand_of("n28").has(anns[5].queue)
}

test "a flood's work is what its own requests reported, until it's next idle" {
  var driver = Driver(Limits { ..room_for_3, caller_concurrency: each(none, 2) })
  driver.submit("A1 B1 A2")
  expect driver.drain() == "A1 B1"
  expect floods_in(driver.jobs, 1) == [("A", 1, 0)]

  driver.finish("B1", 3ms)
  driver.finish("A1", 25ms)
  expect driver.finish("A1", 25ms) fails NotRunning {}
  expect floods_in(driver.jobs, 1) == [("A", 1, 25_000)]
  expect "{driver.jobs.report(flood_size: 1)}".contains("used: 25000,")

  driver.cancel("A2")
  driver.submit("A3")
  expect floods_in(driver.jobs, 1) == [("A", 1, 0)]
}

test "a flood's work stays exact beyond the longest Duration" {
  var driver = Driver(room_for_3)
  driver.submit("A0")
  for n in 0..100 {
    expect driver.drain() == "A{n}"
    driver.submit("A{n + 1}")
    driver.finish("A{n}", (1 << 60) * 1us)
  }

  expect floods_in(driver.jobs, 1) == [("A", 1, i128(1 << 60) * 100)]
}
