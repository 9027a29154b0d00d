// Examples of the work that a report shows for each flood.
import fairqueue { FairQueue, Limits }

// A step starts one request, and finishes it in 10 ms.
fn take_steps(edit jobs: FairQueue<Text>, count: Int) {
  for _ in 0..count {
    started = jobs.dispatch() else panic("nothing could start")
    jobs.finish(started.ticket, 10ms)
  }
}

test "a stalled neighbor can be told from a flood that's being served" {
  var jobs = FairQueue<Text>.new(Limits { concurrency: 1, caller_concurrency: 1 }, "secret")
  slow = jobs.submit("n28", "slow", 10ms)
  expect jobs.dispatch()?.ticket == slow
  for n in 1..=12 { _ = jobs.submit("ann", "ann {n}", 10ms) }
  for n in 1..=50 { _ = jobs.submit("n1", "n1 {n}", 10ms) }
  jobs.finish(slow, 10s)

  take_steps(edit jobs, 30)
  floods = jobs.report(flood_size: 5).floods
  expect floods.map(flood => (flood.name, flood.waiting)) == [("n1", 25), ("ann", 7)]
  expect "{floods[0]}".contains("used: 250000,") and "{floods[1]}".contains("used: 50000,")
}
