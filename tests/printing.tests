// Checks that a report can be passed on whole, and that a caller's name does no harm on the way.
import fairqueue { FairQueue, Limits, Report }
import ./service { Service }

const room_for_3 = Limits { concurrency: 2, queues: 1, hand_size: 1, queue_length: 3 }

// The caller with this name is the only flood.
fn report_on(name: Str) -> Report {
  var jobs = FairQueue<Int>.new(room_for_3, "secret")
  _ = jobs.submit(name, 0, 10ms)
  jobs.report(flood_size: 1)
}

test "a printed report begins with the total of refusals" {
  var service = Service(room_for_3)
  service.submit("B1 A1 A2")
  expect service.submit("A3") fails _
  expect "{service.jobs.report(flood_size: 2)}".starts_with(`Report { refused: 1, floods: [`)
}

test "a printed name can't send commands to a terminal, or reverse the text" {
  expect "{report_on("x\u{9b}\u{202e}é")}".contains(`name: "x\u009b\u202eé",`)
}
