import fairqueue { Caller, FairQueue, Limits, Neighbor, Report }
import json

test "a name comes back exactly from a report's JSON" {
  name = "x\u{9b}\u{202e}é"
  var jobs = FairQueue<Int>.new(Limits { concurrency: 1 }, "secret")
  _ = jobs.submit(name, 0, 10ms)
  expect json.decode<Report>(json.encode(jobs.report(flood_size: 1))).floods[0].name == name
}

test "any report reads back from its JSON, and so does each caller in it" (report: Report) {
  expect json.decode<Report>(json.encode(report)) == report
  for flood in report.floods { expect json.decode<Caller>(json.encode(flood)) == flood }
  for neighbor in report.neighbors {
    expect json.decode<Neighbor>(json.encode(neighbor)) == neighbor
  }
}

test "a flood's work is an exact number in JSON, however large it is" (high: u32, low: u64) {
  used = (i128(high) << 64) + low
  flood = Caller { name: "A", waiting: 1, used, hand: [0] }
  expect json.encode(flood).contains("\"used\":{used},")
  expect json.decode<Caller>(json.encode(flood)).used == used
}
