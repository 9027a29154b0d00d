// Tests of who is listed in a report, its refusals and work, and how it's printed and encoded.
// "A1" is caller A's first request.
import json
import ../fairqueue { Caller, FairQueue, Full, Limits, Neighbor, NotRunning, Report, Ticket, Used }
import ../floods { Bystander, assemble }
import ./support/helpers { Driver, one_queue, room_for_3 }

// Who is listed.

fn caller(name: Str, waiting: Size, hand: [Size]) -> Caller { Caller { name, waiting, hand } }

fn bystander(name: Str, hand: [Size]) -> Bystander { Bystander { name, refused: 0, hand } }

test "two floods can trap a caller between them" {
  small = caller("small", 10, [0, 1])
  large = caller("large", 99, [1, 2])
  others = [bystander("ann", [2, 3]), bystander("bo", [2, 0]), bystander("cy", [3, 4])]
  expect assemble([small, large], others, refused: 0) == Report {
    floods: [large, small],
    neighbors: [
      Neighbor { name: "bo", shared: [2, 0], is_trapped: true },
      Neighbor { name: "ann", shared: [2], is_trapped: false },
    ],
  }
}

test "with no flood, nobody is a neighbor" {
  others = [bystander("ann", [0, 1]), bystander("bo", [0, 1])]
  expect assemble([], others, refused: 0) == Report { floods: [], neighbors: [] }
}

fn reordered<T: Owned + Copy>(items: [T], first: Int) -> List<T> {
  (items[first..] + items[..first]).reversed()
}

test "ties are listed by name, byte for byte, whatever order the callers came in" {
  names: List<Text> = ["", "Zed", "ann", "anne", "bo", "émile"]
  floods = names.map(name => caller(name, 10, [0, 1]))
  neighbors = names.map(name => bystander("{name}!", [1, 2]))
  first = each(0..6)
  found = assemble(reordered(floods, first), reordered(neighbors, first), refused: 0)
  expect found.floods == floods
  expect found.neighbors.map(neighbor => neighbor.name) == names.map(name => "{name}!")
}

test "a report covers callers that are running, waiting or named, once each" {
  var driver = Driver(Limits { concurrency: 1, queues: 2, hand_size: 2, queue_length: 3 })
  driver.add("running", 1, 1ms)
  _ = driver.start()
  driver.add("waiting", 2, 1ms)
  driver.add("flood", 4, 1ms)
  expect driver.jobs.submit("refused", "", 1ms) fails Full { .. }

  report = driver.jobs.report(flood_size: 4)
  expect report.floods == [Caller { name: "flood", waiting: 4, hand: driver.jobs.hand_of("flood") }]
  expect report.neighbors.map(neighbor => neighbor.name) == ["running", "waiting"]

  wider = driver.jobs.report(flood_size: 4, others: ["refused", "flood", "waiting", "refused"])
  expect wider.floods == report.floods
  expect wider.neighbors.map(neighbor => neighbor.name) == ["refused", "running", "waiting"]
  expect driver.jobs.report(flood_size: 5).floods.is_empty()
}

test "a report shows how many of a flood's requests are running, over its whole hand" {
  var driver = Driver(Limits { concurrency: 4, queues: 2, hand_size: 2 })
  driver.add("ann", 1, 1ms)
  driver.add("flood", 6, 1ms)
  running = List.filled_by(4, _ => driver.start())
  expect driver.jobs.report(flood_size: 3).floods.map(flood => (flood.waiting, flood.running))
    == [(3, 3)]
  for started in running { driver.jobs.finish(started.ticket, 1ms) }
  expect driver.jobs.report(flood_size: 3).floods.map(flood => (flood.waiting, flood.running))
    == [(3, 0)]
}

test "the callers that are reported as trapped are the ones that a flood shuts out" {
  var driver = Driver(Limits { concurrency: 1, queues: 8, hand_size: 3, queue_length: 2 })
  driver.add("flood", 6, 1ms)
  names = List.filled_by(1000, n => "caller {n}")
  neighbors = driver.jobs.report(flood_size: 6, others: names).neighbors

  var refused = Set<Text>()
  for name in names {
    ticket = driver.jobs.submit(name, name, 1ms) catch _ {
      refused.add(name)
      continue
    }

    _ = driver.jobs.cancel(ticket)
  }

  expect refused == Set.of(neighbors.filter(each => each.is_trapped).map(each => each.name))

  // Of the 56 possible hands, 1 is the flood's and 45 others overlap it. That's 18 and 821 in 1000.
  expect 5 <= refused.size <= 31 and 785 <= neighbors.size <= 857
}

test "names that look alike but have different bytes are different callers" {
  (composed, decomposed) = ("\u{e9}", "e\u{301}")
  var driver = Driver(Limits { ..one_queue, caller_concurrency: 1 })
  driver.add(composed, 2, 10ms)
  driver.add(decomposed, 2, 10ms)
  expect driver.drain() == "{composed} {decomposed}"
  expect driver.jobs.report(flood_size: 1).floods == [
    flood(decomposed, waiting: 1, running: 1, refused: 0),
    flood(composed, waiting: 1, running: 1, refused: 0),
  ]
}

test "too high a flood size misses the floods that found some of their queues full" {
  var jobs = FairQueue<Int>.new(Limits { concurrency: 8 }, "secret")
  for number in 0..20 {
    for n in 0..300 {
      _ = jobs.submit("f{number}", n, 10ms) catch _ {}
    }
  }

  expect jobs.report(flood_size: 200).floods.size == 13
  found = jobs.report(flood_size: 50)
  expect found.refused == 2100 and found.floods.size == 20
  last = found.floods[19]
  expect (last.name, last.waiting, last.refused) == ("f7", 100, 200)
}

// Refusals.

fn expect_refused(edit driver: Driver, names: Str) {
  for name in names.words() { expect driver.submit(name) fails Full { request: name } }
}

fn report_of(driver: Driver, others: [Text] = []) -> Report {
  driver.jobs.report(flood_size: 2, others: others)
}

fn flood(name: Str, waiting: Size, running: Size, refused: Size, used: Size = 0) -> Caller {
  Caller { name, waiting, running, refused, used, hand: [0] }
}

fn trapped(name: Str, refused: Size) -> Neighbor {
  Neighbor { name, shared: [0], is_trapped: true, refused }
}

// A1, A2 and A3 are waiting. A test that calls this runs with and without the limit on each caller.
fn after_two_refusals() -> Driver {
  var driver = Driver(Limits { ..room_for_3, caller_concurrency: each(none, 2) })
  driver.submit("A1 A2 A3")
  expect_refused(edit driver, "A4 A5")
  driver
}

test "a report counts a flood's refusals, and doesn't reset them" {
  var driver = Driver(room_for_3)
  driver.submit("A1 A2 A3")
  expect report_of(driver).floods == [flood("A", waiting: 3, running: 0, refused: 0)]
  expect report_of(driver).refused == 0
  expect_refused(edit driver, "A4 A5")
  for _ in 0..2 {
    expect report_of(driver).floods == [flood("A", waiting: 3, running: 0, refused: 2)]
    expect report_of(driver).refused == 2
  }
}

test "a count goes on while requests are accepted, started, finished and canceled" {
  var driver = after_two_refusals()
  expect driver.jobs.dispatch()?.request == "A1"
  driver.submit("A6")
  expect_refused(edit driver, "A7")
  driver.finish("A1")
  driver.cancel("A2")
  expect report_of(driver).floods == [flood("A", waiting: 2, running: 0, refused: 3, used: 10_000)]
  expect report_of(driver).refused == 3
}

test "a caller keeps its count while its requests are only running" {
  var driver = after_two_refusals()
  expect driver.drain() == "A1 A2"
  driver.cancel("A3")
  driver.submit("B1 B2")
  expect report_of(driver) == Report {
    floods: [flood("B", waiting: 2, running: 0, refused: 0)],
    neighbors: [trapped("A", refused: 2)],
    refused: 2,
  }
}

test "a refusal counts for the caller that was refused" {
  var driver = Driver(room_for_3)
  driver.submit("B1 A1 A2")
  expect_refused(edit driver, "A3 B2 A4 A5")
  expect report_of(driver, others: ["C"]) == Report {
    floods: [flood("A", waiting: 2, running: 0, refused: 3)],
    neighbors: [trapped("B", refused: 1), trapped("C", refused: 0)],
    refused: 4,
  }
}

test "a held request isn't a refusal" {
  var driver = Driver(Limits { ..room_for_3, concurrency: 4, caller_concurrency: 1 })
  driver.submit("A1 B1")
  expect driver.drain() == "A1 B1"
  driver.submit("A2 A3 A4")
  expect driver.drain() == ""
  expect_refused(edit driver, "A5 B2")
  expect report_of(driver) == Report {
    floods: [flood("A", waiting: 3, running: 1, refused: 1)],
    neighbors: [trapped("B", refused: 1)],
    refused: 2,
  }
}

test "refusals don't change the order of the floods" {
  var driver = Driver(Limits { ..room_for_3, queue_length: 5 })
  driver.submit("A1 A2 A3 B1 B2")
  expect_refused(edit driver, "B3 B4")
  expect report_of(driver).refused == 2
  expect report_of(driver).floods == [
    flood("A", waiting: 3, running: 0, refused: 0),
    flood("B", waiting: 2, running: 0, refused: 2),
  ]
}

test "a refusal counts once, however many queues are in the hand" {
  var driver =
    Driver(Limits { concurrency: 2, queues: 2, hand_size: 2, queue_length: 1 }, "secret 6")
  driver.submit("A1 A2")
  expect_refused(edit driver, "A3")
  expect report_of(driver).refused == 1
  expect report_of(driver).floods
    == [Caller { name: "A", waiting: 2, refused: 1, hand: driver.jobs.hand_of("A") }]
}

test "a large batch can be told from a runaway client" {
  var jobs = FairQueue<Int>.new(Limits { concurrency: 2 }, "secret 2")
  expect jobs.hand_of("batch").count(queue => jobs.hand_of("runaway").has(queue)) == 0
  for n in 0..300 { _ = jobs.submit("batch", n, 10ms) }
  for n in 0..20_000 {
    _ = jobs.submit("runaway", n, 10ms) catch _ {}
  }

  found = jobs.report(flood_size: 2)
  expect found.refused == 19_700
  expect found.floods.map(caller => (caller.name, caller.waiting, caller.refused))
    == [("batch", 300, 0), ("runaway", 300, 19_700)]
}

test "the refusals of a caller with nothing waiting or running are only in the total" {
  var driver = after_two_refusals()
  expect_refused(edit driver, "B1 B2")
  expect report_of(driver).neighbors.is_empty()
  expect report_of(driver, others: ["B"]).neighbors == [trapped("B", refused: 0)]
  driver.cancel("A3")
  driver.submit("B3")
  expect_refused(edit driver, "B4")
  expect report_of(driver) == Report {
    floods: [flood("A", waiting: 2, running: 0, refused: 2)],
    neighbors: [trapped("B", refused: 1)],
    refused: 5,
  }
}

test "a count ends with its caller's last request, and the total stays" {
  var driver = after_two_refusals()
  driver.cancel("A2")
  driver.cancel("A3")
  if each(false, true) {
    expect driver.drain() == "A1"
    driver.finish("A1")
  } else {
    driver.cancel("A1")
  }

  driver.submit("B1 B2 A6")
  expect report_of(driver) == Report {
    floods: [flood("B", waiting: 2, running: 0, refused: 0)],
    neighbors: [trapped("A", refused: 0)],
    refused: 2,
  }
}

// A flood's work.

// Lists each flood's name, how many it has waiting and the work that it has used.
fn floods_in(jobs: FairQueue<Text>, flood_size: Int) -> List<(Text, Size, Used)> {
  jobs.report(flood_size).floods.map(flood => (flood.name, flood.waiting, flood.used))
}

// A slow request puts one of Ann's queues far ahead, while n1 keeps six others busy. Returns the
// tickets of her 12 requests.
fn submit_behind_slow_request(edit driver: Driver) -> List<Ticket> {
  slow = driver.jobs.submit("n28", "slow", 10ms)
  expect driver.jobs.dispatch()?.ticket == slow
  anns = List.filled_by(12, n => driver.jobs.submit("ann", "ann {n + 1}", 10ms))
  for n in 1..=50 { _ = driver.jobs.submit("n1", "n1 {n}", 10ms) }
  driver.jobs.finish(slow, 10s)
  anns
}

test "a stalled neighbor can be told from a flood that's being served" {
  var driver = Driver(Limits { concurrency: 1, caller_concurrency: 1 })
  anns = submit_behind_slow_request(edit driver)
  _ = driver.serve(30, _ => 10ms)
  expect floods_in(driver.jobs, 5) == [("n1", 25, 250_000), ("ann", 7, 50_000)]
  floods = driver.jobs.report(flood_size: 5).floods
  expect "{floods[0]}".contains("used: 250000,") and "{floods[1]}".contains("used: 50000,")
  _ = driver.serve(10, _ => 10ms)
  expect floods_in(driver.jobs, 5) == [("n1", 15, 350_000), ("ann", 7, 50_000)]

  expect driver.jobs.cancel(anns[5]) == "ann 6"
  expect driver.jobs.dispatch()?.request == "ann 7"
}

test "with a limit of 2, only the neighbor's requests in the shared queue have to wait" {
  var driver = Driver(Limits { concurrency: 2, caller_concurrency: 2 })
  anns = submit_behind_slow_request(edit driver)
  _ = driver.serve(30, _ => 10ms)
  expect floods_in(driver.jobs, 1) == [("n1", 30, 200_000), ("ann", 2, 100_000)]
  expect driver.jobs.usage(anns[5].queue).waiting == 2
    and driver.jobs.hand_of("n28").has(anns[5].queue)
}

test "a flood's work is what its own requests reported, until it's next idle" {
  var driver = Driver(Limits { ..room_for_3, caller_concurrency: each(none, 2) })
  driver.submit("A1 B1 A2")
  expect driver.drain() == "A1 B1"
  expect floods_in(driver.jobs, 1) == [("A", 1, 0)]

  driver.finish("B1", 3ms)
  driver.finish("A1", 25ms)
  expect driver.finish("A1", 25ms) fails NotRunning {}
  expect floods_in(driver.jobs, 1) == [("A", 1, 25_000)]
  expect "{driver.jobs.report(flood_size: 1)}".contains("used: 25000,")

  driver.cancel("A2")
  driver.submit("A3")
  expect floods_in(driver.jobs, 1) == [("A", 1, 0)]
}

test "a flood's work stays exact beyond the longest Duration" {
  var driver = Driver(room_for_3)
  driver.submit("A0")
  for n in 0..100 {
    expect driver.drain() == "A{n}"
    driver.submit("A{n + 1}")
    driver.finish("A{n}", (1 << 60) * 1us)
  }

  expect floods_in(driver.jobs, 1) == [("A", 1, i128(1 << 60) * 100)]
}

// Printing, in which a caller's name must do no harm.

// The caller with this name is the only flood.
fn report_on(name: Str) -> Report {
  var jobs = FairQueue<Int>.new(room_for_3, "secret")
  _ = jobs.submit(name, 0, 10ms)
  jobs.report(flood_size: 1)
}

test "a printed report begins with the total of refusals" {
  var driver = Driver(room_for_3)
  driver.submit("B1 A1 A2")
  expect driver.submit("A3") fails _
  expect "{driver.jobs.report(flood_size: 2)}".starts_with(`Report { refused: 1, floods: [`)
}

test "a printed name can't send commands to a terminal, or reverse the text" {
  expect "{report_on("x\u{9b}\u{202e}é")}".contains(`name: "x\u009b\u202eé",`)
}

test "any printed report begins with its total" (report: Report) {
  expect "{report}".starts_with("Report \{ refused: {report.refused}, ")
}

// The control characters, the separators of lines and paragraphs, and the embeddings, overrides and
// isolates that change the direction of text.
fn must_be_escaped(code: Int) -> Bool {
  code < 0x20 or 0x7f <= code < 0xa0 or 0x2028 <= code < 0x202f or 0x2066 <= code < 0x206a
}

test "whatever is in a name, it's printed with just the harmful characters escaped" {
  first = each(0..0x110) * 0x1000
  chars = List.filled_by(0x1000, n => u32(first + n)).filter_map(code => Char.of(code))
  name = chars.map(char => "{char}").join("")
  expected = chars
    .map(char => {
      code = Int(char)
      quoted = json.quote("{char}")
      if code >= 0x7f and must_be_escaped(code) {
        "\\u{code.hex(4)}"
      } else {
        quoted[1..quoted.size - 1]
      }
    })
    .join("")

  neighbor = Neighbor { name, shared: [0], is_trapped: true }
  printed = "{Report { ..report_on(name), neighbors: [neighbor] }}"
  expect printed.count("name: \"{expected}\", ") == 2
  expect not printed.chars.any(char => must_be_escaped(Int(char)))
  expect json.unquote("\"{expected}\"") == name
}

test "a name is printed in quotes, and can't start a new line" {
  found = assemble([caller("a\"\n", 2, [0, 1])], [bystander("b\u{1b}", [1, 2])], refused: 0)
  expect "{found.floods}"
    == `[Caller { name: "a\"\n", waiting: 2, running: 0, refused: 0, used: 0, hand: [0, 1] }]`
  expect "{found.neighbors}"
    == `[Neighbor { name: "b\u001b", shared: [1], is_trapped: false, refused: 0 }]`
}

// JSON.

test "a name comes back exactly from a report's JSON" {
  name = "x\u{9b}\u{202e}é"
  var jobs = FairQueue<Int>.new(Limits { concurrency: 1 }, "secret")
  _ = jobs.submit(name, 0, 10ms)
  expect json.decode<Report>(json.encode(jobs.report(flood_size: 1))).floods[0].name == name
}

test "any report reads back from its JSON, and so does each caller in it" (report: Report) {
  expect json.decode<Report>(json.encode(report)) == report
  for flood in report.floods { expect json.decode<Caller>(json.encode(flood)) == flood }
  for neighbor in report.neighbors {
    expect json.decode<Neighbor>(json.encode(neighbor)) == neighbor
  }
}

test "a flood's work is an exact number in JSON, however large it is" (high: u32, low: u64) {
  used = (i128(high) << 64) + low
  flood = Caller { name: "A", waiting: 1, used, hand: [0] }
  expect json.encode(flood).contains("\"used\":{used},")
  expect json.decode<Caller>(json.encode(flood)).used == used
}

fn decode_work(used: Str) -> Used {
  text = `{"name":"A","waiting":1,"running":0,"refused":0,"used":X,"hand":[0]}`
  json.decode<Caller>(text.replace("X", used)).used
}

test "a flood's work is decoded only if it's a whole number that fits, and isn't negative" {
  expect decode_work("0") == 0
  expect decode_work("170141183460469231731687303715884105727") == i128.max_value()
  expect decode_work(each("-1", "1.5", "170141183460469231731687303715884105728")) fails _
}
