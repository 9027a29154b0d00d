// Checks that a report can be passed on whole, and that a caller's name does no harm on the way.
import fairqueue { FairQueue, Limits, Neighbor, Report }
import json
import ./support/helpers { Driver, room_for_3 }

// The caller with this name is the only flood.
fn report_on(name: Str) -> Report {
  var jobs = FairQueue<Int>.new(room_for_3, "secret")
  _ = jobs.submit(name, 0, 10ms)
  jobs.report(flood_size: 1)
}

test "a printed report begins with the total of refusals" {
  var driver = Driver(room_for_3)
  driver.submit("B1 A1 A2")
  expect driver.submit("A3") fails _
  expect "{driver.jobs.report(flood_size: 2)}".starts_with(`Report { refused: 1, floods: [`)
}

test "a printed name can't send commands to a terminal, or reverse the text" {
  expect "{report_on("x\u{9b}\u{202e}é")}".contains(`name: "x\u009b\u202eé",`)
}

test "any printed report begins with its total" (report: Report) {
  expect "{report}".starts_with("Report \{ refused: {report.refused}, ")
}

// The control characters, the separators of lines and paragraphs, and the embeddings, overrides and
// isolates that change the direction of text.
fn must_be_escaped(code: Int) -> Bool {
  code < 0x20 or 0x7f <= code < 0xa0 or 0x2028 <= code < 0x202f or 0x2066 <= code < 0x206a
}

test "whatever is in a name, it's printed with just the harmful characters escaped" {
  first = each(0..0x110) * 0x1000
  chars = List.filled_by(0x1000, n => u32(first + n)).filter_map(code => Char.of(code))
  name = chars.map(char => "{char}").join("")
  expected = chars
    .map(char => {
      code = Int(char)
      quoted = json.quote("{char}")
      if code >= 0x7f and must_be_escaped(code) {
        "\\u{code.hex(4)}"
      } else {
        quoted[1..quoted.size - 1]
      }
    })
    .join("")

  neighbor = Neighbor { name, shared: [0], is_trapped: true }
  printed = "{Report { ..report_on(name), neighbors: [neighbor] }}"
  expect printed.count("name: \"{expected}\", ") == 2
  expect not printed.chars.any(char => must_be_escaped(Int(char)))
  expect json.unquote("\"{expected}\"") == name
}
