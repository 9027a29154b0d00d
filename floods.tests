fn caller(name: Str, waiting: Size, hand: [Size]) -> Caller { Caller { name, waiting, hand } }

test "two floods can trap a caller between them" {
  small = caller("small", 10, [0, 1])
  large = caller("large", 99, [1, 2])
  others = [caller("ann", 9, [2, 3]), caller("bo", 0, [2, 0]), caller("cy", 1, [3, 4])]
  expect report(others + [small, large], 10) == Report {
    floods: [large, small],
    neighbors: [
      Neighbor { name: "bo", shared: [2, 0], is_trapped: true },
      Neighbor { name: "ann", shared: [2], is_trapped: false },
    ],
  }
}

test "with no flood, nobody is a neighbor" {
  callers = [caller("ann", 9, [0, 1]), caller("bo", 9, [0, 1])]
  expect report(callers, 10) == Report { floods: [], neighbors: [] }
}

test "ties are listed by name, byte for byte, whatever order the callers came in" {
  names: List<Text> = ["", "Zed", "ann", "anne", "bo", "émile"]
  floods = names.map(name => caller(name, 10, [0, 1]))
  neighbors = names.map(name => caller("{name}!", 0, [1, 2]))
  (all, first) = ((floods + neighbors).reversed(), each(0..12))
  found = report(all[first..] + all[..first], 10)
  expect found.floods == floods
  expect found.neighbors.map(neighbor => neighbor.name) == names.map(name => "{name}!")
}

test "a name is printed in quotes, and can't start a new line" {
  found = report([caller("a\"\n", 2, [0, 1]), caller("b\u{1b}", 0, [1, 2])], 2)
  expect "{found.floods}"
    == `[Caller { name: "a\"\n", waiting: 2, running: 0, refused: 0, used: 0, hand: [0, 1] }]`
  expect "{found.neighbors}"
    == `[Neighbor { name: "b\u001b", shared: [1], is_trapped: false, refused: 0 }]`
}
