fn caller(name: Str, waiting: Size, hand: [Size]) -> Caller { Caller { name, waiting, hand } }

test "two floods can trap a caller between them" {
  small = caller("small", 10, [0, 1])
  large = caller("large", 99, [1, 2])
  others = [caller("ann", 9, [2, 3]), caller("bo", 0, [2, 0]), caller("cy", 1, [3, 4])]
  expect report(others + [small, large], 10) == Report {
    floods: [large, small],
    neighbors: [
      Neighbor { name: "bo", shared: [2, 0], is_trapped: true },
      Neighbor { name: "ann", shared: [2], is_trapped: false },
    ],
  }
}

test "with no flood, nobody is a neighbor" {
  callers = [caller("ann", 9, [0, 1]), caller("bo", 9, [0, 1])]
  expect report(callers, 10) == Report { floods: [], neighbors: [] }
}
