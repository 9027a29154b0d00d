import sim

test "in one queue, the flood crowds out most customers" {
  sim.set_max_delay(0ms)
  customers = trial(one_queue, "secret").0.others
  expect customers.refused > 100 and customers.longest_wait > 500ms
}

test "in hands, no customer is refused or waits longer than one of the flood's jobs takes" {
  sim.set_max_delay(0ms)
  (scores, report) = trial(in_hands, "secret")
  expect scores.others.refused == 0 and scores.others.longest_wait <= 20ms
  expect report.floods.map(flood => flood.name) == [flooder]

  // The flood still gets what the customers leave, which is 3.2 of the 4 seconds of work.
  expect scores.flood.started >= 160
}

test "a slow flood takes every place, so customers wait even in queues of their own" {
  sim.set_max_delay(0ms)
  expect trial(in_hands, "secret", slow).0.others.longest_wait > 300ms
}

test "with a limit on each caller, no customer waits for a slow flood" {
  sim.set_max_delay(0ms)
  (scores, report) = trial(with_limit, "secret", slow)
  expect scores.others == Score { started: 200, refused: 0, longest_wait: 0s }

  // The flood still keeps its two places busy, and starts two jobs at 0, 0.4 and 0.8 seconds.
  expect scores.flood.started == 6
  expect report.floods.map(flood => (flood.name, flood.running)) == [(flooder, 2)]
}
