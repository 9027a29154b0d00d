import sim

test "in one queue, the flood crowds out most customers" {
  sim.set_max_delay(0ms)
  customers = trial(one_queue, "secret").0.others
  expect customers.refused > 100 and customers.longest_wait > 500ms
}

test "in hands, no customer is refused or waits longer than one of the flood's jobs takes" {
  sim.set_max_delay(0ms)
  (scores, report) = trial(in_hands, "secret")
  expect scores.others.refused == 0 and scores.others.longest_wait <= 20ms
  expect report.floods.map(flood => flood.name) == [flooder]

  // The flood still gets what the customers leave, which is 3.2 of the 4 seconds of work.
  expect scores.flood.started >= 160
}
