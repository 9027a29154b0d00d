// This shows that the function whose bound is proved measures what it says.
test "a flood's lead is the work that it finishes while the other queue waits" {
  limits = Limits { concurrency: 1, hand_size: 1 }
  jobs = FairQueue<Int>.new(limits, "secret")
  (ann, bo) = (jobs.hand_of("ann")[0], jobs.hand_of("bo")[0])

  // Ann's first request takes 3 ms, and her second then has to wait for three of Bo's.
  var earlier: List<Call> = [:submit("ann", 1ms), :submit("ann", 1ms)], later = List<Call>()
  for _ in 0..9 { earlier.push(:submit("bo", 1ms)) }
  earlier.extend([:dispatch, :finish(Ticket { queue: ann, serial: 0 }, 3ms)])
  for serial in 2..11 {
    later.extend([:dispatch, :finish(Ticket { queue: bo, serial }, 1ms)])
  }

  expect lead_over_waiting_queue(limits, "secret", 3ms, earlier, later, ann, bo) == 3000
}
