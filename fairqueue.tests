const secret: Secret = [7; 16]

fn make(limits: Limits) -> FairQueue<Text> { FairQueue.new(limits, secret) }

test "a flood fills its own hand, and is then refused" {
  var jobs = make(Limits { concurrency: 1, queues: 16, hand_size: 3, queue_length: 2 })
  var joined = List<Size>()
  for _ in 0..6 { joined.push(jobs.submit("flood", "spam", 1ms).queue) }
  expect joined == jobs.hand_of("flood") + jobs.hand_of("flood")
  expect jobs.submit("flood", "one too many", 1ms) fails Full { request: "one too many" }
  expect jobs.waiting_count() == 6
  expect not joined.has(jobs.submit("ann", "hello", 1ms).queue)
}

test "the lightest queue is the one with the least work, and not the fewest requests" {
  var jobs = make(Limits { concurrency: 1, queues: 2, hand_size: 2 })
  heavy = jobs.submit("ann", "large", 10ms).queue
  for _ in 0..4 { expect jobs.submit("ann", "small", 3ms).queue != heavy }
  expect jobs.submit("ann", "small", 3ms).queue == heavy
}

test "a request joins a heavier queue if the lightest one is full" {
  var jobs = make(Limits { concurrency: 1, queues: 2, hand_size: 2, queue_length: 2 })
  heavy = jobs.submit("ann", "large", 1h).queue
  for _ in 0..2 { expect jobs.submit("ann", "small", 1ms).queue != heavy }
  expect jobs.submit("ann", "small", 1ms).queue == heavy
  expect jobs.submit("ann", "small", 1ms) fails Full { .. }
}
