fn open_queues(holds: Holds) -> List<Size> {
  List.filled_by(holds.openers.size, queue => Size(queue)).filter(queue => holds.is_open(queue))
}

// Ann has requests 0 to 3, which are in queues 0, 1, 2 and 0.
fn with_backlog(limit: Count) -> Holds {
  var holds = Holds.new(limit, 3)
  for serial in 0..4 { _ = holds.update("ann", :submit(serial % 3, serial)) }
  holds
}

test "a caller's last place is kept for its oldest request" {
  var holds = with_backlog(2)
  expect open_queues(holds) == [0, 1, 2]
  expect Set.of(holds.update("ann", :start(2, 2))) == Set.of([0, 1, 2])
  expect open_queues(holds) == [0]
  expect [0, 1, 3].map(serial => holds.is_held("ann", serial)) == [false, true, true]
  _ = holds.update("ann", :start(0, 0))
  expect open_queues(holds).is_empty()
  expect holds.update("ann", :finish(1ms)) == [1] and open_queues(holds) == [1]
  _ = holds.update("ann", :finish(1ms))
  expect open_queues(holds) == [0, 1]
}

test "canceling the oldest request releases the next" {
  var holds = with_backlog(1)
  _ = holds.update("ann", :cancel(0, 3))
  expect open_queues(holds) == [0]
  expect holds.update("ann", :cancel(0, 0)) == [0, 1] and open_queues(holds) == [1]
}

test "a queue stays open while any caller has a request in it that isn't held" {
  var holds = with_backlog(1)
  _ = holds.update("bo", :submit(0, 4))
  _ = holds.update("ann", :start(0, 0))
  expect open_queues(holds) == [0] and holds.is_held("ann", 3) and not holds.is_held("bo", 4)
}

test "a caller is forgotten once it has nothing waiting or running" {
  var holds = Holds.new(1, 1)
  _ = holds.update("ann", :submit(0, 0))
  events: List<Event> = each([Event.cancel(0, 0)][..], [Event.start(0, 0), :finish(1ms)][..])
  for event in events {
    expect holds.senders.size == 1
    _ = holds.update("ann", event)
  }

  expect holds.senders.is_empty() and not holds.is_open(0)
}
