// Keeps track of which waiting requests are held by the limit on how many one caller may run.
//
// Whether a request is held follows from its caller's record, so nothing has to be marked on the
// requests themselves, and holding or releasing a large backlog takes no longer than a small one.
import ./peak { Peak }
import ./units { Count, Work }
import ./unreachable { unreachable }

// What happened to a request. The numbers are its queue and its serial, and the Work is what it
// used.
pub type Event = submit(Size, Int) | start(Size, Int) | cancel(Size, Int) | finish(Work)

// The serials of one caller's requests that wait in one queue, oldest first.
type Lane { serials: Deque<Int> = Deque(), peak: Peak = Peak.new() }

// One caller's requests.
type Sender { running: Size = 0, lanes: Map<Size, Lane> = Map(), peak: Peak = Peak.new() }
  claim every _, lane in @lanes { lane.serials.size > 0 and is_rising(lane.serials.items()) }

// A queue is open if it has a request that isn't held.
pub type Holds {
  pub readonly limit: Count,
  senders: Map<Text, Sender>,  // Has just the callers with something waiting or running.
  openers: List<Size>,         // For each queue, how many callers have such a request in it.
}
  claim every _, sender in @senders { sender.running <= @limit and not sender.is_idle() }
  claim every _, sender in @senders {
    every queue, _ in sender.lanes { queue < @openers.size }
  }
  claim every queue in 0..@openers.size {
    @openers[queue] == @senders.values().count(sender => sender.opens(queue, @limit))
  }

  // A new field that could grow with the callers is refused here.
  claim every pub method {
    identical(self, Holds { ..old self, senders: @senders, openers: @openers })
      and @openers.size == (old @openers).size
  }

pub fn Holds.new(limit: Count, queues: Size) -> Holds {
  claim result.limit == limit and result.size() == queues
  claim every name: Text { not result.knows(name) }

  Holds { limit, senders: Map(), openers: List.filled(queues, 0) }
}

pub fn Holds.is_held(self, caller: Str, serial: Int) -> Bool {
  claim result == @holds_back(caller, serial)

  @senders.get(caller) is some(sender) and sender.is_held(serial, @limit)
}

pub fn Holds.is_open(self, queue: Size) -> Bool {
  proved require queue < @openers.size
  claim result == @has_opener(queue)

  (@openers.get(queue) else unreachable()) > 0
}

// Returns the queues that may have opened or closed as a result.
pub fn Holds.update(edit self, caller: Str, event: Event) -> List<Size> {
  proved require @allows(caller, event)
  spec before = old self

  claim @limit == before.limit and @size() == before.size()
  claim every name: Text {
    @running_from(name)
      == before.running_from(name) + if name == caller { event.starts() } else { 0 }
  }

  claim every name: Text {
    every queue in 0..@size() {
      every serial: Int {
        @is_waiting(name, queue, serial)
          == if name == caller and event.is_about(queue, serial) {
            event is :submit(_, _)
          } else {
            before.is_waiting(name, queue, serial)
          }
      }
    }
  }

  claim every queue in result { queue < @size() }
  claim every queue in 0..@size() {
    result.has(queue) or @has_opener(queue) == before.has_opener(queue)
  }

  claim every queue in 0..@size() {
    event.may_change(queue, before.has_opener(queue), @has_opener(queue))
  }

  // Once a caller's oldest request is released, nothing can hold it again.
  claim every name: Text {
    every serial: Int {
      if before.is_released_oldest(name, serial)
          and not (name == caller and event.ends_wait_of(serial)) {
        @is_released_oldest(name, serial)
      }
    }
  }

  edit sender = @senders.get_or_insert(caller, Sender {})
  were_open = sender.open_queues(@limit)
  sender.apply(event, @limit)
  are_open = sender.open_queues(@limit)
  if sender.is_idle() { @senders.swap_remove(caller) }

  recount(edit @openers, were_open, are_open)
  were_open + are_open
}

fn recount(edit openers: List<Size>, were_open: [Size], are_open: [Size]) {
  proved require were_open.all_distinct(queue => queue) and are_open.all_distinct(queue => queue)
  proved require every queue in were_open { queue < openers.size and openers[queue] > 0 }
  proved require every queue in are_open { queue < openers.size }
  claim openers.size == (old openers).size
  claim every queue in 0..openers.size {
    openers[queue] == (old openers)[queue] - Int(were_open.has(queue)) + Int(are_open.has(queue))
  }

  for closed in were_open {
    edit count = openers.get(closed) else unreachable()
    count = Size.of(count - 1) else unreachable()
  }

  for opened in are_open {
    edit count = openers.get(opened) else unreachable()
    count += 1
  }
}

// A caller's last place is kept for its oldest request, or newer ones could take it forever.
fn Sender.is_held(self, serial: Int, limit: Count) -> Bool {
  claim result == @holds_back(serial, limit)

  @running >= limit or (@running == limit - 1 and @lanes.any((_, lane) => lane.oldest() < serial))
}

// If the first request of a lane is held, so are the rest.
fn Sender.open_queues(self, limit: Count) -> List<Size> {
  claim result.all_distinct(queue => queue)
  claim every queue: Size { result.has(queue) == @opens(queue, limit) }

  var open = List<Size>()
  for queue, lane in @lanes {
    invariant every each: Size {
      open.has(each) == (@opens(each, limit) and not _rest.has(each))
    }

    if not @is_held(lane.oldest(), limit) { open.push(queue) }
  }

  open
}

fn Sender.is_idle(self) -> Bool { @running == 0 and @lanes.is_empty() }

fn Sender.apply(edit self, event: Event, limit: Count) {
  proved require @allows(event, limit)
  spec before = old self

  claim identical(self, Sender { ..before, running: @running, lanes: @lanes, peak: @peak })
  claim @running == before.running + event.starts()
  claim every queue: Size {
    every serial: Int {
      @is_waiting(queue, serial)
        == if event.is_about(queue, serial) {
          event is :submit(_, _)
        } else {
          before.is_waiting(queue, serial)
        }
    }
  }

  claim every queue: Size {
    event.may_change(queue, before.opens(queue, limit), @opens(queue, limit))
  }

  claim every serial: Int {
    if before.is_released_oldest(serial, limit) and not event.ends_wait_of(serial) {
      @is_released_oldest(serial, limit)
    }
  }

  match event {
    :submit(queue, serial) => {
      @lanes.get_or_insert(queue, Lane {}).push(serial)
      @peak.raise_to(@lanes.size)
    }
    :start(queue, serial) => {
      @remove(queue, serial)
      @running += 1
    }
    :cancel(queue, serial) => @remove(queue, serial)
    :finish(_) => @running = Size.of(@running - 1) else unreachable()
  }
}

fn Sender.remove(edit self, queue: Size, serial: Int) {
  proved require @is_waiting(queue, serial)
  spec before = old self
  claim identical(self, Sender { ..before, lanes: @lanes, peak: @peak })
  claim every other: Size {
    every each: Int {
      @is_waiting(other, each)
        == (before.is_waiting(other, each) and (other, each) != (queue, serial))
    }
  }

  edit lane = @lanes.get(queue) else unreachable()
  lane.serials.remove(lane.place_of(serial))
  if lane.serials.is_empty() {
    @lanes.swap_remove(queue)
    if @peak.is_far_above(@lanes.size) {
      @lanes.shrink_to_fit()
      @peak = Peak.new(@lanes.size)
    }
  } else if lane.peak.is_far_above(lane.serials.size) {
    lane.serials.shrink_to_fit()
    lane.peak = Peak.new(lane.serials.size)
  }
}

fn Lane.push(edit self, serial: Int) {
  @serials.push_back(serial)
  @peak.raise_to(@serials.size)
}

fn Lane.place_of(self, serial: Int) -> Size {
  proved require @serials.items().has(serial)
  claim result < @serials.size and @serials[result] == serial

  for at, each in @serials {
    if each == serial { return at }
  }

  unreachable()
}

fn Lane.oldest(self) -> Int {
  proved require @serials.size > 0

  @serials.first() else unreachable()
}

// The claims are written in terms of these definitions, which are never compiled.

pub spec fn Holds.size(self) -> Int { @openers.size }

pub spec fn Holds.knows(self, caller: Str) -> Bool { @senders.has(caller) }

pub spec fn Holds.has_opener(self, queue: Int) -> Bool {
  0 <= queue < @openers.size and @openers[queue] > 0
}

pub spec fn Holds.running_from(self, caller: Str) -> Int { @senders.get(caller)?.running else 0 }

pub spec fn Holds.is_waiting(self, caller: Str, queue: Size, serial: Int) -> Bool {
  @senders.get(caller) is some(sender) and sender.is_waiting(queue, serial)
}

pub spec fn Holds.holds_back(self, caller: Str, serial: Int) -> Bool {
  @senders.get(caller) is some(sender) and sender.holds_back(serial, @limit)
}

spec fn Holds.is_released_oldest(self, caller: Str, serial: Int) -> Bool {
  @senders.get(caller) is some(sender) and sender.is_released_oldest(serial, @limit)
}

// Whether the event can happen now. A new request is the newest, and a held one can't start.
pub spec fn Holds.allows(self, caller: Str, event: Event) -> Bool {
  if event is :submit(queue, _) and queue >= @openers.size { return false }
  if @senders.get(caller) is some(sender) {
    sender.allows(event, @limit)
  } else {
    event is :submit(_, _)
  }
}

spec fn Sender.allows(self, event: Event, limit: Count) -> Bool {
  match event {
    :submit(_, serial) => every queue: Size {
      every older: Int {
        if @is_waiting(queue, older) { older < serial }
      }
    }
    :start(queue, serial) => @is_waiting(queue, serial) and not @holds_back(serial, limit)
    :cancel(queue, serial) => @is_waiting(queue, serial)
    :finish(_) => @running > 0
  }
}

spec fn Sender.is_waiting(self, queue: Size, serial: Int) -> Bool {
  @lanes.get(queue) is some(lane) and lane.serials.items().has(serial)
}

spec fn Sender.holds_back(self, serial: Int, limit: Count) -> Bool {
  @running >= limit
    or (@running == limit - 1 and any queue: Size {
      any older: Int { @is_waiting(queue, older) and older < serial }
    })
}

spec fn Sender.opens(self, queue: Size, limit: Count) -> Bool {
  any serial: Int {
    @is_waiting(queue, serial) and not @holds_back(serial, limit)
  }
}

spec fn Sender.is_released_oldest(self, serial: Int, limit: Count) -> Bool {
  not @holds_back(serial, limit)
    and (any queue: Size { @is_waiting(queue, serial) })
    and every queue: Size {
      every other: Int {
        if @is_waiting(queue, other) { serial <= other }
      }
    }
}

spec fn is_rising(serials: [Int]) -> Bool {
  every i in 0..serials.size {
    every j in 0..i { serials[j] < serials[i] }
  }
}

pub spec fn Event.starts(self) -> Int { Int(self is :start(_, _)) - Int(self is :finish(_)) }

pub spec fn Event.is_about(self, queue: Int, serial: Int) -> Bool {
  match self {
    :submit(its_queue, its_serial)
      | :start(its_queue, its_serial)
      | :cancel(its_queue, its_serial) => its_queue == queue and its_serial == serial
    :finish(_) => false
  }
}

spec fn Event.ends_wait_of(self, serial: Int) -> Bool {
  self is :start(_, its_serial) | :cancel(_, its_serial) and its_serial == serial
}

// A new request can only open its own queue, and one that starts can't open any.
pub spec fn Event.may_change(self, queue: Int, was_open: Bool, is_open: Bool) -> Bool {
  match self {
    :submit(joined, _) => is_open == was_open or (is_open and queue == joined)
    :start(_, _) => was_open or not is_open
    :cancel(_, _) | :finish(_) => true
  }
}

pub proof fn holds_back_means(holds: Holds, caller: Str, serial: Int) {
  claim holds.running_from(caller) <= holds.limit
  claim holds.holds_back(caller, serial)
    == (holds.running_from(caller) == holds.limit
      or (holds.running_from(caller) == holds.limit - 1 and any queue in 0..holds.size() {
        any older: Int { holds.is_waiting(caller, queue, older) and older < serial }
      }))
}

pub proof fn has_opener_means(holds: Holds, queue: Size) {
  require queue < holds.size()
  claim holds.has_opener(queue) == any name: Text {
    any serial: Int {
      holds.is_waiting(name, queue, serial) and not holds.holds_back(name, serial)
    }
  }
}

pub proof fn knows_means(holds: Holds, caller: Str) {
  claim if holds.knows(caller) {
    holds.running_from(caller) > 0 or any queue in 0..holds.size() {
      any serial: Int { holds.is_waiting(caller, queue, serial) }
    }
  }

  if holds.senders.get(caller) is some(sender) and sender.lanes.size > 0 {
    queue = sender.lanes.keys()[0]
    prove holds.is_waiting(caller, queue, sender.lanes[queue].serials[0])
  }
}
