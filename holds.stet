// Keeps track of which waiting requests are held by the limit on how many one caller may run.
//
// Whether a request is held follows from its caller's record, so nothing has to be marked on the
// requests themselves, and a change takes no longer for a caller with a large backlog.
import ./fairqueue { Count }

// What happened to a request. The numbers are its queue and its serial.
pub type Event = submit(Size, Int) | start(Size, Int) | cancel(Size, Int) | finish

// One caller's requests. A lane has the serials of those that wait in one queue, oldest first.
type Sender { running: Size = 0, lanes: Map<Size, Deque<Int>> = Map() }

// A queue is open if it has a request that isn't held.
pub type Holds {
  pub readonly limit: Count,
  senders: Map<Text, Sender>,  // Has just the callers with something waiting or running.
  openers: List<Size>,         // For each queue, how many callers have such a request in it.
}

pub fn Holds.new(limit: Count, queues: Size) -> Holds {
  Holds { limit, senders: Map(), openers: List.filled(queues, 0) }
}

pub fn Holds.is_held(self, caller: Str, serial: Int) -> Bool {
  @senders.get(caller) is some(sender) and sender.is_held(serial, @limit)
}

pub fn Holds.is_open(self, queue: Size) -> Bool {
  require queue < @openers.size

  @openers[queue] > 0
}

// Returns the queues that may have opened or closed as a result.
pub fn Holds.record(edit self, caller: Str, event: Event) -> List<Size> {
  edit sender = @senders.get_or_insert(caller, Sender {})
  before = sender.open_queues(@limit)
  sender.record(event)
  after = sender.open_queues(@limit)
  if sender.running == 0 and sender.lanes.is_empty() { @senders.swap_remove(caller) }

  for queue in before { @openers[queue] -= 1 }
  for queue in after { @openers[queue] += 1 }
  before + after
}

// A caller's last place is kept for its oldest request, or newer ones could take it forever.
fn Sender.is_held(self, serial: Int, limit: Count) -> Bool {
  @running >= limit or (@running == limit - 1 and @lanes.any((_, lane) => lane[0] < serial))
}

// If the first request of a lane is held, so are the rest.
fn Sender.open_queues(self, limit: Count) -> List<Size> {
  @lanes.filter_map((queue, lane) => if @is_held(lane[0], limit) { none } else { queue })
}

fn Sender.record(edit self, event: Event) {
  match event {
    :submit(queue, serial) => @lanes.get_or_insert(queue, Deque()).push_back(serial)
    :start(queue, serial) => {
      @remove(queue, serial)
      @running += 1
    }
    :cancel(queue, serial) => @remove(queue, serial)
    :finish => @running = Size.of(@running - 1) else not_recorded()
  }
}

fn Sender.remove(edit self, queue: Size, serial: Int) {
  edit lane = @lanes.get(queue) else not_recorded()
  lane.remove(place_in(lane, serial))
  if lane.is_empty() { @lanes.swap_remove(queue) }
}

fn place_in(lane: Deque<Int>, serial: Int) -> Size {
  for at, each in lane {
    if each == serial { return at }
  }

  not_recorded()
}

fn not_recorded() -> never { panic("a request isn't in its caller's record") }
