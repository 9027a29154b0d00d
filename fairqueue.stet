// A fair queue for unlimited callers in fixed space.
//
// Each caller is dealt a small hand of the shared queues, and each of its requests joins the
// lightest of those. A flood can only fill its own hand, which is seldom all of anyone else's.

pub module

import ./hand

pub type Secret = hand.Secret
pub type Count = Size where it >= 1

// How long a request is expected to take, or did take.
pub type Work = Duration where it >= 0s

// A total of Work, in microseconds. A Duration would stop counting once it was large enough.
pub type Micros = i128

pub data Limits {
  concurrency: Count,  // How many requests may run at once.
  queues: Count = 128,
  hand_size: Count = 6,      // How many of the queues each caller may use.
  queue_length: Count = 50,  // How many requests may wait in each queue.
} where hand_size <= queues, "hand_size can't be more than queues"

// Stands for one accepted request. Use it only with the FairQueue that it came from.
pub type Ticket { pub readonly queue: Size, serial: Int }

Ticket is Equal

// Every queue in the caller's hand was full. The request is given back, so that it can be answered.
pub data Full<T: Owned> { request: T }

Full<T: Owned> is Shown {
  fn text(self) -> Text { "every queue in the caller's hand is full" }
}

type Waiting<T: Owned> { serial: Int, caller: Text, estimate: Work, request: T }

type Queue<T: Owned> { waiting: Deque<Waiting<T>> = Deque(), waiting_work: Micros = 0 }

pub type FairQueue<T: Owned> {
  pub readonly limits: Limits,
  secret: Secret,
  queues: List<Queue<T>>,
  waiting: Size = 0,
  next_serial: Int = 0,
} where queues.size == limits.queues
  claim every queue in @queues { queue.waiting.size <= @limits.queue_length }

// Callers that don't know `secret` can't choose whose queues they share.
pub fn FairQueue.new(limits: Limits, secret: Secret) -> FairQueue<T> {
  FairQueue { limits, secret, queues: List.filled_by(limits.queues, _ => Queue<T> {}) }
}

// Returns the numbers of the queues that this caller's requests may join.
pub fn FairQueue.hand_of(self, caller: Str) -> List<Size> {
  claim result.size == @limits.hand_size and result.all_distinct(queue => queue)
  claim every queue in result { queue < @limits.queues }

  hand.deal(@secret, caller, @limits.queues, @limits.hand_size)
}

// Adds a request to the lightest queue in its caller's hand that has room.
pub fn FairQueue.submit(edit self, caller: Str, take request: T, estimate: Work) -> Ticket
    fails Full<T> {
  spec before = old self
  spec dealt = before.hand_of(caller)

  claim fails == every queue in dealt { before.is_full(queue) }
  claim if fails { identical(self, before) }
  claim if succeeds { is_lightest(before, dealt, result.queue) }

  chosen = @lightest_with_room(@hand_of(caller)) else fail Full { request }
  ticket = Ticket { queue: chosen, serial: @next_serial }
  @next_serial += 1
  @waiting += 1

  edit queue = @queues[chosen]
  queue.waiting.push_back(Waiting { serial: ticket.serial, caller, estimate, request })
  queue.waiting_work += estimate.micros()
  ticket
}

pub fn FairQueue.waiting_count(self) -> Size { @waiting }

// A queue can be full of small requests and still be the lightest, so room is tested first.
fn FairQueue.lightest_with_room(self, dealt: [Size]) -> Size? {
  claim is_lightest(self, dealt, result)

  var lightest: Size? = none, least: Micros = 0
  for at, queue in dealt {
    invariant is_lightest(self, dealt[..at], lightest)
    invariant if lightest is some(best) { least == @load(best) }

    if @queues[queue].waiting.size >= @limits.queue_length { continue }
    load = @load(queue)
    if lightest is none or load < least { (lightest, least) = (queue, load) }
  }

  lightest
}

fn FairQueue.load(self, queue: Size) -> Micros { @queues[queue].waiting_work }

pub spec fn FairQueue.is_full(self, queue: Int) -> Bool {
  0 <= queue < @queues.size and @queues[queue].waiting.size == @limits.queue_length
}

// Whether `choice` is the lightest of the queues in `dealt` that have room, or none if none has.
spec fn is_lightest<T: Owned>(jobs: FairQueue<T>, dealt: [Size], choice: Size?) -> Bool {
  if choice is some(chosen) {
    dealt.has(chosen)
      and not jobs.is_full(chosen)
      and every other in dealt { jobs.is_full(other) or jobs.load(chosen) <= jobs.load(other) }
  } else {
    every queue in dealt { jobs.is_full(queue) }
  }
}
