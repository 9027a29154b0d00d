// Compares the package with a slow model, which keeps one list of every request that was accepted
// and works out the rest from that. All that it takes from the package is each caller's hand.
import fairqueue { Caller, FairQueue, Full, Limits, Neighbor, NotRunning, Report, Ticket }
import random
import ./support/helpers { Few }

type Stage = waiting | running | finished(Int) | canceled

type Request { caller: Text, queue: Int, estimate: Int, stage: Stage, is_forgotten: Bool = false }

type Refusal { caller: Text, is_forgotten: Bool = false }

// What moves a queue: it skips ahead to a level, or starts the request with an id.
type Move = skip_to(Int) | start(Int)

type Model {
  limits: Limits,
  requests: List<Request> = [],   // A request's index here is its id.
  line: List<Int> = [],           // The queues that have requests waiting, longest wait first.
  moves: List<(Int, Move)> = [],  // Each has its queue.
  level: Int = 0,
  refusals: List<Refusal> = [],
}

fn Model.total(self, queue: Int, amount: fn(Request) -> Int) -> Int {
  @requests.filter(request => request.queue == queue).sum(request => amount(request))
}

fn Model.waiting(self, queue: Int) -> Int { @total(queue, r => Int(r.stage is :waiting)) }

fn Model.used(self, queue: Int) -> Int {
  @total(queue, r => if r.stage is :finished(used) { used } else { 0 })
}

fn Model.charged(self, queue: Int) -> Int {
  @used(queue) + @total(queue, r => if r.stage is :running { r.estimate } else { 0 })
}

// Replays the queue's whole history, with all that's now known of each request's work.
fn Model.position(self, queue: Int, with_estimates: Bool) -> Int {
  var position = 0
  for (_, move) in @moves.filter(each_move => each_move.0 == queue) {
    position = match move {
      :skip_to(level) => max(position, level)
      :start(id) => position + match @requests[id].stage {
        :finished(used) => max(used, 1)
        :running if with_estimates => @requests[id].estimate
        else => 0
      }
    }
  }

  position
}

fn Model.lead(self, queue: Int) -> Int { @position(queue, with_estimates: true) - @level }

fn Model.load(self, queue: Int) -> Int {
  max(@lead(queue), 0)
    + @total(queue, r => if r.stage is :waiting { max(r.estimate, 1) } else { 0 })
}

fn Model.count(self, stage: Stage) -> Int { @requests.count(request => request.stage == stage) }

fn Model.is_held(self, id: Int) -> Bool {
  limit = @limits.caller_concurrency else return false
  caller = @requests[id].caller
  running = @requests.count(r => r.caller == caller and r.stage is :running)
  has_older = @requests[..id].any(r => r.caller == caller and r.stage is :waiting)
  running == limit or (running == limit - 1 and has_older)
}

// Returns the id of the queue's oldest request that's waiting and isn't held.
fn Model.next_in(self, queue: Int) -> Int? {
  for id, request in @requests {
    if request.queue == queue and request.stage is :waiting and not @is_held(id) { return id }
  }

  none
}

fn Model.ready(self) -> List<Int> { @line.filter(queue => @next_in(queue) is not none) }

fn Model.skip_newly_ready(edit self, were_ready: [Int]) {
  for queue in @ready() {
    if not were_ready.has(queue) { @moves.push((queue, :skip_to(@level))) }
  }
}

// Returns the queue that the request joined.
fn Model.submit(edit self, caller: Str, hand: [Size], estimate: Int) -> Int? {
  with_room = hand.filter(queue => @waiting(queue) < @limits.queue_length)
  if with_room.is_empty() { @refusals.push(Refusal { caller }) }
  queue = try with_room.min_by(each_queue => @load(each_queue))
  were_ready = @ready()
  @line.push_unique(queue)
  @requests.push(Request { caller, queue, estimate, stage: :waiting })
  @skip_newly_ready(were_ready)
  queue
}

// Returns the id of the request that started.
fn Model.dispatch(edit self) -> Int? {
  if @count(:running) == @limits.concurrency { return none }
  queue = try @ready().min_by(each_queue => @lead(each_queue))
  id = try @next_in(queue)
  @level = max(@level, @position(queue, with_estimates: false))
  @line = @line.filter(other => other != queue) + [queue]
  @moves.push((queue, :start(id)))
  @move(id, :running)
  id
}

fn Model.move(edit self, id: Int, stage: Stage) {
  were_ready = @ready()
  @requests[id].stage = stage
  @line = @line.filter(queue => @waiting(queue) > 0)
  @skip_newly_ready(were_ready)
  if @count(:waiting) + @count(:running) == 0 {
    for queue in 0..@limits.queues { @level += max(@lead(queue), 0) }
  }
}

// Nothing is kept of a caller with nothing waiting or running.
fn Model.forget_idle_callers(edit self) {
  present = @requests.filter(r => r.stage is :waiting | :running).map(r => r.caller)
  for edit refusal in @refusals {
    if not present.has(refusal.caller) { refusal.is_forgotten = true }
  }

  for edit request in @requests {
    if not present.has(request.caller) { request.is_forgotten = true }
  }
}

fn Model.refused(self, caller: Str) -> Int {
  @refusals.count(refusal => refusal.caller == caller and not refusal.is_forgotten)
}

fn Model.used_by(self, caller: Str) -> Int {
  @requests
    .filter(r => r.caller == caller and not r.is_forgotten)
    .sum(r => if r.stage is :finished(used) { used } else { 0 })
}

// Goes through the counts from the highest, and through the names in order for each count.
fn Model.report(self, flood_size: Int, others: [Text], hand_of: fn(Str) -> List<Size>) -> Report {
  present = @requests.filter(request => request.stage is :waiting | :running)
  names = Set.of(present.map(request => request.caller) + others).keys().sorted()

  var floods = List<Caller>()
  for waiting in reverse flood_size..=present.size {
    for name in names {
      if present.count(r => r.caller == name and r.stage is :waiting) == waiting {
        running = present.count(r => r.caller == name and r.stage is :running)
        (refused, used) = (@refused(name), @used_by(name))
        floods.push(Caller { name, waiting, running, refused, used, hand: hand_of(name) })
      }
    }
  }

  var neighbors = List<Neighbor>()
  for count in reverse 1..=@limits.hand_size {
    for name in names {
      shared = hand_of(name).filter(queue => floods.any(flood => flood.hand.has(queue)))
      if shared.size == count and not floods.any(flood => flood.name == name) {
        is_trapped = count == @limits.hand_size
        neighbors.push(Neighbor { name, shared, is_trapped, refused: @refused(name) })
      }
    }
  }

  Report { floods, neighbors, refused: @refusals.size }
}

// This is small, so that positions tie.
type Amount = Int where 0 <= it <= 6

// A u8 picks a request.
type Step =
  | submit(Few, Amount)
  | dispatch
  | finish(u8, Amount)
  | finish_any(u8)
  | cancel(u8)
  | report(Few, List<Few>)

type Pair { jobs: FairQueue<Int>, model: Model, tickets: List<Ticket> = [] }

fn Pair.new(limits: Limits) -> Pair {
  Pair { jobs: FairQueue.new(limits, "secret"), model: Model { limits } }
}

fn Pair.submit(edit self, caller: Str, estimate: Int) {
  id = @tickets.size
  if @model.submit(caller, @jobs.hand_of(caller), estimate) is some(queue) {
    @tickets.push(@jobs.submit(caller, id, estimate * 1us))
    expect @tickets[id].queue == queue
  } else {
    expect @jobs.submit(caller, id, estimate * 1us) fails Full { request: id }
  }
}

fn Pair.dispatch(edit self) {
  started = @jobs.dispatch()
  expected = @model.dispatch()
  expect started?.request == expected and started?.ticket == expected.map(id => @tickets[id])
}

fn Pair.finish(edit self, id: Int, used: Int) {
  if @model.requests[id].stage is :running {
    @jobs.finish(@tickets[id], used * 1us)
    @model.move(id, :finished(used))
  } else {
    expect @jobs.finish(@tickets[id], used * 1us) fails NotRunning {}
  }
}

fn Pair.cancel(edit self, id: Int) {
  if @model.requests[id].stage is :waiting {
    expect @jobs.cancel(@tickets[id]) == id
    @model.move(id, :canceled)
  } else {
    expect @jobs.cancel(@tickets[id]) is none
  }
}

fn Pair.report(self, flood_size: Few, others: [Text]) {
  expected = @model.report(flood_size, others, name => @jobs.hand_of(name))
  expect @jobs.report(flood_size, others) == expected
}

fn Pair.take_step(edit self, step: Step) {
  count = @tickets.size
  running = List.filled_by(count, id => id).filter(id => @model.requests[id].stage is :running)
  match step {
    :submit(caller, estimate) => @submit("caller {caller}", estimate)
    :dispatch => @dispatch()
    :finish(pick, used) => if running.size > 0 { @finish(running[Int(pick) % running.size], used) }
    :finish_any(pick) => if count > 0 { @finish(Int(pick) % count, 1) }
    :cancel(pick) => if count > 0 { @cancel(count - 1 - Int(pick) % count) }
    :report(flood_size, others) => @report(flood_size, others.map(n => "caller {n + 2}"))
  }

  @model.forget_idle_callers()
  expect @jobs.waiting_count() == @model.count(:waiting)
  expect @jobs.running_count() == @model.count(:running)
  for queue in 0..@model.limits.queues {
    usage = @jobs.usage(queue)
    expect usage.waiting == @model.waiting(queue)
    expect usage.used == @model.used(queue) and usage.charged == @model.charged(queue)
  }
}

test "it agrees with the model" (sizes: (Few, Few, Few, Few), steps: List<Step>) {
  (concurrency, hand_size, spare, queue_length) = sizes
  var pair = Pair(Limits { concurrency, queues: hand_size + spare - 1, hand_size, queue_length })
  for step in steps { pair.take_step(step) }
}

test "it agrees with the model with a limit on each caller" (
  sizes: (Few, Few, Few, Few, Few),
  steps: List<Step>,
) {
  (caller_concurrency, more, hand_size, spare, queue_length) = sizes
  (concurrency, queues) = (caller_concurrency + more - 1, hand_size + spare - 1)
  var pair = Pair(Limits { concurrency, queues, hand_size, queue_length, caller_concurrency })
  for step in steps { pair.take_step(step) }
}

// Generated lists are short, and seldom stay busy for long enough to build up a debt.
fn run_long(limits: Limits, seed: Int) {
  var rng = random.new(seed), pair = Pair(limits)
  for n in 0..400 {
    is_rush = n % 100 < 50
    pair.take_step(match rng.below(if is_rush { 9 } else { 6 }) {
      0 | 1 => :dispatch
      2 | 3 => :finish(u8(rng.below(256)), rng.below(7))
      4 => :cancel(u8(rng.below(8)))
      else => :submit(1 + rng.below(4), rng.below(7))
    })

    if n % 5 == 0 {
      pair.take_step(:report(1 + rng.below(4), [1 + rng.below(4)]))
    }
  }
}

test "it agrees with the model over long runs" {
  run_long(Limits { concurrency: 3, queues: 7, hand_size: 2, queue_length: 3 }, each(0..20))
}

test "it agrees with the model over long runs with a limit on each caller" {
  set_time_limit(120s)
  (caller_concurrency, queues) = (each(1..=4), each(3, 7))
  limits = Limits { concurrency: 4, queues, hand_size: 2, queue_length: 4, caller_concurrency }
  run_long(limits, each(0..5))
}
