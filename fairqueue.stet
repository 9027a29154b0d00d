// A fair queue for unlimited callers in fixed space.
//
// Each caller is dealt a small hand of the shared queues, and each of its requests joins the
// lightest of those. A flood can only fill its own hand, which is seldom all of anyone else's.
// The queues take turns by the work that they've been charged, which is a request's estimate while
// it runs, and what it really used once it has finished. An optional limit on how many requests
// one caller may run keeps places free of a flood, by holding the rest of its requests back.

pub module

// A panic in a shared value ends the whole program, so each index has to be proved.
must only panic explicitly

import ./account { Account, Running }
import ./callers { Callers }
import ./floods { Bystander }
import ./hand
import ./holds
import ./queue { Queue, Waiting, has_same_waiting, run_by, sent_by, update_turns }
import ./turns { Turns }
import ./units { excess, plus, total_is_too_large }
import ./unreachable { unreachable }

part census

// These are only for the prover. The claims below use the terms in proofs/definitions.stet.
part proofs/caller_limit, proofs/definitions, proofs/hands, proofs/lemmas, proofs/no_starving

pub type Report = floods.Report
pub type Caller = floods.Caller
pub type Neighbor = floods.Neighbor
pub type Used = floods.Used

// These three are declared here, and not as aliases, for a reason that units.stet gives.
pub type Count = Size where it >= 1
pub type Work = Duration where it >= 0s  // How long a request is expected to take, or did take.
pub type Micros = i128                   // A total of Work, in microseconds.

pub data Limits {
  concurrency: Count,  // How many requests may run at once.
  queues: Count = 128,
  hand_size: Count = 6,      // How many of the queues each caller may use.
  queue_length: Count = 50,  // How many requests may wait in each queue.

  // How many requests of one caller may run at once, over its whole hand.
  caller_concurrency: Count? = none,
}
  where hand_size <= queues, "hand_size can't be more than queues",
    (caller_concurrency else 1) <= concurrency, "caller_concurrency can't be more than concurrency"

// Stands for one accepted request. Use it only with the FairQueue that it came from.
pub type Ticket { pub readonly queue: Size, serial: Int }

Ticket is Equal

// A request whose turn has come. It counts toward `concurrency` until its ticket is finished.
pub data Started<T: Owned> { ticket: Ticket, request: T }

pub data Usage {
  waiting: Size,    // How many requests are waiting.
  used: Micros,     // The work that finished requests have used.
  charged: Micros,  // That, and the estimates of those that are running.
}

// Every queue in the caller's hand was full. The request is given back, so that it can be answered.
pub data Full<T: Owned> { request: T }

Full<T: Owned> is Shown {
  fn text(self) -> Text { "every queue in the caller's hand is full" }
}

// The ticket's request hasn't started, or has already finished.
pub data NotRunning {}

NotRunning is Shown {
  fn text(self) -> Text { "the ticket's request isn't running" }
}

// One task can own this, or several can share it through a port, as in
// `locked port Jobs = FairQueue<Job>`, or `shared` on one core. No method waits or reads a clock.
pub port type FairQueue<T: Owned> {
  pub readonly limits: Limits,
  key: hand.HashKey,
  queues: List<Queue<T>>,
  turns: Turns,  // Has just the queues that are ready.
  callers: Callers,
  running: Size = 0,
  waiting: Size = 0,
  level: Micros = 0,     // The position that the turns have reached. It never goes back.
  furthest: Micros = 0,  // The highest settled position that any queue has had after a finish.
  events: Int = 0,       // Counts the requests accepted and the requests started.
  refused: Size = 0,     // Counts the requests refused, even those that `callers` leaves out.
} where queues.size == limits.queues and turns.size == limits.queues
  claim @running <= @limits.concurrency
  claim @running == @queues.sum(queue => queue.account.running.size)
  claim every queue in @queues { queue.waiting.size <= @limits.queue_length }
  claim @waiting == @queues.sum(queue => queue.waiting.size)
  claim every number, queue in @queues { queue.is_placed_at(@turns.turn_of(number)) }
  claim every number, queue in @queues {
    queue.is_ready == queue.should_be_ready(number, @callers.holds)
  }

  // `holds` knows of just the requests that are here. proofs/caller_limit.stet builds on that.
  claim @callers.holds?.limit == @limits.caller_concurrency
  claim if @callers.holds is some(holds) { holds.size() == @queues.size }
  claim if @callers.holds is some(holds) { has_same_waiting(holds, @queues) }
  claim if @callers.holds is some(holds) {
    every name: Text { holds.running_from(name) == @running_from(name) }
  }

  // Only these calls move a request, a position or the level. Before you list another, claim what
  // it does to each, and give it a case in `Call`, so that proofs/no_starving.stet covers it.
  claim every pub method except [submit, dispatch, cancel] {
    @has_same_lines(old self, except: none)
  }
  claim every pub method except [dispatch, finish] { @has_only_skipped(old self, except: none) }
  claim every pub method except [dispatch, finish, cancel] { @level == old @level }

  // A caller's hand never changes.
  claim every pub method { @deals_like(old self) }

  // Only these fields ever change, and the limits bound each one. A new field that could grow with
  // the callers is refused here.
  claim every pub method {
    identical(self, FairQueue {
      ..old self,
      queues: @queues,
      turns: @turns,
      callers: @callers,
      running: @running,
      waiting: @waiting,
      level: @level,
      furthest: @furthest,
      events: @events,
      refused: @refused,
    }) and every number, queue in @queues { queue.has_nothing_new((old @queues)[number]) }
  }

  // Nothing but a finish changes what a queue has used.
  claim every pub method except [finish] {
    every number in 0..@queues.size {
      @queues[number].account.used == (old @queues)[number].account.used
    }
  }

  // `tallies` knows of just the requests that are here.
  claim every name: Text { @callers.tallies.requests_of(name) == @requests_from(name) }

  // Nothing but a submit changes the total of refusals, or the count of a caller that's still here.
  claim every pub method except [submit] { @refused == old @refused }
  claim every pub method except [submit] {
    every name: Text {
      @callers.tallies.refusals_of(name)
        == if @requests_from(name) > 0 { (old @callers.tallies).refusals_of(name) } else { 0 }
    }
  }

  // Nothing but a finish changes the work of a caller that's still here.
  claim every pub method except [finish] {
    every name: Text {
      @callers.tallies.used_by(name)
        == if @requests_from(name) > 0 { (old @callers.tallies).used_by(name) } else { 0 }
    }
  }

  // `furthest` misses no queue that's ahead.
  claim every queue in @queues { queue.account.settled <= max(@level, @furthest) }

  // The level never goes back, and never rises past a queue that's waiting for its turn.
  claim every pub method {
    @level >= old @level and every queue in @queues {
      not queue.is_ready or @level <= max(old @level, queue.account.position)
    }
  }

  // No ticket is in two places at once. A queue's are issued in order, and unless requests can be
  // held, they start in that order too.
  claim every queue in @queues { queue.is_in_order() and queue.is_all_before(@events) }
  claim every queue in @queues { queue.has_started_once(@events) }
  claim if @callers.holds is none {
    every queue in @queues { queue.has_started_in_order(@events) }
  }

  // No serial is issued twice, so an old ticket can't cancel or finish someone else's request.
  claim every pub method { @events >= old @events }

// Callers that don't know `secret` can't choose whose queues they share, so pass something like
// `Random.bytes(16)`. The same secret and limits always deal the same hands.
pub fn FairQueue.new(limits: Limits, secret: [u8]) -> FairQueue<T> {
  claim result.limits == limits and result.key == hand.key_from(secret)
  claim result.waiting == 0 and result.running == 0 and result.refused == 0
  claim every queue in result.queues {
    queue.account.used == 0 and queue.account.position == result.level
  }

  queues = List.filled_by(limits.queues, _ => Queue<T>.new())
  callers = Callers.new(limits.caller_concurrency, limits.queues)
  FairQueue { limits, key: hand.key_from(secret), queues, turns: Turns.new(limits.queues), callers }
}

// Returns the numbers of the queues that this caller's requests may join.
pub fn FairQueue.hand_of(self, caller: Str) -> List<Size> {
  claim result.size == @limits.hand_size and result.all_distinct(queue => queue)
  claim every queue in result { queue < @limits.queues }

  hand.deal(@key, caller, @limits.queues, @limits.hand_size)
}

// Adds a request to the lightest queue in its caller's hand that has room, or counts a refusal.
pub fn FairQueue.submit(edit self, caller: Str, take request: T, estimate: Work) -> Ticket
    fails Full<T> {
  spec before = old self
  spec dealt = before.hand_of(caller)

  claim fails == every queue in dealt { before.is_full(queue) }
  claim if fails {
    identical(self, FairQueue { ..before, refused: @refused, callers: @callers })
      and identical(@callers.holds, before.callers.holds)
  }

  // A refusal counts once in the total, and for nobody but its caller.
  claim @refused == before.refused + if fails { 1 } else { 0 }
  claim every name: Text {
    @callers.tallies.refusals_of(name)
      == before.callers.tallies.refusals_of(name)
        + if fails and name == caller and before.requests_from(name) > 0 { 1 } else { 0 }
  }

  claim if succeeds { is_lightest(before, dealt, result.queue) }
  claim if succeeds { before.events <= result.serial < @events }
  claim if succeeds {
    identical(
      @line(result.queue),
      before.line(result.queue)
        + [Waiting { serial: result.serial, caller, estimate, request: old request }],
    ) and @has_same_lines(before, except: result.queue)
  }

  // Whatever the estimates, nobody is put behind others while an empty queue is no further ahead.
  claim if succeeds and before.line(result.queue).size > 0 {
    every other in dealt {
      before.line(other).size > 0
        or before.queues[other].account.position > before.queues[result.queue].account.position
    }
  }

  // Only a queue that becomes ready skips, and only as far as the level.
  claim @level == before.level
  claim if succeeds {
    (now, was) = (@queues[result.queue], before.queues[result.queue])
    if now.is_ready and not was.is_ready {
      now.account.is_after_skip(was.account, @level)
        and @has_same_accounts(before, except: result.queue)
    } else {
      @has_same_accounts(before, except: none)
    }
  }

  chosen = @lightest_with_room(@hand_of(caller)) else {
    @refused += 1
    @callers.add_refusal(caller)
    fail Full { request }
  }

  // Without this, an importer's release has a long search to show that the request is the newest.
  proof allows_a_new_request(self, caller, chosen)
  ticket = Ticket { queue: chosen, serial: @events }
  @events += 1
  @waiting += 1

  edit queue = @queues[chosen]
  queue.push(Waiting { serial: ticket.serial, caller, estimate, request })

  // A new request can't change whether any other is held.
  _ = @callers.record(caller, :submit(chosen, ticket.serial))
  if not queue.is_ready {
    queue.update_turn(chosen, edit @turns, @callers.holds, @level)
  }

  ticket
}

// Starts the oldest request that isn't held in the queue whose turn it is, and charges that queue
// its estimate. Returns none if there's no such request, or if `concurrency` requests are running.
pub fn FairQueue.dispatch(edit self) -> Started<T>? {
  spec before = old self

  claim (result is none)
    == (before.running == @limits.concurrency
      or every queue in 0..@queues.size { not before.has_one_not_held(queue) })
  claim if result is some(started) {
    ticket = started.ticket
    at = before.oldest_not_held(ticket.queue)
    oldest = before.line(ticket.queue)[at]
    before.is_next(ticket.queue)
      and ticket.serial == oldest.serial
      and identical(started.request, oldest.request)
      and identical(@line(ticket.queue), before.line(ticket.queue).without(at))
      and @has_same_lines(before, except: ticket.queue)
      and not before.is_running(ticket)
  } else {
    identical(self, before)
  }

  claim if result is some(started) {
    chosen = started.ticket.queue
    (was, oldest) =
      (before.queues[chosen].account, before.line(chosen)[before.oldest_not_held(chosen)])
    run = Running { serial: oldest.serial, caller: oldest.caller, estimate: oldest.estimate }
    @queues[chosen].account.is_after_start(was, run)
      and @has_same_accounts(before, except: chosen)
      and @level == max(before.level, was.settled)
  }

  // Only a queue that's ready has a turn, and none becomes ready.
  claim if result is some(started) { before.queues[started.ticket.queue].is_ready }
  claim every number, queue in @queues { before.queues[number].is_ready or not queue.is_ready }

  proof all_ready_unless_held(self)
  if @running >= @limits.concurrency { return none }
  chosen = try @turns.first()
  if chosen >= @queues.size { unreachable() }
  at = @next_in(chosen)
  edit queue = @queues[chosen]
  if at >= queue.waiting.size { unreachable() }
  Waiting { serial, caller, estimate, request } = queue.remove(at)
  changed = @callers.record(caller, :start(chosen, serial))

  // Estimates are left out of the level. If one were too high, a newcomer would be put behind work
  // that's never done, and would stay there when the estimate was corrected.
  @level = max(@level, queue.account.settled)
  queue.start(Running { serial, caller, estimate }, event: @events)
  @events += 1
  @waiting = Size.of(@waiting - 1) else unreachable()
  @running += 1
  update_turns(edit @queues, edit @turns, @callers.holds, @level, chosen, changed)
  Started { ticket: Ticket { queue: chosen, serial }, request }
}

// Makes room for another request to run, and charges this one's queue `used` in place of the
// estimate. Call it once for each request that was started, even if its work failed.
pub fn FairQueue.finish(edit self, ticket: Ticket, used: Work) fails NotRunning {
  spec before = old self

  claim fails == not before.is_running(ticket)
  claim if fails { identical(self, before) }
  claim not @is_running(ticket) and @has_same_lines(before, except: none)
  claim if succeeds {
    every number in 0..@queues.size {
      @queues[number].account.used
        == before.queues[number].account.used
          + if number == ticket.queue { used.micros() } else { 0 }
    }
  }

  // The work counts for nobody but the request's caller, and only while that has others here.
  claim if succeeds {
    any run in before.runs(ticket.queue) {
      run.serial == ticket.serial and every name: Text {
        added = if name == run.caller { used.micros() } else { 0 }
        @callers.tallies.used_by(name)
          == if @requests_from(name) > 0 { before.callers.tallies.used_by(name) + added } else { 0 }
      }
    }
  }

  // Only this request ends, and only its own queue moves, except that any which it releases skips.
  claim @has_only_skipped(before, except: ticket.queue)
  claim if succeeds {
    (now, was) = (@queues[ticket.queue], before.queues[ticket.queue])
    skip = if now.is_ready and not was.is_ready { before.level } else { 0 }
    any at, run in was.account.running {
      run.serial == ticket.serial and now.account.is_after_finish(was.account, at, used, skip)
    }
  }

  claim if succeeds { @is_level_after(before) }

  // Without this, an importer's release has a long search to show that the caller has records.
  proof counts_each_run(self, ticket.queue)
  edit queue = @queues.get(ticket.queue) else fail NotRunning {}
  at = queue.account.running.find_where(run => run.serial == ticket.serial) else fail NotRunning {}
  changed = @callers.record(queue.account.running[at].caller, :finish(used))
  queue.finish(at, used)
  @running = Size.of(@running - 1) else unreachable()
  @furthest = max(@furthest, queue.account.settled)
  update_turns(edit @queues, edit @turns, @callers.holds, @level, ticket.queue, changed)
  @level_if_idle()
}

// Takes back a request that's still waiting, as when its caller has given up. It costs its queue
// nothing, but may release a held request, so dispatch afterward. Returns none if the request has
// already started or been canceled.
pub fn FairQueue.cancel(edit self, ticket: Ticket) -> T? {
  spec before = old self
  spec line = before.line(ticket.queue)

  claim (result is none) == every entry in line { entry.serial != ticket.serial }
  claim @has_only_skipped(before, except: none) and @has_same_lines(before, except: ticket.queue)
  claim if result is some(request) {
    any at in 0..line.size {
      line[at].serial == ticket.serial
        and identical(request, line[at].request)
        and identical(@line(ticket.queue), line.without(at))
    }
  } else {
    identical(self, before)
  }

  claim if result is not none { @is_level_after(before) }

  edit queue = try @queues.get(ticket.queue)
  Waiting { caller, request, .. } = queue.remove(try queue.find(ticket.serial))
  changed = @callers.record(caller, :cancel(ticket.queue, ticket.serial))
  @waiting = Size.of(@waiting - 1) else unreachable()
  update_turns(edit @queues, edit @turns, @callers.holds, @level, ticket.queue, changed)
  @level_if_idle()
  request
}

pub fn FairQueue.waiting_count(self) -> Size {
  claim result == @queues.sum(queue => queue.waiting.size)
  claim result <= @limits.queues * @limits.queue_length

  @waiting
}

pub fn FairQueue.running_count(self) -> Size {
  claim result == @queues.sum(queue => queue.account.running.size)
  claim result <= @limits.concurrency

  @running
}

// Panics if there's no such queue. A `require` would have to be proved by each strict program that
// has this call in a port, even one that never makes it.
pub fn FairQueue.usage(self, queue: Size) -> Usage {
  claim queue < @limits.queues
  claim result.waiting == @line(queue).size and result.used == @queues[queue].account.used
  claim result.charged == result.used + @runs(queue).sum(run => run.estimate.micros())

  found = @queues.get(queue) else panic("the queue number is out of range")
  charged = plus(found.account.used, found.account.running_work)
  Usage { waiting: found.waiting.size, used: found.account.used, charged }
}

// Reports the floods, which are the callers with at least `flood_size` requests waiting, and the
// other callers whose hands share a queue with one. It looks at every caller and running request.
//
// No record is kept of a caller with nothing waiting or running, even if it was just refused. To
// have such callers covered too, name them in `others`. Their refusals are only in the total.
pub fn FairQueue.report(self, flood_size: Count, others: [Text] = []) -> Report {
  claim result.is_in_order() and result.refused == @refused
  claim result.floods.all_distinct(flood => flood.name)
  claim result.neighbors.all_distinct(neighbor => neighbor.name)
  claim every flood in result.floods {
    flood.waiting == @waiting_from(flood.name) and flood.hand == @hand_of(flood.name)
  }

  claim every flood in result.floods { flood.running == @running_from(flood.name) }
  claim every flood in result.floods { flood.refused == @callers.tallies.refusals_of(flood.name) }
  claim every flood in result.floods { flood.used == @callers.tallies.used_by(flood.name) }
  claim every name: Text {
    result.floods.any(flood => flood.name == name) == (@waiting_from(name) >= flood_size)
  }

  claim every neighbor in result.neighbors {
    name = neighbor.name
    neighbor
      == floods.as_neighbor(name, @hand_of(name), @callers.tallies.refusals_of(name), result.floods)
  }

  claim every neighbor in result.neighbors {
    @is_covered(neighbor.name, others)
      and @waiting_from(neighbor.name) < flood_size
      and neighbor.shared.size > 0
  }

  claim every name: Text {
    if @is_covered(name, others)
        and @waiting_from(name) < flood_size
        and floods.shares_a_queue(@hand_of(name), result.floods) {
      result.neighbors.any(neighbor => neighbor.name == name)
    }
  }

  (flooding, bystanders) = @census(flood_size, others)
  floods.assemble(flooding, bystanders, @refused)
}

// A queue can be full of small requests and still be the lightest, so room is tested first.
fn FairQueue.lightest_with_room(self, dealt: [Size]) -> Size? {
  require every queue in dealt { queue < @queues.size }
  claim if result is some(chosen) { chosen < @queues.size }
  claim is_lightest(self, dealt, result)

  var lightest: Size? = none, least: Micros = 0
  for queue in dealt {
    invariant if lightest is some(best) { least == @exact_load(best) }

    if @queues[queue].waiting.size >= @limits.queue_length { continue }
    load = @load(queue)
    if lightest is none or load < least { (lightest, least) = (queue, load) }
  }

  lightest
}

// How far the level has to rise before a request that joined this queue would start.
fn FairQueue.load(self, queue: Size) -> Micros {
  require queue < @queues.size

  plus(excess(@queues[queue].account.position, @level), @queues[queue].waiting_work)
}

// Returns the place in a ready queue of the request that goes next.
fn FairQueue.next_in(self, queue: Size) -> Size {
  require queue < @queues.size
  proved require @queues[queue].is_ready
  claim result == @oldest_not_held(queue) and result < @line(queue).size and @waiting > 0
  claim if @callers.holds is some(holds) {
    entry = @line(queue)[result]
    holds.allows(entry.caller, :start(queue, entry.serial))
  } else {
    result == 0
  }

  proof ready_unless_held(self, queue)
  proof holds_agree(self)
  holds = @callers.holds else return 0
  at = @queues[queue].first_not_held(holds)
  spec next = @queues[queue].waiting[at]
  prove @queues[queue].has(next.caller, next.serial)
  prove holds.is_waiting(next.caller, queue, next.serial)
  at
}

// Once nothing is waiting or running, no queue is owed a turn, so they all start even again.
fn FairQueue.level_if_idle(edit self) {
  claim identical(self, FairQueue { ..old self, level: @level }) and @level >= old @level
  claim @is_level_after(old self)
  claim every queue in @queues { not queue.is_ready or @level == old @level }

  proof even_when_idle(self)
  if @waiting == 0 and @running == 0 { @level = max(@level, @furthest) }
}
