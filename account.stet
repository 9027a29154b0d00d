// Keeps one queue's running requests, its charges and its position among the other queues.
//
// A position is the result of the queue's history, in order: each request that starts adds its
// work, and each skip raises it to some level. A request's work isn't known until it finishes, and
// by then the queue may have skipped again. So each running request keeps the place that its work
// counts from, and no estimate goes into anything that outlasts its request.
import ./peak { Peak }
import ./units { Micros, Work, plus }

pub data Running { serial: Int, caller: Text, estimate: Work }

// `running` and `bases` are separate lists because a finish moves every base, while the requests
// stay as they are. So the claims can say that `running` only gains or loses one item, and nothing
// that's proved of the other requests has to be proved again.
pub type Account {
  pub readonly running: List<Running> = [],  // In the order that they started.
  pub readonly bases: List<Micros> = [],     // For each of those, the settled position before it.
  pub readonly running_work: Micros = 0,
  pub readonly used: Micros = 0,
  pub readonly settled: Micros = 0,   // The position if the running requests turn out to be free.
  pub readonly position: Micros = 0,  // The position if their estimates turn out to be right.
  peak: Peak = Peak.new(),
} where bases.size == running.size
  claim @running_work == @running.sum(run => run.estimate.micros())
  claim @settled >= 0 and every base in @bases { 0 <= base <= @settled }
  claim every i in 0..@bases.size {
    every j in 0..i { @bases[j] <= @bases[i] }
  }
  claim @position == max(@settled, estimated_end(@running, @bases))

  // A new field that could grow with the callers is refused here.
  claim every pub method {
    identical(self, Account {
      ..old self,
      running: @running,
      bases: @bases,
      running_work: @running_work,
      used: @used,
      settled: @settled,
      position: @position,
      peak: @peak,
    })
  }

pub fn Account.new() -> Account { Account {} }

// Gives up the turns before `level`, which the queue had no use for.
pub fn Account.skip_to(edit self, level: Micros) {
  claim @is_after_skip(old self, level)

  @settled = max(@settled, level)
  @position = max(@position, level)
}

pub fn Account.start(edit self, take run: Running) {
  claim @is_after_start(old self, old run)

  @running_work += run.estimate.micros()
  @position += run.estimate.micros()
  @bases.push(@settled)
  @running.push(run)
  @peak.raise_to(@running.size)
}

// Puts the work that a running request used in its place in the history.
pub fn Account.finish(edit self, at: Size, used: Work) {
  require at < @running.size
  claim @is_after_finish(old self, at, used, skip: 0)

  // Requests that are too quick to measure would otherwise keep the turn forever.
  work = max(used.micros(), 1)
  end = plus(@bases.remove(at), work)
  @running_work -= @running.remove(at).estimate.micros()
  @used += used.micros()
  @settled = max(@settled, end)

  // This work comes on top of an earlier request's. A later one may have skipped past it already.
  var reached: Micros = 0
  for i, run in @running {
    invariant reached == estimated_end(@running[..i], @bases[..i])

    @bases[i] = if i < at { plus(@bases[i], work) } else { max(@bases[i], end) }
    reached = plus(max(reached, @bases[i]), run.estimate.micros())
  }

  @position = max(@settled, reached)
  @give_back_room()
}

// A Peak always allows room for a few requests. There may be a million queues, so one with nothing
// running gives that back too.
fn Account.give_back_room(edit self) {
  if @running.is_empty() or @peak.is_far_above(@running.size) {
    @running.shrink_to_fit()
    @bases.shrink_to_fit()
    @peak = Peak.new(@running.size)
  }
}

// The claims are written in terms of these definitions, which are never compiled.

pub spec fn Account.is_after_skip(self, before: Account, level: Int) -> Bool {
  identical(self, Account { ..before, settled: @settled, position: @position })
    and @settled == max(before.settled, level)
    and @position == max(before.position, level)
}

pub spec fn Account.is_after_start(self, before: Account, run: Running) -> Bool {
  @running == before.running + [run]
    and @bases == before.bases + [before.settled]
    and @used == before.used
    and @settled == before.settled
    and @position == before.position + run.estimate.micros()
}

// No estimate appears here. `skip` is a level that the queue then skipped to, or else 0.
pub spec fn Account.is_after_finish(self, before: Account, at: Int, used: Work, skip: Int) -> Bool {
  if not 0 <= at < before.running.size { return false }
  work = max(used.micros(), 1)
  end = before.bases[at] + work
  @running == before.running.without(at)
    and @used == before.used + used.micros()
    and @settled == max(max(before.settled, end), skip)
    and every i in 0..@bases.size {
      @bases[i] == if i < at { before.bases[i] + work } else { max(before.bases[i + 1], end) }
    }
}

pub spec fn estimated_end(running: [Running], bases: [Micros]) -> Int {
  last = running.size - 1
  if last < 0 or bases.size != running.size { return 0 }
  max(estimated_end(running[..last], bases[..last]), bases[last]) + running[last].estimate.micros()
}
