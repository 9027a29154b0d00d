// Keeps what's known of each caller that has a request waiting or running, and nothing of others.
//
// That's in two records, and this module keeps them in step. Every caller has a tally, which is
// three numbers. Only the limit on each caller needs to know where its requests wait, and that's in
// `holds`. They're apart for the sake of programs with no limit. With one record for both, their
// calls took 2 to 3% more instructions, and a million callers took 40% more memory.
import ./holds { Event, Holds }
import ./tallies { Tallies }
import ./units { Count }

pub type Callers {
  pub readonly tallies: Tallies,
  pub readonly holds: Holds?,  // This is none if there's no limit on each caller.
}
  // A new field that could grow with the callers is refused here.
  claim every pub method {
    identical(self, Callers { ..old self, tallies: @tallies, holds: @holds })
  }

pub fn Callers.new(limit: Count?, queues: Size) -> Callers {
  Callers { tallies: Tallies.new(), holds: limit.map(most => Holds.new(most, queues)) }
}

pub fn Callers.add_refusal(edit self, caller: Str) { @tallies.add_refusal(caller) }

// Records what happened to one of a caller's requests. Returns the queues in which that may have
// changed whether every request is held. It's inline so that each call keeps only its own case.
pub inline fn Callers.record(edit self, caller: Str, event: Event) -> List<Size> {
  proved require if event is :cancel(_, _) | :finish(_) { @tallies.requests_of(caller) > 0 }
  proved require if @holds is some(holds) { holds.allows(caller, event) }

  match event {
    :submit(_, _) => @tallies.add_request(caller)
    :start(_, _) => {}
    :cancel(_, _) => @tallies.end_request(caller, used: 0s)
    :finish(used) => @tallies.end_request(caller, used)
  }

  if edit @holds is some(holds) { holds.update(caller, event) } else { [] }
}
