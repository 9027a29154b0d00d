// Counts each caller's refusals and work, while it has a request that's waiting or running.
//
// Those requests are counted too, so that a refusal never has to search the queues for its caller.
import ./floods { Used }
import ./units { Work }
import ./unreachable { unreachable }

pub data Tally { requests: Size = 0, refused: Size = 0, used: Used = 0 }

pub type Tallies { pub readonly by_caller: Map<Text, Tally> }
  claim every _, tally in @by_caller { tally.requests > 0 }

  // A new field that could grow with the callers is refused here.
  claim every pub method {
    identical(self, Tallies { ..old self, by_caller: @by_caller })
  }

pub fn Tallies.new() -> Tallies { Tallies { by_caller: Map() } }

// A refusal never adds a record, or anyone could use up memory by being refused under new names.
pub fn Tallies.add_refusal(edit self, caller: Str) {
  spec before = old self

  claim every name: Text { @requests_of(name) == before.requests_of(name) }
  claim every name: Text {
    @refusals_of(name) == before.refusals_of(name) + Int(name == caller and @requests_of(name) > 0)
  }

  claim every name: Text { @used_by(name) == before.used_by(name) }

  if edit @by_caller.get(caller) is some(tally) { tally.refused += 1 }
}

pub fn Tallies.add_request(edit self, caller: Str) {
  spec before = old self

  claim every name: Text {
    @requests_of(name) == before.requests_of(name) + Int(name == caller)
  }

  claim every name: Text { @refusals_of(name) == before.refusals_of(name) }
  claim every name: Text { @used_by(name) == before.used_by(name) }

  @by_caller.get_or_insert(caller, Tally {}).requests += 1
}

// Adds the work that a request used, or forgets the caller if that was its last.
pub fn Tallies.end_request(edit self, caller: Str, used: Work) {
  proved require @requests_of(caller) > 0
  spec before = old self

  claim every name: Text {
    @requests_of(name) == before.requests_of(name) - Int(name == caller)
  }

  claim every name: Text {
    @refusals_of(name) == if @requests_of(name) > 0 { before.refusals_of(name) } else { 0 }
  }

  claim every name: Text {
    added = if name == caller { used.micros() } else { 0 }
    @used_by(name) == if @requests_of(name) > 0 { before.used_by(name) + added } else { 0 }
  }

  edit tally = @by_caller.get(caller) else unreachable()
  if tally.requests > 1 {
    tally.requests -= 1
    tally.used += used.micros()
  } else {
    @by_caller.swap_remove(caller)
  }
}

// The claims are written in terms of these definitions, which are never compiled.

pub spec fn Tallies.knows(self, caller: Str) -> Bool { @by_caller.has(caller) }

pub spec fn Tallies.requests_of(self, caller: Str) -> Int {
  @by_caller.get(caller)?.requests else 0
}

pub spec fn Tallies.refusals_of(self, caller: Str) -> Size {
  @by_caller.get(caller)?.refused else 0
}

pub spec fn Tallies.used_by(self, caller: Str) -> Used { @by_caller.get(caller)?.used else 0 }
