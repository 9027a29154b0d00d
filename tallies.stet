// Counts each caller's refusals, for as long as it has a request that's waiting or running.
//
// Those requests are counted too, so that a refusal never has to search the queues for its caller.
import ./fairqueue { unreachable }

type Tally { requests: Size = 0, refused: Size = 0 }

pub type Tallies { by_caller: Map<Text, Tally> }

pub fn Tallies.new() -> Tallies { Tallies { by_caller: Map() } }

pub fn Tallies.refusals_of(self, caller: Str) -> Size { @by_caller.get(caller)?.refused else 0 }

// A refusal never adds a record, or anyone could use up memory by being refused under new names.
pub fn Tallies.add_refusal(edit self, caller: Str) {
  if edit @by_caller.get(caller) is some(tally) { tally.refused += 1 }
}

pub fn Tallies.add_request(edit self, caller: Str) {
  @by_caller.get_or_insert(caller, Tally {}).requests += 1
}

// Forgets the caller if that was its last request.
pub fn Tallies.end_request(edit self, caller: Str) {
  edit tally = @by_caller.get(caller) else unreachable()
  if tally.requests > 1 { tally.requests -= 1 } else { @by_caller.swap_remove(caller) }
}
