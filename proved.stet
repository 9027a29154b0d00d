// Laws about several calls. This file is only here for its proofs, and users can't import it.
import ./fairqueue { FairQueue, Work }

// However much a flood sends, it can't shut out a caller that has room in a queue of its own.
pub fn accepts_after_flood(
  edit jobs: FairQueue<Int>,
  flooder: Str,
  flood: [Work],
  neighbor: Str,
  spare: Size,
) -> Bool {
  proved require jobs.hand_of(neighbor).has(spare) and not jobs.hand_of(flooder).has(spare)
  proved require not jobs.is_full(spare)
  claim result

  for estimate in flood {
    invariant jobs.deals_like(old jobs) and not jobs.is_full(spare)

    _ = jobs.submit(flooder, 0, estimate) catch _ {}
  }

  _ = jobs.submit(neighbor, 0, 1ms) catch _ { return false }
  true
}
