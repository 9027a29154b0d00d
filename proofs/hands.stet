// Proves the laws about hands that take several calls to state.
part of fairqueue

// A hand is dealt from the secret that was given, the limits and the name, and from nothing else.
internal proof fn deals_from_its_secret(limits: Limits, secret: [u8], caller: Str) {
  claim FairQueue<Int>.new(limits, secret).hand_of(caller)
    == hand.deal(hand.key_from(secret), caller, limits.queues, limits.hand_size)
}

// Every method keeps `deals_like`, so nothing that happens later changes a hand.
internal proof fn deals_the_same_hands(jobs: FairQueue<Int>, later: FairQueue<Int>, caller: Str) {
  require later.deals_like(jobs)
  claim later.hand_of(caller) == jobs.hand_of(caller)
}

// However much a flood sends, it can't shut out a caller that has room in a queue of its own.
internal fn accepts_after_flood(
  edit jobs: FairQueue<Int>,
  flooder: Str,
  flood: [Work],
  neighbor: Str,
  spare: Size,
) -> Bool {
  proved require jobs.hand_of(neighbor).has(spare) and not jobs.hand_of(flooder).has(spare)
  proved require not jobs.is_full(spare)
  claim result

  for estimate in flood {
    invariant jobs.deals_like(old jobs) and not jobs.is_full(spare)

    _ = jobs.submit(flooder, 0, estimate) catch _ {}
  }

  _ = jobs.submit(neighbor, 0, 1ms) catch _ { return false }
  true
}
