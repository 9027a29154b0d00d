# fairqueue
A fair queue for unlimited callers in fixed space. Each caller is dealt a small hand of shared queues from a hash of its name, and each request joins the lightest queue in that hand. The queues take turns by the work that they consume. A flood can only fill its own hand, and with the default of 6 queues out of 128, the chance that this is all of another caller's hand is 1 in 5 billion.

Add it to a project with `stet add PATH/TO/THIS/FOLDER local/fairqueue`. A program that imports it can be [released](#releasing-your-program) as it is.

```stet
import local/fairqueue { FairQueue, Limits }

fn main() {
  limits = Limits { concurrency: 2, queues: 64, hand_size: 2, queue_length: 3 }
  var jobs = FairQueue<Text>.new(limits, Random.bytes(16))

  // The crawler fills its two queues, so its seventh request is given back.
  for page in 1..=7 {
    _ = jobs.submit("crawler", "page {page}", estimate: 5ms) catch full {
      Console.print("refused {full.request}")
    }
  }

  _ = jobs.submit("ann", "checkout", estimate: 5ms)
  for flood in jobs.report(flood_size: 5).floods { Console.print("{flood.name} is flooding") }

  // Ann came last, but doesn't wait for the crawler's backlog.
  while jobs.dispatch() is some(started) {
    began = Clock.monotonic()
    Console.print("running {started.request}")
    jobs.finish(started.ticket, used: Clock.monotonic() - began)
  }
}
```

[demo/main.stet](demo/main.stet) is a service whose tasks share one FairQueue through a port. It puts the same flood through a single queue and then through hands, and then shows `caller_concurrency` against a slow flood. Build it with `stet build demo/main.stet -o tmp/demo`.

## In a server
Copy the lines of [demo/main.stet](demo/main.stet) from "The service's side begins" to "The service's side ends". They work unchanged on one core or several. They need a type `Job` of your own, `import tasks` and `import local/fairqueue { FairQueue, Limits, Started, Work }`. Call `send` for each request, from any core, and keep `serve` running on at least one, as from `router.background`.

**Make the one fair queue in `main`, around `cores.each`** or whatever else starts your server:

```
with Jobs = FairQueue<Job>.new(Limits { concurrency: 4 }, Random.bytes(16)) {
  cores.each(4, core => …)
}
```

Inside `cores.each`, that line would give each core a queue and limits of its own, and a request would never run if its core had no `serve`.

## Calls
| Call | What it does |
|-|-|
| `FairQueue<T>.new(limits, secret)` | `Limits` has `concurrency`, `queues` (128), `hand_size` (6), `queue_length` (50) and the optional `caller_concurrency`. Each is at least 1, a hand can't be larger than `queues`, and `caller_concurrency` can't be more than `concurrency`. The secret stops callers from choosing their neighbors. |
| `submit(caller, request, estimate)` | Queues a request and returns its ticket. If the whole hand is full, it fails with `Full`, which holds the request. |
| `dispatch()` | Returns the next request and its ticket, and charges its queue the estimate. It returns none if nothing is waiting, every waiting request is held, or `concurrency` requests are running. |
| `finish(ticket, used)` | Replaces the estimate with the work that was used, and lets another request run. It fails with `NotRunning` for a ticket that hasn't started or has already finished. |
| `cancel(ticket)` | Takes back a request that's still waiting, or returns none. |
| `report(flood_size, others)` | Lists the floods, which are the callers with at least `flood_size` requests waiting, and their neighbors. For each flood, it says how many are waiting and running, and the [work that it has used](#the-work-that-a-flood-has-used). For each neighbor, it says which queues are shared and whether that's all of its hand. It also [counts refusals](#counting-refusals). It covers callers with a request waiting or running, and any that you name in `others`. You can [print it or encode it](#passing-a-report-on). |
| `hand_of(caller)`, `usage(queue)`, `waiting_count()`, `running_count()` | Show a caller's queues, a queue's length and charges in microseconds, and the totals. |

- Finish every request that starts, even if its work fails. Until then it counts toward `concurrency`. Nothing is ever interrupted, so give long work a deadline.
- The package never waits or reads a clock. After a `submit` or a `finish`, call `dispatch` until it returns none. With `caller_concurrency`, do so after a `cancel` too, since that may release a held request.
- Name a caller by something that it can't choose afresh, such as its account. Each new name gets a new hand. Keep names short, since each request holds a copy.
- Use a ticket only with the FairQueue that issued it. In another, it may stand for a different request.
- One caller's requests are spread over its hand, so they may start out of order, unless `caller_concurrency` is 1.
- An estimate is corrected when its request finishes, but should be of about the right size. One that's far too high holds its queue back until then, and everyone else waits while the queue makes up those turns. Ones that are far too low, such as zero, make a flood's backlog look light, so a busy neighbor may join it.
- A negative estimate or duration panics, so measure with a monotonic clock. So does giving `usage` a number that isn't from 0 to `queues - 1`.

It holds at most `queues * queue_length + concurrency` requests, each with its caller's name. For each of those callers it keeps three numbers and another copy of the name, and it keeps nothing about any other caller. Each queue keeps room for the most requests that have waited in it at once, and the tables of callers for the most that have been here at once. With the default limits, a request takes about 0.3 µs from `submit` to `finish` ([bench/main.stet](bench/main.stet)). That grows with the square of `hand_size` and the logarithm of `queues`, and a `cancel` may move half a queue. A `finish` takes about 4 ns more for each request that's running in the same queue.

## Counting refusals
A large batch and a runaway client can have just as many requests waiting. Their refusals tell them apart.

| In a report | What it counts |
|-|-|
| `flood.refused`, `neighbor.refused` | That caller's requests that were refused since it last had nothing waiting or running. |
| `report.refused` | Every request that was refused since the FairQueue was made, whether or not its caller is listed. |

A refusal counts once, for the caller that was refused and not for whoever filled its queues. A request that's held or canceled isn't a refusal. Making a report doesn't reset a count, and nor does having a request accepted.

**A caller with nothing waiting or running shows 0, even if it has been refused.** Remembering such callers would let anyone use up memory with new names, so their refusals are only in the total. That includes a trapped neighbor that never gets a request in. So a count is never too high, but 0 doesn't show that a caller was never turned away. To follow particular callers through idle spells, count where you catch `Full`.

With the default hand, a refusal takes about 35 ns, however long the queues are. Keeping track of who has a request here takes up to 40 ns of an accepted request's time, or about 0.5 µs with a million callers waiting at once.

## The work that a flood has used
`flood.used` is the microseconds that were reported for that caller's own finished requests, since it last had nothing waiting or running. Estimates don't count, so a request adds nothing until it finishes. Look at it before you block anyone, since a long backlog may only mean that a caller is [stalled](#a-limit-of-1-can-stall-a-neighbor).

## Passing a report on
- **As text,** write `"{report}"`. It begins with the total of refusals, so a log that cuts the line keeps that. Names are quoted, and their control characters, line separators and overrides of direction are escaped, as in `"x\u009b"`. A flood or a neighbor prints in the same way, but `flood.name` is just what the caller gave, so don't print that by itself if you don't trust it.
- **As JSON,** write `json.encode(report)`, or put the report in a JSON record of your own. Each field is a member of the same name, and `json.decode<Report>` gives it back exactly. `used` is a plain number, which JavaScript rounds above 2^53, or 285 years. Names have only JSON's own escapes, so use the text for a terminal.

## Keeping places free of a flood
Hands protect a caller's room and its turn, but a flood of slow requests can still take every running place. `Limits { concurrency: 8, caller_concurrency: 4 }` lets no caller run more than 4 at once, counted over its whole hand.

A waiting request is *held* if its caller is at that limit, or is one short of it and has an older request waiting. It doesn't start, even if places are idle, and its neighbors pass it. It still takes room, so a flood can still fill its hand and get a trapped neighbor refused.

- **Choosing it.** Work out how many places everyone else needs at their busiest, which is their requests per second times the seconds that each takes, with some to spare. Take that from `concurrency`, and divide the rest by the number of floods that you want to withstand at once. Check that it's enough for your largest ordinary caller, which can finish no more than the limit in the time that one request takes, even when the service is otherwise idle.
- **Several floods can still fill the places between them.** With 8 places and a limit of 4, two are enough. So is one flood that can use two names.
- **Time.** With the default limits, it adds about 0.25 µs to a request from `submit` to `finish`, divided among the three calls, and about as much to one that's canceled. For a flood that grows with `hand_size`, to about 3 µs at 64, but not with its backlog. A `dispatch` also takes 2 to 10 ns for each held request that it passes, so passing 100,000 takes up to a millisecond, and a `cancel` searches its caller's older requests in that queue. Without the limit, there's none of this cost.
- **Space.** It adds a number for each queue, and a record for each caller with something waiting or running, which has another copy of its name. That takes memory in proportion to the requests that the caller has now, whatever backlog it once had.

### A limit of 1 can stall a neighbor
**With `caller_concurrency: 1`, someone else's slow request can stop all of a caller's requests, even if the two share only one queue.** That queue gets no turn until the other busy queues have each done as much work. A caller's requests start in order, so once its oldest is in that queue, the rest wait too. On a busy service, one request of 10 seconds has stopped a neighbor for 57. Meanwhile the neighbor's hand fills up and it's refused, so a report may list it as the first flood.

- **To recognize it,** compare two reports. A stalled caller has nothing `running`, and its `used` is small and stays the same, while other floods' goes up. The caller with the slow request may not be listed at all.
- **Don't block it** on that evidence. The stall ends by itself, once the other queues catch up or run out of work.
- **To end it sooner,** `cancel` the caller's oldest waiting request, and dispatch. Its next ones then start, up to any that's in the same queue.
- **To avoid it,** use a limit of 2 or more if requests needn't start in order. Then only the requests in the shared queue wait. If they must, give long work a deadline or split it up, since the stall grows with the slow request's duration.

## Releasing your program
`stet release` works whichever calls you make, with or without `caller_concurrency`, and whether one task owns the queue or several share it. You don't need to grant the package any access, or write any proofs. These times are for four cores and an empty cache:
- **Adding the package** takes about 10 seconds, and doesn't wait for its claims to be proved.
- **A release** takes 30 to 45 seconds longer, mostly to prove some of the package's claims again for your type of request. That's cached, so it isn't repeated after an ordinary edit of your code. Commit the proofs/found/ that it writes, which saves other machines about 10 of those seconds.

Your program can say `must only panic explicitly`, however it shares the queue. It then has to show only that the values which it makes fit their types, such as that a duration isn't negative. It can't put the package's calls under the stricter `must not panic`, since the overflow of counters and totals is checked at run time.

## What's proved
A queue's *position* is its charge plus any turns that it has skipped, and the *level* is the position that the turns have reached. NOTES.md has the full rules.

- **Hands.** A hand has `hand_size` different queues, and a caller's hand never changes. It's dealt from the secret that you gave, the limits and the name, and from nothing else. That the hash makes use of every byte, and spreads hands evenly, is only tested. That it can't be predicted rests on SipHash.
- **Refusals.** A request is refused exactly when every queue in its hand is full, and a refusal changes nothing but the counts of refusals. Otherwise it joins the lightest queue in its hand that has room, going by the estimates. Even if those are wrong, it never joins a backlog while its hand has an empty queue whose position is no higher. However much a flood sends, it can't get a caller refused that has room in a queue outside the flood's hand.
- **Counts of refusals.** The total starts at 0, and each refusal adds one to it. A refusal also adds one to its caller's count if that caller has something waiting or running, and never to another's. Nothing else changes them, except that a count returns to 0 when its caller's last request ends. The counts have no effect on what's accepted or what starts, though where there's a tie, that's only tested.
- **A caller's work.** Finishing a request adds exactly the reported work to its own caller's, once, and nothing to another's. Nothing else changes that, except that it returns to 0 when the caller's last request ends.
- **Charges.** A queue's charge is always the work reported for its finished requests, plus the estimates of those that are running. Finishing a request adds exactly the reported work to its own queue, once, and nothing to any other.
- **Limits.** No more than `concurrency` requests run, no caller runs more than `caller_concurrency`, and no more than `queue_length` wait in a queue. `dispatch` returns none exactly when `concurrency` are running or nothing is waiting that isn't held.
- **Held requests.** A held request never starts. A caller's oldest waiting request is held only while that caller has something running, and once that request is released, it's never held again ([proofs/caller_limit.stet](proofs/caller_limit.stet), [holds.stet](holds.stet)).
- **Requests.** An accepted request stays in its queue until it's started or canceled, and only one of those happens, once. A FairQueue never issues the same ticket twice.
- **Turns.** Of the queues with a request that isn't held, the one with the lowest position starts its oldest such request. A queue skips turns only as NOTES.md says, and an estimate counts in its position only until that request finishes. The level never goes back, and never rises past a queue with a request that isn't held. Once nothing is waiting or running, no queue is ahead of the level.
- **No starving.** For as long as a queue has a request that isn't held, no other queue finishes more than four rounds of work beyond what that one finishes, whatever calls are made ([proofs/no_starving.stet](proofs/no_starving.stet)). A round is `concurrency` times the longest estimate or duration that has ever been given, and each request counts for at least a microsecond. So one very long request loosens this bound for good. It limits work and not time, so it's for you to keep dispatching and finishing.
- **Space.** No more than `queues * queue_length + concurrency` requests are kept, and nothing is kept of a caller with nothing waiting or running. This limits requests and callers, and not bytes. A name can be of any length, and how much memory they take is only tested.
- **Reports.** The floods are exactly the callers with at least `flood_size` requests waiting. The neighbors are exactly the other callers that share a queue with a flood, among those that have a request waiting or running or are named in `others`. Each is listed once, in the order that NOTES.md gives. Its queues, its counts and whether it's trapped are right, with refusals and a flood's work counted as above.
- **Indexes.** No order of calls makes an index go out of range.

The proofs are checked for the request types that this project uses, such as Int, and your release checks the one about indexes for yours. These are only tested:
- That without `caller_concurrency`, queues which stay busy keep within one round of each other if their floods began together, and within two if some came later. That's with up to four floods and overlapping hands. When estimates are right, a caller with a fresh queue waits for at most one turn of each flooded queue.
- That without it, once wrong estimates have been corrected, turns go exactly as they would have with right ones, if the same requests were started.
- That under floods that never stop, every held request starts in the end. The steps of that are proved under Held requests, Turns and No starving, but not the whole.
- How ties are broken, between equally light queues and between equal positions. Every call and every report is compared with a slow model, with and without `caller_concurrency`.
- That a printed name is escaped, which is tried for every character, and that a report reads back from its JSON.
- That an importing program can be released, and can print and encode a report. The scripts in test/ release the example above, the demo, and a program that says `must only panic explicitly` and makes every call, on its own queue and through each kind of port ([test/import.sh](test/import.sh)).
- That a FairQueue holds the same number of bytes after 16,000 callers as after 160, and that a caller's memory is in proportion to the requests that it has now.
- That names picked to trap a caller under one secret don't trap it under another.
- Use by several tasks at once, and by several cores through the demo's service ([test/cores.sh](test/cores.sh)).

The limits, the signs of durations, the queue number given to `usage` and the overflow of counters and 128-bit totals are checked at run time.
