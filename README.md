# fairqueue
When a service's requests all wait in one queue, a caller that floods it makes everyone wait, and then gets them refused. A queue for each caller would cure that, but its memory has no limit. This Stet package is a fair queue for any number of callers in fixed space.

Each caller is dealt a small *hand* of the shared queues from a hash of its name, and each request joins the lightest queue in that hand. The queues take turns by the work that they consume. A flood can only fill its own hand. A caller that shares a queue with it is a *neighbor*, and is *trapped* if floods share all of its queues. With the default of 6 queues out of 128, the chance that one flood traps a given caller is 1 in 5 billion.

## A first program
Make a project with `stet new shop tool empty`, and in it run `stet add PATH/TO/THIS/FOLDER local/fairqueue`. Put this in src/main.stet:

```stet
import local/fairqueue { FairQueue, Limits }

fn main() {
  limits = Limits { concurrency: 2, queues: 1024, hand_size: 3, queue_length: 2 }
  var jobs = FairQueue<Text>.new(limits, Random.bytes(16))

  // The crawler fills its three queues, so its seventh request is given back.
  for _ in 0..7 {
    _ = jobs.submit("crawler", "a crawl", estimate: 5ms) catch full {
      Console.print("refused {full.request}")
    }
  }

  _ = jobs.submit("ann", "Ann's checkout", estimate: 5ms)
  for flood in jobs.report(flood_size: 5).floods { Console.print("{flood.name} is flooding") }

  // Ann came last, but waits for only one turn of each of the crawler's queues.
  while jobs.dispatch() is some(started) {
    began = Clock.monotonic()
    Console.print("running {started.request}")
    jobs.finish(started.ticket, used: Clock.monotonic() - began)
  }
}
```

Then `stet run src/main.stet` prints this:

```text
refused a crawl
crawler is flooding
running a crawl
running a crawl
running a crawl
running Ann's checkout
running a crawl
running a crawl
running a crawl
```

## The calls
| Call | What it does |
|-|-|
| `FairQueue<T>.new(limits, secret)` | Makes a fair queue. The secret stops callers from choosing their neighbors. |
| `submit(caller, request, estimate)` | Queues a request and returns its ticket. If the whole hand is full, it fails with `Full`, which gives the request back. |
| `dispatch()` | Returns the next request and its ticket, and charges its queue the estimate. It returns none if nothing can start. |
| `finish(ticket, used)` | Replaces the estimate with the work that was used, and lets another request run. It fails with `NotRunning` if the request isn't running. |
| `cancel(ticket)` | Takes back a request that's still waiting, or returns none. |
| `report(flood_size, others)` | Lists the floods and their neighbors. |
| `hand_of(caller)`, `usage(queue)`, `waiting_count()`, `running_count()` | Show a caller's queues, a queue's length and its charges in microseconds, and the totals. |

In `Limits`, `concurrency` is how many requests may run at once. By default there are 128 `queues`, the `hand_size` is 6, and a queue is full when a `queue_length` of 50 are waiting. Each is at least 1, and a hand can't be larger than `queues`.

- Finish every request that starts, even if its work fails, or it keeps its place. Nothing is ever interrupted, so give long work a deadline.
- The package never waits or reads a clock. After a `submit` or a `finish`, call `dispatch` until it returns none.
- Name a caller by something that it can't choose afresh, such as its account, since each new name gets a new hand. Keep names short, since each request has a copy.
- Use a ticket only with the FairQueue that issued it. In another, it may stand for a different request.
- One caller's requests are spread over its hand, so they may start out of order.
- Make estimates about the right size. One that's far too high delays its queue until it finishes, and everyone else then waits while that queue makes up its turns. Ones that are far too low, such as zero, make a flood's backlog look light, so a busy neighbor may join it.
- A negative estimate or duration panics, so measure with a monotonic clock. Limits that aren't valid panic too, and so does giving `usage` a number that isn't from 0 to `queues - 1`.

## In a server
[demo/main.stet](demo/main.stet) is a service under a flood, which you can build with `stet build demo/main.stet -o tmp/demo`. Copy its lines from "The service's side begins" to "The service's side ends", which work on one core or several. They need a type `Job` of your own, `import tasks` and `import local/fairqueue { FairQueue, Limits, Started, Work }`. Call `send` for each request, from any core, and keep `serve` running on at least one, as from `router.background`.

**Make the one fair queue in `main`, around `cores.each`** or whatever else starts your server. Inside it, each core would get a queue and limits of its own, and a request would never run if its core had no `serve`.

```
with Jobs = FairQueue<Job>.new(Limits { concurrency: 4 }, Random.bytes(16)) {
  cores.each(4, core => …)
}
```

You can release your program without granting the package any access or writing any proofs. It can say `must only panic explicitly`, and then has to show only that its own values fit their types, such as that a duration isn't negative. It can't put these calls under `must not panic`, since overflow is checked at run time.

## Limiting each caller
A flood of slow requests can still take every running place. The optional `caller_concurrency`, from 1 to `concurrency`, limits how many requests one caller runs at once over its whole hand. A limit of 1 also makes them start in order.

A waiting request is *held* if its caller is at that limit, or is one short of it and has an older request waiting. It doesn't start, even if places are idle, and its neighbors pass it. It still takes room, so a flood can still get a trapped neighbor refused. A `cancel` may release a held request, so dispatch after that too.

To choose the limit, work out how many places everyone else needs at their busiest, which is their requests per second times the seconds that each takes, with some to spare. Take that from `concurrency`, and divide the rest by the number of floods that you want to withstand. **More floods than that can still fill the places between them,** and so can one that uses several names. Check that the limit is enough for your largest ordinary caller, since it applies even when the service is otherwise idle.

### A limit of 1 can stall a neighbor
**Someone else's slow request can then stop all of a caller's requests, even if the two share only one queue.** That queue gets no turn until the other busy queues have done as much work, and once the caller's oldest request is in it, the rest wait too. One request of 10 seconds has stopped a neighbor for 57. Meanwhile the neighbor's hand fills up and it's refused, so a report may list it as the first flood, and leave out the caller with the slow request.

- To recognize a stall, compare two reports. A stalled caller has nothing `running`, and its `used` is small and stays the same while other floods' goes up.
- Don't block that caller. The stall ends by itself once the other queues catch up or run out of work.
- To end it sooner, `cancel` the caller's oldest waiting request, and dispatch. Its next ones then start, up to any that's in the same queue.
- To avoid it, use a limit of 2 or more, so that only the requests in the shared queue wait. If they must start in order, give long work a deadline or split it up, since a longer request makes a longer stall.

## Reports
A report covers the callers that have a request waiting or running, and any that you name in `others`. Those with at least `flood_size` requests waiting are the floods, and any of the rest that shares a queue with one is a neighbor.

| Field | What it has |
|-|-|
| `floods` | Each flood's `name` and `hand`, how many requests it has `waiting` and `running`, how many were `refused`, and the microseconds that its finished requests have `used`. |
| `neighbors` | Each neighbor's `name`, the queues that it has `shared` with floods, whether it `is_trapped`, and how many of its requests were `refused`. |
| `refused` | The total of refusals since the FairQueue was made, whether or not their callers are listed. |

A caller's refusals and work are counted from when it last had nothing waiting or running, and nothing else resets them. A refusal counts once, for the caller that was refused, and a held or canceled request isn't one. Refusals tell a runaway client from a large batch. Look at `used` too before you block anyone, since a long backlog may only be a stall.

- **Too high a `flood_size` misses floods,** and the callers that they trap, because a later flood finds some of its queues already full. When 20 callers each sent 300 requests, a size of 200 listed 13 of them, and 50 listed all 20.
- **A caller with nothing waiting or running shows 0 refusals, even if it has had some,** since remembering it would let anyone use up memory with new names. That includes a trapped neighbor that never gets a request in. Such refusals are only in the total, so to follow particular callers, count where you catch `Full`.
- `"{report}"` prints the total first, so a log that cuts the line keeps it. A printed report, flood or neighbor quotes each name and escapes what a terminal may act on. **`flood.name` itself is raw,** so don't print one that you don't trust.
- `json.encode(report)` writes each field under its own name, and `json.decode<Report>` reads it back exactly. It also works inside a record of your own. Names have only JSON's escapes, so **it isn't safe for a terminal.** JavaScript rounds `used` above 2^53, which is 285 years.

## Time and memory
These times are for the default limits, and [bench/main.stet](bench/main.stet) measures the calls.

- A request takes about 0.3 µs from `submit` to `finish`, and a refusal about 35 ns. A request's time grows with the square of `hand_size` and the logarithm of `queues`, and by about 0.5 µs with a million callers waiting.
- A `cancel` may move half a queue, and a `finish` takes about 4 ns for each request that's running in the same queue. A report looks at every queue, caller and running request.
- `caller_concurrency` adds about 0.25 µs to a request, even one that's canceled. For a flood, that grows to about 3 µs with hands of 64, but not with its backlog. A `cancel` also searches its caller's older requests in that queue.
- A `dispatch` takes 2 to 10 ns for each held request that it passes, and took about 30 ns with seven floods whose names had 36 bytes. So passing 100,000 can take milliseconds.
- There are at most `queues * queue_length + concurrency` requests. Each of their callers takes three numbers and another copy of its name. Each queue keeps room for the most requests that have waited in it at once, and the tables of callers for the most that have been here at once.
- `caller_concurrency` adds a number for each queue, and a second record and name for each caller. That record's size follows the requests that the caller has now, whatever backlog it once had.
- With four cores and an empty cache, adding the package takes 10 to 15 seconds, and a release about 30, mostly to prove some claims again for your type of request. That's cached. Commit the proofs/found/ that it writes, to save other machines part of the time.

## What's proved
A queue's *position* is its charge plus any turns that it has skipped, as when it had nothing that could start, and the *level* is the position that the turns have reached. NOTES.md has the finer rules.

- **Hands.** A hand has `hand_size` different queues, and never changes. It depends only on the secret, the limits and the name.
- **Refusals.** A request is refused exactly when every queue in its hand is full, and that changes nothing but the counts of refusals. Otherwise it joins the lightest queue in its hand that has room, going by the estimates. Even if those are wrong, it never joins a backlog while its hand has an empty queue whose position is no higher. No flood can get a caller refused that has room in a queue outside the flood's hand.
- **Requests.** An accepted request waits until it's started or canceled, and only one of those happens, once. No ticket is issued twice.
- **Charges.** A queue's charge is always the work reported for its own finished requests, plus the estimates of those that are running.
- **Limits.** `concurrency`, `caller_concurrency` and `queue_length` are never exceeded. `dispatch` returns none exactly when `concurrency` requests are running, or nothing is waiting that isn't held.
- **Held requests.** A held request never starts. A caller's oldest waiting request is held only while that caller has something running, and once released it's never held again.
- **Turns.** Of the queues with a request that isn't held, the one with the lowest position starts its oldest such request. A queue skips turns only as NOTES.md says, and an estimate counts in its position only until that request finishes. The level never goes back, or rises past a queue with a request that isn't held. Once nothing is waiting or running, no queue is ahead of it.
- **No starving.** While a queue has a request that isn't held, no other finishes more than four *rounds* of work beyond what that one finishes. A round is `concurrency` times the longest estimate or duration that has ever been given, and each request counts for at least a microsecond. So one very long request loosens this bound for good. It limits work and not time, so you have to keep dispatching and finishing.
- **Reports.** The floods and the neighbors are exactly the callers described above, each listed once and in the order that NOTES.md gives. Every field is right, and no caller's refusals or work include another's. The counts of refusals have no effect on what's accepted or started, though where there's a tie, that's only tested.
- **Space.** The number of requests is bounded as above, and nothing is kept of a caller with nothing waiting or running. This doesn't bound bytes, since a name can be of any length.
- **Indexes.** No order of calls makes an index go out of range.

The proofs are checked for the request types that this project uses, such as Int, and your release checks the one about indexes for yours. The limits, the signs of durations, the number given to `usage` and the overflow of counters and totals are checked at run time.

## What's only tested
- The hash uses every byte and spreads hands evenly, and names picked to trap a caller under one secret don't under another. That it can't be predicted rests on SipHash.
- Ties are broken as NOTES.md says. Every call and report is compared with a slow model, with and without `caller_concurrency`.
- Without that limit, busy queues stay within one round of each other if up to four floods began together, and within two if some came later. When estimates are right, a caller with a fresh queue waits for at most one turn of each flooded queue. Once wrong estimates are corrected, turns go as they would have with right ones, if the same requests were started.
- Under floods that never stop, every held request starts in the end.
- Printed names are escaped, and a report reads back from its JSON.
- A FairQueue takes as many bytes after 16,000 callers as after 160, and a caller's memory follows the requests that it has now.
- Several tasks or cores can share one FairQueue.
- An importing program can be released. The scripts in test/ release the example above, the demo, and a strict program that makes every call, directly and through each kind of port.
