# Reviews

## 2027-01-08, of 24973b5
One bug, in releasing. I found no wrong answer, lost request or panic in the queue itself.

### Bug: a program that shares a queue can't be released under `must only panic explicitly`
Make a project with `stet new user tool empty`, add the package as README.md says, and run `stet release` on this src/main.stet:

```stet
must only panic explicitly
import local/fairqueue { FairQueue, Limits }

shared port Jobs = FairQueue<Text>

fn main() {
  with Jobs = FairQueue<Text>.new(Limits { concurrency: 2 }, "secret") {
    _ = Jobs.submit("ann", "checkout", 5ms)
    if Jobs.dispatch() is some(started) { Jobs.finish(started.ticket, 5ms) }
  }
}
```

- **The right answer.** It releases. README.md says that a release works "whether one task owns the queue or several share it", and that a program can say `must only panic explicitly`. Rule 9 in NOTES.md says that the package never stops a release. The port is declared just as the demo declares it, and every argument is valid.
- **What it did.** The release failed at the `shared port` line, with "Can't prove `queue < @%value.limits.queues`, which this call requires". It says to add a `require` to `Jobs'.usage`, which the program neither wrote nor calls. The demo gets the same error when it's given that first line.
- It releases without the first line, or if the port lists its calls and leaves out `usage`.

### Gaps for the owner to decide
I saw each of these, and any could hurt a user. README.md or NOTES.md names all but the third and fourth.
1. **A trapped neighbor shows no refusals.** With one queue of 3, A submits 3 and B is then refused 1,000 times. A report that's asked about B shows it trapped with 0 refused, and a total of 1,000. It still shows 0 once B gets a request in. The last ticket wanted to know "whether a trapped neighbor has really been turned away". This is the open question in NOTES.md.
2. **With `caller_concurrency`, very long queues can take minutes.** Use one queue, concurrency 8 and a limit of 1. Two callers submit 100,000 requests in turn, and each starts one that stays running. Then 100,000 other callers submit one each. Dispatching and finishing all that can start took 204 s, and 26 ms without the limit. Canceling one caller's 300,000 requests, newest first, took 47 s, and 57 ms without it. Passing a held request took about 30 ns with seven floods and names of 36 bytes, against README.md's 2 to 10, on a machine where the benchmark's 10 ns case took 11.
3. **With `caller_concurrency`, memory can grow with the square of `queue_length`.** Use one queue of 5,000 and a limit of 1. Each of 5,000 callers fills the room that's left, and cancels all but its last request. The peak was 162 MB, and 13 MB without the limit. With 10,000 it was 645 MB.
4. **Under `must only panic explicitly`, two ordinary calls need extra code,** even on a queue that isn't shared. README.md's example is refused at `used: Clock.monotonic() - began`, until that's put in `max(…, 0s)`. `jobs.usage(ticket.queue)` is refused for a ticket that `submit` has just returned, until the program tests the number itself. These guards are in the importer's own code, so I don't count them as bugs.
5. **Wrong estimates hurt neighbors.** A flood with estimates of zero had 40 waiting in each of its queues. A neighbor's second request joined those, though its own queue held just one of 10 ms. And while one request with an estimate of an hour ran, its queue got no turn in 40.
6. **A ticket works in the wrong FairQueue.** With the same secret and caller, one queue's first ticket canceled the other's first request.

### What I tried
- 1.2 million random calls against a model that I wrote from NOTES.md, with and without the limit. They had many ties, durations from zero to the largest, tickets used twice, and names that were empty, long, or held quotes, NUL or an escape. Every answer and printed report agreed.
- Releases for a dozen types of request, including an optional, a float, a stored function and another FairQueue, and of programs that make only one or two calls. Also a server that shares a queue, and Python and JavaScript libraries. Without `must only panic explicitly`, nothing in the package stopped one.
- 30 million new callers, which stayed at 13 MB, and 200,000 hands, which were spread evenly. I also ran the demo, the benchmark and the tests of shared use.

## 2027-01-08, of 6c6cfcf
No new bug. The code hasn't changed since the review above, and its bug still happens. That review checked the code against the rules, so I looked at what the rules do to callers under load, and at other ways to import the package.

### More gaps for the owner to decide
I saw each of these, and none breaks a written rule. The secret is `"secret"`, and any limit that isn't given is the default.

7. **With `caller_concurrency: 1`, one slow request stops a neighbor in all six of its queues, and the report blames the neighbor.** Use concurrency 2, and estimate every request at 10 ms.
   - `n28` submits one request, which takes 10 s. It shares just one queue with `ann`, who submits ten requests of 10 ms at 0.9 s and each second after that. `n1` and `n2` share no queue with her, and each submits a request of 10 ms every 10 ms.
   - Nothing of Ann's started for 57 s, and she was refused 264 times. At 60 s, `report(100)` listed her as the first flood, with 300 waiting and 204 refused, and didn't list `n28`. An owner who went by it would block her.
   - With no limit, or a limit of 2, she was never refused, and only one of her requests waited over 5 s. README.md says that hands "protect a caller's room and its turn", and doesn't warn of this.
8. **The demo can't be copied as it is into a server on several cores,** though README.md calls it "the one to copy for a server", and Stet's starters use four. With its `with Jobs` around `cores.each`, the program doesn't compile. With it inside, and `serve` in `router.background`, 200 requests were accepted and only 46 ran. The compiler warns of that, and both times says to use `locked port`. With that around `cores.each`, all 200 ran. Neither README.md nor the demo mentions `locked`.
9. **With many floods, a report can miss floods and trapped callers.** `f0` to `f19` each submit 300, one after another, so the later ones find some of their queues full. `report(200)` listed 13 of the 20. Asked about 100,000 other callers, it showed 933 as trapped, though 4,838 were refused when they tried. `report(50)` had all 20 and all 4,838. README.md doesn't say how to choose `flood_size`.
10. **A high estimate delays callers that share no queue with it.** With concurrency 8, a flood of 20 ms requests had one of 60 s that was estimated at an hour. A quiet caller outside its hand waited up to 2.85 s, against 11 ms when the estimate was right. README.md names this.
11. **A report can't be sent as JSON, or logged whole.** An importer's `json.encode(report)` doesn't compile, and nor does a JSON record that holds one, because `Report` is Shown. `Log.line("{report}")` is cut at 1,000 bytes, which is about a dozen neighbors, and so loses the total of refusals. A printed name also keeps U+009B, U+2028 and U+202E unescaped, which JSON allows, but a terminal may act on.
12. **Two costs that README.md names reach about a minute at large limits,** even without `caller_concurrency`. Finishing one caller's 100,000 running requests took 3.9 s, and 400,000 took 66 s. With `queue_length` 100,000, canceling a full hand in random order took 38 s.

### What I tried
- Timed simulations of up to 20 minutes, with one flood or ten, slow requests, bursts, and neighbors that share one queue or five. Each ran with no limit on each caller, and with 1, 2 and 4.
- Four million random steps from four cores on a `locked port`, half of them with the limit. The requests accepted matched those started or canceled, and the refusals and charges added up exactly.
- The demo's workers in an HTTP server, with a tenth of the jobs panicking, and a pool canceled with 2,000 running. No place was lost. Through a shared port, a negative duration or a bad queue number stopped only the isolated call that gave it.
- Requests with a cleanup, which ran once each whether the request was refused, canceled, started or left waiting.
- Releases of a package that wraps this one and of a program that imports that, a web page, a program with claims about its queue, and one with four types of request, which took 75 s. Also requests with 40 fields, 30 cases, or claims of their own. All passed, and so did `stet prove deps`. A type that says `must finish` can't be a request.
- 20,000 random steps in a web page's test and natively, with non-ASCII names and durations up to the largest. The answers were the same.
- A million queues, a report of 700,000 callers (under 2 s), and the overlap between the hands of 5 million pairs of consecutive names, which matched chance even with an empty secret.
