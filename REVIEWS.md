# Reviews

## 2027-01-08, of 24973b5
One bug, in releasing. I found no wrong answer, lost request or panic in the queue itself.

### Bug: a program that shares a queue can't be released under `must only panic explicitly`
Make a project with `stet new user tool empty`, add the package as README.md says, and run `stet release` on this src/main.stet:

```stet
must only panic explicitly
import local/fairqueue { FairQueue, Limits }

shared port Jobs = FairQueue<Text>

fn main() {
  with Jobs = FairQueue<Text>.new(Limits { concurrency: 2 }, "secret") {
    _ = Jobs.submit("ann", "checkout", 5ms)
    if Jobs.dispatch() is some(started) { Jobs.finish(started.ticket, 5ms) }
  }
}
```

- **The right answer.** It releases. README.md says that a release works "whether one task owns the queue or several share it", and that a program can say `must only panic explicitly`. Rule 9 in NOTES.md says that the package never stops a release. The port is declared just as the demo declares it, and every argument is valid.
- **What it did.** The release failed at the `shared port` line, with "Can't prove `queue < @%value.limits.queues`, which this call requires". It says to add a `require` to `Jobs'.usage`, which the program neither wrote nor calls. The demo gets the same error when it's given that first line.
- It releases without the first line, or if the port lists its calls and leaves out `usage`.

### Gaps for the owner to decide
I saw each of these, and any could hurt a user. README.md or NOTES.md names all but the third and fourth.
1. **A trapped neighbor shows no refusals.** With one queue of 3, A submits 3 and B is then refused 1,000 times. A report that's asked about B shows it trapped with 0 refused, and a total of 1,000. It still shows 0 once B gets a request in. The last ticket wanted to know "whether a trapped neighbor has really been turned away". This is the open question in NOTES.md.
2. **With `caller_concurrency`, very long queues can take minutes.** Use one queue, concurrency 8 and a limit of 1. Two callers submit 100,000 requests in turn, and each starts one that stays running. Then 100,000 other callers submit one each. Dispatching and finishing all that can start took 204 s, and 26 ms without the limit. Canceling one caller's 300,000 requests, newest first, took 47 s, and 57 ms without it. Passing a held request took about 30 ns with seven floods and names of 36 bytes, against README.md's 2 to 10, on a machine where the benchmark's 10 ns case took 11.
3. **With `caller_concurrency`, memory can grow with the square of `queue_length`.** Use one queue of 5,000 and a limit of 1. Each of 5,000 callers fills the room that's left, and cancels all but its last request. The peak was 162 MB, and 13 MB without the limit. With 10,000 it was 645 MB.
4. **Under `must only panic explicitly`, two ordinary calls need extra code,** even on a queue that isn't shared. README.md's example is refused at `used: Clock.monotonic() - began`, until that's put in `max(…, 0s)`. `jobs.usage(ticket.queue)` is refused for a ticket that `submit` has just returned, until the program tests the number itself. These guards are in the importer's own code, so I don't count them as bugs.
5. **Wrong estimates hurt neighbors.** A flood with estimates of zero had 40 waiting in each of its queues. A neighbor's second request joined those, though its own queue held just one of 10 ms. And while one request with an estimate of an hour ran, its queue got no turn in 40.
6. **A ticket works in the wrong FairQueue.** With the same secret and caller, one queue's first ticket canceled the other's first request.

### What I tried
- 1.2 million random calls against a model that I wrote from NOTES.md, with and without the limit. They had many ties, durations from zero to the largest, tickets used twice, and names that were empty, long, or held quotes, NUL or an escape. Every answer and printed report agreed.
- Releases for a dozen types of request, including an optional, a float, a stored function and another FairQueue, and of programs that make only one or two calls. Also a server that shares a queue, and Python and JavaScript libraries. Without `must only panic explicitly`, nothing in the package stopped one.
- 30 million new callers, which stayed at 13 MB, and 200,000 hands, which were spread evenly. I also ran the demo, the benchmark and the tests of shared use.
