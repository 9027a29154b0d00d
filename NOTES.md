# Notes
README.md explains the words that are used here, such as *held*, *position* and *level*.

## Rules that must always hold
1. My request is refused only when every queue in my hand is full. Otherwise it joins the lightest one that has room.
2. My hand is the same every time, and never has the same queue twice. It depends on the secret, so nobody who lacks that can tell in advance which names share it.
3. Once my request has finished, its queue has been charged exactly the work that it really used, and no other queue has paid for it.
4. No more requests run at once than `concurrency`, and no caller has more running than `caller_concurrency`, whatever calls are made.
5. No place stays idle while a request that isn't held is waiting, so a flood's held requests never stop mine from starting.
6. My accepted request is never lost and never started twice. Even if it's held, it starts in the end unless it's canceled, as long as running requests finish and dispatching goes on.
7. Queues take turns by the work that they've consumed, so a flood can't starve a queue that it doesn't share, for as long as that queue has a request that isn't held.
8. The space that's used depends on the limits, and not on how many callers there have been. Nothing is kept of a caller with nothing waiting or running, and any other takes memory in proportion to the requests that it has here now.
9. The package never stops my program from being released, whichever calls it makes and however it shares the queue. I don't have to edit it, grant it access or write a proof about it.
10. No order of calls makes an index go out of range. A call can stop my program only for an argument that README.md rules out, or if a counter or a total overflows or memory runs out.
11. The refusals and the work that a report shows for me never include another caller's, and its total is exactly the number of requests that were refused since the fair queue was made.

## Other rules
- Running requests take no room in their queue, and a request needs room to wait even if it could start at once.
- A queue's weight is the estimates of its waiting requests, plus however far its position is ahead of the level. A waiting request weighs at least a microsecond.
- A held request weighs on its queue, counts toward a flood and can be canceled.
- A canceled request costs its queue nothing.
- Of equally light queues, a request joins the first in its hand. Of queues with equal positions, the one that has waited longest goes first, counting from its last turn or from when it was last empty. Time spent held counts as waiting, so it doesn't matter which was released first.
- A queue that's empty, or in which every request is held, can't save up turns. When it next has a request that isn't held, it skips ahead to the level, which leaves out estimates. Skipping never changes its charge.
- A request's work counts from where its queue stood when it started, even if the queue has skipped since. So a queue that was kept waiting by an estimate that proves too high gets those turns back, except for any that it has skipped.
- A queue that's ahead stays ahead even if it empties, until nothing at all is waiting or running.
- A request that reports no work is charged none, but its queue skips a microsecond, so that such requests can't keep the turn forever.
- A report lists floods by most waiting, and neighbors by most queues shared, and then each by name.
- Callers' names are compared byte for byte. A printed report quotes them as JSON does, and also escapes U+007F to U+009F, U+2028 to U+202E and U+2066 to U+2069, in the form `\u009b`.
