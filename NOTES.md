# Notes

## Open questions
- **What is a flood?** The spec doesn't say. Here it's a caller with at least some number of requests waiting, and whoever asks for the report gives that number.
- **Whom can a report name?** Fixed space rules out remembering every caller. So it covers those with a request waiting or running, and any others that are named to it.
- **What is "lightest"?** Here it's work, and not a count of requests: the estimates of a queue's waiting requests, plus however far its charges have put it ahead of the others. So estimates that are far too low hide a backlog. With estimates of a hundredth of the real work, a flood's neighbor whose other queues were a little ahead waited up to about 270 turns, where right ones gave 8. The alternative is to weigh a backlog by what its queue's recent requests really used.
- **Should a queue get back the turns that its own high estimate cost it?** Here it does, so that shares go by real work, and everyone else waits while it makes them up. A flood whose request was estimated at an hour, and ran while another queue had 7,000 turns, then kept a newcomer waiting for 5,999. The alternative is to forfeit those turns, so that a high estimate costs its queue for good.
- **Should a FairQueue refuse another's ticket?** Here it can't tell, so `cancel` or `finish` on the wrong one may end someone else's request. The alternative is to give each an id, which `new` would have to be given or take from a port.
- **Should a name's length be limited?** Here it isn't, and each request holds a copy. With the default limits, names of 64 KB can take 430 MB. The alternative is a limit, which would be a second reason to refuse a request.

## Rules that must always hold
1. My request is refused only when every queue in my hand is full. Otherwise it joins the lightest one that has room.
2. My hand is the same every time, and never has the same queue twice. It depends on the secret, so nobody who lacks that can tell in advance which names share it.
3. Once my request has finished, its queue has been charged exactly the work that it really used, and no other queue has paid for it.
4. No more requests run at once than the limit, and none waits while there's a place for it to run.
5. My accepted request is never lost and never started twice.
6. Queues take turns by the work that they've consumed, so a flood can't starve a queue that it doesn't share.
7. The space that's used depends on the limits, and not on how many callers there have been.

## Other rules
- A queue is full when `queue_length` requests are waiting in it. Running ones don't count, and a request needs room to wait even if it could start at once.
- Of equally light queues, a request joins the first in its hand. Of queues with equal positions, the one that has waited longest for its turn goes first.
- An empty queue can't save up turns. When a request joins it, it skips ahead to the level that the turns have reached, which leaves out estimates. Skipping never changes its charge.
- A request's work counts from where its queue stood when it started. So once it has finished, its estimate has no part in the queue's position, even if the queue has skipped since.
- A queue that was kept waiting by an estimate that proves too high gets those turns back.
- A queue that's ahead stays ahead even if it empties. But once nothing at all is waiting or running, every queue starts even again.
- A request that reports no work is charged none, but its queue skips a microsecond, so that such requests can't keep the turn forever.
- A waiting request weighs at least a microsecond, even if its estimate is zero.
- A canceled request costs its queue nothing.
- A report lists floods by most waiting, and neighbors by most queues shared, and then each by name. A flood is never listed as a neighbor.
- Callers' names are compared byte for byte.
