# Notes

## Open questions
- **What is a flood?** The spec doesn't say. Here it's a caller with at least some number of requests waiting, and whoever asks for the report gives that number.
- **Whom can a report name?** Fixed space rules out remembering every caller. So it covers those with a request waiting or running, and any others that are named to it.
- **What is "lightest"?** Here it's work, and not a count of requests: the estimates of a queue's waiting requests, plus however far its charges have put it ahead of the others.

## Rules that must always hold
1. My request is refused only when every queue in my hand is full. Otherwise it joins the lightest one that has room.
2. My hand is the same every time, and never has the same queue twice.
3. Once my request has finished, its queue has been charged exactly the work that it really used, and no other queue has paid for it.
4. No more requests run at once than the limit, and none waits while there's a place for it to run.
5. My accepted request is never lost and never started twice.
6. Queues take turns by the work that they've consumed, so a flood can't starve a queue that it doesn't share.
7. The space that's used depends on the limits, and not on how many callers there have been.
