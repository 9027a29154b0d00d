// Checks that an estimate leaves no trace once its request has finished. This knows nothing of
// levels or positions: it makes the same calls with right and wrong estimates, and compares turns.
import fairqueue { FairQueue, Limits, Ticket }
import random

const callers: List<Text> = ["ann", "bo", "cy"]

type Who = Int where 0 <= it <= 2
type Amount = Int where 0 <= it <= 20
type Request { estimate: Amount, used: Amount }

// Only one caller has anything waiting at a time, so estimates can't change what starts.
type Step = start(Who, List<Request>) | finish(u8) | submit_and_cancel(Who)

// Takes the steps, finishes each request whose estimate is wrong, and lists the turns that follow.
fn turns_after(steps: [Step], estimate_of: fn(Request) -> Amount) -> List<Size> {
  limits = Limits { concurrency: 1 << 30, hand_size: 1, queue_length: 1 << 30 }
  var jobs = FairQueue<Int>.new(limits, "secret"), running = List<(Ticket, Request)>()

  // This one never finishes, since an idle spell would wipe out any difference.
  _ = jobs.submit("stays", 0, 0s)
  for step in steps {
    while jobs.dispatch() is not none {}
    match step {
      :start(who, requests) => for request in requests {
        running.push((jobs.submit(callers[who], 0, estimate_of(request) * 1us), request))
      }
      :finish(pick) => if running.size > 0 {
        (ticket, request) = running.remove(Int(pick) % running.size)
        jobs.finish(ticket, request.used * 1us)
      }
      :submit_and_cancel(who) => _ = jobs.cancel(jobs.submit(callers[who], 0, 1us))
    }
  }

  while jobs.dispatch() is not none {}
  for (ticket, request) in running {
    if request.estimate != request.used { jobs.finish(ticket, request.used * 1us) }
  }

  for caller in callers {
    for _ in 0..100 { _ = jobs.submit(caller, 0, 1us) }
  }

  var turns = List<Size>()
  while jobs.dispatch() is some(started) { turns.push(started.ticket.queue) }
  turns
}

fn leaves_no_trace(steps: [Step]) -> Bool {
  turns_after(steps, request => request.estimate) == turns_after(steps, request => request.used)
}

test "once wrong estimates are corrected, turns go as if they had been right" (steps: List<Step>) {
  expect leaves_no_trace(steps)
}

// Generated lists seldom have one request outlast many others.
test "that holds over long runs too" {
  var rng = random.new(each(0..200))
  steps: List<Step> = List.filled_by(60, _ => match rng.below(7) {
    0 => Step.submit_and_cancel(rng.below(3))
    1..=3 => :finish(u8(rng.below(256)))
    else => :start(rng.below(3), [Request { estimate: rng.below(21), used: rng.below(21) }])
  })

  expect leaves_no_trace(steps)
}
