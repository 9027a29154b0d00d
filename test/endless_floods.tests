// Watches what callers get under floods that never stop. This knows nothing of levels, positions or
// the rule for a caller's last place, so it can catch a mistake that the package and the model
// share.
import fairqueue { FairQueue, Limits, Started }
import random
import ./support/helpers { Few }

data Request { id: Int, caller: Int }

const callers = 4

test "every request starts in the end, once, within its caller's limit" (
  sizes: (Few, Few, Few, Few),
  seed: u8,
) {
  (limit, more, hand_size, spare) = sizes
  (concurrency, queues) = (limit + more - 1, hand_size + spare - 1)
  limits = Limits { concurrency, queues, hand_size, queue_length: 3, caller_concurrency: limit }
  var jobs = FairQueue<Request>.new(limits, [seed]), rng = random.new(seed)
  var waiting = List<Request>(), running = List<Started<Request>>()

  // Those that are accepted in the first 100 rounds have 500 more in which to start.
  for round in 0..600 {
    for n in 0..3 {
      request = Request { id: round * 3 + n, caller: rng.below(1 + rng.below(callers)) }
      _ = jobs.submit("caller {request.caller}", request, rng.below(5) * 1ms) catch _ { continue }
      waiting.push(request)
    }

    while jobs.dispatch() is some(started) {
      waiting.remove(waiting.find(started.request) else panic("it wasn't waiting"))
      running.push(started)
    }

    for caller in 0..callers {
      count = running.count(started => started.request.caller == caller)
      expect count <= limit

      // While there's an idle place, only its own limit keeps a caller waiting.
      if running.size < concurrency and waiting.any(request => request.caller == caller) {
        expect count == limit
      }
    }

    done = running.remove(rng.below(running.size))
    jobs.finish(done.ticket, rng.below(if done.request.caller == 0 { 9 } else { 3 }) * 1ms)
  }

  expect waiting.all(request => request.id >= 300)
}
