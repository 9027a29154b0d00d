// Watches the shares that callers get, with hands that overlap. These tests know nothing of levels
// or positions, so they can catch a mistake that the package and the model both make.
import fairqueue { FairQueue, Limits, Started }
import random
import ./support/helpers { Few }

// A service whose floods fill their hands again whenever there's room. A request is its real work.
type FloodedService {
  jobs: FairQueue<Duration>,
  rng: random.Rng,
  floods: Int = 0,
  is_honest: Bool,  // Whether estimates are right.
  running: List<Started<Duration>> = [],
}

const queues = 16
const longest = 10ms

fn FloodedService.new(
  concurrency: Few,
  hand_size: Few,
  seed: u8,
  is_honest: Bool,
) -> FloodedService {
  limits = Limits { concurrency, queues, hand_size, queue_length: 2 }
  FloodedService { jobs: FairQueue.new(limits, [seed]), rng: random.new(seed), is_honest }
}

// The first flood's requests take up to 1 ms, the second's up to 4 ms, and so on. Wrong estimates
// are always zero for some floods, and mostly too high for the others.
fn FloodedService.flood(edit self) {
  for n in 0..@floods {
    loop {
      work = (1 + @rng.below(1 + 3 * n)) * 1ms
      guess = if n % 2 == 0 { @rng.below(11) * 1ms } else { 0s }
      _ = @jobs.submit("flood {n}", work, if @is_honest { work } else { guess }) catch _ { break }
    }
  }
}

// Starts one request, after finishing any one of those that are running if it has to.
fn FloodedService.take_turn(edit self) -> Started<Duration> {
  @flood()
  if @running.size == @jobs.limits.concurrency {
    done = @running.swap_remove(@rng.below(@running.size))
    @jobs.finish(done.ticket, done.request)
  }

  started = @jobs.dispatch() else panic("nothing could start")
  @running.push(started)
  started
}

fn FloodedService.flooded(self) -> List<Size> {
  Set.of(List.filled_by(@floods, n => n).flat_map(n => @jobs.hand_of("flood {n}"))).keys()
}

fn FloodedService.charges(self) -> List<i128> {
  List.filled_by(queues, queue => @jobs.usage(queue).charged)
}

test "every busy queue stays within one round of the others" (sizes: (Few, Few, Few), seed: u8) {
  (concurrency, hand_size, floods) = sizes
  var service = FloodedService(concurrency, hand_size, seed, is_honest: false)
  service.floods = floods
  busy = service.flooded()
  for _ in 0..200 {
    _ = service.take_turn()
    charges = busy.map(queue => service.jobs.usage(queue).charged).sorted()
    expect charges[busy.size - 1] - charges[0] <= concurrency * longest.micros()
  }
}

test "floods that come late get even shares from then on" (sizes: (Few, Few), seed: u8) {
  (concurrency, hand_size) = sizes
  var service = FloodedService(concurrency, hand_size, seed, is_honest: false)
  service.floods = 1
  for _ in 0..400 { _ = service.take_turn() }

  service.floods = 4
  (busy, earlier) = (service.flooded(), service.charges())
  for _ in 0..200 {
    _ = service.take_turn()
    gains = busy.map(queue => service.jobs.usage(queue).charged - earlier[queue]).sorted()

    // A queue may begin a round behind the others, and end a round ahead.
    expect gains[busy.size - 1] - gains[0] <= 2 * concurrency * longest.micros()
  }
}

test "a quiet caller waits for at most one turn of each flooded queue" (
  sizes: (Few, Few),
  seed: u8,
) {
  (concurrency, hand_size) = sizes
  var service = FloodedService(concurrency, hand_size, seed, is_honest: true)
  service.floods = 3
  busy = service.flooded()
  var served = Set<Size>()
  for n in 0..40 {
    for _ in 0..5 { _ = service.take_turn() }

    // It's quiet if it has a queue that's neither flooded nor in debt for an earlier visit.
    name = "visitor {n}"
    if service.jobs.hand_of(name).all(queue => busy.has(queue) or served.has(queue)) { continue }
    ticket = service.jobs.submit(name, 1ms, 1ms)
    served.add(ticket.queue)
    var ahead = List<Size>()
    loop {
      started = service.take_turn().ticket
      if started == ticket { break }
      expect not ahead.has(started.queue)
      ahead.push(started.queue)
    }
  }

  expect served.size > 0
}
