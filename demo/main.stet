// A service with twenty ordinary callers and one that floods it. It runs for a second with a single
// queue, and then for a second with the same room split into hands. Then it meets a flood of slow
// requests, first with no limit on how many of them may run at once, and then with one.
import fairqueue { FairQueue, Limits, Report, Started, Work }
import tasks

data Job { caller: Text, cost: Duration, sent: MonotonicTime }

// The service's side begins here. It takes jobs in, and runs them as their turns come.

// Provide this once, in `main` and around any `cores.each`, so that all cores have the same queue.
locked port Jobs = FairQueue<Job>

// This is woken whenever a job may have become able to start.
const changed = tasks.Notify.new()

// Fails with `Full` if the caller's hand has no room.
fn send(caller: Str, take job: Job, estimate: Work) {
  _ = Jobs.submit(caller, job, estimate)
  changed.wake_all()
}

// Calls `work` on each job, until it's canceled.
fn serve(work: concurrent fn(Job)) {
  tasks.workers(() => changed.wait_for_item(() => Jobs.dispatch()), started => run(started, work))
}

fn run(started: Started<Job>, work: concurrent fn(Job)) {
  began = Clock.monotonic()

  // A job that panics still has to be finished, or it would keep its place forever.
  tasks.isolated(() => work(started.request)) catch stop { Log.line("a job failed: {stop}") }
  used = Work.of(Clock.monotonic() - began) else panic("a monotonic clock never goes back")
  Jobs.finish(started.ticket, used) catch e { panic("{e}") }
  changed.wake_all()
}

// The service's side ends here. The rest makes up the traffic, and keeps the score.

const flooder = "crawler"

data Score { started: Int = 0, refused: Int = 0, longest_wait: Duration = 0s }
data Scoreboard { flood: Score = Score {}, others: Score = Score {} }

shared port Scores = Scoreboard { add_started, add_refused, snapshot }

fn Scoreboard.score_of(self, caller: Str) -> edit Score {
  if caller == flooder { @flood } else { @others }
}

fn Scoreboard.add_started(edit self, caller: Str, waited: Duration) {
  edit score = @score_of(caller)
  score.started += 1
  score.longest_wait = max(score.longest_wait, waited)
}

fn Scoreboard.add_refused(edit self, caller: Str) { @score_of(caller).refused += 1 }

fn Scoreboard.snapshot(self) -> Scoreboard { self }

fn ask(caller: Str, cost: Duration) {
  job = Job { caller, cost, sent: Clock.monotonic() }
  send(caller, job, estimate: 5ms) catch _ { Scores.add_refused(caller) }
}

fn work_on(job: Job) {
  Scores.add_started(job.caller, Clock.monotonic() - job.sent)
  _ = tasks.sleep(job.cost)
}

// For a second, the flood asks for at least ten times the work that the service can do.
fn make_traffic(customers: [Text], flood_cost: Duration) {
  for tick in 0..200 {
    for _ in 0..10 { ask(flooder, flood_cost) }
    ask(customers[tick % customers.size], 4ms)
    _ = tasks.sleep(5ms)
  }
}

fn trial(limits: Limits, secret: [u8], flood_cost: Duration = 20ms) -> (Scoreboard, Report) {
  customers = List.filled_by(20, n => "customer {n + 1}")
  with Jobs = FairQueue<Job>.new(limits, secret), Scores = Scoreboard {} {
    // The report is taken while the service is still running.
    report = tasks.cancel_when(
      () => {
        make_traffic(customers, flood_cost)
        Jobs.report(flood_size: 20, others: customers)
      },
      () => serve(work_on),
    )

    (Scores.snapshot(), report)
  }
}

const one_queue = Limits { concurrency: 4, queues: 1, hand_size: 1, queue_length: 640 }
const in_hands = Limits { concurrency: 4, queues: 64, hand_size: 4, queue_length: 10 }
const with_limit = Limits { ..in_hands, caller_concurrency: 2 }
const slow = 400ms

fn print_scores(title: Str, scores: Scoreboard) {
  Console.print(title)
  for (name, score) in [(flooder, scores.flood), ("customers", scores.others)] {
    Console.print(
      "  {name}: {score.started} started, {score.refused} refused, "
        + "longest wait {score.longest_wait.ms()} ms"
    )
  }
}

fn print_report(report: Report) {
  for flood in report.floods {
    Console.print(
      "{flood.name} is flooding queues {flood.hand}, "
        + "with {flood.waiting} waiting, {flood.running} running and {flood.used / 1000} ms used"
    )
  }

  for neighbor in report.neighbors {
    outlook = if neighbor.is_trapped { "has no others" } else { "can go around" }
    Console.print("  {neighbor.name} shares {neighbor.shared}, and {outlook}")
  }
}

fn main() {
  secret = Random.bytes(16)
  print_scores("One queue of 640", trial(one_queue, secret).0)
  (scores, report) = trial(in_hands, secret)
  print_scores("64 queues of 10, in hands of 4", scores)
  print_report(report)

  print_scores("The same, when the flood's requests take {slow}", trial(in_hands, secret, slow).0)
  (limited_scores, limited_report) = trial(with_limit, secret, slow)
  print_scores("And with at most 2 of the 4 places for each caller", limited_scores)
  print_report(limited_report)
}
