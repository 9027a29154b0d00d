#!/bin/sh
# Releases a program that makes every call, with and without the limit on each caller, on a queue
# that it owns and on one that's shared. An importer's release checks the package's generic code
# again, for its own type of request and by stricter rules, so only this shows that it passes.
# The program also prints each kind of answer, since the package's own tests can print types that
# an importer can't.
set -eu
. test/support/importer.sh

# Writes the calls for the queue that's named $1.
calls() {
  cat <<END
  var tickets = Map<Text, Ticket>(), started = List<Text>()
  for name in "A1 A2 A3 A4 B1 B2".words() {
    tickets[name] = $1.submit(name[..1], Job { name }, 10ms) catch full {
      Console.print("refused {full.request.name}: {full}")
      continue
    }
  }

  if $1.cancel(tickets["A3"]) is some(job) { Console.print("canceled {job.name}") }
  while $1.dispatch() is some(next) { started.push(next.request.name) }
  Console.print("started {started.join(" ")}")
  $1.finish(tickets["A1"], 25ms)
  $1.finish(tickets["A1"], 10ms) catch e { Console.print("{e}") }
  Console.print("{$1.waiting_count()} waiting and {$1.running_count()} running")
  Console.print("{$1.usage(0)}")
  Console.print("A's hand is {$1.hand_of("A")}")
  Console.print("{$1.report(flood_size: 1, others: [])}")
END
}

cat >src/main.stet <<END
import local/fairqueue { FairQueue, Limits, Ticket }

// This asks the most of the package: it can't be copied, holds a float and a map, and is recursive.
unique type Job { name: Text, weights: Map<Text, F64> = Map(), steps: List<Job> = [] }

shared port Jobs = FairQueue<Job>

fn call_owned(edit jobs: FairQueue<Job>) {
$(calls jobs)
}

fn call_shared() {
$(calls Jobs)
}

fn print_refusals() {
  limits = Limits { concurrency: 2, queues: 1, hand_size: 1, queue_length: 3 }
  var jobs = FairQueue<Job>.new(limits, "secret")
  for name in "B1 A1 A2 A3 B2 A4 A5".words() {
    _ = jobs.submit(name[..1], Job { name }, 10ms) catch _ {}
  }

  Console.print("{jobs.report(flood_size: 2, others: ["C"])}")
}

fn main() {
  no_limit = Limits { concurrency: 4, queues: 1, hand_size: 1, queue_length: 5 }
  for limits in [Limits { ..no_limit, caller_concurrency: 2 }, no_limit] {
    var jobs = FairQueue<Job>.new(limits, "secret")
    call_owned(edit jobs)
    with Jobs = FairQueue<Job>.new(limits, "secret") { call_shared() }
  }

  print_refusals()
}
END

# A release checks only the code that the program reaches, so a new call has to be made here too.
for call in $(sed -n 's/^pub \(inline \)*fn FairQueue\.\([a-z0-9_]*\).*/\2/p' "$package"/*.stet); do
  grep -Eq "(jobs|FairQueue<Job>)\.$call\(" src/main.stet || {
    echo "The program in $0 never calls $call." >&2
    exit 1
  }
done

release_and_run

cat >with_limit <<'END'
refused B2: every queue in the caller's hand is full
canceled A3
started A1 A2 B1
the ticket's request isn't running
1 waiting and 2 running
Usage { waiting: 1, used: 25000, charged: 45000 }
A's hand is [0]
Report { floods: [Caller { name: "A", waiting: 1, running: 1, refused: 0, hand: [0] }], neighbors: [Neighbor { name: "B", shared: [0], is_trapped: true, refused: 1 }], refused: 1 }
END

cat >no_limit <<'END'
refused B2: every queue in the caller's hand is full
canceled A3
started A1 A2 A4 B1
the ticket's request isn't running
0 waiting and 3 running
Usage { waiting: 0, used: 25000, charged: 55000 }
A's hand is [0]
Report { floods: [], neighbors: [], refused: 1 }
END

cat >refusals <<'END'
Report { floods: [Caller { name: "A", waiting: 2, running: 0, refused: 3, hand: [0] }], neighbors: [Neighbor { name: "B", shared: [0], is_trapped: true, refused: 1 }, Neighbor { name: "C", shared: [0], is_trapped: true, refused: 0 }], refused: 4 }
END

cat with_limit with_limit no_limit no_limit refusals | diff - printed
