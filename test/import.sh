#!/bin/sh
# Releases a strict program that makes every call, with and without the limit on each caller, on a
# queue that it owns and through each kind of port. An importer's release checks the package's
# generic code again, for its own type of request and by stricter rules, and has to prove any
# `require` of a call that a port has. So only this shows that it passes.
# The program also prints each kind of answer and encodes a report, since the package's own tests
# can do so with types that an importer can't.
set -eu
. test/support/importer.sh

functions=$(sed -n 's/^pub \(inline \)*fn FairQueue\.\([a-z0-9_]*\).*/\2/p' "$package"/*.stet)
methods=$(echo "$functions" | grep -vx new)

# Writes the calls for the queue that's named $1.
calls() {
  cat <<END
  var tickets = Map<Text, Ticket>(), started = List<Text>()
  for name in "A1 A2 A3 A4 B1 B2".words() {
    tickets[name] = $1.submit(name.first_bytes(1), Job { name }, 10ms) catch full {
      Console.print("refused {full.request.name}: {full}")
      continue
    }
  }

  if $1.cancel(ticket_of(tickets, "A3")) is some(job) { Console.print("canceled {job.name}") }
  while $1.dispatch() is some(next) { started.push(next.request.name) }
  Console.print("started {started.join(" ")}")
  $1.finish(ticket_of(tickets, "A1"), 25ms)
  $1.finish(ticket_of(tickets, "A1"), 10ms) catch e { Console.print("{e}") }
  Console.print("{$1.waiting_count()} waiting and {$1.running_count()} running")
  Console.print("{$1.usage(ticket_of(tickets, "A1").queue)}")
  Console.print("A's hand is {$1.hand_of("A")}")
  Console.print("{$1.report(flood_size: 1, others: [])}")
END
}

cat >src/main.stet <<END
must only panic explicitly
import json { Json }
import local/fairqueue { FairQueue, Limits, Report, Ticket }

// This asks the most of the package: it can't be copied, holds a float and a map, and is recursive.
unique type Job { name: Text, weights: Map<Text, F64> = Map(), steps: List<Job> = [] }

shared port Shared = FairQueue<Job>
locked port Locked = FairQueue<Job>
locked port Listed = FairQueue<Job> { $(echo $methods | sed 's/ /, /g') }

fn ticket_of(tickets: Map<Text, Ticket>, name: Str) -> Ticket {
  tickets.get(name) else panic("{name} wasn't accepted")
}

fn call_owned(edit jobs: FairQueue<Job>) {
$(calls jobs)
}

fn call_shared() {
$(calls Shared)
}

fn call_locked() {
$(calls Locked)
}

fn call_listed() {
$(calls Listed)
}

fn print_refusals() {
  limits = Limits { concurrency: 2, queues: 1, hand_size: 1, queue_length: 3 }
  var jobs = FairQueue<Job>.new(limits, "secret")
  for name in "B1 A1 A2 A3 B2 A4 A5".words() {
    _ = jobs.submit(name.first_bytes(1), Job { name }, 10ms) catch _ {}
  }

  Console.print("{jobs.report(flood_size: 2, others: ["C"])}")
}

data Status is Json { report: Report }

fn print_json() {
  limits = Limits { concurrency: 2, queues: 1, hand_size: 1, queue_length: 3 }
  var jobs = FairQueue<Job>.new(limits, "secret")
  for name in "B1 A1 A2 A3".words() {
    _ = jobs.submit(name.first_bytes(1), Job { name }, 10ms) catch _ {}
  }

  report = jobs.report(flood_size: 2)
  Console.print(json.encode(report))
  Console.print("{json.decode<Status>(json.encode(Status { report })).report == report}")
}

fn main() {
  no_limit = Limits { concurrency: 4, queues: 1, hand_size: 1, queue_length: 5 }
  for limits in [Limits { ..no_limit, caller_concurrency: 2 }, no_limit] {
    var jobs = FairQueue<Job>.new(limits, "secret")
    call_owned(edit jobs)
    with Shared = FairQueue<Job>.new(limits, "secret") { call_shared() }
    with Locked = FairQueue<Job>.new(limits, "secret") { call_locked() }
    with Listed = FairQueue<Job>.new(limits, "secret") { call_listed() }
  }

  print_refusals()
  print_json()
}
END

# A release checks only the code that the program reaches, so a new call has to be made here too.
for call in $functions; do
  grep -Eq "(jobs|FairQueue<Job>)\.$call\(" src/main.stet || {
    echo "The program in $0 never calls $call." >&2
    exit 1
  }
done

release_and_run

cat >with_limit <<'END'
refused B2: every queue in the caller's hand is full
canceled A3
started A1 A2 B1
the ticket's request isn't running
1 waiting and 2 running
Usage { waiting: 1, used: 25000, charged: 45000 }
A's hand is [0]
Report { refused: 1, floods: [Caller { name: "A", waiting: 1, running: 1, refused: 0, used: 25000, hand: [0] }], neighbors: [Neighbor { name: "B", shared: [0], is_trapped: true, refused: 1 }] }
END

cat >no_limit <<'END'
refused B2: every queue in the caller's hand is full
canceled A3
started A1 A2 A4 B1
the ticket's request isn't running
0 waiting and 3 running
Usage { waiting: 0, used: 25000, charged: 55000 }
A's hand is [0]
Report { refused: 1, floods: [], neighbors: [] }
END

cat >refusals <<'END'
Report { refused: 4, floods: [Caller { name: "A", waiting: 2, running: 0, refused: 3, used: 0, hand: [0] }], neighbors: [Neighbor { name: "B", shared: [0], is_trapped: true, refused: 1 }, Neighbor { name: "C", shared: [0], is_trapped: true, refused: 0 }] }
END

cat >encoded <<'END'
{"floods":[{"name":"A","waiting":2,"running":0,"refused":1,"used":0,"hand":[0]}],"neighbors":[{"name":"B","shared":[0],"is_trapped":true,"refused":0}],"refused":1}
true
END

# The owned queue and the three ports give the same answers.
for answers in with_limit no_limit; do cat $answers $answers $answers $answers; done |
  cat - refusals encoded | diff - printed
