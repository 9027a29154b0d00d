#!/bin/sh
# Adds the package to a new project, and prints a whole report there. The package's own tests can
# print types that an importer can't, so only this shows that it works.
set -eu
package=$PWD
work=$(mktemp -d)
trap 'rm -rf "$work"' EXIT
stet new "$work/user" tool empty >/dev/null
cd "$work/user"
stet add "$package" local/fairqueue >/dev/null

cat >src/main.stet <<'END'
import local/fairqueue { FairQueue, Limits }

fn main() {
  limits = Limits { concurrency: 4, queues: 1, hand_size: 1, caller_concurrency: 2 }
  var jobs = FairQueue<Int>.new(limits, "secret")
  for caller in ["A", "A", "A", "A", "B"] { _ = jobs.submit(caller, 0, 10ms) }
  while jobs.dispatch() is not none {}
  Console.print("{jobs.report(flood_size: 2)}")
}
END

cat >expected <<'END'
Report { floods: [Caller { name: "A", waiting: 2, running: 2, hand: [0] }], neighbors: [Neighbor { name: "B", shared: [0], is_trapped: true }] }
END

stet run src/main.stet >printed
diff expected printed
