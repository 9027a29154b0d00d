#!/bin/sh
# Releases small programs that say `must only panic explicitly`, and make only a few calls.
set -eu
. test/support/importer.sh

# Puts the lines that every program here begins with above its input.
write_main() {
  {
    printf 'must only panic explicitly\nimport local/fairqueue { FairQueue, Limits }\n\n'
    cat
  } >src/main.stet
}

# A port that doesn't list its calls has them all, even those that the program never makes.
for kind in shared locked; do
  write_main <<END
$kind port Jobs = FairQueue<Text>

fn main() {
  with Jobs = FairQueue<Text>.new(Limits { concurrency: 2 }, "secret") {
    _ = Jobs.submit("ann", "checkout", 10ms)
    if Jobs.dispatch() is some(started) {
      Jobs.finish(started.ticket, 10ms)
      Console.print("finished {started.request}")
    }
  }
}
END
  release_and_run
  echo "finished checkout" | diff - printed
done

write_main <<'END'
fn main() {
  var jobs = FairQueue<Text>.new(Limits { concurrency: 2 }, "secret")
  ticket = jobs.submit("ann", "checkout", 10ms)
  Console.print("{jobs.usage(ticket.queue).waiting}")
}
END
release_and_run
echo 1 | diff - printed
