#!/bin/sh
# Copies the service's side of the demo into a new project, as README.md says, and runs it on four
# cores that all submit, with the workers on just one.
set -eu
. test/support/importer.sh

cat >src/main.stet <<END
must only panic explicitly
import cores
import local/fairqueue { FairQueue, Limits, Started, Work }
import tasks

data Job { number: Int }

$(sed -n "/^.. The service's side begins/,/^.. The service's side ends/p" "$package/demo/main.stet")

type Numbers { all: List<Int> = [] }

fn Numbers.add(edit self, number: Int) { @all.push(number) }

fn Numbers.sorted(self) -> List<Int> { @all.sorted() }

locked port Done = Numbers { add, sorted }

const job_done = tasks.Notify.new()

fn work_on(job: Job) {
  Done.add(job.number)
  job_done.wake_all()
}

fn submit_from(core: Int) {
  for number in 0..200 {
    if number / 50 == core { send("caller {number}", Job { number }, 10ms) }
  }
}

fn wait_for_jobs() {
  _ = job_done.wait_until(60s, () => Done.sorted().size >= 200)
}

fn main() {
  with Jobs = FairQueue<Job>.new(Limits { concurrency: 4 }, "secret"), Done = Numbers {} {
    cores.each(4, core => {
      submit_from(core)
      if core == 0 { tasks.cancel_when(wait_for_jobs, () => serve(work_on)) }
    })

    for number in Done.sorted() { Console.print("{number}") }
  }
}
END

release_and_run
seq 0 199 | diff - printed
