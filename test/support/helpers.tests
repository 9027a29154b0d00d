// Helpers that several files of tests share.
import fairqueue { FairQueue, Limits, Started, Ticket, Work }
import tasks

// Generated sizes are this small so that hands overlap, queues fill up and positions tie.
pub type Few = Int where 1 <= it <= 4

pub const one_queue = Limits { concurrency: 4, queues: 1, hand_size: 1 }
pub const room_for_3 = Limits { ..one_queue, concurrency: 2, queue_length: 3 }

// A test that expects a panic also has to call `sim.allow_panics`.
pub fn panics<R: Owned + Copy>(call: concurrent fn() -> R) -> Bool {
  _ = tasks.isolated(() => call()) catch _ { return true }
  false
}

// Makes a test's calls on a FairQueue. Each request is a name, so a test can see whose turn it was.
pub data Driver { jobs: FairQueue<Text>, tickets: Map<Text, Ticket> = Map() }

pub fn Driver.new(limits: Limits, secret: Str = "secret") -> Driver {
  Driver { jobs: FairQueue.new(limits, secret) }
}

// Submits requests that can then be referred to by name. "A1" is caller A's first request.
pub fn Driver.submit(edit self, names: Str) {
  for name in names.words() { @tickets[name] = @jobs.submit(name[..1], name, 10ms) }
}

// Submits `count` requests that are all named after their caller.
pub fn Driver.add(edit self, caller: Str, count: Int, estimate: Work) {
  for _ in 0..count { _ = @jobs.submit(caller, caller, estimate) }
}

pub fn Driver.start(edit self) -> Started<Text> {
  @jobs.dispatch() else panic("nothing could start")
}

// Dispatches until that gives nothing, and lists what started.
pub fn Driver.drain(edit self) -> Text {
  var names = List<Text>()
  while @jobs.dispatch() is some(started) { names.push(started.request) }
  names.join(" ")
}

// Starts and finishes `count` requests one after another, and lists them.
pub fn Driver.serve(edit self, count: Int, work_of: fn(Str) -> Work) -> Text {
  var names = List<Text>()
  for _ in 0..count {
    started = @start()
    @jobs.finish(started.ticket, work_of(started.request))
    names.push(started.request)
  }

  names.join(" ")
}

pub fn Driver.finish(edit self, name: Str, used: Work = 10ms) { @jobs.finish(@tickets[name], used) }

pub fn Driver.cancel(edit self, name: Str) { expect @jobs.cancel(@tickets[name]) == name }

pub fn Driver.queue_of(self, name: Str) -> Size { @tickets[name].queue }
