// Lets a test refer to requests by name. "A1" is caller A's first request.
import fairqueue { FairQueue, Limits, Ticket }

pub data Driver { jobs: FairQueue<Text>, tickets: Map<Text, Ticket> = Map() }

// Given two queues and hands of 1, this secret deals one to A and C, and the other to B.
pub fn Driver.new(limits: Limits) -> Driver { Driver { jobs: FairQueue.new(limits, "secret 6") } }

pub fn Driver.submit(edit self, names: Str) {
  for name in names.words() { @tickets[name] = @jobs.submit(name[..1], name, 10ms) }
}

// Dispatches until that gives nothing, and lists what started.
pub fn Driver.drain(edit self) -> Text {
  var names = List<Text>()
  while @jobs.dispatch() is some(started) { names.push(started.request) }
  names.join(" ")
}

pub fn Driver.finish(edit self, name: Str, used: Duration = 10ms) {
  @jobs.finish(@tickets[name], used)
}

pub fn Driver.cancel(edit self, name: Str) { expect @jobs.cancel(@tickets[name]) == name }

pub fn Driver.queue_of(self, name: Str) -> Size { @tickets[name].queue }
