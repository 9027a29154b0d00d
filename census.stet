// Finds the callers that a report covers, and what's to be said of each.
part of fairqueue

// Divides the callers that have a request here, or are named in `others`, into floods and the rest.
fn FairQueue.census(self, flood_size: Count, others: [Text]) -> (List<Caller>, List<Bystander>) {
  claim result.0.all_distinct(flood => flood.name) and result.1.all_distinct(each => each.name)
  claim every flood in result.0 { @is_flood(flood, flood_size) }
  claim every each in result.1 { @is_bystander(each, flood_size, others) }
  claim every name: Text {
    if @waiting_from(name) >= flood_size {
      result.0.any(flood => flood.name == name)
    } else if @is_covered(name, others) {
      result.1.any(each => each.name == name)
    }
  }

  (tallies, running_counts) = (@callers.tallies.by_caller, @count_running())
  var flooding = List<Caller>(), bystanders = List<Bystander>()
  for name, tally in tallies {
    invariant flooding.all_distinct(flood => flood.name)
      and bystanders.all_distinct(each => each.name)
    invariant every flood in flooding { @is_flood(flood, flood_size) and not _rest.has(flood.name) }
    invariant every each in bystanders {
      @is_bystander(each, flood_size, others)
        and tallies.has(each.name)
        and not _rest.has(each.name)
    }

    invariant every done: Text {
      if tallies.has(done) and not _rest.has(done) {
        if @waiting_from(done) >= flood_size {
          flooding.any(flood => flood.name == done)
        } else {
          bystanders.any(each => each.name == done)
        }
      }
    }

    running = running_counts.get(name) else 0
    (waiting, refused, dealt) = (tally.requests - running, tally.refused, @hand_of(name))
    if waiting >= flood_size {
      flooding.push(Caller { name, waiting, running, refused, used: tally.used, hand: dealt })
    } else {
      bystanders.push(Bystander { name, refused, hand: dealt })
    }
  }

  bystanders.append(@idle_among(others))
  (flooding, bystanders)
}

// Lists the named callers that have no request here, once each.
fn FairQueue.idle_among(self, others: [Text]) -> List<Bystander> {
  claim result.all_distinct(each => each.name)
  claim every each in result { each.refused == 0 and each.hand == @hand_of(each.name) }
  claim every name: Text {
    result.any(each => each.name == name) == (others.has(name) and not @callers.tallies.knows(name))
  }

  var idle = Set<Text>()
  for name in others {
    if not @callers.tallies.by_caller.has(name) { idle.add(name) }
  }

  idle.map(name => Bystander { name, refused: 0, hand: @hand_of(name) })
}

// A tally doesn't count these, since `dispatch` would then have to look its caller up.
fn FairQueue.count_running(self) -> Map<Text, Size> {
  claim every name: Text { (result.get(name) else 0) == @running_from(name) }

  var running = Map<Text, Size>()
  for number, queue in @queues {
    invariant every name: Text {
      (running.get(name) else 0)
        == @queues[..number].sum(done => run_by(name, done.account.running))
    }

    for at, run in queue.account.running {
      invariant every name: Text {
        (running.get(name) else 0)
          == @queues[..number].sum(done => run_by(name, done.account.running))
            + run_by(name, queue.account.running[..at])
      }

      running.get_or_insert(run.caller, 0) += 1
    }
  }

  running
}
