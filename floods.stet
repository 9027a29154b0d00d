// Works out which callers are flooding, and who shares their queues.

pub data Caller { name: Text, waiting: Size, hand: List<Size> }

pub data Neighbor {
  name: Text,
  shared: List<Size>,  // The queues of its hand that are also in some flood's.
  is_trapped: Bool,    // Whether that's all of them, so that it has no way around the floods.
}

pub data Report {
  floods: List<Caller>,       // The one with the most waiting is first.
  neighbors: List<Neighbor>,  // The one that shares the most is first. No flood is listed here.
}

pub fn report(callers: [Caller], flood_size: Int) -> Report {
  var floods = callers.filter(caller => caller.waiting >= flood_size), flooded = Set<Size>()
  for flood in floods { flooded.extend(flood.hand) }

  var neighbors = List<Neighbor>()
  for caller in callers {
    shared = caller.hand.filter(queue => flooded.has(queue))
    if caller.waiting < flood_size and not shared.is_empty() {
      is_trapped = shared.size == caller.hand.size
      neighbors.push(Neighbor { name: caller.name, shared, is_trapped })
    }
  }

  floods.sort_by(flood => (-flood.waiting, flood.name[..]))
  neighbors.sort_by(neighbor => (-neighbor.shared.size, neighbor.name[..]))
  Report { floods, neighbors }
}
