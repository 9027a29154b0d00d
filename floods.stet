// Says what's in a report, how it's printed and encoded, and who shares a queue with a flood.
import format
import json { Json }

// No other module imports it back. units.stet says why this one does.
import ./fairqueue { Micros }

// A caller's total of work. It's a type of its own because JSON puts a plain Micros in quotes.
pub type Used = Micros where it >= 0

pub Used is Json {
  fn put_to(self, edit out: json.Out, _: format.Levels) { out.put_json(text => text.add("{self}")) }

  fn get_from<I: format.Reader of json.In>(edit input: I, _: format.Levels) -> Used? {
    digits = try input.digits()
    input.read_or_unfit(
      Used.of(i128.parse(digits)) catch _ { none },
      "must be a count of microseconds",
    )
  }
}

// A caller that's flooding.
pub data Caller is Json {
  name: Text,
  waiting: Size,
  running: Size = 0,
  refused: Size = 0,  // Its refusals since it last had nothing waiting or running.
  used: Used = 0,     // The work that its finished requests have used since then.
  hand: List<Size>,
}

// A caller that isn't flooding, but shares a queue with one that is.
pub data Neighbor is Json {
  name: Text,
  shared: List<Size>,  // The queues of its hand that are also in some flood's.
  is_trapped: Bool,    // Whether that's all of them, so that it has no way around the floods.
  refused: Size = 0,   // Its refusals since it last had nothing waiting or running.
}

pub data Report is Json {
  floods: List<Caller>,       // The one with the most waiting is first.
  neighbors: List<Neighbor>,  // The one that shares the most is first. No flood is listed here.
  refused: Size = 0,          // Every refusal so far, whether or not its caller is listed.
}

// An importer can't print a package's record that holds text or a list, unless it has one of these.
// Callers choose their names, so those are quoted, and can't pass for another part of the report.

Caller is Shown {
  fn text(self) -> Text {
    "Caller \{ name: {quote(@name)}, waiting: {@waiting}, running: {@running}, "
      + "refused: {@refused}, used: {@used}, hand: {@hand} }"
  }
}

Neighbor is Shown {
  fn text(self) -> Text {
    "Neighbor \{ name: {quote(@name)}, shared: {@shared}, is_trapped: {@is_trapped}, "
      + "refused: {@refused} }"
  }
}

// The total comes first, since a log may cut a long line.
Report is Shown {
  fn text(self) -> Text {
    "Report \{ refused: {@refused}, floods: {@floods}, neighbors: {@neighbors} }"
  }
}

// JSON allows some characters that a terminal may act on, so this escapes those as well.
fn quote(name: Str) -> Text {
  var quoted = ""
  for char in json.quote(name).chars {
    if Int(char) is 0x7f..=0x9f | 0x2028..=0x202e | 0x2066..=0x2069 {
      quoted.add("\\u{Int(char).hex(4)}")
    } else {
      quoted.push_char(char)
    }
  }

  quoted
}

// A caller that isn't flooding. It's a neighbor if it turns out to share a queue with a flood.
pub data Bystander { name: Text, refused: Size, hand: List<Size> }

pub fn assemble(take floods: List<Caller>, bystanders: [Bystander], refused: Size) -> Report {
  claim is_permutation(result.floods, old floods) and result.refused == refused
  claim is_permutation(result.neighbors, neighbors_among(bystanders, result.floods))
  claim result.is_in_order()
  claim every bystander in bystanders {
    if shares_a_queue(bystander.hand, result.floods) {
      result.neighbors.any(neighbor => neighbor.name == bystander.name)
    }
  }

  floods.sort_by(flood => (-flood.waiting, flood.name[..]))
  var flooded = Set<Size>()
  for at, flood in floods {
    invariant every queue: Size { flooded.has(queue) == is_flooded(queue, floods[..at]) }

    flooded.extend(flood.hand)
  }

  var neighbors = List<Neighbor>()
  for at, each in bystanders {
    invariant neighbors == neighbors_among(bystanders[..at], floods)

    shared = each.hand.filter(queue => flooded.has(queue))
    prove shared == as_neighbor(each.name, each.hand, each.refused, floods).shared
    if not shared.is_empty() {
      is_trapped = shared.size == each.hand.size
      neighbors.push(Neighbor { name: each.name, shared, is_trapped, refused: each.refused })
    }
  }

  neighbors.sort_by(neighbor => (-neighbor.shared.size, neighbor.name[..]))
  Report { floods, neighbors, refused }
}

pub spec fn is_flooded(queue: Size, floods: [Caller]) -> Bool {
  any flood in floods { flood.hand.has(queue) }
}

pub spec fn shares_a_queue(hand: [Size], floods: [Caller]) -> Bool {
  hand.any(queue => is_flooded(queue, floods))
}

pub spec fn as_neighbor(name: Text, hand: List<Size>, refused: Size, floods: [Caller]) -> Neighbor {
  shared = hand.filter(queue => is_flooded(queue, floods))
  Neighbor { name, shared, is_trapped: hand.all(queue => is_flooded(queue, floods)), refused }
}

pub spec fn neighbors_among(bystanders: [Bystander], floods: [Caller]) -> [Neighbor] {
  bystanders
    .filter(each => shares_a_queue(each.hand, floods))
    .map(each => as_neighbor(each.name, each.hand, each.refused, floods))
}

pub spec fn Report.is_in_order(self) -> Bool {
  every i in 1..@floods.size {
    (a, b) = (@floods[i - 1], @floods[i])
    a.waiting > b.waiting or (a.waiting == b.waiting and a.name <= b.name)
  }
    and every i in 1..@neighbors.size {
      (a, b) = (@neighbors[i - 1], @neighbors[i])
      a.shared.size > b.shared.size or (a.shared.size == b.shared.size and a.name <= b.name)
    }
}
