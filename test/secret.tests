import fairqueue { FairQueue, Limits }

fn hand_under(secret: [u8], caller: Str) -> List<Size> {
  FairQueue<Int>.new(Limits { concurrency: 1 }, secret).hand_of(caller)
}

// Two processes that share a secret have to agree, even if they were built at different times.
expect hand_under("secret", "ann") == [25, 8, 82, 124, 4, 78]

test "changing any byte of the secret, or its length, deals another hand" {
  secret = List.filled(40, u8(0))
  var hands = Set<List<Size>>()
  for size in 0..=40 { hands.add(hand_under(secret[..size], "ann").sorted()) }
  for at in 0..40 {
    var changed = copy secret
    changed[at] = 1
    hands.add(hand_under(changed, "ann").sorted())
  }

  expect hands.size == 81
}

test "names that differ only in case, spaces or a late byte get different hands" {
  long = "a".repeat(300)
  names: List<Text> = ["", "ann", "Ann", "ann ", " ann", long + "a", long + "b"]
  expect Set.of(names.map(name => hand_under("secret", name).sorted())).size == names.size
}

// Returns whether a flood under this name gets Ann's request refused.
fn shuts_ann_out(secret: [u8], flooder: Str) -> Bool {
  limits = Limits { concurrency: 1, queues: 8, hand_size: 3, queue_length: 1 }
  var jobs = FairQueue<Int>.new(limits, secret)
  for _ in 0..3 { _ = jobs.submit(flooder, 0, 1ms) }
  _ = jobs.submit("ann", 0, 1ms) catch _ { return true }
  false
}

test "names that were picked to shut a caller out are no use under another secret" {
  picked = List.filled_by(5600, n => "bot {n}").filter(name => shuts_ann_out("guess", name))

  // There are 56 hands, so about 100 names are picked, and about 2 of those work by chance.
  expect 70 <= picked.size <= 130
  expect picked.count(name => shuts_ann_out("secret", name)) <= 7
}
