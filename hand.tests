const key: HashKey = [7; 16]

test "a hand has no queue twice" (secret: List<u8>, caller: Text, size: u8, spare: u8) {
  queue_count = Int(size) + Int(spare)
  hand = deal(key_from(secret), caller, queue_count, size)
  expect hand.size == Int(size) and Set.of(hand).size == hand.size
  expect hand.all(queue => queue < queue_count)
}

test "a hand can be the whole deck" { expect deal(key, "ann", 5, 5).sorted() == [0, 1, 2, 3, 4] }

test "a hand depends on the caller and the key" {
  // Two processes that share a secret have to agree, even if they were built at different times.
  expect deal(key, "ann", 128, 6) == [27, 42, 70, 16, 62, 100]
  expect deal(key, "anne", 128, 6).sorted() != deal(key, "ann", 128, 6).sorted()
  expect deal([8; 16], "ann", 128, 6).sorted() != deal(key, "ann", 128, 6).sorted()
}

test "every byte of a secret counts, however long it is" {
  var secret = List.filled(40, u8(7))
  before = key_from(secret)
  secret[each(0..40)] = 8
  expect key_from(secret)[..8] != before[..8] and key_from(secret)[8..] != before[8..]
}

// There are 56 ways to choose 3 of 8. Each should come up about 500 times, give or take 22.
test "every hand is about as likely as any other" {
  var counts = Map<List<Size>, Int>()
  for n in 0..56 * 500 { counts.increment(deal(key, "caller {n}", 8, 3).sorted()) }
  expect counts.size == 56
  expect counts.all((_, count) => 410 <= count <= 590)
}
