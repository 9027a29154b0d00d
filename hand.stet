// Deals each caller its hand of queues.
import random
import siphash

// The key of the hash that deals the hands. Anyone who knows it can search for names whose hands
// cover a victim's.
pub type HashKey = [u8; 16]

// Condenses a secret of any length, such as random bytes or a setting's text.
pub fn key_from(secret: [u8]) -> HashKey {
  var key = [u8(0); 16]
  key.store_le64(0, siphash.siphash13([0; 16], 0, secret))
  key.store_le64(8, siphash.siphash13([0; 16], 1, secret))
  key
}

// Returns `hand_size` different numbers below `queue_count`. Every such set is equally likely, and
// the same arguments always give the same one.
pub fn deal(key: HashKey, caller: Str, queue_count: Size, hand_size: Size) -> List<Size> {
  require hand_size <= queue_count
  claim result.size == hand_size
  claim every queue in result { queue < queue_count }
  claim result.all_distinct(queue => queue)

  // This is Floyd's sampling, which needs no deck and never draws again. Each draw is from a range
  // that's one longer than the last, so the top of that range can't be in the hand yet.
  var rng = random.new(siphash.siphash13(key, 0, caller)), hand = List<Size>()
  hand.reserve(hand_size)
  for top in queue_count - hand_size..queue_count {
    invariant every queue in hand { queue < top }

    drawn = rng.below(top + 1)
    hand.push(if hand.has(drawn) { top } else { drawn })
  }

  hand
}
