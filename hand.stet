// Deals each caller its hand of queues.
import random
import siphash

// The key of the hash that deals the hands. Anyone who knows it can search for names whose hands
// cover a victim's.
pub type Secret = [u8; 16]

// Returns `hand_size` different numbers below `queue_count`. Every such set is equally likely, and
// the same arguments always give the same one.
pub fn deal(secret: Secret, caller: Str, queue_count: Size, hand_size: Size) -> List<Size> {
  require hand_size <= queue_count
  claim result.size == hand_size
  claim every queue in result { queue < queue_count }
  claim result.all_distinct(queue => queue)

  // This is Floyd's sampling, which needs no deck and never draws again. Each draw is from a range
  // that's one longer than the last, so the top of that range can't be in the hand yet.
  var rng = random.new(siphash.siphash13(secret, 0, caller)), hand = List<Size>()
  hand.reserve(hand_size)
  for top in queue_count - hand_size..queue_count {
    invariant every queue in hand { queue < top }

    drawn = rng.below(top + 1)
    hand.push(if hand.has(drawn) { top } else { drawn })
  }

  hand
}
