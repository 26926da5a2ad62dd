// Why a probe finds each hash's slot, and no item takes another's place in the order.
part of slots

spec fn passes_others(all: [Slot], shift: Shift, hash: u64, end: Int) -> Bool {
  hash >> shift < all.size and every at, slot in all {
    if is_passed(Int(hash >> shift), at, end) { slot.end != 0 and slot.hash != hash }
  }
}

spec fn leads_to(all: [Slot], shift: Shift, hash: u64, at: Int) -> Bool {
  opaque

  claim if result { 0 <= at < all.size }

  0 <= at < all.size
    and all[at].end != 0
    and all[at].hash == hash
    and passes_others(all, shift, hash, at)
}

// How many items have their slots before this position.
spec fn count_below(positions: [Size], at: Int) -> Int {
  require at <= (1 << 56) + 1
  decreases max(at, 0)
  claim result >= 0

  if at <= 0 { 0 } else { count_below(positions, at - 1) + positions.count_of(at - 1) }
}

spec fn end_of(positions: [Size], at: Size) -> Int {
  if positions.count_of(at) == 0 { 0 } else { count_below(positions, at + 1) }
}

// Where item `i` goes.
spec fn rank(positions: [Size], i: Int) -> Int {
  opaque
  at = positions.get(i) else return 0
  count_below(positions, at + 1) - positions[i..].count_of(at)
}

proof fn counts_grow(positions: [Size], at: Size, later: Size) {
  require at <= later
  decreases later
  claim count_below(positions, at) <= count_below(positions, later)

  if at < later { counts_grow(positions, at, later - 1) }
}

proof fn ranks_differ(positions: [Size], i: Int, later: Int) {
  require 0 <= i < later < positions.size
  claim rank(positions, i) != rank(positions, later)

  (one, other) = (positions[i], positions[later])
  if one == other {
    unfold rank(positions, later)
  } else {
    counts_grow(positions, min(one, other) + 1, max(one, other))
  }
}
