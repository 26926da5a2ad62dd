// Groups items by a hash, for tables that are built once and then read millions of times.
part proofs/slots

import ./fingerprint { Shift }

// The items that have one hash are those from `start` to `end`. A slot that's free has none.
pub data Slot { hash: u64 = 0, start: u32 = 0, end: u32 = 0 }

pub type Slots { pub readonly all: List<Slot>, shift: Shift }
  claim wraps(@all.size)

// What the item this far ahead will need is fetched early.
const lookahead = 16

// Returns the slots, and the order to put the items in. Those of each hash keep the order they had.
pub inline fn group<T>(items: [T], hash_of: fn(T) -> u64) -> (Slots, List<u32>) {
  // Each item is among those that its hash gets.
  claim every i, item in items {
    any at, index in result.1 { index == i and result.0.covers(hash_of(item), at) }
  }

  index_bits = u64(items.size + items.size / 4 + 1).bit_width()
  var slots = Slots { all: List.filled(1 << index_bits, Slot {}), shift: 64 - index_bits }
  var positions = List<Size>()
  positions.reserve_exact(items.size)
  for i, item in items {
    // A probe for each earlier item's hash still ends at that item's slot.
    invariant positions.size == i and slots.all.size == 1 << index_bits
    invariant every done in 0..i {
      leads_to(slots.all, slots.shift, hash_of(items[done]), positions[done])
    }

    if items.get(i + lookahead) is some(later) { slots.prefetch(hash_of(later)) }
    positions.push(slots.count_one(hash_of(item)))
  }

  order = arrange(edit slots.all, positions)
  prove every i, item in items {
    order.get(rank(positions, i)) is some(index)
      and index == i
      and slots.covers(hash_of(item), rank(positions, i))
  }

  (slots, order)
}

// Adds 1 to the `end` of this hash's slot, and returns its position.
inline fn Slots.count_one(edit self, hash: u64) -> Size {
  claim result < @all.size and leads_to(@all, @shift, hash, result)
  claim @all.size == old @all.size
    and every at, slot in @all { slot.end == (old @all)[at].end + Int(at == result) }
  claim every other: u64 {
    every at in 0..@all.size {
      if leads_to(old @all, @shift, other, at) { leads_to(@all, @shift, other, at) }
    }
  }

  at = @position(hash)
  @all[at] = Slot { hash, end: @all[at].end + 1 }
  at
}

// Turns the slots' counts into ranges, and returns the order that puts each item in its slot's.
inline fn arrange(edit all: [Slot], positions: [Size]) -> List<u32> {
  proved require every at, slot in all { slot.end == positions.count_of(at) }
  claim every at, slot in all {
    slot.hash == (old all)[at].hash and (slot.end == 0) == ((old all)[at].end == 0)
  }

  claim every i, at in positions {
    at < all.size
      and all[at].start <= rank(positions, i) < min(Int(all[at].end), result.size)
      and result[rank(positions, i)] == i
  }

  var total: u32 = 0, order = List.filled(positions.size, u32(0))
  for at, edit slot in all {
    // Each earlier slot is empty, at the end of its group. The later ones still have their counts.
    invariant total == count_below(positions, at)
    invariant every n, other in all {
      if n < at {
        other.hash == (old all)[n].hash
          and other.start == other.end
          and other.end == end_of(positions, n)
      } else {
        other == (old all)[n]
      }
    }

    total += slot.end
    end = total * u32(slot.end != 0)
    (slot.start, slot.end) = (end, end)
  }

  for i, at in reverse positions {
    invariant every n, slot in all {
      slot.hash == (old all)[n].hash
        and slot.end == end_of(positions, n)
        and slot.start == slot.end - positions[i..].count_of(n)
    }

    if i >= lookahead { all.prefetch(positions[i - lookahead]) }
    all[at].start -= 1
    prove all[at].start == rank(positions, i)

    prove every done in i + 1..positions.size { rank(positions, done) != rank(positions, i) } by {
      ranks_differ(positions, i, done)
    }

    order[all[at].start] = u32(i)
  }

  order
}

// Returns the position of the slot that has this hash, or else of a free one.
inline fn Slots.position(self, hash: u64) -> Size {
  claim result < @all.size and (@all[result].end == 0 or @all[result].hash == hash)
  claim passes_others(@all, @shift, hash, result)

  var at = Int(hash >> @shift)
  while min(@all[at].hash ^ hash, u64(@all[at].end)) != 0 {
    invariant at == hash >> @shift or passes_others(@all, @shift, hash, at)

    prove @all[at].hash != hash
    at = (at + 1) & (@all.size - 1)
  }

  at
}

// Whether the item at `index` is among those that this hash gets.
pub spec fn Slots.covers(self, hash: u64, index: Int) -> Bool {
  opaque
  any at, slot in @all {
    leads_to(@all, @shift, hash, at) and slot.start <= index < slot.end
  }
}

// Whether a probe that begins at `first`, and may wrap around, passes `at` before it gets to `end`.
pub spec fn is_passed(first: Int, at: Int, end: Int) -> Bool {
  if first <= end { first <= at < end } else { first <= at or at < end }
}

// Whether masking takes each position of a table to the next, and the last to the first.
pub spec fn wraps(size: Int) -> Bool {
  0 < size <= 1 << 56 and every at in 0..size {
    (at + 1) & (size - 1) == if at + 1 == size { 0 } else { at + 1 }
  }
}

pub inline fn Slots.get(self, hash: u64) -> Slot {
  claim every index: Size {
    if @covers(hash, index) { result.start <= index < result.end }
  }

  at = @position(hash)

  @all[at]
}

pub inline fn Slots.prefetch(self, hash: u64) { @all.prefetch(Int(hash >> @shift)) }

test "each hash has its own items, in order" (items: List<u8>) {
  (slots, order) = group(items, item => u64(item % 16) << 58)
  for key in 0..17 {
    slot = slots.get(u64(key) << 58)
    expect order[Int(slot.start)..Int(slot.end)].map(i => items[i])
      == items.filter(item => item % 16 == key)
  }
}
