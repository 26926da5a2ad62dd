// Groups items by a hash, for tables that are built once and then read millions of times.
import ./fingerprint { Shift }

// The items that have one hash are those from `start` to `end`. A slot that's free has none.
pub data Slot { hash: u64 = 0, start: u32 = 0, end: u32 = 0 }

pub type Slots { pub readonly all: List<Slot>, shift: Shift }

// What the item this far ahead will need is fetched early.
const lookahead = 16

// Returns the slots, and the order to put the items in. Those of each hash keep the order they had.
pub inline fn group<T>(items: [T], hash_of: fn(T) -> u64) -> (Slots, List<u32>) {
  index_bits = u64(items.size + items.size / 4 + 1).bit_width()
  var slots = Slots { all: List.filled(1 << index_bits, Slot {}), shift: 64 - index_bits }
  positions = List.filled_by(items.size, i => {
    if items.get(i + lookahead) is some(later) { slots.prefetch(hash_of(later)) }
    at = slots.position(hash_of(items[i]))
    slots.all[at] = Slot { hash: hash_of(items[i]), end: slots.all[at].end + 1 }
    at
  })

  var total: u32 = 0, order = List.filled(items.size, u32(0))
  for edit slot in slots.all {
    total += slot.end
    end = total * u32(slot.end != 0)
    (slot.start, slot.end) = (end, end)
  }

  for i, at in reverse positions {
    if i >= lookahead { slots.all.prefetch(positions[i - lookahead]) }
    slots.all[at].start -= 1
    order[slots.all[at].start] = u32(i)
  }

  (slots, order)
}

// Returns the position of the slot that has this hash, or else of a free one.
inline fn Slots.position(self, hash: u64) -> Size {
  var at = Int(hash >> @shift)
  while min(@all[at].hash ^ hash, u64(@all[at].end)) != 0 { at = (at + 1) & (@all.size - 1) }
  at
}

// Whether a probe that begins at `first`, and may wrap around, passes `at` before it gets to `end`.
pub spec fn is_passed(first: Int, at: Int, end: Int) -> Bool {
  if first <= end { first <= at < end } else { first <= at or at < end }
}

// Whether masking takes each position of a table to the next, and the last to the first.
pub spec fn wraps(size: Int) -> Bool {
  0 < size <= 1 << 56 and every at in 0..size {
    (at + 1) & (size - 1) == if at + 1 == size { 0 } else { at + 1 }
  }
}

pub proof fn power_of_two_wraps(bits: Int) {
  require 0 <= bits <= 64, 1 << bits <= 1 << 56
  claim wraps(1 << bits)

  cases bits
}

pub inline fn Slots.get(self, hash: u64) -> Slot { @all[@position(hash)] }

pub inline fn Slots.prefetch(self, hash: u64) { @all.prefetch(Int(hash >> @shift)) }

test "each hash has its own items, in order" (items: List<u8>) {
  (slots, order) = group(items, item => u64(item % 16) << 58)
  for key in 0..17 {
    slot = slots.get(u64(key) << 58)
    expect order[Int(slot.start)..Int(slot.end)].map(i => items[i])
      == items.filter(item => item % 16 == key)
  }
}
