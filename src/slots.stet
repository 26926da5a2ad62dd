// Lists of items by a hash, for tables that are built once and then read millions of times.
import ./fingerprint { Shift }

// The items that have one hash are those from `start` to `end`. A slot that's free has none.
pub data Slot { hash: u64 = 0, start: u32 = 0, end: u32 = 0 }

pub type Slots<T> { pub readonly all: List<Slot>, pub readonly items: List<T>, shift: Shift }

// What the pair this far ahead will need is fetched early.
const lookahead = 16

// The items of each hash stay in their order.
pub fn Slots.new<T: Plain>(pairs: [(u64, T)]) -> Slots<T> {
  index_bits = u64(pairs.size + pairs.size / 4 + 1).bit_width()
  var slots = Slots<T> {
    all: List.filled(1 << index_bits, Slot {}),
    items: pairs.map(pair => pair.1),
    shift: 64 - index_bits,
  }

  positions = List.filled_by(pairs.size, i => {
    if pairs.get(i + lookahead) is some((later, _)) { slots.prefetch(later) }
    at = slots.position(pairs[i].0)
    slots.all[at] = Slot { hash: pairs[i].0, end: slots.all[at].end + 1 }
    at
  })

  var total: u32 = 0
  for edit slot in slots.all {
    if slot.end == 0 { continue }
    total += slot.end
    (slot.start, slot.end) = (total, total)
  }

  for i, at in reverse positions {
    if i >= 2 * lookahead {
      slots.all.prefetch(positions[i - 2 * lookahead])
      slots.items.prefetch(Int(slots.all[positions[i - lookahead]].start) - 1)
    }

    slots.all[at].start -= 1
    slots.items[slots.all[at].start] = pairs[i].1
  }

  slots
}

// Returns the position of the slot that has this hash, or else of a free one.
pub inline fn Slots.position<T>(self, hash: u64) -> Size {
  var at = Int(hash >> @shift)
  while min(@all[at].hash ^ hash, u64(@all[at].end)) != 0 { at = (at + 1) & (@all.size - 1) }
  at
}

pub inline fn Slots.prefetch<T>(self, hash: u64) { @all.prefetch(Int(hash >> @shift)) }

pub inline fn Slots.items_at<T>(self, position: Size) -> [T] {
  @items[Int(@all[position].start)..Int(@all[position].end)]
}

test "each hash has its own items, in order" (pairs: List<(u8, Int)>) {
  slots = Slots<Int>.new(pairs.map(((key, item)) => (u64(key % 16) << 58, item)))
  for key in 0..17 {
    expect slots.items_at(slots.position(u64(key) << 58))
      == pairs.filter(pair => pair.0 % 16 == key).map(pair => pair.1)
  }
}
