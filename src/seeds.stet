// Finds the short windows that the sources share with the samples that have no full match.
import masks
import parallel
import ./filter { Filter, Sweep, Window }
import ./packed { Packed }
import ./rolling { Width }
import ./slots { Slots }

// Boilerplate is everywhere and says little about an origin, so only a window's first few places
// are seeds. A rarer window beside it still gets it into a run.
pub const max_places_in_sources = 256
const max_places_in_sample = 4

// After any one edit, a sample of more than twice the width still has a whole window. A narrower
// one hits far more often, so it's only for the samples that need it.
pub const wide: Width = 8
pub const narrow: Width = 4

pub fn width_for(sample_size: Size) -> Width {
  if sample_size <= 2 * wide { narrow } else { wide }
}

// A sample or one of its pieces, with the outline that hits are first compared by.
pub data Outlined { codes: Packed, outline: List<u8> }

pub fn Outlined.new(take encoded: Packed) -> Outlined {
  Outlined { outline: encoded.sample_outline(), codes: encoded }
}

// A window's place in a sample, with the outlines of the eight tokens on either side of it.
pub data Use { before: u64, after: u64, sample: u32, at: u32 }

// A window's place in a source. Its uses are those from `first_use` to `end_use`.
pub data Hit { token: Size, first_use: u32, end_use: u32 }

pub type Seeds {
  pub readonly width: Width,
  pub readonly uses: List<Use>,  // Those of each window are together.
  by_key: Slots,

  // For each use, the first use of the window that's one token earlier in its sample, or `no_use`
  // if that isn't a use. A row of padding follows.
  earlier: List<u32>,

  windows: List<Window>,
  first_uses: List<u32>,  // This has the first use of each window.
}

// How many places each window has had, by its first use.
pub type Places { counts: List<u16> }

// The windows that have room for more places. The others would be most of the hits.
pub type Wanted { filter: Filter, places: Places, count: Size }

const no_use = u32.max_value()
const row_size = 32

pub fn Seeds.new(width: Width, samples: [Outlined]) -> Seeds {
  spots = parallel.filled_by(samples.size, i => spots_in(samples[i].codes, u32(i), width)).flatten()
  (by_key, order) = slots.group(spots, spot => spot.key)
  uses = parallel.map(order, i => {
    (spot, outline) = (spots[i], samples[spots[i].sample].outline)
    before = outline.load_le64(packed.margin + spot.at - 8)
    after = outline.load_le64(packed.margin + spot.at + width)
    Use { before, after, sample: spot.sample, at: spot.at }
  })

  var first_uses = List<u32>(), first_by_spot = List.filled(spots.size, no_use)
  for slot in by_key.all {
    if slot.end != 0 { first_uses.push(slot.start) }
    for i in order[Int(slot.start)..Int(slot.end)] { first_by_spot[i] = slot.start }
  }

  earlier = parallel.filled_by(uses.size + row_size, n => {
    i = Int(order.get(n) else return no_use)
    is_next = spots[i].at > 0 and spots[i - 1].at + 1 == spots[i].at
    if is_next { first_by_spot[i - 1] } else { no_use }
  })

  windows = parallel.map(first_uses, first => {
    Window.of(samples[uses[first].sample].codes.bytes()[uses[first].at..][..width])
  })

  Seeds { width, uses, by_key, earlier, windows, first_uses }
}

pub fn Seeds.no_places(self) -> Places { Places { counts: List.filled(@uses.size, 0) } }

pub fn Seeds.wanted(self, take places: Places) -> Wanted {
  var windows = List<Window>()
  windows.reserve(@windows.size)
  for i, window in @windows {
    if places.counts[@first_uses[i]] < max_places_in_sources { windows.push(window) }
  }

  Wanted { filter: Filter(@width, windows), places, count: windows.size }
}

pub fn Wanted.is_empty(self) -> Bool { @count == 0 }

data Spot { key: u64, sample: u32, at: u32 }

// Returns the first few places of each of a sample's windows.
fn spots_in(sample: Packed, index: u32, width: Width) -> List<Spot> {
  var spots = List<Spot>(), counts = Map<u64, Int>()
  spots.reserve_exact(sample.size)
  rolling.each_window(sample.bytes(), width, (at, hash) => {
    key = window_key(sample, at, width, hash)
    edit count = counts.get_or_insert(key, 0)
    count += 1
    if count <= max_places_in_sample { spots.push(Spot { key, sample: index, at: u32(at) }) }
  })

  spots
}

// Returns a hash that also tells apart the rare literals that share a packed byte.
inline fn window_key(text: Packed, start: Size, width: Width, hash: u64) -> u64 {
  var key = hash
  var rare = packed.rare_bits(text.padded.load_le64(packed.margin + start)) <<% (64 - 8 * width)
  while rare != 0 {
    at = start + rare.trailing_zeros() / 8 - (8 - width)
    key = (key ^ u64(text.code(at))).rotate_left(32) *% 0xd6e8_feb8_6659_fd93
    rare &= rare - 1
  }

  key
}

// Calls `visit` with the index of each use of a hit, apart from those that only continue a seed of
// the hit before it, and so are in the same run.
pub inline fn Seeds.each_new_use(self, hit: Hit, previous: Hit, visit: fn(Size)) {
  continued = if previous.token + 1 == hit.token { previous.first_use } else { no_use - 1 }
  for first in Int(hit.first_use)..Int(hit.end_use) by row_size {
    row = @earlier[first..][..row_size]
    in_slot = (u64(1) << min(Int(hit.end_use) - first, row_size)) - 1
    var left = u64(masks.bitmask_x32(k => row[k] != continued)) & in_slot
    while left != 0 {
      visit(first + masks.first_set_bit(left))
      left = masks.clear_first_set_bit(left)
    }
  }
}

pub inline fn Seeds.prefetch(self, hit: Hit) {
  @earlier.prefetch(hit.first_use)
  @earlier.prefetch(Int(hit.first_use) + row_size - 1)
  @uses.prefetch(hit.first_use)
}

// Returns each source's hits, in order. They include any that `admit` would keep, even if it's
// given some earlier sources' hits first.
pub simd fn Seeds.find(self, wanted: Wanted, sources: [Packed]) -> List<List<Hit>> {
  var places = copy wanted.places.counts, sweep = Sweep(), keys = List<u64>(), found = List<Hit>()
  List.filled_by(sources.size, index => {
    source = sources[index]
    if sources.get(index + 1) is some(next) {
      for at in 0..min(next.size, 1024) by 64 { next.padded.prefetch(at) }
    }

    found.clear()
    wanted.filter.each_batch(source.bytes(), edit sweep, batch => {
      keys.clear()
      for hit in batch {
        key = window_key(source, hit.start, @width, hit.hash)
        @by_key.prefetch(key)
        keys.push(key)
      }

      var count = found.size
      first = count
      found.grow_by(batch.size, Hit { token: 0, first_use: 0, end_use: 0 })
      for i, key in keys {
        slot = @by_key.get(key)
        places.prefetch(Int(slot.start))
        found[count] = Hit { token: batch[i].start, first_use: slot.start, end_use: slot.end }
        count += Int(slot.end != 0)
      }

      found.truncate(first + keep_first_places(edit found[first..count], edit places))
    })

    copy found
  })
}

// Moves the hits that have room to the front, and returns how many they are.
inline fn keep_first_places(edit hits: [Hit], edit places: [u16]) -> Size {
  var count: Size = 0
  for i in 0..hits.size {
    hit = hits[i]
    has_room = places[hit.first_use] < max_places_in_sources
    places[hit.first_use] += u16(has_room)
    hits[count] = hit
    count += Int(has_room)
  }

  count
}

// Keeps the hits that are among their windows' first places. Call it for each source in turn.
pub fn Places.admit(edit self, edit hits: List<Hit>) {
  count = keep_first_places(edit hits, edit @counts)
  hits.truncate(count)
}
