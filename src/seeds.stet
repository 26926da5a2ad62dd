// Finds the short windows that the sources share with the samples that have no full match.
import parallel
import ./packed { Packed }
import ./rolling { Filter, Width }
import ./slots { Slots }

// Boilerplate is everywhere and says little about an origin, so only a window's first few places
// are seeds. A rarer window beside it still gets it into a run.
pub const max_places_in_sources = 256
const max_places_in_sample = 4

// A window's place in a sample, with the outlines of the eight tokens on either side of it.
pub data Use { before: u64, after: u64, sample: u32, at: u32 }

// A window's place in a source. Its uses are those from `first_use` to `end_use`.
pub data Hit { token: Size, first_use: u32, end_use: u32 }

pub type Seeds {
  pub readonly width: Width,
  pub readonly uses: Slots<Use>,
  windows: List<(u64, u32)>,  // The hash and the first use of each that has room for more places.
  filter: Filter,             // This has those hashes.
  places: List<u16>,          // How many places each window has had, by its first use.
}

pub fn Seeds.new(width: Width, samples: [Packed]) -> Seeds {
  by_sample = parallel.filled_by(samples.size, index => uses_in(samples[index], u32(index), width))
  uses = Slots<Use>.new(by_sample.flatten())
  var windows = List<(u64, u32)>()
  for slot in uses.all {
    if slot.end == 0 { continue }
    use = uses.items[slot.start]
    windows.push((rolling.hash_of(samples[use.sample].bytes()[use.at..][..width]), slot.start))
  }

  var seeds = Seeds {
    width,
    uses,
    windows,
    filter: Filter(windows.size),
    places: List.filled(uses.items.size, 0),
  }

  seeds.drop_full_windows()
  seeds
}

// Returns the first few uses of each of a sample's windows, with its key.
fn uses_in(sample: Packed, index: u32, width: Width) -> List<(u64, Use)> {
  outline = sample.sample_outline()
  var uses = List<(u64, Use)>(), counts = Map<u64, Int>()
  rolling.each_window(sample.bytes(), width, (at, hash) => {
    key = window_key(sample, at, width, hash)
    edit count = counts.get_or_insert(key, 0)
    count += 1
    if count > max_places_in_sample { return }

    before = outline.load_le64(packed.margin + at - 8)
    after = outline.load_le64(packed.margin + at + width)
    uses.push((key, Use { before, after, sample: index, at: u32(at) }))
  })

  uses
}

// Returns a hash that also tells apart the rare literals that share a packed byte.
inline fn window_key(text: Packed, start: Size, width: Width, hash: u64) -> u64 {
  var key = hash
  var rare = packed.rare_bits(text.padded.load_le64(packed.margin + start)) <<% (64 - 8 * width)
  while rare != 0 {
    at = start + rare.trailing_zeros() / 8 - (8 - width)
    key = (key ^ u64(text.code(at))).rotate_left(32) *% 0xd6e8_feb8_6659_fd93
    rare &= rare - 1
  }

  key
}

pub fn Seeds.is_exhausted(self) -> Bool { @windows.is_empty() }

// Returns each source's hits, in order. They include any that `admit` would keep, even if it's
// given some earlier sources' hits first.
pub simd fn Seeds.find(self, sources: [Packed]) -> List<List<Hit>> {
  var places = copy @places
  sources.map(source => {
    var hits = List<Hit>()
    @filter.each_hit(source.bytes(), @width, (token, hash) => {
      slot = @uses.all[@uses.position(window_key(source, token, @width, hash))]
      if slot.end != 0 and places[slot.start] < max_places_in_sources {
        places[slot.start] += 1
        hits.push(Hit { token, first_use: slot.start, end_use: slot.end })
      }
    })

    hits
  })
}

// Keeps the hits that are among their windows' first places. Call it for each source in turn.
pub fn Seeds.admit(edit self, edit hits: List<Hit>) {
  var count: Size = 0
  for i in 0..hits.size {
    hit = hits[i]
    has_room = @places[hit.first_use] < max_places_in_sources
    @places[hit.first_use] += u16(has_room)
    hits[count] = hit
    count += Int(has_room)
  }

  hits.truncate(count)
}

// Stops looking for the windows that have all their places, which are most of the hits.
pub fn Seeds.drop_full_windows(edit self) {
  @windows.retain(((_, first_use)) => @places[first_use] < max_places_in_sources)
  @filter.clear()
  for (hash, _) in @windows { @filter.add(hash) }
}
