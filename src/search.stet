// Finds every place in a source whose codes are those of a whole sample.
//
// A sample's rarest window is its anchor, and one pass of the rolling hash looks for all the
// anchors of one width. At a hit, src/pattern.stet compares the codes.
import parallel
import ./codes { Code }
import ./filter { Filter, Sweep, Window }
import ./packed { Packed }
import ./pattern { Match, Pattern, max_short_size }
import ./rolling { Width }
import ./slots { Slots }

// The window that begins `offset` tokens into a sample. It has the outlines of up to eight tokens
// on either side, with masks for how many there are, which spare most hits a look at the sample.
data Anchor {
  sample: Size,
  offset: Size,
  before: u64,
  before_mask: u64,
  after: u64,
  after_mask: u64,
}

type Anchors { filter: Filter, by_hash: Slots, all: List<Anchor> }

pub type Searcher { patterns: List<Pattern>, anchors: List<Anchors> }

// With these, four passes are enough for any mix of samples.
const widths: [Width; 4] = [8, 4, 2, 1]

// A sample that has no tokens isn't looked for.
pub fn Searcher.new(samples: [Packed]) -> Searcher {
  claim result.is_for(samples)

  tallies = parallel.map(widths[..2], width => Tally(width, samples))
  offsets = parallel.map(samples, sample => {
    rarest_window(sample.bytes(), anchor_width(sample) else return 0, tallies)
  })

  Searcher {
    patterns: parallel.map(samples, sample => Pattern(sample.unpack(0, sample.size))),
    anchors: widths.filter_map(width => Anchors(width, samples, offsets)),
  }
}

pub spec fn Searcher.is_for(self, samples: [Packed]) -> Bool {
  @patterns.size == samples.size and every i, sample in samples { @patterns[i].codes == sample.all }
}

// Whether the source has a sample's codes from `start` on.
pub spec fn Searcher.is_at(self, sample: Int, source: [Code], start: Int) -> Bool {
  0 <= sample < @patterns.size and @patterns[sample].is_at(source, start)
}

pub spec fn Searcher.are_true(self, found: [Match], source: [Code]) -> Bool {
  every one in found { @is_at(one.sample, source, one.start) }
}

fn anchor_width(sample: Packed) -> Width? { widths.first_where(width => width <= sample.size) }

// Returns none if no sample's anchor has this width.
fn Anchors.new(width: Width, samples: [Packed], offsets: [Size]) -> Anchors? {
  var windows = List<Window>(), all = List<Anchor>()
  for index, sample in samples {
    if anchor_width(sample) != width { continue }
    offset = offsets[index]
    window = Window.of(sample.bytes()[offset..][..width])
    (before, after) = sample.outlines_around(offset, width)
    before_mask = ~first_bytes(8 - min(offset, 8))
    after_mask = first_bytes(min(sample.size - offset - width, 8))
    windows.push(window)
    all.push(Anchor { sample: index, offset, before, before_mask, after, after_mask })
  }

  if windows.is_empty() { return none }
  (by_hash, order) = slots.group(windows, window => window.hash)
  Anchors { filter: Filter(width, windows), by_hash, all: order.map(i => all[i]) }
}

fn first_bytes(count: Int) -> u64 {
  if count == 8 { u64.max_value() } else { (u64(1) << (8 * count)) - 1 }
}

// Roughly how often each window is in the samples, which is a guide to how often it's in the
// sources.
type Tally { width: Width, counts: List<u8>, shift: Int }

fn Tally.new(width: Width, samples: [Packed]) -> Tally {
  index_bits = u64(samples.sum(sample => sample.size) + 1).bit_width()
  var counts = List.filled(1 << index_bits, u8(0))
  for sample in samples {
    rolling.each_window(sample.bytes(), width, (_, hash) => {
      edit count = counts[Int(hash >> (64 - index_bits))]
      count = count.saturating_add(1)
    })
  }

  Tally { width, counts, shift: 64 - index_bits }
}

inline fn Tally.count(self, hash: u64) -> Int { @counts[Int(hash >> @shift)] }

// Returns the window's start. Of those that are as rare, the one with the rarest end
// wins.
fn rarest_window(bytes: [u8], width: Width, tallies: [Tally]) -> Size {
  var best: Size = 0, least = Int.max_value()
  rolling.each_window(bytes, width, (start, hash) => {
    var cost = 0
    for tally in tallies {
      if tally.width <= width {
        cost = 256 * cost + tally.count(hash <<% (8 * (width - tally.width)))
      }
    }

    if cost < least { (best, least) = (start, cost) }
  })

  best
}

// `source` is the stretch that `bytes` ends with. Each sample's matches in it are in order, and may
// overlap.
pub simd fn Searcher.matches(
  self,
  source: [Code],
  bytes: Packed,
  edit sweep: Sweep,
) -> List<Match> {
  claim @are_true(result, source)

  first = bytes.size - source.size
  var found = List<Match>(), first_unsettled = Map<Size, Size>(), candidates = List<Match>()
  for anchors in @anchors {
    anchors.filter.each_batch(bytes.bytes()[first..], edit sweep, batch => {
      for hit in batch { anchors.by_hash.prefetch(hit.hash) }
      for hit in batch {
        (before, after) = bytes.outlines_around(first + hit.start, anchors.filter.width)
        slot = anchors.by_hash.get(hit.hash)
        for anchor in anchors.all[Int(slot.start)..Int(slot.end)] {
          unlike = ((anchor.before ^ before) & anchor.before_mask)
            | ((anchor.after ^ after) & anchor.after_mask)
          if unlike != 0 or hit.start < anchor.offset { continue }
          @patterns.prefetch(anchor.sample)
          candidates.push(Match { sample: anchor.sample, start: hit.start - anchor.offset })
        }
      }

      @confirm(candidates, source, edit first_unsettled, edit found)
      candidates.clear()
    })
  }

  found
}

// Adds the candidates that are matches. A long sample's matches before `first_unsettled` have been
// added already.
inline fn Searcher.confirm(
  self,
  candidates: [Match],
  source: [Code],
  edit first_unsettled: Map<Size, Size>,
  edit found: List<Match>,
) {
  proved require @are_true(found, source)
  claim @are_true(found, source)

  for candidate in candidates { @patterns[candidate.sample].codes.prefetch(0) }
  for candidate in candidates {
    invariant @are_true(found, source)

    sample = @patterns[candidate.sample]
    if not sample.may_be_at(source, candidate.start) { continue }
    if sample.codes.size <= max_short_size {
      found.push(candidate)
      continue
    }

    edit unsettled = first_unsettled.get_or_insert(candidate.sample, 0)
    if candidate.start < unsettled { continue }
    unsettled = sample.follow(source, candidate, edit found)
  }
}
