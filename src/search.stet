// Finds every place in a source whose codes are those of a whole sample.
//
// A sample's rarest window is its anchor, and one pass of the rolling hash looks for all the
// anchors of one width. At a hit, the codes are compared outright. A long sample's are compared as
// in Knuth-Morris-Pratt, so that a table of zeros doesn't make the search start over at each item.
import parallel
import ./codes { Code }
import ./filter { Filter, Sweep, Window }
import ./packed { Packed }
import ./rolling { Width }
import ./slots { Slots }

pub data Match { sample: Size, start: Size }

// Up to this many codes are compared afresh at each hit.
const max_short_size = 256

// If the first n codes of a long sample have matched and the next doesn't, the last `fallback[n]`
// still do.
type Pattern { codes: List<Code>, fallback: List<Size> }

// The window that begins `offset` tokens into a sample. It has the outlines of up to eight tokens
// on either side, with masks for how many there are, which spare most hits a look at the sample.
data Anchor {
  sample: Size,
  offset: Size,
  before: u64,
  before_mask: u64,
  after: u64,
  after_mask: u64,
}

type Anchors { filter: Filter, by_hash: Slots, all: List<Anchor> }

pub type Searcher { patterns: List<Pattern>, anchors: List<Anchors> }

// With these, four passes are enough for any mix of samples.
const widths: [Width; 4] = [8, 4, 2, 1]

// A sample that has no tokens isn't looked for.
pub fn Searcher.new(samples: [Packed]) -> Searcher {
  tallies = parallel.map(widths[..2], width => Tally(width, samples))
  offsets = parallel.map(samples, sample => {
    rarest_window(sample.bytes(), anchor_width(sample) else return 0, tallies)
  })

  Searcher {
    patterns: parallel.map(samples, sample => Pattern(sample.unpack(0, sample.size))),
    anchors: widths.filter_map(width => Anchors(width, samples, offsets)),
  }
}

fn anchor_width(sample: Packed) -> Width? { widths.first_where(width => width <= sample.size) }

// Returns none if no sample's anchor has this width.
fn Anchors.new(width: Width, samples: [Packed], offsets: [Size]) -> Anchors? {
  var windows = List<Window>(), all = List<Anchor>()
  for index, sample in samples {
    if anchor_width(sample) != width { continue }
    offset = offsets[index]
    window = Window.of(sample.bytes()[offset..][..width])
    (before, after) = sample.outlines_around(offset, width)
    before_mask = ~first_bytes(8 - min(offset, 8))
    after_mask = first_bytes(min(sample.size - offset - width, 8))
    windows.push(window)
    all.push(Anchor { sample: index, offset, before, before_mask, after, after_mask })
  }

  if windows.is_empty() { return none }
  (by_hash, order) = slots.group(windows, window => window.hash)
  Anchors { filter: Filter(width, windows), by_hash, all: order.map(i => all[i]) }
}

fn first_bytes(count: Int) -> u64 {
  if count == 8 { u64.max_value() } else { (u64(1) << (8 * count)) - 1 }
}

// Roughly how often each window is in the samples, which is a guide to how often it's in the
// sources.
type Tally { width: Width, counts: List<u8>, shift: Int }

fn Tally.new(width: Width, samples: [Packed]) -> Tally {
  index_bits = u64(samples.sum(sample => sample.size) + 1).bit_width()
  var counts = List.filled(1 << index_bits, u8(0))
  for sample in samples {
    rolling.each_window(sample.bytes(), width, (_, hash) => {
      edit count = counts[Int(hash >> (64 - index_bits))]
      count = count.saturating_add(1)
    })
  }

  Tally { width, counts, shift: 64 - index_bits }
}

inline fn Tally.count(self, hash: u64) -> Int { @counts[Int(hash >> @shift)] }

// Returns the window's start. Of those that are as rare, the one with the rarest end
// wins.
fn rarest_window(bytes: [u8], width: Width, tallies: [Tally]) -> Size {
  var best: Size = 0, least = Int.max_value()
  rolling.each_window(bytes, width, (start, hash) => {
    var cost = 0
    for tally in tallies {
      if tally.width <= width {
        cost = 256 * cost + tally.count(hash <<% (8 * (width - tally.width)))
      }
    }

    if cost < least { (best, least) = (start, cost) }
  })

  best
}

fn Pattern.new(take encoded: List<Code>) -> Pattern {
  size = encoded.size
  var pattern = Pattern { codes: encoded, fallback: [] }
  if size <= max_short_size { return pattern }

  pattern.fallback = List.filled(size + 1, 0)
  for n in 1..size {
    pattern.fallback[n + 1] = pattern.step(pattern.fallback[n], pattern.codes[n])
  }

  pattern
}

// Returns how many codes match after `code`, given how many did before it.
inline fn Pattern.step(self, matched_before: Size, code: Code) -> Size {
  var matched = matched_before
  while codes.within(code, matched) != @codes[matched] {
    if matched == 0 { return 0 }
    matched = @fallback[matched]
  }

  matched + 1
}

// `source` is the stretch that `bytes` ends with. Each sample's matches in it are in order, and may
// overlap.
pub simd fn Searcher.matches(
  self,
  source: [Code],
  bytes: Packed,
  edit sweep: Sweep,
) -> List<Match> {
  first = bytes.size - source.size
  var found = List<Match>(), first_unsettled = Map<Size, Size>(), candidates = List<Match>()
  for anchors in @anchors {
    anchors.filter.each_batch(bytes.bytes()[first..], edit sweep, batch => {
      for hit in batch { anchors.by_hash.prefetch(hit.hash) }
      for hit in batch {
        (before, after) = bytes.outlines_around(first + hit.start, anchors.filter.width)
        slot = anchors.by_hash.get(hit.hash)
        for anchor in anchors.all[Int(slot.start)..Int(slot.end)] {
          unlike = ((anchor.before ^ before) & anchor.before_mask)
            | ((anchor.after ^ after) & anchor.after_mask)
          if unlike != 0 or hit.start < anchor.offset { continue }
          @patterns.prefetch(anchor.sample)
          candidates.push(Match { sample: anchor.sample, start: hit.start - anchor.offset })
        }
      }

      for candidate in candidates { @patterns[candidate.sample].codes.prefetch(0) }
      for candidate in candidates {
        (sample, start) = (candidate.sample, candidate.start)
        pattern = @patterns[sample]
        if start + pattern.codes.size > source.size { continue }
        if not starts_with(source[start..], pattern.codes.first_items(max_short_size)) { continue }
        if pattern.codes.size <= max_short_size {
          found.push(candidate)
          continue
        }

        edit unsettled = first_unsettled.get_or_insert(sample, 0)
        if start < unsettled { continue }
        unsettled = pattern.follow(source, start, at => found.push(Match { sample, start: at }))
      }

      candidates.clear()
    })
  }

  found
}

const row_size = 8

inline fn starts_with(source: [Code], sample: [Code]) -> Bool {
  require sample.size <= source.size, sample.size <= max_short_size

  if sample.size < row_size {
    return every i in 0..sample.size { codes.within(source[i], i) == sample[i] }
  }

  for step in 0..sample.size by row_size {
    first = min(step, sample.size - row_size)
    var difference: u32 = 0
    for k in 0..row_size {
      // As signed numbers, the codes of fixed tokens are below any reach.
      code = source[first + k]
      cut = if i32.wrap(code) > i32(first) + i32(k) { 0 } else { code }
      difference |= cut ^ sample[first + k]
    }

    if difference != 0 { return false }
  }

  true
}

// Calls `found` with each match from `hit` on, until so little is left matching that the hash can
// take over again. Returns the first start that it hasn't settled.
fn Pattern.follow(self, source: [Code], hit: Size, found: fn(Size)) -> Size {
  var matched: Size = 0
  for at in hit..source.size {
    matched = @step(matched, source[at])
    if matched == @codes.size {
      found(at + 1 - matched)
      matched = @fallback[matched]
    }

    start = at + 1 - matched
    if start > hit and matched < max_short_size / 2 { return start }
  }

  source.size
}
