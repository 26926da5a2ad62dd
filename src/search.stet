// Finds every place in a source whose codes are those of a whole sample.
//
// A sample's rarest window is its anchor, and one pass of the rolling hash looks for all the
// anchors of one width. At a hit, src/pattern.stet compares the codes.
part proofs/search

import parallel
import ./codes { Code }
import ./filter { Filter, Hit, Sweep, Window, batch_size }
import ./fingerprint { byte_in }
import ./packed { Packed }
import ./pattern { Match, Pattern, has_match, max_short_size }
import ./rolling { Width, window_hash }
import ./slots { Slots }

// The window that begins `offset` tokens into a sample. It has the outlines of up to eight tokens
// on either side, with masks for how many there are, which spare most hits a look at the sample.
data Anchor {
  sample: Size,
  offset: Size,
  before: u64,
  before_mask: u64,
  after: u64,
  after_mask: u64,
}

type Anchors { filter: Filter, by_hash: Slots, all: List<Anchor> }

pub type Searcher { patterns: List<Pattern>, anchors: List<Anchors> }
  // Each sample that has tokens has an anchor.
  claim every i, sample in @patterns {
    sample.codes.is_empty() or any anchors in @anchors { anchors.have(i, sample.codes) }
  }

// With these, four passes are enough for any mix of samples.
const widths: [Width; 4] = [8, 4, 2, 1]

// A sample that has no tokens isn't looked for.
pub fn Searcher.new(samples: [Packed]) -> Searcher {
  claim result.is_for(samples)

  by_width = parallel.map(widths[..2], width => Frequencies(width, samples))
  offsets = parallel.map(samples, sample => {
    rarest_window(sample.bytes(), anchor_width(sample) else return 0, by_width)
  })

  var anchors = List<Anchors>()
  for at, width in widths {
    invariant every i, sample in samples {
      if anchor_width(sample) is some(its_width) and widths[..at].has(its_width) {
        any each in anchors { each.have(i, sample.all) }
      }
    }

    anchors.push(Anchors(width, samples, offsets) else continue)
  }

  Searcher {
    patterns: parallel.map(samples, sample => Pattern(sample.unpack(0, sample.size))),
    anchors,
  }
}

pub spec fn Searcher.is_for(self, samples: [Packed]) -> Bool {
  @patterns.size == samples.size and every i, sample in samples { @patterns[i].codes == sample.all }
}

// Whether the source has a sample's codes from `start` on.
pub spec fn Searcher.is_at(self, sample: Int, source: [Code], start: Int) -> Bool {
  0 <= sample < @patterns.size and @patterns[sample].is_at(source, start)
}

pub spec fn Searcher.are_true(self, found: [Match], source: [Code]) -> Bool {
  every one in found { @is_at(one.sample, source, one.start) }
}

pub spec fn Searcher.is_empty(self, sample: Int) -> Bool {
  not (0 <= sample < @patterns.size) or @patterns[sample].codes.is_empty()
}

// Whether `found` has each of a sample's matches that start from `first` to `end`.
pub spec fn Searcher.are_found(
  self,
  sample: Int,
  source: [Code],
  first: Int,
  end: Int,
  found: [Match],
) -> Bool {
  every start in first..end {
    if @is_at(sample, source, start) { has_match(found, sample, start) }
  }
}

fn anchor_width(sample: Packed) -> Width? { widths.first_where(width => width <= sample.size) }

// Returns none if no sample's anchor has this width.
fn Anchors.new(width: Width, samples: [Packed], offsets: [Size]) -> Anchors? {
  claim every index, sample in samples {
    if anchor_width(sample) == width { result is some(anchors) and anchors.have(index, sample.all) }
  }

  var windows = List<Window>(), all = List<Anchor>()
  for index, sample in samples {
    invariant windows.size == all.size
    invariant every done in 0..index {
      anchor_width(samples[done]) != width
        or any i, anchor in all { anchor.is_of(done, samples[done].all, windows[i], width) }
    }

    if anchor_width(sample) != width { continue }
    (anchor, window) = Anchor.at(index, sample, offsets[index], width)
    windows.push(window)
    all.push(anchor)
  }

  if windows.is_empty() { return none }
  (by_hash, order) = slots.group(windows, window => window.hash)
  anchors = Anchors { filter: Filter(width, windows), by_hash, all: order.map(i => all[i]) }

  anchors
}

fn Anchor.at(index: Size, sample: Packed, offset: Size, width: Width) -> (Anchor, Window) {
  claim result.0.is_of(index, sample.all, result.1, width)

  bytes = sample.bytes()[offset..][..width]
  proof rolling.same_bytes_same_hash(bytes, 0, packed.bytes_of(sample.all), offset, width)
  (before, after) = sample.outlines_around(offset, width)
  before_mask = ~first_bytes(8 - min(offset, 8))
  after_mask = first_bytes(min(sample.size - offset - width, 8))
  (Anchor { sample: index, offset, before, before_mask, after, after_mask }, Window.of(bytes))
}

fn first_bytes(count: Int) -> u64 {
  require 0 <= count <= 8
  claim every k in 0..8 {
    byte_in(if k < count { ~result } else { result }, k) == 0
  } by bits

  if count == 8 { u64.max_value() } else { (u64(1) << (8 * count)) - 1 }
}

// Roughly how often each window is in the samples, which is a guide to how often it's in the
// sources.
type Frequencies { width: Width, counts: List<u8>, shift: Int }

fn Frequencies.new(width: Width, samples: [Packed]) -> Frequencies {
  index_bits = u64(samples.sum(sample => sample.size) + 1).bit_width()
  var counts = List.filled(1 << index_bits, u8(0))
  for sample in samples {
    rolling.each_window(sample.bytes(), width, (_, hash) => {
      edit count = counts[Int(hash >> (64 - index_bits))]
      count = count.saturating_add(1)
    })
  }

  Frequencies { width, counts, shift: 64 - index_bits }
}

inline fn Frequencies.count(self, hash: u64) -> Int { @counts[Int(hash >> @shift)] }

// Returns the window's start. Of those that are as rare, the one with the rarest end
// wins. One that's too narrow for any frequencies is taken to be rarer if it has fewer names.
fn rarest_window(bytes: [u8], width: Width, by_width: [Frequencies]) -> Size {
  var best: Size = 0, least = Int.max_value()
  is_counted = by_width.any(frequencies => frequencies.width <= width)
  rolling.each_window(bytes, width, (start, hash) => {
    var cost = if is_counted {
      0
    } else {
      bytes[start..][..width].count(byte => byte >= packed.first_name)
    }

    for frequencies in by_width {
      if frequencies.width <= width {
        cost = 256 * cost + frequencies.count(hash <<% (8 * (width - frequencies.width)))
      }
    }

    if cost < least { (best, least) = (start, cost) }
  })

  best
}

// `source` is the stretch that `bytes` ends with. Each sample's matches in it are in order, and may
// overlap.
pub simd fn Searcher.matches(
  self,
  source: [Code],
  bytes: Packed,
  edit sweep: Sweep,
) -> List<Match> {
  proved require source.size <= bytes.size, source == bytes.all[bytes.size - source.size..]
  claim @are_true(result, source)

  // None is missed.
  claim every sample in 0..@patterns.size {
    @is_empty(sample) or @are_found(sample, source, 0, source.size, result)
  }

  var finds = Finds {}
  for i, anchors in @anchors {
    invariant every done in @anchors[..i] { @has_all(done, source, finds.all) }

    @search(anchors, source, bytes, edit sweep, edit finds)
  }

  take finds.all
}

// The matches so far. They include all that start in the range that `settled` has for a sample.
data Finds { all: List<Match> = [], settled: Map<Size, (Size, Size)> = Map() }

// One pass of the hash, which finds the matches of the samples that have these anchors.
inline fn Searcher.search(
  self,
  anchors: Anchors,
  source: [Code],
  bytes: Packed,
  edit sweep: Sweep,
  edit finds: Finds,
) {
  proved require source.size <= bytes.size, source == bytes.all[bytes.size - source.size..]
  proved require @is_right(finds, source)
  claim @is_right(finds, source) and (old finds.all).is_prefix_of(finds.all)
  claim @has_all(anchors, source, finds.all)

  skipped = bytes.size - source.size
  stretch = bytes.bytes()[skipped..]
  prove stretch == packed.bytes_of(source)
  window_count = source.size - anchors.filter.width + 1
  var candidates = List<Match>()
  for first in 0..window_count by batch_size {
    end = min(first + batch_size, window_count)
    count = anchors.filter.scan(stretch, first, end, edit sweep)
    hits = sweep.hits[..count]
    @propose(anchors, hits, bytes, skipped, edit candidates)
    spec before = finds.all
    @confirm(candidates, source, edit finds)
    proof @batch_is_done(
      anchors, hits, bytes.all, skipped, first, end, candidates, before, finds.all,
    )
  }

  proof @pass_is_done(anchors, source, finds.all)
}

// Lists the places that the hits' anchors point to, unless the tokens around them rule that out.
inline fn Searcher.propose(
  self,
  anchors: Anchors,
  hits: [Hit],
  bytes: Packed,
  skipped: Size,
  edit candidates: List<Match>,
) {
  claim every hit in hits {
    anchors.are_proposed(hit, anchors.all.size, bytes.all, skipped, candidates)
  }

  candidates.clear()
  for hit in hits { anchors.by_hash.prefetch(hit.hash) }
  for i, hit in hits {
    invariant every done in hits[..i] {
      anchors.are_proposed(done, anchors.all.size, bytes.all, skipped, candidates)
    }

    (before, after) = bytes.outlines_around(skipped + hit.start, anchors.filter.width)
    slot = anchors.by_hash.get(hit.hash)
    for k, anchor in anchors.all[Int(slot.start)..Int(slot.end)] {
      invariant anchors.are_proposed(hit, slot.start + k, bytes.all, skipped, candidates)

      unlike = ((anchor.before ^ before) & anchor.before_mask)
        | ((anchor.after ^ after) & anchor.after_mask)
      proof anchor.is_not_ruled_out(
        bytes.all,
        skipped + hit.start,
        anchors.filter.width,
        before,
        after,
      )
      if unlike != 0 or hit.start < anchor.offset { continue }
      @patterns.prefetch(anchor.sample)
      candidates.push(Match { sample: anchor.sample, start: hit.start - anchor.offset })
    }
  }
}

// Adds the candidates that are matches, unless they're there already.
inline fn Searcher.confirm(self, candidates: [Match], source: [Code], edit finds: Finds) {
  proved require @is_right(finds, source)
  claim @is_right(finds, source) and (old finds.all).is_prefix_of(finds.all)
  claim @are_confirmed(candidates, source, finds.all)

  for candidate in candidates { @patterns[candidate.sample].codes.prefetch(0) }
  for i, candidate in candidates {
    invariant @is_right(finds, source) and (old finds.all).is_prefix_of(finds.all)
    invariant @are_confirmed(candidates[..i], source, finds.all)

    sample = @patterns[candidate.sample]
    if not sample.may_be_at(source, candidate.start) { continue }
    if sample.codes.size <= max_short_size {
      finds.all.push(candidate)
      continue
    }

    if finds.settled.get(candidate.sample) is some((start, end))
        and start <= candidate.start < end {
      continue
    }

    unsettled = sample.follow(source, candidate, edit finds.all)
    finds.settled[candidate.sample] = (candidate.start, unsettled)
  }
}
