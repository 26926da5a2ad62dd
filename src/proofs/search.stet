// Why a match gets past the filter, the table of anchors and the outlines.
part of search

// Whether the tokens from `start` on have this outline, in the bytes that the mask keeps.
spec fn has_outline(all: [Code], start: Int, outline: u64, mask: u64) -> Bool {
  every k in 0..8 {
    byte_in(mask, k) == 0
      or (all.get(start + k) is some(code)
        and byte_in(outline, k) == min(packed.byte_of(code), packed.first_name))
  }
}

// Whether the window at `start` has this anchor's outlines around it.
spec fn Anchor.fits(self, all: [Code], start: Int, width: Int) -> Bool {
  opaque
  has_outline(all, start - 8, @before, @before_mask)
    and has_outline(all, start + width, @after, @after_mask)
}

spec fn Anchor.is_of(self, index: Int, sample: [Code], window: Window, width: Width) -> Bool {
  opaque
  @sample == index
    and window.is_at(packed.bytes_of(sample), @offset, width)
    and @fits(sample, @offset, width)
}

// Whether anchor `at` is one of this sample, and the filter and the table lead to it.
spec fn Anchors.has_at(self, at: Int, index: Int, sample: [Code]) -> Bool {
  0 <= at < @all.size and any window in @filter.wanted {
    @all[at].is_of(index, sample, window, @filter.width) and @by_hash.covers(window.hash, at)
  }
}

spec fn Anchors.have(self, index: Int, sample: [Code]) -> Bool {
  opaque
  any at in 0..@all.size { @has_at(at, index, sample) }
}

// Whether there's a candidate for each of the first `count` anchors that this hit may be.
spec fn Anchors.are_proposed(
  self,
  hit: Hit,
  count: Int,
  all: [Code],
  skipped: Int,
  candidates: [Match],
) -> Bool {
  every at, anchor in @all {
    if at < count
        and @by_hash.covers(hit.hash, at)
        and hit.start >= anchor.offset
        and anchor.fits(all, skipped + hit.start, @filter.width) {
      has_match(candidates, anchor.sample, hit.start - anchor.offset)
    }
  }
}

spec fn Searcher.are_confirmed(self, candidates: [Match], source: [Code], found: [Match]) -> Bool {
  every one in candidates {
    if @is_at(one.sample, source, one.start) { has_match(found, one.sample, one.start) }
  }
}

spec fn Searcher.is_right(self, finds: Finds, source: [Code]) -> Bool {
  @are_true(finds.all, source) and every sample, range in finds.settled {
    @are_found(sample, source, range.0, range.1, finds.all)
  }
}

// Whether `found` has each match whose anchor is one of these, and starts before `end`.
spec fn Searcher.has_found(
  self,
  anchors: Anchors,
  source: [Code],
  end: Int,
  found: [Match],
) -> Bool {
  every index, sample in @patterns {
    every at, anchor in anchors.all {
      if anchors.has_at(at, index, sample.codes) {
        @are_found(index, source, 0, end - anchor.offset, found)
      }
    }
  }
}

proof fn Anchor.is_not_ruled_out(
  self,
  all: [Code],
  start: Int,
  width: Int,
  before: u64,
  after: u64,
) {
  require packed.is_outline(before, all, start - 8), packed.is_outline(after, all, start + width)
  claim if @fits(all, start, width) {
    (@before ^ before) & @before_mask == 0 and (@after ^ after) & @after_mask == 0
  }

  masked_bytes_agree(@before, before, @before_mask)
  masked_bytes_agree(@after, after, @after_mask)
}

proof fn masked_bytes_agree(one: u64, other: u64, mask: u64) {
  claim if every k in 0..8 {
    byte_in(mask, k) == 0 or byte_in(one, k) == byte_in(other, k)
  } {
    (one ^ other) & mask == 0
  } by bits
}

// Where a sample matches, the source has its anchor.
proof fn Anchor.is_in_match(
  self,
  index: Int,
  sample: [Code],
  window: Window,
  width: Width,
  all: [Code],
  skipped: Int,
  start: Int,
) {
  require @is_of(index, sample, window, width), 0 <= skipped <= all.size
  require codes.appears(sample, sample.size, all[skipped..], start)
  claim @sample == index and window.is_at(packed.bytes_of(all[skipped..]), start + @offset, width)
  claim @fits(all, skipped + start + @offset, width)

  unfold @is_of(index, sample, window, width)
  (here, there) = (packed.bytes_of(sample), packed.bytes_of(all[skipped..]))

  rolling.same_bytes_same_hash(here, @offset, there, start + @offset, width)
}

proof fn Searcher.batch_is_done(
  self,
  anchors: Anchors,
  hits: [Hit],
  all: [Code],
  skipped: Int,
  first: Int,
  end: Int,
  candidates: [Match],
  before: [Match],
  found: [Match],
) {
  require 0 <= skipped <= all.size

  spec source = all[skipped..]

  require anchors.filter.are_hits(hits, packed.bytes_of(source), first, end)
  require every hit in hits {
    anchors.are_proposed(hit, anchors.all.size, all, skipped, candidates)
  }

  require @are_confirmed(candidates, source, found)
  require @has_found(anchors, source, first, before), before.is_prefix_of(found)

  claim @has_found(anchors, source, end, found)

  (bytes, width) = (packed.bytes_of(source), anchors.filter.width)
  prove every index, sample in @patterns {
    every at, anchor in anchors.all {
      every window in anchors.filter.wanted {
        every start in first - anchor.offset..end - anchor.offset {
          if anchor.is_of(index, sample.codes, window, width)
              and anchors.by_hash.covers(window.hash, at)
              and sample.is_at(source, start) {
            has_match(candidates, index, start)
          }
        }
      }
    }
  } by {
    anchor.is_in_match(index, sample.codes, window, width, all, skipped, start)
    prove any hit in hits {
      hit.start == start + anchor.offset and hit.hash == window.hash
    }
  }
}

// No match has its anchor past the last window.
proof fn Searcher.pass_is_done(self, anchors: Anchors, source: [Code], found: [Match]) {
  require @has_found(anchors, source, source.size - anchors.filter.width + 1, found)
  claim @has_all(anchors, source, found)
}

// Whether `found` has every match of the samples that have these anchors.
spec fn Searcher.has_all(self, anchors: Anchors, source: [Code], found: [Match]) -> Bool {
  every index, sample in @patterns {
    if anchors.have(index, sample.codes) { @are_found(index, source, 0, source.size, found) }
  }
}
