// Finds every place in a source whose codes are those of a whole sample.
//
// A sample's first tokens are its anchor, and one pass of the rolling hash looks for all the
// anchors of one width. From a hit, the codes are compared as in Knuth-Morris-Pratt, so that a
// long table of zeros doesn't make the search start over at each of its items.
import ./codes { Code }
import ./document { Document }
import ./rolling { Width, WindowSet }

pub data Candidate { sample: Size, start: Size }

// If the first n codes have matched and the next doesn't, the last `fallback[n]` still do.
type Pattern { codes: [Code], fallback: List<Size> }

type Anchors { windows: WindowSet, samples_by_slot: List<List<Size>> }

pub type Searcher { patterns: List<Pattern>, anchors: List<Anchors> }

// A sample that has no tokens isn't looked for.
pub fn Searcher.new(samples: [Document]) -> Searcher {
  var by_width = Map<Width, List<Size>>()
  for index, sample in samples {
    if sample.codes.is_empty() { continue }
    by_width.get_or_insert(anchor_width(sample.codes.size), []).push(index)
  }

  Searcher {
    patterns: samples.map(sample => Pattern(sample.codes)),
    anchors: by_width.map((width, indexes) => Anchors(width, indexes, samples)),
  }
}

// Widths are powers of two, so that six passes are enough for any mix of samples.
fn anchor_width(size: Size) -> Width {
  require size > 0

  min(1 << (u64(size).bit_width() - 1), rolling.max_width)
}

fn Anchors.new(width: Width, indexes: [Size], samples: [Document]) -> Anchors {
  hashes = indexes.map(index => rolling.hash_of(samples[index].codes[..width]))
  windows = WindowSet(width, hashes)
  var samples_by_slot = List.filled(windows.slot_count(), List<Size>())
  for i, hash in hashes { samples_by_slot[windows.slot(hash)].push(indexes[i]) }
  Anchors { windows, samples_by_slot }
}

fn Pattern.new(encoded: [Code]) -> Pattern {
  var pattern = Pattern { codes: encoded, fallback: List.filled(encoded.size + 1, 0) }
  for n in 1..encoded.size {
    pattern.fallback[n + 1] = pattern.step(pattern.fallback[n], encoded[n])
  }

  pattern
}

// Returns how many codes match after `code`, given how many did before it.
inline fn Pattern.step(self, matched_before: Size, code: Code) -> Size {
  var matched = matched_before
  while codes.within(code, matched) != @codes[matched] {
    if matched == 0 { return 0 }
    matched = @fallback[matched]
  }

  matched + 1
}

// Each sample's candidates are in order, and may overlap.
pub fn Searcher.candidates(self, source: [Code]) -> List<Candidate> {
  var found = List<Candidate>(), first_unsettled = Map<Size, Size>()
  for anchors in @anchors {
    anchors.windows.each_hit(source, (hit, slot) => {
      for sample in anchors.samples_by_slot[slot] {
        edit unsettled = first_unsettled.get_or_insert(sample, 0)
        if hit < unsettled { continue }
        unsettled = @patterns[sample].follow(source, hit, anchors.windows.width, start => {
          found.push(Candidate { sample, start })
        })
      }
    })
  }

  found
}

// Calls `found` with each match from `hit` on, until less than an anchor is left matching, and the
// hash can take over again. Returns the first start that it hasn't settled.
fn Pattern.follow(self, source: [Code], hit: Size, width: Width, found: fn(Size)) -> Size {
  var matched: Size = 0
  for at in hit..source.size {
    matched = @step(matched, source[at])
    if matched == @codes.size {
      found(at + 1 - matched)
      matched = @fallback[matched]
    }

    start = at + 1 - matched
    if start > hit and matched < width { return start }
  }

  source.size
}
