// Carries a sample's runs on across its gaps, to pieces that are too short or too common for seeds.
import ./codes { Code }
import ./heads { max_head_size }
import ./nesting { Nesting }
import ./runs { Run }

// A sample's or a source's tokens. `bounds` has the first, each that follows a gap, and the end.
pub data Side { codes: List<Code>, nesting: Nesting, bounds: List<Size> }

// The same from its end to its start. A name's code then only says that it's a name.
pub fn Side.mirrored(self) -> Side {
  (size, depths) = (@codes.size, @nesting.depths)
  Side {
    codes: @codes.reversed(),
    nesting: Nesting(List.filled_by(size, i => i8(depths[size - 1 - i] - depths[size - i]))),
    bounds: @bounds.reversed().map(bound => size - bound),
  }
}

pub data Pairing { sample: read Side, source: read Side }

pub fn Pairing.mirror(self, run: Run) -> Run {
  Run {
    ..run,
    in_source: @source.codes.size - run.source_end(),
    in_sample: @sample.codes.size - run.sample_end(),
  }
}

// Returns `seeds` with the runs that they lead to on either side, in the order of the source.
pub fn Pairing.with_crossings(self, mirrored: Pairing, seeds: [Run]) -> List<Run> {
  backward = mirrored.crossings(seeds.map(run => @mirror(run))).map(run => @mirror(run))
  var all = copy seeds
  for run in @crossings(seeds) + backward { all.push(Run { ..run, score: @score(run) }) }
  all.sort_by(run => (run.in_source, run.in_sample))
  all.dedup_by(run => (run.in_source, run.in_sample))
  all
}

// For each run that ends at a gap, returns the best that begins after it, and so on from there.
fn Pairing.crossings(self, seeds: [Run]) -> List<Run> {
  var ends = Map<Size, List<Size>>(), found = List<Run>()
  for run in seeds {
    ends.get_or_insert(run.sample_end(), []).push(run.source_end())
  }

  for k in 1..@sample.bounds.size - 1 {
    // Going backward, each block is only gone through once.
    var later = Map<(u32, i32), (Size, Run?)>()
    for gap in reverse (ends.get(@sample.bounds[k]) else continue).sorted() {
      block = (@source.nesting.ends[gap], @source.nesting.depths[gap])
      (searched_from, best_later) = later.get(block) else (Int(block.0) + 1, none)
      var best = @best_start(k, gap, searched_from)
      if best is none or (best_later?.size else 0) > (best?.size else 0) {
        best = best_later
      } else if best is some(run) {
        found.push(run)
        ends.get_or_insert(run.sample_end(), []).push(run.source_end())
      }

      later[block] = (gap, best)
    }
  }

  found
}

// Returns the longest run at the start of piece `k` that a gap can skip to, from `gap` up to `end`.
fn Pairing.best_start(self, k: Size, gap: Size, end: Size) -> Run? {
  (start, nesting) = (@sample.bounds[k], @source.nesting)
  piece = @sample.codes[start..@sample.bounds[k + 1]]
  head = piece.first_items(max_head_size)
  var best = gap, most: Size = 0, at = gap
  while at < min(end, @source.codes.size) and most < head.size {
    size = alike_size(head, @source.codes[at..])
    if size > most { (best, most) = (at, size) }
    at = if nesting.depths[at + 1] > nesting.depths[at] { nesting.ends[at + 1] + 1 } else { at + 1 }
  }

  if most == 0 { return none }
  Run {
    in_source: best,
    in_sample: start,
    size: alike_size(piece, @source.codes[best..]),
    score: 0,
  }
}

inline fn alike_size(sample: [Code], source: [Code]) -> Size {
  size = min(sample.size, source.size)
  for at in 0..size {
    are_names = codes.is_name(sample[at]) and codes.is_name(source[at])
    if sample[at] != source[at] and not are_names { return at }
  }

  size
}

fn Pairing.score(self, run: Run) -> Size {
  (here, there) = (@sample.codes[run.in_sample..], @source.codes[run.in_source..])
  var score: Size = 0
  for i in 0..run.size {
    score += Int(codes.within(here[i], i) == codes.within(there[i], i))
  }

  score
}
