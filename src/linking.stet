// Guesses where a sample with gaps begins in one source, if it has no full match.
//
// It chains runs as src/chain.stet does, except that what a gap skips costs nothing. The brackets
// then keep a chain from joining the start of one function to the end of another.
import ./chain { shift_cost }
import ./heads { line_start_bonus, max_head_size }
import ./nesting { Nesting }
import ./packed { Packed }
import ./runs { Run, max_shift }
import ./seeds { width_for }
import ./stretches { Pairing }
import ./codes

// For each piece, only this many of the chains that end in it can be continued.
const max_open = 32

// A chain may pass over this many pieces at once.
const max_pieces_missed = 8

// `ids` tells the source's names apart.
pub data Linker { forward: Pairing, backward: Pairing, ids: [u32] }

// A chain that begins with `first`. If it has runs after the first piece, `later` is the first of
// those, with what the chain scores from there on.
pub data LinkedChain { score: Int, first: Run, later: (Run, Int)? }

// The best chain that ends with a run. It scores `stretch` for its last runs, which have only gaps
// between them.
data Link { run: Run, score: Int, stretch: Int, previous: Size?, begins: Size, deadline: Size }

// Of chains that tie, this returns the one that begins first.
pub fn Linker.best_lead(self, seeds: [Run]) -> LinkedChain? {
  bounds = @forward.sample.bounds
  least_stretch = width_for(@forward.sample.codes.size)
  var links = List<Link>(), open = List.filled(bounds.size - 1, List<Size>()), best: Size? = none
  for run in @forward.with_crossings(@backward, seeds) {
    piece = bounds.partition_point(bound => bound <= run.in_sample) - 1
    var link = Link {
      run,
      score: run.score,
      stretch: run.score,
      previous: none,
      begins: run.in_source,
      deadline: deadline_after(run, @forward),
    }

    for edit in_piece in open[max(piece - max_pieces_missed - 1, 0)..piece + 1] {
      in_piece.retain(i => links[i].deadline >= run.in_source)
      for i in in_piece { @try_after(links, i, edit link) }
    }

    if link.stretch >= least_stretch
        and (best is none or best is some(i) and link.rank() > links[i].rank()) {
      best = links.size
    }

    open[piece].push(links.size)
    links.push(link)
    if open[piece].size > max_open
        and open[piece].find_min_by(i => links[i].score) is some(weakest) {
      _ = open[piece].remove(weakest)
    }
  }

  lead_to(try best, links, bounds[1])
}

fn Link.rank(self) -> (Int, Int) { (@score, -@begins) }

fn lead_to(last: Size, links: [Link], first_gap: Size) -> LinkedChain {
  var lead = LinkedChain { score: links[last].score, first: links[last].run, later: none }
  var next: Size? = last
  while next is some(i) {
    link = links[i]
    lead.first = link.run
    if link.run.in_sample >= first_gap {
      lead.later = (link.run, lead.score - link.score + link.run.score)
    }

    next = link.previous
  }

  lead
}

// Puts `link` after the chain `i`, if it ranks higher there.
fn Linker.try_after(self, links: [Link], i: Size, edit link: Link) {
  (earlier, run) = (links[i], link.run)
  if earlier.score + run.score < link.score { return }

  goes_on = earlier.run.sample_end() == run.in_sample
    and @forward.source.nesting.can_skip(earlier.run.source_end(), run.in_source)

  // A short stretch is likely to be chance, unless it's the sample's head.
  is_short = earlier.stretch < width_for(@forward.sample.codes.size)
  if is_short and not goes_on and earlier.stretch < earlier.run.sample_end() { return }

  cost = @cost(earlier.run, run) else return
  gain = run.score - @changed_names(links, i, run)
  after = Link {
    ..link,
    score: earlier.score + gain - cost,
    stretch: gain + if goes_on { earlier.stretch } else { 0 },
    previous: i,
    begins: earlier.begins,
  }

  if after.rank() > link.rank() { link = after }
}

// Counts a run's names that stand for something else than where they were last used, in chain `i`.
fn Linker.changed_names(self, links: [Link], i: Size, run: Run) -> Size {
  var count: Size = 0
  for at, code in @forward.sample.codes[run.in_sample..run.sample_end()] {
    if not codes.is_name(code) or code <= at { continue }
    used = run.in_sample + at - code
    var link = links[i]
    while link.run.in_sample > used and link.previous is some(previous) { link = links[previous] }
    if link.run.in_sample <= used < link.run.sample_end() {
      count += Int(@ids[used + link.run.diagonal()] != @ids[run.in_source + at])
    }
  }

  count
}

// What it costs to get from one run to another, or none if that can't follow it.
fn Linker.cost(self, earlier: Run, run: Run) -> Int? {
  advance = min(run.in_sample - earlier.in_sample, run.in_source - earlier.in_source)
  overlap = max(earlier.size - advance, 0)
  if advance <= 0 or overlap >= run.size { return none }

  var least = (run.diagonal() - earlier.diagonal()).abs()
  if overlap == 0 and @shift_across_gaps(earlier, run) is some(across) {
    least = min(least, across.abs())
  }

  if least > max_shift(@forward.sample.codes.size) { none } else { overlap + shift_cost(least) }
}

// How many tokens seem to have been added between two runs, not counting what the gaps there may
// skip. That's none if there are no gaps, or if the source closes more brackets than the sample.
fn Linker.shift_across_gaps(self, earlier: Run, run: Run) -> Int? {
  (sample, nesting) = (@forward.sample, @forward.source.nesting)
  (from, to) = (earlier.sample_end(), run.in_sample)
  gaps = sample.bounds[
    sample.bounds.partition_point(bound => bound < max(from, 1))..sample.bounds.partition_point(
      bound => bound <= to
    )
  ]
  if gaps.is_empty() { return none }

  // From `first` to `last`, the sample is in the innermost block that has both runs.
  depths = sample.nesting.depths[from..to + 1]
  lowest = try depths.min()
  (first, last) = (try depths.find(lowest), try depths.find_last_where(depth => depth == lowest))
  depth = nesting.depths[earlier.source_end()] + lowest - depths[0]
  start = leave_to(depth, earlier.source_end(), nesting)
  if not start <= run.in_source <= nesting.ends[start] { return none }

  if gaps.any(gap => depths[gap - from] == lowest) {
    return Int(nesting.depths[run.in_source] - depth != depths[to - from] - lowest)
  }

  size = @forward.source.codes.size
  mirrored = @backward.source.nesting
  end = size - leave_to(depth - nesting.depths[size], size - run.in_source, mirrored)
  (end - start) - (last - first)
}

// Leaves one block after another, until it's no deeper than `depth` or the text ends.
fn leave_to(depth: Int, position: Size, nesting: Nesting) -> Size {
  var at = position
  while nesting.depths[at] > depth and at + 1 < nesting.depths.size {
    at = min(nesting.ends[at] + 1, nesting.depths.size - 1)
  }

  at
}

// No run that begins after this can follow `run`.
fn deadline_after(run: Run, pairing: Pairing) -> Size {
  (sample, source) = (pairing.sample, pairing.source)
  limit = max_shift(sample.codes.size)
  gaps = sample.bounds[1..sample.bounds.size - 1].filter(gap => gap >= run.sample_end())
  lowest = gaps.map(gap => sample.nesting.depths[gap]).min() else return run.source_end() + limit
  depth = source.nesting.depths[run.source_end()] + lowest - sample.nesting.depths[run.sample_end()]
  leave_to(depth - 1, min(run.source_end() + limit, source.codes.size), source.nesting) + limit
}

// Returns the token where the sample begins, or none if too little of it is there. `sample` and
// `source` are the same codes again.
pub fn Linker.origin(
  self,
  lead: LinkedChain,
  sample: Packed,
  source: Packed,
  begins_line: fn(Size) -> Bool,
) -> Size? {
  var best = (lead.first.in_source, Int.min_value())
  if lead.first.in_sample < @forward.sample.bounds[1] {
    (start, head_score) = heads.place_head(sample, lead.first, source, begins_line)
    best = (start, lead.score + head_score)
  }

  // What the chain has of the first piece may be a chance likeness in the code that's skipped.
  if lead.first.in_sample > 0 and lead.later is some((run, score)) {
    (start, head_score) = @place_far_head(run, begins_line)
    if score + head_score > best.1 { best = (start, score + head_score) }
  }

  if 2 * best.1 < sample.size { none } else { best.0 }
}

// Returns the best place for the sample's first tokens before a run of a later piece, and what they
// add to its score. Of places that tie, it's the nearest.
fn Linker.place_far_head(self, later: Run, begins_line: fn(Size) -> Bool) -> (Size, Int) {
  (sample, source) = (@forward.sample, @forward.source.codes)
  head = sample.codes[..min(sample.bounds[1], max_head_size)]
  earliest = max(source.size - deadline_after(@forward.mirror(later), @backward), 0)
  var best = (later.in_source, 0), best_rank = Int.min_value()
  for start in reverse earliest..later.in_source {
    size = heads.matching_size(head, source[start..later.in_source])
    bonus = if size > 0 and begins_line(start) { line_start_bonus } else { 0 }
    if size + bonus <= best_rank { continue }
    cost = @cost(Run { in_source: start, in_sample: 0, size, score: size }, later) else continue
    if size + bonus - cost > best_rank {
      (best, best_rank) = ((start, max(size - cost, 0)), size + bonus - cost)
    }
  }

  best
}
