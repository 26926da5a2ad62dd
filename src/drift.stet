// Guesses where a sample that has no full match came from.
//
// Runs that follow each other in both the sample and a source are chained, and the chain with the
// most tokens wins. The longest matching start wouldn't do, because an edit in the first line would
// leave only a few tokens, which match all over the place.
import parallel
import ./codes { Code }
import ./dictionary { Language }
import ./document { Document, Start }
import ./rolling { Width }
import ./runs { Run, Seeds }

// After any one edit, a sample of more than twice the width still has a whole window. A narrower
// one hits far more often, so it's only for the samples that need it.
const wide: Width = 8
const narrow: Width = 4

// Only the best few chains within reach can be continued, which keeps chaining linear.
const max_open_chains = 32

// Only this many of the tokens before a chain are looked for.
const max_head_size = 32

// Writers copy whole lines, so a match at the beginning of one is worth this many more tokens.
const line_start_bonus = 4

// Returns where each sample most likely begins, or none if no place has half of its tokens.
pub fn likeliest_starts(
  samples: [[Code]],
  sources: [Document],
  language: Language,
) -> List<Start?> {
  wide_seeds = Seeds(wide, samples.filter(sample => not is_short(sample)), sources)
  narrow_seeds = Seeds(narrow, samples.filter(sample => is_short(sample)), sources)
  parallel.map(samples, sample => {
    seeds = if is_short(sample) { narrow_seeds } else { wide_seeds }
    likeliest_start(sample, seeds.runs(sample, sources), sources, language)
  })
}

fn is_short(sample: [Code]) -> Bool { sample.size <= 2 * wide }

data Chain { first: Run, last: Run, score: Int }

fn likeliest_start(
  sample: [Code],
  found: [Run],
  sources: [Document],
  language: Language,
) -> Start? {
  chain = try best_chain(found, max_shift(sample))
  (token, head_score) = place_head(sample, chain.first, sources[chain.first.source], language)
  if 2 * (chain.score + head_score) < sample.size { return none }
  Start { source: chain.first.source, token }
}

// The most tokens that one edit is taken to have added or removed.
fn max_shift(sample: [Code]) -> Size { max(sample.size, 256) }

// What it costs that `shift` tokens were added or removed. It grows as the chance of an accidental
// match within that distance does, so one large insertion is cheaper than many small ones.
fn shift_cost(shift: Int) -> Int { u64(shift.abs()).bit_width() }

// Of chains that tie, this returns the first.
fn best_chain(found: [Run], limit: Size) -> Chain? {
  var best: Chain? = none, open = List<Chain>()
  for run in found {
    open.retain(chain => is_within_reach(chain.last, run, limit))
    var longest = Chain { first: run, last: run, score: run.score }
    for chain in open {
      score = chain.score + (gain_after(chain.last, run, limit) else continue)
      if score > longest.score { longest = Chain { first: chain.first, last: run, score } }
    }

    if longest.score > (best?.score else 0) { best = longest }
    open.push(longest)
    if open.size > max_open_chains and open.find_min_by(chain => chain.score) is some(weakest) {
      _ = open.remove(weakest)
    }
  }

  best
}

fn is_within_reach(earlier: Run, run: Run, limit: Size) -> Bool {
  earlier.source == run.source and run.in_source <= earlier.in_source + earlier.size + limit
}

// Returns what `run` adds to a chain that ends with `earlier`, or none if it can't follow that.
fn gain_after(earlier: Run, run: Run, limit: Size) -> Int? {
  shift = run.diagonal() - earlier.diagonal()
  if shift.abs() > limit { return none }

  advance = min(run.in_sample - earlier.in_sample, run.in_source - earlier.in_source)
  overlap = max(earlier.size - advance, 0)
  if advance <= 0 or overlap >= run.size { return none }
  run.score - overlap - shift_cost(shift)
}

// The sample's first tokens may be too few or too common to be a run. This returns the best place
// for them, up to the chain's first run, and what they add to the chain's score there.
fn place_head(sample: [Code], first: Run, source: Document, language: Language) -> (Size, Int) {
  if first.in_sample == 0 { return (first.in_source, 0) }

  head = sample[..min(first.in_sample, max_head_size)]
  earliest = max(first.diagonal() - max_shift(sample), 0)
  line_starts = source.line_starts(earliest, first.in_source + 1 - earliest, language)
  var best = (first.in_source, 0), best_rank = (Int.min_value(), false), lines_back = 0
  for i, begins_line in reverse line_starts {
    start = earliest + i
    matched = matching_size(head, source.codes[start..first.in_source])
    score = matched - shift_cost(start - first.diagonal())

    // The function above often begins much the same way, so going back by lines has a cost too.
    var rank = score - shift_cost(lines_back)
    if begins_line and matched > 0 { rank += line_start_bonus }
    if (rank, matched > 0) > best_rank {
      best = (start, max(score, 0))
      best_rank = (rank, matched > 0)
    }

    if begins_line { lines_back += 1 }
  }

  best
}

fn matching_size(sample: [Code], source: [Code]) -> Size {
  size = min(sample.size, source.size)
  for at in 0..size {
    if codes.within(source[at], at) != sample[at] { return at }
  }

  size
}
