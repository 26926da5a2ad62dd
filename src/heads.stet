// Places a stale sample's *head*, its first few tokens, before its lead. That's its origin.
//
// The lead is the chain of runs with the most tokens. The longest matching start wouldn't do,
// because an edit in the first line would leave only a few tokens, which match all over the place.
import ./chain { Chain, shift_cost }
import ./codes { Code }
import ./packed { Packed }
import ./runs { Run, max_shift }

// Only this many of the tokens before a chain are looked for.
pub const max_head_size = 32

// Writers copy whole lines, so a match at the beginning of one is worth this many more tokens.
pub const line_start_bonus = 4

// The origin is from this token to the start of the lead's first run.
pub fn earliest_start(sample: Packed, first: Run) -> Size {
  max(first.diagonal() - max_shift(sample.size), 0)
}

// Returns the token of `source` where the sample begins, or none if too little of it is there.
pub fn origin(sample: Packed, lead: Chain, source: Packed, begins_line: fn(Size) -> Bool) -> Size? {
  (token, head_score) = place_head(sample, lead.first, source, begins_line)
  if 2 * (lead.score + head_score) < sample.size { none } else { token }
}

// The sample's first tokens may be too few or too common to be a run. This returns the best place
// for them, up to the chain's first run, and what they add to the chain's score there.
pub fn place_head(
  sample: Packed,
  first: Run,
  source: Packed,
  begins_line: fn(Size) -> Bool,
) -> (Size, Int) {
  if first.in_sample == 0 { return (first.in_source, 0) }

  head = sample.unpack(0, min(first.in_sample, max_head_size))
  earliest = earliest_start(sample, first)
  before = source.unpack(earliest, first.in_source)
  var best = (first.in_source, 0), best_rank = (Int.min_value(), false), lines_back = 0
  for start in reverse earliest..first.in_source + 1 {
    is_first = begins_line(start)
    matched = matching_size(head, before[start - earliest..])
    score = matched - shift_cost(start - first.diagonal())

    // The function above often begins much the same way, so going back by lines has a cost too.
    var rank = score - shift_cost(lines_back)
    if is_first and matched > 0 { rank += line_start_bonus }
    if (rank, matched > 0) > best_rank {
      best = (start, max(score, 0))
      best_rank = (rank, matched > 0)
    }

    if is_first { lines_back += 1 }
  }

  best
}

pub fn matching_size(sample: [Code], source: [Code]) -> Size {
  size = min(sample.size, source.size)
  for at in 0..size {
    if codes.within(source[at], at) != sample[at] { return at }
  }

  size
}
