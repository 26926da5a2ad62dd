// Guesses where a sample that has no full match came from.
//
// Runs that follow each other in both the sample and a source are chained, and the chain with the
// most tokens wins. The longest matching start wouldn't do, because an edit in the first line would
// leave only a few tokens, which match all over the place.
import parallel
import ./chain { best_chain, shift_cost }
import ./codes { Code }
import ./document { Document }
import ./packed { Packed }
import ./rolling { Width }
import ./runs { Run, Sample, max_shift }
import ./seeds { Hit, Seeds }

// After any one edit, a sample of more than twice the width still has a whole window. A narrower
// one hits far more often, so it's only for the samples that need it.
const wide: Width = 8
const narrow: Width = 4

// Only this many of the tokens before a chain are looked for.
const max_head_size = 32

// Writers copy whole lines, so a match at the beginning of one is worth this many more tokens.
const line_start_bonus = 4

// A sample's best chain, which begins with `first`.
pub data Lead { source: Size, first: Run, score: Int }

// Returns each sample's lead, unless it's too weak for any head to make it an origin.
pub fn best_leads(samples: [Packed], sources: [Packed]) -> List<Lead?> {
  var leads = List<Lead?>.filled(samples.size, none)
  for width in [wide, narrow] {
    indexes = List.filled_by(samples.size, i => i).filter(i => width_for(samples[i]) == width)
    found = leads_at_width(width, indexes.map(i => samples[i]), sources)
    for i, index in indexes { leads[index] = found[i] }
  }

  leads
}

fn width_for(sample: Packed) -> Width {
  if sample.size <= 2 * wide { narrow } else { wide }
}

const parts_per_wave = 16

// Which places are seeds depends on all the sources before them. So the sources are searched in
// waves, each on all cores, and each wave is spared the windows and scores that are already
// settled.
fn leads_at_width(width: Width, encoded: [Packed], sources: [Packed]) -> List<Lead?> {
  var seeds = Seeds(width, encoded), leads = List<Lead?>.filled(encoded.size, none)
  samples = encoded.map(each => Sample(each))
  var least_scores = encoded.map(each => each.size.ceil_div(2) - max_head_size)
  for wave in parts_of(sources).chunks(parts_per_wave) {
    if seeds.is_exhausted() { break }

    var hits = parallel.map(wave, ((start, end)) => seeds.find(sources[start..end]))
    for edit part in hits {
      for edit in_source in part { seeds.admit(edit in_source) }
    }

    seeds.drop_full_windows()
    improved = parallel.filled_by(wave.size, i => {
      (start, end) = wave[i]
      better_leads(samples, least_scores, seeds, sources[start..end], hits[i])
    })

    for i, part in improved {
      for (sample, lead) in part {
        if lead.score < least_scores[sample] { continue }
        leads[sample] = Lead { ..lead, source: wave[i].0 + lead.source }
        least_scores[sample] = lead.score + 1
      }
    }
  }

  leads
}

// Cuts the sources into ranges, which grow as the seeds get fewer.
fn parts_of(sources: [Packed]) -> List<(Size, Size)> {
  var parts = List<(Size, Size)>(), start: Size = 0, before = 0, size = 0
  for i, source in sources {
    size += source.size
    if size < (before / 32).clamp(20_000, 400_000) and i + 1 < sources.size { continue }
    parts.push((start, i + 1))
    (start, before, size) = (i + 1, before + size, 0)
  }

  parts
}

// Returns samples with leads in these sources, each better than that sample's last.
fn better_leads(
  samples: [Sample],
  least_scores: [Int],
  seeds: Seeds,
  sources: [Packed],
  hits: [List<Hit>],
) -> List<(Size, Lead)> {
  var leads = List<(Size, Lead)>(), least = copy least_scores
  runs.each_cluster(samples, least_scores, seeds, sources, hits, (sample, source, found) => {
    if best_chain(found, max_shift(samples[sample].codes.size)) is some(best)
        and best.score >= least[sample] {
      leads.push((sample, Lead { source, first: best.first, score: best.score }))
      least[sample] = best.score + 1
    }

    least[sample]
  })

  leads
}

// Returns the token of `source` where the sample begins, or none if too little of it is there.
pub fn origin(sample: Packed, lead: Lead, source: Packed, text: Document) -> Size? {
  (token, head_score) = place_head(sample, lead.first, source, text)
  if 2 * (lead.score + head_score) < sample.size { none } else { token }
}

// The sample's first tokens may be too few or too common to be a run. This returns the best place
// for them, up to the chain's first run, and what they add to the chain's score there.
fn place_head(sample: Packed, first: Run, source: Packed, text: Document) -> (Size, Int) {
  if first.in_sample == 0 { return (first.in_source, 0) }

  head = sample.unpack(0, min(first.in_sample, max_head_size))
  earliest = max(first.diagonal() - max_shift(sample.size), 0)
  before = source.unpack(earliest, first.in_source)
  var best = (first.in_source, 0), best_rank = (Int.min_value(), false), lines_back = 0
  for start in reverse earliest..first.in_source + 1 {
    begins_line = text.begins_line(start)
    matched = matching_size(head, before[start - earliest..])
    score = matched - shift_cost(start - first.diagonal())

    // The function above often begins much the same way, so going back by lines has a cost too.
    var rank = score - shift_cost(lines_back)
    if begins_line and matched > 0 { rank += line_start_bonus }
    if (rank, matched > 0) > best_rank {
      best = (start, max(score, 0))
      best_rank = (rank, matched > 0)
    }

    if begins_line { lines_back += 1 }
  }

  best
}

fn matching_size(sample: [Code], source: [Code]) -> Size {
  size = min(sample.size, source.size)
  for at in 0..size {
    if codes.within(source[at], at) != sample[at] { return at }
  }

  size
}
