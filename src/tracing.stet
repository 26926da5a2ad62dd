// Gives each sample its verdict, from what the searches propose and src/renaming.stet confirms.
import parallel
import ./dictionary { Language }
import ./document { Document, Place, Start }
import ./drift
import ./renaming { Agreement }
import ./search { Searcher }

// A name in the sample, and the one that the source has for it.
pub data Rename { from: Text, to: Text }

// Where a sample begins in `sources[source]`. `renames` has the names that differ, in the tokens
// that match from there.
pub data Origin { source: Size, place: Place, renames: List<Rename> }

pub data Token { spelling: Text, place: Place }

// The first token at which a sample and its origin part.
pub data Drift {
  origin: Origin,
  matched: Size,  // This many tokens come before it.
  in_sample: Token,
  in_source: Token?,  // This is none if the source has ended.
  clash: Rename?,     // If both are names, this is the first pair that has one of them.
}

pub type Verdict =
  | up_to_date(List<Origin>)  // Those with the fewest renames come first, as the likeliest.
  | out_of_date(Drift)
  | not_found
  | empty

pub fn Verdict.needs_attention(self) -> Bool {
  match self {
    :up_to_date(_) | :empty => false
    :out_of_date(_) | :not_found => true
  }
}

// Returns a verdict for each sample.
pub fn trace_samples(
  samples: [Document],
  sources: [Document],
  language: Language,
) -> List<Verdict> {
  var verdicts = find_matches(samples, sources, language), unmatched = List<Size>()
  for index, verdict in verdicts {
    if verdict is :not_found { unmatched.push(index) }
  }

  leads = drift.best_leads(unmatched.map(i => samples[i].packed), sources.map(each => each.packed))
  for i, index in unmatched {
    lead = leads[i] else continue
    token = drift.origin(samples[index].codes, lead, sources[lead.source], language) else continue
    verdicts[index] =
      :out_of_date(Drift(samples[index], Start { source: lead.source, token }, sources, language))
  }

  verdicts
}

// A sample with no full match is `:not_found`, so far.
fn find_matches(samples: [Document], sources: [Document], language: Language) -> List<Verdict> {
  searcher = Searcher(samples.map(sample => sample.packed))
  var starts = List.filled(samples.size, List<Start>())
  for source, candidates in parallel.map(
    sources,
    each => searcher.matches(each.codes, each.packed.bytes()),
  ) {
    for candidate in candidates {
      starts[candidate.sample].push(Start { source, token: candidate.start })
    }
  }

  parallel.filled_by(samples.size, i => confirm(samples[i], starts[i], sources, language))
}

fn confirm(sample: Document, starts: [Start], sources: [Document], language: Language) -> Verdict {
  if sample.codes.is_empty() { return :empty }

  spellings = sample.spellings(0, sample.codes.size, language)
  var origins = List<Origin>()
  for start in starts {
    there = sources[start.source].spellings(start.token, spellings.size, language)
    agreement = renaming.agree(spellings, there, language.keywords)
    if agreement.size == spellings.size {
      origins.push(Origin(start, agreement, sources, language))
    }
  }

  origins.sort_by(origin => origin.renames.size)
  if origins.is_empty() { :not_found } else { :up_to_date(origins) }
}

fn Origin.new(
  start: Start,
  agreement: Agreement,
  sources: [Document],
  language: Language,
) -> Origin {
  var renames = List<Rename>()
  for from, to in agreement.names {
    if from != to { renames.push(Rename(from, to)) }
  }

  Origin {
    source: start.source,
    place: sources[start.source].place(start.token, language),
    renames,
  }
}

fn Drift.new(sample: Document, start: Start, sources: [Document], language: Language) -> Drift {
  source = sources[start.source]
  here = sample.spellings(0, sample.codes.size, language)
  there = source.spellings(start.token, here.size, language)
  agreement = renaming.agree(here, there, language.keywords)
  at = agreement.size
  if at == here.size { panic("the search finds every full match") }

  var found = Drift {
    origin: Origin(start, agreement, sources, language),
    matched: at,
    in_sample: Token { spelling: here[at].utf8_lossy(), place: sample.place(at, language) },
    in_source: none,
    clash: none,
  }

  other = there.get(at) else return found
  found.in_source = Token {
    spelling: other.utf8_lossy(),
    place: source.place(start.token + at, language),
  }

  if language.keywords.is_name(here[at]) and language.keywords.is_name(other) {
    for from, to in agreement.names {
      if from != here[at] and to != other { continue }
      found.clash = Rename(from, to)
      break
    }
  }

  found
}

fn Rename.new(from: [u8], to: [u8]) -> Rename {
  Rename { from: from.utf8_lossy(), to: to.utf8_lossy() }
}
