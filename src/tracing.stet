// Gives each sample its verdict, from what the searches propose and src/renaming.stet confirms.
import parallel
import ./document { Document, Language, Place, Start }
import ./renaming { Agreement }
import ./search { Searcher }

// A name in the sample, and the different one that the source has for it.
pub data Rename { from: Text, to: Text }

// Where a sample begins in `sources[source]`. `renames` covers the tokens that match from there.
pub data Origin { source: Size, place: Place, renames: List<Rename> }

pub type Verdict =
  | up_to_date(List<Origin>)  // Those with the fewest renames come first, as the likeliest.
  | not_found
  | empty

pub fn Verdict.needs_attention(self) -> Bool {
  match self {
    :up_to_date(_) | :empty => false
    :not_found => true
  }
}

// Returns a verdict for each sample.
pub fn trace_samples(
  samples: [Document],
  sources: [Document],
  language: Language,
) -> List<Verdict> {
  searcher = Searcher(samples)
  var starts = List.filled(samples.size, List<Start>())
  for source, candidates in parallel.map(sources, each => searcher.candidates(each.codes)) {
    for candidate in candidates {
      starts[candidate.sample].push(Start { source, token: candidate.start })
    }
  }

  parallel.filled_by(samples.size, i => confirm(samples[i], starts[i], sources, language))
}

fn confirm(sample: Document, starts: [Start], sources: [Document], language: Language) -> Verdict {
  if sample.codes.is_empty() { return :empty }

  spellings = sample.spellings(0, sample.codes.size, language)
  var origins = List<Origin>()
  for start in starts {
    there = sources[start.source].spellings(start.token, spellings.size, language)
    agreement = renaming.agree(spellings, there, language.keywords)
    if agreement.size == spellings.size {
      origins.push(Origin(start, agreement, sources, language))
    }
  }

  origins.sort_by(origin => origin.renames.size)
  if origins.is_empty() { :not_found } else { :up_to_date(origins) }
}

fn Origin.new(
  start: Start,
  agreement: Agreement,
  sources: [Document],
  language: Language,
) -> Origin {
  var renames = List<Rename>()
  for from, to in agreement.names {
    if from != to {
      renames.push(Rename { from: from.utf8_lossy(), to: to.utf8_lossy() })
    }
  }

  Origin {
    source: start.source,
    place: sources[start.source].place(start.token, language),
    renames,
  }
}
