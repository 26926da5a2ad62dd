// Builds a stale sample's drift once its origin is known, from the tokens' real spellings.
import ./catalog { Catalog, Sample }
import ./dictionary { Language }
import ./document { Document }
import ./findings { Drift, Origin, Reason, Rename, Token }
import ./grouping { InSource }
import ./reach { Reach }
import ./splitter { Splitter }
import ./renaming

// `origins` has samples by their indexes. `source` and `tokens` are the source's.
pub fn from_reaches(
  origins: InSource<Reach>,
  catalog: Catalog,
  edit source: Document,
  tokens: Splitter,
) -> List<(Size, Drift)> {
  var sample_tokens = catalog.splitter(), found = List<(Size, Drift)>()
  for (index, best) in origins.by_sample {
    sample = catalog.samples[index]
    sample_tokens.split(sample.text)
    drift = along(
      best.way,
      sample,
      sample_tokens,
      origins.source,
      edit source,
      tokens,
      catalog.language(),
    )
    if drift.matched != best.size { panic("the spellings agree as far as the codes do") }
    found.push((index, drift))
  }

  found
}

// `way` has the origin, and where the piece after each gap that's crossed begins.
pub fn along(
  way: [Size],
  sample: Sample,
  sample_tokens: Splitter,
  source_index: Size,
  edit source: Document,
  tokens: Splitter,
  language: Language,
) -> Drift {
  var document = Document(sample.text, sample.first_line)
  here = document.lexemes(sample_tokens, 0, sample_tokens.count, language.lexicon)
  bounds = sample.bounds(here.size)
  there = source.lexemes_along(way, bounds, tokens, language.lexicon)
  agreement = renaming.agree(here, there, language.keywords)
  at = agreement.size
  if at == here.size { panic("the search finds every full match") }

  var reason: Reason? = none
  other = there.get(at)
  are_names =
    other is some(word) and here[at].is_name(language.keywords) and word.is_name(language.keywords)
  if not are_names and other?.spelling == here[at].spelling { reason = :one_is_in_string }
  for from, to in agreement.names {
    if are_names and reason is none and (from == here[at].spelling or to == there[at].spelling) {
      reason = :clash(Rename(from, to))
    }
  }

  (spelling, other_spelling) =
    (here[at].spelling.utf8_lossy(), other.map(word => word.spelling.utf8_lossy()))
  last = way.size - 1
  Drift {
    origin: Origin.along(way, bounds, agreement, source_index, edit source, tokens),
    matched: at,
    is_at_gap: sample.gaps.has(at),
    in_sample: Token { spelling, place: document.place(sample_tokens.start(at)) },
    in_source: other_spelling.map(text => Token {
      spelling: text,
      place: source.place(tokens.start(way[last] + at - bounds[last])),
    }),
    reason,
  }
}
