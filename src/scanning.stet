// Scans a source, a stretch at a time, for the full matches of the samples as they stand, with no
// gap skipping anything. Only the source's packed codes are kept.
part proofs/scanning

import ./catalog { Catalog }
import ./codes { Code }
import ./document { Document }
import ./encoder { Encoder }
import ./filter { Sweep }
import ./matches { Entry, Log, Source }
import ./packed { Packed }
import ./search { Searcher }
import ./splitter { Splitter }
import ./matching
import ./pattern

// Scans sources on one core.
pub type Scanner { encoder: Encoder, step: Size, log: Log, sweep: Sweep = Sweep() }

// `step` is how many new tokens each stretch has.
pub fn Scanner.new(catalog: Catalog, max_listed: Int? = none, step: Size? = none) -> Scanner {
  claim result.is_for(catalog)

  // A stretch should stay in the cache, but be long enough that little of it is searched twice.
  usual_step = max(4 * catalog.dictionary.horizon, 8192)
  Scanner {
    encoder: Encoder(catalog.dictionary),
    step: step else usual_step,
    log: Log(catalog.names, max_listed),
  }
}

pub spec fn Scanner.is_for(self, catalog: Catalog) -> Bool {
  @encoder.is_for(catalog.dictionary) and identical(@log.sought, catalog.names)
}

// Logs the full matches in a source, and returns its codes.
pub fn Scanner.scan(
  edit self,
  source: Size,
  text: [u8],
  catalog: Catalog,
  searcher: Searcher,
) -> Packed {
  proved require @is_for(catalog), searcher.is_for(catalog.codes)
  claim @is_for(catalog)

  // It goes through the whole text. The log then vouches that it has all the matches in those
  // tokens, and has gained nothing else.
  claim not @encoder.tokens.has_more(text)
  claim @log.scanned.last() is some(whole)
    and @log.scanned == old @log.scanned + [whole]
    and whole.index == source
    and catalog.dictionary.scheme().encodes(whole.tokens, 0, result.all)
    and has_gained(@log, old @log, whole)

  var encoded = Packed(), document = Document(text)
  var progress = @encoder.begin(text, catalog.dictionary)
  loop {
    // The log has every match that ends in the tokens that have been seen.
    invariant is_complete(@log, Source { index: source, tokens: progress.seen })

    spec (before, log_before, codes_before) =
      (Source { index: source, tokens: progress.seen }, @log, encoded.all)
    known = @encoder.advance(text, catalog.dictionary, @step, edit progress)
    (tokens, stretch) = (@encoder.tokens, @encoder.codes())
    encoded.append(stretch[known..])
    proof matching.stretches_join(
      catalog.dictionary.scheme(),
      before.tokens,
      codes_before,
      progress.seen,
      stretch,
      known,
    )
    all = searcher.matches(stretch, encoded, edit @sweep)

    spec now = Source { index: source, tokens: progress.seen }
    proof search_is_exact(catalog, searcher, progress.seen, tokens.first, stretch, all)
    log_new(catalog, all, tokens, known, source, proof_only(now), edit document, edit @log)
    proof carries_over(catalog, all, tokens.first, old @log, log_before, before, @log, now)
    if not tokens.has_more(text) { break }
  }

  @log.finish(proof_only(Source { index: source, tokens: progress.seen }))
  if encoded.size > @step { encoded.shrink_to_fit() }
  encoded
}

// Logs a stretch's matches, apart from those that end in its `known` tokens.
inline fn log_new(
  catalog: Catalog,
  all: [pattern.Match],
  tokens: Splitter,
  known: Size,
  index: Size,
  source: ProofOnly<Source>,
  edit document: Document,
  edit log: Log,
) {
  proved require identical(log.sought, catalog.names), source.index == index
  proved require encoder.has_names(document.text, tokens, source.tokens)
  proved require are_matches(catalog, all, source.tokens, tokens.first)
  claim identical(log.sought, catalog.names)
    and log.scanned == old log.scanned
    and document.text == old document.text
  claim has_gained(log, old log, source)
  claim are_logged(catalog, all, tokens.first, tokens.first + known, index, log)

  for found in all.first_items(64) { log.prefetch(found.sample) }
  for i, found in all {
    invariant identical(log.sought, catalog.names) and log.scanned == old log.scanned
    invariant has_gained(log, old log, source)
    invariant are_logged(catalog, all[..i], tokens.first, tokens.first + known, index, log)

    if found.start < known and found.start + catalog.codes[found.sample].size <= known { continue }
    starts = tokens.starts()[found.start..]
    place = document.place(starts[0])
    spec start = tokens.first + found.start
    proof matching.match_is_local(catalog.tokens(found.sample), source.tokens, start)
    spec there = source.tokens[start..start + catalog.tokens(found.sample).size]
    log.add(
      found.sample,
      index,
      place,
      document.text,
      starts,
      proof_only(Entry { source: index, start, place, there }),
    )
  }
}

// Whether `log` has the entries of `before`, and then only ones with the tokens of this source.
pub spec fn has_gained(log: Log, before: Log, source: Source) -> Bool {
  every sample in 0..log.sought.size {
    are_gained(log.entries(sample), before.entries(sample), source)
  }
}

spec fn are_gained(entries: [Entry], before: [Entry], source: Source) -> Bool {
  before.is_prefix_of(entries)
    and every i in before.size..entries.size { is_from(entries[i], source) }
}

spec fn is_from(entry: Entry, source: Source) -> Bool {
  opaque
  end = entry.start + entry.there.size
  entry.source == source.index
    and 0 <= entry.start
    and end <= source.tokens.size
    and entry.there == source.tokens[entry.start..end]
}

pub fn Scanner.into_log(take self) -> Log { take @log }
