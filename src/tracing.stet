// The steps that give each sample its verdict. Every source is scanned once, for full matches, and
// only its packed codes are kept. Those give a lead for each sample that had none, and then just
// the sources with leads are needed again.
part proofs/tracing

import parallel
import ./bridging { Bridged }
import ./codes { Code }
import ./dictionary { Dictionary, Language }
import ./document { Document }
import ./findings { Drift }
import ./encoder { Encoder }
import ./filter { Sweep }
import ./matches { Entry, Log, Matches, Source }
import ./matching
import ./naming { Names }
import ./packed { Packed }
import ./pattern
import ./search { Searcher }
import ./splitter { Splitter }

// `first_line` is the line of the file on which `text` begins. `gaps` has the number of each token
// that follows one, and their marks are no longer in the text. `path` is its block's `from=`.
pub data Sample {
  file: Text,
  first_line: Size,
  text: List<u8>,
  gaps: List<Size> = [],
  path: Text? = none,
}

// Returns where each piece begins, and where the last ends.
pub fn Sample.bounds(self, token_count: Size) -> List<Size> { [0] + @gaps + [token_count] }

pub type Verdict = up_to_date | out_of_date(Drift) | not_found | empty

pub fn Verdict.needs_attention(self) -> Bool {
  match self {
    :up_to_date | :empty => false
    :out_of_date(_) | :not_found => true
  }
}

// The samples, ready to be looked for.
pub type Tracer {
  pub readonly samples: List<Sample>,
  pub readonly codes: List<Packed>,
  pub readonly names: Frozen<List<Names>>,
  dictionary: Dictionary,
}
  claim @codes.size == @names.size
  claim every i, names in @names.value { is_encoded(names, @codes[i], @dictionary) }

// Whether the codes stand for the sample's tokens, and leave nothing out.
spec fn is_encoded(names: Names, encoded: Packed, dictionary: Dictionary) -> Bool {
  opaque
  dictionary.scheme().encodes_fully(names.tokens, encoded.all)
}

pub fn Tracer.new(take samples: List<Sample>, take language: Language) -> Tracer {
  dictionary = Dictionary(samples.map(sample => sample.text[..]), language)
  parts = parallel.map(
    samples.chunks(max(samples.size / 16, 64)).list(),
    part => encode_all(part, dictionary),
  )

  var encoded = List<Packed>(), names = List<Names>()
  for part in take parts {
    invariant encoded.size == names.size
      and every i, each in names { is_encoded(each, encoded[i], dictionary) }

    for (its_codes, its_names) in take part {
      encoded.push(its_codes)
      names.push(its_names)
    }
  }

  Tracer { samples, codes: encoded, names: Frozen.of(names), dictionary }
}

fn encode_all(samples: [Sample], dictionary: Dictionary) -> List<(Packed, Names)> {
  claim every (its_codes, names) in result { is_encoded(names, its_codes, dictionary) }

  var encoder = Encoder(dictionary), all = List<(Packed, Names)>()
  for sample in samples {
    all.push(encode_sample(sample.text, dictionary, edit encoder))
  }

  all
}

fn encode_sample(text: [u8], dictionary: Dictionary, edit encoder: Encoder) -> (Packed, Names) {
  proved require encoder.is_for(dictionary)
  claim encoder.is_for(dictionary) and is_encoded(result.1, result.0, dictionary)

  var progress = encoder.begin(text, dictionary)
  _ = encoder.advance(text, dictionary, text.size + 1, edit progress)
  all = encoder.codes()

  // The dictionary was made with the plain lexer, which is only tested to agree with the splitter.
  if all.size > dictionary.horizon or all.has(codes.unknown) or encoder.tokens.has_more(text) {
    panic("the dictionary covers every sample in full")
  }

  var its_codes = Packed()
  its_codes.append(all)
  proof matching.zero_is_first_use(dictionary.scheme(), progress.seen, all)
  (its_codes, Names(text, encoder.tokens.starts(), all, progress.seen))
}

// Scans sources on one core.
pub type Scanner { encoder: Encoder, step: Size, log: Log, sweep: Sweep = Sweep() }

pub fn Scanner.new(tracer: Tracer, max_listed: Int? = none) -> Scanner {
  claim result.is_for(tracer)

  // A stretch should stay in the cache, but be long enough that little of it is searched twice.
  step = max(4 * tracer.dictionary.horizon, 8192)
  Scanner { encoder: Encoder(tracer.dictionary), step, log: Log(tracer.names, max_listed) }
}

pub spec fn Scanner.is_for(self, tracer: Tracer) -> Bool {
  @encoder.is_for(tracer.dictionary) and identical(@log.sought, tracer.names)
}

// Logs the full matches in a source, and returns its codes.
pub fn Scanner.scan(
  edit self,
  source: Size,
  text: [u8],
  tracer: Tracer,
  searcher: Searcher,
) -> Packed {
  proved require @is_for(tracer), searcher.is_for(tracer.codes)
  claim @is_for(tracer)

  // It goes through the whole text. The log then vouches that it has all the matches in those
  // tokens, and has gained nothing else.
  claim not @encoder.tokens.has_more(text)
  claim @log.scanned.last() is some(whole)
    and @log.scanned == old @log.scanned + [whole]
    and whole.index == source
    and tracer.dictionary.scheme().encodes(whole.tokens, 0, result.all)
    and has_gained(@log, old @log, whole)

  var encoded = Packed(), document = Document(text)
  var progress = @encoder.begin(text, tracer.dictionary)
  loop {
    // The log has every match that ends in the tokens that have been seen.
    invariant is_complete(@log, Source { index: source, tokens: progress.seen })

    spec (before, log_before, codes_before) =
      (Source { index: source, tokens: progress.seen }, @log, encoded.all)
    known = @encoder.advance(text, tracer.dictionary, @step, edit progress)
    (tokens, stretch) = (@encoder.tokens, @encoder.codes())
    encoded.append(stretch[known..])
    proof matching.stretches_join(
      tracer.dictionary.scheme(),
      before.tokens,
      codes_before,
      progress.seen,
      stretch,
      known,
    )
    all = searcher.matches(stretch, encoded, edit @sweep)

    spec now = Source { index: source, tokens: progress.seen }
    proof tracer.search_is_exact(searcher, progress.seen, tokens.first, stretch, all)
    tracer.log_new(all, tokens, known, source, proof_only(now), edit document, edit @log)
    proof tracer.carries_over(all, tokens.first, old @log, log_before, before, @log, now)
    if not tokens.has_more(text) { break }
  }

  @log.finish(proof_only(Source { index: source, tokens: progress.seen }))
  if encoded.size > @step { encoded.shrink_to_fit() }
  encoded
}

// Logs a stretch's matches, apart from those that end in its `known` tokens.
inline fn Tracer.log_new(
  self,
  all: [pattern.Match],
  tokens: Splitter,
  known: Size,
  index: Size,
  source: ProofOnly<Source>,
  edit document: Document,
  edit log: Log,
) {
  proved require identical(log.sought, @names), source.index == index
  proved require encoder.has_names(document.text, tokens, source.tokens)
  proved require @are_matches(all, source.tokens, tokens.first)
  claim identical(log.sought, @names)
    and log.scanned == old log.scanned
    and document.text == old document.text
  claim has_gained(log, old log, source)
  claim @are_logged(all, tokens.first, tokens.first + known, index, log)

  for found in all.first_items(64) { log.prefetch(found.sample) }
  for i, found in all {
    invariant identical(log.sought, @names) and log.scanned == old log.scanned
    invariant has_gained(log, old log, source)
    invariant @are_logged(all[..i], tokens.first, tokens.first + known, index, log)

    if found.start < known and found.start + @codes[found.sample].size <= known { continue }
    starts = tokens.starts()[found.start..]
    place = document.place(starts[0])
    spec start = tokens.first + found.start
    proof matching.match_is_local(@tokens(found.sample), source.tokens, start)
    spec there = source.tokens[start..start + @tokens(found.sample).size]
    log.add(
      found.sample,
      index,
      place,
      document.text,
      starts,
      proof_only(Entry { source: index, start, place, there }),
    )
  }
}

// Whether `log` has the entries of `before`, and then only ones with the tokens of this source.
pub spec fn has_gained(log: Log, before: Log, source: Source) -> Bool {
  every sample in 0..log.sought.size {
    are_gained(log.entries(sample), before.entries(sample), source)
  }
}

spec fn are_gained(entries: [Entry], before: [Entry], source: Source) -> Bool {
  before.is_prefix_of(entries)
    and every i in before.size..entries.size { is_from(entries[i], source) }
}

spec fn is_from(entry: Entry, source: Source) -> Bool {
  opaque
  end = entry.start + entry.there.size
  entry.source == source.index
    and 0 <= entry.start
    and end <= source.tokens.size
    and entry.there == source.tokens[entry.start..end]
}

pub spec fn Tracer.tokens(self, sample: Int) -> [matching.Token] {
  if 0 <= sample < @names.size { @names.value[sample].tokens } else { [] }
}

pub fn Scanner.into_log(take self) -> Log { take @log }

// A sample with no full match is out of date if `drifts` has one for it.
pub fn Tracer.verdicts(
  self,
  found: Matches,
  bridged: Bridged,
  drifts: Map<Size, Drift>,
) -> List<Verdict> {
  claim result.size == @samples.size
  claim every i, verdict in result { @is_fair(verdict, i, found, bridged) }
  claim every i, verdict in result {
    match verdict {
      :out_of_date(drifted) => drifts.get(i) == drifted
      :not_found => not drifts.has(i)
      :up_to_date | :empty => true
    }
  }

  List.filled_by(@samples.size, i => @verdict(i, found, bridged, drifts))
}

fn Tracer.verdict(
  self,
  sample: Size,
  found: Matches,
  bridged: Bridged,
  drifts: Map<Size, Drift>,
) -> Verdict {
  claim @is_fair(result, sample, found, bridged)

  if @codes[sample].size == 0 { return :empty }
  if found.count(sample) > 0 or (@has_gaps(sample) and bridged.count(sample) > 0) {
    return :up_to_date
  }

  :out_of_date(drifts.get(sample) else return :not_found)
}

// Whether a sample is empty just if it has no tokens, is up to date only with a match to show, and
// otherwise matches nowhere in the sources that were scanned. If it has gaps, `found` only has the
// matches in which they skip nothing, and `bridged` has them all.
pub spec fn Tracer.is_fair(
  self,
  verdict: Verdict,
  sample: Size,
  found: Matches,
  bridged: Bridged,
) -> Bool {
  tokens = @tokens(sample)
  is_bridged = sample < @samples.size and @has_gaps(sample) and bridged.count(sample) > 0
  (verdict is :empty) == tokens.is_empty()
    and (if verdict is :up_to_date {
      is_bridged or any log in found.logs { log.entries(sample).size > 0 }
    })
    and if verdict is :out_of_date(_) | :not_found {
      not is_bridged and every log in found.logs {
        if identical(log.sought, @names) { log.rules_out(tokens) }
      }
    }
}

pub fn Tracer.has_gaps(self, sample: Size) -> Bool { not @samples[sample].gaps.is_empty() }

pub fn Tracer.language(self) -> read Language { @dictionary.language }

pub fn Tracer.splitter(self) -> Splitter { Splitter(@dictionary.language.lexicon) }
