// The last resort for a sample that would be not found: the place where the most of its tokens
// match before a drift. Unlike the guesses at an origin, this misses none.
//
// Each sample goes through the sources in order, and looks for a *prefix* of itself that's a token
// longer than its best so far. That's done in rounds of a few sources. The hash finds the pieces of
// all the prefixes at once, and just the sources that have all of some prefix's are read again.
// Where a round ends changes no sample's answer, nor the steps that it takes.
import ./budget { Budget }
import ./catalog { Catalog }
import ./codes { Code }
import ./document { Document }
import ./findings { Drift }
import ./grouping { InSource, by_source, parts_of }
import ./packed { Packed }
import ./positions { Positions }
import ./reach { Reach }
import ./scopes { Scopes }
import ./shortened { Opened, Piece }
import ./spotting { Spots, Spotter }
import ./ways { Search, Source }
import ./drifts

// An origin has at least this many of the sample's tokens, and at least half of them.
const least_size = 8

const parts_in_round = 4

// `index` is its place among all the samples. `named` is empty if any source may be its origin.
data LostSample {
  index: Size,
  pieces: List<Piece>,
  named: [Size],
  budget: Budget,  // If this is exceeded, the sample stays not found.
  prefix: List<Piece>,
  best: (Size, Reach)? = none,
}

fn size_of(pieces: [Piece]) -> Size { pieces[pieces.size - 1].end() }

// It has no full match, so nothing beats a place where only its last token drifts.
fn LostSample.is_open(self) -> Bool {
  not @budget.is_exceeded() and size_of(@prefix) < size_of(@pieces)
}

fn LostSample.may_be_from(self, source: Size) -> Bool {
  @named.is_empty() or @named.get(@named.partition_point(each => each < source)) == source
}

pub type Lost { catalog: read Catalog, all: List<LostSample> }

// `indexes` are those of the samples to look for.
pub fn Lost.new(
  catalog: Catalog,
  indexes: [Size],
  scopes: Scopes,
  spare_steps: Int = budget.spare_for_last_resort,
) -> Lost {
  from catalog, scopes

  var all = List<LostSample>()
  for index in indexes {
    (sample, size) = (catalog.samples[index], catalog.codes[index].size)
    if size <= least_size { continue }
    pieces = shortened.pieces_of(catalog.codes[index].unpack(0, size), sample.gaps)
    prefix = shortened.prefix(pieces, max(size.ceil_div(2), least_size))
    all.push(LostSample {
      index,
      pieces,
      named: scopes.named_by(sample.path else ""),
      budget: Budget(spare_steps),
      prefix,
    })
  }

  Lost { catalog, all }
}

// Returns the range of sources for each round.
pub fn rounds_of(sources: [Packed]) -> List<(Size, Size)> {
  parts_of(sources).chunks(parts_in_round).map(parts => (parts[0].0, parts[parts.size - 1].1))
}

// The spotter has the prefixes of the samples that are `open`.
pub data Round { open: List<Size>, spotter: Spotter }

// Returns none if there's nothing left to look for.
pub fn Lost.next_round(self) -> Round? {
  open = List<Size>.filled_by(@all.size, i => i).filter(i => @all[i].is_open())
  if open.is_empty() { return none }
  Round { spotter: Spotter(open.map(i => @all[i].prefix[..])), open }
}

// A source that has all the pieces of a round's `hopeful` prefixes. `places` has those, by pattern.
pub data Sighting {
  index: Size,
  codes: List<Code>,
  hopeful: List<Size>,
  places: Map<Size, Positions>,
}

pub fn Lost.sight(self, round: Round, index: Size, source: Packed, edit spots: Spots) -> Sighting? {
  (codes, found) = spots.find(source, round.spotter)
  hopeful = found.filter(n => @all[round.open[n]].may_be_from(index))
  if hopeful.is_empty() { return none }

  var places = Map<Size, Positions>()
  for n in hopeful {
    for pattern in round.spotter.patterns[n] {
      if not places.has(pattern) { places[pattern] = spots.places[pattern] }
    }
  }

  Sighting { index, codes, hopeful, places }
}

// A sighting, with the names and brackets that only the source's text can tell.
pub data Candidate { seen: Sighting, source: Source }

pub fn Lost.candidate(self, take seen: Sighting, text: [u8]) -> Candidate {
  opened = Opened(text, seen.codes, @catalog.language().lexicon)
  Candidate { source: take opened.source, seen }
}

// `candidates` are in the order of the sources.
pub fn Lost.search(edit self, round: Round, candidates: [Candidate]) {
  var by_sample = List.filled(@all.size, List<(Size, Size)>())
  for c, candidate in candidates {
    for n in candidate.seen.hopeful { by_sample[round.open[n]].push((c, n)) }
  }

  @all.threaded_each((i, edit sample) => {
    spotted_size = size_of(sample.prefix)
    for (c, n) in by_sample[i] {
      if not sample.is_open() { break }
      sample.search(candidates[c], round.spotter.patterns[n], spotted_size)
    }
  })
}

// `patterns` are those of the first `spotted_size` tokens, which were its prefix when the round
// began.
fn LostSample.search(edit self, candidate: Candidate, patterns: [Size], spotted_size: Size) {
  (seen, source) = (candidate.seen, candidate.source)
  known = @prefix.partition_point(piece => piece.end() <= spotted_size)
  var later = List<Positions>()
  for piece in @prefix[known..] {
    later.push(reach.places_of(piece.codes, seen.codes, (0, seen.codes.size)))
    if later[later.size - 1].all.is_empty() { return }
  }

  spotted = List.filled_by(@prefix.size, k => {
    @prefix[k].at(if k < known { seen.places[patterns[k]] } else { later[k - known] })
  })

  prefix_size = size_of(@prefix)
  outcome = @budget.spend(@pieces, seen.codes.size, (free, edit steps) => {
    found = Search { pieces: spotted, source }.ways(free, edit steps)
    found.last().map(last => {
      first = Reach { size: prefix_size, way: found[0] }
      reach.furthest(@pieces, source, seen.codes, first, last[0], free, edit steps)
    })
  })

  // It may have run out of steps, or have found no place for the prefix.
  some(some(best)) = outcome else return
  @prefix = shortened.prefix(@pieces, best.size + 1)
  @best = (seen.index, best)
}

// Returns the samples that have an origin, by their indexes, once every round is done.
pub fn Lost.origins(self) -> List<InSource<Reach>> {
  by_source(@all.filter(sample => not sample.budget.is_exceeded()).filter_map(sample => {
    sample.best.map(((source, best)) => (source, sample.index, best))
  }))
}

// `text` is the source's.
pub fn Lost.follow(self, origins: InSource<Reach>, text: [u8]) -> List<(Size, Drift)> {
  var document = Document(text), tokens = @catalog.splitter()
  tokens.split(text)
  drifts.from_reaches(origins, @catalog, edit document, tokens)
}
