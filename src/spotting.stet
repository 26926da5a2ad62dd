// Finds where the pieces of many samples match by themselves, with the rolling hash.
import ./codes { Code }
import ./filter { Sweep }
import ./packed { Packed }
import ./positions { Positions }
import ./search { Searcher }
import ./shortened { Piece }

// Many samples have the same vague pieces, so each that's different is one pattern.
pub type Spotter {
  searcher: Searcher,
  pub readonly patterns: List<List<Size>>,  // These are each sample's.
  by_longest: List<List<Size>>,             // For each pattern, these samples have no longer one.
}

pub fn Spotter.new(samples: [[Piece]]) -> Spotter {
  var numbers = Map<List<Code>, Size>()
  patterns = samples.map(pieces => pieces.map(piece => {
    unused = numbers.size
    copy numbers.get_or_insert(piece.codes, unused)
  }))

  var by_longest = List.filled(numbers.size, List<Size>())
  for i, pieces in samples {
    longest = pieces.find_max_by(piece => piece.codes.size) else panic("a sample has a piece")
    by_longest[patterns[i][longest]].push(i)
  }

  Spotter {
    searcher: Searcher(numbers.map((encoded, _) => packed.of(encoded))),
    patterns,
    by_longest,
  }
}

// Each pattern's places in the source that was searched last. Its memory is reused for the next.
pub type Spots {
  pub readonly places: List<Positions>,
  present: List<Size> = [],
  sweep: Sweep = Sweep(),
}

pub fn Spots.new(spotter: Spotter) -> Spots {
  Spots { places: List.filled(spotter.by_longest.size, Positions()) }
}

// Returns the source's codes, and the samples whose pieces are all in it, in order.
pub fn Spots.find(edit self, source: Packed, spotter: Spotter) -> (List<Code>, List<Size>) {
  for pattern in @present { @places[pattern].clear() }
  @present.clear()

  encoded = source.unpack(0, source.size)
  for found in spotter.searcher.matches(encoded, source, edit @sweep) {
    if @places[found.sample].all.is_empty() { @present.push(found.sample) }
    @places[found.sample].push(found.start)
  }

  var hopeful = List<Size>()
  for pattern in @present {
    for i in spotter.by_longest[pattern] {
      if spotter.patterns[i].all(each => not @places[each].all.is_empty()) { hopeful.push(i) }
    }
  }

  (encoded, hopeful.sorted())
}
