// What's found out about a sample, for src/report.stet to put into words.
import ./document { Document, Place }
import ./renaming { Agreement }
import ./splitter { Splitter }

// A name in the sample, and the one that the source has for it.
pub data Rename { from: Text, to: Text }

pub fn Rename.new(from: [u8], to: [u8]) -> Rename {
  Rename { from: from.utf8_lossy(), to: to.utf8_lossy() }
}

// Where a sample begins in a source. `renames` has the names that differ, in the tokens that match
// from there.
pub data Origin { source: Size, place: Place, renames: List<Rename>, skips: List<Skip> = [] }

// How many tokens a gap skips, and where the next piece begins.
pub data Skip { size: Size, to: Place }

// `way` has where each piece begins, and `agreement` is the sample's with the tokens there.
pub fn Origin.along(
  way: [Size],
  bounds: [Size],
  agreement: Agreement,
  source: Size,
  edit document: Document,
  tokens: Splitter,
) -> Origin {
  Origin {
    source,
    place: document.place(tokens.start(way[0])),
    renames: agreement.names.filter_map((from, to) => if from == to {
      none
    } else {
      Rename(from, to)
    }),
    skips: List.filled_by(way.size - 1, k => Skip {
      size: (way[k + 1] - way[k]) - (bounds[k + 1] - bounds[k]),
      to: document.place(tokens.start(way[k + 1])),
    }),
  }
}

pub data Token { spelling: Text, place: Place }

// The first token at which a sample and its origin part.
pub data Drift {
  origin: Origin,
  matched: Size,    // This many tokens come before it.
  is_at_gap: Bool,  // It follows a gap, and fits nowhere that the gap could skip to.
  in_sample: Token,
  in_source: Token?,  // This is none at a gap, or if the source has ended.
  reason: Reason?,
}

// Why two tokens don't match, where their spellings don't show it.
pub type Reason =
  | clash(Rename)     // Both are names, and this is the first pair that has one of them.
  | one_is_in_string  // They're spelled the same, but only one of them is a name.
