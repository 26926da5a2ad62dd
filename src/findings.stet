// What's found out about a sample, for src/report.stet to put into words.
import ./document { Document, Place }
import ./renaming { Agreement }
import ./splitter { Splitter }

// A name in the sample, and the one that the source has for it.
pub data Rename { from: Text, to: Text }

pub fn Rename.new(from: [u8], to: [u8]) -> Rename {
  Rename { from: from.utf8_lossy(), to: to.utf8_lossy() }
}

// A list of renames. Each of a million matches may have one, so its names are in a single text,
// with a space after each.
pub type RenameList { pub readonly size: Size, names: List<u8> }

// Returns the names that differ.
fn RenameList.new(agreement: Agreement) -> RenameList {
  var size: Size = 0, byte_count = 0
  for from, to in agreement.names {
    if from != to {
      (size, byte_count) = (size + 1, byte_count + from.size + to.size + 2)
    }
  }

  var names = List<u8>()
  names.reserve_exact(byte_count)
  for from, to in agreement.names {
    if from == to { continue }
    for name in [from, to] {
      names.extend(name)
      names.push(' ')
    }
  }

  RenameList { size, names }
}

// Calls `visit` with each rename's position, the sample's name and the source's.
pub inline fn RenameList.each(self, visit: fn(Size, [u8], [u8])) {
  var rest = @names[..]
  for i in 0..@size {
    middle = rest.find_or_end(' ')
    end = middle + 1 + rest[middle + 1..].find_or_end(' ')
    visit(i, rest[..middle], rest[middle + 1..end])
    rest = rest[end + 1..]
  }
}

// Where a sample begins in a source. `renames` has the names that differ, in the tokens that match
// from there.
pub data Origin { source: Size, place: Place, renames: RenameList, skips: List<Skip> }

// How many tokens a gap skips, and where the next piece begins.
pub data Skip { size: Size, to: Place }

// `way` has where each piece begins, and `agreement` is the sample's with the tokens there.
pub fn Origin.along(
  way: [Size],
  bounds: [Size],
  agreement: Agreement,
  source: Size,
  edit document: Document,
  tokens: Splitter,
) -> Origin {
  Origin {
    source,
    place: document.place(tokens.start(way[0])),
    renames: RenameList(agreement),
    skips: List.filled_by(way.size - 1, k => Skip {
      size: (way[k + 1] - way[k]) - (bounds[k + 1] - bounds[k]),
      to: document.place(tokens.start(way[k + 1])),
    }),
  }
}

pub data Token { spelling: Text, place: Place }

// The first token at which a sample and its origin part.
pub data Drift {
  origin: Origin,
  matched: Size,    // This many tokens come before it.
  is_at_gap: Bool,  // It follows a gap, and fits nowhere that the gap could skip to.
  in_sample: Token,
  in_source: Token?,  // This is none at a gap, or if the source has ended.
  reason: Reason?,
}

// Why two tokens don't match, where their spellings don't show it.
pub type Reason =
  | clash(Rename)     // Both are names, and this is the first pair that has one of them.
  | one_is_in_string  // They're spelled the same, but only one of them is a name.
