// A sample as the pieces between its gaps, and a source in the form that it takes to look for them
// there. The last resort uses these for any sample, and one without gaps is then a single piece.
import ./catalog { Catalog }
import ./codes { Code }
import ./document { Document }
import ./lexer { Lexicon }
import ./nesting { Nesting }
import ./positions { Positions }
import ./renaming { Lexeme }
import ./splitter { Splitter }
import ./ways { Name }

// A piece, which begins at token `start`. Its codes are cut off from what's before it.
pub data Piece { start: Size, codes: List<Code>, names: List<Name> }

pub fn Piece.at(self, places: Positions) -> ways.SpottedPiece {
  ways.SpottedPiece { size: @codes.size, names: @names, places }
}

pub fn Piece.end(self) -> Size { @start + @codes.size }

// Returns as much of it as comes before the sample's token `end`.
pub fn Piece.up_to(self, end: Size) -> Piece {
  size = end - @start
  Piece {
    start: @start,
    codes: @codes.first_items(size),
    names: @names.filter(name => name.at < size),
  }
}

// Returns the pieces of a sample's first `size` tokens.
pub fn prefix(pieces: [Piece], size: Size) -> List<Piece> {
  pieces[..pieces.partition_point(piece => piece.start < size)].map(piece => piece.up_to(size))
}

// `index` is its place among all the samples, and `bounds` is what `Sample.bounds` gives.
pub data Shortened { index: Size, bounds: List<Size>, pieces: List<Piece>, lexemes: List<Lexeme> }

// Returns those of the samples that have gaps.
pub fn all_of(catalog: Catalog) -> List<Shortened> {
  from catalog

  var all = List<Shortened>(), tokens = catalog.splitter()
  for index, sample in catalog.samples {
    if sample.gaps.is_empty() { continue }
    tokens.split(sample.text)
    all.push(Shortened {
      index,
      bounds: sample.bounds(tokens.count),
      pieces: pieces_of(catalog.codes[index].unpack(0, tokens.count), sample.gaps),
      lexemes: Document(sample.text).lexemes(tokens, 0, tokens.count, catalog.language().lexicon),
    })
  }

  all
}

pub fn pieces_of(encoded: [Code], gaps: [Size]) -> List<Piece> {
  // A name's id is the token at which it's first used.
  var pieces = List<Piece>(), ids = List<Size>()
  for end in copy gaps + [encoded.size] {
    var piece = Piece { start: ids.size, codes: [], names: [] }
    for at, code in encoded[piece.start..end] {
      id = if codes.is_name(code) and code > 0 { ids[ids.size - code] } else { ids.size }
      ids.push(id)
      piece.codes.push(codes.within(code, at))
      if piece.codes[at] == 0 { piece.names.push(Name { at, id }) }
    }

    pieces.push(piece)
  }

  pieces
}

// A source with all of its tokens, since a gap may skip any number of them.
pub data Opened { document: Document, tokens: Splitter, source: ways.Source }

// `encoded` has the text's codes.
pub fn Opened.new(text: [u8], encoded: [Code], lexicon: Lexicon) -> Opened {
  from text

  var tokens = Splitter(lexicon)
  tokens.split(text)
  changes = nesting.depth_changes(text, lexicon)
  if tokens.count != encoded.size or changes.size != encoded.size {
    panic("the splitter and the plain lexer find the tokens that were encoded")
  }

  source = ways.Source(name_ids(text, tokens.starts(), encoded), Nesting(changes))
  Opened { document: Document(text), tokens, source }
}

// A code only leads to a use that's within the horizon. What isn't a name gets 0.
fn name_ids(text: [u8], starts: [Size], encoded: [Code]) -> List<u32> {
  var ids = List.filled(encoded.size, u32(0)), by_spelling = Map<[u8], u32>()
  for at, code in encoded {
    if code == 0 {
      unused = u32(by_spelling.size + 1)
      ids[at] = by_spelling.get_or_insert(splitter.word_at(text, starts[at]), unused)
    } else if codes.is_name(code) {
      ids[at] = ids[at - code]
    }
  }

  ids
}
