// A sample or a source file, ready to be searched.
//
// Only its text and one code for each token are kept. The few tokens that get reported are read
// again from the nearest checkpoint, which saves keeping the position of each of millions.
import ./codes { Code }
import ./dictionary { Dictionary, Language }
import ./encoder { Encoder }
import ./lexer { Token }
import ./packed { Packed }

// Lines and columns count from 1, and a column is a character.
pub data Place { offset: Size, line: Size, column: Size }

// Where a sample, or a part of one, begins: a token in one of the sources.
pub data Start { source: Size, token: Size }

const checkpoint_gap = 64

pub type Document {
  pub readonly file: Text,
  pub readonly first_line: Size,
  pub readonly codes: List<Code>,
  pub readonly packed: Packed,
  text: List<u8>,
  checkpoints: List<Place>,  // These are the places of tokens 0, 64, 128 and so on.
}

// `first_line` is the line of the file on which `text` begins.
pub fn Document.new(
  take file: Text,
  take text: List<u8>,
  dictionary: Dictionary,
  edit encoder: Encoder,
  first_line: Size = 1,
) -> Document {
  encoder.encode(text, dictionary)
  var checkpoints = List<Place>()
  var place = Place { offset: lexer.text_start(text), line: first_line, column: 1 }
  for at in 0..encoder.tokens.count by checkpoint_gap {
    place = place.moved_to(encoder.tokens.starts()[at], text)
    checkpoints.push(place)
  }

  Document {
    file,
    first_line,
    codes: copy encoder.codes(),
    packed: Packed(encoder.codes()),
    text,
    checkpoints,
  }
}

fn Place.moved_to(self, offset: Size, text: [u8]) -> Place {
  passed = text[@offset..offset]
  newline = passed.find_last('\n')
    else return Place { offset, line: @line, column: @column + char_count(passed) }

  line = @line + passed.count(byte => byte == '\n')
  Place { offset, line, column: 1 + char_count(passed[newline + 1..]) }
}

fn char_count(text: [u8]) -> Size { text.count(byte => byte is not 0x80..=0xbf) }

// Returns the spellings of `count` tokens from `first` on, or fewer if the document ends.
pub fn Document.spellings(self, first: Size, count: Size, language: Language) -> List<[u8]> {
  from self

  @tokens(first, count, language).map(token => @text[token.start..token.end])
}

pub fn Document.place(self, index: Size, language: Language) -> Place {
  require index < @codes.size

  token = @tokens(index, 1, language)[0]
  @checkpoints[index / checkpoint_gap].moved_to(token.start, @text)
}

// Returns whether each of `count` tokens from `first` on is the first on its line.
pub fn Document.line_starts(self, first: Size, count: Size, language: Language) -> List<Bool> {
  var previous_end: Size? = if first == 0 { none } else { @tokens(first - 1, 1, language)[0].end }
  @tokens(first, count, language).map(token => {
    begins_line = if previous_end is some(end) { @text[end..token.start].has('\n') } else { true }
    previous_end = token.end
    begins_line
  })
}

fn Document.tokens(self, first: Size, count: Size, language: Language) -> List<Token> {
  var found = List<Token>(), to_skip = first % checkpoint_gap
  if count == 0 or first >= @codes.size { return found }
  language.lexicon.each_token(@text, @checkpoints[first / checkpoint_gap].offset, token => {
    if to_skip > 0 { to_skip -= 1 } else { found.push(token) }
    found.size < count
  })

  found
}
