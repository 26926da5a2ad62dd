// The text of a sample or a source, for the few of its tokens that get reported.
import masks
import ./lexer { Lexicon }
import ./renaming { Lexeme }
import ./splitter { Splitter }

// Lines and columns count from 1, and a column is a character, or a byte that isn't UTF-8.
pub data Place { line: Size, column: Size }

const block_size = 64
const checkpoint_gap = 2 * block_size

pub type Document {
  pub readonly text: [u8],
  checkpoints: List<Place>,  // These are the places of bytes 0, 128 and so on, as far as needed.
}

// `first_line` is the line of the file on which `text` begins.
pub fn Document.new(text: [u8], first_line: Size = 1) -> Document {
  // A byte-order mark takes no column.
  column = if lexer.text_start(text) == 0 { 1 } else { 0 }
  Document { text, checkpoints: [Place { line: first_line, column }] }
}

pub simd fn Document.place(edit self, offset: Size) -> Place {
  var place = @checkpoints[@checkpoints.size - 1]
  for end in @checkpoints.size * checkpoint_gap..=offset by checkpoint_gap {
    place =
      @after_gap(place, end - checkpoint_gap, @text[end - checkpoint_gap..end], checkpoint_gap)
    @checkpoints.push(place)
  }

  (from, passed) = (@checkpoints[offset / checkpoint_gap], offset % checkpoint_gap)
  (start, rest) = (offset - passed, @text[offset - passed..])
  if rest.size >= checkpoint_gap {
    return @after_gap(from, start, rest[..checkpoint_gap], passed)
  }

  var last = [u8(0); checkpoint_gap]
  last[..rest.size].copy_from(rest)
  @after_gap(from, start, last, passed)
}

// Returns the place that's `count` bytes after `from`. That's at byte `start`, where `gap` begins.
inline fn Document.after_gap(self, from: Place, start: Size, gap: [u8], count: Size) -> Place {
  require gap.size == checkpoint_gap, count <= checkpoint_gap

  middle = @after(from, start, gap[..block_size], min(count, block_size))
  @after(middle, start + block_size, gap[block_size..], max(count - block_size, 0))
}

inline fn Document.after(self, from: Place, start: Size, block: [u8], count: Size) -> Place {
  require block.size == block_size, count <= block_size

  newlines = masks.bitmask_x64(k => block[k] == '\n') & first_bits(count)
  last_line = first_bits(count) & ~first_bits(newlines.bit_width())
  var characters = last_line.count_ones()
  var trailing = masks.bitmask_x64(k => block[k] & 0xc0 == 0x80) & last_line
  while trailing != 0 {
    characters -= Int(is_inside_character(@text, start + masks.first_set_bit(trailing)))
    trailing = masks.clear_first_set_bit(trailing)
  }

  Place {
    line: from.line + newlines.count_ones(),
    column: characters + 1 + (from.column - 1) * Int(newlines == 0),
  }
}

fn is_inside_character(text: [u8], at: Size) -> Bool {
  any back in 1..4 {
    text.decode_char(at - back) is some((_, size)) and size > back
  }
}

inline fn first_bits(count: Int) -> u64 {
  require 0 <= count <= 64

  ((u64(1) << (count / 2)) <<% (count - count / 2)) -% 1
}

// Returns `count` tokens from `first` on, or fewer if `tokens` holds no more.
pub fn Document.lexemes(
  self,
  tokens: Splitter,
  first: Size,
  count: Size,
  lexicon: Lexicon,
) -> List<Lexeme> {
  from self

  (starts, leads) =
    (tokens.starts()[first - tokens.first..], tokens.leads()[first - tokens.first..])
  List.filled_by(min(count, starts.size), i => {
    // Read by itself, a quote in a long string might seem to open a short one.
    rest = @text[starts[i]..starts.get(i + 1) else @text.size]
    spelling = rest[..if lexer.is_symbol([leads[i]]) { 1 } else { lexicon.token_size(rest) }]
    Lexeme {
      spelling,
      is_string_word: lexer.is_word(spelling) and not splitter.leads_word(leads[i]),
    }
  })
}

// Returns the tokens for the pieces that a way has places for, as far as there are any. `bounds`
// has where each piece begins in its sample, and where the last ends.
pub fn Document.lexemes_along(
  self,
  way: [Size],
  bounds: [Size],
  tokens: Splitter,
  lexicon: Lexicon,
) -> List<Lexeme> {
  from self

  var all = List<Lexeme>()
  for k, start in way {
    all.append(@lexemes(tokens, start, bounds[k + 1] - bounds[k], lexicon))
  }

  all
}

// Returns true if the token is the first on its line, not counting a long string's line breaks.
// `tokens` has to hold the one before it too.
pub inline fn Document.begins_line(self, tokens: Splitter, token: Size) -> Bool {
  if token == 0 { return true }
  @text[tokens.start(token - 1)..tokens.start(token)].has('\n')
    and not tokens.continues_long_string(token)
}
