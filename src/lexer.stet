// Splits text into tokens, without knowing its language.
//
// A token is a word, a number, a string or any other single character. Only a block comment or a
// long string can carry over from one line to the next, so other lines that are copied out of a
// file are split as they were inside it.
import unicode

// An empty mark would begin a comment everywhere, and the lexer would never advance.
pub type Mark = Text where not it.is_empty(), "can't be empty"

// What comments and strings look like.
pub data Syntax {
  line_comments: List<Mark> = [],
  block_comments: List<(Mark, Mark)> = [],
  quotes: Text = default_quotes,
  long_strings: List<LongString> = [],
}

// A string that may have several lines. A manual may indent or rewrap those, so it isn't one token.
// It's split as code is, except that no comment or shorter string begins in it, not even in its
// marks, and its words aren't names.
pub data LongString { open: Mark, close: Mark, has_escapes: Bool }

pub const default_quotes = "\"'`"

fn Syntax.is_quote(self, byte: u8) -> Bool { byte < 128 and @quotes.bytes.has(byte) }

// A word is a name, unless it's a keyword or belongs to a string. Any other token is only ever
// equal to itself.
pub data Token {
  start: Size,
  end: Size,
  is_word: Bool,
  is_string_word: Bool = false,
  is_in_long_string: Bool = false,
}

// What a token that begins with a certain byte may be.
type ByteKind = space | letter | digit | symbol | needs_care

const ascii_word = ascii_set_where(c => c.is_letter() or c.is_digit() or c == '_')

// A Syntax, with a table that lets most bytes skip the tests for comments and strings.
pub type Lexicon { pub readonly syntax: Syntax, kinds: [ByteKind; 256] }

pub fn Lexicon.new(take syntax: Syntax) -> Lexicon {
  // One mark may begin like another, as three quotes do like one.
  syntax.long_strings.sort_by(string => -string.open.size)

  var kinds = [ByteKind.needs_care; 256]
  for byte in 0..128 { kinds[byte] = ascii_kind(u8(byte)) }
  for mark in syntax.line_comments { kinds[mark[0]] = :needs_care }
  for (open, _) in syntax.block_comments { kinds[open[0]] = :needs_care }
  for string in syntax.long_strings { kinds[string.open[0]] = :needs_care }
  for quote in syntax.quotes.bytes { kinds[quote] = :needs_care }
  Lexicon { syntax, kinds }
}

fn ascii_kind(byte: u8) -> ByteKind {
  match byte {
    ' ' | '\t'..='\r' => :space
    'a'..='z' | 'A'..='Z' | '_' => :letter
    '0'..='9' => :digit
    else => :symbol
  }
}

// Returns true if `spelling`, which is one token, is a word.
pub fn is_word(spelling: [u8]) -> Bool {
  first = spelling.first() else return false
  if first < 128 { return ascii_kind(first) is :letter }
  spelling.decode_char(0) is some((char, _)) and unicode.is_letter(char)
}

// Returns true if the token that `text` begins with is a word or a number.
pub fn is_word_or_number(text: [u8]) -> Bool {
  is_word(text) or (text.first() is some(first) and first.is_digit())
}

// Returns true if `spelling`, which is one token, is a printable ASCII symbol.
pub inline fn is_symbol(spelling: [u8]) -> Bool {
  spelling is [byte] and byte is '!'..='~' and not ascii_word.has(byte)
}

pub inline fn is_space(char: Char) -> Bool { char.is_space() or char == '\u{feff}' }

// Returns 1 for an opening bracket, -1 for a closing one, and 0 for any other token.
pub inline fn depth_change(spelling: [u8]) -> i8 {
  match spelling {
    ['(' | '[' | '{'] => 1
    [')' | ']' | '}'] => -1
    else => 0
  }
}

// Returns the offset after any byte-order mark.
pub fn text_start(text: [u8]) -> Size {
  if text.starts_with("\u{feff}") { 3 } else { 0 }
}

// Calls `visit` with each token from byte `start` on, until it returns false.
pub inline fn Lexicon.each_token(self, text: [u8], start: Size, visit: fn(Token) -> Bool) {
  var at = start, unclosed = Unclosed {}
  while at < text.size {
    var token = Token { start: at, end: at + 1, is_word: false }
    match @kinds[text[at]] {
      :space => {
        at += 1
        continue
      }
      :letter => token = Token { start: at, end: word_end(text, at), is_word: true }
      :digit => token.end = word_end(text, at)
      :symbol => {}
      :needs_care => {
        (end, is_token) = @step(text, at, edit unclosed)
        if not is_token {
          at = end
          continue
        }

        token = Token { start: at, end, is_word: is_word(text[at..]) }
      }
    }

    token.is_in_long_string = unclosed.is_in_long_string(at)
    token.is_string_word = token.is_word and @belongs_to_string(text, at, token.end, edit unclosed)
    if not visit(token) { return }
    at = token.end
  }
}

// Returns true if a comment, a string or a character outside ASCII may begin with this byte.
pub fn Lexicon.needs_care(self, byte: u8) -> Bool { @kinds[byte] is :needs_care }

// Returns where the token, comment or space at `at` ends, and whether it's a token.
pub fn Lexicon.step(self, text: [u8], at: Size, edit unclosed: Unclosed) -> (Size, Bool) {
  // It always advances, whatever the marks and the quotes are.
  claim at < result.0 <= text.size

  if not unclosed.is_in_long_string(at) {
    if comment_end(@syntax, text, at, edit unclosed) is some(end) { return (end, false) }
    unclosed.long_string_end = at + long_string_size(@syntax, text[at..])
  }

  if text.decode_char(at) is some((char, size)) and is_space(char) { return (at + size, false) }

  (token_end(@syntax, text, at, edit unclosed), true)
}

// Returns true if the word from `start` to `end` is in a long string, or if a string of any kind
// opens directly after it. It has to be the last token that was read.
pub fn Lexicon.belongs_to_string(
  self,
  text: [u8],
  start: Size,
  end: Size,
  edit unclosed: Unclosed,
) -> Bool {
  if unclosed.is_in_long_string(start) { return true }

  // These are tried in the same order as in `step`.
  next = text.get(end) else return false
  if not @needs_care(next) or comment_end(@syntax, text, end, edit unclosed) is not none {
    return false
  }

  if @syntax.long_strings.any(string => text[end..].starts_with(string.open)) { return true }
  @syntax.is_quote(next)
    and not Char(next).is_space()
    and string_end(text, end, edit unclosed) is not none
}

// Returns the size of the token that `text` begins with.
pub fn Lexicon.token_size(self, text: [u8]) -> Size {
  var unclosed = Unclosed {}
  token_end(@syntax, text, 0, edit unclosed)
}

// What's been opened and not closed, as far as a text has been read. That's the long string that
// it's in, if any, and the quotes and comments that are never closed, and so are read as ordinary
// symbols. Looking for the end of each later one of those again would take quadratic time.
pub data Unclosed {
  comment_ends: List<Text> = [],  // These aren't anywhere in the rest of the text.
  quotes: List<u8> = [],          // These aren't closed before `line_end`.
  line_end: Size = 0,
  long_string_end: Size = 0,  // Until here, a long string is open.
}

pub inline fn Unclosed.is_in_long_string(self, at: Size) -> Bool { at < @long_string_end }

// If a comment begins at `at`, returns where it ends.
fn comment_end(syntax: Syntax, text: [u8], at: Size, edit unclosed: Unclosed) -> Size? {
  claim if result is some(end) { at < end <= text.size }

  rest = text[at..]

  // Block comments come first, because one may begin like a line comment, as Lua's `--[[` does.
  for (open, close) in syntax.block_comments {
    if not rest.starts_with(open) or unclosed.comment_ends.has(close) { continue }
    if rest[open.size..].find_bytes(close) is some(inside) {
      return at + open.size + inside + close.size
    }

    unclosed.comment_ends.push(close)
  }

  // The mark itself may begin with a line break.
  if syntax.line_comments.any(mark => rest.starts_with(mark)) {
    return at + 1 + rest[1..].find_or_end('\n')
  }

  none
}

// Returns 0 if `text` doesn't begin with a long string. One that's never closed takes all of it, so
// a sample may end in the middle of one.
fn long_string_size(syntax: Syntax, text: [u8]) -> Size {
  string = syntax.long_strings.first_where(each => text.starts_with(each.open)) else return 0
  var at = string.open.size
  while at < text.size {
    if text[at..].starts_with(string.close) { return at + string.close.size }
    at += if string.has_escapes and text[at] == '\\' { 2 } else { 1 }
  }

  text.size
}

fn token_end(syntax: Syntax, text: [u8], at: Size, edit unclosed: Unclosed) -> Size {
  if is_word_or_number(text[at..]) {
    word_end(text, at)
  } else if syntax.is_quote(text[at]) and not unclosed.is_in_long_string(at) {
    string_end(text, at, edit unclosed) else (at + 1)
  } else if text.decode_char(at) is some((_, size)) {
    at + size
  } else {
    at + 1  // A byte that isn't UTF-8 is a symbol of its own.
  }
}

// Returns the end of the string that opens at `start`, if it's closed on the same line.
fn string_end(text: [u8], start: Size, edit unclosed: Unclosed) -> Size? {
  quote = text[start]
  if start >= unclosed.line_end { unclosed.quotes.clear() }
  if unclosed.quotes.has(quote) { return none }

  var at = start + 1, is_escaped = false
  while at < text.size and text[at] != '\n' {
    if text[at] == quote and not is_escaped { return at + 1 }
    is_escaped = text[at] == '\\' and not is_escaped
    at += 1
  }

  unclosed.quotes.push(quote)
  unclosed.line_end = at
  none
}

// Returns where the word or number that has reached `start` ends.
pub fn word_end(text: [u8], start: Size) -> Size {
  claim start <= text.size and result == end_of_word(text, start)

  var at = text.skip(start, ascii_word)
  proof word_goes_on(text, start, at)
  while at < text.size and text[at] >= 128 {
    invariant at <= text.size and end_of_word(text, at) == end_of_word(text, start)

    (char, size) = text.decode_char(at) else break
    if not continues_word(char) { break }
    proof word_goes_on(text, at + size, text.skip(at + size, ascii_word))
    at = text.skip(at + size, ascii_word)
  }

  at
}

pub spec fn end_of_word(text: [u8], at: Int) -> Int {
  require 0 <= at <= text.size <= 1 << 48
  decreases text.size - at
  claim at <= result <= text.size

  if at == text.size { return at }
  if text[at] < 128 {
    return if is_word_byte(text[at]) { end_of_word(text, at + 1) } else { at }
  }

  (char, size) = text.decode_char(at) else return at
  if continues_word(char) { end_of_word(text, at + size) } else { at }
}

pub proof fn word_goes_on(text: [u8], start: Int, at: Int) {
  require 0 <= start <= at <= text.size <= 1 << 48, every i in start..at { is_word_byte(text[i]) }
  claim end_of_word(text, start) == end_of_word(text, at)
}

pub spec fn is_word_byte(byte: u8) -> Bool { byte is 'a'..='z' | 'A'..='Z' | '0'..='9' | '_' }

fn continues_word(char: Char) -> Bool {
  unicode.is_letter(char)
    or unicode.category(char) is :nonspacing_mark | :spacing_mark | :decimal_number
}
