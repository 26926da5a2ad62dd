// Finds where each token of a text starts, 64 bytes at a time. The tokens are those of
// src/lexer.stet, which still reads whatever needs care, such as comments and strings.
import masks
import ./lexer { Lexicon, Syntax, Unclosed, is_word_byte }

// The lead of any word, or of a number, a string or another token that isn't printable ASCII.
// Other words lead with their own letters, and other numbers with their own digits. A word that
// belongs to a string leads as a literal, so that it can't be taken for a name.
const word_lead: u8 = '_'
const literal_lead: u8 = '0'

const block_size = 64

// A set of ASCII bytes. Item `low` has bit `high` if the byte with those halves is in the set.
type ByteSet = [u8; 16]

const high_bits: [u8; 16] = [1, 2, 4, 8, 16, 32, 64, 128, 0, 0, 0, 0, 0, 0, 0, 0]

fn byte_set(has: fn(u8) -> Bool) -> ByteSet {
  claim every byte: u8 { is_in(result, byte) == (byte < 128 and has(byte)) }

  var set = [u8(0); 16]
  for byte in 0..128 {
    if has(u8(byte)) { add_to(edit set, u8(byte)) }
  }

  set
}

fn add_to(edit set: ByteSet, byte: u8) {
  require byte < 128
  claim every other: u8 {
    is_in(set, other) == (is_in(old set, other) or other == byte)
  } by {
    bit_is_added((old set)[byte & 15], byte, other)
  }

  set[byte & 15] |= high_bits[byte >> 4]
}

proof fn bit_is_added(item: u8, byte: u8, other: u8) {
  claim ((item | high_bits[byte >> 4]) & high_bits[other >> 4] != 0)
    == (item & high_bits[other >> 4] != 0 or (byte < 128 and byte >> 4 == other >> 4))
  claim (byte & 15 == other & 15 and byte >> 4 == other >> 4) == (byte == other)
}

inline fn is_in(set: ByteSet, byte: u8) -> Bool { set[byte & 15] & high_bits[byte >> 4] != 0 }

const word_bytes = byte_set(byte => byte.is_letter() or byte.is_digit() or byte == '_')

const word_ends = byte_set(byte => not is_in(word_bytes, byte))

// A byte outside ASCII may end a word too.
pub inline fn ends_word(byte: u8) -> Bool {
  claim result == (byte < 128 and not is_word_byte(byte))

  is_in(word_ends, byte)
}

// The word or number that the plain lexer reads at `start`.
pub spec fn word(text: [u8], start: Int) -> [u8] {
  opaque

  claim result.size <= 1 << 48

  if 0 <= start <= text.size <= 1 << 48 { text[start..lexer.end_of_word(text, start)] } else { [] }
}

// Returns the word or number that begins at `start`.
pub inline fn word_at(text: [u8], start: Size) -> [u8] {
  claim result == word(text, start)

  var end = start
  if start + block_size < text.size {
    ahead = text[start..start + block_size + 1]
    size = masks.bitmask_x64(k => not is_in(word_bytes, ahead[k])).trailing_zeros()

    proof lexer.word_goes_on(text, start, start + size)
    if size < block_size and ahead[size] < 128 { return ahead[..size] }
    end += size
  }

  text[start..lexer.word_end(text, end)]
}

// A quick way past the usual comment or string that begins with a certain byte. A comment's mark
// is compared as a number, with the bits of `mask` in the next eight bytes.
type Shortcut = no_shortcut | line_comment(mark: u64, mask: u64) | string

fn shortcut_for(byte: u8, syntax: Syntax) -> Shortcut {
  if syntax.line_comments.first_where(mark => mark[0] == byte) is some(mark) {
    may_be_block =
      syntax.block_comments.any(((open, _)) => open.starts_with(mark) or mark.starts_with(open))
    if may_be_block or mark.size >= 8 or mark.has('\n') { return :no_shortcut }
    return :line_comment(mark.bytes.load_le64_padded(), (u64(1) << (8 * mark.size)) - 1)
  }

  if syntax.long_strings.any(string => string.open[0] == byte) { return :no_shortcut }

  is_quote = syntax.quotes.bytes.has(byte) and byte is '!'..='~' and not is_in(word_bytes, byte)
  if is_quote and not syntax.block_comments.any(((open, _)) => open[0] == byte) { return :string }

  :no_shortcut
}

// Returns what `Lexicon.step` would, or none if that takes more than a look at the next two blocks.
inline fn Shortcut.step(self, text: [u8], at: Size) -> (Size, Bool)? {
  if at + 2 * block_size >= text.size { return none }

  ahead = text[at..at + 2 * block_size + 1]
  match self {
    :no_shortcut => none
    :line_comment(mark, mask) => {
      if ahead.load_le64(0) & mask != mark { return none }
      near = masks.bitmask_x64(k => ahead[k] == '\n').trailing_zeros()
      far = masks.bitmask_x64(k => ahead[block_size + k] == '\n').trailing_zeros()
      size = near + far * (near / block_size)
      if size == 2 * block_size { none } else { (at + size, false) }
    }
    :string => {
      quote = ahead[0]
      stops = masks.bitmask_x64(k => {
        (ahead[k + 1] == quote) | (ahead[k + 1] == '\\') | (ahead[k + 1] == '\n')
      })

      last = stops.trailing_zeros() + 1
      if ahead[last] == quote and quote != '\\' { (at + last + 1, true) } else { none }
    }
  }
}

// Goes through a text, and holds a stretch of its tokens, so that a large one doesn't take a lot
// more memory than it has bytes. That memory is reused for the next text.
pub type Splitter {
  lexicon: Lexicon,
  spaces: ByteSet,
  ordinary: ByteSet,  // What begins with one of these is a space, a word, a number or a symbol.
  shortcuts: List<Shortcut>,

  // It holds `count` tokens, after the `first` that it has dropped.
  pub readonly first: Size = 0,
  pub readonly count: Size = 0,
  all_starts: List<Size> = [],  // These two have room for a whole block after `count`.
  all_leads: List<u8> = [],

  // Where each literal that isn't a word or a number ends, among the tokens that were split last.
  pub readonly literal_ends: List<Size> = [],

  long_strings: List<(Size, Size)> = [],  // These are the ranges of those that it hasn't dropped.
  at: Size = 0,
  unclosed: Unclosed = Unclosed {},
}
  claim every byte: u8 {
    if is_in(@ordinary, byte) and not is_in(@spaces, byte) { byte is '!'..='~' }
  }

pub fn Splitter.new(take lexicon: Lexicon) -> Splitter {
  spaces = byte_set(byte => byte is ' ' | '\t'..='\r' and not lexicon.needs_care(byte))
  ordinary = byte_set(byte => byte is ' '..='~' | '\t'..='\r' and not lexicon.needs_care(byte))
  shortcuts = List.filled_by(256, byte => shortcut_for(u8(byte), lexicon.syntax))
  Splitter { lexicon, spaces, ordinary, shortcuts }
}

// The offset of each token that it holds.
pub fn Splitter.starts(self) -> [Size] { @all_starts[..@count] }

// The offset of a token, by its number in the whole text.
pub inline fn Splitter.start(self, token: Size) -> Size { @starts()[token - @first] }

// Returns true if a token that it holds is in a long string, and doesn't open it.
pub fn Splitter.continues_long_string(self, token: Size) -> Bool {
  start = @start(token)
  next = @long_strings.partition_point(((_, end)) => end <= start)
  @long_strings.get(next) is some((open, _)) and open < start
}

// A byte for each token. It's a digit for a literal, which may be a word of a string, and a letter
// or `_` for any other word. Any other token is that one byte.
pub fn Splitter.leads(self) -> [u8] { @all_leads[..@count] }

pub inline fn leads_word(lead: u8) -> Bool {
  claim result == (lead is 'a'..='z' | 'A'..='Z' | '_')

  ((lead | 0x20) -% 'a' < 26) | (lead == '_')
}

// Returns 64 leads from `first` on, with spaces after the last.
pub inline fn Splitter.leads_from(self, first: Size) -> [u8] {
  @all_leads[first..first + block_size]
}

pub spec fn Splitter.start_of(self, i: Int) -> Int { @all_starts.get(i) else 0 }

pub spec fn Splitter.lead(self, i: Int) -> u8 { @all_leads.get(i) else ' ' }

// A token begins inside the text, and its lead is printable.
pub spec fn is_lead(lead: u8, text: [u8], start: Int) -> Bool {
  0 <= start < text.size and lead is '!'..='~'
}

pub fn Splitter.begin(edit self, text: [u8]) {
  (@first, @count, @at, @unclosed) = (0, 0, lexer.text_start(text), Unclosed {})
  @long_strings.clear()
}

pub fn Splitter.has_more(self, text: [u8]) -> Bool { @at < text.size }

// Holds all of a text's tokens.
pub fn Splitter.split(edit self, text: [u8]) {
  @begin(text)
  @split_more(text, text.size)
}

// Goes on until it holds the tokens from `start` to `end`, as far as the text has them. It may drop
// those before `start`.
pub fn Splitter.advance(edit self, text: [u8], start: Size, end: Size) {
  require start >= @first

  while @first + @count < end and @has_more(text) {
    @drop_first(min(start - @first, @count))
    @split_more(text, 4096)
  }
}

pub fn Splitter.drop_first(edit self, count: Size) {
  require count <= @count
  claim @first == old @first + count and @count == old @count - count
  claim every i in 0..@count { @start_of(i) == (old self).start_of(count + i) }

  if count == 0 { return }
  last_dropped = @all_starts[count - 1]
  @long_strings.retain(((_, end)) => end > last_dropped)
  @first += count
  @count -= count
  @all_starts.copy_items(count, 0, @count)
  @all_leads.copy_items(count, 0, @count)
}

// Adds at least this many tokens, unless the text ends first. It never stops inside a word, since
// that word's lead depends on what follows it.
pub simd fn Splitter.split_more(edit self, text: [u8], wanted: Size) {
  claim @first == old @first and @count >= old @count
  claim every i in 0..old @count { @start_of(i) == (old self).start_of(i) }
  claim every i in old @count..@count { is_lead(@lead(i), text, @start_of(i)) }

  (spaces, ordinary, enough) = (@spaces, @ordinary, @count + wanted)
  var at = @at, count = @count
  var in_word: u64 = 0  // This is 1 if the byte before `at` is part of a word or a number.
  @literal_ends.clear()
  while at < text.size and (count < enough or in_word == 1) {
    invariant count >= @count
    invariant every i in 0..@count { @start_of(i) == (old self).start_of(i) }
    invariant every i in @count..count {
      i < min(@all_starts.size, @all_leads.size) and is_lead(@lead(i), text, @start_of(i))
    }

    if count + block_size >= @all_starts.size { @grow() }
    if count < enough and at + block_size < text.size {
      // With one more byte, an empty mask's first bit is an index too.
      block = text[at..at + block_size + 1]
      words = masks.bitmask_x64(k => is_in(word_bytes, block[k]))
      after_word = (words <<% 1) | in_word
      firsts = ~(masks.bitmask_x64(k => is_in(spaces, block[k])) | (words & after_word))
      careful = firsts & ~masks.bitmask_x64(k => is_in(ordinary, block[k]))
      easy = firsts & ~careful & (careful -% 1)
      list_tokens(
        easy,
        block,
        at,
        edit @all_starts[count..count + block_size],
        edit @all_leads[count..count + block_size],
      )
      prove every k in 0..64 {
        if has_bit(easy, k) { is_in(ordinary, block[k]) and not is_in(spaces, block[k]) }
      }

      prove every i in count..count + easy.count_ones() { is_lead(@lead(i), text, @start_of(i)) }

      if @unclosed.is_in_long_string(at) { @mark_long_string(count, count + easy.count_ones()) }
      count += easy.count_ones()
      if careful == 0 {
        in_word = words >> 63
        at += block_size
        continue
      }

      in_word = (after_word >> (careful.trailing_zeros() & 63)) & 1
      at += careful.trailing_zeros()
    }

    if in_word == 1 {
      in_word = 0
      at = lexer.word_end(text, at)
      if at == text.size { break }
      if leads_word(@all_leads[count - 1]) {
        @all_leads[count - 1] = @lead_of_word(text, @all_starts[count - 1], at)
      }
    }

    was_inside = @unclosed.is_in_long_string(at)
    quick = if was_inside { none } else { @shortcuts[text[at]].step(text, at) }
    (end, is_token) = quick else @lexicon.step(text, at, edit @unclosed)
    if not was_inside and @unclosed.is_in_long_string(at) {
      @long_strings.push((at, @unclosed.long_string_end))
    }

    if is_token {
      @all_starts[count] = at
      @all_leads[count] = @lead_of(text, at, end)
      prove is_lead(@lead(count), text, @start_of(count))
      count += 1
    }

    at = end
  }

  if count + block_size >= @all_starts.size { @grow() }
  @all_leads[count..count + block_size].fill(' ')
  (@at, @count) = (at, count)
}

// Writes a token for each bit of `firsts`, and perhaps some junk after them.
inline fn list_tokens(firsts: u64, block: [u8], at: Size, edit starts: [Size], edit leads: [u8]) {
  require block.size == block_size + 1, starts.size == block_size, leads.size == block_size
  require at + block_size < 1 << 56
  claim every n in 0..firsts.count_ones() {
    has_bit(firsts, starts[n] - at) and leads[n] == block[starts[n] - at]
  }

  var left = firsts
  for group in 0..block_size by 8 {
    invariant are_listed(firsts, left, group, block, at, starts, leads)

    for k in 0..8 {
      invariant are_listed(firsts, left, group + k, block, at, starts, leads)

      prove masks.clear_first_set_bit(left).count_ones() == max(left.count_ones() - 1, 0) by bits
      offset = masks.first_set_bit(left)
      starts[group + k] = at + offset
      leads[group + k] = block[offset]
      left = masks.clear_first_set_bit(left)
    }

    if left == 0 { break }
  }
}

// Whether the first `count` tokens are written, and `left` has the bits of the others.
spec fn are_listed(
  firsts: u64,
  left: u64,
  count: Int,
  block: [u8],
  at: Int,
  starts: [Size],
  leads: [u8],
) -> Bool {
  require block.size > block_size, starts.size == block_size, leads.size == block_size

  left.count_ones() == max(firsts.count_ones() - count, 0)
    and (every k in 0..64 {
      if has_bit(left, k) { has_bit(firsts, k) }
    })
    and every n in 0..min(count, firsts.count_ones()) {
      has_bit(firsts, starts[n] - at) and leads[n] == block[starts[n] - at]
    }
}

// Makes literals of the words, among the tokens from `first` to `end`, that are in the long string.
fn Splitter.mark_long_string(edit self, first: Size, end: Size) {
  for i in first..end {
    if leads_word(@all_leads[i]) and @unclosed.is_in_long_string(@all_starts[i]) {
      @all_leads[i] = literal_lead
    }
  }
}

inline fn Splitter.lead_of(edit self, text: [u8], start: Size, end: Size) -> u8 {
  claim result is '!'..='~'

  spelling = text[start..end]
  if lexer.is_word(spelling) { return @lead_of_word(text, start, end) }
  if spelling.size == 1 and spelling[0] is '!'..='~' { return spelling[0] }
  if not spelling[0].is_digit() { @literal_ends.push(end) }
  literal_lead
}

inline fn Splitter.lead_of_word(edit self, text: [u8], start: Size, end: Size) -> u8 {
  if @lexicon.belongs_to_string(text, start, end, edit @unclosed) {
    literal_lead
  } else {
    word_lead
  }
}

fn Splitter.grow(edit self) {
  claim (old @all_starts).is_prefix_of(@all_starts) and (old @all_leads).is_prefix_of(@all_leads)

  @all_starts.grow_by(1024, 0)
  @all_leads.grow_by(1024, 0)
}
