// Finds the marks in a sample that stand for code that was left out.
import unicode
import ./lexer { Lexicon, Unclosed }

pub type GapMark = Text where not unicode.trim(it).is_empty(), "can't be blank"

// `text` has a space for each character of a gap, so its tokens keep their lines and columns.
// `gaps` has the number of each token that follows a gap, apart from the first token.
pub data Blanked { text: List<u8>, gaps: List<Size> }

pub fn blank_out(text: [u8], marks: [GapMark], lexicon: Lexicon) -> Blanked {
  spellings = marks.map(mark => unicode.trim(mark)).filter(mark => not mark.has('\n'))
  start = lexer.text_start(text)
  var blanked = copy text[..start], offsets = List<Size>()
  var at = start, unclosed = Unclosed {}, is_after_bracket = false
  while at < text.size {
    may_be_gap = (is_after_bracket or at == start or text[at - 1] == '\n')
      and not unclosed.is_in_long_string(at)
    if may_be_gap and gap_end(text, at, is_after_bracket, spellings, lexicon) is some(end) {
      offsets.push(blanked.size)
      blanked.grow_by(text[at..end].utf8_lossy().char_count(), ' ')
      (at, is_after_bracket) = (end, false)
      continue
    }

    (end, change) = step(text, at, lexicon, edit unclosed)
    blanked.extend(text[at..end])
    (at, is_after_bracket) = (end, change > 0)
  }

  Blanked { gaps: tokens_after(offsets, blanked, lexicon), text: blanked }
}

// Returns where the token, comment or space at `at` ends, and what it does to the brackets' depth.
fn step(text: [u8], at: Size, lexicon: Lexicon, edit unclosed: Unclosed) -> (Size, i8) {
  (end, is_token) = lexicon.step(text, at, edit unclosed)
  is_code = is_token and not unclosed.is_in_long_string(at)
  (end, if is_code { lexer.depth_change(text[at..end]) } else { 0 })
}

// If a mark is alone from `from` to a closing bracket, or else to the end of the line, this returns
// where that is.
fn gap_end(text: [u8], from: Size, is_in_brackets: Bool, marks: [Str], lexicon: Lexicon) -> Size? {
  start = after_spaces(text, from)
  for mark in marks {
    if not text[start..].starts_with(mark) { continue }
    end = after_spaces(text, start + mark.size)

    // The mark may begin a comment or a string that goes on past it.
    var at = from, unclosed = Unclosed {}
    while at < end { at = lexicon.step(text, at, edit unclosed).0 }
    if at > end or unclosed.is_in_long_string(end) { continue }

    is_alone = if is_in_brackets {
      end < text.size and step(text, end, lexicon, edit unclosed).1 < 0
    } else {
      end == text.size or text[end] == '\n'
    }

    if is_alone { return end }
  }

  none
}

// It stays on the line.
fn after_spaces(text: [u8], start: Size) -> Size {
  var at = start
  while text.decode_char(at) is some((char, size)) and lexer.is_space(char) and char != '\n' {
    at += size
  }

  at
}

fn tokens_after(offsets: [Size], text: [u8], lexicon: Lexicon) -> List<Size> {
  var tokens = List<Size>(), count: Size = 0, passed = 0
  lexicon.each_token(text, lexer.text_start(text), token => {
    before = offsets.partition_point(offset => offset < token.start)
    if before > passed and count > 0 { tokens.push(count) }
    (count, passed) = (count + 1, before)
    passed < offsets.size
  })

  tokens
}
