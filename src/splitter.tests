import ./helpers { odd_text, syntaxes }
import ./lexer { Syntax }

fn expect_plain_tokens(text: [u8], syntax: Syntax) {
  var splitter = Splitter(Lexicon(syntax)), literal_ends = List<Size>(), count = 0
  splitter.split("what's \"left\" of another text")
  splitter.split(text)
  Lexicon(syntax).each_token(text, lexer.text_start(text), token => {
    spelling = text[token.start..token.end]
    lead = splitter.leads()[count]
    expect splitter.starts()[count] == token.start
    expect (lead.is_letter() or lead == '_') == (token.is_word and not token.is_string_word)
    if token.is_string_word { expect token.is_word and lead.is_digit() }
    if not token.is_word and not lead.is_digit() { expect spelling == [lead] and ' ' < lead < 127 }
    if token.is_word or spelling[0].is_digit() {
      expect word_at(text, token.start) == spelling
    } else if lead.is_digit() {
      literal_ends.push(token.end)
    }

    expect lexer.is_word(spelling) == token.is_word
    expect lexer.is_symbol(spelling) == (not token.is_word and not lead.is_digit())
    count += 1
    true
  })

  expect splitter.count == count and splitter.literal_ends == literal_ends
}

test "the tokens are the plain lexer's" (seed: u32) {
  for syntax in syntaxes { expect_plain_tokens(odd_text(seed), syntax) }
}

test "a word's lead is right as soon as it's listed, wherever a stretch ends" (seed: u32) {
  text = odd_text(seed)
  for syntax in syntaxes {
    var whole = Splitter(Lexicon(syntax)), sliding = Splitter(Lexicon(syntax))
    whole.split(text)
    sliding.begin(text)
    while sliding.has_more(text) {
      sliding.drop_first(sliding.count)
      sliding.split_more(text, 1)
      for i, lead in sliding.leads() {
        expect leads_word(lead) == leads_word(whole.leads()[sliding.first + i])
        token = sliding.first + i
        expect sliding.continues_long_string(token) == whole.continues_long_string(token)
      }
    }

    expect sliding.first + sliding.count == whole.count
  }
}

test "a prefix is a literal, even if a stretch is full before its string opens" {
  text = "{"+".repeat(each(0..130))}prefix'x'{" ".repeat(200)}"
  var splitter = Splitter(Lexicon(Syntax {}))
  splitter.begin(text)
  while splitter.has_more(text) {
    splitter.split_more(text, 1)
    expect not splitter.leads().any(leads_word)
  }
}

test "a stretch at a time gives the same tokens" {
  text = concat([real_code, "/* ' ", real_code]).repeat(4)
  var whole = Splitter(Lexicon(syntaxes[1])), sliding = Splitter(Lexicon(syntaxes[1]))
  whole.split(text)
  sliding.begin(text)
  for start in 0..whole.count by each(300, 4096, 5000) {
    end = min(start + 500, whole.count)
    sliding.advance(text, start, end)
    expect sliding.starts()[start - sliding.first..end - sliding.first]
      == whole.starts()[start..end]
  }

  expect sliding.first > 0
}

test "each byte, at each edge of a block" {
  before = each(0, 62, 63, 64)
  filler = each("a", "+")
  for byte in 0..256 {
    expect_plain_tokens(concat([filler.repeat(before), [u8(byte)], "b c".repeat(30)]), syntaxes[1])
  }
}

const real_code: [u8] = embed "lexer.stet"

test "real code" {
  for syntax in syntaxes { expect_plain_tokens(real_code, syntax) }
}
