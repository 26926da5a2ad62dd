// The words that can't be renamed.
import ./lexer { Lexicon, Syntax }

pub data Keywords { words: Set<List<u8>> }

// Every word in the list is a keyword, whatever is between them.
pub fn Keywords.parse(list: [u8]) -> Keywords {
  var words = Set<List<u8>>()
  Lexicon(Syntax { quotes: "" }).each_token(list, 0, token => {
    if token.is_word { words.add(list[token.start..token.end]) }
    true
  })

  Keywords { words }
}

// Returns true if a token with this spelling may be renamed, where it belongs to no string.
pub fn Keywords.is_name(self, spelling: [u8]) -> Bool {
  claim if @words.has(spelling) { not result }
  claim if not @words.has(spelling) { result == lexer.is_word(spelling) }

  lexer.is_word(spelling) and not @words.has(spelling)
}

test "a list may have spaces, lines, commas or quotes" {
  keywords = Keywords.parse("if else,\r\n'for' #include")
  expect keywords.words.size == 4
  for word in ["if", "else", "for", "include"] { expect not keywords.is_name(word) }
  for word in ["If", "iffy", "_"] { expect keywords.is_name(word) }
  for other in ["1", "\"a\"", "+", ""] { expect not keywords.is_name(other) }
}
