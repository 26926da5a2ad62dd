// A sample's names, which are all of its text that's needed to report a match.
import ./codes { Code }
import ./matching { Token, is_first_use }
import ./splitter

// Spellings are compared and copied this many bytes at a time, so lists of them end with padding.
pub const row_size = 32

// They're in the order of their first uses.
pub type Names {
  pub readonly text: List<u8>,
  pub readonly all: List<Name>,
  pub readonly tokens: ProofOnly<List<Token>>,
}
  claim are_listed(@all, @text, @tokens, @tokens.size)

// It's first used at `token`, and its spelling is `size` bytes from `start` on.
pub data Name { token: Size, start: Size, size: Size }

// The token that follows the first uses of `count` names.
pub spec fn after(all: [Name], count: Int) -> Int {
  if 0 < count <= all.size { all[count - 1].token + 1 } else { 0 }
}

// Whether these are just the names that are used before token `end`.
pub spec fn are_listed(all: [Name], text: [u8], tokens: [Token], end: Int) -> Bool {
  (every i, name in all {
    is_first_use(tokens, name.token)
      and matching.has_no_first_use(tokens, after(all, i), name.token)
      and name.start + name.size <= text.size
      and text[name.start..name.start + name.size] == tokens[name.token].spelling
  }) and matching.has_no_first_use(tokens, after(all, all.size), end)
}

pub simd fn Names.new(
  sample: [u8],
  starts: [Size],
  encoded: [Code],
  tokens: ProofOnly<List<Token>>,
) -> Names {
  proved require encoded.size == tokens.size, are_words(sample, starts, tokens)
  proved require every at, code in encoded { (code == 0) == is_first_use(tokens, at) }
  claim result.tokens == tokens

  var text = List<u8>(), all = List<Name>()
  for token, code in encoded {
    invariant are_listed(all, text, tokens, token)

    if code != 0 { continue }
    spelling = splitter.word_at(sample, starts[token])
    all.push(Name { token, start: text.size, size: spelling.size })
    text.extend(spelling)
  }

  text.grow_by(row_size, 0)
  text.shrink_to_fit()
  all.shrink_to_fit()
  Names { text, all, tokens }
}

// Whether each name among the tokens is the word at its start.
pub spec fn are_words(text: [u8], starts: [Size], tokens: [Token]) -> Bool {
  tokens.size <= starts.size and every at, token in tokens {
    if token.kind is :name { token.spelling == splitter.word(text, starts[at]) }
  }
}
