const c_like = Syntax { line_comments: ["//"], block_comments: [("/*", "*/")] }

fn tokens(text: [u8], syntax: Syntax, start: Size = 0) -> List<Token> {
  var found = List<Token>()
  Lexicon(syntax).each_token(text, start, token => {
    found.push(token)
    true
  })

  found
}

// Returns the tokens, with a bar between each and the next.
fn split(text: [u8], syntax: Syntax = c_like) -> Text {
  tokens(text, syntax).map(token => text[token.start..token.end].utf8_lossy()).join("|")
}

test "words, numbers and symbols" {
  expect split("total_2 += 0x1F*_n;\r\n\t$y") == "total_2|+|=|0x1F|*|_n|;|$|y"
  expect split("") == "" and split(" \n") == ""
  expect tokens("a 1a _ +", c_like).map(token => token.is_word) == [true, false, true, false]
}

test "a string is one token, if it ends on its line" {
  expect split(`f("a // b", 'c')`) == `f|(|"a // b"|,|'c'|)`
  expect split(`"a\"b" "\\" c`) == `"a\"b"|"\\"|c`
  expect split("it's\n'a b'") == "it|'|s|'a b'"
  expect split("\"a\\\nb\"") == "\"|a|\\|b|\""
  expect split("<'a, 'b>", Syntax { quotes: "\"" }) == "<|'|a|,|'|b|>"
}

test "comments are left out" {
  expect split("a // it's b\nc /* d\n e */ / f //") == "a|c|/|f"
  expect split("a /*/ b") == "a|/|*|/|b"
  expect split("a // b", Syntax {}) == "a|/|/|b"

  lua = Syntax { line_comments: ["--"], block_comments: [("--[[", "]]")] }
  expect split("a --[[ b\nc ]] - d -- e", lua) == "a|-|d"
  expect split("REM a\nRED", Syntax { line_comments: ["REM "] }) == "RED"
}

test "a comment's mark may begin with a line break" {
  expect split("a\n# b\n# c\nd # e", Syntax { line_comments: ["\n#"] }) == "a|d|#|e"
  expect split("a\nb\n", Syntax { line_comments: ["\n"] }) == "a"
}

test "a long string is split as code is, but has no comments, and its quotes are symbols" {
  go = Syntax { ..c_like, long_strings: [LongString { open: "`", close: "`", has_escapes: false }] }
  expect split("`a /*\n// b` + c + `\n'd e'` // f */", go) == "`|a|/|*|/|/|b|`|+|c|+|`|'|d|e|'|`"
  expect split("`a b` `\\` `c` // `\nd // e", go) == "`|a|b|`|`|\\|`|`|c|`|d"
  expect split("`a\n// b", go) == "`|a|/|/|b"
}

test "the longest mark opens a long string" {
  long_strings = ["'", "'''"].map(mark => LongString { open: mark, close: mark, has_escapes: true })
  expect split("'''\n' // a\n''' // b", Syntax { ..c_like, long_strings }).ends_with("a|'|'|'")
}

// Returns the words that belong to strings.
fn string_words(text: [u8], syntax: Syntax) -> Text {
  found = tokens(text, syntax).filter(token => token.is_string_word)
  found.map(token => text[token.start..token.end].utf8_lossy()).join(" ")
}

test "a word belongs to the long string that it's in, or to a string that opens directly after it" {
  rust = Syntax {
    ..c_like,
    long_strings: [LongString { open: "r#\"", close: "\"#", has_escapes: false }],
  }

  expect string_words("a r#\"b 1\n'c d' // é\"#e f", rust) == "r b c d é"
  expect string_words("a r#\"b\nc", rust) == "r b c"
  expect string_words("a'b'c \"d\" é`` 1e'f' g/**/'h' i", rust) == "a é"
  expect string_words("it's\na\"b\\\"", rust) == ""
}

test "text outside ASCII" {
  expect split("\u{feff}größe\u{a0}≤ 名前 e\u{301}x “a”") == "größe|≤|名前|e\u{301}x|“|a|”"
  expect is_word("名前") and not is_word("≤")
  expect split(['a', 0xff, 'b', 0xc3]) == "a|\u{fffd}|b|\u{fffd}"
}

test "many unclosed quotes and comments take linear time" {
  expect tokens(`\"\'`.repeat(50_000), c_like).size == 200_000
  expect tokens("/* ".repeat(50_000), c_like).size == 100_000
}

table Piece | text: Str {
  name      | "a"
  accent    | "é"
  digit     | "1"
  space     | " "
  newline   | "\n"
  quote     | "\""
  tick      | "'"
  backslash | "\\"
  slash     | "/"
  star      | "*"
}

test "starting at any token gives the same tokens from there on" (pieces: List<Piece>) {
  text = pieces.map(piece => piece.text).join("")
  all = tokens(text, c_like)
  for i, token in all { expect tokens(text, c_like, token.start) == all[i..] }
}

test "without comments, any bytes but spaces are each in one token" (text: List<u8>) {
  var end = 0
  for token in tokens(text, Syntax {}) {
    expect text[end..token.start].utf8_lossy().char_list().all(c => c.is_space() or c == '\u{feff}')
    expect token.start < token.end and token.is_word == is_word(text[token.start..token.end])
    end = token.end
  }

  expect text[end..].utf8_lossy().char_list().all(c => c.is_space() or c == '\u{feff}')
}
