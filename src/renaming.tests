// A `%` marks a word that belongs to a string.
fn lexemes(text: [u8]) -> List<Lexeme> {
  text.words().map(word => Lexeme {
    spelling: word.strip_prefix("%") else word,
    is_string_word: word[0] == '%',
  })
}

// Returns how many tokens agree, and the renaming.
fn compare(sample: [u8], source: [u8]) -> Text {
  agreement = agree(lexemes(sample), lexemes(source), Keywords.parse("if while"))
  pairs = agreement.names.map((from, to) => " {from.utf8_lossy()}>{to.utf8_lossy()}")
  "{agreement.size}{pairs.join("")}"
}

test "a consistent renaming agrees to the end" {
  expect compare("if price > 0 : price + tax", "if p > 0 : p + t ;") == "8 price>p tax>t"
  expect compare("a b a", "b a b") == "3 a>b b>a"
  expect compare("", "a") == "0" and compare("a +", "a") == "1 a>a"
}

test "one name can't stand for two" {
  expect compare("a + a", "x + y") == "2 a>x"
  expect compare("a + b", "x + x") == "2 a>x"
  expect compare("a + b", "b + b") == "2 a>b"
}

test "only names are renamed" {
  for (sample, source) in [("if", "while"), ("if", "a"), ("a", "if"), ("1", "2"), ("'a'", "'b'")] {
    expect compare(sample, source) == "0"
  }
}

test "a word of a string acts as a keyword does" {
  for (sample, source) in [("%a", "%b"), ("%a", "a"), ("a", "%a"), ("a", "%b")] {
    expect compare(sample, source) == "0"
  }

  expect compare("a %a %b a", "b %a %b b") == "4 a>b"
  expect compare("if %if", "%if if") == "2"
}

test "the names from the drift on aren't in the renaming" {
  expect compare("a + b c", "x - y z") == "1 a>x"
}
