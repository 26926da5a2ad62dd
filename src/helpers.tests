// A tiny language, in which generated samples and sources often match.
import random
import ./catalog { Sample }
import ./codes { Code }
import ./dictionary { Dictionary, Language }
import ./encoder { Encoder }
import ./keywords { Keywords }
import ./lexer { Lexicon, LongString, Syntax }
import ./nesting { Nesting }
import ./packed { Packed }
import ./shortened { Piece }
import ./splitter { Splitter }
import ./stretches { Side }
import ./gaps

pub table Word  | text: Str | is_name: Bool {
  a             | "a"       | true
  b             | "b"       | true
  c             | "c"       | true
  d             | "d"       | true
  keyword       | "if"      | false
  other_keyword | "do"      | false
  plus          | "+"       | false
  one           | "1"       | false
}

pub fn tiny_language() -> Language {
  Language { lexicon: Lexicon(Syntax { line_comments: ["#"] }), keywords: Keywords.parse("if do") }
}

// It's as if a sample had the keywords, and the numbers up to 400.
pub const tiny_dictionary =
  Dictionary(["if do {List.filled_by(400, n => "{n}").join(" ")}".bytes], tiny_language())

pub data Encoded { codes: List<Code>, packed: Packed }

pub fn encoded_of(text: Str) -> Encoded {
  var encoder = Encoder(tiny_dictionary), all = List<Code>()
  var progress = encoder.begin(text, tiny_dictionary)
  while encoder.tokens.has_more(text) {
    known = encoder.advance(text, tiny_dictionary, 1000, edit progress)
    all.extend(encoder.codes()[known..])
  }

  Encoded { packed: packed.of(all), codes: all }
}

pub fn bytes_of(text: Str) -> List<u8> { copy encoded_of(text).packed.bytes() }

// Returns tokens that are like no others.
pub fn numbers(from: Int, to: Int) -> Text {
  List.filled_by(to - from, i => " {from + i} ").join("")
}

// In the texts that these take, each `_` is a gap. This one spells them as a writer would.
pub fn with_gap_marks(text: Str) -> Text { text.replace("_", "\n...\n") }

pub fn sample_of(text: Str, path: Text? = none) -> Sample {
  blanked = gaps.blank_out(with_gap_marks(text), ["..."], tiny_language().lexicon)
  Sample { file: "file", first_line: 1, text: blanked.text, gaps: blanked.gaps, path }
}

pub fn pieces_of(text: Str) -> List<Piece> {
  sample = sample_of(text)
  shortened.pieces_of(encoded_of(sample.text.utf8_lossy()).codes, sample.gaps)
}

pub fn side_of(text: Str) -> Side {
  sample = sample_of(text)
  encoded = encoded_of(sample.text.utf8_lossy()).codes
  Side {
    nesting: Nesting(nesting.depth_changes(sample.text, tiny_language().lexicon)),
    bounds: sample.bounds(encoded.size),
    codes: encoded,
  }
}

pub fn tokens_of(text: Str) -> Splitter {
  var tokens = Splitter(tiny_language().lexicon)
  tokens.split(text)
  tokens
}

// Each word is on a line of its own, so a line number tells a token's position.
pub fn spelled(words: [Word]) -> Text { words.map(word => word.text).join("\n") }

// The spec's own words: a one-to-one renaming makes the tokens identical, and only names change.
pub fn is_renaming(sample: [Word], source: [Word]) -> Bool {
  if sample.size != source.size { return false }
  for i, word in sample {
    if word != source[i] and not (word.is_name and source[i].is_name) { return false }
    for j in 0..i {
      if (sample[j] == word) != (source[j] == source[i]) { return false }
    }
  }

  true
}

// Marks may begin with a letter, a digit, a space, a line break or a character outside ASCII.
pub const syntaxes: List<Syntax> = [
  Syntax {},
  Syntax { line_comments: ["//"], block_comments: [("/*", "*/")] },
  Syntax { line_comments: ["--"], block_comments: [("--[[", "]]")], quotes: "" },
  Syntax { line_comments: ["REM", " #", "≤"], block_comments: [("1", "a")], quotes: "a \n/" },
  Syntax { line_comments: ["/"], block_comments: [("\n", "REM"), ("\"", "\"")], quotes: "'\u{1}" },
  Syntax { line_comments: ["\n#", "\na"], quotes: "\\" },
  Syntax {
    line_comments: ["#"],
    block_comments: [("/*", "*/")],
    quotes: "\"'",
    long_strings: [
      LongString { open: "\"", close: "\"", has_escapes: true },
      LongString { open: "[[", close: "]]", has_escapes: false },
      LongString { open: "REM", close: "a", has_escapes: false },
    ],
  },
]

const pieces: List<Text> = [
  "a",
  "a",
  "a_long_name_of_several_parts",
  "1",
  "0x1F",
  "REM",
  " ",
  " ",
  "\t",
  "\n",
  "\r\n",
  "+",
  "((((((((((((((((",
  "\"",
  "'",
  "\\",
  "/",
  "*",
  "/*",
  "*/",
  "--",
  "[[",
  "]]",
  "#",
  "é",
  "\u{301}",
  "≤",
  "\u{a0}",
  "\u{feff}",
  "\u{1}",
  "\u{7f}",
]

pub fn odd_text(seed: u32) -> List<u8> {
  var rng = random.new(seed), text = List<u8>()
  chosen = List.filled_by(2 + rng.below(20), _ => rng.below(pieces.size))
  for _ in 0..rng.below(300) {
    text.extend(pieces[chosen[rng.below(chosen.size)]])
    if rng.below(100) == 0 { text.push(u8(rng.below(256))) }
  }

  text
}
