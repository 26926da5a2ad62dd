import ./helpers { odd_text, syntaxes }
import ./lexer { LongString, Syntax }

const syntax = Syntax {
  line_comments: ["//"],
  block_comments: [("/*", "*/")],
  long_strings: [LongString { open: "R(", close: ")R", has_escapes: false }],
}

const marks: List<GapMark> = ["...", "// ...", "/* ... */", " … ", "/* open", "a\nb"]

// Returns the tokens with nothing between them, and a `_` for each gap.
fn read_as(text: Str) -> Text {
  lexicon = Lexicon(syntax)
  blanked = blank_out(text, marks, lexicon)
  var out = "", count = 0
  lexicon.each_token(blanked.text, lexer.text_start(text), token => {
    out.add("_".repeat(blanked.gaps.count(gap => gap == count)))
    out.add(blanked.text[token.start..token.end].utf8_lossy())
    count += 1
    true
  })

  expect blanked.gaps.all(gap => gap < count)
  out
}

test "a mark that's alone on its line, or between brackets, is a gap" {
  for mark in ["...", "/* ... */", "…"] {
    expect read_as("a\n{mark}\nb") == "a_b"
    expect read_as("a\r\n \t{mark}\u{a0} \r\nb") == "a_b"
    expect read_as("f({mark}) \{ {mark} } [{mark})") == "f(_)\{_}[_)"
  }

  expect read_as("a // b\n  // ...  \r\nc") == "a_c"
}

test "elsewhere it's read as it was" {
  expect read_as("f(args...) f(..., x) ) ... (") == "f(args...)f(...,x))...("
  expect read_as("\{ ...\n} (\n...)") == "\{...}(...)"
  expect read_as("a\n....\n... ...\nb") == "a..........b"
  expect read_as("a\n... // the rest\n/* so */ ...\nb") == "a......b"
  expect read_as("a // ...\n// ... and so on\n//...\nb") == "ab"
  expect read_as("x\na\nb\ny") == "xaby"
}

test "in a string or another comment, it's no gap" {
  expect read_as("a /*\n...\n// ...\n(...) */ b // (...)\nc") == "abc"
  expect read_as("a \"(...)\" R(\n...\n(...)\n)R R(...)R") == "a\"(...)\"R(...(...))RR(...)R"
  expect read_as("a \{ // ... }\nb") == "a\{b"
  expect read_as("a\n/* open\n*/ b") == "ab"
}

test "gaps with no token between them are one, and those at either end are ignored" {
  expect read_as("\u{feff}...\n...\na\n...\n// Nothing.\n\n// ...\nb\n...") == "a_b"
  expect read_as("...\n// ...\n") == ""
}

test "what follows a gap keeps its column" {
  expect blank_out("f(…, x) g(\t…)", marks, Lexicon(syntax)).text == "f(…, x) g(  )".bytes
}

test "any text keeps its lines, and without a mark it's left alone" (seed: u32) {
  text = odd_text(seed)
  for each_syntax in syntaxes {
    lexicon = Lexicon(each_syntax)
    expect blank_out(text, ["~~"], lexicon) == Blanked { text, gaps: [] }
    blanked = blank_out(text, ["a", "/*", "é", "\"", "--"], lexicon)
    expect blanked.text.split('\n').count() == text.split('\n').count()
  }
}
