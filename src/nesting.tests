import ./lexer { LongString, Syntax }

table Item | text: Str | change: Int {
  round    | "("       | 1
  curly    | "\{"      | 1
  square   | "]"       | -1
  closed   | ")"       | -1
  name     | "a"       | 0
  string   | "\")\""   | 0
}

test "a gap skips just what closes every bracket that it opens, and no other" (items: List<Item>) {
  text = items.map(item => item.text).join(" ")
  nesting = Nesting(depth_changes(text, Lexicon(Syntax {})))
  for from in 0..=items.size {
    var open = 0, has_left = false
    for to in 0..=items.size {
      expect nesting.can_skip(from, to) == (from <= to and open == 0 and not has_left)
      if from <= to < items.size { open += items[to].change }
      has_left = has_left or open < 0
    }
  }
}

test "a comment or a string of any kind has no brackets" {
  lexicon = Lexicon(Syntax {
    line_comments: ["//"],
    long_strings: [LongString { open: "R(", close: "]", has_escapes: false }],
  })

  expect depth_changes("[ ')' // (\n R(\n) \{ ] }", lexicon) == [1, 0, 0, 0, 0, 0, 0, -1]
}
