import ./helpers { odd_text, syntaxes, tiny_language, tokens_of }

test "every token's spelling and place can be had again" {
  per_line = each(1, 7, 64, 300)
  var text = "\u{feff}"
  for i in 0..200 {
    text.add("é{i.zero_pad(3)}{if (i + 1) % per_line == 0 { " # x\r\n" } else { " " }}")
  }

  lexicon = tiny_language().lexicon
  tokens = tokens_of(text)
  var file = Document(text, first_line: 10)
  for step in 0..200 {
    i = step * 37 % 200
    place = file.place(tokens.start(i))
    expect (place.line, place.column) == (10 + i / per_line, 1 + 5 * (i % per_line))
    expect file.begins_line(tokens, i) == (i % per_line == 0)
    spellings = file.spellings(tokens, i, 70, lexicon)
    expect spellings.size == min(70, 200 - i)
    for j, spelling in spellings { expect spelling == "é{(i + j).zero_pad(3)}".bytes }
  }

  expect file.spellings(tokens, 200, 1, lexicon).is_empty()
}

test "the spellings are the plain lexer's, under any syntax" (seed: u32) {
  text = odd_text(seed)
  for syntax in syntaxes {
    lexicon = Lexicon(syntax)
    var tokens = Splitter(lexicon), expected = List<List<u8>>()
    tokens.split(text)
    lexicon.each_token(text, lexer.text_start(text), token => {
      expected.push(copy text[token.start..token.end])
      true
    })

    expect Document(text).spellings(tokens, 0, tokens.count, lexicon).map(one => copy one)
      == expected
  }
}
