import random
import ./helpers { odd_text, syntaxes, tiny_language, tokens_of }

test "every token's spelling and place can be had again" {
  per_line = each(1, 7, 64, 300)
  var text = "\u{feff}"
  for i in 0..200 {
    text.add("é{i.zero_pad(3)}{if (i + 1) % per_line == 0 { " # x\r\n" } else { " " }}")
  }

  lexicon = tiny_language().lexicon
  tokens = tokens_of(text)
  var file = Document(text, first_line: 10)
  for step in 0..200 {
    i = step * 37 % 200
    place = file.place(tokens.start(i))
    expect (place.line, place.column) == (10 + i / per_line, 1 + 5 * (i % per_line))
    expect file.begins_line(tokens, i) == (i % per_line == 0)
    spellings = file.lexemes(tokens, i, 70, lexicon).map(one => one.spelling)
    expect spellings.size == min(70, 200 - i)
    for j, spelling in spellings { expect spelling == "é{(i + j).zero_pad(3)}".bytes }
  }

  expect file.lexemes(tokens, 200, 1, lexicon).is_empty()
}

test "the lexemes are the plain lexer's, under any syntax" (seed: u32) {
  text = odd_text(seed)
  for syntax in syntaxes {
    lexicon = Lexicon(syntax)
    var tokens = Splitter(lexicon), expected = List<(List<u8>, Bool)>()
    tokens.split(text)
    lexicon.each_token(text, lexer.text_start(text), token => {
      expected.push((copy text[token.start..token.end], token.is_string_word))
      true
    })

    lexemes = Document(text).lexemes(tokens, 0, tokens.count, lexicon)
    expect lexemes.map(one => (copy one.spelling, one.is_string_word)) == expected
  }
}

test "each character takes one column, whatever its bytes are" (seed: u32) {
  var rng = random.new(seed), text = List<u8>(), expected = List<(Size, Place)>()
  var (line, column) = (1, 1)
  for _ in 0..300 {
    whole = ["a", "é", "≤", "😀"][rng.below(4)].bytes
    piece = match rng.below(40) {
      0 => copy "\n".bytes
      1..=4 => concat([" ", [u8(0x80 + rng.below(128))]])
      5..=8 => concat([" ", whole[..rng.below(whole.size)]])
      else => copy whole
    }

    // Each byte of a broken character counts as one.
    for at in 0..if piece[0] == ' ' { piece.size } else { 1 } {
      expected.push((text.size + at, Place { line, column }))
      column += 1
    }

    if piece[0] == '\n' { (line, column) = (line + 1, 1) }
    text.append(piece)
  }

  var file = Document(text)
  rng.shuffle(edit expected)
  for (offset, place) in expected { expect file.place(offset) == place }
}
