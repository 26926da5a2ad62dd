import ./helpers { encoded_of, tiny_language }

test "every token's spelling and place can be had again" {
  per_line = each(1, 7, 64, 300)
  var text = "\u{feff}"
  for i in 0..200 {
    text.add("é{i.zero_pad(3)}{if (i + 1) % per_line == 0 { " # x\r\n" } else { " " }}")
  }

  lexicon = tiny_language().lexicon
  starts = encoded_of(text).starts
  var file = Document(text, starts, first_line: 10)
  for step in 0..200 {
    i = step * 37 % 200
    place = file.place(i)
    expect (place.line, place.column) == (10 + i / per_line, 1 + 5 * (i % per_line))
    expect file.begins_line(i) == (i % per_line == 0)
    spellings = file.spellings(i, 70, lexicon)
    expect spellings.size == min(70, 200 - i)
    for j, spelling in spellings { expect spelling == "é{(i + j).zero_pad(3)}".bytes }
  }

  expect file.spellings(200, 1, lexicon).is_empty()
}
