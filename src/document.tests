import ./helpers { Word, document_of, is_renaming, spelled, tiny_language }

test "a name becomes the distance back to its previous use" {
  plus = codes.of_fixed('+')
  keyword = helpers.tiny_dictionary.code_of("if")
  expect document_of("if a + b # a\n+ a a if b").codes
    == [keyword, 0, plus, 0, plus, 4, 1, keyword, 5]
  expect document_of("# nothing").codes.is_empty()
}

test "codes are equal just when there's a renaming" {
  words: List<Word> = [:a, :b, :c, :keyword, :plus]
  var runs = List<List<Word>>()
  for n in 0..125 { runs.push([words[n % 5], words[n / 5 % 5], words[n / 25]]) }
  encoded = runs.map(run => document_of(spelled(run)).codes)
  for i, sample in runs {
    for j, source in runs {
      expect (encoded[i] == encoded[j]) == is_renaming(sample, source)
    }
  }
}

test "a run's codes, cut off from what's before it, are those it has alone" (
  before: List<Word>,
  run: List<Word>,
) {
  whole = document_of(spelled(before + run)).codes
  for i, code in document_of(spelled(run)).codes {
    expect codes.within(whole[before.size + i], i) == code
  }
}

test "every token's spelling and place can be had again" {
  per_line = each(1, 7, 64, 300)
  var text = "\u{feff}"
  for i in 0..200 {
    text.add("é{i.zero_pad(3)}{if (i + 1) % per_line == 0 { " # x\r\n" } else { " " }}")
  }

  language = tiny_language()
  file = document_of(text, first_line: 10)
  for i in 0..200 {
    place = file.place(i, language)
    expect (place.line, place.column) == (10 + i / per_line, 1 + 5 * (i % per_line))
    expect file.line_starts(i, 1, language) == [i % per_line == 0]
    spellings = file.spellings(i, 70, language)
    expect spellings.size == min(70, 200 - i)
    for j, spelling in spellings { expect spelling == "é{(i + j).zero_pad(3)}".bytes }
  }

  expect file.spellings(200, 1, language).is_empty()
}
