import ./codes
import ./helpers { Word, document_of, is_renaming, spelled, tiny_language }

fn verdicts(samples: [Text], sources: [Text]) -> List<Verdict> {
  sample_documents = samples.map(text => document_of(text))
  trace_samples(sample_documents, sources.map(text => document_of(text)), tiny_language())
}

fn renamed(words: [Word], renames: [Rename]) -> List<Text> {
  words.map(word => renames.first_where(rename => rename.from == word.text)?.to else word.text)
}

test "the matches are just those of the spec, and each renaming works" (
  sample: List<Word>,
  sources: List<List<Word>>,
) {
  var expected = List<(Int, Int)>()
  for index, source in sources {
    for start in 0..=source.size - sample.size {
      if is_renaming(sample, source[start..start + sample.size]) { expected.push((index, start)) }
    }
  }

  match verdicts([spelled(sample)], sources.map(source => spelled(source)))[0] {
    :empty => expect sample.is_empty()
    :not_found => expect expected.is_empty()
    :up_to_date(origins) => {
      expect origins.map(origin => (Int(origin.source), origin.place.line - 1)).sorted() == expected
      for origin in origins {
        there = sources[origin.source][origin.place.line - 1..][..sample.size]
        expect renamed(sample, origin.renames).join("\n") == spelled(there)
      }
    }
  }
}

test "the match with the fewest renames comes first" {
  :up_to_date(origins) =
    verdicts(["a + b"], ["x + y", "a + y", "a + b", "x + b"])[0] else panic("no match")
  expect origins.map(origin => origin.source) == [2, 1, 3, 0]
}

test "a match doesn't run from one file into the next" {
  expect verdicts(["a + b"], ["a +", "b"]) == [:not_found]
}

test "two literals with one hash aren't a match" {
  expect codes.of_fixed("40189") == codes.of_fixed("797186")
  expect verdicts(["40189"], ["797186"]) == [:not_found]
}
