import ./helpers { document_of }

fn runs_of(sample: Str, texts: [Text]) -> List<Run> {
  encoded = document_of(sample).codes
  sources = texts.map(text => document_of(text))
  Seeds(4, [encoded], sources).runs(encoded, sources)
}

test "an insertion leaves a run on either side" {
  expect runs_of("a = b + 1 ; c = a * 2", ["0", "0 x = y + 1 ; ! ! z = x * 2"]) == [
    Run { source: 1, in_source: 1, in_sample: 0, size: 6, score: 6 },
    Run { source: 1, in_source: 9, in_sample: 6, size: 5, score: 5 },
  ]
}

test "a run goes past a name that's used differently, but doesn't score it" {
  expect runs_of("a + a ; 1 2 3 4", ["x + y ; 1 2 3 4"])
    == [Run { source: 0, in_source: 0, in_sample: 0, size: 8, score: 7 }]
}

test "less than a window isn't a run" {
  expect runs_of("1 2 3", ["1 2 3"]).is_empty() and runs_of("1 2 3 4", ["1 2 3 5"]).is_empty()
}

test "a rare window brings in the boilerplate beside it" {
  runs = runs_of("1 2 3 4 5", ["1 2 3 4 ; ".repeat(1000), "1 2 3 4 5"])
  expect runs.size == max_places_in_sources + 1
  expect runs.last() == Run { source: 1, in_source: 0, in_sample: 0, size: 5, score: 5 }
}
