import ./helpers { encoded_of }

// Returns each run with its source.
fn runs_of(sample: Str, texts: [Text], least_score: Int = 0) -> List<(Size, Run)> {
  encoded = encoded_of(sample).packed
  sources = texts.map(text => encoded_of(text).packed)
  windows = Seeds(4, [Outlined(encoded)])
  var places = windows.no_places(), found = List<(Size, Run)>()
  var hits = windows.find(windows.wanted(places), sources)
  for edit in_source in hits { places.admit(edit in_source) }
  each_cluster([Outlined(encoded)], [least_score], windows, sources, hits, (_, source, runs) => {
    for run in runs { found.push((source, run)) }
    least_score
  })

  found
}

test "an insertion leaves a run on either side" {
  expect runs_of("a = b + 1 ; c = a * 2", ["0", "0 x = y + 1 ; ! ! z = x * 2"]) == [
    (1, Run { in_source: 1, in_sample: 0, size: 6, score: 6 }),
    (1, Run { in_source: 9, in_sample: 6, size: 5, score: 5 }),
  ]
}

test "a run goes past a name that's used differently, but doesn't score it" {
  expect runs_of("a + a ; 1 2 3 4", ["x + y ; 1 2 3 4"])
    == [(0, Run { in_source: 0, in_sample: 0, size: 8, score: 7 })]
}

test "less than a window isn't a run" {
  expect runs_of("1 2 3", ["1 2 3"]).is_empty() and runs_of("1 2 3 4", ["1 2 3 5"]).is_empty()
}

test "a rare window brings in the boilerplate beside it" {
  runs = runs_of("1 2 3 4 5", ["1 2 3 4 ; ".repeat(1000), "1 2 3 4 5"])
  expect runs.size == seeds.max_places_in_sources + 1
  expect runs.last() == (1, Run { in_source: 0, in_sample: 0, size: 5, score: 5 })
}

test "a cluster is only dropped if it covers too little" {
  size = each(12, 64, 65, 200)
  numbers = List.filled_by(size, n => "{n}")
  (sample, source) = (numbers.join(" "), "{numbers[..4].join(" ")} ! {numbers[6..].join(" ")}")
  expect runs_of(sample, [source], least_score: size - 2).size == 2
  expect runs_of(sample, [source], least_score: size + 4).is_empty()
}

test "a run stops at a rare literal that only has the same byte" {
  expect encoded_of("200").packed.bytes() == encoded_of("216").packed.bytes()
  expect runs_of("216 300 1 2 3 4 300 200", ["200 300 1 2 3 4 300 216"])
    == [(0, Run { in_source: 1, in_sample: 1, size: 6, score: 6 })]
}

test "a long run scores names by their whole distances" {
  gap = each(100, 126, 127, 128, 300)
  filler = List.filled_by(gap - 2, n => "{n}").join(" ")
  expect runs_of("a b {filler} a", ["x y {filler} x", "x y {filler} y"]).map(found => found.1.score)
    == [gap + 1, gap]
}
