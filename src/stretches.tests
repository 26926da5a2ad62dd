import ./helpers { side_of }

// Each run is its start in the source, its start in the sample and its size.
fn crossed(
  sample_text: Str,
  source_text: Str,
  seeds: [(Size, Size, Size)],
) -> List<(Size, Size, Size)> {
  (sample, source) = (side_of(sample_text), side_of(source_text))
  (backward_sample, backward_source) = (sample.mirrored(), source.mirrored())
  all = Pairing { sample, source }.with_crossings(
    Pairing { sample: backward_sample, source: backward_source },
    seeds.map(((in_source, in_sample, size)) => Run { in_source, in_sample, size, score: size }),
  )

  all.map(run => (run.in_source, run.in_sample, run.size))
}

test "a run goes on across the gaps on both sides of it" {
  expect crossed("1 ( _ 2 _ 3 4 _ 5 _ )", "0 1 ( 9 2 9 3 4 (5) 5 9 )", [(6, 3, 2)])
    == [(1, 0, 2), (4, 2, 1), (6, 3, 2), (11, 5, 1), (13, 6, 1)]
}

test "it goes to the place that's most alike, and stops at a piece that isn't whole" {
  expect crossed("1 _ 2 3 4 _ 5", "1 2 9 2 3 9 2 3 5", [(0, 0, 1)]) == [(0, 0, 1), (3, 1, 2)]
}

test "it stays in its block" {
  expect crossed("1 _ 2 _ 3", "1 (2 (3)) 3 (1 2) (2 3)", [(2, 1, 1), (10, 1, 1), (13, 1, 1)])
    == [(2, 1, 1), (9, 0, 1), (10, 1, 1), (13, 1, 1), (14, 2, 1)]
}
