import ./helpers { encoded_of, numbers }

// Returns the source of each trail, and how many tokens it covers.
fn trails_of(size: Size, gaps: [Size], texts: [Text]) -> List<(Size, Size)> {
  pieces = shortened.pieces_of(encoded_of(numbers(0, size)).codes, gaps)
  sources = texts.map(text => encoded_of(text).packed)
  best_trails([pieces[..]], sources)[0].map(trail => (trail.source, trail.covered))
}

test "the sources with most of the pieces come first, however far apart those are" {
  far_apart = numbers(0, 20) + "! ".repeat(3000) + numbers(20, 25)
  expect trails_of(30, [20], [numbers(0, 7), numbers(0, 10) + numbers(2, 12), far_apart])
    == [(2, 25), (1, 12)]
}

test "a piece of fewer than four tokens is only looked for if there's no longer one" {
  expect trails_of(7, [3], [numbers(0, 3), numbers(3, 7)]) == [(1, 4)]
  expect trails_of(5, [3], [numbers(0, 3), numbers(3, 5)]) == [(0, 3)]
}

test "of many sources that tie, the first are kept, and a better one still gets in" {
  found = trails_of(12, [6], List.filled(20, numbers(0, 6)) + [numbers(0, 12)])
  expect found.map(trail => Int(trail.0)) == [20] + List.filled_by(max_trails - 1, i => Int(i))
}
