import ./helpers { pieces_of }

// Takes `count` steps in a source of 10 tokens, where this sample has 508 free ones.
fn Budget.use_up(edit self, count: Int) -> Int? {
  @spend(pieces_of("a + _ b"), 10, (free, edit steps) => {
    steps -= count
    free
  })
}

test "each source has its own free steps, and they share the spare ones" {
  var spent = Budget(100)
  for count in [0, 508, 508 + 60, 508, 508 + 40] { expect spent.use_up(count) == 508 }
  expect not spent.is_exceeded()

  // A search that finishes past the limit keeps its answer.
  expect spent.use_up(509) == 508
  expect spent.is_exceeded()
}

test "a search that runs out has no answer, and that counts once the cores are added up" {
  var spent = Budget(100), all = Budget(100)
  found = spent.spend<Int>(pieces_of("a"), 10, (_, edit _) => fail OutOfSteps {})
  all.add(spent)
  all.add(Budget(100))
  expect found is none and spent.is_exceeded() and all.is_exceeded()
}

test "the cores share the spare steps" {
  second_count = each(40, 41)
  var one = Budget(100), other = Budget(100)
  _ = one.use_up(508 + 60)
  _ = other.use_up(508 + second_count)
  one.add(other)
  expect not other.is_exceeded() and one.is_exceeded() == (second_count == 41)
}
