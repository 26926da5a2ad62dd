import random
import ./helpers { Word, encoded_of, is_renaming, spelled }

fn matches_of(samples: [Text], source: Str) -> List<Match> {
  there = encoded_of(source)
  var sweep = Sweep()
  Searcher(samples.map(text => encoded_of(text).packed))
    .matches(there.codes, there.packed, edit sweep)
}

fn starts_by_search(samples: [List<Word>], source: [Word]) -> List<List<Size>> {
  var starts = List.filled(samples.size, List<Size>())
  for found in matches_of(samples.map(sample => spelled(sample)), spelled(source)) {
    starts[found.sample].push(found.start)
  }

  starts
}

fn starts_by_model(sample: [Word], source: [Word]) -> List<Size> {
  var starts = List<Size>()
  if sample.is_empty() { return starts }
  for start in 0..=source.size - sample.size {
    if is_renaming(sample, source[start..start + sample.size]) { starts.push(start) }
  }

  starts
}

fn expect_all_found(samples: [List<Word>], source: [Word]) {
  expect starts_by_search(samples, source) == samples.map(sample => starts_by_model(sample, source))
}

test "the search agrees with trying every place" (samples: List<List<Word>>, between: List<Word>) {
  expect_all_found(samples, between + samples.join(between))
}

// Returns every list of this size that's made of two names and a symbol.
fn all_lists(size: Size) -> List<List<Word>> {
  words: List<Word> = [:a, :b, :plus]
  List.filled_by(3.pow(size), n => List.filled_by(size, i => words[n / 3.pow(i) % 3]))
}

test "every short sample, in every short source" {
  samples = all_lists(1) + all_lists(2) + all_lists(3) + all_lists(4)
  for source in all_lists(5) { expect_all_found(samples, source) }
}

test "long samples that overlap themselves, in sources that nearly repeat" {
  var rng = random.new(each(0..30))
  period = List.filled_by(1 + rng.below(5), _ => Word.all[rng.below(Word.all.size)])
  var source = List.filled_by(300, i => period[i % period.size])
  for _ in 0..4 {
    source[rng.below(source.size)] = Word.all[rng.below(Word.all.size)]
  }

  var samples = List<List<Word>>()
  for size in [7, 8, 9, 16, 31, 32, 33, 70] {
    start = rng.below(source.size - size + 1)
    samples.push(copy source[start..start + size])
  }

  expect_all_found(samples, source)
}

test "samples on either side of the longest that's compared outright" {
  var rng = random.new(each(0..8))
  period = List.filled_by(1 + rng.below(5), _ => Word.all[rng.below(Word.all.size)])
  var source = List.filled_by(900, i => period[i % period.size])
  for _ in 0..2 {
    source[rng.below(source.size)] = Word.all[rng.below(Word.all.size)]
  }

  there = encoded_of(spelled(source)).codes
  for size in [max_short_size, max_short_size + 1, 330] {
    sample = source[rng.below(source.size - size)..][..size]
    here = encoded_of(spelled(sample)).codes
    expect starts_by_search([copy sample], source)[0]
      == List
        .filled_by(source.size - size + 1, start => start)
        .filter(start => every i in 0..size { codes.within(there[start + i], i) == here[i] })
  }
}

test "a long table of zeros takes linear time" {
  expect matches_of(["0,".repeat(20_000) + "1"], "0,".repeat(100_000) + "1")
    == [Match { sample: 0, start: 160_000 }]
  expect matches_of(["0,".repeat(20_000)], "0,".repeat(25_000)).size == 5001
}
