import random
import ./helpers { Word, document_of, is_renaming, spelled }

fn starts_by_search(samples: [List<Word>], source: [Word]) -> List<List<Size>> {
  documents = samples.map(sample => document_of(spelled(sample)))
  var starts = List.filled(samples.size, List<Size>())
  for candidate in Searcher(documents).candidates(document_of(spelled(source)).codes) {
    starts[candidate.sample].push(candidate.start)
  }

  starts
}

fn starts_by_model(sample: [Word], source: [Word]) -> List<Size> {
  var starts = List<Size>()
  if sample.is_empty() { return starts }
  for start in 0..=source.size - sample.size {
    if is_renaming(sample, source[start..start + sample.size]) { starts.push(start) }
  }

  starts
}

fn expect_all_found(samples: [List<Word>], source: [Word]) {
  expect starts_by_search(samples, source) == samples.map(sample => starts_by_model(sample, source))
}

test "the search agrees with trying every place" (samples: List<List<Word>>, between: List<Word>) {
  expect_all_found(samples, between + samples.join(between))
}

// Returns every list of this size that's made of two names and a symbol.
fn all_lists(size: Size) -> List<List<Word>> {
  words: List<Word> = [:a, :b, :plus]
  List.filled_by(3.pow(size), n => List.filled_by(size, i => words[n / 3.pow(i) % 3]))
}

test "every short sample, in every short source" {
  samples = all_lists(1) + all_lists(2) + all_lists(3) + all_lists(4)
  for source in all_lists(5) { expect_all_found(samples, source) }
}

test "long samples that overlap themselves, in sources that nearly repeat" {
  var rng = random.new(each(0..30))
  period = List.filled_by(1 + rng.below(5), _ => Word.all[rng.below(Word.all.size)])
  var source = List.filled_by(300, i => period[i % period.size])
  for _ in 0..4 {
    source[rng.below(source.size)] = Word.all[rng.below(Word.all.size)]
  }

  var samples = List<List<Word>>()
  for size in [7, 8, 9, 16, 31, 32, 33, 70] {
    start = rng.below(source.size - size + 1)
    samples.push(copy source[start..start + size])
  }

  expect_all_found(samples, source)
}

test "a long table of zeros takes linear time" {
  sample = document_of("0,".repeat(20_000) + "1")
  source = document_of("0,".repeat(100_000) + "1")
  expect Searcher([sample]).candidates(source.codes) == [Candidate { sample: 0, start: 160_000 }]
}
