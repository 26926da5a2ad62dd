import random
import ./helpers { Word, document_of, spelled }

fn rolled(encoded: [Code], width: Width) -> List<(Size, u64)> {
  var hashes = List<(Size, u64)>()
  each_window(encoded, width, (start, hash) => hashes.push((start, hash)))
  hashes
}

test "each window has the hash that its text has alone" (words: List<Word>, width: Width) {
  hashes = rolled(document_of(spelled(words)).codes, width)
  expect hashes.size == max(words.size - width + 1, 0)
  for i, (start, hash) in hashes {
    expect start == i and hash == hash_of(document_of(spelled(words[i..i + width])).codes)
  }
}

// Four names are seldom far apart, so this has enough to put uses on both sides of every width.
test "rolling matches hashing afresh, at every width and distance" {
  var rng = random.new(1), text = ""
  for _ in 0..2000 {
    text.add(if rng.below(4) == 0 { "+ " } else { "n{rng.below(20)} " })
  }

  encoded = document_of(text).codes
  for width in 1..=max_width {
    for (start, hash) in rolled(encoded, width) {
      expect hash == hash_of(encoded[start..start + width])
    }
  }
}

test "a set finds its windows under any names" {
  hashes = ["x + x", "x + y", "y + y"].map(text => hash_of(document_of(text).codes))
  windows = WindowSet(3, hashes)
  expect windows.slot_count() == 2 and hashes.map(hash => windows.slot(hash)) == [0, 1, 0]

  var hits = List<(Size, Size)>()
  windows.each_hit(
    document_of("a + b + b + if + a").codes,
    (start, slot) => hits.push((start, slot)),
  )
  expect hits == [(0, 1), (2, 0)]
}
