import random
import ./helpers { Word, bytes_of, encoded_of, is_renaming, spelled }

fn rolled(bytes: [u8], width: Width) -> List<(Size, u64)> {
  var hashes = List<(Size, u64)>()
  each_window(bytes, width, (start, hash) => hashes.push((start, hash)))
  hashes
}

fn text_hash(text: Str) -> u64 { hash_of(bytes_of(text)) }

test "each window has the hash that its text has alone" (words: List<Word>, width: Width) {
  hashes = rolled(bytes_of(spelled(words)), width)
  expect hashes.size == max(words.size - width + 1, 0)
  for i, (start, hash) in hashes {
    expect start == i and hash == text_hash(spelled(words[i..i + width]))
  }
}

fn mixed_words(count: Size) -> List<Text> {
  var rng = random.new(1)
  List.filled_by(count, _ => if rng.below(4) == 0 { "+" } else { "n{rng.below(20)}" })
}

// Four names are seldom far apart, so this has enough to put uses on both sides of every width.
test "rolling matches hashing afresh, at every width and distance" {
  words = mixed_words(2000)
  width = each(1..=max_width)
  for (start, hash) in rolled(bytes_of(words.join(" ")), width) {
    expect hash == text_hash(words[start..start + width].join(" "))
  }
}

test "windows have one hash just when there's a renaming" (words: List<Word>, width: Width) {
  hashes = rolled(bytes_of(spelled(words)), width)
  for (i, hash) in hashes {
    for (j, other) in hashes {
      expect (hash == other) == is_renaming(words[i..i + width], words[j..j + width])
    }
  }
}
