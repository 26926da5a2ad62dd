import random { Rng }
import ./dictionary { Language }
import ./helpers { Word, encoded_of, is_renaming, spelled }
import ./keywords { Keywords }
import ./lexer { Lexicon, Syntax }

// Some differ only where a long fingerprint doesn't look.
fn any_spelling(variety: Size, edit rng: Rng) -> Text {
  n = rng.below(variety)
  padding = "x".repeat([0, 0, 5, 13, 14, 15, 40, 70][rng.below(8)])
  match rng.below(8) {
    0 => "{n}{padding}"
    1 => "\"{padding}{n}\""
    2 => "1{"x".repeat(9)}{n % 10}{"x".repeat(30)}"
    3 => "{"x".repeat(10)}{n % 10}{"x".repeat(30)}"
    4 => ["+", "≤", "\u{0}", "é", "aé", "'"][n % 6]
    else => "k{n}{padding}"
  }
}

fn any_text(variety: Size, edit rng: Rng) -> Text {
  List.filled_by(rng.below(300), _ => any_spelling(variety, edit rng)).join(" ")
}

fn spellings_of(text: [u8]) -> List<List<u8>> {
  var spellings = List<List<u8>>()
  Lexicon(Syntax {}).each_token(text, 0, token => {
    spellings.push(copy text[token.start..token.end])
    true
  })

  spellings
}

test "each token's code is as it's defined" (seed: u32) {
  var rng = random.new(seed)
  variety = [1, 3, 20, 200][rng.below(4)]
  keywords = Keywords.parse(any_text(variety, edit rng).first_bytes(rng.below(2000)))
  sample = any_text(variety, edit rng)
  dictionary = Dictionary([sample.bytes], Language { lexicon: Lexicon(Syntax {}), keywords })
  known = Set.of(spellings_of(sample))
  expect dictionary.horizon == spellings_of(sample).size

  var encoder = Encoder(dictionary), owners = Map<Code, List<u8>>(), fixed = Map<List<u8>, Code>()
  for text in [sample, any_text(variety, edit rng), any_text(variety, edit rng)] {
    var encoded = List<Code>(), progress = encoder.begin(text, dictionary)
    step = 1 + rng.below(400)
    while encoder.tokens.has_more(text) {
      kept = encoder.advance(text, dictionary, step, edit progress)
      stretch = encoder.codes()
      expect stretch[..kept] == encoded.last_items(dictionary.horizon)
      expect encoder.tokens.first + kept == encoded.size
      encoded.extend(stretch[kept..])
    }

    spellings = spellings_of(text)
    expect encoded.size == spellings.size
    for i, code in encoded {
      spelling = spellings[i]
      if keywords.is_name(spelling) {
        distance = i - (spellings[..i].find_last(spelling) else i)
        expect code == (if distance > dictionary.horizon { 0 } else { distance })
      } else if known.has(spelling) or lexer.is_symbol(spelling) {
        expect not codes.is_name(code) and code != codes.unknown
        expect owners.get_or_insert(code, spelling) == spelling
        expect fixed.get_or_insert(spelling, code) == code
      } else {
        expect code == codes.unknown
      }
    }
  }
}

test "a name becomes the distance back to its previous use" {
  plus = codes.of_fixed('+')
  keyword = helpers.tiny_dictionary.code_of("if")
  expect encoded_of("if a + b # a\n+ a a if b").codes
    == [keyword, 0, plus, 0, plus, 4, 1, keyword, 5]
  expect encoded_of("# nothing").codes.is_empty()
}

test "codes are equal just when there's a renaming" {
  words: List<Word> = [:a, :b, :c, :keyword, :plus]
  var runs = List<List<Word>>()
  for n in 0..125 { runs.push([words[n % 5], words[n / 5 % 5], words[n / 25]]) }
  encoded = runs.map(run => encoded_of(spelled(run)).codes)
  for i, sample in runs {
    for j, source in runs {
      expect (encoded[i] == encoded[j]) == is_renaming(sample, source)
    }
  }
}

test "a run's codes, cut off from what's before it, are those it has alone" (
  before: List<Word>,
  run: List<Word>,
) {
  whole = encoded_of(spelled(before + run)).codes
  for i, code in encoded_of(spelled(run)).codes {
    expect codes.within(whole[before.size + i], i) == code
  }
}
