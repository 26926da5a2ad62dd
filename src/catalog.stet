// The samples, encoded once for all the searches that look for them.
import parallel
import ./dictionary { Dictionary, Language }
import ./encoder { Encoder }
import ./naming { Names }
import ./packed { Packed }
import ./splitter { Splitter }
import ./codes
import ./matching

// `first_line` is the line of the file on which `text` begins. `gaps` has the number of each token
// that follows one, and their marks are no longer in the text. `path` is its block's `from=`.
pub data Sample {
  file: Text,
  first_line: Size,
  text: List<u8>,
  gaps: List<Size> = [],
  path: Text? = none,
}

// Returns where each piece begins, and where the last ends.
pub fn Sample.bounds(self, token_count: Size) -> List<Size> { [0] + @gaps + [token_count] }

// A sample is known by its index in these lists.
pub type Catalog {
  pub readonly samples: List<Sample>,
  pub readonly codes: List<Packed>,
  pub readonly names: Frozen<List<Names>>,
  pub readonly dictionary: Dictionary,
}
  claim @codes.size == @names.size
  claim every i, names in @names.value { is_encoded(names, @codes[i], @dictionary) }

// Whether the codes stand for the sample's tokens, and leave nothing out.
spec fn is_encoded(names: Names, encoded: Packed, dictionary: Dictionary) -> Bool {
  opaque
  dictionary.scheme().encodes_fully(names.tokens, encoded.all)
}

pub fn Catalog.new(take samples: List<Sample>, take language: Language) -> Catalog {
  dictionary = Dictionary(samples.map(sample => sample.text[..]), language)
  parts = parallel.map(
    samples.chunks(max(samples.size / 16, 64)).list(),
    part => encode_all(part, dictionary),
  )

  var encoded = List<Packed>(), names = List<Names>()
  for part in take parts {
    invariant encoded.size == names.size
      and every i, each in names { is_encoded(each, encoded[i], dictionary) }

    for (its_codes, its_names) in take part {
      encoded.push(its_codes)
      names.push(its_names)
    }
  }

  Catalog { samples, codes: encoded, names: Frozen.of(names), dictionary }
}

fn encode_all(samples: [Sample], dictionary: Dictionary) -> List<(Packed, Names)> {
  claim every (its_codes, names) in result { is_encoded(names, its_codes, dictionary) }

  var encoder = Encoder(dictionary), all = List<(Packed, Names)>()
  for sample in samples {
    all.push(encode_sample(sample.text, dictionary, edit encoder))
  }

  all
}

fn encode_sample(text: [u8], dictionary: Dictionary, edit encoder: Encoder) -> (Packed, Names) {
  proved require encoder.is_for(dictionary)
  claim encoder.is_for(dictionary) and is_encoded(result.1, result.0, dictionary)

  var progress = encoder.begin(text, dictionary)
  _ = encoder.advance(text, dictionary, text.size + 1, edit progress)
  all = encoder.codes()

  // The dictionary was made with the plain lexer, which is only tested to agree with the splitter.
  if all.size > dictionary.horizon or all.has(codes.unknown) or encoder.tokens.has_more(text) {
    panic("the dictionary covers every sample in full")
  }

  var its_codes = Packed()
  its_codes.append(all)
  proof matching.zero_is_first_use(dictionary.scheme(), progress.seen, all)
  (its_codes, Names(text, encoder.tokens.starts(), all, progress.seen))
}

pub spec fn Catalog.tokens(self, sample: Int) -> [matching.Token] {
  if 0 <= sample < @names.size { @names.value[sample].tokens } else { [] }
}

pub fn Catalog.has_gaps(self, sample: Size) -> Bool { not @samples[sample].gaps.is_empty() }

pub fn Catalog.language(self) -> read Language { @dictionary.language }

pub fn Catalog.splitter(self) -> Splitter { Splitter(@dictionary.language.lexicon) }
