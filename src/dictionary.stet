// Gives a code to each keyword and literal that's in a sample. The sources have millions of others,
// which can't be part of a match, and so needn't be told apart.
import parallel
import ./codes { Code }
import ./fingerprint { Fingerprint, Shift }
import ./keywords { Keywords }
import ./lexer { Lexicon }

pub data Language { lexicon: Lexicon, keywords: Keywords }

// An entry that's free has `codes.unknown`.
data Entry { print: Fingerprint = Fingerprint {}, code: Code = codes.unknown }

pub type Dictionary {
  pub readonly language: Language,
  pub readonly horizon: Size,  // No sample has two uses of a name that are further apart than this.
  by_spelling: Map<List<u8>, Code>,
  entries: List<Entry>,  // After a free one, these are the same codes, with the commonest first.
  slots: List<u32>,  // This is a table of the entries by their fingerprints, with linear probing.
  pub readonly shift: Shift,
}

// The ids from here on don't fit in a byte.
pub const first_rare_id = 128

// The most common spellings have the ids below that which no symbol has, apart from the first 16.
const common_ids = List
  .filled_by(first_rare_id, id => u8(id))
  .filter(id => id >= 16 and id != ' ' and not lexer.is_symbol([id]))

pub fn Dictionary.new(samples: [[u8]], take language: Language) -> Dictionary {
  census = parallel.fold(
    samples.size,
    16,
    Census {},
    (edit part, i) => part.add_sample(samples[i], language),
    (edit all, take part) => all.add_all(part),
  )

  ranked = census.uses.entry_list().sorted_by(entry => -entry.value)
  index_bits = u64(4 * ranked.size + 1).bit_width()
  var dictionary = Dictionary {
    language,
    horizon: min(census.longest, Int(codes.fixed_bit) - 1),
    by_spelling: Map(),
    entries: [Entry {}],
    slots: List.filled(1 << index_bits, 0),
    shift: 64 - index_bits,
  }

  for rank, entry in ranked {
    id = if rank < common_ids.size { u32(common_ids[rank]) } else { u32(first_rare_id + rank) }
    code = codes.of_fixed(id)
    print = Fingerprint.of(entry.key)
    at = dictionary.probe(Int(print.hash() >> dictionary.shift), print)
    dictionary.slots[at] = u32(dictionary.entries.size)
    dictionary.entries.push(Entry { print, code })
    dictionary.by_spelling[entry.key] = code
  }

  dictionary
}

// How often each keyword and literal is used, and the most tokens in one sample.
data Census { uses: Map<List<u8>, Int> = Map(), longest: Size = 0 }

fn Census.add_sample(edit self, text: [u8], language: Language) {
  var count = 0
  language.lexicon.each_token(text, lexer.text_start(text), token => {
    spelling = text[token.start..token.end]
    count += 1
    if not lexer.is_symbol(spelling) and not language.keywords.is_name(spelling) {
      @uses.increment(spelling)
    }

    true
  })

  @longest = max(@longest, count)
}

fn Census.add_all(edit self, other: Census) {
  for spelling, count in other.uses { @uses.get_or_insert(spelling, 0) += count }
  @longest = max(@longest, other.longest)
}

// Returns the first slot from `first` on that has this fingerprint, or is free.
inline fn Dictionary.probe(self, first: Size, print: Fingerprint) -> Size {
  var at = first
  while min(@entries[@slots[at]].print.difference(print), u64(@slots[at])) != 0 {
    at = (at + 1) & (@slots.size - 1)
  }

  at
}

// Starts to load what `code_from` will need for these slots, which may be out of range.
pub inline fn Dictionary.prefetch(self, slots: [u64]) {
  for slot in slots {
    @entries.prefetch(Int(@slots[Int.wrap(slot) & (@slots.size - 1)]))
  }
}

// `slot` is the fingerprint's hash, shifted by `shift`.
pub inline fn Dictionary.code_from(self, slot: Size, print: Fingerprint) -> Code {
  @entries[@slots[@probe(slot, print)]].code
}

pub inline fn Dictionary.code_of(self, spelling: [u8]) -> Code {
  print = Fingerprint.of(spelling)
  code = @code_from(Int(print.hash() >> @shift), print)
  if print.is_exact() or code == codes.unknown { return code }
  @by_spelling.get(spelling) else codes.unknown
}
