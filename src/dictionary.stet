// Gives a code to each keyword and literal that's in a sample. The sources have millions of others,
// which can't be part of a match, and so needn't be told apart. A word of a string is a literal.
import parallel
import ./codes { Code }
import ./fingerprint { Fingerprint, Shift }
import ./keywords { Keywords }
import ./lexer { Lexicon }
import ./matching { Scheme }
import ./slots as probing { is_passed }

pub data Language { lexicon: Lexicon, keywords: Keywords }

// An entry that's free has `codes.unknown`.
data Entry { print: Fingerprint = Fingerprint {}, code: Code = codes.unknown }

pub type Dictionary {
  pub readonly language: Language,
  pub readonly horizon: Size,  // No sample has two uses of a name that are further apart than this.
  by_spelling: Map<List<u8>, Code>,
  entries: List<Entry>,  // After a free one, these are the same codes, with the commonest first.
  slots: List<u32>,  // This is a table of the entries by their fingerprints, with linear probing.
  pub readonly shift: Shift,
}
  claim Scheme { fixed: @by_spelling, horizon: @horizon }.is_sound()
  claim @horizon < codes.fixed_bit

  // The table has the same codes as `by_spelling`, and a probe finds each.
  claim probing.wraps(@slots.size)
  claim lists(@entries, @by_spelling)
  claim every spelling, _ in @by_spelling {
    is_stored(@slots, @entries, @shift, Fingerprint.of(spelling))
  }

pub spec fn Dictionary.scheme(self) -> Scheme { Scheme { fixed: @by_spelling, horizon: @horizon } }

spec fn lists(entries: [Entry], by_spelling: Map<List<u8>, Code>) -> Bool {
  entries.size > 0
    and entries[0].code == codes.unknown
    and every n in 1..entries.size { is_listed(entries[n], by_spelling) }
}

spec fn is_listed(entry: Entry, by_spelling: Map<List<u8>, Code>) -> Bool {
  any spelling, code in by_spelling {
    entry.print == Fingerprint.of(spelling) and entry.code == code
  }
}

spec fn has_print(entries: [Entry], slot: u32, print: Fingerprint) -> Bool {
  0 < slot < entries.size and entries[slot].print == print
}

spec fn is_stored(slots: [u32], entries: [Entry], shift: Shift, print: Fingerprint) -> Bool {
  any end in 0..slots.size {
    has_print(entries, slots[end], print) and every at in 0..slots.size {
      if is_passed(print.home(shift), at, end) { slots[at] != 0 }
    }
  }
}

// The ids from here on don't fit in a byte.
pub const first_rare_id = 128

// The most common spellings have the ids below that which no symbol has, apart from the first 16.
const common_ids = List
  .filled_by(first_rare_id, id => u8(id))
  .filter(id => id >= 16 and id != ' ' and not lexer.is_symbol([id]))

pub fn Dictionary.new(samples: [[u8]], take language: Language) -> Dictionary {
  claim identical(result.language, old language)

  census = parallel.fold(
    samples.size,
    16,
    Census {},
    (edit part, i) => part.add_sample(samples[i], language),
    (edit all, take part) => all.add_all(part),
  )

  ranked = census.uses.entry_list().sorted_by(entry => -entry.value)
  index_bits = u64(4 * ranked.size + 1).bit_width()
  var dictionary = Dictionary {
    language,
    horizon: min(census.longest, Int(codes.fixed_bit) - 1),
    by_spelling: Map(),
    entries: [Entry {}],
    slots: List.filled(1 << index_bits, 0),
    shift: 64 - index_bits,
  }

  for rank, entry in ranked {
    invariant every _, code in dictionary.by_spelling { code < codes.fixed_bit + id_of(rank) }
    invariant every later in rank..ranked.size { not dictionary.by_spelling.has(ranked[later].key) }
    invariant identical(dictionary.language, old language)

    proof ids_are_spare(rank)
    dictionary.add(entry.key, codes.fixed_bit + u32(id_of(rank)))
  }

  dictionary
}

fn id_of(rank: Size) -> Int {
  if rank < common_ids.size { Int(common_ids[rank]) } else { first_rare_id + rank }
}

proof fn ids_are_spare(rank: Size) {
  require rank < 1 << 48
  claim id_of(rank) < id_of(rank + 1)
  claim id_of(rank) != ' ' and not matching.is_symbol(id_of(rank))
}

fn Dictionary.add(edit self, spelling: [u8], code: Code) {
  proved require not @by_spelling.has(spelling), matching.is_spare(code)
  proved require every _, other in @by_spelling { other != code }
  claim @by_spelling.get(spelling) == code
  claim every other: List<u8> {
    other == spelling or @by_spelling.get(other) == (old @by_spelling).get(other)
  }

  print = Fingerprint.of(spelling)
  at = @probe(Int(print.hash() >> @shift), print)
  @slots[at] = u32(@entries.size)
  @entries.push(Entry { print, code })
  @by_spelling[spelling] = code
  prove is_stored(@slots, @entries, @shift, print) by {
    prove has_print(@entries, @slots[at], print)
  }

  prove every other: Fingerprint {
    if is_stored(old @slots, old @entries, @shift, other) {
      is_stored(@slots, @entries, @shift, other)
    }
  }
}

// How often each keyword and literal is used, and the most tokens in one sample.
data Census { uses: Map<List<u8>, Int> = Map(), longest: Size = 0 }

fn Census.add_sample(edit self, text: [u8], language: Language) {
  var count = 0
  language.lexicon.each_token(text, lexer.text_start(text), token => {
    spelling = text[token.start..token.end]
    count += 1
    is_name = language.keywords.is_name(spelling) and not token.is_string_word
    if not is_name and not lexer.is_symbol(spelling) { @uses.increment(spelling) }

    true
  })

  @longest = max(@longest, count)
}

fn Census.add_all(edit self, other: Census) {
  for spelling, count in other.uses { @uses.get_or_insert(spelling, 0) += count }
  @longest = max(@longest, other.longest)
}

// Returns the first slot from `first` on that has this fingerprint, or is free.
inline fn Dictionary.probe(self, first: Size, print: Fingerprint) -> Size {
  claim first < @slots.size and result < @slots.size
  claim @slots[result] == 0 or has_print(@entries, @slots[result], print)
  claim every passed in 0..@slots.size {
    if is_passed(first, passed, result) {
      @slots[passed] != 0 and not has_print(@entries, @slots[passed], print)
    }
  }

  var at = first
  while min(@entries[@slots[at]].print.difference(print), u64(@slots[at])) != 0 {
    invariant at == first or first < @slots.size
    invariant every passed in 0..@slots.size {
      if is_passed(first, passed, at) {
        @slots[passed] != 0 and not has_print(@entries, @slots[passed], print)
      }
    }

    at = (at + 1) & (@slots.size - 1)
  }

  at
}

// Starts to load what `code_from` will need for these slots, which may be out of range.
pub inline fn Dictionary.prefetch(self, slots: [u64]) {
  for slot in slots {
    @entries.prefetch(Int(@slots[Int.wrap(slot) & (@slots.size - 1)]))
  }
}

// `slot` is the fingerprint's hash, shifted by `shift`.
pub inline fn Dictionary.code_from(self, slot: Size, print: Fingerprint) -> Code {
  claim if slot == print.home(@shift) { @answers(print, result) }

  @entries[@slots[@probe(slot, print)]].code
}

// Whether the table may give this code for a fingerprint.
pub spec fn Dictionary.answers(self, print: Fingerprint, code: Code) -> Bool {
  opaque
  if code == codes.unknown {
    not is_stored(@slots, @entries, @shift, print)
  } else {
    is_listed(Entry { print, code }, @by_spelling)
  }
}

// The table's answer is the spelling's own code, unless it's for a fingerprint that others share.
pub proof fn Dictionary.answer_is_right(self, spelling: [u8], code: Code) {
  require @answers(Fingerprint.of(spelling), code)
  claim if Fingerprint.of(spelling).is_exact() or code == codes.unknown {
    code == @scheme().code_of(spelling)
  }

  prove every other, _ in @by_spelling {
    if Fingerprint.of(spelling).is_exact() and Fingerprint.of(other) == Fingerprint.of(spelling) {
      other == spelling
    }
  }
}

pub inline fn Dictionary.code_of(self, spelling: [u8]) -> Code {
  claim result == @scheme().code_of(spelling)

  print = Fingerprint.of(spelling)
  code = @code_from(Int(print.hash() >> @shift), print)
  proof @answer_is_right(spelling, code)
  if print.is_exact() or code == codes.unknown { return code }
  @by_spelling.get(spelling) else codes.unknown
}
