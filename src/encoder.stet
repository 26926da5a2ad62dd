// Turns each token of a text into its code.
part proofs/encoder

import ./batch { Batch }
import ./codes { Code }
import ./dictionary { Dictionary }
import ./fingerprint { Fingerprint, Shift }
import ./keywords { Keywords }
import ./lexer
import ./matching { Scheme, Token }
import ./splitter { Splitter, leads_word }

// The latest word to hash to one place in a table, and the time of its last use. Time counts
// tokens, and jumps past the horizon between texts, so the table is never cleared.
data Bucket { print: Fingerprint = Fingerprint {}, time: Int = 0 }

// A keyword's bucket has this time plus its code, and so is never taken over.
const keyword_time = 1 << 62

// Reuses its memory for one text after another.
pub type Encoder {
  pub readonly tokens: Splitter,
  all_codes: List<Code> = [],
  buckets: List<Bucket>,
  shift: Shift,
  batch: Batch = Batch(),
  start_time: Size = 0,  // This is the time of the first token that `tokens` holds.
}

pub fn Encoder.new(dictionary: Dictionary) -> Encoder {
  claim result.is_for(dictionary)

  // Names should seldom share a bucket with each other or a keyword, but it has to stay in the
  // cache.
  wanted = max(8 * dictionary.horizon, 32 * dictionary.language.keywords.words.size)
  index_bits = u64(wanted).bit_width().clamp(6, 13)
  var buckets = List.filled(1 << index_bits, Bucket {})
  for keyword in dictionary.language.keywords.words {
    invariant every bucket in buckets {
      bucket.time == 0 or is_keyword(bucket, dictionary.language.keywords, dictionary.scheme())
    }

    invariant every word in dictionary.language.keywords.words {
      _rest.has(word) or bucket_of(word, buckets, 64 - index_bits).time >= keyword_time
    }

    print = Fingerprint.of(keyword)
    time = keyword_time + Int(dictionary.code_of(keyword))
    buckets[Int(print.hash() >> (64 - index_bits))] = Bucket { print, time }
  }

  Encoder { tokens: Splitter(dictionary.language.lexicon), buckets, shift: 64 - index_bits }
}

// How far an encoder is in one text.
pub type Progress {
  overflow: Map<[u8], Int> = Map(),  // The times of the recent names that their buckets don't hold.
  pub readonly seen: ProofOnly<List<Token>> = proof_only([]),
}

pub fn Encoder.begin(edit self, text: [u8], dictionary: Dictionary) -> Progress {
  from text
  proved require @is_for(dictionary)
  claim @is_at(result, text, dictionary) and result.seen.is_empty()

  @start_time += @tokens.count + dictionary.horizon + 1
  @tokens.begin(text)
  Progress {}
}

// Goes on to the next stretch of the text, and returns how many of its tokens were in the stretch
// before. Those are a horizon's worth, so each match is whole in the stretch where it ends. At
// least `step` more are new, except at the end. A use that's further back than the horizon counts
// as none.
pub fn Encoder.advance(
  edit self,
  text: [u8],
  dictionary: Dictionary,
  step: Size,
  edit progress: Progress,
) -> Size {
  from text
  require step > 0
  proved require @is_at(progress, text, dictionary)
  claim @is_at(progress, text, dictionary)
  claim result == min((old progress.seen).size, dictionary.horizon)
  claim @tokens.first + result == (old progress.seen).size
  claim progress.seen
    == old progress.seen + new_tokens(text, @tokens, result, dictionary.language.keywords)

  @drop_old(proof_only(text), dictionary, edit progress)
  known = @tokens.count
  spec before = @timeline(progress.seen, dictionary)
  spec kept = @all_codes[..known]
  @tokens.split_more(text, step)
  progress.seen =
    proof_only(progress.seen + new_tokens(text, @tokens, known, dictionary.language.keywords))
  spec line = @timeline(progress.seen, dictionary)
  proof more_tokens(before, line, @buckets, progress.overflow, @tokens.first, kept)

  @all_codes.grow_to(@tokens.count, 0)
  edit out = @all_codes[..@tokens.count]
  encode_fixed(text, @tokens, known, dictionary, edit @batch, edit out)
  words = Words {
    tokens: @tokens,
    start_time: @start_time,
    dictionary,
    shift: @shift,
    seen: progress.seen,
  }

  words.encode(text, known, edit @buckets, edit progress.overflow, edit @batch, edit out)
  prove every i in known..out.size {
    line.scheme.gives(line.tokens, @tokens.first + i, out[i])
  } by {
    prove line.tokens[@tokens.first + i] == token_at(text, @tokens, known, i, line.keywords)
    unfold line.scheme.gives(line.tokens, @tokens.first + i, out[i])
  }

  proof unfold line.is_kept(line.tokens.size, @buckets, progress.overflow)
  known
}

// Keeps a horizon's worth of tokens.
inline fn Encoder.drop_old(
  edit self,
  text: ProofOnly<List<u8>>,
  dictionary: Dictionary,
  edit progress: Progress,
) {
  proved require @is_at(progress, text, dictionary)
  claim @is_at(progress, text, dictionary) and progress.seen == old progress.seen
  claim @tokens.count == min(progress.seen.size, dictionary.horizon)

  spec line = @timeline(progress.seen, dictionary)
  dropped = max(@tokens.count - dictionary.horizon, 0)
  @tokens.drop_first(dropped)
  @all_codes.copy_items(dropped, 0, @tokens.count)
  @start_time += dropped
  progress.overflow.retain((_, time) => time >= @start_time)
  proof forgets_old(line, @buckets, old progress.overflow, progress.overflow, @start_time)
}

// The codes of the tokens that it holds.
pub inline fn Encoder.codes(self) -> [Code] { @all_codes[..@tokens.count] }

// Whether it was made with this dictionary, and has seen nothing later than its tokens.
pub spec fn Encoder.is_for(self, dictionary: Dictionary) -> Bool {
  has_keywords(@buckets, @shift, dictionary.language.keywords, dictionary.scheme())
    and every bucket in @buckets {
      bucket.time >= keyword_time or 0 <= bucket.time <= @start_time + @tokens.count
    }
}

// Whether it holds the last tokens that were seen, with their right codes, and can go on.
pub spec fn Encoder.is_at(self, progress: Progress, text: [u8], dictionary: Dictionary) -> Bool {
  @is_for(dictionary)
    and @tokens.count <= @all_codes.size
    and dictionary.scheme().encodes(progress.seen, @tokens.first, @all_codes[..@tokens.count])
    and has_names(text, @tokens, progress.seen)
    and (@tokens.first == 0 or @tokens.count >= dictionary.horizon)
    and @timeline(progress.seen, dictionary)
      .is_kept(progress.seen.size, @buckets, progress.overflow)
}

// Whether `tokens` holds the last of those that were seen, and each name is the word at its start.
pub spec fn has_names(text: [u8], tokens: Splitter, seen: [Token]) -> Bool {
  tokens.first + tokens.count == seen.size and every at in tokens.first..seen.size {
    if seen[at].kind is :name {
      seen[at].spelling == splitter.word(text, tokens.start_of(at - tokens.first))
    }
  }
}

// The tokens that the splitter has added to the `known` ones. This is where the proofs begin: that
// these are the tokens of src/lexer.stet is only tested.
pub spec fn new_tokens(text: [u8], tokens: Splitter, known: Int, keywords: Keywords) -> [Token] {
  range_list(known, tokens.count).map(i => token_at(text, tokens, known, i, keywords))
}

pub spec fn token_at(
  text: [u8],
  tokens: Splitter,
  known: Int,
  i: Int,
  keywords: Keywords,
) -> Token {
  opaque

  claim if result.kind is :name { not keywords.words.has(result.spelling) }

  (lead, start) = (tokens.lead(i), tokens.start_of(i))
  word = splitter.word(text, start)
  if leads_word(lead) {
    return Token { kind: if keywords.words.has(word) { :fixed } else { :name }, spelling: word }
  }

  if not lead.is_digit() { return Token { kind: :symbol, spelling: [lead] } }
  if not has_listed_end(text, tokens, i) { return Token { kind: :fixed, spelling: word } }

  end = tokens.literal_ends.get(listed_ends(text, tokens, known, i)) else 0
  Token {
    kind: :fixed,
    spelling: if 0 <= start <= end <= text.size <= 1 << 48 { text[start..end] } else { [] },
  }
}

// Whether a token is a literal that isn't a word or a number.
spec fn has_listed_end(text: [u8], tokens: Splitter, i: Int) -> Bool {
  start = tokens.start_of(i)
  tokens.lead(i).is_digit()
    and not (0 <= start <= text.size <= 1 << 48 and lexer.is_word_or_number(text[start..]))
}

spec fn listed_ends(text: [u8], tokens: Splitter, known: Int, end: Int) -> Int {
  decreases max(end - known, 0)

  if end <= known {
    0
  } else {
    listed_ends(text, tokens, known, end - 1) + Int(has_listed_end(text, tokens, end - 1))
  }
}

// Encodes the symbols and literals after the `known` tokens, and writes junk for the words.
simd fn encode_fixed(
  text: [u8],
  tokens: Splitter,
  known: Size,
  dictionary: Dictionary,
  edit literals: Batch,
  edit out: [Code],
) {
  require out.size == tokens.count
  proved require every i in known..tokens.count {
    splitter.is_lead(tokens.lead(i), text, tokens.start_of(i))
  }

  claim every i in 0..known { out[i] == (old out)[i] }
  claim every i in known..out.size { is_fixed_code(text, tokens, known, i, dictionary, out[i]) }

  edit new = out[known..]
  for i, lead in tokens.leads()[known..][..new.size] { new[i] = codes.of_fixed(u32(lead)) }

  var others = 0
  for first in known..out.size by batch.span {
    spec done = min(first, out.size)

    invariant every i in 0..known { out[i] == (old out)[i] }
    invariant every i in known..out.size {
      (i >= done and tokens.lead(i).is_digit())
        or is_fixed_code(text, tokens, known, i, dictionary, out[i])
    }

    invariant others == listed_ends(text, tokens, known, done)

    literals.fill(text, tokens, first, dictionary.shift, lead => lead -% '0' < 10)
    dictionary.prefetch(literals.slots[..literals.count])
    for i in 0..literals.count {
      spec next = first + batch.after(literals.places, i)

      invariant every k in 0..known { out[k] == (old out)[k] }
      invariant every k in known..out.size {
        (k >= next and tokens.lead(k).is_digit())
          or is_fixed_code(text, tokens, known, k, dictionary, out[k])
      }

      invariant others == listed_ends(text, tokens, known, next)

      token = first + literals.places[i]
      proof no_more_ends(text, tokens, known, next, token)
      proof unfold token_at(text, tokens, known, token, dictionary.language.keywords)
      if literals.slots[i] != batch.no_slot {
        out[token] = dictionary.code_from(Int(literals.slots[i]), literals.print(i))
        proof dictionary.answer_is_right(splitter.word(text, tokens.start_of(token)), out[token])
        continue
      }

      start = tokens.starts()[token]
      if lexer.is_word_or_number(text[start..]) {
        out[token] = dictionary.code_of(splitter.word_at(text, start))
      } else {
        out[token] = dictionary.code_of(text[start..tokens.literal_ends[others]])
        others += 1
      }
    }

    proof no_more_ends(
      text,
      tokens,
      known,
      first + batch.after(literals.places, literals.count),
      min(first + batch.span, out.size),
    )
  }
}

// What it takes to encode a stretch's words, apart from the text and what that changes.
data Words {
  tokens: read Splitter,
  start_time: Size,
  dictionary: read Dictionary,
  shift: Shift,
  seen: ProofOnly<List<Token>>,
}

simd fn Words.encode(
  self,
  text: [u8],
  known: Size,
  edit buckets: [Bucket],
  edit overflow: Map<[u8], Int>,
  edit words: Batch,
  edit out: [Code],
) {
  from text
  spec line = @timeline()
  proved require out.size == @tokens.count, known <= out.size, has_names(text, @tokens, @seen)
  proved require every i in known..out.size {
    @seen[@tokens.first + i] == token_at(text, @tokens, known, i, line.keywords)
  }

  proved require line.is_kept(@tokens.first + known, buckets, overflow)
  claim line.is_kept(@seen.size, buckets, overflow)
  claim @are_encoded(known, out.size, old out, out)

  prove every i in known..out.size {
    if leads_word(@tokens.lead(i)) {
      line.has_word(@tokens.first + i, splitter.word(text, @tokens.start_of(i)))
    } else {
      not line.has_name(@tokens.first + i)
    }
  }

  for first in known..out.size by batch.span {
    invariant line.is_kept(@tokens.first + min(first, out.size), buckets, overflow)

    words.fill(text, @tokens, first, @shift, leads_word)
    for slot in words.slots[..words.count] { buckets.prefetch(Int.wrap(slot)) }

    spec size = min(out.size - first, batch.span)

    prove every place in 0..size {
      is_place(words.places, words.count, place) == leads_word(@tokens.lead(first + place))
    } by {
      prove every n in 0..words.count + 1 {
        if place < batch.after(words.places, n) and leads_word(@tokens.lead(first + place)) {
          is_place(words.places, n, place)
        }
      }
    }

    @encode_batch(
      text,
      first,
      words,
      edit buckets,
      edit overflow,
      edit out[first..].first_items(batch.span),
    )
  }
}

// `out` is for the span of tokens from `first` on, whose words are in the batch.
inline fn Words.encode_batch(
  self,
  text: [u8],
  first: Size,
  words: Batch,
  edit buckets: [Bucket],
  edit overflow: Map<[u8], Int>,
  edit out: [Code],
) {
  from text
  spec line = @timeline()
  spec start = @tokens.first + first
  proved require has_names(text, @tokens, @seen), line.has_batch(start, words)
  proved require every i in 0..words.count {
    line.has_word(
      start + words.places[i],
      splitter.word(text, @tokens.start_of(first + words.places[i])),
    )
  }

  proved require line.has_no_names(start + batch.after(words.places, words.count), start + out.size)
  proved require line.is_kept(start, buckets, overflow)
  claim line.is_kept(start + out.size, buckets, overflow)
  claim line.are_written(start, words, words.count, old out, out)

  var i: Size = 0
  loop {
    i = encode_usual_words(
      words,
      i,
      edit buckets,
      @start_time + first,
      @dictionary.horizon,
      edit out,
      proof_only(Context { line, overflow, blank: old out }),
    )
    if i >= words.count { break }

    out[words.places[i]] =
      @code_of(text, @start_time + first + words.places[i], edit buckets, edit overflow)
    i += 1
  }
}

// Goes on from word `from`, and returns the first that's long or that has to share its bucket.
// Whether a word is new, a known name or a keyword can't be predicted, so that takes no branch.
simd fn encode_usual_words(
  words: Batch,
  from: Size,
  edit buckets: [Bucket],
  first_time: Size,
  horizon: Size,
  edit out: [Code],
  context: ProofOnly<Context>,
) -> Size {
  spec line = context.line
  spec start = first_time - line.base
  proved require from <= words.count, horizon == line.scheme.horizon, line.has_batch(start, words)
  proved require line.is_kept(start + batch.after(words.places, from), buckets, context.overflow)
  proved require line.are_written(start, words, from, context.blank, out)
  claim result <= words.count
    and line.is_kept(start + batch.after(words.places, result), buckets, context.overflow)
  claim line.are_written(start, words, result, context.blank, out)

  for i in from..words.count {
    // The tables know the latest use of each recent name, and the earlier words have their codes.
    invariant line.is_kept(start + batch.after(words.places, i), buckets, context.overflow)
    invariant line.are_written(start, words, i, context.blank, out)

    if words.slots[i] >= u64(buckets.size) { return i }

    spec (at, buckets_before) = (start + words.places[i], buckets)
    edit bucket = buckets[Int(words.slots[i])]
    (print, time, now) = (words.print(i), bucket.time, first_time + words.places[i])
    is_recent = recent_mask(time, now, horizon)
    if bucket.print.difference(print) & is_recent != 0 { return i }

    out[words.places[i]] = usual_code(time, now, is_recent)
    bucket = Bucket { print, time: max(time, now) }
    proof {
      passes_others(
        line,
        start + batch.after(words.places, i),
        at,
        buckets_before,
        context.overflow,
      )
      usual_word(line, at, buckets_before, context.overflow, buckets, out[words.places[i]])
    }
  }

  words.count
}

// This has every bit if the time is a keyword's, or is within the horizon, and otherwise none.
inline fn recent_mask(time: Int, now: Int, horizon: Size) -> u64 {
  claim if time >= 0 and 0 <= now < keyword_time and time < keyword_time + (1 << 32) {
    result == if time >= now - horizon { u64.max_value() } else { 0 }
  }

  u64.wrap((now -% time -% horizon -% 1) >> 63)
}

inline fn usual_code(time: Int, now: Int, is_recent: u64) -> Code {
  claim if is_recent == 0 { result == 0 }
  claim if is_recent == u64.max_value() and 0 <= now < keyword_time {
    (if 0 <= time - keyword_time < 1 << 32 { result == time - keyword_time })
      and if 0 <= now - time < 1 << 32 { result == now - time }
  }

  u32.wrap(u64.wrap(if time > now { time } else { now -% time }) & is_recent)
}

inline fn Words.spelling_at(self, text: [u8], time: Int) -> [u8] {
  from text

  splitter.word_at(text, @tokens.starts()[time - @start_time])
}

// Returns the code of any word, and notes that it was used.
inline fn Words.code_of(
  self,
  text: [u8],
  now: Int,
  edit buckets: [Bucket],
  edit overflow: Map<[u8], Int>,
) -> Code {
  from text
  spec line = @timeline()
  spec at = now - line.base
  proved require has_names(text, @tokens, @seen), line.is_kept(at, buckets, overflow)
  proved require line.has_word(at, splitter.word(text, @tokens.start_of(now - @start_time)))
  claim line.is_kept(at + 1, buckets, overflow) and line.gives(at, result)

  (spelling, earliest) = (@spelling_at(text, now), now - @dictionary.horizon)
  print = Fingerprint.of(spelling)
  edit bucket = buckets[Int(print.hash() >> @shift)]
  var time = bucket.time
  proof bucket_facts(line, at, buckets, overflow)
  if time >= keyword_time {
    if @dictionary.language.keywords.words.has(spelling) { return @dictionary.code_of(spelling) }
    time = overflow.get(spelling) else 0
    overflow[spelling] = now
  } else {
    if time >= earliest and (bucket.print != print or @spelling_at(text, time) != spelling) {
      overflow[@spelling_at(text, time)] = time
      time = overflow.get(spelling) else 0
    }

    bucket = Bucket { print, time: now }
  }

  proof name_is_noted(line, at, old buckets, old overflow, buckets, overflow)
  proof name_is_recalled(line, at, old buckets, old overflow, time)
  if time < earliest { 0 } else { u32(now - time) }
}
