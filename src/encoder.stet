// Turns each token of a text into its code.
import ./batch { Batch }
import ./codes { Code }
import ./dictionary { Dictionary }
import ./fingerprint { Fingerprint, Shift }
import ./splitter { Splitter }

// The latest word to hash to one place in a table, and the time of its last use. Time counts
// tokens, and jumps past the horizon between texts, so the table is never cleared.
data Bucket { print: Fingerprint = Fingerprint {}, time: Int = 0 }

// A keyword's bucket has this time plus its code, and so is never taken over.
const keyword_time = 1 << 62

// Reuses its memory for one text after another.
pub type Encoder {
  tokens: Splitter,
  all_codes: List<Code> = [],
  buckets: List<Bucket>,
  shift: Shift,
  batch: Batch = Batch(),
  start_time: Size = 0,  // This is the time of the first token that `tokens` holds.
}

// It's only for use with this dictionary.
pub fn Encoder.new(dictionary: Dictionary) -> Encoder {
  // Names should seldom share a bucket with each other or a keyword, but it has to stay in the
  // cache.
  wanted = max(8 * dictionary.horizon, 32 * dictionary.language.keywords.words.size)
  index_bits = u64(wanted).bit_width().clamp(6, 13)
  var buckets = List.filled(1 << index_bits, Bucket {})
  for keyword in dictionary.language.keywords.words {
    print = Fingerprint.of(keyword)
    time = keyword_time + Int(dictionary.code_of(keyword))
    buckets[Int(print.hash() >> (64 - index_bits))] = Bucket { print, time }
  }

  Encoder { tokens: Splitter(dictionary.language.lexicon), buckets, shift: 64 - index_bits }
}

// Calls `visit` with one stretch of a text after another: its tokens, their codes, and how many of
// them were in the stretch before. Those are a horizon's worth, so each match is whole in the
// stretch where it ends. At least `step` more are new, except at the end. A use that's further back
// than the horizon counts as none.
pub inline fn Encoder.each_stretch(
  edit self,
  text: [u8],
  dictionary: Dictionary,
  step: Size,
  visit: fn(Splitter, [Code], Size),
) {
  require step > 0

  var overflow = Map<[u8], Int>()
  @start_time += @tokens.count + dictionary.horizon + 1
  @tokens.begin(text)
  loop {
    known = @tokens.count
    @tokens.split_more(text, step)
    @all_codes.grow_to(@tokens.count, 0)
    edit out = @all_codes[..@tokens.count]
    encode_fixed(text, @tokens, known, dictionary, edit @batch, edit out)
    words = Words { tokens: @tokens, start_time: @start_time, dictionary, shift: @shift }
    words.encode(text, known, edit @buckets, edit overflow, edit @batch, edit out)
    visit(@tokens, out, known)
    if not @tokens.has_more(text) { return }

    dropped = max(@tokens.count - dictionary.horizon, 0)
    @tokens.drop_first(dropped)
    @all_codes.copy_items(dropped, 0, @tokens.count)
    @start_time += dropped
    overflow.retain((_, time) => time >= @start_time)
  }
}

// Encodes the symbols and literals after the `known` tokens, and writes junk for the words.
simd fn encode_fixed(
  text: [u8],
  tokens: Splitter,
  known: Size,
  dictionary: Dictionary,
  edit literals: Batch,
  edit out: [Code],
) {
  require out.size == tokens.count

  edit new = out[known..]
  for i, lead in tokens.leads()[known..][..new.size] { new[i] = codes.of_fixed(u32(lead)) }

  var others = 0
  for first in known..out.size by batch.span {
    literals.fill(text, tokens, first, dictionary.shift, lead => lead -% '0' < 10)
    dictionary.prefetch(literals.slots[..literals.count])
    for i in 0..literals.count {
      token = first + literals.places[i]
      if literals.slots[i] != batch.no_slot {
        out[token] = dictionary.code_from(Int(literals.slots[i]), literals.print(i))
        continue
      }

      start = tokens.starts()[token]
      if text[start].is_digit() {
        out[token] = dictionary.code_of(splitter.word_at(text, start))
      } else {
        out[token] = dictionary.code_of(text[start..tokens.literal_ends[others]])
        others += 1
      }
    }
  }
}

// What it takes to encode a stretch's words, apart from the text and what that changes.
data Words { tokens: read Splitter, start_time: Size, dictionary: read Dictionary, shift: Shift }

// `overflow` has the times of the recent names that their buckets don't hold.
simd fn Words.encode(
  self,
  text: [u8],
  known: Size,
  edit buckets: [Bucket],
  edit overflow: Map<[u8], Int>,
  edit words: Batch,
  edit out: [Code],
) {
  from text

  for first in known..out.size by batch.span {
    words.fill(text, @tokens, first, @shift, lead => ((lead | 0x20) -% 'a' < 26) | (lead == '_'))
    for slot in words.slots[..words.count] { buckets.prefetch(Int.wrap(slot)) }

    edit span = out[first..].first_items(batch.span)
    var i: Size = 0
    loop {
      i = encode_usual_words(
        words,
        i,
        edit buckets,
        @start_time + first,
        @dictionary.horizon,
        edit span,
      )
      if i >= words.count { break }

      span[words.places[i]] =
        @code_of(text, @start_time + first + words.places[i], edit buckets, edit overflow)
      i += 1
    }
  }
}

// Goes on from word `from`, and returns the first that's long or that has to share its bucket.
// Whether a word is new, a known name or a keyword can't be predicted, so that takes no branch.
simd fn encode_usual_words(
  words: Batch,
  from: Size,
  edit buckets: [Bucket],
  first_time: Size,
  horizon: Size,
  edit out: [Code],
) -> Size {
  for i in from..words.count {
    if words.slots[i] >= u64(buckets.size) { return i }

    edit bucket = buckets[Int(words.slots[i])]
    (print, time, now) = (words.print(i), bucket.time, first_time + words.places[i])
    is_recent = u64.wrap((now -% time -% horizon -% 1) >> 63)
    if bucket.print.difference(print) & is_recent != 0 { return i }

    out[words.places[i]] =
      u32.wrap(u64.wrap(if time > now { time } else { now -% time }) & is_recent)
    bucket = Bucket { print, time: max(time, now) }
  }

  words.count
}

inline fn Words.spelling_at(self, text: [u8], time: Int) -> [u8] {
  from text

  splitter.word_at(text, @tokens.starts()[time - @start_time])
}

// Returns the code of any word, and notes that it was used.
inline fn Words.code_of(
  self,
  text: [u8],
  now: Int,
  edit buckets: [Bucket],
  edit overflow: Map<[u8], Int>,
) -> Code {
  from text

  (spelling, earliest) = (@spelling_at(text, now), now - @dictionary.horizon)
  print = Fingerprint.of(spelling)
  edit bucket = buckets[Int(print.hash() >> @shift)]
  var time = bucket.time
  if time >= keyword_time {
    if @dictionary.language.keywords.words.has(spelling) { return @dictionary.code_of(spelling) }
    time = overflow.get(spelling) else 0
    overflow[spelling] = now
  } else {
    if time >= earliest and (bucket.print != print or @spelling_at(text, time) != spelling) {
      overflow[@spelling_at(text, time)] = time
      time = overflow.get(spelling) else 0
    }

    bucket = Bucket { print, time: now }
  }

  if time < earliest { 0 } else { u32(now - time) }
}
