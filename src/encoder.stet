// Turns each token of a text into its code.
import hint
import ./batch { Batch }
import ./codes { Code }
import ./dictionary { Dictionary }
import ./fingerprint { Fingerprint, Shift }
import ./splitter { Splitter }

// The latest word to hash to one place in a table, and the time of its last use. Time counts
// tokens, and jumps past the horizon between texts, so the table is never cleared.
data Bucket { print: Fingerprint = Fingerprint {}, time: Int = 0 }

// A keyword's bucket has this time plus its code, and so is never taken over.
const keyword_time = 1 << 62

// Holds the tokens and codes of the last text that it encoded, and reuses its memory for the next.
pub type Encoder {
  pub readonly tokens: Splitter,
  all_codes: List<Code> = [],
  buckets: List<Bucket>,
  shift: Shift,
  batch: Batch = Batch(),
  start_time: Size = 0,  // This is the time of the text's first token.
}

// It's only for use with this dictionary.
pub fn Encoder.new(dictionary: Dictionary) -> Encoder {
  index_bits = u64(8 * dictionary.horizon).bit_width().clamp(6, 13)
  var buckets = List.filled(1 << index_bits, Bucket {})
  for keyword in dictionary.language.keywords.words {
    print = Fingerprint.of(keyword)
    time = keyword_time + Int(dictionary.code_of(keyword))
    buckets[Int(print.hash() >> (64 - index_bits))] = Bucket { print, time }
  }

  Encoder { tokens: Splitter(dictionary.language.lexicon), buckets, shift: 64 - index_bits }
}

// A use that's further back than the dictionary's horizon counts as none.
pub fn Encoder.codes(self) -> [Code] { @all_codes[..@tokens.count] }

pub fn Encoder.encode(edit self, text: [u8], dictionary: Dictionary) {
  @start_time += @tokens.count + dictionary.horizon + 1
  @tokens.split(text)
  @all_codes.grow_to(@tokens.count, 0)
  edit out = @all_codes[..@tokens.count]
  encode_fixed(text, @tokens, dictionary, edit @batch, edit out)
  encode_words(text, @tokens, dictionary, edit @buckets, @shift, @start_time, edit @batch, edit out)
}

// This also writes junk for the words.
simd fn encode_fixed(
  text: [u8],
  tokens: Splitter,
  dictionary: Dictionary,
  edit literals: Batch,
  edit out: [Code],
) {
  require out.size == tokens.count

  for i, lead in tokens.leads() { out[i] = codes.of_fixed(u32(lead)) }

  var others = 0
  for first in 0..out.size by batch.span {
    literals.fill(text, tokens, first, dictionary.shift, lead => lead -% '0' < 10)
    dictionary.prefetch(literals.slots[..literals.count])
    for i in 0..literals.count {
      token = first + literals.places[i]
      if literals.slots[i] != batch.no_slot {
        out[token] = dictionary.code_from(Int(literals.slots[i]), literals.print(i))
        continue
      }

      start = tokens.starts()[token]
      if text[start].is_digit() {
        out[token] = dictionary.code_of(splitter.word_at(text, start))
      } else {
        out[token] = dictionary.code_of(text[start..tokens.literal_ends[others]])
        others += 1
      }
    }
  }
}

simd fn encode_words(
  text: [u8],
  tokens: Splitter,
  dictionary: Dictionary,
  edit buckets: [Bucket],
  shift: Shift,
  start_time: Size,
  edit words: Batch,
  edit out: [Code],
) {
  require out.size == tokens.count

  (starts, horizon) = (tokens.starts(), dictionary.horizon)
  var overflow = Overflow { text, starts, start_time, dictionary, times: Map() }
  for first in 0..out.size by batch.span {
    words.fill(text, tokens, first, shift, lead => ((lead | 0x20) -% 'a' < 26) | (lead == '_'))
    edit span = out[first..].first_items(batch.span)
    for slot in words.slots[..words.count] { buckets.prefetch(Int.wrap(slot)) }

    var i: Size = 0
    loop {
      i = encode_usual_words(words, i, edit buckets, start_time + first, horizon, edit span)
      if i >= words.count { break }

      token = first + words.places[i]
      spelling = splitter.word_at(text, starts[token])
      print = Fingerprint.of(spelling)
      edit bucket = buckets[Int(print.hash() >> shift)]
      span[token - first] = overflow.code_of(spelling, print, start_time + token, edit bucket)
      i += 1
    }
  }
}

// Goes on from word `from`, and returns the first that's long or that has to share its bucket.
// Whether a word is new, a known name or a keyword can't be predicted, so that takes no branch.
simd fn encode_usual_words(
  words: Batch,
  from: Size,
  edit buckets: [Bucket],
  first_time: Size,
  horizon: Size,
  edit out: [Code],
) -> Size {
  hint.no_inline()
  for i in from..words.count {
    if words.slots[i] >= u64(buckets.size) { return i }

    edit bucket = buckets[Int(words.slots[i])]
    (print, time, now) = (words.print(i), bucket.time, first_time + words.places[i])
    is_recent = u64.wrap((now -% time -% horizon -% 1) >> 63)
    if bucket.print.difference(print) & is_recent != 0 { return i }

    out[words.places[i]] =
      u32.wrap(u64.wrap(if time > now { time } else { now -% time }) & is_recent)
    bucket = Bucket { print, time: max(time, now) }
  }

  words.count
}

// Has the times of the recent names that their buckets don't hold.
data Overflow {
  text: [u8],
  starts: [Size],
  start_time: Size,
  dictionary: read Dictionary,
  times: Map<[u8], Int>,
}

// Returns the code of any word, and notes that it was used.
inline fn Overflow.code_of(
  edit self,
  spelling: [u8],
  print: Fingerprint,
  now: Int,
  edit bucket: Bucket,
) -> Code {
  time = bucket.time
  if time < now - @dictionary.horizon {
    bucket = Bucket { print, time: now }
    return 0
  }

  is_same = time < now
    and bucket.print == print
    and @text[@starts[time - @start_time]..].starts_with(spelling)
  if not is_same {
    return @share(@starts[now - @start_time], spelling.size, print, now, edit bucket)
  }

  bucket.time = now
  u32(now - time)
}

// This is for a word whose bucket has a keyword, or another recent name.
fn Overflow.share(
  edit self,
  start: Size,
  size: Size,
  print: Fingerprint,
  now: Int,
  edit bucket: Bucket,
) -> Code {
  hint.no_inline()
  spelling = @text[start..start + size]
  time = @times.get(spelling) else 0
  if bucket.time >= keyword_time {
    if @dictionary.language.keywords.words.has(spelling) { return @dictionary.code_of(spelling) }
    @times[spelling] = now
  } else {
    @times[splitter.word_at(@text, @starts[bucket.time - @start_time])] = bucket.time
    bucket = Bucket { print, time: now }
  }

  if time < now - @dictionary.horizon { 0 } else { u32(now - time) }
}
