// Turns each token of a text into its code.
import hint
import masks
import ./codes { Code }
import ./dictionary { Dictionary }
import ./fingerprint { Fingerprint, Shift, short_limit }
import ./splitter { Splitter }

// The latest word to hash to one place in a table, and the time of its last use. Time counts
// tokens, and jumps past the horizon between texts, so the table is never cleared.
data Bucket { print: Fingerprint = Fingerprint {}, time: Int = 0 }

// A keyword's bucket has this time plus its code, and so is never taken over.
const keyword_time = 1 << 62

// Holds the tokens and codes of the last text that it encoded, and reuses its memory for the next.
pub type Encoder {
  pub readonly tokens: Splitter,
  all_codes: List<Code> = [],
  buckets: List<Bucket>,
  shift: Shift,
  start_time: Size = 0,  // This is the time of the text's first token.
}

// It's only for use with this dictionary.
pub fn Encoder.new(dictionary: Dictionary) -> Encoder {
  index_bits = u64(8 * dictionary.horizon).bit_width().clamp(6, 14)
  var buckets = List.filled(1 << index_bits, Bucket {})
  for keyword in dictionary.language.keywords.words {
    print = Fingerprint.of(keyword)
    time = keyword_time + Int(dictionary.code_of(keyword))
    buckets[Int(print.hash() >> (64 - index_bits))] = Bucket { print, time }
  }

  Encoder { tokens: Splitter(dictionary.language.lexicon), buckets, shift: 64 - index_bits }
}

// A use that's further back than the dictionary's horizon counts as none.
pub fn Encoder.codes(self) -> [Code] { @all_codes[..@tokens.count] }

pub fn Encoder.encode(edit self, text: [u8], dictionary: Dictionary) {
  @start_time += @tokens.count + dictionary.horizon + 1
  @tokens.split(text)
  @all_codes.grow_to(@tokens.count, 0)
  edit out = @all_codes[..@tokens.count]
  encode_fixed(text, @tokens, dictionary, edit out)
  encode_words(text, @tokens, dictionary, edit @buckets, @shift, @start_time, edit out)
}

// Calls `visit` with the index of each token whose lead is wanted.
inline fn each_with_lead(tokens: Splitter, is_wanted: fn(u8) -> Bool, visit: fn(Size)) {
  for first in 0..tokens.count by 64 {
    leads = tokens.leads_from(first)
    var left = masks.bitmask_x64(k => is_wanted(leads[k]))
    while left != 0 {
      visit(first + masks.first_set_bit(left))
      left = masks.clear_first_set_bit(left)
    }
  }
}

// Returns the fingerprint of the word or number at `start`, if it's short and all ASCII.
inline fn quick_print(text: [u8], start: Size) -> Fingerprint? {
  if start + short_limit > text.size { return none }

  ahead = text[start..start + short_limit]
  size = masks.bitmask_x16(k => not splitter.is_word_byte(ahead[k])).trailing_zeros()
  if size == short_limit or ahead[size] >= 128 { return none }
  Fingerprint.of_start(ahead, size)
}

// This also writes junk for the words.
simd fn encode_fixed(text: [u8], tokens: Splitter, dictionary: Dictionary, edit out: [Code]) {
  require out.size == tokens.count

  (starts, leads) = (tokens.starts(), tokens.leads())
  for i, lead in leads { out[i] = codes.of_fixed(u32(lead)) }

  var others = 0
  each_with_lead(
    tokens,
    lead => lead -% '0' < 10,
    i => {
      start = starts[i]
      if not text[start].is_digit() {
        out[i] = dictionary.code_of(text[start..tokens.literal_ends[others]])
        others += 1
      } else if quick_print(text, start) is some(print) {
        out[i] = dictionary.code_of_exact(print)
      } else {
        out[i] = dictionary.code_of(splitter.word_at(text, start))
      }
    },
  )
}

simd fn encode_words(
  text: [u8],
  tokens: Splitter,
  dictionary: Dictionary,
  edit buckets: [Bucket],
  shift: Shift,
  start_time: Size,
  edit out: [Code],
) {
  require out.size == tokens.count

  (starts, horizon) = (tokens.starts(), dictionary.horizon)
  var overflow = Overflow { text, starts, start_time, dictionary, times: Map() }
  each_with_lead(
    tokens,
    lead => ((lead | 0x20) -% 'a' < 26) | (lead == '_'),
    i => {
      now = start_time + i
      print = quick_print(text, starts[i]) else {
        spelling = splitter.word_at(text, starts[i])
        long_print = Fingerprint.of(spelling)
        out[i] =
          overflow.code_of(spelling, long_print, now, edit buckets[Int(long_print.hash() >> shift)])
        return
      }

      // Whether a word is new, a known name or a keyword can't be predicted, so that takes no
      // branch.
      edit bucket = buckets[Int(print.hash() >> shift)]
      (time, is_recent) = (bucket.time, bucket.time >= now - horizon)
      recent_mask = u64.wrap(-Int(is_recent))
      if bucket.print.difference(print) & recent_mask != 0 {
        out[i] = overflow.code_of(splitter.word_at(text, starts[i]), print, now, edit bucket)
        return
      }

      out[i] = u32.wrap(u64.wrap(if time > now { time } else { now -% time }) & recent_mask)
      bucket = Bucket { print, time: max(time, now) }
    },
  )
}

// Has the times of the recent names that their buckets don't hold.
data Overflow {
  text: [u8],
  starts: [Size],
  start_time: Size,
  dictionary: read Dictionary,
  times: Map<[u8], Int>,
}

// Returns the code of any word, and notes that it was used.
inline fn Overflow.code_of(
  edit self,
  spelling: [u8],
  print: Fingerprint,
  now: Int,
  edit bucket: Bucket,
) -> Code {
  time = bucket.time
  if time < now - @dictionary.horizon {
    bucket = Bucket { print, time: now }
    return 0
  }

  is_same = time < now
    and bucket.print == print
    and @text[@starts[time - @start_time]..].starts_with(spelling)
  if not is_same {
    return @share(@starts[now - @start_time], spelling.size, print, now, edit bucket)
  }

  bucket.time = now
  u32(now - time)
}

// This is for a word whose bucket has a keyword, or another recent name.
fn Overflow.share(
  edit self,
  start: Size,
  size: Size,
  print: Fingerprint,
  now: Int,
  edit bucket: Bucket,
) -> Code {
  hint.no_inline()
  spelling = @text[start..start + size]
  time = @times.get(spelling) else 0
  if bucket.time >= keyword_time {
    if @dictionary.language.keywords.words.has(spelling) { return @dictionary.code_of(spelling) }
    @times[spelling] = now
  } else {
    @times[splitter.word_at(@text, @starts[bucket.time - @start_time])] = bucket.time
    bucket = Bucket { print, time: now }
  }

  if time < now - @dictionary.horizon { 0 } else { u32(now - time) }
}
