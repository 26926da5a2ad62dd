// Why the buckets and the overflow always know a name's previous use.
part of encoder

// A text's tokens, and all that their codes and buckets depend on. The first is at time `base`.
spec data Timeline {
  tokens: List<Token>,
  base: Int,
  scheme: Scheme,
  keywords: Keywords,
  shift: Shift,
}

// What the proof of `encode_usual_words` needs. `blank` is the span before any word was written.
spec data Context { line: Timeline, overflow: Map<[u8], Int>, blank: List<Code> }

spec fn timeline_of(seen: [Token], base: Int, dictionary: Dictionary, shift: Shift) -> Timeline {
  Timeline {
    tokens: seen,
    base,
    scheme: dictionary.scheme(),
    keywords: dictionary.language.keywords,
    shift,
  }
}

spec fn Encoder.timeline(self, seen: [Token], dictionary: Dictionary) -> Timeline {
  timeline_of(seen, @start_time - @tokens.first, dictionary, @shift)
}

spec fn Words.timeline(self) -> Timeline {
  timeline_of(@seen, @start_time - @tokens.first, @dictionary, @shift)
}

spec fn Timeline.gives(self, at: Int, code: Code) -> Bool { @scheme.gives(@tokens, at, code) }

spec fn Timeline.has_name(self, at: Int) -> Bool {
  0 <= at < @tokens.size and @tokens[at].kind is :name
}

spec fn Timeline.has_no_names(self, start: Int, end: Int) -> Bool {
  start <= end and every at in start..end { not @has_name(at) }
}

spec fn Timeline.spelling(self, at: Int) -> [u8] {
  claim result.size <= 1 << 48

  if 0 <= at < @tokens.size { @tokens[at].spelling } else { [] }
}

spec fn Timeline.has_word(self, at: Int, word: [u8]) -> Bool {
  0 <= at < @tokens.size
    and @base + at < keyword_time
    and @spelling(at) == word
    and @tokens[at].kind == if @keywords.words.has(word) { :fixed } else { :name }
}

spec fn bucket_of(word: [u8], buckets: [Bucket], shift: Shift) -> Bucket {
  buckets.get(Fingerprint.of(word).home(shift)) else Bucket {}
}

spec fn is_keyword(bucket: Bucket, keywords: Keywords, scheme: Scheme) -> Bool {
  any word in keywords.words {
    bucket.print == Fingerprint.of(word) and bucket.time == keyword_time + scheme.code_of(word)
  }
}

// Whether each keyword's bucket is marked as one's, and each that's marked has a keyword's code.
spec fn has_keywords(buckets: [Bucket], shift: Shift, keywords: Keywords, scheme: Scheme) -> Bool {
  opaque
  (every word in keywords.words { bucket_of(word, buckets, shift).time >= keyword_time })
    and every bucket in buckets {
      bucket.time < keyword_time or is_keyword(bucket, keywords, scheme)
    }
}

// Whether the tables are right after the first `count` tokens: they have nothing false that's
// recent, and have forgotten no recent use.
spec fn Timeline.is_kept(self, count: Int, buckets: [Bucket], overflow: Map<[u8], Int>) -> Bool {
  opaque
  0 <= @scheme.horizon < min(@base, codes.fixed_bit)
    and has_keywords(buckets, @shift, @keywords, @scheme)
    and (every slot, bucket in buckets { @is_true(count, slot, bucket) })
    and (every word, time in overflow {
      time < @base + count and @has_name(time - @base) and @spelling(time - @base) == word
    })
    and every at in count - @scheme.horizon..count {
      if @has_name(at) { @is_recalled(at, buckets, overflow) }
    }
}

// Whether a bucket is a keyword's, or is stale, or has a use of a name that hashes to it.
spec fn Timeline.is_true(self, count: Int, slot: Int, bucket: Bucket) -> Bool {
  at = bucket.time - @base
  bucket.time >= keyword_time
    or (bucket.time >= 0 and at < count - @scheme.horizon)
    or (at < count
      and @has_name(at)
      and bucket.print == Fingerprint.of(@spelling(at))
      and bucket.print.home(@shift) == slot)
}

// Whether the tables have this use of a name, or a later one.
spec fn Timeline.is_recalled(self, at: Int, buckets: [Bucket], overflow: Map<[u8], Int>) -> Bool {
  bucket_of(@spelling(at), buckets, @shift).time >= @base + at
    and @last_use(@spelling(at), buckets, overflow) >= @base + at
}

spec fn Timeline.last_use(self, word: [u8], buckets: [Bucket], overflow: Map<[u8], Int>) -> Int {
  time = bucket_of(word, buckets, @shift).time
  if time < keyword_time and @spelling(time - @base) == word {
    time
  } else {
    overflow.get(word) else 0
  }
}

proof fn passes_others(
  line: Timeline,
  start: Int,
  end: Int,
  buckets: [Bucket],
  overflow: Map<[u8], Int>,
) {
  require line.is_kept(start, buckets, overflow), line.has_no_names(start, end)
  claim line.is_kept(end, buckets, overflow)
}

proof fn more_tokens(
  line: Timeline,
  longer: Timeline,
  buckets: [Bucket],
  overflow: Map<[u8], Int>,
  first: Int,
  encoded: [Code],
) {
  require identical(longer, Timeline { ..line, tokens: longer.tokens }),
    line.tokens.is_prefix_of(longer.tokens)
  require line.is_kept(line.tokens.size, buckets, overflow),
    line.scheme.encodes(line.tokens, first, encoded)
  claim longer.is_kept(line.tokens.size, buckets, overflow)
  claim every i in 0..encoded.size { longer.gives(first + i, encoded[i]) }

  unfold line.is_kept(line.tokens.size, buckets, overflow)
  unfold longer.is_kept(line.tokens.size, buckets, overflow)
}

proof fn forgets_old(
  line: Timeline,
  buckets: [Bucket],
  overflow: Map<[u8], Int>,
  kept: Map<[u8], Int>,
  earliest: Int,
) {
  require line.is_kept(line.tokens.size, buckets, overflow)
  require earliest <= line.base + max(line.tokens.size - line.scheme.horizon, 0)
  require every word, time in kept { overflow.get(word) == time }
  require every word, time in overflow { time < earliest or kept.get(word) == time }
  claim line.is_kept(line.tokens.size, buckets, kept)

  unfold line.is_kept(line.tokens.size, buckets, overflow)
}

// What a word's bucket says about it.
proof fn bucket_facts(line: Timeline, at: Int, buckets: [Bucket], overflow: Map<[u8], Int>) {
  spec word = line.spelling(at)
  spec bucket = bucket_of(word, buckets, line.shift)

  require line.is_kept(at, buckets, overflow), line.has_word(at, word)

  claim 0 <= line.scheme.horizon < codes.fixed_bit and bucket.time >= 0
  claim line.is_true(at, Fingerprint.of(word).home(line.shift), bucket)
  claim if bucket.time >= keyword_time {
    is_keyword(bucket, line.keywords, line.scheme)
  } else {
    line.has_name(at)
  }

  claim line.has_name(at)
    or (line.gives(at, line.scheme.code_of(word)) and line.is_kept(at + 1, buckets, overflow))
}

// A name's code follows from the time that the tables have for it.
proof fn name_is_recalled(
  line: Timeline,
  at: Int,
  buckets: [Bucket],
  overflow: Map<[u8], Int>,
  time: Int,
) {
  spec earliest = line.base + at - line.scheme.horizon
  spec bucket = bucket_of(line.spelling(at), buckets, line.shift)

  require line.is_kept(at, buckets, overflow), line.has_name(at), line.base + at < keyword_time
  require time
    == if bucket.time < earliest {
      bucket.time
    } else {
      line.last_use(line.spelling(at), buckets, overflow)
    }

  claim time < line.base + at
    and line.scheme.horizon < codes.fixed_bit
    and line.gives(at, if time < earliest { 0 } else { u32(line.base + at - time) })
}

// A name takes over its bucket, and a recent other one goes to the overflow. If the bucket is a
// keyword's, the name itself goes there.
proof fn name_is_noted(
  line: Timeline,
  at: Int,
  buckets: [Bucket],
  overflow: Map<[u8], Int>,
  next: [Bucket],
  next_overflow: Map<[u8], Int>,
) {
  spec now = line.base + at
  spec print = Fingerprint.of(line.spelling(at))
  spec home = print.home(line.shift)
  spec time = bucket_of(line.spelling(at), buckets, line.shift).time
  spec moved = if time >= keyword_time { at } else { time - line.base }
  spec is_moved = time >= keyword_time
    or (moved >= at - line.scheme.horizon and line.spelling(moved) != line.spelling(at))

  require line.is_kept(at, buckets, overflow), line.has_name(at), 0 <= now < keyword_time
  require home < buckets.size, next.size == buckets.size
  require every slot, bucket in next {
    bucket
      == if slot == home and time < keyword_time {
        Bucket { print, time: now }
      } else {
        buckets[slot]
      }
  }

  require if is_moved {
    is_put(overflow, line.spelling(moved), line.base + moved, next_overflow)
  } else {
    identical(next_overflow, overflow)
  }

  claim line.is_kept(at + 1, next, next_overflow)

  unfold line.is_kept(at, buckets, overflow)
  prove line.is_true(at, home, buckets[home])
  prove has_keywords(next, line.shift, line.keywords, line.scheme) by {
    unfold has_keywords(buckets, line.shift, line.keywords, line.scheme)
  }
}

spec fn is_put(before: Map<[u8], Int>, key: [u8], value: Int, after: Map<[u8], Int>) -> Bool {
  after.get(key) is some(now)
    and now == value
    and (every word, time in after { word == key or before.get(word) == time })
    and every word, time in before { word == key or after.get(word) == time }
}

// A short word whose bucket is stale, or has its fingerprint, needs nothing else.
proof fn usual_word(
  line: Timeline,
  at: Int,
  buckets: [Bucket],
  overflow: Map<[u8], Int>,
  next: [Bucket],
  code: Code,
) {
  spec now = line.base + at
  spec word = line.spelling(at)
  spec print = Fingerprint.of(word)
  spec home = print.home(line.shift)
  spec time = bucket_of(word, buckets, line.shift).time

  require line.is_kept(at, buckets, overflow), line.has_word(at, word), print.is_exact()
  require 0 <= now, 0 <= line.scheme.horizon <= 1 << 56, home < buckets.size

  spec is_recent = recent_mask(time, now, line.scheme.horizon)

  require buckets[home].print.difference(print) & is_recent == 0
  require next == buckets.with_item_at(home, Bucket { print, time: max(time, now) })
  require code == usual_code(time, now, is_recent)

  claim line.is_kept(at + 1, next, overflow) and line.gives(at, code)

  bucket_facts(line, at, buckets, overflow)
  prove time < keyword_time + (1 << 32)
  if time >= now - line.scheme.horizon { prove buckets[home].print == print }
  if time >= keyword_time {
    prove every other in line.keywords.words {
      if Fingerprint.of(other) == print { other == word }
    } by {
      fingerprint.tells_apart(word, other)
    }

    prove next == buckets
  } else {
    fingerprint.tells_apart(word, line.spelling(time - line.base))
    name_is_noted(line, at, buckets, overflow, next, overflow)
  }
}

// Whether the batch has words from token `start` on, with their fingerprints, and skips no name.
spec fn Timeline.has_batch(self, start: Int, words: Batch) -> Bool {
  every i in 0..words.count {
    at = start + words.places[i]
    print = Fingerprint.of(@spelling(at))
    @has_no_names(start + batch.after(words.places, i), at)
      and @has_word(at, @spelling(at))
      and (words.slots[i] == batch.no_slot
        or (words.print(i) == print and print.is_exact() and words.slots[i] == print.home(@shift)))
  }
}

spec fn is_place(places: [u16], count: Int, place: Int) -> Bool {
  any i in 0..min(count, places.size) { places[i] == place }
}

// Whether `out` is `blank` with the codes of a batch's first `count` words.
spec fn Timeline.are_written(
  self,
  start: Int,
  words: Batch,
  count: Int,
  blank: [Code],
  out: [Code],
) -> Bool {
  opaque
  out.size == blank.size and every place, code in out {
    if is_place(words.places, count, place) {
      @gives(start + place, code)
    } else {
      code == blank[place]
    }
  }
}

// Whether `out` is `blank` with the codes of the words from `known` to `end`.
spec fn Words.are_encoded(self, known: Int, end: Int, blank: [Code], out: [Code]) -> Bool {
  out.size == blank.size and every i, code in out {
    if known <= i < end and leads_word(@tokens.lead(i)) {
      @timeline().gives(@tokens.first + i, code)
    } else {
      code == blank[i]
    }
  }
}

// Whether a literal has the dictionary's code, and any other token that of its lead.
spec fn is_fixed_code(
  text: [u8],
  tokens: Splitter,
  known: Int,
  i: Int,
  dictionary: Dictionary,
  code: Code,
) -> Bool {
  if tokens.lead(i).is_digit() {
    code == dictionary.scheme()
      .code_of(token_at(text, tokens, known, i, dictionary.language.keywords).spelling)
  } else {
    code == codes.fixed_bit + tokens.lead(i)
  }
}

proof fn no_more_ends(text: [u8], tokens: Splitter, known: Int, start: Int, end: Int) {
  require start <= end, every i in start..end { not tokens.lead(i).is_digit() }
  claim listed_ends(text, tokens, known, end) == listed_ends(text, tokens, known, start)
}
