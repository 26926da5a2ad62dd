// The places where samples fully match, with their renamings, until it's time to report them.
//
// There can be millions, so each is a few numbers in a log. First there's one for each of the
// sample's names, which is 0 if the source has the same name, and otherwise stands for the
// source's. Then come how far back the sample's previous match is, the source, how many names are
// renamed, the line, the column, and how far back the names are.
//
// If the report has a limit, a match that can't be among those listed is only counted.
part proofs/matches

import masks
import ./buffer { Buffer, has_number, next, number_stays, put, size_of }
import ./document { Place }
import ./matching { Pair, Token, shown }
import ./naming { Names, row_size }
import ./splitter

// One core's matches.
pub type Log {
  pub readonly sought: Frozen<List<Names>>,
  pub readonly max_listed: Int?,  // The report will list at most this many for each sample.
  records: Buffer = Buffer {},
  samples: List<Tally>,

  // With a limit, this counts each sample's records by how many names they rename.
  by_renamed: List<List<Size>>,

  // Each of the sources' names is a size and a spelling here, and its number is where that begins.
  // One that has left the cache is added again.
  names: Buffer = Buffer {},
  cache: List<Size> = [],
  kept: ProofOnly<List<Kept>>,
  pub readonly scanned: ProofOnly<List<Source>> = proof_only([]),
}
  claim @samples.size == @sought.size and @kept.size == @sought.size
  claim 0 < @records.size <= @records.bytes.size and is_cache(@cache, @names)
  claim every sample, kept in @kept {
    kept.is_linked(@samples[sample]) and kept.has_enough(@max_listed)
  }

  // It only has true matches, and its bytes say what each was added with.
  claim every sample, kept in @kept {
    every entry in kept.entries {
      matching.is_match(@sought.value[sample].tokens, entry.there, 0)
    }
  }

  claim every sample, kept in @kept {
    every record in kept.all {
      matching.is_match(@sought.value[sample].tokens, record.entry.there, 0)
        and record.is_in(@records.written(), @names.written(), @sought.value[sample])
    }
  }

  // It has every match in the sources that were scanned.
  claim every source in @scanned {
    every sample, kept in @kept { has_all(kept.entries, @sought.value[sample].tokens, source) }
  }

// Of a sample's `count` matches, `recorded` are in the records. The last is at `latest`, or
// that's 0.
data Tally { latest: Size = 0, recorded: Size = 0, count: Size = 0 }

const cache_bits = 13

// A match, from token `start` of a source, which has the tokens `there`.
pub spec data Entry { source: Size, start: Int, place: Place, there: List<Token> }

pub spec data Source { index: Size, tokens: List<Token> }

pub spec fn has_entry(entries: [Entry], source: Int, start: Int) -> Bool {
  any entry in entries { entry.source == source and entry.start == start }
}

// Whether there's an entry for each place where a sample matches. An empty one isn't looked for.
pub spec fn has_all(entries: [Entry], sample: [Token], source: Source) -> Bool {
  sample.is_empty() or every start in 0..source.tokens.size {
    if matching.is_match(sample, source.tokens, start) { has_entry(entries, source.index, start) }
  }
}

pub fn Log.new(take sought: Frozen<List<Names>>, max_listed: Int?) -> Log {
  claim identical(result.sought, old sought) and result.scanned.is_empty()
  claim every sample in 0..result.sought.size { result.entries(sample).is_empty() }

  samples = List.filled(sought.size, Tally {})
  by_renamed = samples.map(_ => List<Size>())
  Log { sought, max_listed, by_renamed, kept: proof_only(samples.map(_ => Kept {})), samples }
}

// The matches that were added for a sample.
pub spec fn Log.entries(self, sample: Int) -> [Entry] {
  if 0 <= sample < @kept.size { @kept[sample].entries } else { [] }
}

// Those of them that can be listed.
pub spec fn Log.recorded(self, sample: Int) -> [Entry] {
  if 0 <= sample < @kept.size { @kept[sample].recorded() } else { [] }
}

// Whether these tokens match nowhere in the sources that were scanned.
pub spec fn Log.rules_out(self, tokens: [Token]) -> Bool {
  every source in @scanned {
    every start in 0..source.tokens.size { not matching.is_match(tokens, source.tokens, start) }
  }
}

// Notes, for the proofs alone, that all of a source's matches have been added.
pub inline fn Log.finish(edit self, source: ProofOnly<Source>) {
  proved require every sample, names in @sought.value {
    has_all(@entries(sample), names.tokens, source)
  }

  claim @scanned == old @scanned + [source]
  claim every sample in 0..@sought.size { @entries(sample) == (old self).entries(sample) }

  @scanned = proof_only(@scanned + [source])
}

// Starts to load what `add` will need.
pub inline fn Log.prefetch(self, sample: Size) {
  @samples.prefetch(sample)
  @sought.value[sample].text.prefetch(0)
  @sought.value[sample].all.prefetch(0)
}

// `starts` has the offsets of the match's tokens, which are `there`. A sample's matches in one
// source have to be added in order, and to one log, which has to get its sources in order too.
pub simd fn Log.add(
  edit self,
  sample: Size,
  source: Size,
  place: Place,
  text: [u8],
  starts: [Size],
  entry: ProofOnly<Entry>,
) {
  proved require sample < @sought.size,
    matching.is_match(@sought.value[sample].tokens, entry.there, 0)
  proved require entry.source == source,
    entry.place == place,
    naming.are_words(text, starts, entry.there)
  claim every other in 0..@sought.size {
    @entries(other) == (old self).entries(other) + if other == sample { [entry] } else { [] }
  }

  if @is_outranked(sample, text, starts) {
    @samples[sample].count += 1
    @kept = proof_only(
      @kept.with_item_at(sample, Kept { ..@kept[sample], entries: @kept[sample].entries + [entry] })
    )
    return
  }

  names = @sought.value[sample]
  @cache.grow_to(1 << cache_bits, 0)
  @records.make_room(8 * (names.all.size + 6))

  // How many names are renamed isn't known yet, so that comes after their numbers.
  var at = @records.size
  (renamed, cells) = put_names(
    names,
    text,
    starts,
    proof_only(entry.there),
    edit @records.bytes,
    edit at,
    edit @names,
    edit @cache,
  )
  spec with_names = @records.bytes[..at]

  edit tally = @samples[sample]
  head = at
  put_three(edit @records.bytes, edit at, head - tally.latest, source, renamed)
  place_at = at
  put_three(edit @records.bytes, edit at, place.line, place.column, place_at - @records.size)
  spec record = Record {
    entry,
    cells,
    head,
    back: head - tally.latest,
    renamed,
    place_at,
    names_back: place_at - @records.size,
  }

  tally = Tally { latest: head, recorded: tally.recorded + 1, count: tally.count + 1 }
  @records.size = at
  @kept = proof_only(
    @kept.with_item_at(sample, Kept {
      all: @kept[sample].all + [record],
      entries: @kept[sample].entries + [entry],
    })
  )
  if @max_listed is not none {
    @by_renamed[sample].grow_to(renamed + 1, 0)
    @by_renamed[sample][renamed] += 1
  }

  proof {
    (records, spellings) = (@records.written(), @names.written())
    cells_stay(
      cells,
      (old @records).size,
      names,
      entry.there,
      with_names,
      spellings,
      records,
      spellings,
    )
    prove record.is_in(records, spellings, names)
    prove every other, kept in old @kept {
      every earlier in kept.all { earlier.is_in(records, spellings, @sought.value[other]) }
    } by {
      record_stays(
        earlier,
        @sought.value[other],
        (old @records).written(),
        (old @names).written(),
        records,
        spellings,
      )
    }
  }
}

// Returns true if the report's limit is reached by records that would be listed before a match.
inline fn Log.is_outranked(self, sample: Size, text: [u8], starts: [Size]) -> Bool {
  claim if result {
    @max_listed is some(limit) and @samples[sample].recorded >= limit
  }

  limit = @max_listed else return false
  if @samples[sample].recorded < limit { return false }

  names = @sought.value[sample]
  renamed = names.all.count(name => {
    splitter.word_at(text, starts[name.token]) != names.text[name.start..][..name.size]
  })

  @by_renamed[sample].first_items(renamed + 1).sum() >= limit
}

// Writes a number for each name, and returns how many are renamed.
inline fn put_names(
  names: Names,
  text: [u8],
  starts: [Size],
  there: ProofOnly<List<Token>>,
  edit bytes: [u8],
  edit at: Size,
  edit spellings: Buffer,
  edit cache: [Size],
) -> (Size, ProofOnly<List<Cell>>) {
  proved require matching.is_match(names.tokens, there, 0), naming.are_words(text, starts, there)
  proved require at <= bytes.size, is_cache(cache, spellings)
  claim old at <= at <= bytes.size and (old bytes)[..old at].is_prefix_of(bytes[..at])
  claim is_cache(cache, spellings) and (old spellings).written().is_prefix_of(spellings.written())
  claim are_cells(result.1, old at, names, there, bytes[..at], spellings.written())
  claim result.1.size == names.all.size
    and result.0 == shown(names.tokens, there, names.tokens.size).size

  var renamed: Size = 0, cells: ProofOnly<List<Cell>> = proof_only([])
  for i, name in names.all {
    invariant cells.size == i and at == end_of(cells, i, old at)
    invariant renamed == shown(names.tokens, there, naming.after(names.all, i)).size

    spec (cell_at, bytes_before, spellings_before) = (at, bytes[..at], spellings.written())
    proof matching.no_more_shown(names.tokens, there, naming.after(names.all, i), name.token)
    rest = text[starts[name.token]..]
    size = splitter.word_at(text, starts[name.token]).size

    var number: Size = 0
    if not is_same(rest, size, names.text[name.start..], name.size) {
      number = number_for(edit spellings, edit cache, rest, size)
      renamed += 1
    }

    put(edit bytes, edit at, number)
    proof cells_stay(
      cells,
      old at,
      names,
      there,
      bytes_before,
      spellings_before,
      bytes[..at],
      spellings.written(),
    )
    cells = proof_only(cells + [Cell { at: cell_at, number }])
  }

  (renamed, cells)
}

inline fn put_three(edit bytes: [u8], edit at: Size, first: Size, second: Size, third: Size) {
  claim at == old at + size_of(first) + size_of(second) + size_of(third) and at <= bytes.size
  claim has_three(bytes[..at], old at, first, second, third)
  claim (old bytes)[..old at].is_prefix_of(bytes[..at])

  put(edit bytes, edit at, first)
  put(edit bytes, edit at, second)
  put(edit bytes, edit at, third)
}

// Compares `one[..size]` with `other[..other_size]`.
inline fn is_same(one: [u8], size: Size, other: [u8], other_size: Size) -> Bool {
  claim if size <= one.size and other_size <= other.size {
    result == (one[..size] == other[..other_size])
  }

  if size > row_size or one.size < row_size or other.size < row_size {
    return one[..size] == other[..other_size]
  }

  (masks.bitmask_x32(k => one[k] != other[k]).trailing_zeros() >= size) & (size == other_size)
}

// Returns the number of the name `text[..size]`.
inline fn number_for(edit names: Buffer, edit cache: [Size], text: [u8], size: Size) -> Size {
  proved require size <= text.size, is_cache(cache, names)
  claim is_cache(cache, names) and (old names).written().is_prefix_of(names.written())
  claim result > 0 and has_spelling(names.written(), result, text[..size])

  var key: u64 = 0
  if text.size >= 8 {
    ends = text.load_le64(0) +% text.load_le64(max(size - 8, 0)).rotate_left(1) *% u64(size > 8)
    key = ends <<% (64 - 8 * size.clamp(1, 8))
  }

  edit number = cache[Int(((key ^ (key >> 32)) *% 0x9e37_79b9_7f4a_7c15) >> (64 - cache_bits))]
  if number != 0 {
    proof cache_is_read(names, number)
    var at = number
    known_size = next(names.bytes, edit at)
    if is_same(text, size, names.bytes[at..], known_size) { return number }
  }

  names.make_room(8 + size)
  number = names.size
  put(edit names.bytes, edit names.size, size)
  names.bytes[names.size..][..size].copy_from(text[..size])
  names.size += size

  number
}

pub data Matches { logs: List<Log> }

pub type Match {
  pub readonly source: Size,
  pub readonly renamed: Size,
  place_at: Size,
  log: u32,
  record: ProofOnly<Record>,
}
  claim @source == @record.entry.source
    and @renamed == @record.renamed
    and @place_at == @record.place_at

pub spec fn Match.entry(self) -> Entry { @record.entry }

// Whether `found` is one of the matches that were added for a sample.
pub spec fn Matches.has(self, sample: Int, found: Match) -> Bool {
  found.log < @logs.size
    and 0 <= sample < @logs[found.log].kept.size
    and @logs[found.log].kept[sample].all.has(found.record)
}

// The tokens of the sample that was matched.
pub spec fn Matches.here(self, sample: Int, found: Match) -> [Token] {
  require @has(sample, found)
  claim matching.is_match(result, found.entry().there, 0)

  @logs[found.log].sought.value[sample].tokens
}

// The renaming to show, which `matching.shown_renaming_works` is about.
pub spec fn Matches.pairs(self, sample: Int, found: Match) -> [Pair] {
  require @has(sample, found)
  claim result.size == found.renamed by { @logs[found.log].can_read(sample, found.record) }

  shown(@here(sample, found), found.entry().there, @here(sample, found).size)
}

pub fn Matches.count(self, sample: Size) -> Size {
  claim result == @total(sample)
  claim (result > 0) == any log in @logs { log.entries(sample).size > 0 }

  @logs.sum(log => log.samples[sample].count)
}

// The number of a sample's matches, whether or not they were recorded.
pub spec fn Matches.total(self, sample: Int) -> Int { @logs.sum(log => log.entries(sample).size) }

// With no limit every match is recorded, and with one there are enough to list.
pub proof fn Matches.has_enough(self, sample: Int, max_listed: Int?) {
  spec recorded = @logs.sum(log => log.recorded(sample).size)

  claim recorded <= @total(sample)
  claim every log in @logs {
    if log.max_listed is none { log.recorded(sample) == log.entries(sample) }
  }

  claim if @logs.all(log => log.max_listed == max_listed) {
    recorded == @total(sample) or (max_listed is some(limit) and recorded >= limit)
  }
}

// Those with the fewest renames come first, as the likeliest, and then they're in order.
pub fn Matches.of(self, sample: Size) -> List<Match> {
  // They're just those that were recorded.
  claim every found in result { @has(sample, found) }
  claim every log in @logs {
    every entry in log.recorded(sample) {
      any found in result { found.entry() == entry }
    }
  }

  claim result.size == @logs.sum(log => log.recorded(sample).size)

  (unsorted, sources_end) = @newest_first(sample)
  var found = take unsorted
  found.reverse()
  found.sort_by_int(each => each.renamed * sources_end + each.source)
  found
}

// Also returns a number that's above all their sources.
inline fn Matches.newest_first(self, sample: Size) -> (List<Match>, Int) {
  claim every found in result.0 { @has(sample, found) }
  claim every log in @logs {
    every entry in log.recorded(sample) {
      any found in result.0 { found.entry() == entry }
    }
  }

  claim result.0.size == @logs.sum(log => log.recorded(sample).size)

  count = @logs.sum(log => log.samples[sample].recorded)
  var found = List<Match>(), sources_end = 0
  found.reserve(count)

  // The logs are followed side by side, since each step waits for memory.
  var heads = @logs.map(log => log.samples[sample].latest)
  spec var left = @logs.map(log => log.recorded(sample).size)
  while found.size < count {
    invariant found.size + left.sum() == count and @are_left(sample, left, heads, found)

    for index in 0..heads.size {
      if heads[index] == 0 { continue }
      (one, previous) = @logs[index].match_at(
        heads[index],
        u32(index),
        proof_only(sample),
        proof_only(left[index] - 1),
      )
      sources_end = max(sources_end, one.source + 1)
      heads[index] = previous
      found.push(one)
      spec left = left.with_item_at(index, left[index] - 1)
    }
  }

  prove every n in left { n == 0 }
  (found, sources_end)
}

// Returns a sample's match number `n`, which is at `head`, and where the one before it is.
inline fn Log.match_at(
  self,
  head: Size,
  log: u32,
  sample: ProofOnly<Int>,
  n: ProofOnly<Int>,
) -> (Match, Size) {
  proved require 0 <= sample < @kept.size,
    0 <= n < @kept[sample].all.size,
    head == @kept[sample].latest(n + 1)
  claim result.0.log == log
    and result.0.record == @kept[sample].all[n]
    and result.1 == @kept[sample].latest(n)

  spec record = @kept[sample].all[n]
  proof @can_read(sample, record)
  var at = head
  previous = head - next(@records.bytes, edit at)
  @records.bytes.prefetch(previous)
  source = next(@records.bytes, edit at)
  renamed = next(@records.bytes, edit at)
  (Match { source, renamed, place_at: at, log, record: proof_only(record) }, previous)
}

pub inline fn Matches.prefetch(self, found: Match) {
  @logs[found.log].records.bytes.prefetch(found.place_at)
  @logs[found.log].records.bytes.prefetch(found.place_at - 48)
}

pub inline fn Matches.place(self, sample: Size, found: Match) -> Place {
  proved require @has(sample, found)
  claim result == found.entry().place

  proof @logs[found.log].can_read(sample, found.record)
  var at = found.place_at
  line = next(@logs[found.log].records.bytes, edit at)
  Place { line, column: next(@logs[found.log].records.bytes, edit at) }
}

pub inline fn Matches.renames(self, sample: Size, found: Match) -> Renames {
  from self
  proved require @has(sample, found)
  claim result.all() == @pairs(sample, found) and result.done().is_empty()

  log = @logs[found.log]
  proof log.can_read(sample, found.record)
  var at = found.place_at
  _line = next(log.records.bytes, edit at)
  _column = next(log.records.bytes, edit at)
  back = next(log.records.bytes, edit at)
  Renames {
    records: log.records.bytes,
    spellings: log.names.bytes,
    names: log.sought.value[sample],
    at: found.place_at - back,
    record: found.record,
  }
}

// A name is `padded[..size]`, and at least a row of bytes follows its start.
pub data Spelling { padded: [u8], size: Size }

pub spec fn Spelling.is_of(self, token: Token) -> Bool {
  @size <= @padded.size and @padded[..@size] == token.spelling
}

// Goes through a match's names. It has passed `count` of them, and the next one's number is at
// `at`.
pub type Renames {
  records: [u8],
  spellings: [u8],
  names: read Names,
  count: Size = 0,
  at: Size,
  record: ProofOnly<Record>,
}
  claim @count <= @names.all.size and @record.cells.size == @names.all.size
  claim @at == end_of(@record.cells, @count, @record.first())
  claim are_cells(@record.cells, @record.first(), @names, @record.entry.there, @records, @spellings)

pub spec fn Renames.all(self) -> [Pair] {
  shown(@names.tokens, @record.entry.there, @names.tokens.size)
}

pub spec fn Renames.done(self) -> [Pair] {
  shown(@names.tokens, @record.entry.there, naming.after(@names.all, @count))
}

// Returns the sample's next name that's renamed, and the source's name for it.
pub inline fn Renames.next(edit self) -> (Spelling, Spelling)? {
  claim @all() == (old self).all()
  claim if result is some((from, to)) {
    @done().last() is some(pair)
      and @done() == (old self).done() + [pair]
      and from.is_of(pair.from)
      and to.is_of(pair.to)
  } else {
    @done() == (old self).done() and @done() == @all()
  }

  spec (here, there) = (@names.tokens, @record.entry.there)
  while @count < @names.all.size {
    invariant @count <= @names.all.size and @at == end_of(@record.cells, @count, @record.first())
    invariant shown(here, there, naming.after(@names.all, @count)) == (old self).done()

    name = @names.all[@count]
    proof matching.no_more_shown(here, there, naming.after(@names.all, @count), name.token)
    prove @record.cells[@count].at == @at
        and is_cell(@record.cells[@count], name.token, here, there, @records, @spellings) by {
      unfold are_cells(@record.cells, @record.first(), @names, there, @records, @spellings)
    }

    var number = next(@records, edit @at)
    @count += 1
    if number == 0 { continue }

    size = next(@spellings, edit number)
    return (
      Spelling { padded: @names.text[name.start..], size: name.size },
      Spelling { padded: @spellings[number..], size },
    )
  }

  proof matching.no_more_shown(here, there, naming.after(@names.all, @count), here.size)
  none
}
