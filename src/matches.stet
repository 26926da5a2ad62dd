// The places where samples fully match, with their renamings, until it's time to report them.
//
// There can be millions, so each is a few numbers in a log. First there's one for each of the
// sample's names, which is 0 if the source has the same name, and otherwise stands for the
// source's. Then come how far back the sample's previous match is, the source, how many names are
// renamed, the line, the column, and how far back the names are.
import masks
import ./buffer { Buffer, next, put }
import ./document { Document, Place }
import ./naming { Names, row_size }
import ./splitter

// One core's matches.
pub type Log {
  records: Buffer = Buffer {},
  samples: List<Tally>,

  // Each of the sources' names is a size and a spelling here, and its number is where that begins.
  // One that has left the cache is added again.
  names: Buffer = Buffer {},
  cache: List<Size> = [],
}

// `latest` is where a sample's last match is in the records, or 0.
data Tally { latest: Size = 0, count: Size = 0 }

const cache_bits = 13

pub fn Log.new(sample_count: Size) -> Log { Log { samples: List.filled(sample_count, Tally {}) } }

// Starts to load what `add` will need.
pub inline fn Log.prefetch(self, sample: Size, names: Names) {
  @samples.prefetch(sample)
  names.text.prefetch(0)
  names.all.prefetch(0)
}

// `starts` has the offsets of the match's tokens. A sample's matches in one source have to be added
// in order, and to one log.
pub simd fn Log.add(
  edit self,
  sample: Size,
  names: Names,
  source: Size,
  edit document: Document,
  starts: [Size],
) {
  @cache.grow_to(1 << cache_bits, 0)
  @records.make_room(8 * (names.all.size + 6))
  place = document.place(starts[0])
  text = document.text

  // How many names are renamed isn't known yet, so that comes after their numbers.
  var at = @records.size, renamed: Size = 0, name_start: Size = 0
  for name in names.all {
    there = text[starts[name.token]..]
    size = splitter.word_at(there, 0).size
    var number: Size = 0
    if not is_same(there, size, names.text[name_start..], name.size) {
      number = number_for(edit @names, edit @cache, there, size)
      renamed += 1
    }

    put(edit @records.bytes, edit at, number)
    name_start += name.size
  }

  edit tally = @samples[sample]
  record = at
  put(edit @records.bytes, edit at, record - tally.latest)
  put(edit @records.bytes, edit at, source)
  put(edit @records.bytes, edit at, renamed)
  names_back = at - @records.size
  put(edit @records.bytes, edit at, place.line)
  put(edit @records.bytes, edit at, place.column)
  put(edit @records.bytes, edit at, names_back)
  tally = Tally { latest: record, count: tally.count + 1 }
  @records.size = at
}

// Compares `one[..size]` with `other[..other_size]`.
inline fn is_same(one: [u8], size: Size, other: [u8], other_size: Size) -> Bool {
  if size > row_size or one.size < row_size or other.size < row_size {
    return one[..size] == other[..other_size]
  }

  (masks.bitmask_x32(k => one[k] != other[k]).trailing_zeros() >= size) & (size == other_size)
}

// Returns the number of the name `text[..size]`.
inline fn number_for(edit names: Buffer, edit cache: [Size], text: [u8], size: Size) -> Size {
  var key: u64 = 0
  if text.size >= 8 {
    ends = text.load_le64(0) +% text.load_le64(max(size - 8, 0)).rotate_left(1) *% u64(size > 8)
    key = ends <<% (64 - 8 * size.clamp(1, 8))
  }

  edit number = cache[Int(((key ^ (key >> 32)) *% 0x9e37_79b9_7f4a_7c15) >> (64 - cache_bits))]
  if number != 0 {
    var at = number
    known_size = next(names.bytes, edit at)
    if is_same(text, size, names.bytes[at..], known_size) { return number }
  }

  names.make_room(8 + size)
  number = names.size
  put(edit names.bytes, edit names.size, size)
  names.bytes[names.size..][..size].copy_from(text[..size])
  names.size += size
  number
}

pub data Matches { logs: List<Log> }

pub type Match { pub readonly source: Size, pub readonly renamed: Size, log: Size, place_at: Size }

pub fn Matches.count(self, sample: Size) -> Size { @logs.sum(log => log.samples[sample].count) }

// Those with the fewest renames come first, as the likeliest, and then they're in order.
pub fn Matches.of(self, sample: Size) -> List<Match> {
  count = @count(sample)
  var found = List<Match>(), sources_end = 0
  found.reserve(count)

  // The logs are followed side by side, since each step waits for memory.
  var records = @logs.map(log => log.samples[sample].latest)
  while found.size < count {
    for index, edit record in records {
      if record == 0 { continue }
      bytes = @logs[index].records.bytes
      var at = record
      record -= next(bytes, edit at)
      bytes.prefetch(record)
      source = next(bytes, edit at)
      renamed = next(bytes, edit at)
      found.push(Match { source, renamed, log: index, place_at: at })
      sources_end = max(sources_end, source + 1)
    }
  }

  found.reverse()
  found.sort_by_int(each => each.renamed * sources_end + each.source)
  found
}

pub inline fn Matches.prefetch(self, found: Match) {
  @logs[found.log].records.bytes.prefetch(found.place_at)
  @logs[found.log].records.bytes.prefetch(found.place_at - 48)
}

pub inline fn Matches.place(self, found: Match) -> Place {
  var at = found.place_at
  line = next(@logs[found.log].records.bytes, edit at)
  Place { line, column: next(@logs[found.log].records.bytes, edit at) }
}

// A name is `padded[..size]`, and at least a row of bytes follows its start.
pub data Spelling { padded: [u8], size: Size }

// Calls `visit` with each of the sample's `names` that's renamed, and the source's name for it.
pub inline fn Matches.each_rename(self, found: Match, names: Names, visit: fn(Spelling, Spelling)) {
  log = @logs[found.log]
  var at = found.place_at, name_start: Size = 0
  for _ in 0..2 { _ = next(log.records.bytes, edit at) }
  back = next(log.records.bytes, edit at)
  at = found.place_at - back
  for name in names.all {
    var number = next(log.records.bytes, edit at)
    if number != 0 {
      size = next(log.names.bytes, edit number)
      visit(
        Spelling { padded: names.text[name_start..], size: name.size },
        Spelling { padded: log.names.bytes[number..], size },
      )
    }

    name_start += name.size
  }
}
