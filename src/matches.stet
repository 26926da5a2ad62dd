// The places where samples fully match, with their renamings, until it's time to report them.
//
// There can be millions, so each is a few bytes in a log: how far back its sample's previous match
// is, its source, line and column, how many names are renamed, and a number for each of the
// sample's names. That's 0 if the source has the same name, and otherwise stands for the source's.
import ./document { Document, Place }
import ./fingerprint { Fingerprint }
import ./splitter

// A name of a sample, and the token that first uses it.
pub data Name { spelling: List<u8>, token: Size }

// One core's matches.
pub type Log {
  bytes: List<u8> = [0],
  latest: List<Size>,  // This has where each sample's last match is in `bytes`, or 0.
  counts: List<Size>,
  names: Names = Names {},
  numbers: List<Size> = [],
}

pub fn Log.new(sample_count: Size) -> Log {
  Log { latest: List.filled(sample_count, 0), counts: List.filled(sample_count, 0) }
}

// A sample's matches in one source have to be added in order, and to one log.
pub simd fn Log.add(
  edit self,
  sample: Size,
  names: [Name],
  source: Size,
  edit document: Document,
  start: Size,
) {
  var renamed = 0
  @numbers.clear()
  for name in names {
    spelling = splitter.word_at(document.text, document.starts[start + name.token])
    is_renamed = spelling != name.spelling[..]
    @numbers.push(if is_renamed { @names.number_for(spelling) } else { 0 })
    renamed += Int(is_renamed)
  }

  (at, place) = (@bytes.size, document.place(start))
  for n in [at - @latest[sample], source, renamed, place.line, place.column] { put(edit @bytes, n) }
  for n in @numbers { put(edit @bytes, n) }
  @latest[sample] = at
  @counts[sample] += 1
}

// Writes seven bits to a byte, with the top bit set if more follow.
inline fn put(edit bytes: List<u8>, n: Size) {
  var left = n
  while left >= 128 {
    bytes.push(u8(left % 128 + 128))
    left /= 128
  }

  bytes.push(u8(left))
}

inline fn next(bytes: [u8], edit at: Size) -> Size {
  var n: Size = 0, shift = 0
  loop {
    byte = bytes[at]
    at += 1
    n += Int(byte % 128) << shift
    if byte < 128 { return n }
    shift += 7
  }
}

// The sources' names, numbered from 1. One that has left the cache gets another number.
type Names { text: List<u8> = [], ends: List<Size> = [0], cache: List<Size> = [] }

const cache_bits = 13

inline fn Names.spelling(self, number: Size) -> [u8] { @text[@ends[number - 1]..@ends[number]] }

inline fn Names.number_for(edit self, spelling: [u8]) -> Size {
  if @cache.is_empty() { @cache.grow_to(1 << cache_bits, 0) }
  slot = Int(Fingerprint.of(spelling).hash() >> (64 - cache_bits))
  if @cache[slot] == 0 or @spelling(@cache[slot]) != spelling {
    @cache[slot] = @ends.size
    @text.extend(spelling)
    @ends.push(@text.size)
  }

  @cache[slot]
}

pub data Matches { logs: List<Log> }

pub type Match { pub readonly source: Size, pub readonly renamed: Size, log: Size, place_at: Size }

pub fn Matches.count(self, sample: Size) -> Size { @logs.sum(log => log.counts[sample]) }

// Those with the fewest renames come first, as the likeliest, and then they're in order.
pub fn Matches.of(self, sample: Size) -> List<Match> {
  var found = List<Match>(), sources_end = 0
  found.reserve(@count(sample))
  for index, log in @logs {
    var record = log.latest[sample]
    while record != 0 {
      var at = record
      record -= next(log.bytes, edit at)
      source = next(log.bytes, edit at)
      renamed = next(log.bytes, edit at)
      found.push(Match { source, renamed, log: index, place_at: at })
      sources_end = max(sources_end, source + 1)
    }
  }

  found.reverse()
  found.sort_by_int(each => each.renamed * sources_end + each.source)
  found
}

pub inline fn Matches.place(self, found: Match) -> Place {
  var at = found.place_at
  line = next(@logs[found.log].bytes, edit at)
  Place { line, column: next(@logs[found.log].bytes, edit at) }
}

// Calls `visit` with each of the sample's `names` that's renamed, and the source's name for it.
pub inline fn Matches.each_rename(self, found: Match, names: [Name], visit: fn([u8], [u8])) {
  log = @logs[found.log]
  var at = found.place_at
  for _ in 0..2 { _ = next(log.bytes, edit at) }
  for name in names {
    number = next(log.bytes, edit at)
    if number != 0 { visit(name.spelling, log.names.spelling(number)) }
  }
}
