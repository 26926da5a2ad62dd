// How a log's bytes stand for its matches, and why they still do as it grows.
part of matches

// The number that's written for one of a sample's names, and where.
spec data Cell { at: Int, number: Size }

// An entry, with the places of its parts and the numbers that lead to them.
spec data Record {
  entry: Entry,
  cells: List<Cell>,
  head: Size,
  back: Size,
  renamed: Size,
  place_at: Size,
  names_back: Size,
}

spec fn Record.first(self) -> Int { @place_at - @names_back }

// One sample's records, and the entries of all its matches.
spec data Kept { all: List<Record> = [], entries: List<Entry> = [] }

spec fn Kept.recorded(self) -> [Entry] { @all.map(record => record.entry) }

spec fn Kept.has_enough(self, max_listed: Int?) -> Bool {
  (every record in @all { @entries.has(record.entry) })
    and (@recorded() == @entries
      or (max_listed is some(limit) and limit <= @all.size < @entries.size))
}

// Where the last of the first `count` records is, or 0.
spec fn Kept.latest(self, count: Int) -> Int {
  if 0 < count <= @all.size { @all[count - 1].head } else { 0 }
}

spec fn Kept.is_linked(self, tally: Tally) -> Bool {
  tally.count == @entries.size
    and tally.recorded == @all.size
    and tally.latest == @latest(@all.size)
    and every n, record in @all { record.head > 0 and record.head - record.back == @latest(n) }
}

// Whether `found` has all but the first `left` matches of each log, and `heads` lead to those.
spec fn Matches.are_left(self, sample: Int, left: [Int], heads: [Size], found: [Match]) -> Bool {
  left.size == @logs.size
    and heads.size == @logs.size
    and (every one in found { @has(sample, one) })
    and every i, log in @logs {
      0 <= sample < log.kept.size
        and 0 <= left[i] <= log.kept[sample].all.size
        and heads[i] == log.kept[sample].latest(left[i])
        and every n in left[i]..log.kept[sample].all.size {
          any one in found { one.record == log.kept[sample].all[n] }
        }
    }
}

spec fn has_three(bytes: [u8], at: Int, first: Size, second: Size, third: Size) -> Bool {
  has_number(bytes, at, first)
    and has_number(bytes, at + size_of(first), second)
    and has_number(bytes, at + size_of(first) + size_of(second), third)
}

spec fn has_spelling(bytes: [u8], at: Int, spelling: [u8]) -> Bool {
  spelling.size <= 1 << 48
    and has_number(bytes, at, spelling.size)
    and appears_at(bytes, spelling, at + size_of(spelling.size))
}

spec fn is_spelling(bytes: [u8], at: Int) -> Bool {
  any size: Size {
    has_number(bytes, at, size) and at + size_of(size) + size <= bytes.size
  }
}

spec fn is_cache(cache: [Size], spellings: Buffer) -> Bool {
  0 < spellings.size <= spellings.bytes.size
    and every number in cache { number == 0 or is_spelling(spellings.written(), number) }
}

spec fn is_cell(
  cell: Cell,
  token: Size,
  here: [Token],
  there: [Token],
  records: [u8],
  spellings: [u8],
) -> Bool {
  token < min(here.size, there.size)
    and has_number(records, cell.at, cell.number)
    and (cell.number == 0) == (here[token] == there[token])
    and (cell.number == 0 or has_spelling(spellings, cell.number, there[token].spelling))
}

spec fn end_of(cells: [Cell], count: Int, first: Int) -> Int {
  if 0 < count <= cells.size {
    cells[count - 1].at + size_of(cells[count - 1].number)
  } else {
    first
  }
}

spec fn are_cells(
  cells: [Cell],
  first: Int,
  names: Names,
  there: [Token],
  records: [u8],
  spellings: [u8],
) -> Bool {
  opaque
  cells.size <= names.all.size and every i, cell in cells {
    cell.at == end_of(cells, i, first)
      and is_cell(cell, names.all[i].token, names.tokens, there, records, spellings)
  }
}

spec fn Record.is_in(self, records: [u8], spellings: [u8], names: Names) -> Bool {
  opaque
  are_cells(@cells, @first(), names, @entry.there, records, spellings)
    and @has_numbers(records, names)
}

spec fn Record.has_numbers(self, records: [u8], names: Names) -> Bool {
  @cells.size == names.all.size
    and @renamed == shown(names.tokens, @entry.there, names.tokens.size).size
    and has_three(records, @head, @back, @entry.source, @renamed)
    and @place_at == @head + size_of(@back) + size_of(@entry.source) + size_of(@renamed)
    and has_three(records, @place_at, @entry.place.line, @entry.place.column, @names_back)
}

proof fn cache_is_read(spellings: Buffer, at: Int) {
  claim every size: Size {
    if has_number(spellings.written(), at, size) { has_number(spellings.bytes, at, size) }
  }
}

proof fn cells_stay(
  cells: [Cell],
  first: Int,
  names: Names,
  there: [Token],
  records: [u8],
  spellings: [u8],
  more_records: [u8],
  more_spellings: [u8],
) {
  require are_cells(cells, first, names, there, records, spellings)
  require records.is_prefix_of(more_records), spellings.is_prefix_of(more_spellings)
  claim are_cells(cells, first, names, there, more_records, more_spellings)
}

proof fn record_stays(
  record: Record,
  names: Names,
  records: [u8],
  spellings: [u8],
  more_records: [u8],
  more_spellings: [u8],
) {
  require record.is_in(records, spellings, names)
  require records.is_prefix_of(more_records), spellings.is_prefix_of(more_spellings)
  claim record.is_in(more_records, more_spellings, names)

  cells_stay(
    record.cells,
    record.first(),
    names,
    record.entry.there,
    records,
    spellings,
    more_records,
    more_spellings,
  )
}

// A reader doesn't stop where the junk begins, and needn't.
proof fn Log.can_read(self, sample: Int, record: Record) {
  require 0 <= sample < @kept.size, @kept[sample].all.has(record)
  claim are_cells(
    record.cells,
    record.first(),
    @sought.value[sample],
    record.entry.there,
    @records.bytes,
    @names.bytes,
  )
  claim record.has_numbers(@records.bytes, @sought.value[sample])

  record_stays(
    record,
    @sought.value[sample],
    @records.written(),
    @names.written(),
    @records.bytes,
    @names.bytes,
  )
}
