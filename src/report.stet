// Words the verdicts. Places are written as FILE:LINE:COLUMN, which editors can jump to.
import printf
import ./bridging { Bridged, Listing }
import ./catalog { Catalog }
import ./document { Place }
import ./findings { Drift, Origin, Token }
import ./matches { Match, Matches, Renames, Spelling }
import ./matching { Pair }
import ./naming { row_size }
import ./verdicts { Verdict }

pub data Report {
  catalog: read Catalog,
  verdicts: [Verdict],
  matches: read Matches,
  bridged: read Bridged,
  sources: [Text],    // These are the files' names, made safe to print.
  max_matches: Int?,  // At most this many of a sample's matches are listed.
}

pub fn printable(text: Str) -> Text {
  is_plain = text.bytes.all(byte => byte is ' '..='~')
  if is_plain { text } else { printf.replace_control_chars(text) }
}

// A section has about this many samples and matches.
const section_size = 2000

// Returns ranges of samples that can be described side by side.
pub fn Report.sections(self) -> List<(Size, Size)> {
  var sections = List<(Size, Size)>(), start: Size = 0, size = 0
  for sample in 0..@verdicts.size {
    size += 1 + max(@matches.count(sample), @bridged.count(sample))
    if size < section_size and sample + 1 < @verdicts.size { continue }
    sections.push((start, sample + 1))
    (start, size) = (sample + 1, 0)
  }

  sections
}

pub fn Report.describe(self, start: Size, end: Size) -> List<u8> {
  var out = Output {}
  for index in start..end {
    (sample, verdict) = (@catalog.samples[index], @verdicts[index])
    file = printable(sample.file)
    out.add("{file}:{sample.first_line}: {label(verdict)}\n")
    match verdict {
      :up_to_date if @bridged.by_sample.get(index) is some(listing) =>
        @add_bridged(edit out, listing)
      :up_to_date => @add_matches(edit out, index)
      :out_of_date(drift) => @add_drift(edit out, drift, file, @catalog.codes[index].size)
      :not_found | :empty => {}
    }
  }

  out.bytes.truncate(out.size)
  take out.bytes
}

// Returns a line such as "3 samples: 2 up to date, 1 not found".
pub fn summarize(verdicts: [Verdict]) -> Text {
  var counts = Map<Str, Int>()
  for verdict in verdicts { counts.increment(label(verdict)) }
  parts = counts.map((words, count) => "{count} {words}")
  "{verdicts.size} {if verdicts.size == 1 { "sample" } else { "samples" }}: {parts.join(", ")}\n"
}

table label(verdict: Verdict) -> Str {
  :up_to_date     => "up to date"
  :out_of_date(_) => "out of date"
  :not_found      => "not found"
  :empty          => "empty"
}

// Text that's added to a row at a time, and so has junk after it.
data Output { bytes: List<u8> = [], size: Size = 0 }

// Whether this is `before`, with `more` after its text.
spec fn Output.extends(self, before: Output, more: [u8]) -> Bool {
  if before.size <= before.bytes.size {
    @size <= @bytes.size and @bytes[..@size] == before.bytes[..before.size] + more
  }
}

inline fn Output.room(edit self, count: Size) -> edit [u8] {
  if @bytes.size < @size + count { @bytes.grow_by(count + 4096, 0) }
  @bytes[@size..@size + count]
}

inline fn Output.add(edit self, text: [u8]) {
  claim @extends(old self, text)

  @room(text.size).copy_from(text)
  @size += text.size
}

inline fn Output.add_name(edit self, name: Spelling) {
  proved require name.size <= name.padded.size
  claim @extends(old self, name.padded[..name.size])

  if name.size > row_size { return @add(name.padded[..name.size]) }
  @room(row_size).copy_from(name.padded[..row_size])
  @size += name.size
}

inline fn Output.add_number(edit self, n: Size) {
  claim @extends(old self, digits_of(n, digit_count(n)))

  write_digits(edit @room(digit_count(n)), n)
  @size += digit_count(n)
}

inline fn digit_count(n: Size) -> Int { u64(n | 1).ilog10() + 1 }

inline fn write_digits(edit digits: [u8], n: Size) {
  claim digits == digits_of(n, digits.size)

  var left = n
  for at in reverse 0..digits.size {
    invariant digits_of(left, at) + digits[at..] == digits_of(n, digits.size)

    digits[at] = u8('0' + left % 10)
    left /= 10
  }
}

spec fn digits_of(n: Size, count: Int) -> [u8] {
  decreases max(count, 0)

  if count <= 0 { [] } else { digits_of(n / 10, count - 1) + [u8('0' + n % 10)] }
}

// The record of a match this far ahead is fetched early.
const lookahead = 8

simd fn Report.add_matches(self, edit out: Output, sample: Size) {
  spec matched = @matches.of(sample)
  spec total = @matches.total(sample)
  spec count = min(@max_matches else matched.size, matched.size)
  claim count >= 0
    and out.extends(old out, @lines(sample, matched[..count]) + more_line(total - count))

  // If the logs had the same limit, only that keeps a match from being listed.
  claim if @matches.logs.all(log => log.max_listed == @max_matches) {
    count == min(@max_matches else total, total)
  }

  proof @matches.has_enough(sample, @max_matches)
  all = @matches.of(sample)
  listed = all.first_items(@max_matches else all.size)
  for i, found in listed {
    invariant out.extends(old out, @lines(sample, all[..i]))

    if listed.get(i + lookahead) is some(later) { @matches.prefetch(later) }
    @add_match(edit out, sample, found)
  }

  out.add(more_line(@matches.count(sample) - listed.size))
}

fn Report.add_bridged(self, edit out: Output, listing: Listing) {
  if listing.count == 0 { panic("a match whose gaps skip nothing is bridged too") }
  for origin in listing.listed { @add_origin(edit out, "matches", origin) }
  out.add(more_line(listing.count - listing.listed.size))
}

fn more_line(count: Size) -> Text {
  if count == 0 { "" } else { "  and {count} more\n" }
}

inline fn Report.add_match(self, edit out: Output, sample: Size, found: Match) {
  proved require @matches.has(sample, found)
  claim out.extends(old out, @line(sample, found))

  out.add_location(@sources[found.source], @matches.place(sample, found))
  if found.renamed > 0 { out.add_renames(@matches.renames(sample, found)) }
  out.add("\n")
}

inline fn Output.add_location(edit self, file: Str, place: Place) {
  claim @extends(old self, location_text(file, place))

  @add("  matches ")
  @add(file)
  @add(":")
  @add_number(place.line)
  @add(":")
  @add_number(place.column)
}

inline fn Output.add_renames(edit self, take renames: Renames) {
  proved require renames.done().is_empty(), not renames.all().is_empty()
  claim @extends(old self, renames_text((old renames).all()))

  @add("\n    with ")
  while renames.next() is some((from, to)) {
    invariant renames.all() == (old renames).all()
    invariant @extends(old self, renames_text(renames.done()) + separator(renames.done()))

    @add_name(from)
    @add(" -> ")
    @add_name(to)
    @add(", ")
  }

  @size -= 2
}

spec fn Report.lines(self, sample: Size, listed: [Match]) -> [u8] {
  last = listed.last() else return []
  @lines(sample, listed[..listed.size - 1]) + @line(sample, last)
}

// What's printed for a match: the source and the place that were logged, and its renaming.
spec fn Report.line(self, sample: Size, found: Match) -> [u8] {
  opaque
  entry = found.entry()
  if not @matches.has(sample, found) or entry.source >= @sources.size { return [] }
  location_text(@sources[entry.source], entry.place)
    + renames_text(@matches.pairs(sample, found))
    + "\n"
}

spec fn location_text(file: [u8], place: Place) -> [u8] {
  (line, column) = (place.line, place.column)
  "  matches "
    + file
    + ":"
    + digits_of(line, digit_count(line))
    + ":"
    + digits_of(column, digit_count(column))
}

spec fn renames_text(pairs: [Pair]) -> [u8] {
  last = pairs.last() else return []
  earlier = pairs[..pairs.size - 1]
  renames_text(earlier) + separator(earlier) + last.from.spelling + " -> " + last.to.spelling
}

spec fn separator(earlier: [Pair]) -> [u8] {
  if earlier.is_empty() { "\n    with " } else { ", " }
}

// `verb` comes before the place.
fn Report.add_origin(self, edit out: Output, verb: Str, origin: Origin) {
  source = @sources[origin.source]
  out.add("  ")
  out.add(verb)
  out.add(" ")
  out.add_place(source, origin.place)
  origin.renames.each((i, from, to) => {
    if i == 0 { out.add("\n    with ") } else { out.add(", ") }
    out.add(from)
    out.add(" -> ")
    out.add(to)
  })

  for skip in origin.skips {
    out.add("\n    skips ")
    out.add_number(skip.size)
    out.add(if skip.size == 1 { " token to " } else { " tokens to " })
    out.add_place(source, skip.to)
  }

  out.add("\n")
}

inline fn Output.add_place(edit self, file: Str, place: Place) {
  @add(file)
  @add(":")
  @add_number(place.line)
  @add(":")
  @add_number(place.column)
}

fn Report.add_drift(self, edit out: Output, drift: Drift, file: Str, token_count: Size) {
  source = @sources[drift.origin.source]
  @add_origin(edit out, "comes from", drift.origin)
  out.add("  drifts after {drift.matched} of {token_count} tokens\n")
  out.add_token(file, drift.in_sample)
  if drift.in_source is some(token) {
    out.add_token(source, token)
  } else if drift.is_at_gap {
    out.add("    {source} has nothing that fits after the gap\n")
  } else {
    out.add("    {source} ends\n")
  }

  match drift.reason {
    some(:clash(pair)) => out.add("    but {pair.from} already stands for {pair.to}\n")
    some(:one_is_in_string) => out.add("    but only one of them belongs to a string\n")
    none => {}
  }
}

fn Output.add_token(edit self, file: Str, token: Token) {
  @add("    ")
  @add_place(file, token.place)
  @add(" has {printable(token.spelling)}\n")
}
