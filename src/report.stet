// Words the verdicts. Places are written as FILE:LINE:COLUMN, which editors can jump to.
import printf
import ./document { Place }
import ./matches { Matches, Spelling }
import ./naming { row_size }
import ./tracing { Drift, Token, Tracer, Verdict }

pub data Report {
  tracer: read Tracer,
  verdicts: [Verdict],
  matches: read Matches,
  sources: [Text],    // These are the files' names, made safe to print.
  max_matches: Int?,  // At most this many of a sample's matches are listed.
}

pub fn printable(text: Str) -> Text {
  is_plain = text.bytes.all(byte => byte is ' '..='~')
  if is_plain { text } else { printf.replace_control_chars(text) }
}

// A piece has about this many samples and matches.
const piece_size = 2000

// Returns ranges of samples that can be described side by side.
pub fn Report.pieces(self) -> List<(Size, Size)> {
  var pieces = List<(Size, Size)>(), start: Size = 0, size = 0
  for sample in 0..@verdicts.size {
    size += 1 + @matches.count(sample)
    if size < piece_size and sample + 1 < @verdicts.size { continue }
    pieces.push((start, sample + 1))
    (start, size) = (sample + 1, 0)
  }

  pieces
}

pub fn Report.describe(self, start: Size, end: Size) -> List<u8> {
  var out = Output {}
  for index in start..end {
    (sample, verdict) = (@tracer.samples[index], @verdicts[index])
    file = printable(sample.file)
    out.add("{file}:{sample.first_line}: {label(verdict)}\n")
    match verdict {
      :up_to_date => @add_matches(edit out, index)
      :out_of_date(drift) => out.add(@describe_drift(drift, file, @tracer.codes[index].size))
      :not_found | :empty => {}
    }
  }

  out.bytes.truncate(out.size)
  take out.bytes
}

// Returns a line such as "3 samples: 2 up to date, 1 not found".
pub fn summarize(verdicts: [Verdict]) -> Text {
  var counts = Map<Str, Int>()
  for verdict in verdicts { counts.increment(label(verdict)) }
  parts = counts.map((words, count) => "{count} {words}")
  "{verdicts.size} {if verdicts.size == 1 { "sample" } else { "samples" }}: {parts.join(", ")}\n"
}

table label(verdict: Verdict) -> Str {
  :up_to_date     => "up to date"
  :out_of_date(_) => "out of date"
  :not_found      => "not found"
  :empty          => "empty"
}

// Text that's added to a row at a time, and so has junk after it.
data Output { bytes: List<u8> = [], size: Size = 0 }

inline fn Output.room(edit self, count: Size) -> edit [u8] {
  if @bytes.size < @size + count { @bytes.grow_by(count + 4096, 0) }
  @bytes[@size..@size + count]
}

inline fn Output.add(edit self, text: [u8]) {
  @room(text.size).copy_from(text)
  @size += text.size
}

inline fn Output.add_name(edit self, name: Spelling) {
  if name.size > row_size { return @add(name.padded[..name.size]) }
  @room(row_size).copy_from(name.padded[..row_size])
  @size += name.size
}

inline fn Output.add_number(edit self, n: Size) {
  edit digits = @room(u64(n | 1).ilog10() + 1)
  var left = n
  for edit digit in reverse digits {
    digit = u8('0' + left % 10)
    left /= 10
  }

  @size += u64(n | 1).ilog10() + 1
}

// The record of a match this far ahead is fetched early.
const lookahead = 8

simd fn Report.add_matches(self, edit out: Output, sample: Size) {
  all = @matches.of(sample)
  listed = all.first_items(@max_matches else all.size)
  for i, found in listed {
    if listed.get(i + lookahead) is some(later) { @matches.prefetch(later) }
    place = @matches.place(sample, found)
    out.add("  matches ")
    out.add(@sources[found.source])
    out.add(":")
    out.add_number(place.line)
    out.add(":")
    out.add_number(place.column)
    if found.renamed > 0 {
      out.add("\n    with ")
      var renames = @matches.renames(sample, found)
      while renames.next() is some((from, to)) {
        out.add_name(from)
        out.add(" -> ")
        out.add_name(to)
        out.add(", ")
      }

      out.size -= 2
    }

    out.add("\n")
  }

  if listed.size < all.size { out.add("  and {all.size - listed.size} more\n") }
}

fn Report.describe_drift(self, drift: Drift, file: Str, token_count: Size) -> Text {
  source = @sources[drift.origin.source]
  var out = "  comes from {location(source, drift.origin.place)}\n"
  pairs = drift.origin.renames.map(rename => "{rename.from} -> {rename.to}")
  if not pairs.is_empty() { out.add("    with {pairs.join(", ")}\n") }
  out.add("  drifts after {drift.matched} of {token_count} tokens\n")
  out.add("    {quote(file, drift.in_sample)}\n")
  if drift.in_source is some(token) {
    out.add("    {quote(source, token)}\n")
  } else {
    out.add("    {source} ends\n")
  }

  if drift.clash is some(pair) {
    out.add("    but {pair.from} already stands for {pair.to}\n")
  }

  out
}

fn quote(file: Str, token: Token) -> Text {
  "{location(file, token.place)} has {printable(token.spelling)}"
}

fn location(file: Str, place: Place) -> Text { "{file}:{place.line}:{place.column}" }
