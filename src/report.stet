// Words the verdicts. Places are written as FILE:LINE:COLUMN, which editors can jump to.
import printf
import ./document { Place }
import ./matches { Matches }
import ./tracing { Drift, Token, Tracer, Verdict }

pub data Report {
  tracer: read Tracer,
  verdicts: [Verdict],
  matches: read Matches,
  sources: [Text],    // These are the files' names, made safe to print.
  max_matches: Int?,  // At most this many of a sample's matches are listed.
}

pub fn printable(text: Str) -> Text {
  is_plain = text.bytes.all(byte => byte is ' '..='~')
  if is_plain { text } else { printf.replace_control_chars(text) }
}

// A piece has about this many samples and matches.
const piece_size = 2000

// Returns ranges of samples that can be described side by side.
pub fn Report.pieces(self) -> List<(Size, Size)> {
  var pieces = List<(Size, Size)>(), start: Size = 0, size = 0
  for sample in 0..@verdicts.size {
    size += 1 + @matches.count(sample)
    if size < piece_size and sample + 1 < @verdicts.size { continue }
    pieces.push((start, sample + 1))
    (start, size) = (sample + 1, 0)
  }

  pieces
}

pub fn Report.describe(self, start: Size, end: Size) -> List<u8> {
  var out = List<u8>()
  for index in start..end {
    (sample, verdict) = (@tracer.samples[index], @verdicts[index])
    file = printable(sample.file)
    out.extend("{file}:{sample.first_line}: {label(verdict)}\n")
    match verdict {
      :up_to_date => @add_matches(edit out, index)
      :out_of_date(drift) => out.extend(@describe_drift(drift, file, @tracer.codes[index].size))
      :not_found | :empty => {}
    }
  }

  out
}

// Returns a line such as "3 samples: 2 up to date, 1 not found".
pub fn summarize(verdicts: [Verdict]) -> Text {
  var counts = Map<Str, Int>()
  for verdict in verdicts { counts.increment(label(verdict)) }
  parts = counts.map((words, count) => "{count} {words}")
  "{verdicts.size} {if verdicts.size == 1 { "sample" } else { "samples" }}: {parts.join(", ")}\n"
}

table label(verdict: Verdict) -> Str {
  :up_to_date     => "up to date"
  :out_of_date(_) => "out of date"
  :not_found      => "not found"
  :empty          => "empty"
}

fn Report.add_matches(self, edit out: List<u8>, sample: Size) {
  all = @matches.of(sample)
  listed = all.first_items(@max_matches else all.size)
  for found in listed {
    place = @matches.place(found)
    out.extend("  matches ")
    out.extend(@sources[found.source])
    out.push(':')
    out.extend_number(place.line, 10)
    out.push(':')
    out.extend_number(place.column, 10)
    if found.renamed > 0 {
      out.extend("\n    with ")
      @matches.each_rename(found, @tracer.names[sample], (from, to) => {
        out.extend(from)
        out.extend(" -> ")
        out.extend(to)
        out.extend(", ")
      })

      out.truncate(out.size - 2)
    }

    out.push('\n')
  }

  if listed.size < all.size { out.extend("  and {all.size - listed.size} more\n") }
}

fn Report.describe_drift(self, drift: Drift, file: Str, token_count: Size) -> Text {
  source = @sources[drift.origin.source]
  var out = "  comes from {location(source, drift.origin.place)}\n"
  pairs = drift.origin.renames.map(rename => "{rename.from} -> {rename.to}")
  if not pairs.is_empty() { out.add("    with {pairs.join(", ")}\n") }
  out.add("  drifts after {drift.matched} of {token_count} tokens\n")
  out.add("    {quote(file, drift.in_sample)}\n")
  if drift.in_source is some(token) {
    out.add("    {quote(source, token)}\n")
  } else {
    out.add("    {source} ends\n")
  }

  if drift.clash is some(pair) {
    out.add("    but {pair.from} already stands for {pair.to}\n")
  }

  out
}

fn quote(file: Str, token: Token) -> Text {
  "{location(file, token.place)} has {printable(token.spelling)}"
}

fn location(file: Str, place: Place) -> Text { "{file}:{place.line}:{place.column}" }
