// Words the verdicts. Places are written as FILE:LINE:COLUMN, which editors can jump to.
import printf
import ./document { Document, Place }
import ./tracing { Drift, Origin, Token, Verdict }

// Lists at most `max_matches` of a sample's matches.
pub fn describe(
  sample: Document,
  verdict: Verdict,
  sources: [Document],
  max_matches: Int?,
) -> Text {
  var out = "{printf.replace_control_chars(sample.file)}:{sample.first_line}: {label(verdict)}\n"
  match verdict {
    :up_to_date(origins) => {
      listed = origins.first_items(max_matches else origins.size)
      for origin in listed { add_origin(edit out, "matches", origin, sources) }
      if listed.size < origins.size { out.add("  and {origins.size - listed.size} more\n") }
    }
    :out_of_date(drift) => add_drift(edit out, drift, sample, sources)
    :not_found | :empty => {}
  }

  out
}

// Returns a line such as "3 samples: 2 up to date, 1 not found".
pub fn summarize(verdicts: [Verdict]) -> Text {
  var counts = Map<Str, Int>()
  for verdict in verdicts { counts.increment(label(verdict)) }
  parts = counts.map((words, count) => "{count} {words}")
  "{verdicts.size} {if verdicts.size == 1 { "sample" } else { "samples" }}: {parts.join(", ")}\n"
}

table label(verdict: Verdict) -> Str {
  :up_to_date(_)  => "up to date"
  :out_of_date(_) => "out of date"
  :not_found      => "not found"
  :empty          => "empty"
}

fn add_origin(edit out: Text, verb: Str, origin: Origin, sources: [Document]) {
  out.add("  {verb} {location(sources[origin.source], origin.place)}\n")
  if origin.renames.is_empty() { return }
  pairs = origin.renames.map(rename => "{rename.from} -> {rename.to}")
  out.add("    with {pairs.join(", ")}\n")
}

fn add_drift(edit out: Text, drift: Drift, sample: Document, sources: [Document]) {
  source = sources[drift.origin.source]
  add_origin(edit out, "comes from", drift.origin, sources)
  out.add("  drifts after {drift.matched} of {sample.codes.size} tokens\n")
  out.add("    {quote(sample, drift.in_sample)}\n")
  if drift.in_source is some(token) {
    out.add("    {quote(source, token)}\n")
  } else {
    out.add("    {printf.replace_control_chars(source.file)} ends\n")
  }

  if drift.clash is some(pair) {
    out.add("    but {pair.from} already stands for {pair.to}\n")
  }
}

fn quote(document: Document, token: Token) -> Text {
  "{location(document, token.place)} has {printf.replace_control_chars(token.spelling)}"
}

fn location(document: Document, place: Place) -> Text {
  "{printf.replace_control_chars(document.file)}:{place.line}:{place.column}"
}
