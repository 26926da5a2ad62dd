// Compares the whole report with the plain version's, on real and generated code.
import random { Rng }
import server/scenarios { run_command, write_file }
import ./commands { with_files }
import ./keywords { Keywords }
import ./lexer { Lexicon, LongString, Syntax }
import ./plain

const keyword_list = "fn if else for in return var a_keyword_that_is_very_long für"

const syntax = Syntax {
  line_comments: ["//"],
  block_comments: [("/*", "*/")],
  long_strings: [LongString { open: "[[", close: "]]", has_escapes: false }],
}

// Returns the names of the files, with spaces between them.
fn write_all(prefix: Str, texts: [List<u8>]) -> Text {
  names = List.filled_by(texts.size, i => "{prefix}{i}")
  for i, text in texts { write_file("./{names[i]}", text) }
  names.join(" ")
}

fn expect_plain_report(samples: [List<u8>], sources: [List<u8>]) {
  expected = plain.report(samples, sources, Lexicon(syntax), Keywords.parse(keyword_list))
  with_files([("kw", keyword_list)], () => {
    command = "-k kw -c // -b /* */ --raw-string [[ ]] {write_all("sample", samples)} --in {write_all("source", sources)}"
    lines = run_command(command).stdout.lines().map(line => "{line}\n")
    expect lines[..lines.size - 1].join("") == expected
  })
}

// Returns up to `max_lines` lines of a source, often renamed, and often with lines changed.
fn excerpt(source: [u8], max_lines: Size, edit rng: Rng) -> List<u8> {
  lines = source.split('\n').list()
  var kept = copy lines[rng.below(lines.size)..].first_items(1 + rng.below(max_lines))
  for _ in 0..rng.below(3) {
    at = rng.below(kept.size)
    other = lines[rng.below(lines.size)]
    match rng.below(3) {
      0 => kept[at] = other
      1 => kept.insert(at, other)
      else => kept[at] = []
    }
  }

  text = kept.map(line => copy line).join(['\n'])
  if rng.below(3) == 0 { text } else { text.replace("t", "t2") }
}

const lexer_code: [u8] = embed "lexer.stet"
const markdown_code: [u8] = embed "markdown.stet"

test "real code" with scenarios {
  var rng = random.new(each(0..4))
  sources = [copy lexer_code, copy markdown_code]
  samples = List.filled_by(10, i => excerpt(sources[i % 2], if i < 4 { 2 } else { 40 }, edit rng))
  expect_plain_report(samples, sources)
}

// `N` is a name and `L` a literal.
const shapes: List<Text> = [
  "N = N + L",
  "N . N ( N , N )",
  "if N < L \{ return N }",
  "L , L , L , L ,",
  "für N in N /* N\nN */ N // N",
  "a_keyword_that_is_very_long N ≤ N / ' L",
  "N ( [[ N in L\nN // N ]] , N )",
  "t0 = t0\"x\" + t0 \"x\" + in\"x\"",
]

// `variety` is how many names and literals there are, so the fewer, the more the code repeats.
fn generated_code(line_count: Size, variety: Size, edit rng: Rng) -> List<u8> {
  var text = ""
  for _ in 0..line_count {
    for word in shapes[rng.below(min(variety, shapes.size))].split(' ') {
      n = rng.below(variety)
      match word {
        "N" => text.add("{["t", "été", "a_name_that_is_very_long"][n % 3]}{n} ")
        "L" => text.add(if n % 2 == 0 { "{n} " } else { "\"{"text ".repeat(n % 5)}{n}\" " })
        else => text.add("{word} ")
      }
    }

    text.push('\n')
  }

  text.into_bytes()
}

test "generated code" (seed: u32) with scenarios {
  var rng = random.new(seed)
  variety = [1, 2, 4, 12, 60, 300][rng.below(6)]
  sources = List.filled_by(1 + rng.below(3), _ => generated_code(rng.below(60), variety, edit rng))
  samples = List.filled_by(1 + rng.below(4), i => {
    excerpt(sources[i % sources.size], [1, 3, 40][rng.below(3)], edit rng)
  })

  expect_plain_report(samples, sources)
}

test "prefixes that have come apart from their strings, on either side" with scenarios {
  var rng = random.new(each(0..3))
  joined = generated_code(60, 12, edit rng)
  apart = joined.replace("t0\"", "t0 \"")
  for (original, source) in [(joined, apart), (apart, joined)] {
    expect_plain_report(List.filled_by(6, _ => excerpt(original, 20, edit rng)), [source])
  }
}

test "boilerplate that has more places than are seeds" with scenarios {
  var rng = random.new(each(0..3))
  sources = List.filled_by(6, _ => generated_code(120, 2, edit rng))
  samples = List.filled_by(4, i => excerpt(sources[5 - i], 8, edit rng) + copy "!".bytes)
  expect_plain_report(samples, sources)
}

test "more literals than are common, and names whose uses are far apart" with scenarios {
  var rng = random.new(each(0..3))
  source = generated_code(150, 300, edit rng)
  near_copies = [source.replace("t3 ", "t6 "), source.replace("8 ", "4 "), source]
  samples = List.filled_by(6, _ => excerpt(source, 150, edit rng))
  expect_plain_report(samples, near_copies)
}

// Returns the report on one sample, without the sample's place or the last line.
fn verdict_of(sample: [u8], sources: [List<u8>], options: Str) -> Text {
  files = "{write_all("sample", [copy sample])} --in {write_all("source", sources)}"
  result = run_command("-k kw -c // -b /* */ --raw-string [[ ]] --gap ... {options} {files}")
  lines = result.stdout.trim_prefix("sample0:1: ").lines().map(line => "{line}\n")
  lines[..lines.size - 1].join("")
}

const nested_lines: List<Text> = [
  "a = b + 1",
  "b = f(a, c)",
  "c = [[ ) a ]] + \"(\"",
  "if a \{",
  "for b in c \{",
  "}",
  "}",
  "return c // }",
]

test "samples with gaps" (seed: u32) with scenarios {
  var rng = random.new(seed)
  sources = List.filled_by(2, _ => {
    lines = List.filled_by(1 + rng.below(16), _ => nested_lines[rng.below(nested_lines.size)])
    lines
      .map(line => if rng.below(4) == 0 { line.replace("b", "t") } else { line })
      .join("\n")
      .into_bytes()
  })

  lines = excerpt(sources[0], 10, edit rng).split('\n').map(line => copy line)
  sample = lines.map(line => if rng.below(3) == 0 { copy "...".bytes } else { line }).join(['\n'])
  with_files([("kw", keyword_list)], () => {
    found = verdict_of(sample, sources, "")
    origin = found.lines().get(1)?.strip_prefix("  comes from ") else ""
    keywords = Keywords.parse(keyword_list)
    expect found == plain.verdict_with_gaps(sample, sources, origin, Lexicon(syntax), keywords)

    // `--show` lists the first matches, and counts the rest.
    parts = found.split_text("  matches ").list()
    rest = if parts.size > 3 { "  and {parts.size - 3} more\n" } else { "" }
    expect verdict_of(sample, sources, "--show 2") == parts.first_items(3).join("  matches ") + rest

    // Friendlier names change no verdict, no match and no origin.
    friendly = verdict_of(sample.replace("c", "q").replace("b", "z"), sources, "")
    expect places_in(friendly) == places_in(found)
  })
}

const short_lines: List<Text> = ["N = L", "N . N", "return N", "L", "N ( N )", "if N \{", "}"]

fn short_line(edit rng: Rng) -> Text {
  line = short_lines[rng.below(short_lines.size)].replace("L", "{rng.below(3)}")
  line.words().map(word => if word == "N" { "n{rng.below(4)}" } else { "{word}" }).join(" ")
}

test "samples of short pieces, of which one has changed" (seed: u32) with scenarios {
  var rng = random.new(seed)
  lines = List.filled_by(8 + rng.below(6), _ => short_line(edit rng))
  var pieces = lines.filter(line => line.ends_with("\{") or line == "}" or rng.below(3) > 0)
  pieces.insert(pieces.size - rng.below(pieces.size / 2 + 1), "? {short_line(edit rng)}")
  sample = pieces.join("\n...\n").into_bytes()
  sources = List.filled_by(3, i => {
    lines.filter(_ => i == 1 or rng.below(6) > 0).join("\n").into_bytes()
  })

  with_files([("kw", keyword_list)], () => {
    found = verdict_of(sample, sources, "")
    origin = found.lines().get(1)?.strip_prefix("  comes from ") else ""
    keywords = Keywords.parse(keyword_list)
    expect found == plain.verdict_with_gaps(sample, sources, origin, Lexicon(syntax), keywords)
  })
}

fn places_in(verdict: Str) -> List<Text> {
  kept =
    verdict.lines().filter(line => not line.starts_with("    ") or line.starts_with("    skips"))
  kept.map(line => "{line}").sorted()
}

const source_names: List<Text> = ["a/x", "b/a/x", "ax", "x", "b/y"]
const paths: List<Text> = ["x", "x", "a/x", "b/a/x", "ax", "y", "", "z"]

// Each has many of the same lines, so a sample often has a look-alike or a match in another.
fn similar_sources(edit rng: Rng) -> List<(Text, List<u8>)> {
  variety = [2, 4, 12, 60][rng.below(4)]
  common = generated_code(20, variety, edit rng)
  source_names.map(name => {
    (name, excerpt(common, 20, edit rng) + ['\n'] + generated_code(rng.below(6), variety, edit rng))
  })
}

// Returns what's reported of each block, without its place. A block is its fence's text and its
// own.
fn block_verdicts(blocks: [(Text, List<u8>)], names: [Text]) -> List<Text> {
  write_file("m.md", blocks.flat_map(((info, text)) => concat(["```x {info}\n", text, "\n```\n"])))
  result =
    run_command("-k kw -c // -b /* */ --raw-string [[ ]] --gap ... m.md --in {names.join(" ")}")
  var all = List<Text>()
  for line in result.stdout.lines() {
    if line.starts_with("m.md:") { all.push("{line.cut(' ').1 else ""}\n") }
    if line.starts_with(" ") { all[all.size - 1].add("{line}\n") }
  }

  expect all.size == blocks.size
  all
}

fn with_sources(sources: [(Text, List<u8>)], scene: fn()) {
  with_files(
    [("kw", keyword_list)] + sources.map(((name, text)) => (name, text.utf8_lossy())),
    scene,
  )
}

test "blocks that name their sources" (seed: u32) with scenarios {
  var rng = random.new(seed)
  sources = similar_sources(edit rng)
  its_paths = List.filled_by(6, _ => paths[rng.below(paths.size)])
  blocks =
    its_paths.map(path => ("from={path}", excerpt(sources[rng.below(sources.size)].1, 8, edit rng)))
  with_sources(sources, () => {
    var above = "\n"
    for i, found in block_verdicts(blocks, source_names) {
      text = concat([above, blocks[i].1])
      keywords = Keywords.parse(keyword_list)
      expect found
        == plain.verdict_with_path(text, its_paths[i], sources, Lexicon(syntax), keywords)
      above.add("\n".repeat(blocks[i].1.split('\n').count() + 2))
    }
  })
}

test "a path only changes a stale block's report, to what its sources alone would give" (seed: u32)
    with scenarios {
  var rng = random.new(seed)
  sources = similar_sources(edit rng)
  bare = List<(Text, List<u8>)>.filled_by(8, _ => {
    text = excerpt(sources[rng.below(sources.size)].1, 12, edit rng)
    var lines = text.split('\n').map(line => copy line)
    if rng.below(2) == 0 { lines[rng.below(lines.size)] = copy "...".bytes }
    ("", lines.join(['\n']))
  })

  its_paths = bare.map(_ => if rng.below(3) == 0 { "" } else { paths[rng.below(paths.size)] })
  blocks = List.filled_by(bare.size, i => {
    (if its_paths[i].is_empty() { "" } else { "from={its_paths[i]}" }, bare[i].1)
  })

  with_sources(sources, () => {
    usual = block_verdicts(bare, source_names)
    for i, found in block_verdicts(blocks, source_names) {
      named = source_names.filter(name => plain.is_named(name, its_paths[i]))
      is_usual = named.is_empty() or usual[i].starts_with("up to date")
      expect found == if is_usual { usual[i] } else { block_verdicts(bare, named)[i] }
    }
  })
}
