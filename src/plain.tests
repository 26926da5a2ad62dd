// The plain version of the tool, which the fast one is compared with. It keeps every token, tries
// every place, and chains every run. It shares only the plain lexer and the proved comparison.
import ./keywords { Keywords }
import ./lexer { Lexicon, Unclosed }
import ./renaming { Agreement, Lexeme }

// A name's code is the distance back to its previous use, or 0. Any other token's is negative.
data Token {
  spelling: List<u8>,
  is_string_word: Bool,
  is_in_long_string: Bool,
  line: Int,
  column: Int,
  begins_line: Bool,
  code: Int,
}

data File { name: Text, tokens: List<Token>, encoded: List<Int> }

fn File.new(
  name: Str,
  text: [u8],
  lexicon: Lexicon,
  keywords: Keywords,
  edit fixed: Map<List<u8>, Int>,
) -> File {
  var tokens = List<Token>(), last_use = Map<List<u8>, Int>(), line = 1, column = 1
  var at = if text.starts_with("\u{feff}") { 3 } else { 0 }, string_end = 0
  lexicon.each_token(text, at, token => {
    while at < token.start {
      (line, column) = if text[at] == '\n' { (line + 1, 1) } else { (line, column + 1) }
      at += if text.decode_char(at) is some((_, size)) { size } else { 1 }
    }

    spelling = copy text[token.start..token.end]
    var code = tokens.size - (last_use.get(spelling) else tokens.size)
    if keywords.is_name(spelling) and not token.is_string_word {
      last_use[spelling] = tokens.size
    } else {
      unused = -1 - fixed.size
      code = fixed.get_or_insert(spelling, unused)
    }

    // A long string's line breaks don't count.
    goes_on_with_string = token.start < string_end
    if token.is_in_long_string and not goes_on_with_string {
      var unclosed = Unclosed {}
      _ = lexicon.step(text, token.start, edit unclosed)
      string_end = unclosed.long_string_end
    }

    tokens.push(Token {
      spelling,
      is_string_word: token.is_string_word,
      is_in_long_string: token.is_in_long_string,
      line,
      column,
      begins_line: tokens.last()?.line != line and not goes_on_with_string,
      code,
    })

    true
  })

  File { name, encoded: tokens.map(token => token.code), tokens }
}

fn File.lexemes(self) -> List<Lexeme> {
  @tokens.map(token => Lexeme { spelling: token.spelling, is_string_word: token.is_string_word })
}

fn File.location(self, at: Int) -> Text { "{@name}:{@tokens[at].line}:{@tokens[at].column}" }

fn File.quote(self, at: Int) -> Text {
  "    {@location(at)} has {@tokens[at].spelling.utf8_lossy()}\n"
}

// Returns the report, without its last line, for files named sample0, source0 and so on.
pub fn report(
  samples: [List<u8>],
  sources: [List<u8>],
  lexicon: Lexicon,
  keywords: Keywords,
) -> Text {
  var fixed = Map<List<u8>, Int>(), files = List<File>(), out = ""
  for i, text in sources {
    files.push(File("source{i}", text, lexicon, keywords, edit fixed))
  }

  seeds = [Seeds(4, files), Seeds(8, files)]
  for i, text in samples {
    sample = File("sample{i}", text, lexicon, keywords, edit fixed)
    its_seeds = seeds[Int(sample.tokens.size > 16)]
    out.add("sample{i}:1: {verdict(sample, files, files, its_seeds, keywords)}")
  }

  out
}

pub fn is_named(name: Str, path: Str) -> Bool {
  not path.is_empty() and (name == path or name.ends_with("/{path}"))
}

// Returns what's reported of a block of m.md that has `from=` and this path. `text` has the lines
// above it as blank ones.
pub fn verdict_with_path(
  text: [u8],
  path: Str,
  sources: [(Text, List<u8>)],
  lexicon: Lexicon,
  keywords: Keywords,
) -> Text {
  var fixed = Map<List<u8>, Int>(), files = List<File>()
  for (name, code) in sources { files.push(File(name, code, lexicon, keywords, edit fixed)) }
  named = files.filter(file => is_named(file.name, path))
  origins = if named.is_empty() { files } else { named }
  sample = File("m.md", text, lexicon, keywords, edit fixed)
  verdict(
    sample,
    files,
    origins,
    Seeds(if sample.tokens.size > 16 { 8 } else { 4 }, origins),
    keywords,
  )
}

// If it matches none of `sources`, it may come from one of `origins`, which the seeds are for.
fn verdict(
  sample: File,
  sources: [File],
  origins: [File],
  seeds: Seeds,
  keywords: Keywords,
) -> Text {
  here = sample.lexemes()
  if here.is_empty() { return "empty\n" }

  var matches = List<(Int, Text)>()
  for source in sources {
    there = source.lexemes()
    for start in 0..there.size {
      agreement = renaming.agree(here, there[start..], keywords)
      if agreement.size < here.size { continue }
      rename_count = agreement.names.count((from, to) => from != to)
      matches.push((rename_count, "  matches {source.location(start)}\n{renames(agreement)}"))
    }
  }

  matches.sort_by(found => found.0)
  if not matches.is_empty() {
    return "up to date\n{matches.map(found => found.1).join("")}"
  }

  (source, start) = likeliest_start(sample.encoded, origins, seeds)
    else return last_resort(sample, [], origins, keywords)
  path = List.filled_by(origins[source].tokens.size - start, i => start + i)
  "out of date\n{describe_drift(sample, [], origins[source], path, keywords)}"
}

// The verdict on a sample that would be not found. It comes from the first of the places where the
// most of its tokens match, if that's at least half of them, and at least 8.
fn last_resort(sample: File, gaps: [Int], sources: [File], keywords: Keywords) -> Text {
  here = sample.lexemes()
  var found = "not found\n", most = 0
  for source in sources {
    all = source.lexemes()
    for start in 0..all.size {
      (size, path) = longest_path(here, gaps, source, all, [start], keywords)
      if size > most and 2 * size >= here.size and size >= 8 {
        (found, most) =
          ("out of date\n{describe_drift(sample, gaps, source, path, keywords)}", size)
      }
    }
  }

  found
}

// Returns what's reported of a sample in which each line that's just `...` is a gap. Its origin may
// be a guess, so that's given, as the place to print. It's empty if there's no guess.
pub fn verdict_with_gaps(
  text: [u8],
  sources: [List<u8>],
  origin: Str,
  lexicon: Lexicon,
  keywords: Keywords,
) -> Text {
  var fixed = Map<List<u8>, Int>()
  lines = text.split('\n').list()
  kept = lines.map(line => if line == "...".bytes { [] } else { copy line }).join(['\n'])
  sample = File("sample0", kept, lexicon, keywords, edit fixed)
  gaps = List.filled_by(sample.tokens.size, i => Int(i)).filter(i => {
    i > 0 and lines[sample.tokens[i - 1].line..sample.tokens[i].line].has("...".bytes)
  })

  here = sample.lexemes()
  if here.is_empty() { return "empty\n" }

  var matches = List<(Int, Text)>(), guessed: Text? = none, files = List<File>()
  for i, code in sources {
    files.push(File("source{i}", code, lexicon, keywords, edit fixed))
  }

  for source in files {
    all = source.lexemes()
    for start in 0..all.size {
      (size, path) = longest_path(here, gaps, source, all, [start], keywords)
      if size == here.size {
        agreement = renaming.agree(here, path.map(token => all[token]), keywords)
        details = renames(agreement) + skips(gaps, source, path)
        rename_count = agreement.names.count((from, to) => from != to)
        matches.push((rename_count, "  matches {source.location(start)}\n{details}"))
      } else if source.location(start) == origin {
        guessed = "out of date\n{describe_drift(sample, gaps, source, path, keywords)}"
      }
    }
  }

  matches.sort_by(found => found.0)
  if matches.is_empty() {
    guessed else last_resort(sample, gaps, files, keywords)
  } else {
    "up to date\n{matches.map(found => found.1).join("")}"
  }
}

// Tries every choice of the later gaps, the shortest first, for a path that has just begun a piece.
// Returns the most tokens that match, with their path.
fn longest_path(
  here: [Lexeme],
  gaps: [Int],
  source: File,
  all: [Lexeme],
  begun: [Int],
  keywords: Keywords,
) -> (Int, List<Int>) {
  var path = copy begun, next = begun[begun.size - 1] + 1
  while path.size < here.size and not gaps.has(path.size) and next < all.size {
    path.push(next)
    next += 1
  }

  var best = (renaming.agree(here, path.map(token => all[token]), keywords).size, path), open = 0
  if best.0 < path.size or not gaps.has(path.size) { return best }

  for place in next..all.size {
    if open == 0 {
      found = longest_path(here, gaps, source, all, path + [place], keywords)
      if found.0 > best.0 { best = found }
    }

    token = source.tokens[place]
    if token.is_in_long_string { continue }
    open += Int(token.spelling is ['(' | '[' | '{']) - Int(token.spelling is [')' | ']' | '}'])
    if open < 0 or best.0 == here.size { break }
  }

  best
}

fn skips(gaps: [Int], source: File, path: [Int]) -> Text {
  lines = gaps.filter(gap => gap < path.size).map(gap => {
    count = path[gap] - path[gap - 1] - 1
    "    skips {count} token{if count == 1 { "" } else { "s" }} to {source.location(path[gap])}\n"
  })

  lines.join("")
}

fn renames(agreement: Agreement) -> Text {
  var pairs = List<Text>()
  for from, to in agreement.names {
    if from != to { pairs.push("{from.utf8_lossy()} -> {to.utf8_lossy()}") }
  }

  if pairs.is_empty() { "" } else { "    with {pairs.join(", ")}\n" }
}

// `path` has the source's token for each of the sample's, as far as there is one.
fn describe_drift(
  sample: File,
  gaps: [Int],
  source: File,
  path: [Int],
  keywords: Keywords,
) -> Text {
  (here, all) = (sample.lexemes(), source.lexemes())
  there = path.map(token => all[token])
  agreement = renaming.agree(here, there, keywords)
  at = agreement.size
  var out =
    "  comes from {source.location(path[0])}\n{renames(agreement)}{skips(gaps, source, path)}"
  out.add("  drifts after {at} of {here.size} tokens\n{sample.quote(at)}")
  if gaps.has(at) {
    return "{out}    {source.name} has nothing that fits after the gap\n"
  }

  if at == there.size { return "{out}    {source.name} ends\n" }

  out.add(source.quote(path[at]))
  if here[at].spelling == there[at].spelling
      and here[at].is_string_word != there[at].is_string_word {
    return "{out}    but only one of them belongs to a string\n"
  }

  for from, to in agreement.names {
    are_names = sample.encoded[at] >= 0 and source.encoded[path[at]] >= 0
    if are_names and (from == here[at].spelling or to == there[at].spelling) {
      return "{out}    but {from.utf8_lossy()} already stands for {to.utf8_lossy()}\n"
    }
  }

  out
}

fn within(code: Int, reach: Int) -> Int {
  if code > reach { 0 } else { code }
}

// The first 256 places of each window, as a source and a token in it.
data Seeds { width: Int, places: Map<List<Int>, List<(Int, Int)>> }

fn window(encoded: [Int], start: Int, width: Int) -> List<Int> {
  List.filled_by(width, i => within(encoded[start + i], i))
}

fn Seeds.new(width: Int, sources: [File]) -> Seeds {
  var places = Map<List<Int>, List<(Int, Int)>>()
  for index, source in sources {
    for start in 0..=source.encoded.size - width {
      edit found = places.get_or_insert(window(source.encoded, start, width), [])
      if found.size < 256 { found.push((index, start)) }
    }
  }

  Seeds { width, places }
}

pub data Run { source: Int, in_source: Int, in_sample: Int, size: Int, score: Int }

fn Run.diagonal(self) -> Int { @in_source - @in_sample }

fn Seeds.runs(self, sample: [Int], sources: [File]) -> List<Run> {
  var runs = List<Run>(), uses = Map<List<Int>, Int>(), reached = Map<(Int, Int), Int>()
  for in_sample in 0..=sample.size - @width {
    key = window(sample, in_sample, @width)
    uses.increment(key)
    if uses[key] > 4 { continue }
    for (source, token) in @places.get(key) else continue {
      edit end = reached.get_or_insert((source, token - in_sample), 0)
      if in_sample < end { continue }
      run = extend(sample, in_sample, sources[source].encoded, source, token - in_sample)
      end = run.in_sample + run.size
      runs.push(run)
    }
  }

  runs.sorted_by(run => (run.source, run.in_source, run.in_sample))
}

fn extend(sample: [Int], seed: Int, there: [Int], source: Int, shift: Int) -> Run {
  var start = seed
  while min(start, start + shift) > 0 and are_alike(sample[start - 1], there[start + shift - 1]) {
    start -= 1
  }

  var run = Run { source, in_source: start + shift, in_sample: start, size: 0, score: 0 }
  for at in start..min(sample.size, there.size - shift) {
    if not are_alike(sample[at], there[at + shift]) { break }
    run.score += Int(within(sample[at], run.size) == within(there[at + shift], run.size))
    run.size += 1
  }

  run
}

fn are_alike(a: Int, b: Int) -> Bool { a == b or (a >= 0 and b >= 0) }

pub data Chain { first: Run, last: Run, score: Int }

fn likeliest_start(sample: [Int], sources: [File], seeds: Seeds) -> (Int, Int)? {
  limit = max(sample.size, 256)
  chain = try best_chain(seeds.runs(sample, sources), limit)
  (token, head_score) = place_head(sample, chain.first, sources[chain.first.source], limit)
  if 2 * (chain.score + head_score) < sample.size { return none }
  (chain.first.source, token)
}

fn shift_cost(shift: Int) -> Int { u64(shift.abs()).bit_width() }

pub fn best_chain(runs: [Run], limit: Int) -> Chain? {
  var best: Chain? = none, open = List<Chain>()
  for run in runs {
    open.retain(chain => {
      chain.last.source == run.source
        and run.in_source <= chain.last.in_source + chain.last.size + limit
    })

    var longest = Chain { first: run, last: run, score: run.score }
    for chain in open {
      score = chain.score + (gain_after(chain.last, run, limit) else continue)
      if score > longest.score { longest = Chain { first: chain.first, last: run, score } }
    }

    if longest.score > (best?.score else 0) { best = longest }
    open.push(longest)
    if open.size > 32 and open.find_min_by(chain => chain.score) is some(weakest) {
      _ = open.remove(weakest)
    }
  }

  best
}

fn gain_after(earlier: Run, run: Run, limit: Int) -> Int? {
  shift = run.diagonal() - earlier.diagonal()
  advance = min(run.in_sample - earlier.in_sample, run.in_source - earlier.in_source)
  overlap = max(earlier.size - advance, 0)
  if shift.abs() > limit or advance <= 0 or overlap >= run.size { return none }
  run.score - overlap - shift_cost(shift)
}

fn place_head(sample: [Int], first: Run, source: File, limit: Int) -> (Int, Int) {
  if first.in_sample == 0 { return (first.in_source, 0) }

  var best = (first.in_source, 0), best_rank = (Int.min_value(), false), lines_back = 0
  for start in reverse max(first.diagonal() - limit, 0)..first.in_source + 1 {
    most = min(min(first.in_sample, 32), first.in_source - start)
    var matched = 0
    while matched < most and within(source.encoded[start + matched], matched) == sample[matched] {
      matched += 1
    }

    score = matched - shift_cost(start - first.diagonal())
    begins_line = source.tokens[start].begins_line
    rank = score - shift_cost(lines_back) + 4 * Int(begins_line and matched > 0)
    if (rank, matched > 0) > best_rank {
      best = (start, max(score, 0))
      best_rank = (rank, matched > 0)
    }

    if begins_line { lines_back += 1 }
  }

  best
}
