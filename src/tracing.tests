// Tests the scan, the guess without gaps and the verdicts together, on texts in memory.
import random
import ./catalog { Sample }
import ./dictionary { Language }
import ./document { Place }
import ./findings { Drift, Rename }
import ./fingerprint { Fingerprint }
import ./helpers { Word, is_renaming, odd_text, spelled, syntaxes, tiny_language }
import ./keywords { Keywords }
import ./lexer { Lexicon }
import ./gapless_guess
import ./pattern

data Listed { source: Size, place: Place, renames: List<Rename> }

// A verdict, with its matches.
type Finding = up_to_date(List<Listed>) | out_of_date(Drift) | not_found | empty

// The sources are shared between two scanners, one of which takes tiny steps.
fn findings_of(samples: [Text], sources: [Text]) -> List<Finding> {
  catalog = Catalog(
    samples.map(text => Sample { file: "file", first_line: 1, text: text.bytes }),
    tiny_language(),
  )
  searcher = Searcher(catalog.codes)
  var scanners = [Scanner(catalog), Scanner(catalog, step: 3)]
  encoded =
    List.filled_by(sources.size, i => scanners[(i + 1) % 2].scan(i, sources[i], catalog, searcher))
  found = Matches { logs: scanners.map(scanner => scanner.into_log()) }
  unmatched = verdicts.of_all(catalog, found, Bridged {}, Map())
  stale = List<Size>.filled_by(samples.size, i => i).filter(i => unmatched[i] is :not_found)
  all_drifts = Map.of_pairs(
    gapless_guess.leads(catalog, stale, encoded, Scopes([], []), 2).flat_map(leads => {
      gapless_guess.follow(catalog, leads, sources[leads.source], encoded[leads.source])
    })
  )

  all = verdicts.of_all(catalog, found, Bridged {}, all_drifts)
  List.filled_by(all.size, i => match all[i] {
    :up_to_date => :up_to_date(origins_of(found, i))
    :out_of_date(drifted) => :out_of_date(drifted)
    :not_found => :not_found
    :empty => :empty
  })
}

fn origins_of(found: Matches, sample: Size) -> List<Listed> {
  found.of(sample).map(one => {
    var renames = List<Rename>(), rest = found.renames(sample, one)
    while rest.next() is some((from, to)) {
      renames.push(Rename(from.padded[..from.size], to.padded[..to.size]))
    }

    expect renames.size == one.renamed
    Listed { source: one.source, place: found.place(sample, one), renames }
  })
}

fn renamed(words: [Word], renames: [Rename]) -> List<Text> {
  words.map(word => renames.first_where(rename => rename.from == word.text)?.to else word.text)
}

test "the matches are just those of the spec, and each renaming works" (
  sample: List<Word>,
  sources: List<List<Word>>,
) {
  var expected = List<(Int, Int)>()
  for index, source in sources {
    for start in 0..=source.size - sample.size {
      if is_renaming(sample, source[start..start + sample.size]) { expected.push((index, start)) }
    }
  }

  match findings_of([spelled(sample)], sources.map(source => spelled(source)))[0] {
    :empty => expect sample.is_empty()
    :out_of_date(_) | :not_found => expect expected.is_empty()
    :up_to_date(origins) => {
      expect origins.map(origin => (Int(origin.source), origin.place.line - 1)).sorted() == expected
      for origin in origins {
        there = sources[origin.source][origin.place.line - 1..][..sample.size]
        expect renamed(sample, origin.renames).join("\n") == spelled(there)
      }
    }
  }
}

// The proofs begin at the splitter's tokens, and the dictionary at the plain lexer's.
test "any text matches itself once, under any syntax, a few tokens at a time" (seed: u32) {
  text = odd_text(seed)
  for syntax in syntaxes {
    language = Language { lexicon: Lexicon(syntax), keywords: Keywords.parse("aa é REM") }
    catalog = Catalog([Sample { file: "file", first_line: 1, text }], language)
    var scanner = Scanner(catalog, step: 1)
    _ = scanner.scan(0, text, catalog, Searcher(catalog.codes))
    renamed_counts = Matches { logs: [scanner.into_log()] }.of(0).map(found => found.renamed)
    expect renamed_counts == if catalog.codes[0].size == 0 { [] } else { [0] }
  }
}

test "a long sample's overlapping matches are each listed once, across stretches" {
  sample = "a\n+\n".repeat(pattern.max_short_size / 2 + 1)
  source = "{"b\n+\n".repeat(400)}1\n{"c\n+\n".repeat(200)}"
  :up_to_date(origins) = findings_of([sample], [source])[0] else panic("no match")
  expect origins.map(origin => Int(origin.place.line))
    == List.filled_by(272, i => 1 + 2 * i) + List.filled_by(72, i => 802 + 2 * i)
}

test "samples keep their order when they're encoded in several parts" {
  samples = List.filled_by(200, i => "a + {i}")
  found = findings_of(samples, [samples.join("\n")])
  expect found.map(verdict => outline(verdict)) == List.filled_by(200, i => "[{i + 1}]")
}

test "the match with the fewest renames comes first" {
  :up_to_date(origins) =
    findings_of(["a + b"], ["x + y", "a + y", "a + b", "x + b"])[0] else panic("no match")
  expect origins.map(origin => origin.source) == [2, 1, 3, 0]
}

// The sources are dealt to two scanners in turn.
fn matches_of(sample: Text, sources: [Text], max_listed: Int?) -> Matches {
  catalog = Catalog([Sample { file: "file", first_line: 1, text: sample.bytes }], tiny_language())
  searcher = Searcher(catalog.codes)
  var scanners = [Scanner(catalog, max_listed), Scanner(catalog, max_listed)]
  for i, source in sources { _ = scanners[i % 2].scan(i, source, catalog, searcher) }
  Matches { logs: scanners.map(scanner => scanner.into_log()) }
}

test "matches that won't be listed are counted, and not kept" {
  found = matches_of("make", ["x ".repeat(1000)], 1)
  expect (found.count(0), found.of(0).size) == (1000, 1)
}

test "a limit changes no count and no match that's listed, and bounds what's kept" (seed: u16) {
  sample = spelled([Word.a, :b, :c][..1 + Int(seed) % 3])
  sources = List.filled_by(5, i => spelled(random_words(seed +% u16(i), 200)))
  whole = matches_of(sample, sources, none)
  for limit in [1, 2, 7, 50, 1000] {
    found = matches_of(sample, sources, limit)
    expect found.count(0) == whole.of(0).size
    expect origins_of(found, 0).first_items(limit) == origins_of(whole, 0).first_items(limit)

    // Each of two scanners may need some with each number of renamed names, from 0 to 3.
    expect found.of(0).size <= 2 * 4 * limit
  }
}

test "a match doesn't run from one file into the next" {
  expect findings_of(["a + b"], ["a +", "b"]) == [:not_found]
}

test "two literals with one fingerprint aren't a match" {
  (one, other) = ("1".repeat(40), "1".repeat(10) + "2" + "1".repeat(29))
  expect Fingerprint.of(one) == Fingerprint.of(other)
  expect findings_of([one], [other]) == [:not_found]
}

type Edit = insert(u8, Word) | remove(u8) | replace(u8, Word)

fn edited(words: [Word], edits: [Edit]) -> List<Word> {
  var out = copy words
  for each_edit in edits {
    match each_edit {
      :insert(at, word) => out.insert(Int(at) % (out.size + 1), word)
      :remove(at) => if not out.is_empty() { _ = out.remove(Int(at) % out.size) }
      :replace(at, word) => if not out.is_empty() { out[Int(at) % out.size] = word }
    }
  }

  out
}

fn random_words(seed: u16, size: Size) -> List<Word> {
  var rng = random.new(seed)
  List.filled_by(size, _ => Word.all[rng.below(Word.all.size)])
}

test "the drift is the first token that no renaming gets past" (seed: u16, edits: List<Edit>) {
  expect_first_drift(seed, edits)
}

test "the drift is at the end of a source that has lost its last token" {
  expect_first_drift(34, [:remove(39)])
}

fn expect_first_drift(seed: u16, edits: [Edit]) {
  sample = random_words(seed, 6 + Int(seed) % 60)
  source = edited(sample, edits)
  has_match = List
    .filled_by(max(source.size - sample.size + 1, 0), start => start)
    .any(start => is_renaming(sample, source[start..][..sample.size]))
  verdict = findings_of([spelled(sample)], [spelled(source)])[0]
  expect (verdict is :up_to_date(_)) == has_match
  if edits.size == 1 and sample.size > 8 { expect verdict is not :not_found }

  :out_of_date(found) = verdict else return
  there = source[found.origin.place.line - 1..]
  at = found.matched
  expect is_renaming(sample[..at], there[..at])
  var renames = List<Rename>()
  found.origin.renames.each((_, from, to) => renames.push(Rename(from, to)))
  expect renamed(sample[..at], renames).join("\n") == spelled(there[..at])
  expect found.in_sample.spelling == sample[at].text and found.in_sample.place.line == at + 1
  if found.in_source is some(token) {
    expect not is_renaming(sample[..at + 1], there[..at + 1])
    expect token.spelling == there[at].text and token.place.line == found.origin.place.line + at
  } else {
    expect there.size == at
  }
}

// Returns the lines of a verdict's origins, and where it drifts.
fn outline(verdict: Finding) -> Text {
  match verdict {
    :up_to_date(origins) => "{origins.map(origin => origin.place.line).sorted()}"
    :out_of_date(found) => "{found.origin.place.line} for {found.matched}"
    :not_found => "not found"
    :empty => "empty"
  }
}

test "friendlier names change no verdict and no place" (seed: u16, edits: List<Edit>) {
  sample = random_words(seed, Int(seed) % 60)
  source = spelled(edited(sample, edits) + edited(sample, edits.reversed()))
  friendly = sample.map(word => if word.is_name { "my_{word.text}" } else { word.text }).join(" ")
  found = findings_of([spelled(sample), friendly], [source])
  expect outline(found[0]) == outline(found[1])
}

test "a near match isn't reported while there's a full one" {
  sources: List<Text> = ["a + b + 1 + c + a + 2", "\nx + y + 1 + z + x + 3"]
  expect outline(findings_of(["a + b + 1 + c + a + 3"], sources)[0]) == "[2]"
  expect outline(findings_of(["a + b + 1 + c + a + 3"], sources[..1])[0]) == "1 for 10"
}
