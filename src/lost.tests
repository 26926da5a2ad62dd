import random
import ./helpers { sample_of, tiny_language, with_gap_marks }
import ./scanning { Scanner }
import ./search { Searcher }
import ./plain

// Returns each sample's origin and drift, as if none had a lead. The sources are source0 and so on.
// Each `_` is a gap.
fn outcomes(
  samples: [(Text, Text?)],
  sources: [Text],
  round_size: Size,
  spare_steps: Int = budget.spare_for_last_resort,
) -> List<Text> {
  catalog = Catalog(samples.map(((text, path)) => sample_of(text, path)), tiny_language())
  var scanner = Scanner(catalog)
  searcher = Searcher(catalog.codes)
  encoded = List.filled_by(sources.size, i => scanner.scan(i, sources[i], catalog, searcher))
  names = List.filled_by(sources.size, i => "source{i}")
  scopes = Scopes(samples.filter_map(sample => sample.1), names.map(name => name[..]))
  var lost = Lost(catalog, List<Size>.filled_by(samples.size, i => i), scopes, spare_steps)
  for first in 0..sources.size by round_size {
    round = lost.next_round() else break
    var spots = Spots(round.spotter), candidates = List<Candidate>()
    for i in first..min(first + round_size, sources.size) {
      candidates.push(
        lost.candidate(lost.sight(round, i, encoded[i], edit spots) else continue, sources[i])
      )
    }

    lost.search(round, candidates)
  }

  var found = List.filled(samples.size, Text("not found"))
  for origins in lost.origins() {
    for (i, drift) in lost.follow(origins, sources[origins.source]) {
      place = drift.origin.place
      found[i] = "source{origins.source}:{place.line}:{place.column} for {drift.matched}"
    }
  }

  found
}

fn plain_outcome(sample: Str, sources: [Text]) -> Text {
  language = tiny_language()
  texts = sources.map(source => copy source.bytes)
  report =
    plain.verdict_with_gaps(with_gap_marks(sample), texts, "", language.lexicon, language.keywords)
  origin = report.cut_text("comes from ").1 else return report.trim()
  "{origin.cut('\n').0} for {(origin.cut_text("drifts after ").1 else "").cut(' ').0}"
}

test "the origin is the first place where the most tokens match, in the sources that are named" (
  seed: u32,
) {
  var rng = random.new(seed)
  words = ["a", "b", "c", "if", "+", "1", "2", "( a )", "( 1 b )"]
  original = List.filled_by(16, _ => words[rng.below(words.size)])
  sources = List.filled_by(4, _ => {
    original
      .map(word => if rng.below(16) == 0 { words[rng.below(words.size)] } else { word })
      .join(" ")
  })

  samples = List<(Text, Text?)>.filled_by(3, _ => {
    var text = ""
    gap_odds = [2, 4, 100][rng.below(3)]
    for word in original[rng.below(4)..] {
      if rng.below(gap_odds) > 0 {
        text.add("{word} ")
      } else if not text.ends_with("_ ") {
        text.add(" _ ")
      }
    }

    text.add("? ".repeat(1 + rng.below(12)))
    (text, if rng.below(3) == 0 { "source{rng.below(5)}" } else { none })
  })

  expected = samples.map(((text, path)) => {
    named = List<Text>.filled_by(sources.size, i => {
      if path is none or path == "source4" or path == "source{i}" { sources[i] } else { "" }
    })

    plain_outcome(text, named)
  })

  for round_size in [1, 3, 4] { expect outcomes(samples, sources, round_size) == expected }
}

test "an origin needs at least half of the tokens, and at least 8" {
  (matching, size, expected) = each(
    (7, 8, "not found"),
    (7, 9, "not found"),
    (8, 9, "source0:1:1 for 8"),
    (8, 16, "source0:1:1 for 8"),
    (8, 17, "not found"),
    (9, 17, "source0:1:1 for 9"),
  )

  sample = "{"1 _ ".repeat(matching)}{"? ".repeat(size - matching)}"
  expect outcomes([(sample, none)], ["1 ".repeat(20)], 1) == [expected]
}

test "a sample that takes too many steps isn't found, and the others still are" {
  round_size = each(1, 2, 3)
  vague = "1 2 3 4 5 6 7 8 _ a _ b _ c _ d _ e _ f _ g _ h ?"
  start = "1 2 3 4 5 6 7 8"
  sources: List<Text> = [start, "{start} {"p q r s t u v ".repeat(5)}", "{start} p q r s t u v w"]
  samples: List<(Text, Text?)> = [(vague, none), (vague, "source2"), ("{start} ?", none)]
  expect outcomes(samples, sources, round_size)
    == ["source2:1:1 for 16", "source2:1:1 for 16", "source0:1:1 for 8"]

  // The best place before it ran out may not be the best of all.
  expect outcomes(samples, sources, round_size, spare_steps: 100)
    == ["not found", "source2:1:1 for 16", "source0:1:1 for 8"]
}
