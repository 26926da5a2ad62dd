import random
import ./helpers { sample_of, tiny_language }
import ./scanning { Scanner }
import ./search

// Each `_` is a gap. The sources are dealt to the cores in turn.
fn bridge(texts: [Str], sources: [Str], core_count: Size, spare_steps: Int) -> Bridged {
  catalog = Catalog(texts.map(text => sample_of(text)), tiny_language())
  (bridger, searcher) = (Bridger(catalog, none, spare_steps), search.Searcher(catalog.codes))
  var scanner = Scanner(catalog), collectors = List.filled_by(core_count, _ => Collector(bridger))
  for index, text in sources {
    encoded = scanner.scan(index, text, catalog, searcher)
    collectors[index % core_count].search(File { index, text, encoded }, bridger)
  }

  bridger.gather(collectors.map(collector => collector.collected))
}

// The source has one name too few for it.
const vague = "+ _ a _ b _ c _ d _ e _ f"
const five_names = "+ p q r s t p q r s t p q r s t"

test "the first sample that's too vague is refused, however the sources are shared out" {
  core_count = each(1, 2, 8)
  samples = ["+ p", "+ _ a", vague, vague]
  expect bridge(samples, [five_names], core_count, 10_000).count(2) == 0
  expect bridge(samples, [five_names], core_count, 100) fails TooVague { sample: 2 }

  // No one source takes all of its spare steps.
  sources = List.filled(8, five_names[..])
  expect bridge(samples, sources, core_count, 10_000) fails TooVague { sample: 2 }
  expect bridge(samples, sources, core_count, 80_000).count(1) == 8
}

test "an ordinary sample needs no spare steps, however often it matches" {
  source = "if f(a, b) \{ t = a; do g(t, b); t + b }\n".repeat(200)
  sample = "if f(x, y) \{ _ do g(total, y); _ total + y }"
  expect bridge([sample], [source, source], 2, 0).count(0) == 400
}

test "a name keeps its meaning across a gap that's longer than any sample" {
  filler = "1 ".repeat(20_000)
  sources = ["a + {filler} if a", "a + {filler} if b"]
  found = bridge(["x + _ if x", "x + _ if y"], sources.map(source => source[..]), 1, 0)
  for sample in [0, 1] {
    expect found.by_sample[sample].listed.map(one => one.source) == [sample]
  }
}

// `$` is a name that no other piece has.
const statements = ["s.$()", "s.$", "$ = s", "do $(s, 1)", "s.$ = 1"]

test "a function's pieces are decided, however often a source repeats too few names" (seed: u32) {
  var rng = random.new(seed)
  count = 5 + rng.below(4)
  shapes = List.filled_by(1 + rng.below(2), _ => statements[rng.below(statements.size)])
  pieces = List.filled_by(count, i => shapes[i % shapes.size].replace("$", "call{i}"))
  (open, close) = [(":", ""), ("\{", "}")][rng.below(2)]
  sample = "if close(s) {open} _ {pieces.join(" _ ")}"
  original = "if close(s) {open} {pieces.join(" log(1) ")} {close}"

  // A function's gaps reach the next one's calls only if it has no brackets.
  name_count = count - 1 - rng.below(2)
  calls = List.filled_by(100, i => {
    call = shapes[rng.below(shapes.size)].replace("$", "step{rng.below(name_count)}")
    if i == 0 or (close.is_empty() and rng.below(2) == 0) {
      "if test{i}(s) {open} {call}"
    } else {
      call
    }
  })

  other = "{calls.join("\n")} {close}"
  expect bridge([sample], [other, original], 1, 1_000_000).count(0) == 1
}
