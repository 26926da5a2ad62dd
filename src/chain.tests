import random
import ./plain

// Small sizes make ties, and many runs fill the lanes. Their places in the source pass 2^32.
test "the best chain is the plain version's" (seed: u32) {
  var rng = random.new(seed), in_source = (1 << 32) - 100, found = List<Run>()
  (spacing, max_size) = (2 + rng.below(30), 1 + rng.below(12))
  for _ in 0..rng.below(150) {
    in_source += if rng.below(50) == 0 { 250 + rng.below(30) } else { rng.below(spacing) }
    size = 1 + rng.below(max_size)
    found.push(Run { in_source, in_sample: rng.below(250), size, score: 1 + rng.below(size) })
  }

  found.sort_by(run => (run.in_source, run.in_sample))
  plain_runs = found.map(run => plain.Run {
    source: 0,
    in_source: run.in_source,
    in_sample: run.in_sample,
    size: run.size,
    score: run.score,
  })

  expect best_chain(found, 256)
      .map(best => (best.first.in_source, best.first.in_sample, best.score))
    == plain.best_chain(plain_runs, 256)
      .map(best => (best.first.in_source, best.first.in_sample, best.score))
}
