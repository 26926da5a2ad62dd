// Which search for an origin each stale sample gets, and in what order. A sample is *stale* if it
// has tokens but no full match. If no search gives it a drift, it's not found.
import cores
import ./catalog { Catalog }
import ./findings { Drift }
import ./gapped_guess { GappedGuess }
import ./lost { Lost }
import ./scopes { Scopes }
import ./sources { Sources }
import ./spotting { Spots }
import ./workers { share_out }
import ./gapless_guess

// Samples by their indexes, with their drifts.
type Drifts = List<(Size, Drift)>

// Returns the drifts of those of the `stale` samples that have an origin.
pub fn find(catalog: Catalog, stale: [Size], scopes: Scopes, sources: Sources) -> Map<Size, Drift> {
  // Each sample first gets one of the two guesses.
  guessed = guess_gapless(catalog, stale.filter(i => not catalog.has_gaps(i)), scopes, sources)
    + guess_gapped(catalog, stale.filter(i => catalog.has_gaps(i)), scopes, sources)

  // A guess that succeeds stands, so only the others get the last resort.
  done = Set.of(guessed.map(((index, _)) => index))
  Map.of_pairs(guessed + last_resort(catalog, stale.filter(i => not done.has(i)), scopes, sources))
}

fn guess_gapless(catalog: Catalog, stale: [Size], scopes: Scopes, sources: Sources) -> Drifts {
  all_leads = gapless_guess.leads(catalog, stale, sources.codes, scopes, cores.count())
  by_source = sources.with_texts(all_leads, (leads, text) => {
    gapless_guess.follow(catalog, leads, text, sources.codes[leads.source])
  })

  by_source.flatten()
}

fn guess_gapped(catalog: Catalog, stale: [Size], scopes: Scopes, sources: Sources) -> Drifts {
  guess = GappedGuess(catalog, stale)
  all_leads = sources.with_texts(guess.trails(sources.codes, scopes), (trails, text) => {
    guess.leads(trails, text, sources.codes[trails.source])
  })

  by_source = sources.with_texts(gapped_guess.best_leads(all_leads), (leads, text) => {
    guess.follow(leads, text, sources.codes[leads.source])
  })

  by_source.flatten()
}

fn last_resort(catalog: Catalog, stale: [Size], scopes: Scopes, sources: Sources) -> Drifts {
  var samples = Lost(catalog, stale, scopes)
  for (first, end) in lost.rounds_of(sources.codes) {
    round = samples.next_round() else break
    candidates = share_out(
      end - first,
      () => (Spots(round.spotter), List<u8>()),
      (edit state, i) => {
        index = first + i
        seen = samples.sight(round, index, sources.codes[index], edit state.0) else return none
        size = sources.read_again(index, edit state.1)
        samples.candidate(seen, state.1[..size])
      },
      _ => (),
    )

    var all = List<lost.Candidate>()
    for candidate in take candidates.results { all.push(candidate else continue) }
    samples.search(round, all)
  }

  sources.with_texts(samples.origins(), (origins, text) => samples.follow(origins, text)).flatten()
}
