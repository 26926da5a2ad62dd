// A map on all cores, in which each core has scratch space of its own.
import cores

// `results` are in order. `leftovers` has what was kept of each core's state.
pub data Outcome<R, L> { results: List<R>, leftovers: List<L> }

// Calls `work` for each index below `count`. If that fails, so does this, with the first failure.
pub inline fn share_out<S: Owned, R: Copy + Owned, L: Copy + Owned, E: Copy>(
  count: Size,
  start: concurrent fn() -> S,
  work: concurrent fn(edit S, Size) -> R fails E,
  finish: concurrent fn(take S) -> L,
) -> Outcome<R, L> {
  batch_size = (count / 256).clamp(1, 8)
  crew = List.filled(min(cores.count(), count), ())
  var shares = with Turns = Dealer { end: count } {
    cores.map(crew, _ => {
      var state = start(), batches = List<(Size, List<R>)>(), failure: (Size, E)? = none
      while Turns.next(batch_size) is some((first, end)) {
        results = List.filled_by(end - first, i => work(edit state, first + i)) catch e {
          Turns.stop()
          failure = (first, e)
          break
        }

        batches.push((first, results))
      }

      Share { batches, failure, leftover: finish(state) }
    })
  }

  failures = shares.filter_map(share => share.failure)
  if failures.min_by(failure => failure.0) is some((_, e)) { fail e }

  var all = List<(Size, List<R>)>(), outcome = Outcome<R, L> { results: [], leftovers: [] }
  for share in take shares {
    all.append(take share.batches)
    outcome.leftovers.push(take share.leftover)
  }

  all.sort_by_int(batch => batch.0)
  outcome.results.reserve_exact(count)
  for (_, results) in take all { outcome.results.append(results) }
  outcome
}

data Share<R, L, E> { batches: List<(Size, List<R>)>, failure: (Size, E)?, leftover: L }

// Deals out the indexes in order, so all those before a failure are tried.
type Dealer { dealt: Size = 0, end: Size }

locked port Turns = Dealer { next, stop }

fn Dealer.next(edit self, size: Size) -> (Size, Size)? {
  if @dealt >= @end { return none }
  first = @dealt
  @dealt = min(first + size, @end)
  (first, @dealt)
}

fn Dealer.stop(edit self) { @end = @dealt }
