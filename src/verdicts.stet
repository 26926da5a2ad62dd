// Gives each sample its verdict, from its matches and its drift.
import ./bridging { Bridged }
import ./findings { Drift }
import ./matches { Matches }
import ./tracing { Tracer }

pub type Verdict = up_to_date | out_of_date(Drift) | not_found | empty

pub fn Verdict.needs_attention(self) -> Bool {
  match self {
    :up_to_date | :empty => false
    :out_of_date(_) | :not_found => true
  }
}

// A sample with no full match is out of date if `drifts` has one for it.
pub fn of_all(
  tracer: Tracer,
  found: Matches,
  bridged: Bridged,
  drifts: Map<Size, Drift>,
) -> List<Verdict> {
  claim result.size == tracer.samples.size
  claim every i, verdict in result { is_fair(tracer, verdict, i, found, bridged) }
  claim every i, verdict in result {
    match verdict {
      :out_of_date(drifted) => drifts.get(i) == drifted
      :not_found => not drifts.has(i)
      :up_to_date | :empty => true
    }
  }

  List.filled_by(tracer.samples.size, i => of_one(tracer, i, found, bridged, drifts))
}

fn of_one(
  tracer: Tracer,
  sample: Size,
  found: Matches,
  bridged: Bridged,
  drifts: Map<Size, Drift>,
) -> Verdict {
  claim is_fair(tracer, result, sample, found, bridged)

  if tracer.codes[sample].size == 0 { return :empty }
  if found.count(sample) > 0 or (tracer.has_gaps(sample) and bridged.count(sample) > 0) {
    return :up_to_date
  }

  :out_of_date(drifts.get(sample) else return :not_found)
}

// Whether a sample is empty just if it has no tokens, is up to date only with a match to show, and
// otherwise matches nowhere in the sources that were scanned. If it has gaps, `found` only has the
// matches in which they skip nothing, and `bridged` has them all.
pub spec fn is_fair(
  tracer: Tracer,
  verdict: Verdict,
  sample: Size,
  found: Matches,
  bridged: Bridged,
) -> Bool {
  tokens = tracer.tokens(sample)
  is_bridged =
    sample < tracer.samples.size and tracer.has_gaps(sample) and bridged.count(sample) > 0
  (verdict is :empty) == tokens.is_empty()
    and (if verdict is :up_to_date {
      is_bridged or any log in found.logs { log.entries(sample).size > 0 }
    })
    and if verdict is :out_of_date(_) | :not_found {
      not is_bridged and every log in found.logs {
        if identical(log.sought, tracer.names) { log.rules_out(tokens) }
      }
    }
}
