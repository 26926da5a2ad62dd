// Gives each sample its verdict, from its matches and its drift.
import ./bridging { Bridged }
import ./catalog { Catalog }
import ./findings { Drift }
import ./matches { Matches }

pub type Verdict = up_to_date | out_of_date(Drift) | not_found | empty

pub fn Verdict.needs_attention(self) -> Bool {
  match self {
    :up_to_date | :empty => false
    :out_of_date(_) | :not_found => true
  }
}

// A sample with no full match is out of date if `drifts` has one for it.
pub fn of_all(
  catalog: Catalog,
  found: Matches,
  bridged: Bridged,
  drifts: Map<Size, Drift>,
) -> List<Verdict> {
  claim result.size == catalog.samples.size
  claim every i, verdict in result { is_fair(catalog, verdict, i, found, bridged) }
  claim every i, verdict in result {
    match verdict {
      :out_of_date(drifted) => drifts.get(i) == drifted
      :not_found => not drifts.has(i)
      :up_to_date | :empty => true
    }
  }

  List.filled_by(catalog.samples.size, i => of_one(catalog, i, found, bridged, drifts))
}

fn of_one(
  catalog: Catalog,
  sample: Size,
  found: Matches,
  bridged: Bridged,
  drifts: Map<Size, Drift>,
) -> Verdict {
  claim is_fair(catalog, result, sample, found, bridged)

  if catalog.codes[sample].size == 0 { return :empty }
  if found.count(sample) > 0 or (catalog.has_gaps(sample) and bridged.count(sample) > 0) {
    return :up_to_date
  }

  :out_of_date(drifts.get(sample) else return :not_found)
}

// Whether a sample is empty just if it has no tokens, is up to date only with a match to show, and
// otherwise matches nowhere in the sources that were scanned. If it has gaps, `found` only has the
// matches in which they skip nothing, and `bridged` has them all.
pub spec fn is_fair(
  catalog: Catalog,
  verdict: Verdict,
  sample: Size,
  found: Matches,
  bridged: Bridged,
) -> Bool {
  tokens = catalog.tokens(sample)
  is_bridged =
    sample < catalog.samples.size and catalog.has_gaps(sample) and bridged.count(sample) > 0
  (verdict is :empty) == tokens.is_empty()
    and (if verdict is :up_to_date {
      is_bridged or any log in found.logs { log.entries(sample).size > 0 }
    })
    and if verdict is :out_of_date(_) | :not_found {
      not is_bridged and every log in found.logs {
        if identical(log.sought, catalog.names) { log.rules_out(tokens) }
      }
    }
}
