// The two stages that give each sample its verdict. Every source is scanned once for full matches,
// and then src/origins.stet looks for the origins of the samples that had none.
import cli
import ./bridging { Bridged, Bridger, Collected, Collector }
import ./catalog { Catalog }
import ./matches { Matches }
import ./scanning { Scanner }
import ./scopes { Scopes }
import ./search { Searcher }
import ./sources { FileId, Sources }
import ./verdicts { Verdict }
import ./origins

pub data Traced { verdicts: List<Verdict>, matches: Matches, bridged: Bridged }

// Any file that can't be read fails this, since it might have held a sample's match.
pub fn trace(
  catalog: Catalog,
  files: [cli.File],
  scopes: Scopes,
  sample_ids: Set<FileId>,
  max_listed: Int?,
) -> Traced {
  claim if succeeds {
    result.verdicts.size == catalog.samples.size and every i, verdict in result.verdicts {
      verdicts.is_fair(catalog, verdict, i, result.matches, result.bridged)
    }
  }

  // A full match counts in any source, so `scopes` only narrows the search for origins.
  (found, bridged, scanned) = scan_all(catalog, files, sample_ids, max_listed)
  so_far = verdicts.of_all(catalog, found, bridged, Map())
  stale = List<Size>.filled_by(so_far.size, i => i).filter(i => so_far[i] is :not_found)
  drifts = origins.find(catalog, stale, scopes, scanned)
  Traced { verdicts: verdicts.of_all(catalog, found, bridged, drifts), matches: found, bridged }
}

// What each core has to find the full matches with.
data Scan { scanner: Scanner, collector: Collector }

fn scan_all(
  catalog: Catalog,
  files: [cli.File],
  sample_ids: Set<FileId>,
  max_listed: Int?,
) -> (Matches, Bridged, Sources) {
  from files, sample_ids

  (bridger, searcher) = (Bridger(catalog, max_listed), Searcher(catalog.codes))
  (scanned, leftovers) = sources.read_all(
    files,
    sample_ids,
    () => Scan { scanner: Scanner(catalog, max_listed), collector: Collector(bridger) },
    (edit scan, index, text) => {
      encoded = scan.scanner.scan(index, text, catalog, searcher)
      if not bridger.samples.is_empty() {
        scan.collector.search(bridging.File { index, text, encoded }, bridger)
      }

      encoded
    },
    scan => (scan.scanner.into_log(), scan.collector.finish()),
  )

  var found = Matches { logs: [] }, by_core = List<Collected>()
  for (log, collected) in take leftovers {
    found.logs.push(log)
    by_core.push(collected)
  }

  (found, bridger.gather(by_core), scanned)
}
