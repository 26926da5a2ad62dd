// The steps that guess the origin of a stale sample without gaps. Its best lead is found in the
// packed codes alone, and then just the source with that lead is read again for the drift.
import ./catalog { Catalog }
import ./chain { Chain }
import ./document { Document }
import ./findings { Drift }
import ./grouping { InSource }
import ./leads { best_leads }
import ./packed { Packed }
import ./scopes { Scopes }
import ./drifts
import ./heads

// Returns the best chain of each of the `stale` samples that has one.
pub fn leads(
  catalog: Catalog,
  stale: [Size],
  sources: [Packed],
  scopes: Scopes,
  core_count: Size,
) -> List<InSource<Chain>> {
  scopes.search(stale.map(index => catalog.samples[index].path), sources, (group, its_sources) => {
    var found = List<(Size, Size, Chain)>()
    for n, best in best_leads(group.map(i => catalog.codes[stale[i]]), its_sources, core_count) {
      if best is some(lead) { found.push((lead.source, stale[group[n]], lead.chain)) }
    }

    found
  })
}

// Returns the samples whose leads are good enough, with their drifts. `text` and `encoded` are the
// source's. Only the tokens near each lead are held, so the leads are taken in order.
pub fn follow(
  catalog: Catalog,
  leads: InSource<Chain>,
  text: [u8],
  encoded: Packed,
) -> List<(Size, Drift)> {
  var source = Document(text), tokens = catalog.splitter(), sample_tokens = catalog.splitter()
  var found = List<(Size, Drift)>()
  tokens.begin(text)
  for (index, lead) in leads.by_sample.sorted_by(
    ((i, lead)) => heads.earliest_start(catalog.codes[i], lead.first)
  ) {
    (sample, its_codes) = (catalog.samples[index], catalog.codes[index])
    end = min(lead.first.in_source + its_codes.size, encoded.size)
    tokens.advance(text, max(heads.earliest_start(its_codes, lead.first) - 1, 0), end)
    start = heads.origin(its_codes, lead, encoded, token => source.begins_line(tokens, token))
      else continue
    sample_tokens.split(sample.text)
    drifted = drifts.along(
      [start],
      sample,
      sample_tokens,
      leads.source,
      edit source,
      tokens,
      catalog.language(),
    )
    found.push((index, drifted))
  }

  found
}
