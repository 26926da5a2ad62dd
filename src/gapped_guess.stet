// The steps that guess the origin of a stale sample with gaps. The sources on its short list are
// read again for their leads, and then the one with the best is read for the drift.
import parallel
import ./budget { Budget, TooVague }
import ./catalog { Catalog }
import ./findings { Drift }
import ./grouping { InSource, by_source }
import ./linking { LinkedChain, Linker }
import ./nesting { Nesting }
import ./packed { Packed }
import ./reach { Reach }
import ./runs { Run }
import ./scopes { Scopes }
import ./shortened { Opened, Piece }
import ./stretches { Pairing, Side }
import ./trails { best_trails }
import ./drifts

// A side, and the same mirrored.
data Sides { forward: Side, backward: Side }

fn Sides.new(take forward: Side) -> Sides { Sides { backward: forward.mirrored(), forward } }

fn Sides.linker(self, source: Sides, ids: [u32]) -> Linker {
  Linker {
    forward: Pairing { sample: @forward, source: source.forward },
    backward: Pairing { sample: @backward, source: source.backward },
    ids,
  }
}

// `index` is its place among all the samples.
data StaleSample { index: Size, pieces: List<Piece>, sides: Sides }

pub type GappedGuess { catalog: read Catalog, all: List<StaleSample> }

// `stale` has the indexes of samples with gaps.
pub fn GappedGuess.new(catalog: Catalog, stale: [Size]) -> GappedGuess {
  from catalog

  all = stale.map(index => {
    (sample, size) = (catalog.samples[index], catalog.codes[index].size)
    side = Side {
      codes: catalog.codes[index].unpack(0, size),
      nesting: Nesting(nesting.depth_changes(sample.text, catalog.language().lexicon)),
      bounds: sample.bounds(size),
    }

    StaleSample { index, pieces: shortened.pieces_of(side.codes, sample.gaps), sides: Sides(side) }
  })

  GappedGuess { catalog, all }
}

pub fn GappedGuess.trails(self, sources: [Packed], scopes: Scopes) -> List<InSource<List<Run>>> {
  paths = @all.map(each => @catalog.samples[each.index].path)
  scopes.search(paths, sources, (group, its_sources) => {
    var found = List<(Size, Size, List<Run>)>()
    for n, best in best_trails(group.map(i => @all[i].pieces[..]), its_sources) {
      for trail in best { found.push((trail.source, group[n], trail.runs)) }
    }

    found
  })
}

fn GappedGuess.open(self, text: [u8], encoded: Packed) -> (Opened, Sides) {
  from text

  all = encoded.unpack(0, encoded.size)
  opened = Opened(text, all, @catalog.language().lexicon)
  (opened, Sides(Side { codes: all, nesting: opened.source.nesting, bounds: [0, encoded.size] }))
}

// `text` and `encoded` are the source's.
pub fn GappedGuess.leads(
  self,
  found: InSource<List<Run>>,
  text: [u8],
  encoded: Packed,
) -> InSource<LinkedChain> {
  (opened, sides) = @open(text, encoded)
  best = parallel.map(found.by_sample, ((i, seeds)) => {
    @all[i].sides.linker(sides, opened.source.ids).best_lead(seeds).map(lead => (i, lead))
  })

  InSource<LinkedChain> { source: found.source, by_sample: best.filter_map(each => each) }
}

// Keeps each sample's best lead. Of those that tie, it's the first.
pub fn best_leads(all: [InSource<LinkedChain>]) -> List<InSource<LinkedChain>> {
  var best = Map<Size, (Size, LinkedChain)>()
  for leads in all {
    for (i, lead) in leads.by_sample {
      if not (best.get(i) is some((_, other)) and other.score >= lead.score) {
        best[i] = (leads.source, lead)
      }
    }
  }

  by_source(best.map((i, (source, lead)) => (source, i, lead)))
}

// Returns the samples whose leads are good enough, by their indexes, with their drifts.
pub fn GappedGuess.follow(
  self,
  leads: InSource<LinkedChain>,
  text: [u8],
  encoded: Packed,
) -> List<(Size, Drift)> {
  var (opened, sides) = @open(text, encoded)
  reaches =
    parallel.map(leads.by_sample, ((i, lead)) => @reach_from(i, lead, opened, sides, encoded))
  var by_sample = List<(Size, Reach)>()
  for n, (i, _) in leads.by_sample { by_sample.push((@all[i].index, reaches[n] else continue)) }

  origins = InSource<Reach> { source: leads.source, by_sample }
  drifts.from_reaches(origins, @catalog, edit opened.document, opened.tokens)
}

// Returns none if the lead isn't good enough.
fn GappedGuess.reach_from(
  self,
  i: Size,
  lead: LinkedChain,
  opened: Opened,
  sides: Sides,
  encoded: Packed,
) -> Reach? {
  (sample, linker) = (@all[i], @all[i].sides.linker(sides, opened.source.ids))
  start = try linker.origin(lead, @catalog.codes[sample.index], encoded, token => {
    opened.document.begins_line(opened.tokens, token)
  })

  var spent = Budget(budget.spare_for_drift)
  known = Reach { size: 0, way: [start] }
  best = spent.spend(sample.pieces, encoded.size, (free, edit steps) => {
    reach.furthest(
      sample.pieces,
      opened.source,
      sides.forward.codes,
      known,
      start,
      free,
      edit steps,
    )
  })

  best else fail TooVague { sample: sample.index }
}
