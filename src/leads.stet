// Finds the best chain of each stale sample without gaps, in all of the sources and on all cores.
//
// The sources are cut into parts. Each part's hits are found, then admitted as seeds, and then
// chained. Only admitting has to go in order. The other steps are spared the windows and the scores
// that are settled when they start, but how many those are never changes the result.
import parallel
import ./chain { Chain, best_chain }
import ./grouping { parts_of }
import ./heads { max_head_size }
import ./packed { Packed }
import ./rolling { Width }
import ./runs { max_shift }
import ./seeds { Hit, Outlined, Places, Seeds, Wanted, narrow, wide, width_for }

// A sample's best chain, and the source that it's in. Of those that tie, it's the first.
pub data Lead { source: Size, chain: Chain }

// Returns each sample's lead, unless it's too weak for any head to make it an origin.
pub fn best_leads(samples: [Packed], sources: [Packed], core_count: Size) -> List<Lead?> {
  var leads = List<Lead?>.filled(samples.size, none)
  for width in [wide, narrow] {
    indexes = List.filled_by(samples.size, i => i).filter(i => width_for(samples[i].size) == width)
    if indexes.is_empty() { continue }
    search = Search(width, indexes.map(i => samples[i]), sources)
    done = parallel.work_through(
      Agenda(search),
      at_once: core_count,
      next: agenda => agenda.next(search.parts.size, core_count),
      run: job => search.run(job),
      finish: (agenda, output) => agenda.finish(output),
    )

    for i, index in indexes { leads[index] = done.leads[i] }
  }

  leads
}

data Search { seeds: Seeds, samples: List<Outlined>, sources: [Packed], parts: List<(Size, Size)> }

fn Search.new(width: Width, encoded: [Packed], sources: [Packed]) -> Search {
  samples = encoded.map(each => Outlined(each))
  Search { seeds: Seeds(width, samples), samples, sources, parts: parts_of(sources) }
}

// A part's hits are a list for each of its sources.
type Job =
  | find(part: Size, Frozen<Wanted>)
  | chain(part: Size, hits: List<List<Hit>>, least_scores: List<Int>)
  | refresh(Places)

type Output =
  | found(part: Size, hits: List<List<Hit>>)
  | chained(List<(Size, Lead)>)
  | refreshed(Frozen<Wanted>)

fn Search.run(self, take job: Job) -> Output {
  match take job {
    :find(part, wanted) => :found(part, @seeds.find(wanted, @sources_of(part)))
    :chain(part, hits, least_scores) => :chained(@better_leads(part, hits, least_scores))
    :refresh(places) => :refreshed(Frozen.of(@seeds.wanted(places)))
  }
}

fn Search.sources_of(self, part: Size) -> [Packed] { @sources[@parts[part].0..@parts[part].1] }

// Returns samples with leads in a part, each better than that sample's last.
fn Search.better_leads(
  self,
  part: Size,
  hits: [List<Hit>],
  least_scores: [Int],
) -> List<(Size, Lead)> {
  var leads = List<(Size, Lead)>(), least = copy least_scores
  runs.each_cluster(
    @samples,
    least_scores,
    @seeds,
    @sources_of(part),
    hits,
    (sample, source, found) => {
      limit = max_shift(@samples[sample].codes.size)
      if best_chain(found, limit) is some(best) and best.score >= least[sample] {
        leads.push((sample, Lead { source: @parts[part].0 + source, chain: best }))
        least[sample] = best.score + 1
      }

      least[sample]
    },
  )

  leads
}

// The wanted windows are brought up to date after this many parts.
const refresh_gap = 6

type Agenda {
  wanted: Frozen<Wanted>,
  places: Places,
  leads: List<Lead?>,
  least_scores: List<Int>,  // A chain in a part that's yet to be chained needs these to matter.

  // These count the parts that have begun each step.
  finding: Size = 0,
  admitted: Size = 0,
  chaining: Size = 0,
  next_refresh: Size = refresh_gap,

  waiting: Map<Size, List<List<Hit>>> = Map(),  // This has the hits that are yet to be chained.
}

fn Agenda.new(search: Search) -> Agenda {
  places = search.seeds.no_places()
  Agenda {
    wanted: Frozen.of(search.seeds.wanted(places)),
    places,
    leads: List.filled(search.samples.size, none),
    least_scores: search.samples.map(sample => sample.codes.size.ceil_div(2) - max_head_size),
  }
}

fn Agenda.next(edit self, part_count: Size, core_count: Size) -> Job? {
  has_more = @finding < part_count and not @wanted.is_empty()
  if has_more and @admitted >= @next_refresh {
    @next_refresh = @admitted + refresh_gap
    return :refresh(@places)
  }

  if @chaining < @admitted {
    hits = @waiting.swap_remove(@chaining) else panic("a part is admitted once it's found")
    @chaining += 1
    return :chain(@chaining - 1, hits, @least_scores)
  }

  // Hits would pile up behind a slow part.
  if not has_more or @finding >= @admitted + 4 * core_count { return none }
  @finding += 1
  :find(@finding - 1, @wanted)
}

fn Agenda.finish(edit self, take output: Output) {
  match take output {
    :found(part, hits) => {
      @waiting[part] = hits
      while edit @waiting.get(@admitted) is some(in_part) {
        for edit in_source in in_part { @places.admit(edit in_source) }
        @admitted += 1
      }
    }
    :chained(leads) => for (sample, lead) in leads {
      if @leads[sample] is some(best)
          and (best.chain.score, lead.source) >= (lead.chain.score, best.source) {
        continue
      }

      @leads[sample] = lead
      @least_scores[sample] = lead.chain.score + 1
    }
    :refreshed(wanted) => @wanted = wanted
  }
}
