// Finds the stretches of a sample that are still in the sources, for one that has no full match.
//
// The rolling hash looks for every short window of the samples. Each hit is a seed, which is then
// extended both ways for as long as the tokens are alike.
import ./codes { Code }
import ./document { Document, Start }
import ./rolling { Width, WindowSet }

// `size` tokens from `in_sample` on are like those from `in_source` on. The score counts the ones
// whose codes agree too.
pub data Run { source: Size, in_source: Size, in_sample: Size, size: Size, score: Size }

// Where the sample would begin, if nothing before the run had been added or removed.
pub fn Run.diagonal(self) -> Int { @in_source - @in_sample }

// Boilerplate is everywhere and says little about an origin, so only a window's first few places
// are seeds. A rarer window beside it still gets it into a run.
const max_places_in_sources = 256
const max_places_in_sample = 4

// Where the windows of some samples are in the sources.
pub type Seeds { windows: WindowSet, hits_by_slot: List<List<Start>> }

pub fn Seeds.new(width: Width, samples: [[Code]], sources: [Document]) -> Seeds {
  var hashes = List<u64>()
  for sample in samples {
    rolling.each_window(sample, width, (_, hash) => hashes.push(hash))
  }

  windows = WindowSet(width, hashes)
  var hits_by_slot = List.filled(windows.slot_count(), List<Start>())
  if hashes.is_empty() { return Seeds { windows, hits_by_slot } }
  for source, each in sources {
    windows.each_hit(each.codes, (start, slot) => {
      edit hits = hits_by_slot[slot]
      if hits.size < max_places_in_sources { hits.push(Start { source, token: start }) }
    })
  }

  Seeds { windows, hits_by_slot }
}

// Returns the runs of one of the samples, in the order that they have in the sources.
pub fn Seeds.runs(self, sample: [Code], sources: [Document]) -> List<Run> {
  var runs = List<Run>(), places = Map<Size, Int>()

  // How far into the sample the last run reached, for each way to lay the sample over a source.
  var reached = Map<(Size, Int), Size>()
  @windows.each_hit(sample, (in_sample, slot) => {
    places.increment(slot)
    if places[slot] > max_places_in_sample { return }
    for hit in @hits_by_slot[slot] {
      edit end = reached.get_or_insert((hit.source, hit.token - in_sample), 0)
      if in_sample < end { continue }
      run = extend(sample, in_sample, sources[hit.source].codes, hit)
      end = run.in_sample + run.size
      if run.size >= @windows.width { runs.push(run) }
    }
  })

  runs.sort_by(run => (run.source, run.in_source, run.in_sample))
  runs
}

fn extend(sample: [Code], in_sample: Size, source: [Code], hit: Start) -> Run {
  shift = hit.token - in_sample
  var start = in_sample
  while min(start, start + shift) > 0 and are_alike(sample[start - 1], source[start + shift - 1]) {
    start -= 1
  }

  var run = Run {
    source: hit.source,
    in_source: start + shift,
    in_sample: start,
    size: 0,
    score: 0,
  }

  for at in start..min(sample.size, source.size - shift) {
    if not are_alike(sample[at], source[at + shift]) { break }
    run.score += Int(
      codes.within(sample[at], run.size) == codes.within(source[at + shift], run.size)
    )
    run.size += 1
  }

  run
}

// Any two names are alike, since an edit changes the distances that reach across it.
inline fn are_alike(a: Code, b: Code) -> Bool { a == b or (codes.is_name(a) and codes.is_name(b)) }
