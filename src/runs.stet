// Finds the stretches of a sample that are still in the sources, for one that has no full match.
//
// The rolling hash looks for every short window of the samples. Each hit is a seed, which is then
// extended both ways for as long as the tokens are alike.
import ./codes { Code }
import ./document { Document, Start }
import ./packed { Packed }
import ./rolling { Filter, Width }

// `size` tokens from `in_sample` on are like those from `in_source` on. The score counts the ones
// whose codes agree too.
pub data Run { source: Size, in_source: Size, in_sample: Size, size: Size, score: Size }

// Where the sample would begin, if nothing before the run had been added or removed.
pub fn Run.diagonal(self) -> Int { @in_source - @in_sample }

// Boilerplate is everywhere and says little about an origin, so only a window's first few places
// are seeds. A rarer window beside it still gets it into a run.
const max_places_in_sources = 256
const max_places_in_sample = 4

// Where the windows of some samples are in the sources.
pub type Seeds { width: Width, hits_by_key: Map<u64, List<Start>> }

// Returns a hash that also tells apart the rare literals that share a packed byte.
inline fn window_key(text: Packed, start: Size, width: Width, hash: u64) -> u64 {
  var key = hash
  for at in start..start + width {
    if text.bytes()[at] < packed.rare_bytes {
      key = (key ^ u64(text.code(at))).rotate_left(32) *% 0xd6e8_feb8_6659_fd93
    }
  }

  key
}

pub fn Seeds.new(width: Width, samples: [[Code]], sources: [Document]) -> Seeds {
  var hits_by_key = Map<u64, List<Start>>(), filter = Filter(samples.sum(sample => sample.size))
  for sample in samples {
    text = Packed(sample)
    rolling.each_window(text.bytes(), width, (start, hash) => {
      filter.add(hash)
      hits_by_key[window_key(text, start, width, hash)] = []
    })
  }

  if hits_by_key.is_empty() { return Seeds { width, hits_by_key } }
  for source, each in sources {
    filter.each_hit(each.packed.bytes(), width, (start, hash) => {
      edit hits = hits_by_key.get(window_key(each.packed, start, width, hash)) else return
      if hits.size < max_places_in_sources { hits.push(Start { source, token: start }) }
    })
  }

  Seeds { width, hits_by_key }
}

// Returns the runs of one of the samples, in the order that they have in the sources.
pub fn Seeds.runs(self, sample: [Code], sources: [Document]) -> List<Run> {
  var runs = List<Run>(), places = Map<u64, Int>()

  // How far into the sample the last run reached, for each way to lay the sample over a source.
  var reached = Map<(Size, Int), Size>()
  text = Packed(sample)
  rolling.each_window(text.bytes(), @width, (in_sample, hash) => {
    key = window_key(text, in_sample, @width, hash)
    places.increment(key)
    if places[key] > max_places_in_sample { return }
    for hit in @hits_by_key[key] {
      edit end = reached.get_or_insert((hit.source, hit.token - in_sample), 0)
      if in_sample < end { continue }
      run = extend(sample, in_sample, sources[hit.source].codes, hit)
      end = run.in_sample + run.size
      if run.size >= @width { runs.push(run) }
    }
  })

  runs.sort_by(run => (run.source, run.in_source, run.in_sample))
  runs
}

fn extend(sample: [Code], in_sample: Size, source: [Code], hit: Start) -> Run {
  shift = hit.token - in_sample
  var start = in_sample
  while min(start, start + shift) > 0 and are_alike(sample[start - 1], source[start + shift - 1]) {
    start -= 1
  }

  var run = Run {
    source: hit.source,
    in_source: start + shift,
    in_sample: start,
    size: 0,
    score: 0,
  }

  for at in start..min(sample.size, source.size - shift) {
    if not are_alike(sample[at], source[at + shift]) { break }
    run.score += Int(
      codes.within(sample[at], run.size) == codes.within(source[at + shift], run.size)
    )
    run.size += 1
  }

  run
}

// Any two names are alike, since an edit changes the distances that reach across it.
inline fn are_alike(a: Code, b: Code) -> Bool { a == b or (codes.is_name(a) and codes.is_name(b)) }
