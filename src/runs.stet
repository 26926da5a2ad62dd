// Finds the stretches of a sample that are still in the sources, for one that has no full match.
//
// Each seed is extended both ways, for as long as the tokens are alike. Any two names are alike,
// since an edit changes the distances that reach across it.
//
// Nearly all seeds are chance likenesses. So they're first gathered in *clusters*, which are too
// far apart for a chain to cross, and a cluster is dropped if it covers too little of its sample.
import masks
import ./packed { Packed, margin }
import ./seeds { Hit, Outlined, Seeds, Use }
import ./codes

// `size` tokens from `in_sample` on are like those from `in_source` on. The score counts the ones
// whose codes agree too.
pub data Run { in_source: Size, in_sample: Size, size: Size, score: Size }

// Where the sample would begin, if nothing before the run had been added or removed.
pub inline fn Run.diagonal(self) -> Int { @in_source - @in_sample }

pub inline fn Run.source_end(self) -> Size { @in_source + @size }

pub inline fn Run.sample_end(self) -> Size { @in_sample + @size }

// The most tokens that one edit is taken to have added or removed.
pub fn max_shift(sample_size: Size) -> Size { max(sample_size, 256) }

// A sample's latest seeds. Time counts tokens, and jumps past any deadline between sources.
data Cluster {
  deadline: Size = 0,  // No seed after this time can have a run that's within reach of these.
  covered: u64 = 0,    // Each bit is for a 64th of the sample, and is set if a run may touch that.
  scale: u64,          // This turns a token into the number of its bit, with 56 bits of fraction.
  patience: u32,       // This is the time from a seed to its deadline.
  needed: u32,         // With fewer bits than this, no chain could reach the least score.

  // The seeds are those from `start` to `end` in a pool, with room for more up to `limit`.
  start: Size = 0,
  end: Size = 0,
  limit: Size = 0,
}

// The time wraps, and is counted back from its cluster's deadline.
data Seed { time: u32 = 0, at: u32 = 0 }

fn Cluster.new(sample_size: Size, least_score: Int) -> Cluster {
  Cluster {
    // A run ends within a sample's size of its seed, and begins within one too.
    patience: u32(2 * sample_size + max_shift(sample_size)),
    scale: (u64(1) << 56).ceil_div(u64(tokens_per_bit(sample_size))),
    needed: bits_needed(sample_size, least_score),
  }
}

fn tokens_per_bit(sample_size: Size) -> Size { max(sample_size.ceil_div(64), 1) }

fn bits_needed(sample_size: Size, least_score: Int) -> u32 {
  u32(max(least_score, 1).ceil_div(tokens_per_bit(sample_size)))
}

inline fn Cluster.bits(self, first: Int, last: Int) -> u64 {
  (u64(2) <<% @bit(last)) -% (u64(1) <<% @bit(first))
}

inline fn Cluster.bit(self, token: Int) -> Int { Int((u64.wrap(token) *% @scale) >> 56) & 63 }

// Calls `visit` with a sample, a source and a cluster's runs, in the order that they have there.
// It returns the least score that's still of interest for that sample, which starts as
// `least_scores` says. A cluster is only left out if its runs cover fewer tokens than that.
pub inline fn each_cluster(
  samples: [Outlined],
  least_scores: [Int],
  seeds: Seeds,
  sources: [Packed],
  hits: [List<Hit>],
  visit: fn(Size, Size, [Run]) -> Int,
) {
  var gatherer = Gatherer(samples, least_scores, sources)
  for source in 0..=sources.size {
    if source < sources.size {
      gatherer.add(source, hits[source], seeds)
    } else {
      gatherer.close_all()
    }

    for closed in gatherer.closed {
      least_score = visit(closed.sample, closed.source, gatherer.runs[closed.start..closed.end])
      gatherer.clusters[closed.sample].needed =
        bits_needed(samples[closed.sample].codes.size, least_score)
    }

    gatherer.closed.clear()
    gatherer.runs.clear()
  }
}

data Gatherer {
  samples: [Outlined],
  sources: [Packed],
  start_times: List<Size>,
  clusters: List<Cluster>,
  pool: List<Seed> = [],
  closed: List<Closed> = [],
  runs: List<Run> = [],

  // When each long run ends, by its sample and the time at which that would begin. With these, a
  // long run isn't followed again for each of its seeds.
  long_runs: Map<(u32, Int), Int> = Map(),
  last_long_run: Int = 0,
}

// A cluster that's worth chaining, whose runs are those from `start` to `end`.
data Closed { sample: Size, source: Size, start: Size, end: Size }

fn Gatherer.new(samples: [Outlined], least_scores: [Int], sources: [Packed]) -> Gatherer {
  clusters = List.filled_by(samples.size, i => Cluster(samples[i].codes.size, least_scores[i]))
  gap = 1 + Int(clusters.max_by(cluster => cluster.patience)?.patience else 0)
  var time = 0
  start_times = sources.map(source => {
    time += gap + source.size
    Size(time - source.size)
  })

  Gatherer { samples, sources, start_times, clusters }
}

// The uses of a hit this far ahead are fetched early.
const lookahead = 12

simd fn Gatherer.add(edit self, source_index: Size, hits: [Hit], seeds: Seeds) {
  (source, start_time) = (@sources[source_index], @start_times[source_index])
  (uses, width) = (seeds.uses[..], seeds.width)
  var previous = Hit { token: source.size, first_use: 0, end_use: 0 }
  for i, hit in hits {
    if hits.get(i + lookahead) is some(later) {
      seeds.prefetch(later)
      source.padded.prefetch(later.token + margin)
    }

    (before, after) = source.outlines_around(hit.token, width)
    seeds.each_new_use(hit, previous, index => {
      use = uses[index]
      back = (use.before ^ before).leading_zeros() / 8
      on = (use.after ^ after).trailing_zeros() / 8
      var start = Int(use.at) - back, end = Int(use.at) + width + on
      if (back | on) >= 8 {
        (start, end) = @extend_once(use, source, hit.token, start_time + hit.token) else return
      }

      @add_seed(use, start_time + hit.token, start, end)
    })

    previous = hit
  }
}

// Whether a seed is the first of a cluster can't be predicted, so that takes no branch.
inline fn Gatherer.add_seed(edit self, use: Use, time: Size, start: Int, end: Int) {
  was = @clusters[use.sample]
  goes_on = (time -% was.deadline -% 1) >> 63
  if ((was.covered & u64.wrap(~goes_on)).count_ones() >= was.needed) | (was.end == was.limit) {
    @make_room(use.sample, time)
  }

  edit cluster = @clusters[use.sample]
  at = cluster.start + ((cluster.end - cluster.start) & goes_on)
  @pool[at] = Seed { time: u32.wrap(time), at: use.at }
  cluster.end = at + 1
  cluster.covered = (cluster.covered & u64.wrap(goes_on)) | cluster.bits(start, end - 1)
  cluster.deadline = time + cluster.patience
}

fn Gatherer.make_room(edit self, sample: Size, time: Size) {
  if time > @clusters[sample].deadline { @close(sample) }

  edit cluster = @clusters[sample]
  if cluster.end < cluster.limit { return }
  (start, count) = (@pool.size, cluster.end - cluster.start)
  @pool.grow_by(max(2 * count, 8), Seed {})
  @pool.copy_items(cluster.start, start, count)
  (cluster.start, cluster.end, cluster.limit) = (start, start + count, @pool.size)
}

fn Gatherer.close_all(edit self) {
  for sample in 0..@clusters.size { @close(sample) }
}

inline fn Gatherer.close(edit self, sample: Size) {
  if @clusters[sample].covered.count_ones() >= @clusters[sample].needed { @list_runs(sample) }
}

const long_run_size = 128

// Returns where a seed's run begins and ends in the sample, or none if it's a long one that's been
// returned before.
simd fn Gatherer.extend_once(
  edit self,
  use: Use,
  source: Packed,
  token: Size,
  time: Size,
) -> (Int, Int)? {
  diagonal = time - use.at
  if time < @last_long_run and time < (@long_runs.get((use.sample, diagonal)) else 0) {
    return none
  }

  (start, end) = extend(@samples[use.sample], use.at, source, token)
  if end - start >= long_run_size {
    @long_runs[(use.sample, diagonal)] = diagonal + end
    @last_long_run = max(@last_long_run, diagonal + end)
  }

  (start, end)
}

// Returns where a seed's run begins and ends in the sample.
inline fn extend(sample: Outlined, at: Size, source: Packed, token: Size) -> (Int, Int) {
  shift = token - at
  var start: Int = at, end: Int = at
  loop {
    count = unlike_bits(sample, source, start - 8, shift).leading_zeros() / 8
    start -= count
    if count == 8 { continue }
    if not is_same_rare(sample, source, start - 1, shift) { break }
    start -= 1
  }

  loop {
    count = unlike_bits(sample, source, end, shift).trailing_zeros() / 8
    end += count
    if count == 8 { continue }
    if not is_same_rare(sample, source, end, shift) { break }
    end += 1
  }

  (start, end)
}

// Has a bit in the byte of each of eight tokens that isn't alike, or is too rare for its byte to
// tell.
inline fn unlike_bits(sample: Outlined, source: Packed, first: Int, shift: Int) -> u64 {
  here = sample.outline.load_le64(margin + first)
  there = packed.outline_of(source.padded.load_le64(margin + first + shift))
  (here ^ there) | packed.rare_bits(here)
}

inline fn is_same_rare(sample: Outlined, source: Packed, at: Int, shift: Int) -> Bool {
  byte = sample.outline[margin + at]
  (byte < packed.rare_bytes) & (byte == source.padded[margin + at + shift])
    and sample.codes.code(at) == source.code(at + shift)
}

// Adds a sample's cluster to those that are closed.
simd fn Gatherer.list_runs(edit self, index: Size) {
  (sample, cluster) = (@samples[index], @clusters[index])
  var time = cluster.deadline - cluster.patience
  source_index = @start_times.partition_point(start => start <= time) - 1
  (source, first) = (@sources[source_index], @runs.size)
  for seed in reverse @pool[cluster.start..cluster.end] {
    time -= u32.wrap(time) -% seed.time
    token = time - @start_times[source_index]
    (start, end) = extend(sample, seed.at, source, token)
    var run = Run {
      in_source: start + token - seed.at,
      in_sample: start,
      size: end - start,
      score: 0,
    }

    run.score = score(run, sample.codes, source)
    @runs.push(run)
  }

  edit runs = @runs[first..]
  runs.reverse()
  runs.sort_with(
    (a, b) => (a.in_source < b.in_source)
      | ((a.in_source == b.in_source) & (a.in_sample < b.in_sample))
  )

  var count: Size = 1
  for i in 1..runs.size {
    runs[count] = runs[i]
    (run, last) = (runs[count], runs[count - 1])
    count += Int((run.in_source != last.in_source) | (run.in_sample != last.in_sample))
  }

  @runs.truncate(first + count)
  @closed.push(Closed { sample: index, source: source_index, start: first, end: first + count })
}

// For this many tokens into a run, a packed byte says whether a name's previous use is in the run.
const exact_reach = 112

inline fn score(run: Run, sample: Packed, source: Packed) -> Size {
  near = min(run.size, exact_reach)
  var misses = 0
  for first in 0..near by margin {
    here = sample.padded[margin + run.in_sample + first..][..margin]
    there = source.padded[margin + run.in_source + first..][..margin]
    differing = masks.bitmask_x16(k => {
      last_within = packed.first_name +% u8.wrap(first) +% u8(k)
      (if here[k] > last_within { packed.first_name } else { here[k] })
        != (if there[k] > last_within { packed.first_name } else { there[k] })
    })

    misses += (u32(differing) & ((u32(1) << min(near - first, margin)) - 1)).count_ones()
  }

  for i in near..run.size {
    (here, there) = (sample.code(run.in_sample + i), source.code(run.in_source + i))
    misses += Int(codes.within(here, i) != codes.within(there, i))
  }

  run.size - misses
}
