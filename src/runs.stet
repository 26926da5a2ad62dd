// Finds the stretches of a sample that are still in the sources, for one that has no full match.
//
// Each seed is extended both ways, for as long as the tokens are alike. Any two names are alike,
// since an edit changes the distances that reach across it.
//
// Nearly all seeds are chance likenesses. So they're first gathered in *clusters*, which are too
// far apart for a chain to cross, and a cluster is dropped if it covers too little of its sample.
import masks
import ./codes
import ./packed { Packed, margin }
import ./rolling { Width }
import ./seeds { Hit, Seeds, Use }

// `size` tokens from `in_sample` on are like those from `in_source` on. The score counts the ones
// whose codes agree too.
pub data Run { in_source: Size, in_sample: Size, size: Size, score: Size }

// Where the sample would begin, if nothing before the run had been added or removed.
pub inline fn Run.diagonal(self) -> Int { @in_source - @in_sample }

// The most tokens that one edit is taken to have added or removed.
pub fn max_shift(sample_size: Size) -> Size { max(sample_size, 256) }

pub data Sample { codes: Packed, outline: List<u8> }

pub fn Sample.new(take encoded: Packed) -> Sample {
  Sample { outline: encoded.sample_outline(), codes: encoded }
}

// A sample's latest seeds. Time counts tokens, and jumps past any deadline between sources.
data Cluster {
  deadline: Size = 0,  // No seed after this time can have a run that's within reach of these.
  patience: Size,      // This is the time from a seed to its deadline.
  covered: u64 = 0,    // Each bit is for a 64th of the sample, and is set if a run may touch that.
  scale: u64,          // This turns a token into the number of its bit, with 56 bits of fraction.
  needed: u32,         // With fewer bits than this, no chain could reach the least score.
  last_seed: u32 = 0,
}

// `previous` is the seed before it in its cluster, or 0.
data Seed { time: Size, at: u32, previous: u32 }

fn Cluster.new(sample_size: Size, least_score: Int) -> Cluster {
  Cluster {
    // A run ends within a sample's size of its seed, and begins within one too.
    patience: 2 * sample_size + max_shift(sample_size),
    scale: (u64(1) << 56).ceil_div(u64(tokens_per_bit(sample_size))),
    needed: bits_needed(sample_size, least_score),
  }
}

fn tokens_per_bit(sample_size: Size) -> Size { max(sample_size.ceil_div(64), 1) }

fn bits_needed(sample_size: Size, least_score: Int) -> u32 {
  u32(max(least_score, 1).ceil_div(tokens_per_bit(sample_size)))
}

inline fn Cluster.bits(self, first: Int, last: Int) -> u64 {
  (u64(2) <<% @bit(last)) -% (u64(1) <<% @bit(first))
}

inline fn Cluster.bit(self, token: Int) -> Int { Int((u64.wrap(token) *% @scale) >> 56) & 63 }

// Calls `visit` with a sample, a source and a cluster's runs, in the order that they have there.
// It returns the least score that's still of interest for that sample, which starts as
// `least_scores` says. A cluster is only left out if its runs cover fewer tokens than that.
pub inline fn each_cluster(
  samples: [Sample],
  least_scores: [Int],
  seeds: Seeds,
  sources: [Packed],
  hits: [List<Hit>],
  visit: fn(Size, Size, [Run]) -> Int,
) {
  var gatherer = Gatherer(samples, least_scores, seeds, sources, hits), runs = List<Run>()
  for source in 0..=sources.size {
    if source < sources.size { gatherer.add(source, hits[source]) } else { gatherer.close_all() }
    for (sample, cluster) in gatherer.closed {
      edit needed = gatherer.clusters[sample].needed
      if cluster.covered.count_ones() < needed { continue }
      its_source = list_runs(
        samples[sample],
        cluster,
        gatherer.seeds,
        sources,
        gatherer.start_times,
        edit runs,
      )
      needed = bits_needed(samples[sample].codes.size, visit(sample, its_source, runs))
    }

    gatherer.closed.clear()
  }
}

data Gatherer {
  samples: [Sample],
  sources: [Packed],
  uses: [Use],
  width: Width,
  start_times: List<Size>,
  clusters: List<Cluster>,
  closed: List<(Size, Cluster)> = [],
  seeds: List<Seed>,
  seed_count: Size = 1,
  long_runs: LongRuns,
}

fn Gatherer.new(
  samples: [Sample],
  least_scores: [Int],
  seeds: Seeds,
  sources: [Packed],
  hits: [List<Hit>],
) -> Gatherer {
  clusters = List.filled_by(samples.size, i => Cluster(samples[i].codes.size, least_scores[i]))
  gap = 1 + (clusters.max_by(cluster => cluster.patience)?.patience else 0)
  var time = 0
  start_times = sources.map(source => {
    time += gap + source.size
    Size(time - source.size)
  })

  seed_count = hits.sum(some_hits => some_hits.sum(hit => Int(hit.end_use - hit.first_use)))
  Gatherer {
    samples,
    sources,
    uses: seeds.uses.items,
    width: seeds.width,
    start_times,
    clusters,
    seeds: List.filled(seed_count + 1, Seed { time: 0, at: 0, previous: 0 }),
    long_runs: LongRuns { latest: List.filled(samples.size, LatestRun {}) },
  }
}

// Whether a seed is the first of a cluster can't be predicted, so that takes no branch.
simd fn Gatherer.add(edit self, source_index: Size, hits: [Hit]) {
  (source, start_time, width) = (@sources[source_index], @start_times[source_index], @width)
  var count = @seed_count
  for hit in hits {
    time = start_time + hit.token
    (before, after) = source.outlines_around(hit.token, width)
    for use in @uses[Int(hit.first_use)..Int(hit.end_use)] {
      (back, on) =
        ((use.before ^ before).leading_zeros() / 8, (use.after ^ after).trailing_zeros() / 8)
      var start = Int(use.at) - back, end = Int(use.at) + width + on
      if (back | on) >= 8 {
        (start, end) =
          @long_runs.extend(@samples[use.sample], use, source, hit.token, time) else continue
      }

      edit cluster = @clusters[use.sample]
      goes_on = u64.wrap(-Int(time <= cluster.deadline))
      if (cluster.covered & ~goes_on).count_ones() >= cluster.needed {
        @closed.push((use.sample, cluster))
      }

      @seeds[count] = Seed { time, at: use.at, previous: cluster.last_seed & u32.wrap(goes_on) }
      cluster.covered = (cluster.covered & goes_on) | cluster.bits(start, end - 1)
      cluster.deadline = time + cluster.patience
      cluster.last_seed = u32(count)
      count += 1
    }
  }

  @seed_count = count
}

fn Gatherer.close_all(edit self) {
  for sample, cluster in @clusters {
    if cluster.covered.count_ones() >= cluster.needed { @closed.push((sample, cluster)) }
  }
}

// Remembers runs, so that one isn't followed again for each of its seeds. A run is known by the
// time at which its sample would begin.
data LongRuns { latest: List<LatestRun>, very_long_ends: Map<(u32, Int), Int> = Map() }

data LatestRun { diagonal: Int = 0, end_time: Int = 0, very_long_end_time: Int = 0 }

const very_long = 128

// Returns where a seed's run begins and ends in the sample, or none if that's been returned before.
inline fn LongRuns.extend(
  edit self,
  sample: Sample,
  use: Use,
  source: Packed,
  token: Size,
  time: Size,
) -> (Int, Int)? {
  diagonal = time - use.at
  edit latest = @latest[use.sample]
  if diagonal == latest.diagonal and time < latest.end_time { return none }
  if time < latest.very_long_end_time
      and time < (@very_long_ends.get((use.sample, diagonal)) else 0) {
    return none
  }

  (start, end) = extend(sample, use.at, source, token)
  (latest.diagonal, latest.end_time) = (diagonal, diagonal + end)
  if end - start >= very_long {
    @very_long_ends[(use.sample, diagonal)] = diagonal + end
    latest.very_long_end_time = max(latest.very_long_end_time, diagonal + end)
  }

  (start, end)
}

// Returns where a seed's run begins and ends in the sample.
inline fn extend(sample: Sample, at: Size, source: Packed, token: Size) -> (Int, Int) {
  shift = token - at
  var start: Int = at, end: Int = at
  loop {
    count = unlike_bits(sample, source, start - 8, shift).leading_zeros() / 8
    start -= count
    if count == 8 { continue }
    if not is_same_rare(sample, source, start - 1, shift) { break }
    start -= 1
  }

  loop {
    count = unlike_bits(sample, source, end, shift).trailing_zeros() / 8
    end += count
    if count == 8 { continue }
    if not is_same_rare(sample, source, end, shift) { break }
    end += 1
  }

  (start, end)
}

// Has a bit in the byte of each of eight tokens that isn't alike, or is too rare for its byte to
// tell.
inline fn unlike_bits(sample: Sample, source: Packed, first: Int, shift: Int) -> u64 {
  here = sample.outline.load_le64(margin + first)
  there = packed.outline_of(source.padded.load_le64(margin + first + shift))
  (here ^ there) | packed.rare_bits(here)
}

inline fn is_same_rare(sample: Sample, source: Packed, at: Int, shift: Int) -> Bool {
  byte = sample.outline[margin + at]
  (byte < packed.rare_bytes) & (byte == source.padded[margin + at + shift])
    and sample.codes.code(at) == source.code(at + shift)
}

// Puts a cluster's runs in `runs`, and returns their source.
simd fn list_runs(
  sample: Sample,
  cluster: Cluster,
  seeds: [Seed],
  sources: [Packed],
  start_times: [Size],
  edit runs: List<Run>,
) -> Size {
  index = start_times.partition_point(time => time <= seeds[cluster.last_seed].time) - 1
  source = sources[index]
  runs.clear()
  var next = cluster.last_seed
  while next != 0 {
    seed = seeds[next]
    next = seed.previous
    token = seed.time - start_times[index]
    if runs.last() is some(last)
        and last.diagonal() == token - seed.at
        and last.in_sample <= seed.at {
      continue
    }

    (start, end) = extend(sample, seed.at, source, token)
    var run = Run {
      in_source: start + token - seed.at,
      in_sample: start,
      size: end - start,
      score: 0,
    }

    run.score = score(run, sample.codes, source)
    runs.push(run)
  }

  runs.reverse()
  runs.sort_with((a, b) => (a.in_source, a.in_sample) < (b.in_source, b.in_sample))
  runs.dedup()
  index
}

// For this many tokens into a run, a packed byte says whether a name's previous use is in the run.
const exact_reach = 112

inline fn score(run: Run, sample: Packed, source: Packed) -> Size {
  near = min(run.size, exact_reach)
  var misses = 0
  for first in 0..near by margin {
    here = sample.padded[margin + run.in_sample + first..][..margin]
    there = source.padded[margin + run.in_source + first..][..margin]
    differing = masks.bitmask_x16(k => {
      last_within = packed.first_name +% u8.wrap(first) +% u8(k)
      (if here[k] > last_within { packed.first_name } else { here[k] })
        != (if there[k] > last_within { packed.first_name } else { there[k] })
    })

    misses += (u32(differing) & ((u32(1) << min(near - first, margin)) - 1)).count_ones()
  }

  for i in near..run.size {
    (here, there) = (sample.code(run.in_sample + i), source.code(run.in_source + i))
    misses += Int(codes.within(here, i) != codes.within(there, i))
  }

  run.size - misses
}
