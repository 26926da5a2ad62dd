// Chains the runs that follow each other in both a sample and a source.
import masks
import ./runs { Run }

// Only the best few chains within reach can be continued, which keeps chaining linear.
const max_open = 32

// The score is about how many tokens are in its runs, less what it costs to get between them.
pub data Chain { first: Run, score: Int }

// What it costs that `shift` tokens were added or removed. It grows as the chance of an accidental
// match within that distance does, so one large insertion is cheaper than many small ones.
pub fn shift_cost(shift: Int) -> Int { u64(shift.abs()).bit_width() }

// The chains that can be continued, one in each lane, and the last run of each. A free lane has a
// score of 0. Places in the source wrap, since only the short distances between them matter.
data Open {
  score: [i32; max_open] = [0; max_open],
  in_source: [i32; max_open] = [0; max_open],
  in_sample: [i32; max_open] = [0; max_open],
  size: [i32; max_open] = [0; max_open],
  last: [i32; max_open] = [0; max_open],  // These two are indexes of runs.
  first: [Size; max_open] = [0; max_open],
}

// `found` is in the order of the source. Of chains that tie, this returns the first.
pub simd fn best_chain(found: [Run], max_shift: Size) -> Chain? {
  // With these, none of the arithmetic on lanes wraps, apart from that on places in the source.
  require max_shift < 1 << 29, found.size < 1 << 31

  var open = Open {}, best_first: Size = 0, best_score: i32 = 0
  for index, run in found {
    scores = open.scores_with(run, i32(max_shift))
    var score = i32(run.score), first: Size = index
    if largest(scores) > score {
      score = largest(scores)
      first = open.first[open.oldest_where(scores, score)]
    }

    if score > best_score { (best_first, best_score) = (first, score) }

    // A free lane is the weakest.
    weakest = smallest(open.score)
    if score < weakest { continue }
    lane = open.oldest_where(open.score, weakest)
    open.first[lane] = first
    for k in 0..max_open {
      is_lane = i32(k) == i32(lane)
      open.score[k] = if is_lane { score } else { open.score[k] }
      open.in_source[k] = if is_lane { i32.wrap(run.in_source) } else { open.in_source[k] }
      open.in_sample[k] = if is_lane { i32.wrap(run.in_sample) } else { open.in_sample[k] }
      open.size[k] = if is_lane { i32.wrap(run.size) } else { open.size[k] }
      open.last[k] = if is_lane { i32.wrap(index) } else { open.last[k] }
    }
  }

  if best_score == 0 { none } else { Chain { first: found[best_first], score: best_score } }
}

// Frees the lanes that are out of reach, and returns what each chain would score with `run` after
// it, or 0 if it can't follow.
inline fn Open.scores_with(edit self, run: Run, max_shift: i32) -> [i32; max_open] {
  (in_source, in_sample) = (i32.wrap(run.in_source), i32(run.in_sample))
  (size, run_score) = (i32(run.size), i32(run.score))
  var scores = [i32(0); max_open]
  for k in 0..max_open {
    (source_advance, sample_advance) = (in_source -% @in_source[k], in_sample -% @in_sample[k])
    @score[k] = if source_advance <= @size[k] +% max_shift { @score[k] } else { 0 }
    advance = min(source_advance, sample_advance)
    shift = max(source_advance, sample_advance) -% advance
    overlap = max(@size[k] -% advance, 0)
    cost = 32 -% i32.wrap(u32.wrap(shift).leading_zeros())
    follows = (@score[k] > 0) & (shift <= max_shift) & (advance > 0) & (overlap < size)
    scores[k] = if follows { @score[k] +% run_score -% overlap -% cost } else { 0 }
  }

  scores
}

// Of the lanes that have this value, returns the one whose last run came first.
inline fn Open.oldest_where(self, values: [i32; max_open], value: i32) -> Int {
  var lasts = [i32(0); max_open]
  for k in 0..max_open {
    lasts[k] = if values[k] == value { @last[k] } else { i32.max_value() }
  }

  oldest = smallest(lasts)
  masks.bitmask_x32(k => lasts[k] == oldest).trailing_zeros()
}

inline fn smallest(values: [i32; max_open]) -> i32 {
  var least = i32.max_value()
  for k in 0..max_open { least = min(least, values[k]) }
  least
}

inline fn largest(values: [i32; max_open]) -> i32 {
  var most = i32.min_value()
  for k in 0..max_open { most = max(most, values[k]) }
  most
}
