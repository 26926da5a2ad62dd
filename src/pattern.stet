// Compares a sample's codes with a source's. A long sample's are compared as in Knuth-Morris-Pratt,
// so that a table of zeros doesn't make the search start over at each item.
import ./codes { Code, appears }

// Up to this many codes are compared afresh at each hit.
pub const max_short_size = 256

// If the first n codes of a long sample have matched and the next doesn't, the last `fallback[n]`
// still do.
pub type Pattern { pub readonly codes: List<Code>, fallback: List<Size> }
  claim @codes.size <= max_short_size or has_fallbacks(@codes, @fallback, @codes.size)

pub data Match { sample: Size, start: Size }

pub fn Pattern.new(take sample: List<Code>) -> Pattern {
  claim result.codes == old sample

  if sample.size <= max_short_size { return Pattern { codes: sample, fallback: [] } }

  var fallback = List.filled(sample.size + 1, Size(0))
  for n in 1..sample.size {
    invariant has_fallbacks(sample, fallback, n)

    fallback[n + 1] = step(sample, fallback, fallback[n], sample, n, proof_only(1))
  }

  Pattern { codes: sample, fallback }
}

pub spec fn Pattern.is_at(self, source: [Code], start: Int) -> Bool {
  opaque
  appears(@codes, @codes.size, source, start)
}

// Whether `size` is the most of the sample that's in `source[from..end]`, up against its end.
spec fn is_longest(sample: [Code], source: [Code], from: Int, end: Int, size: Int) -> Bool {
  opaque
  from <= end - size
    and appears(sample, size, source, end - size)
    and every start in from..end - size { not appears(sample, end - start, source, start) }
}

spec fn has_fallbacks(sample: [Code], fallback: [Size], last: Int) -> Bool {
  last < fallback.size and every n in 1..last + 1 { is_longest(sample, sample, 1, n, fallback[n]) }
}

// Returns how many codes match after `source[at]`, given how many did before it.
inline fn step(
  sample: [Code],
  fallback: [Size],
  matched_before: Size,
  source: [Code],
  at: Size,
  from: ProofOnly<Int>,
) -> Size {
  proved require has_fallbacks(sample, fallback, matched_before)
  proved require is_longest(sample, source, from, at, matched_before)
  claim is_longest(sample, source, from, at + 1, result)

  code = source[at]
  var matched = matched_before
  while codes.within(code, matched) != sample[matched] {
    // This much matches up to `at`, and nothing longer goes on past it.
    invariant appears(sample, matched, source, at - matched)
    invariant every start in from..at - matched {
      not appears(sample, at + 1 - start, source, start)
    }

    if matched == 0 { return 0 }
    proof falls_back(sample, source, at, matched, fallback[matched])

    matched = fallback[matched]
  }

  matched + 1
}

// Within what has matched, the source and the sample itself have the sample's start at the same
// places, since cutting a code off twice is the same as doing it once.
proof fn falls_back(sample: [Code], source: [Code], end: Int, matched: Int, next: Int) {
  require appears(sample, matched, source, end - matched),
    is_longest(sample, sample, 1, matched, next)
  claim 0 <= next < matched and appears(sample, next, source, end - next)
  claim every start in end - matched + 1..end - next {
    not appears(sample, end - start, source, start)
  } by {
    same_ends(sample, source, end, matched, end - start)
  }
}

proof fn same_ends(sample: [Code], source: [Code], end: Int, matched: Int, size: Int) {
  require appears(sample, matched, source, end - matched), 0 <= size <= matched
  claim appears(sample, size, source, end - size) == appears(sample, size, sample, matched - size)
}

// Compares a short sample in full, and the start of a long one.
pub inline fn Pattern.may_be_at(self, source: [Code], start: Size) -> Bool {
  claim if @is_at(source, start) { result }
  claim if result { start + @codes.size <= source.size }
  claim if result and @codes.size <= max_short_size { @is_at(source, start) }

  start + @codes.size <= source.size
    and starts_with(source[start..], @codes.first_items(max_short_size))
}

const row_size = 8

inline fn starts_with(source: [Code], sample: [Code]) -> Bool {
  require sample.size <= source.size, sample.size <= max_short_size
  claim result == appears(sample, sample.size, source, 0)

  if sample.size < row_size {
    return every i in 0..sample.size { codes.within(source[i], i) == sample[i] }
  }

  for row in 0..sample.size by row_size {
    first = min(row, sample.size - row_size)
    var difference: u32 = 0
    for k in 0..row_size {
      invariant (difference == 0)
        == every i in first..first + k { codes.cut(source[i], i) == sample[i] }

      // As signed numbers, the codes of fixed tokens are below any reach.
      code = source[first + k]
      cut = if i32.wrap(code) > i32(first) + i32(k) { 0 } else { code }
      prove (difference | (cut ^ sample[first + k]) == 0)
        == (difference == 0 and cut == sample[first + k])
      difference |= cut ^ sample[first + k]
    }

    if difference != 0 { return false }
  }

  true
}

// Adds each match from `hit` on, until so little is left matching that the hash can take over
// again. Returns the first start that it hasn't settled.
pub fn Pattern.follow(self, source: [Code], hit: Match, edit found: List<Match>) -> Size {
  proved require @codes.size > max_short_size, hit.start < source.size
  claim result > hit.start
  claim @are_added(source, hit, result, old found, found)

  var matched: Size = 0
  for at in hit.start..source.size {
    invariant matched < @codes.size
      and hit.start <= at - matched
      and appears(@codes, matched, source, at - matched)
    invariant @are_added(source, hit, at - matched, old found, found)

    spec from = at - matched
    matched = step(@codes, @fallback, matched, source, at, proof_only(from))
    if matched == @codes.size {
      found.push(Match { sample: hit.sample, start: at + 1 - matched })
      proof falls_back(@codes, source, at + 1, matched, @fallback[matched])
      matched = @fallback[matched]
    }

    start = at + 1 - matched
    if start > hit.start and matched < max_short_size / 2 { return start }
  }

  source.size
}

// Whether `found` is `before`, and then just the matches that start from `hit` to `end`, in order.
pub spec fn Pattern.are_added(
  self,
  source: [Code],
  hit: Match,
  end: Int,
  before: [Match],
  found: [Match],
) -> Bool {
  before.is_prefix_of(found)
    and (every i in before.size..found.size {
      found[i].sample == hit.sample
        and hit.start <= found[i].start < end
        and @is_at(source, found[i].start)
        and every j in before.size..i { found[j].start < found[i].start }
    })
    and every start in hit.start..end {
      if @is_at(source, start) { has_match(found, hit.sample, start) }
    }
}

pub spec fn has_match(found: [Match], sample: Int, start: Int) -> Bool {
  any one in found { one.sample == sample and one.start == start }
}
