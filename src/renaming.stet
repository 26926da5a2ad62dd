// Decides how far a sample agrees with a place in the source, by the tokens' own spellings.
//
// The search for an origin only proposes a place. The drift and the renaming that are reported for
// it come from here. The tests compare each full match with this too.
import ./keywords { Keywords }

// `names` takes each name in the first `size` tokens of a sample to its name in the source. They're
// in the order of their first use.
pub data Agreement { size: Size, names: Map<[u8], [u8]> }

// Returns the longest start of `sample` that a one-to-one renaming turns into the start of
// `source`, with that renaming.
pub fn agree(sample: [[u8]], source: [[u8]], keywords: Keywords) -> Agreement {
  claim never panics
  claim result.size <= sample.size and result.size <= source.size

  // The renaming makes the tokens identical.
  claim every i in 0..result.size { (result.names.get(sample[i]) else sample[i]) == source[i] }

  // It only takes names to names, so never a keyword.
  claim every from, to in result.names { keywords.is_name(from) and keywords.is_name(to) }

  // It has an entry for each name in the tokens that agree, and for no other.
  claim every from, _ in result.names {
    any i in 0..result.size { sample[i] == from }
  }

  claim every i in 0..result.size { result.names.has(sample[i]) == keywords.is_name(sample[i]) }

  // It's one-to-one: no two things in the sample are one in the source, or the other way around.
  claim every i in 0..result.size {
    every j in 0..result.size { (sample[i] == sample[j]) == (source[i] == source[j]) }
  }

  // It stops only where no renaming could go on.
  claim result.size == min(sample.size, source.size)
    or is_drift(sample, source, result.size, keywords)

  // The first position of each name, on either side.
  var in_sample = Map<[u8], Size>(), in_source = Map<[u8], Size>()
  var names = Map<[u8], [u8]>()
  size = min(sample.size, source.size)
  for at in 0..size {
    invariant every name, first in in_sample { first < at and sample[first] == name }
    invariant every name, first in in_source { first < at and source[first] == name }
    invariant every from, to in names { keywords.is_name(from) and keywords.is_name(to) }
    invariant every i in 0..at {
      if keywords.is_name(sample[i]) {
        keywords.is_name(source[i])
          and names.get(sample[i]) == source[i]
          and in_sample.has(sample[i])
          and in_sample.get(sample[i]) == in_source.get(source[i])
      } else {
        sample[i] == source[i]
      }
    }

    if not (keywords.is_name(sample[at]) and keywords.is_name(source[at])) {
      if sample[at] == source[at] { continue }
      return Agreement { size: at, names }
    }

    first = in_sample.get(sample[at])
    if first != in_source.get(source[at]) { return Agreement { size: at, names } }
    if first is none {
      in_sample[sample[at]] = at
      in_source[source[at]] = at
      names[sample[at]] = source[at]
    }
  }

  Agreement { size, names }
}

// Whether matching the tokens at `at` would rename what isn't a name, or wouldn't be one-to-one.
spec fn is_drift(sample: [[u8]], source: [[u8]], at: Int, keywords: Keywords) -> Bool {
  are_names = keywords.is_name(sample[at]) and keywords.is_name(source[at])
  (sample[at] != source[at] and not are_names)
    or any i in 0..at { (sample[i] == sample[at]) != (source[i] == source[at]) }
}
