// Decides how far a sample agrees with a place in the source, by the tokens' own spellings.
//
// The search for an origin only proposes a place. The drift and the renaming that are reported for
// it come from here. The tests compare each full match with this too.
import ./keywords { Keywords }

// A token, as far as a comparison can see it.
pub data Lexeme { spelling: [u8], is_string_word: Bool }

pub fn Lexeme.is_name(self, keywords: Keywords) -> Bool {
  keywords.is_name(@spelling) and not @is_string_word
}

// A word of a string isn't a use of the name that's spelled like it.
spec fn are_same(one: Lexeme, other: Lexeme, keywords: Keywords) -> Bool {
  one.spelling == other.spelling and one.is_name(keywords) == other.is_name(keywords)
}

// `names` takes each name in the first `size` tokens of a sample to its name in the source. They're
// in the order of their first use.
pub data Agreement { size: Size, names: Map<[u8], [u8]> }

// Returns the longest start of `sample` that a one-to-one renaming turns into the start of
// `source`, with that renaming.
pub fn agree(sample: [Lexeme], source: [Lexeme], keywords: Keywords) -> Agreement {
  claim never panics
  claim result.size <= sample.size and result.size <= source.size

  // The renaming makes the tokens identical.
  claim every i in 0..result.size {
    if sample[i].is_name(keywords) {
      source[i].is_name(keywords) and result.names.get(sample[i].spelling) == source[i].spelling
    } else {
      are_same(sample[i], source[i], keywords)
    }
  }

  // It only takes names to names, so never a keyword.
  claim every from, to in result.names { keywords.is_name(from) and keywords.is_name(to) }

  // A word of a string, on either side, only agrees with its own spelling, and never with a name.
  claim every i in 0..result.size {
    if sample[i].is_string_word or source[i].is_string_word {
      sample[i].spelling == source[i].spelling
        and (sample[i].is_string_word == source[i].is_string_word
          or not keywords.is_name(sample[i].spelling))
    }
  }

  // It has no entry but those for the names in the tokens that agree.
  claim every from, _ in result.names {
    any i in 0..result.size { sample[i].spelling == from and sample[i].is_name(keywords) }
  }

  // It's one-to-one: no two things in the sample are one in the source, or the other way around.
  claim every i in 0..result.size {
    every j in 0..result.size {
      are_same(sample[i], sample[j], keywords) == are_same(source[i], source[j], keywords)
    }
  }

  // It stops only where no renaming could go on.
  claim result.size == min(sample.size, source.size)
    or is_drift(sample, source, result.size, keywords)

  // The first position of each name, on either side.
  var in_sample = Map<[u8], Size>(), in_source = Map<[u8], Size>()
  var names = Map<[u8], [u8]>()
  size = min(sample.size, source.size)
  for at in 0..size {
    invariant every name, first in in_sample {
      first < at and sample[first].spelling == name and sample[first].is_name(keywords)
    }

    invariant every name, first in in_source {
      first < at and source[first].spelling == name and source[first].is_name(keywords)
    }

    invariant every from, to in names { keywords.is_name(from) and keywords.is_name(to) }
    invariant every i in 0..at {
      if sample[i].is_name(keywords) {
        source[i].is_name(keywords)
          and names.get(sample[i].spelling) == source[i].spelling
          and in_sample.has(sample[i].spelling)
          and in_sample.get(sample[i].spelling) == in_source.get(source[i].spelling)
      } else {
        are_same(sample[i], source[i], keywords)
      }
    }

    (here, there) = (sample[at].spelling, source[at].spelling)
    is_name = sample[at].is_name(keywords)
    if is_name != source[at].is_name(keywords) { return Agreement { size: at, names } }
    if not is_name {
      if here == there { continue }
      return Agreement { size: at, names }
    }

    first = in_sample.get(here)
    if first != in_source.get(there) { return Agreement { size: at, names } }
    if first is none {
      in_sample[here] = at
      in_source[there] = at
      names[here] = there
    }
  }

  Agreement { size, names }
}

// Whether matching the tokens at `at` would rename what isn't a name, or wouldn't be one-to-one.
spec fn is_drift(sample: [Lexeme], source: [Lexeme], at: Int, keywords: Keywords) -> Bool {
  are_names = sample[at].is_name(keywords) and source[at].is_name(keywords)
  (not are_same(sample[at], source[at], keywords) and not are_names) or any i in 0..at {
    are_same(sample[i], sample[at], keywords) != are_same(source[i], source[at], keywords)
  }
}
