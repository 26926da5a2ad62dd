// What it means for a sample to match, in the spec's words, and why the codes can decide that.
//
// Nothing here is built. The claims of the encoder, the search and the log are in these terms.
import ./codes { Code }

// Keywords, numbers, strings and the words that belong to strings are all `fixed`, and a `symbol`
// is one printable ASCII byte.
pub spec type Kind = name | fixed | symbol

pub spec data Token { kind: Kind, spelling: List<u8> } where spelling.size <= 1 << 48

// Whether a one-to-one renaming, of names alone, turns `sample` into the tokens from `start` on.
pub spec fn is_match(sample: [Token], source: [Token], start: Int) -> Bool {
  opaque
  0 <= start
    and start + sample.size <= source.size
    and every i in 0..sample.size { fits(sample, source, start, i) }
}

// Whether token `i` is the same on both sides or else a name on both, and repeats just the same
// earlier tokens on both.
pub spec fn fits(sample: [Token], source: [Token], start: Int, i: Int) -> Bool {
  require 0 <= i < sample.size, 0 <= start, start + i < source.size

  (here, there) = (sample[i], source[start + i])
  (here == there or (here.kind is :name and there.kind is :name))
    and every j in 0..i { (sample[j] == here) == (source[start + j] == there) }
}

pub spec fn is_first_use(tokens: [Token], at: Int) -> Bool {
  opaque

  claim if result { 0 <= at < tokens.size and tokens[at].kind is :name }

  0 <= at < tokens.size
    and tokens[at].kind is :name
    and every i in 0..at { tokens[i] != tokens[at] }
}

pub spec fn has_no_first_use(tokens: [Token], start: Int, end: Int) -> Bool {
  start <= end and every at in start..end { not is_first_use(tokens, at) }
}

// Whether a sample matches depends only on the tokens that it covers.
pub proof fn match_is_local(sample: [Token], source: [Token], start: Int) {
  claim is_match(sample, source, start)
    == (0 <= start <= source.size - sample.size
      and is_match(sample, source[start..start + sample.size], 0))
}

pub spec data Pair { from: Token, to: Token }

// What's shown for a match with the tokens `there`: each name that's first used before `end` and
// that differs there, in order.
pub spec fn shown(sample: [Token], there: [Token], end: Int) -> [Pair] {
  decreases max(end, 0)

  if end <= 0 { return [] }
  at = end - 1
  differs = is_first_use(sample, at) and at < there.size and sample[at] != there[at]
  shown(sample, there, at) + if differs { [Pair { from: sample[at], to: there[at] }] } else { [] }
}

pub spec fn renamed(token: Token, pairs: [Pair]) -> Token {
  pairs.first_where(pair => pair.from == token)?.to else token
}

// Rules 1 and 2 of NOTES.md.
pub proof fn shown_renaming_works(sample: [Token], there: [Token]) {
  spec pairs = shown(sample, there, sample.size)

  require is_match(sample, there, 0)

  // It turns the sample into the source, token for token.
  claim sample.size <= there.size and every i, token in sample { renamed(token, pairs) == there[i] }

  // No two of the sample's tokens become one, counting those that it leaves as they are.
  claim every one in sample {
    every other in sample { one == other or renamed(one, pairs) != renamed(other, pairs) }
  }

  // It only takes names to names.
  claim every pair in pairs { pair.from.kind is :name and pair.to.kind is :name }

  what_is_shown(sample, there, sample.size)
}

proof fn what_is_shown(sample: [Token], there: [Token], end: Int) {
  require 0 <= end <= sample.size <= there.size
  decreases end
  claim every pair in shown(sample, there, end) {
    pair.from != pair.to and any i in 0..end { pair.from == sample[i] and pair.to == there[i] }
  }

  claim every i in 0..end {
    if is_first_use(sample, i) and sample[i] != there[i] {
      shown(sample, there, end).has(Pair { from: sample[i], to: there[i] })
    }
  }

  if end > 0 { what_is_shown(sample, there, end - 1) }
}

pub proof fn no_more_shown(sample: [Token], there: [Token], start: Int, end: Int) {
  require has_no_first_use(sample, start, end)
  claim shown(sample, there, end) == shown(sample, there, start)
}

// Friendlier names don't change where a sample matches.
pub proof fn names_dont_matter(sample: [Token], friendly: [Token], source: [Token], start: Int) {
  require sample.size == friendly.size, is_match(sample, friendly, 0)
  claim is_match(sample, source, start) == is_match(friendly, source, start)
}

// What codes depend on: those of the fixed tokens, and how far back a name's use is remembered.
pub spec data Scheme { fixed: Map<List<u8>, Code>, horizon: Int }

pub spec fn Scheme.code_of(self, spelling: [u8]) -> Code { @fixed.get(spelling) else codes.unknown }

pub spec fn is_symbol(byte: Int) -> Bool {
  '!' <= byte <= '~'
    and not ('0' <= byte <= '9' or 'A' <= byte <= 'Z' or 'a' <= byte <= 'z' or byte == '_')
}

// Whether a code is free for a fixed token: it's no name's, no symbol's and not `codes.unknown`.
pub spec fn is_spare(code: Code) -> Bool {
  code >= codes.fixed_bit and code != codes.unknown and not is_symbol(code - codes.fixed_bit)
}

// Whether each fixed token has a code of its own.
pub spec fn Scheme.is_sound(self) -> Bool {
  every spelling, code in @fixed {
    is_spare(code) and every other, its_code in @fixed { its_code != code or other == spelling }
  }
}

// Whether the token's previous use is `distance` back, or that's 0 and none is within the horizon.
pub spec fn is_distance(tokens: [Token], at: Int, horizon: Int, distance: Int) -> Bool {
  require 0 <= at < tokens.size

  0 <= distance <= min(at, horizon) and tokens[at - distance] == tokens[at] and every j in 0..at {
    if tokens[j] == tokens[at] {
      if distance == 0 { j < at - horizon } else { j <= at - distance }
    }
  }
}

// Whether `code` is the right one for a token, as src/codes.stet describes it.
pub spec fn Scheme.gives(self, tokens: [Token], at: Int, code: Code) -> Bool {
  opaque
  0 <= at < tokens.size and match tokens[at].kind {
    :name => code < codes.fixed_bit and is_distance(tokens, at, @horizon, code)
    :fixed => code == @code_of(tokens[at].spelling)
    :symbol => tokens[at].spelling is [byte] and is_symbol(byte) and code == codes.fixed_bit + byte
  }
}

// Whether `encoded` has the codes of the tokens from `first` on.
pub spec fn Scheme.encodes(self, tokens: [Token], first: Int, encoded: [Code]) -> Bool {
  0 <= first
    and first + encoded.size == tokens.size
    and every i in 0..encoded.size { @gives(tokens, first + i, encoded[i]) }
}

// Whether a sample's codes leave nothing out, as those of a source may.
pub spec fn Scheme.encodes_fully(self, sample: [Token], encoded: [Code]) -> Bool {
  @encodes(sample, 0, encoded)
    and encoded.size <= @horizon
    and every code in encoded { code != codes.unknown }
}

// A stretch begins with the codes that its `known` tokens already had.
pub proof fn stretches_join(
  scheme: Scheme,
  before: [Token],
  encoded: [Code],
  seen: [Token],
  stretch: [Code],
  known: Int,
) {
  require scheme.encodes(before, 0, encoded), before.is_prefix_of(seen), 0 <= known
  require scheme.encodes(seen, before.size - known, stretch)
  claim scheme.encodes(seen, 0, encoded + stretch[known..])
  claim stretch == (encoded + stretch[known..])[before.size - known..]
}

pub proof fn zero_is_first_use(scheme: Scheme, sample: [Token], encoded: [Code]) {
  require scheme.is_sound(), scheme.encodes_fully(sample, encoded)
  claim every at, code in encoded { (code == 0) == is_first_use(sample, at) }
}

// A sample matches just where the source has its codes. `there` is any stretch that it ends with.
pub proof fn codes_decide(
  scheme: Scheme,
  sample: [Token],
  here: [Code],
  source: [Token],
  first: Int,
  there: [Code],
  start: Int,
) {
  require scheme.is_sound(),
    scheme.encodes_fully(sample, here),
    scheme.encodes(source, first, there)
  require start >= 0
  claim codes.appears(here, here.size, there, start) == is_match(sample, source, first + start)

  if start + here.size <= there.size {
    prove every n in 0..here.size + 1 {
      codes.appears(here, n, there, start) == all_fit(sample, source, first + start, n)
    } by {
      if n > 0 and all_fit(sample, source, first + start, n - 1) {
        code_decides(
          scheme,
          sample,
          source,
          first + start,
          n - 1,
          here[n - 1],
          there[start + n - 1],
        )
      }
    }
  }
}

spec fn all_fit(sample: [Token], source: [Token], start: Int, size: Int) -> Bool {
  0 <= size <= sample.size
    and 0 <= start
    and start + size <= source.size
    and every i in 0..size { fits(sample, source, start, i) }
}

proof fn code_decides(
  scheme: Scheme,
  sample: [Token],
  source: [Token],
  start: Int,
  i: Int,
  here: Code,
  there: Code,
) {
  require scheme.is_sound(),
    all_fit(sample, source, start, i),
    i < sample.size,
    start + i < source.size
  require scheme.gives(sample, i, here), scheme.gives(source, start + i, there)
  require i <= scheme.horizon, here != codes.unknown
  claim (codes.cut(there, i) == here) == fits(sample, source, start, i)
}
