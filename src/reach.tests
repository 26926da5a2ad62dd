import random
import ./helpers { encoded_of, pieces_of, tiny_language }
import ./shortened { Opened }

// In these texts each byte is a token, and the letters are names.
fn spaced(text: Str) -> Text { text.char_list().map(char => "{char}").join(" ") }

// Each `_` of the sample is a gap.
fn reach_of(sample: Str, text: Str, start: Size, later_starts: Size = 0) -> Reach {
  source = spaced(text)
  encoded = encoded_of(source).codes
  var steps = 1_000_000
  furthest(
    pieces_of(spaced(sample)),
    Opened(source, encoded, tiny_language().lexicon).source,
    encoded,
    Reach { size: 0, way: [start] },
    start + later_starts,
    0,
    edit steps,
  )
}

// Goes on a token at a time from `here` and `there`, which match, and tries every choice of gaps.
fn plain_reach(rest: [u8], text: [u8], at: Size, here: [u8], there: [u8], way: [Size]) -> Reach {
  var best = Reach { size: here.size, way }
  token = rest.first() else return best
  if token == '_' {
    var open = 0
    for place in at..text.size {
      if open == 0 {
        found = plain_reach(rest[1..], text, place, here, there, copy way + [place])
        if found.size > best.size { best = found }
      }

      open += Int(text[place] == '(') - Int(text[place] == ')')
      if open < 0 { break }
    }

    return best
  }

  other = text.get(at) else return best
  fits = (token == other or (token.is_letter() and other.is_letter()))
    and every i in 0..here.size { (here[i] == token) == (there[i] == other) }
  if not fits { return best }
  plain_reach(rest[1..], text, at + 1, concat([here, [token]]), concat([there, [other]]), way)
}

test "the reach is the most tokens of any choice of gaps, with the shortest gaps" (seed: u32) {
  var rng = random.new(seed)
  tokens = ["abc+()", "ab(())", "abce++"][rng.below(3)]
  text = List.filled_by(1 + rng.below(24), _ => tokens[rng.below(6)]).utf8_lossy()
  for _ in 0..10 {
    pieces = List.filled_by(2 + rng.below(3), _ => {
      List.filled_by(1 + rng.below(3), _ => tokens[rng.below(6)]).utf8_lossy()
    })

    (sample, start) = (pieces.join("_"), rng.below(text.size))
    expect reach_of(sample, text, start) == plain_reach(sample, text, start, [], [], [start])

    // Of several starts, it's the first that reaches furthest.
    all = List.filled_by(1 + rng.below(text.size - start), i => {
      plain_reach(sample, text, start + i, [], [], [start + i])
    })

    expect reach_of(sample, text, start, all.size - 1) == all.min_by(reach => -reach.size)
  }
}

test "a longer gap is chosen if more matches after it" {
  expect reach_of("x=_+x+1", "a=+b+a+2+a-", 0) == Reach { size: 5, way: [0, 4] }
}

test "a gap isn't crossed if the first token after it fits nowhere" {
  expect reach_of("(x_-x)", "(a(-a))-a)", 0) == Reach { size: 2, way: [0] }
}

test "a long piece is followed through a table that repeats it" {
  expect reach_of("+_{"0,".repeat(200)}1;", "+{"0,".repeat(500)}1.", 0)
    == Reach { size: 402, way: [0, 601] }
}
