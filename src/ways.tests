import random

// In these texts each byte is a token, and the letters are names.
fn is_renaming(sample: [u8], there: [u8]) -> Bool {
  every i in 0..sample.size {
    (sample[i] == there[i] or (sample[i].is_letter() and there[i].is_letter()))
      and every j in 0..i { (sample[j] == sample[i]) == (there[j] == there[i]) }
  }
}

fn change_of(byte: u8) -> Int { Int(byte == '(') - Int(byte == ')') }

fn is_balanced_text(skipped: [u8]) -> Bool {
  skipped.sum(change_of) == 0
    and every end in 0..skipped.size { skipped[..end].sum(change_of) >= 0 }
}

// Tries every choice of gaps, the shortest first. `there` has the tokens that the way covers.
fn plain_way(pieces: [Str], text: [u8], way: [Size], there: [u8]) -> List<Size>? {
  if not is_renaming(pieces[..way.size].join(""), there) { return none }
  if way.size == pieces.size { return copy way }

  (gap, size) = (way[way.size - 1] + pieces[way.size - 1].size, pieces[way.size].size)
  for place in gap..=text.size - size {
    if not is_balanced_text(text[gap..place]) { continue }
    found = plain_way(pieces, text, copy way + [place], concat([there, text[place..place + size]]))
    if found is not none { return found }
  }

  none
}

fn places_in(text: [u8], piece: [u8]) -> Positions {
  var places = Positions()
  for at in 0..=text.size - piece.size {
    if is_renaming(piece, text[at..]) { places.push(at) }
  }

  places
}

fn names_in(piece: [u8]) -> List<Name> {
  List
    .filled_by(piece.size, at => Name { at, id: piece[at] })
    .filter(name => piece[name.at].is_letter() and piece.find(piece[name.at]) == name.at)
}

// Each `_` of the sample is a gap.
fn ways_of(sample: Str, text: Str, free_steps: Int, max_steps: Int) -> List<List<Size>> {
  parts = sample.split('_').list()
  (names, places) = (parts.map(part => names_in(part)), parts.map(part => places_in(text, part)))
  pieces = List.filled_by(parts.size, k => SpottedPiece {
    size: parts[k].size,
    names: names[k],
    places: places[k],
  })

  changes = text.bytes.map(byte => i8(change_of(byte)))
  source = Source(text.bytes.map(byte => u32(byte)), Nesting(changes))
  var steps = max_steps
  Search { pieces, source }.ways(free_steps, edit steps)
}

fn way_from(start: Size, sample: Str, text: Str, max_steps: Int = 1_000_000) -> List<Size>? {
  ways_of(sample, text, max_steps, 0).first_where(way => way[0] == start)
}

test "the way is the first of all the choices of gaps that match" (seed: u32) {
  var rng = random.new(seed)
  tokens = ["abc+()", "ab(())", "abcde+"][rng.below(3)]
  text = List.filled_by(1 + rng.below(24), _ => tokens[rng.below(6)]).utf8_lossy()
  for _ in 0..10 {
    pieces = List.filled_by(1 + rng.below(5), _ => {
      List.filled_by(1 + rng.below(2), _ => tokens[rng.below(6)]).utf8_lossy()
    })

    expected = places_in(text, pieces[0]).all.filter_map(start => {
      plain_way(pieces.map(piece => piece[..]), text, [start], text[start..][..pieces[0].size])
    })

    for free_steps in [0, 20, 1_000_000] {
      expect ways_of(pieces.join("_"), text, free_steps, 1_000_000) == expected
    }
  }
}

test "an early choice is taken back if a later piece needs its name" {
  expect way_from(0, "+_x=_!x", "+a=b=c=!b") == [0, 3, 7]
}

test "skipped names are no part of the renaming, and those on either side are" {
  expect way_from(0, "x+_y", "a+(b)b") == [0, 5]
  expect way_from(0, "x+_y", "a+(b)a") is none
  expect way_from(0, "x+_x", "a+(a)b") is none
}

test "vague pieces before a stale one aren't tried in every order" {
  text = "+(a={"b=c=d=e=f=".repeat(40)}!b)!a)"
  expect way_from(0, "+(x=_p=_q=_r=_s=_!x)", text, max_steps: 20_000) is none
}

test "nor are they before two pieces that don't go together" {
  text = "+({"b=c=d=e=f=".repeat(40)}!a)"
  expect ways_of("+(_p=_q=_r=_s=_!s)", text, 20_000, 20_000).is_empty()
}

test "it gives up when it's out of steps, and doesn't guess" {
  // There's one name too few.
  (sample, text) = ("+_a_b_c_d_e_f", "+{"abcde".repeat(4)}")
  expect way_from(0, sample, text) is none
  expect way_from(0, sample, text, max_steps: 1000) fails OutOfSteps {}
}
