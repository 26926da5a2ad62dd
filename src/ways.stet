// Chooses a place for each piece of a sample, given where each matches by itself.
//
// A *way* lists where the pieces begin. An early choice may give a name a meaning that a later
// piece can't keep, so the search goes back and tries the next. That can take exponential time, so
// it counts its steps: one for each place that it tries, one for each pair of names, and one for
// each name of a way that it remembers or looks up as a dead end.
part dead_ends, proofs/ways

import ./nesting { Nesting }
import ./positions { Positions }

// A name's first use in a piece. `id` is the same for all of its uses in the sample.
pub data Name { at: Size, id: Size }

// A piece, with the places in one source where it matches by itself.
pub data SpottedPiece { size: Size, names: [Name], places: read Positions }

// Two of its names have one id just if they're spelled the same. `uses` has each id's tokens.
pub type Source {
  pub readonly ids: List<u32>,
  pub readonly nesting: Nesting,
  uses: List<Positions>,
}
  claim every at, id in @ids { id < @uses.size and @uses[id].has(at) }

pub fn Source.new(take ids: List<u32>, take nesting: Nesting) -> Source {
  claim result.ids == old ids and identical(result.nesting, old nesting)

  var uses = List.filled(Int(ids.max() else 0) + 1, Positions())
  for at, id in ids { uses[id].push(at) }

  Source { ids, nesting, uses }
}

pub data OutOfSteps {}

pub data Search { pieces: [SpottedPiece], source: read Source }

// Whether the first pieces may begin at these places. Each matches there by itself, each gap skips
// only whole brackets, and a single one-to-one renaming holds across them all.
pub spec fn Search.is_way(self, way: [Size]) -> Bool {
  way.size <= @pieces.size and every k in 0..way.size {
    @pieces[k].places.has(way[k])
      and (k == 0 or @source.nesting.is_balanced(way[k - 1] + @pieces[k - 1].size, way[k]))
      and every j in 0..k {
        agree(@source.ids, @pieces[j].names, way[j], @pieces[k].names, way[k])
      }
  }
}

// Whether two pieces' names are the same in the source just where they are in the sample.
spec fn agree(ids: [u32], names: [Name], start: Int, later: [Name], place: Int) -> Bool {
  opaque
  every one in names {
    every other in later {
      (one.id == other.id) == (ids.get(start + one.at) == ids.get(place + other.at))
    }
  }
}

pub spec fn Search.is_match(self, way: [Size]) -> Bool {
  opaque

  claim if result { way.size == @pieces.size }

  way.size == @pieces.size and @is_way(way)
}

// Whether no match that begins as `way` does has its next piece before `place`.
pub spec fn Search.has_none_before(self, way: [Size], place: Int) -> Bool {
  opaque
  every other: List<Size> {
    if @is_match(other) and way.size < other.size and way.is_prefix_of(other) {
      place <= other[way.size]
    }
  }
}

// Whether it's the match from its start with the shortest first gap, then second, and so on.
pub spec fn Search.is_first_match(self, way: [Size]) -> Bool {
  @is_match(way) and every k in 1..way.size { @has_none_before(way[..k], way[k]) }
}

// Whether these are one match for each place where any begins, in order, and each is the first.
pub spec fn Search.are_all_matches(self, found: [List<Size>]) -> Bool {
  opaque
  (every i, way in found {
    way.size > 0
      and @is_first_match(way)
      and every j in 0..i { found[j].size > 0 and found[j][0] < way[0] }
  })
    and every other: List<Size> {
      if @is_match(other) {
        any way in found { way.first() == other.first() }
      }
    }
}

// Returns the first way from each place of the first piece that has one. It takes up to
// `free_steps` of its own, and if those aren't enough, it begins again with `steps`.
pub fn Search.ways(self, free_steps: Int, edit steps: Int) -> List<List<Size>> {
  claim if succeeds { @are_all_matches(result) }

  var left = free_steps
  @first_ways(edit left) catch OutOfSteps(_) {
    places = @useful_places(edit steps)
    narrowed = Search { pieces: with_places(@pieces, places), source: @source }
    found = narrowed.first_ways(edit steps)
    proof @has_same_matches(narrowed, places, found)
    found
  }
}

// Returns each piece's places from which the rest of the sample matches. If two late pieces don't
// go together, that's then found once, and not for every choice of the pieces before them.
fn Search.useful_places(self, edit steps: Int) -> List<Positions> {
  claim if succeeds { @are_enough(result) }

  var places = @pieces.map(piece => copy piece.places)
  for k in reverse 1..@pieces.size {
    // No place that's part of a match has been dropped.
    invariant @are_enough(places)

    rest = Search { pieces: with_places(@pieces, places)[k..], source: @source }
    found = rest.first_ways(edit steps)
    useful = starts_of(found)
    proof @loses_no_match(places, k, rest, found, useful)
    places[k] = useful
  }

  places
}

fn starts_of(ways: [List<Size>]) -> Positions {
  claim are_starts(result, ways)

  var starts = Positions()
  for way in ways { starts.push(way[0]) }

  starts
}

fn with_places(pieces: [SpottedPiece], places: [Positions]) -> List<SpottedPiece> {
  claim have_places(result, pieces, places)

  List.filled_by(pieces.size, k => SpottedPiece { ..pieces[k], places: places[k] })
}

fn Search.first_ways(self, edit steps: Int) -> List<List<Size>> {
  claim if succeeds { @are_all_matches(result) }

  var found = List<List<Size>>(), dead_ends = DeadEnds(@source, steps)
  starts = @pieces[0].places.all
  for i, start in starts {
    invariant every n, way in found {
      way.size > 0
        and @is_first_match(way)
        and i > 0
        and way[0] <= starts[i - 1]
        and every j in 0..n { found[j].size > 0 and found[j][0] < way[0] }
    }

    invariant every done in 0..i {
      @is_dead_end([Size(starts[done])]) or any way in found { way[0] == starts[done] }
    }

    found.push(@first_way(start, edit dead_ends, edit steps) else continue)
  }

  found
}

// Returns the way from `start` that has the shortest first gap, then the shortest second, and so
// on. The first piece has to match there.
fn Search.first_way(self, start: Size, edit dead_ends: DeadEnds, edit steps: Int) -> List<Size>? {
  proved require @pieces.size > 0, @pieces[0].places.has(start), dead_ends.are_for(self)
  claim dead_ends.are_for(self)
  claim if succeeds {
    if result is some(way) {
      @is_first_match(way) and way.first() == start
    } else {
      @is_dead_end([start])
    }
  }

  var way: List<Size> = [start], from = start + @pieces[0].size
  if dead_ends.rule_out(self, way, edit steps) { return none }

  // The first choices usually work, so it only looks ahead once it has had to go back.
  var looked_ahead = 0
  while way.size < @pieces.size {
    // No match comes before the choices so far, with the next piece at `from`.
    invariant way.first() == start and @is_at(way, from) and dead_ends.are_for(self)

    piece = @pieces[way.size]
    next = @next_place(way, piece, @end_of(way), from, edit steps)
    proof @goes_on(way, from, next)
    if next is some(place) {
      way.push(place)
      from = place + piece.size
      if dead_ends.rule_out(self, way, edit steps) {
        proof @goes_back(way, from)
        from = place + 1
        way.truncate(way.size - 1)
      }

      continue
    }

    stuck = way.size
    loop {
      invariant way.first() == start
        and way.size <= stuck
        and @is_at(way, from)
        and @is_dead_end(way)
        and dead_ends.are_for(self)

      dead_ends.add(self, way, edit steps)
      if way.size == 1 { return none }
      proof @goes_back(way, from)
      from = way[way.size - 1] + 1
      way.truncate(way.size - 1)
      if way.size <= looked_ahead or @may_finish(way, stuck, edit steps) { break }
    }

    looked_ahead = way.size
  }

  way
}

// Where the way's last piece ends.
inline fn Search.end_of(self, way: [Size]) -> Size {
  way[way.size - 1] + @pieces[way.size - 1].size
}

// Returns false if the later pieces have no places, even if their names may clash with each
// other's. That spares the search every choice for some vague pieces that come before one that's
// stale.
fn Search.may_finish(self, way: [Size], stuck: Size, edit steps: Int) -> Bool {
  proved require 0 < way.size <= stuck < @pieces.size
  claim if succeeds and not result { @is_dead_end(way) }

  // It's quicker to rule out the piece where the search was stuck, or to ignore the brackets.
  last = @source.nesting.depths.size
  if @next_agreeing(way, @pieces[stuck], @end_of(way), last, edit steps) is none {
    proof @is_stuck(way, stuck)
    return false
  }

  var from = @end_of(way)
  for k in way.size..@pieces.size {
    next = @next_agreeing(way, @pieces[k], from, last, edit steps)
    proof @ends_later(way, k, from, next)
    from = (next else return false) + @pieces[k].size
  }

  var ends: List<Size> = [@end_of(way)]
  for k in way.size..@pieces.size {
    invariant @ends_among(way, k, ends)

    later = @next_ends(way, @pieces[k], ends, edit steps)
    proof @ends_among_later(way, k, ends, later)
    if later.is_empty() { return false }
    ends = later
  }

  true
}

// Returns where a piece may end, if its gap begins at one of `gaps`. An end is left out if a gap
// could skip to it from the one before.
fn Search.next_ends(
  self,
  way: [Size],
  piece: SpottedPiece,
  gaps: [Size],
  edit steps: Int,
) -> List<Size> {
  claim if succeeds { @has_ends(way, piece, gaps, result) }

  var ends = List<Size>()
  for gap in gaps {
    var from = gap
    while @next_place(way, piece, gap, from, edit steps) is some(place) {
      invariant every done in gap..from {
        if @follows(way, piece, gap, done) { @leads_to(ends, done + piece.size) }
      }

      end = place + piece.size
      if not (ends.last() is some(last) and @source.nesting.can_skip(last, end)) { ends.push(end) }
      from = place + 1
    }
  }

  ends
}

// Returns a piece's first place from `from` on that agrees with the way, and that a gap which
// begins at `gap` can skip to.
fn Search.next_place(
  self,
  way: [Size],
  piece: SpottedPiece,
  gap: Size,
  from: Size,
  edit steps: Int,
) -> Size? {
  require from >= gap
  claim if succeeds { @is_next_place(way, piece, gap, from, result) }

  nesting = @source.nesting
  var at = from
  loop {
    invariant from <= at and every passed in from..at { not @follows(way, piece, gap, passed) }

    place = try @next_agreeing(way, piece, at, nesting.ends[gap], edit steps)
    if nesting.can_skip(gap, place) { return place }
    at = nesting.ends[place] + 1
  }
}

// Returns a piece's first place from `from` to `last` that agrees with the way.
fn Search.next_agreeing(
  self,
  way: [Size],
  piece: SpottedPiece,
  from: Size,
  last: Size,
  edit steps: Int,
) -> Size? {
  claim if succeeds { @is_next_agreeing(way, piece, from, last, result) }

  var at = from
  loop {
    invariant from <= at and every passed in from..at { not @fits(way, piece, passed) }

    if steps <= 0 { fail OutOfSteps {} }
    steps -= 1

    place = try piece.places.first_from(at)
    if place > last { return none }
    at = try @next_chance(way, piece, place, edit steps)
    if at == place { return place }
  }
}

// Returns `place` if the piece's names there agree with those of the way. Otherwise it returns the
// next place where they might.
inline fn Search.next_chance(
  self,
  way: [Size],
  piece: SpottedPiece,
  place: Size,
  edit steps: Int,
) -> Size? {
  claim if result == place { @agrees(way, piece, place) }
  claim if result is some(next) { next >= place }
  claim every passed: Int {
    if passed >= place and @agrees(way, piece, passed) { result is some(next) and next <= passed }
  }

  ids = @source.ids
  for k, start in way {
    for earlier in @pieces[k].names {
      steps -= piece.names.size
      taken = ids[start + earlier.at]
      for name in piece.names {
        if (name.id == earlier.id) == (ids[place + name.at] == taken) { continue }
        if name.id != earlier.id { return place + 1 }
        return try @source.uses[taken].first_from(place + name.at + 1) - name.at
      }
    }
  }

  place
}
