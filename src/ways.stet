// Chooses a place for each piece of a sample that has gaps, given where each matches by itself.
//
// A *way* lists where the pieces begin. An early choice may give a name a meaning that a later
// piece can't keep, so the search goes back and tries the next. That can take exponential time, so
// it counts its steps: one for each place that it tries, and one for each pair of names.
import ./nesting { Nesting }
import ./positions { Positions }

// A name's first use in a piece. `id` is the same for all of its uses in the sample.
pub data Name { at: Size, id: Size }

pub data Piece { size: Size, names: [Name], places: read Positions }

// Two of its names have one id just if they're spelled the same. `uses` has each id's tokens.
pub type Source {
  pub readonly ids: List<u32>,
  pub readonly nesting: Nesting,
  uses: List<Positions>,
}

pub fn Source.new(take ids: List<u32>, take nesting: Nesting) -> Source {
  var uses = List.filled(Int(ids.max() else 0) + 1, Positions())
  for at, id in ids { uses[id].push(at) }
  Source { ids, nesting, uses }
}

pub type OutOfSteps {}

pub data Search { pieces: [Piece], source: read Source }

// Returns the first way from each place of the first piece that has one. It takes up to
// `quick_steps` of its own, and if those aren't enough, it begins again with `steps`.
pub fn Search.ways(self, quick_steps: Int, edit steps: Int) -> List<List<Size>> {
  var left = quick_steps
  @first_ways(edit left) catch OutOfSteps(_) {
    places = @useful_places(edit steps)
    Search { pieces: with_places(@pieces, places), source: @source }.first_ways(edit steps)
  }
}

// Returns each piece's places from which the rest of the sample matches. If two late pieces don't
// go together, that's then found once, and not for every choice of the pieces before them.
fn Search.useful_places(self, edit steps: Int) -> List<Positions> {
  var places = @pieces.map(piece => copy piece.places)
  for k in reverse 1..@pieces.size {
    var useful = Positions()
    rest = Search { pieces: with_places(@pieces, places)[k..], source: @source }
    for way in rest.first_ways(edit steps) { useful.push(way[0]) }
    places[k] = useful
  }

  places
}

fn with_places(pieces: [Piece], places: [Positions]) -> List<Piece> {
  List.filled_by(pieces.size, k => Piece { ..pieces[k], places: places[k] })
}

fn Search.first_ways(self, edit steps: Int) -> List<List<Size>> {
  var found = List<List<Size>>()
  for start in @pieces[0].places.all { found.push(@first_way(start, edit steps) else continue) }
  found
}

// Returns the way from `start` that has the shortest first gap, then the shortest second, and so
// on. The first piece has to match there.
fn Search.first_way(self, start: Size, edit steps: Int) -> List<Size>? {
  var way: List<Size> = [start], from = start + @pieces[0].size

  // The first choices usually work, so it only looks ahead once it has had to go back.
  var looked_ahead = 0
  while way.size < @pieces.size {
    piece = @pieces[way.size]
    if @next_place(way, piece, @end_of(way), from, edit steps) is some(place) {
      way.push(place)
      from = place + piece.size
      continue
    }

    stuck = way.size
    loop {
      if way.size == 1 { return none }
      from = way[way.size - 1] + 1
      way.truncate(way.size - 1)
      if way.size <= looked_ahead or @may_finish(way, stuck, edit steps) { break }
    }

    looked_ahead = way.size
  }

  way
}

// Where the way's last piece ends.
inline fn Search.end_of(self, way: [Size]) -> Size {
  way[way.size - 1] + @pieces[way.size - 1].size
}

// Returns false if the later pieces have no places, even if their names may clash with each
// other's. That spares the search every choice for some vague pieces that come before one that's
// stale.
fn Search.may_finish(self, way: [Size], stuck: Size, edit steps: Int) -> Bool {
  // It's quicker to rule out the piece where the search was stuck, or to ignore the brackets.
  (gap, last) = (@end_of(way), @source.ids.size)
  if @next_agreeing(way, @pieces[stuck], gap, last, edit steps) is none { return false }

  var from = gap
  for piece in @pieces[way.size..] {
    from = (@next_agreeing(way, piece, from, last, edit steps) else return false) + piece.size
  }

  var ends: List<Size> = [gap]
  for piece in @pieces[way.size..] {
    ends = @next_ends(way, piece, ends, edit steps)
    if ends.is_empty() { return false }
  }

  true
}

// Returns where a piece may end, if its gap begins at one of `gaps`. An end is left out if a gap
// could skip to it from the one before.
fn Search.next_ends(self, way: [Size], piece: Piece, gaps: [Size], edit steps: Int) -> List<Size> {
  var ends = List<Size>()
  for gap in gaps {
    var from = gap
    while @next_place(way, piece, gap, from, edit steps) is some(place) {
      end = place + piece.size
      if not (ends.last() is some(last) and @source.nesting.can_skip(last, end)) { ends.push(end) }
      from = place + 1
    }
  }

  ends
}

// Returns a piece's first place from `from` on that agrees with the way, and that a gap which
// begins at `gap` can skip to.
fn Search.next_place(
  self,
  way: [Size],
  piece: Piece,
  gap: Size,
  from: Size,
  edit steps: Int,
) -> Size? {
  nesting = @source.nesting
  var at = from
  loop {
    place = try @next_agreeing(way, piece, at, nesting.ends[gap], edit steps)
    if nesting.can_skip(gap, place) { return place }
    at = nesting.ends[place] + 1
  }
}

// Returns a piece's first place from `from` to `last` that agrees with the way.
fn Search.next_agreeing(
  self,
  way: [Size],
  piece: Piece,
  from: Size,
  last: Size,
  edit steps: Int,
) -> Size? {
  var at = from
  loop {
    if steps <= 0 { fail OutOfSteps {} }
    steps -= 1

    place = try piece.places.first_from(at)
    if place > last { return none }
    at = try @next_chance(way, piece, place, edit steps)
    if at == place { return place }
  }
}

// Returns `place` if the piece's names there agree with those of the way. Otherwise it returns the
// next place where they might.
inline fn Search.next_chance(
  self,
  way: [Size],
  piece: Piece,
  place: Size,
  edit steps: Int,
) -> Size? {
  ids = @source.ids
  for k, start in way {
    for earlier in @pieces[k].names {
      steps -= piece.names.size
      taken = ids[start + earlier.at]
      for name in piece.names {
        if (name.id == earlier.id) == (ids[place + name.at] == taken) { continue }
        if name.id != earlier.id { return place + 1 }
        return try @source.uses[taken].first_from(place + name.at) - name.at
      }
    }
  }

  place
}
