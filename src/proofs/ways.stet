// Why the search misses no match, though it leaps over places and looks ahead.
part of ways

spec fn Search.agrees(self, way: [Size], piece: SpottedPiece, place: Int) -> Bool {
  every k in 0..way.size {
    k < @pieces.size and agree(@source.ids, @pieces[k].names, way[k], piece.names, place)
  }
}

spec fn Search.fits(self, way: [Size], piece: SpottedPiece, place: Int) -> Bool {
  piece.places.has(place) and @agrees(way, piece, place)
}

spec fn Search.follows(self, way: [Size], piece: SpottedPiece, gap: Int, place: Int) -> Bool {
  @fits(way, piece, place) and @source.nesting.is_balanced(gap, place)
}

spec fn Search.is_next_agreeing(
  self,
  way: [Size],
  piece: SpottedPiece,
  from: Int,
  last: Int,
  next: Size?,
) -> Bool {
  (if next is some(place) { from <= place <= last and @fits(way, piece, place) })
    and every passed in from..last + 1 {
      if @fits(way, piece, passed) { next is some(place) and place <= passed }
    }
}

spec fn Search.is_next_place(
  self,
  way: [Size],
  piece: SpottedPiece,
  gap: Int,
  from: Int,
  next: Size?,
) -> Bool {
  (if next is some(place) { from <= place and @follows(way, piece, gap, place) })
    and every passed in from..@source.nesting.depths.size {
      if @follows(way, piece, gap, passed) { next is some(place) and place <= passed }
    }
}

spec fn Search.extends(self, other: [Size], way: [Size]) -> Bool {
  @is_match(other) and way.is_prefix_of(other)
}

spec fn Search.is_dead_end(self, way: [Size]) -> Bool {
  opaque
  every other: List<Size> { not @extends(other, way) }
}

// Whether the search has passed no match, on its way to trying the next piece at `from`.
spec fn Search.is_at(self, way: [Size], from: Int) -> Bool {
  opaque

  claim if result { 0 < way.size <= @pieces.size }

  way.size > 0
    and @is_way(way)
    and (every k in 1..way.size { @has_none_before(way[..k], way[k]) })
    and @has_none_before(way, from)
}

proof fn Search.goes_on(self, way: [Size], from: Int, next: Size?) {
  require @is_at(way, from), way.size < @pieces.size
  require @is_next_place(
    way,
    @pieces[way.size],
    way[way.size - 1] + @pieces[way.size - 1].size,
    from,
    next,
  )
  claim if next is some(place) {
    @is_at(way + [place], place + @pieces[way.size].size)
  } else {
    @is_dead_end(way)
  }
}

proof fn Search.goes_back(self, way: [Size], from: Int) {
  spec last = way.size - 1

  require @is_at(way, from), @is_dead_end(way), way.size > 1

  claim @is_at(way[..last], way[last] + 1)
}

proof fn Search.is_stuck(self, way: [Size], stuck: Int) {
  require 0 < way.size <= stuck < @pieces.size
  require @is_next_agreeing(
    way,
    @pieces[stuck],
    way[way.size - 1] + @pieces[way.size - 1].size,
    @source.nesting.depths.size,
    none,
  )
  claim @is_dead_end(way)
}

// Whether each match that begins as `way` does has reached `from` before piece `k`.
spec fn Search.ends_after(self, way: [Size], k: Int, from: Int) -> Bool {
  0 < k <= @pieces.size and every other: List<Size> {
    if @extends(other, way) { from <= other[k - 1] + @pieces[k - 1].size }
  }
}

proof fn Search.ends_later(self, way: [Size], k: Int, from: Int, next: Size?) {
  require 0 < way.size <= k < @pieces.size, @ends_after(way, k, from)
  require @is_next_agreeing(way, @pieces[k], from, @source.nesting.depths.size, next)
  claim if next is some(place) {
    @ends_after(way, k + 1, place + @pieces[k].size)
  } else {
    @is_dead_end(way)
  }
}

// Whether a gap could skip to `end` from one of `ends`.
spec fn Search.leads_to(self, ends: [Size], end: Int) -> Bool {
  any one in ends { one == end or @source.nesting.is_balanced(one, end) }
}

spec fn Search.has_ends(
  self,
  way: [Size],
  piece: SpottedPiece,
  gaps: [Size],
  ends: [Size],
) -> Bool {
  every gap in gaps {
    every place in 0..@source.nesting.depths.size {
      if @follows(way, piece, gap, place) { @leads_to(ends, place + piece.size) }
    }
  }
}

spec fn Search.ends_among(self, way: [Size], k: Int, ends: [Size]) -> Bool {
  0 < k <= @pieces.size and every other: List<Size> {
    if @extends(other, way) { @leads_to(ends, other[k - 1] + @pieces[k - 1].size) }
  }
}

proof fn Search.ends_among_later(self, way: [Size], k: Int, ends: [Size], later: [Size]) {
  require 0 < way.size <= k < @pieces.size, @ends_among(way, k, ends)
  require @has_ends(way, @pieces[k], ends, later)
  claim @ends_among(way, k + 1, later) and if later.is_empty() { @is_dead_end(way) }
}

spec fn are_starts(starts: Positions, ways: [List<Size>]) -> Bool {
  starts.all.size == ways.size and every i, way in ways { way.size > 0 and starts.all[i] == way[0] }
}

// Whether these are the same pieces, at other places.
spec fn have_places(changed: [SpottedPiece], pieces: [SpottedPiece], places: [Positions]) -> Bool {
  changed.size == pieces.size and every k, piece in changed {
    k < places.size
      and piece.size == pieces[k].size
      and piece.names == pieces[k].names
      and piece.places.all == places[k].all
  }
}

// Whether these are some of each piece's places, and have all that are part of a match.
spec fn Search.are_enough(self, places: [Positions]) -> Bool {
  places.size == @pieces.size
    and (every k, its_places in places {
      every place in its_places.all { @pieces[k].places.has(place) }
    })
    and every other: List<Size> {
      if @is_match(other) {
        every k, its_places in places { its_places.has(other[k]) }
      }
    }
}

proof fn Search.loses_no_match(
  self,
  places: [Positions],
  k: Int,
  rest: Search,
  found: [List<Size>],
  useful: Positions,
) {
  require @are_enough(places), 0 < k < @pieces.size, identical(rest.source, @source)
  require have_places(rest.pieces, @pieces[k..], places[k..])
  require rest.are_all_matches(found), are_starts(useful, found)
  claim @are_enough(places.with_item_at(k, useful))

  prove every other: List<Size> {
    if @is_match(other) { useful.has(other[k]) }
  } by {
    prove rest.is_way(other[k..])
  }
}

proof fn Search.has_same_matches(self, narrowed: Search, places: [Positions], found: [List<Size>]) {
  require @are_enough(places), have_places(narrowed.pieces, @pieces, places)
  require identical(narrowed.source, @source), narrowed.are_all_matches(found)
  claim @are_all_matches(found)

  prove every other: List<Size> { @is_match(other) == narrowed.is_match(other) }
}

spec fn are_last_pieces(last_pieces: Map<Size, Size>, pieces: [SpottedPiece]) -> Bool {
  every k, piece in pieces {
    every name in piece.names { last_pieces.get(name.id) is some(last) and k <= last }
  }
}

// Whether a name of the piece at `start`, in a way of this size, is the one that's taken.
spec fn Search.takes(self, size: Int, start: Int, name: Name, taken: Taken) -> Bool {
  @source.ids.get(start + name.at) == taken.in_source
    and if taken.in_sample is some(id) {
      id == name.id
    } else {
      every k in size..@pieces.size {
        every later in @pieces[k].names { later.id != name.id }
      }
    }
}

// Whether these are just the names that a way takes before name `n` of piece `k`.
spec fn Search.has_taken(self, way: [Size], k: Int, n: Int, all: [Taken]) -> Bool {
  (every j, piece in @pieces {
    every i, name in piece.names {
      if j < way.size and (j < k or (j == k and i < n)) {
        any taken in all { @takes(way.size, way[j], name, taken) }
      }
    }
  })
    and every taken in all {
      any j, piece in @pieces {
        j < way.size and any name in piece.names { @takes(way.size, way[j], name, taken) }
      }
    }
}

spec fn Search.has_state(self, way: [Size], state: State) -> Bool {
  state.size == way.size > 0 and @has_taken(way, way.size, 0, state.taken)
}

spec fn DeadEnds.are_for(self, search: Search) -> Bool {
  opaque
  (@ways.is_empty() or are_last_pieces(@last_pieces, search.pieces)) and every state, way in @ways {
    search.is_way(way) and search.is_dead_end(way) and search.has_state(way, state)
  }
}

// If a match began as `way` does, the rest of it would finish `dead` too.
proof fn Search.is_dead_too(self, dead: [Size], way: [Size], state: State) {
  spec last = way.size - 1

  require @is_way(dead), @is_dead_end(dead), @has_state(dead, state), @has_state(way, state)
  require way.size < @pieces.size

  claim @is_dead_end(way)
    or not @source.nesting.is_balanced(
      dead[last] + @pieces[last].size,
      way[last] + @pieces[last].size,
    )

  prove every other: List<Size> {
    if @extends(other, way)
        and @source.nesting.is_balanced(
          dead[last] + @pieces[last].size,
          way[last] + @pieces[last].size,
        ) {
      @extends(dead + other[way.size..], dead)
    }
  } by {
    prove every j in 0..way.size {
      every k in way.size..other.size {
        agree(@source.ids, @pieces[j].names, dead[j], @pieces[k].names, other[k])
      }
    } by {
      @agrees_too(dead, j, way, state, k, other[k])
    }
  }
}

proof fn Search.agrees_too(
  self,
  dead: [Size],
  j: Int,
  way: [Size],
  state: State,
  k: Int,
  place: Int,
) {
  require @has_state(dead, state), @has_state(way, state), 0 <= j < way.size <= k < @pieces.size
  require @agrees(way, @pieces[k], place)
  claim agree(@source.ids, @pieces[j].names, dead[j], @pieces[k].names, place)

  prove every taken in state.taken {
    every later in @pieces[k].names {
      (taken.in_sample == later.id) == (@source.ids.get(place + later.at) == taken.in_source)
    }
  }
}
