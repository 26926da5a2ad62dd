// Remembers the ways that led to no match, so that others like them aren't tried.
//
// The later pieces only depend on where a way ends, on what the names that they share with it stand
// for, and on which other names it has taken. They don't depend on which piece took those, or
// where. So if a source has five calls over and over, six calls are ruled out after each set of
// those names has been tried, and not each choice of five places.
part of ways

// This bounds the memory. When there's no more room, they're all forgotten.
const max_dead_ends = 1 << 16

// A name that a way has taken in the source, and the sample's, if a later piece has that one too.
data Taken { in_source: u32, in_sample: Size? }

// Ways of one size that end in one block, and have taken the same names, have the same state.
data State { size: Size, block: (u32, i32), taken: List<Taken> }

data DeadEnds {
  ways: Map<State, List<Size>> = Map(),
  last_pieces: Map<Size, Size> = Map(),  // This has the last piece that each name is in.
  slow_below: Int,
}

// Remembering would only slow most searches, so it begins once there's been a step for each token.
fn DeadEnds.new(source: Source, steps: Int) -> DeadEnds {
  claim result.ways.is_empty()

  DeadEnds { slow_below: steps - source.ids.size }
}

fn DeadEnds.add(edit self, search: Search, way: [Size], edit steps: Int) {
  proved require @are_for(search), search.is_way(way), search.is_dead_end(way)
  claim @are_for(search)

  if steps >= @slow_below { return }
  if @ways.size >= max_dead_ends { @ways.clear() }
  if @ways.is_empty() { @last_pieces = last_pieces_of(search.pieces) }
  @ways[search.state_of(way, @last_pieces, edit steps)] = copy way
}

fn last_pieces_of(pieces: [SpottedPiece]) -> Map<Size, Size> {
  claim are_last_pieces(result, pieces)

  var last_pieces = Map<Size, Size>()
  for k, piece in pieces {
    for name in piece.names { last_pieces[name.id] = k }
  }

  last_pieces
}

// Returns true if one of them has this way's state, and a gap could skip from its end to this
// one's.
fn DeadEnds.rule_out(self, search: Search, way: [Size], edit steps: Int) -> Bool {
  proved require @are_for(search), search.is_way(way)
  claim if result { search.is_dead_end(way) }

  if @ways.is_empty() or way.size == search.pieces.size { return false }
  state = search.state_of(way, @last_pieces, edit steps)
  dead = @ways.get(state) else return false
  proof search.is_dead_too(dead, way, state)
  search.source.nesting.can_skip(search.end_of(dead), search.end_of(way))
}

fn Search.state_of(self, way: [Size], last_pieces: Map<Size, Size>, edit steps: Int) -> State {
  proved require are_last_pieces(last_pieces, @pieces)
  claim @has_state(way, result)

  var taken = List<Taken>()
  for k, start in way {
    invariant @has_taken(way, k, 0, taken)

    for n, name in @pieces[k].names {
      invariant @has_taken(way, k, n, taken)

      in_sample = if last_pieces[name.id] >= way.size { name.id } else { none }
      taken.push(Taken { in_source: @source.ids[start + name.at], in_sample })
    }
  }

  steps -= taken.size
  taken.sort_by(each => each.in_source)
  taken.dedup()
  (nesting, end) = (@source.nesting, @end_of(way))
  State { size: way.size, block: (nesting.ends[end], nesting.depths[end]), taken }
}
