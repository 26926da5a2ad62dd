// Finds how far a sample can match from some starts, with the best choice of any gaps. The guess
// for a sample with gaps uses this, and so does the last resort, for any sample.
import ./codes { Code }
import ./pattern { Match, Pattern }
import ./positions { Positions }
import ./shortened { Piece }
import ./ways { Search, Source }

// The sample's first `size` tokens match along this way, and no more do along any.
pub data Reach { size: Size, way: List<Size> }

// Returns the best reach that begins from where `known` does to `last_start`, and the first of
// those that tie. `encoded` has the source's codes.
pub fn furthest(
  pieces: [Piece],
  source: Source,
  encoded: [Code],
  known: Reach,
  last_start: Size,
  free_steps: Int,
  edit steps: Int,
) -> Reach {
  // Each piece can only begin within a range, which the places of the one before it give.
  var ranges = List<(Size, Size)>(), places = List<Positions>(), range = (known.way[0], last_start)
  var too_many: Size = 0
  for piece in pieces {
    found = places_of(piece.codes, encoded, range)
    ends = found.all.map(place => Size(place + piece.codes.size))
    ranges.push(range)
    places.push(found)
    too_many += piece.codes.size
    range =
      (ends.first() else break, Int(ends.map(end => source.nesting.ends[end]).max() else break))
  }

  // If some tokens match then so do fewer, so the most can be found by halving.
  var best = copy known
  too_many += 1
  while best.size + 1 < too_many {
    size = (best.size + too_many) / 2
    k = pieces.partition_point(piece => piece.start < size) - 1
    last = pieces[k].up_to(size)
    last_places = places_of(last.codes, encoded, ranges[k])
    spotted = List.filled_by(k, i => pieces[i].at(places[i])) + [last.at(last_places)]
    if Search { pieces: spotted, source }.ways(free_steps, edit steps).first() is some(way) {
      best = Reach { size, way }
    } else {
      too_many = size
    }
  }

  best
}

// Returns where a piece matches by itself, from the first of `range` to the last.
pub fn places_of(piece: [Code], encoded: [Code], range: (Size, Size)) -> Positions {
  (sought, source) = (Pattern(piece), encoded.first_items(range.1 + piece.size))
  var places = Positions(), at = range.0
  while at < source.size {
    if not sought.may_be_at(source, at) {
      at += 1
    } else if sought.codes.size <= pattern.max_short_size {
      places.push(at)
      at += 1
    } else {
      var found = List<Match>()
      at = sought.follow(source, Match { sample: 0, start: at }, edit found)
      for each in found { places.push(each.start) }
    }
  }

  places
}
