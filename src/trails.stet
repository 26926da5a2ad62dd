// Finds the sources that have most of a stale sample with gaps, and its runs in each.
//
// Whether two runs are a gap apart depends on the brackets between them, which takes the source's
// text. So this only draws up a short list, and src/linking.stet chains the runs.
import parallel
import ./grouping { parts_of }
import ./packed { Packed }
import ./rolling { Width }
import ./runs { Run }
import ./seeds { Hit, Outlined, Seeds, width_for }
import ./shortened { Piece }

const max_trails = 16

// The wanted windows are brought up to date after this many parts of the sources.
const refresh_gap = 16

// A sample's runs in one source, each within a piece. Together they cover this many of its tokens.
pub data Trail { source: Size, runs: List<Run>, covered: Size }

// Returns each sample's best trails. Of those that tie, the first are kept.
pub fn best_trails(samples: [[Piece]], sources: [Packed]) -> List<List<Trail>> {
  sought = List.filled_by(rolling.max_width, i => i + 1).filter_map(width => Sought(width, samples))
  var places = sought.map(each => each.seeds.no_places())
  var best = List.filled(samples.size, List<Trail>())
  for parts in parts_of(sources).chunks(refresh_gap) {
    wanted = List.filled_by(sought.size, i => sought[i].seeds.wanted(places[i]))
    var hits = parallel.map(parts, ((start, end)) => {
      List.filled_by(sought.size, i => sought[i].seeds.find(wanted[i], sources[start..end]))
    })

    for edit in_part in hits {
      for i, edit by_source in in_part {
        for edit in_source in by_source { places[i].admit(edit in_source) }
      }
    }

    for in_part in take parallel.filled_by(
      parts.size,
      i => trails_in(sources, parts[i], sought, hits[i]),
    ) {
      for (sample, trail) in take in_part {
        at = best[sample].partition_point(other => other.covered >= trail.covered)
        best[sample].insert(at, trail)
        best[sample].truncate(max_trails)
      }
    }
  }

  best
}

// The pieces that are looked for by windows of one width, with each one's sample and start.
data Sought { outlined: List<Outlined>, owners: List<(Size, Size)>, seeds: Seeds }

// Returns none if no piece has this width. A piece has that of a sample of its size, and one that's
// shorter than that isn't looked for, unless its sample has none longer.
fn Sought.new(width: Width, samples: [[Piece]]) -> Sought? {
  var outlined = List<Outlined>(), owners = List<(Size, Size)>()
  for i, pieces in samples {
    longest = pieces.map(piece => piece.codes.size).max() else continue
    for piece in pieces {
      if min(width_for(piece.codes.size), longest) != width or piece.codes.size < width { continue }

      outlined.push(Outlined(packed.of(piece.codes)))
      owners.push((i, piece.start))
    }
  }

  if outlined.is_empty() {
    none
  } else {
    Sought { seeds: Seeds(width, outlined), outlined, owners }
  }
}

// Returns samples with their trails in a part of the sources, in the order of those.
fn trails_in(
  sources: [Packed],
  part: (Size, Size),
  sought: [Sought],
  hits: [List<List<Hit>>],
) -> List<(Size, Trail)> {
  var found = Map<(Size, Size), List<Run>>()
  for i, each in sought {
    least_scores = List.filled(each.outlined.size, 1)
    in_part = sources[part.0..part.1]
    runs.each_cluster(
      each.outlined,
      least_scores,
      each.seeds,
      in_part,
      hits[i],
      (piece, source, all) => {
        (sample, start) = each.owners[piece]
        edit its_runs = found.get_or_insert((part.0 + source, sample), [])
        for run in all {
          its_runs.push(Run { ..run, in_sample: start + run.in_sample })
        }

        1
      },
    )
  }

  var trails = found.map(((source, sample), all) => {
    (sample, Trail { source, runs: all, covered: covered_by(all) })
  })

  trails.sort_by_int(((_, trail)) => trail.source)
  trails
}

fn covered_by(all: [Run]) -> Size {
  var covered: Size = 0, end: Size = 0
  for run in all.sorted_by(each => each.in_sample) {
    covered += max(run.in_sample + run.size - max(run.in_sample, end), 0)
    end = max(end, run.in_sample + run.size)
  }

  covered
}
