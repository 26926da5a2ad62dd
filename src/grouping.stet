// How the searches for origins divide their work by source.
import ./packed { Packed }

// What some of the samples have in one source.
pub data InSource<T> { source: Size, by_sample: List<(Size, T)> }

// Each item is a source, a sample and what it has there. The result is in the order of the sources.
pub fn by_source<T: Copy + Owned>(items: [(Size, Size, T)]) -> List<InSource<T>> {
  items.sorted_by(item => item.0).chunks_by(item => item.0).map(group => InSource<T> {
    source: group[0].0,
    by_sample: group.map(item => (item.1, item.2)),
  })
}

// Cuts the sources into ranges, which grow as the seeds get fewer.
pub fn parts_of(sources: [Packed]) -> List<(Size, Size)> {
  var parts = List<(Size, Size)>(), start: Size = 0, before = 0, size = 0
  for i, source in sources {
    size += source.size
    if size < (before / 32).clamp(20_000, 400_000) and i + 1 < sources.size { continue }
    parts.push((start, i + 1))
    (start, before, size) = (i + 1, before + size, 0)
  }

  parts
}
