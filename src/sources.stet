// Reads the source files on all cores, and has src/tracing.stet trace the samples in them.
import cli
import io
import xxh
import ./bridging { Bridged, Bridger, Collected, Collector }
import ./encoding
import ./grouping { InSource }
import ./matches { Matches }
import ./origins
import ./packed { Packed }
import ./scanning { Scanner }
import ./scopes { Scopes }
import ./search { Searcher }
import ./tracing { Tracer }
import ./verdicts { Verdict }
import ./workers { share_out }

// A file's device and inode.
pub type FileId = (Int, Int)

pub type SampleIsSource { pub file: Text }

pub data Traced { verdicts: List<Verdict>, matches: Matches, bridged: Bridged }

// How to get a source's text again. That of a pipe, or of UTF-16, is kept. A file may change and
// keep its size and time, so it takes a checksum to tell.
type Recall = reread(checksum: u64) | kept(List<u8>)

// Any file that can't be read fails this, since it might have held a sample's match.
pub fn trace(
  tracer: Tracer,
  files: [cli.File],
  scopes: Scopes,
  sample_ids: Set<FileId>,
  max_listed: Int?,
) -> Traced {
  claim if succeeds {
    result.verdicts.size == tracer.samples.size and every i, verdict in result.verdicts {
      verdicts.is_fair(tracer, verdict, i, result.matches, result.bridged)
    }
  }

  // A full match counts in any source, so `scopes` only narrows the search for origins.
  bridger = Bridger(tracer, max_listed)
  (found, bridged, sources) = scan_all(tracer, bridger, files, sample_ids, max_listed)
  so_far = verdicts.of_all(tracer, found, bridged, Map())
  stale = List<Size>.filled_by(so_far.size, i => i).filter(i => so_far[i] is :not_found)
  drifts = origins.find(tracer, stale, scopes, sources)
  Traced { verdicts: verdicts.of_all(tracer, found, bridged, drifts), matches: found, bridged }
}

// The sources, once they've been scanned. Their codes are kept, and their texts are read again.
pub type Sources {
  pub readonly codes: List<Packed>,
  files: [cli.File],
  sample_ids: read Set<FileId>,
  recalls: List<Recall>,
}

// Calls `work` with each item and the text of its source, on all cores.
pub inline fn Sources.with_texts<T: Copy + Owned, R: Copy + Owned, E: Copy>(
  self,
  items: [InSource<T>],
  work: concurrent fn(InSource<T>, [u8]) -> R fails E,
) -> List<R> {
  done = share_out(
    items.size,
    () => List<u8>(),
    (edit buffer, i) => {
      size = @read_again(items[i].source, edit buffer)
      work(items[i], buffer[..size])
    },
    _ => (),
  )

  take done.results
}

// Reads a source into the start of `buffer`, and returns its size. It has to be what was scanned.
pub fn Sources.read_again(self, index: Size, edit buffer: List<u8>) -> Size {
  (file, recall) = (@files[index], @recalls[index])
  if recall is :kept(text) {
    buffer.grow_to(text.size, 0)
    buffer[..text.size].copy_from(text)
    return text.size
  }

  (size, now) = read_source(file, @sample_ids, edit buffer)
  if now != recall { fail io.error(file.path(), :changed) }
  size
}

fn scan_all(
  tracer: Tracer,
  bridger: Bridger,
  files: [cli.File],
  sample_ids: Set<FileId>,
  max_listed: Int?,
) -> (Matches, Bridged, Sources) {
  from files, sample_ids

  searcher = Searcher(tracer.codes)
  scans = share_out(
    files.size,
    () => Scan { scanner: Scanner(tracer, max_listed), collector: Collector(bridger) },
    (edit scan, index) => {
      (size, recall) = read_source(files[index], sample_ids, edit scan.buffer)
      text = scan.buffer[..size]
      encoded = scan.scanner.scan(index, text, tracer, searcher)
      if not bridger.samples.is_empty() {
        scan.collector.search(bridging.File { index, text, encoded }, bridger)
      }

      (encoded, recall)
    },
    scan => (scan.scanner.into_log(), scan.collector.finish()),
  )

  var encoded = List<Packed>(), recalls = List<Recall>()
  encoded.reserve_exact(files.size)
  recalls.reserve_exact(files.size)
  for (its_codes, recall) in take scans.results {
    encoded.push(its_codes)
    recalls.push(recall)
  }

  var found = Matches { logs: [] }, by_core = List<Collected>()
  for (log, collected) in take scans.leftovers {
    found.logs.push(log)
    by_core.push(collected)
  }

  (found, bridger.gather(by_core), Sources { codes: encoded, files, sample_ids, recalls })
}

// A sample that's also a source would match itself, and so would never be out of date.
pub fn refuse_samples(files: [cli.File], sample_ids: Set<FileId>) {
  for file in files {
    if io.stat(file.path()) is some(stat) and sample_ids.has((stat.device, stat.inode)) {
      fail SampleIsSource { file: file.text() }
    }
  }
}

data Scan { scanner: Scanner, collector: Collector, buffer: List<u8> = [] }

// Reads a file into the start of `buffer`, and returns its size.
fn read_source(source: cli.File, sample_ids: Set<FileId>, edit buffer: List<u8>) -> (Size, Recall) {
  // Some files that can't be opened can still be read whole. If not, that says why.
  file = io.open(source.path()) catch _ {
    refuse_samples([source], sample_ids)
    return keep(io.read(source.path()), edit buffer)
  }

  stat = file.stat()
  if sample_ids.has((stat.device, stat.inode)) { fail SampleIsSource { file: source.text() } }
  if stat.kind is :pipe { return keep(file.read_all(), edit buffer) }

  // The files in /proc say that they're empty.
  if stat.kind is :file and stat.size > 0 {
    if buffer.size < stat.size { buffer = List.filled(stat.size + min(stat.size, 1 << 16), 0) }
    size = file.read_at(0, edit buffer[..stat.size])
    if size == stat.size and file.stat() == stat {
      if encoding.is_utf16(buffer[..size]) { return keep(copy buffer[..size], edit buffer) }
      return (size, :reread(xxh.xxh64(buffer[..size])))
    }
  }

  keep(io.read(source.path()), edit buffer)
}

fn keep(take contents: List<u8>, edit buffer: List<u8>) -> (Size, Recall) {
  text = encoding.to_utf8(contents)
  buffer.grow_to(text.size, 0)
  buffer[..text.size].copy_from(text)
  (text.size, :kept(text))
}
