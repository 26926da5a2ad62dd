// Reads the source files on all cores: each of them once, and then again if its text is needed.
import cli
import io
import xxh
import ./grouping { InSource }
import ./packed { Packed }
import ./workers { share_out }
import ./encoding

// A file's device and inode.
pub type FileId = (Int, Int)

pub type SampleIsSource { pub file: Text }

// How to get a source's text again. That of a pipe, or of UTF-16, is kept. A file may change and
// keep its size and time, so it takes a checksum to tell.
type Recall = reread(checksum: u64) | kept(List<u8>)

// The sources, once they've all been read. Their codes are kept, and their texts are read again.
pub type Sources {
  pub readonly codes: List<Packed>,
  files: [cli.File],
  sample_ids: read Set<FileId>,
  recalls: List<Recall>,
}

// Calls `encode` with each source's index and text, and with a state that its core has from
// `start`. Each core gets its sources in order. This also returns what `finish` keeps of each
// state.
pub inline fn read_all<S: Owned, L: Copy + Owned>(
  files: [cli.File],
  sample_ids: Set<FileId>,
  start: concurrent fn() -> S,
  encode: concurrent fn(edit S, Size, [u8]) -> Packed,
  finish: concurrent fn(take S) -> L,
) -> (Sources, List<L>) {
  from files, sample_ids

  done = share_out(
    files.size,
    () => (start(), List<u8>()),
    (edit state, index) => {
      (size, recall) = read_source(files[index], sample_ids, edit state.1)
      (encode(edit state.0, index, state.1[..size]), recall)
    },
    state => finish(take state.0),
  )

  var encoded = List<Packed>(), recalls = List<Recall>()
  encoded.reserve_exact(files.size)
  recalls.reserve_exact(files.size)
  for (its_codes, recall) in take done.results {
    encoded.push(its_codes)
    recalls.push(recall)
  }

  (Sources { codes: encoded, files, sample_ids, recalls }, take done.leftovers)
}

// Calls `work` with each item and the text of its source, on all cores.
pub inline fn Sources.with_texts<T: Copy + Owned, R: Copy + Owned, E: Copy>(
  self,
  items: [InSource<T>],
  work: concurrent fn(InSource<T>, [u8]) -> R fails E,
) -> List<R> {
  done = share_out(
    items.size,
    () => List<u8>(),
    (edit buffer, i) => {
      size = @read_again(items[i].source, edit buffer)
      work(items[i], buffer[..size])
    },
    _ => (),
  )

  take done.results
}

// Reads a source into the start of `buffer`, and returns its size. It has to be what was encoded.
pub fn Sources.read_again(self, index: Size, edit buffer: List<u8>) -> Size {
  (file, recall) = (@files[index], @recalls[index])
  if recall is :kept(text) {
    buffer.grow_to(text.size, 0)
    buffer[..text.size].copy_from(text)
    return text.size
  }

  (size, now) = read_source(file, @sample_ids, edit buffer)
  if now != recall { fail io.error(file.path(), :changed) }
  size
}

// A sample that's also a source would match itself, and so would never be out of date.
pub fn refuse_samples(files: [cli.File], sample_ids: Set<FileId>) {
  for file in files {
    if io.stat(file.path()) is some(stat) and sample_ids.has((stat.device, stat.inode)) {
      fail SampleIsSource { file: file.text() }
    }
  }
}

// Reads a file into the start of `buffer`, and returns its size.
fn read_source(source: cli.File, sample_ids: Set<FileId>, edit buffer: List<u8>) -> (Size, Recall) {
  // Some files that can't be opened can still be read whole. If not, that says why.
  file = io.open(source.path()) catch _ {
    refuse_samples([source], sample_ids)
    return keep(io.read(source.path()), edit buffer)
  }

  stat = file.stat()
  if sample_ids.has((stat.device, stat.inode)) { fail SampleIsSource { file: source.text() } }
  if stat.kind is :pipe { return keep(file.read_all(), edit buffer) }

  // The files in /proc say that they're empty.
  if stat.kind is :file and stat.size > 0 {
    if buffer.size < stat.size { buffer = List.filled(stat.size + min(stat.size, 1 << 16), 0) }
    size = file.read_at(0, edit buffer[..stat.size])
    if size == stat.size and file.stat() == stat {
      if encoding.is_utf16(buffer[..size]) { return keep(copy buffer[..size], edit buffer) }
      return (size, :reread(xxh.xxh64(buffer[..size])))
    }
  }

  keep(io.read(source.path()), edit buffer)
}

fn keep(take contents: List<u8>, edit buffer: List<u8>) -> (Size, Recall) {
  text = encoding.to_utf8(contents)
  buffer.grow_to(text.size, 0)
  buffer[..text.size].copy_from(text)
  (text.size, :kept(text))
}
