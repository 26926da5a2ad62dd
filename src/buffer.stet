// Numbers and bytes, with junk after them. A number's low three bits say how many more bytes it
// has.
import ./fingerprint { byte_in, loaded_bytes }
import ./naming { row_size }

// Nothing is at position 0, so that can stand for none.
pub data Buffer { bytes: List<u8> = [0], size: Size = 1 }

pub spec fn Buffer.written(self) -> [u8] { @bytes[..min(@size, @bytes.size)] }

pub inline fn Buffer.make_room(edit self, count: Size) {
  claim (old @bytes).is_prefix_of(@bytes)

  if @bytes.size < @size + count + row_size { @bytes.grow_by(count + 4096, 0) }
}

inline fn more_bytes(n: Size) -> Int { (u64(n).bit_width() + 2) / 8 }

inline fn word_of(n: Size) -> u64 { (u64(n) << 3) | u64(more_bytes(n)) }

pub spec fn size_of(n: Size) -> Int {
  opaque

  claim 1 <= result <= 8

  1 + more_bytes(n)
}

pub spec fn has_number(bytes: [u8], at: Int, n: Size) -> Bool {
  opaque

  claim if result { 0 <= at and at + size_of(n) <= bytes.size }

  0 <= at
    and at + size_of(n) <= bytes.size
    and every k in 0..size_of(n) { bytes[at + k] == byte_in(word_of(n), k) }
}

pub inline fn put(edit bytes: [u8], edit at: Size, n: Size) {
  claim at == old at + size_of(n) and at <= bytes.size
  claim has_number(bytes[..at], old at, n)
  claim (old bytes)[..old at].is_prefix_of(bytes[..at])

  bytes.store_le64(at, word_of(n))
  at += 1 + more_bytes(n)
}

pub inline fn next(bytes: [u8], edit at: Size) -> Size {
  claim every n: Size {
    if has_number(bytes, old at, n) { result == n and at == old at + size_of(n) }
  } by {
    reads_back(bytes, old at, n)
  }

  word = bytes.load_le64(at)
  at += 1 + Int(word & 7)
  number_in(word)
}

inline fn number_in(word: u64) -> Int { Int(first_bytes(word, Int(word & 7)) >> 3) }

inline fn first_bytes(word: u64, more: Int) -> u64 { word & (u64.max_value() >> (56 - 8 * more)) }

proof fn reads_back(bytes: [u8], at: Int, n: Size) {
  require has_number(bytes, at, n), at + 8 <= bytes.size
  claim number_in(bytes.load_le64(at)) == n and 1 + Int(bytes.load_le64(at) & 7) == size_of(n)

  loaded_bytes(bytes, at)
  word_has_number(n)
  ignores_junk(bytes.load_le64(at), word_of(n), more_bytes(n))
}

proof fn ignores_junk(word: u64, written: u64, more: Int) {
  require 0 <= more < 8
  claim if every k in 0..8 { k > more or byte_in(word, k) == byte_in(written, k) } {
    first_bytes(word, more) == first_bytes(written, more) and word & 7 == written & 7
  } by bits
}

proof fn word_has_number(n: Size) {
  claim number_in(word_of(n)) == n and Int(word_of(n) & 7) == more_bytes(n) by bits
}

// What's added later leaves a number as it was.
pub proof fn number_stays(bytes: [u8], longer: [u8], at: Int, n: Size) {
  require has_number(bytes, at, n), bytes.is_prefix_of(longer)
  claim has_number(longer, at, n)
}

test "numbers of every size come back" {
  numbers = List.filled_by(57, bits => [(1 << bits) - 1, 1 << bits]).flat_map(pair => copy pair[..])
  var all = Buffer {}, at: Size = 1
  all.make_room(8 * numbers.size)
  for n in numbers { put(edit all.bytes, edit all.size, n) }
  for n in numbers { expect next(all.bytes, edit at) == n }
  expect at == all.size
}
