// A spelling as two numbers, for the tables that every word and literal is looked up in.

// A short spelling's own bytes, which tell it from all others. A long one only has a hash of some
// of its bytes, and its size.
pub data Fingerprint { low: u64 = 0, high: u64 = 0 }

pub const short_limit = 16

// What a hash is shifted by, to make an index into a table.
pub type Shift = Int where 0 < it < 64

const long_mark: u64 = 0xff << 56

pub inline fn Fingerprint.of(spelling: [u8]) -> Fingerprint {
  claim never panics
  claim result.is_exact() == is_short(spelling)
  claim if is_short(spelling) { result.spells(spelling) }

  size = spelling.size
  if size >= short_limit {
    middle = spelling.load_le64(size / 2 - 4) *% 0x9e37_79b9_7f4a_7c15
    low = spelling.load_le64(0) +% spelling.load_le64(size - 8).rotate_left(29) +% middle
    return Fingerprint { low, high: u64(size) | long_mark }
  }

  low = spelling.first_items(8).load_le64_padded()
  high = spelling[min(size, 8)..].load_le64_padded()

  // Zeros at the end would look like padding.
  if spelling.last() == 0 {
    return Fingerprint { low: low +% high, high: u64(size) | long_mark }
  }

  Fingerprint { low, high }
}

pub inline fn Fingerprint.is_exact(self) -> Bool { @high < long_mark }

// This is 0 if they're equal, and takes no branch.
pub inline fn Fingerprint.difference(self, other: Fingerprint) -> u64 {
  claim (result == 0) == (self == other)

  (@low ^ other.low) | (@high ^ other.high)
}

// A table should use the top bits.
pub inline fn Fingerprint.hash(self) -> u64 {
  (@low +% @high.rotate_left(23)) *% 0x9e37_79b9_7f4a_7c15
}

// Where a table looks for it first.
pub spec fn Fingerprint.home(self, shift: Shift) -> Int {
  opaque

  claim result >= 0

  Int(@hash() >> shift)
}

pub spec fn is_short(spelling: [u8]) -> Bool {
  spelling.size < short_limit and (spelling.size == 0 or spelling[spelling.size - 1] != 0)
}

pub spec fn byte_in(word: u64, k: Int) -> u8 {
  require 0 <= k < 8

  u8.wrap(word >> (8 * k))
}

pub proof fn loaded_bytes(bytes: [u8], at: Int) {
  require 0 <= at, at + 8 <= bytes.size
  claim every k in 0..8 { byte_in(bytes.load_le64(at), k) == bytes[at + k] }
}

pub spec fn Fingerprint.byte(self, k: Int) -> u8 {
  require 0 <= k < short_limit

  if k < 8 { byte_in(@low, k) } else { byte_in(@high, k - 8) }
}

// Whether its bytes are those of a short spelling, and then zeros.
pub spec fn Fingerprint.spells(self, spelling: [u8]) -> Bool {
  opaque
  is_short(spelling) and every k in 0..short_limit { @byte(k) == (spelling.get(k) else 0) }
}

// An exact fingerprint belongs to one spelling.
pub proof fn tells_apart(one: [u8], other: [u8]) {
  claim if Fingerprint.of(one).is_exact() and Fingerprint.of(one) == Fingerprint.of(other) {
    one == other
  }
}

// A short spelling's bytes are its fingerprint, however they were put together.
pub proof fn is_print_of(print: Fingerprint, spelling: [u8]) {
  require print.spells(spelling)
  claim spelling.size < short_limit and print == Fingerprint.of(spelling) and print.is_exact()

  unfold print.spells(spelling)
  other = Fingerprint.of(spelling)

  same_bytes(print.low, other.low)
}

proof fn same_bytes(one: u64, other: u64) {
  claim if every k in 0..8 { byte_in(one, k) == byte_in(other, k) } { one == other } by bits
}

test "an exact fingerprint belongs to one spelling" {
  var spellings = List<List<u8>>()
  for size in 1..=short_limit + 1 {
    spellings.push(List.filled(size, 0))
    for at in 0..size {
      spellings.push(List.filled_by(size, i => if i == at { 0xff } else { 0 }))
    }
  }

  prints = spellings.map(spelling => Fingerprint.of(spelling))
  for i, print in prints {
    expect print.is_exact() == (spellings[i].size < short_limit and spellings[i].last() != 0)
    if print.is_exact() { expect prints.count(other => other == print) == 1 }
  }
}
