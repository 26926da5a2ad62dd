// A spelling as two numbers, for the tables that every word and literal is looked up in.

// A short spelling's own bytes, which tell it from all others. A long one only has a hash of some
// of its bytes, and its size.
pub data Fingerprint { low: u64 = 0, high: u64 = 0 }

pub const short_limit = 16

// What a hash is shifted by, to make an index into a table.
pub type Shift = Int where 0 < it < 64

const long_mark: u64 = 0xff << 56

pub inline fn Fingerprint.of(spelling: [u8]) -> Fingerprint {
  size = spelling.size
  if size >= short_limit {
    middle = spelling.load_le64(size / 2 - 4) *% 0x9e37_79b9_7f4a_7c15
    low = spelling.load_le64(0) +% spelling.load_le64(size - 8).rotate_left(29) +% middle
    return Fingerprint { low, high: u64(size) | long_mark }
  }

  low = spelling.first_items(8).load_le64_padded()
  high = spelling[min(size, 8)..].load_le64_padded()

  // Zeros at the end would look like padding.
  if spelling.last() == 0 {
    return Fingerprint { low: low +% high, high: u64(size) | long_mark }
  }

  Fingerprint { low, high }
}

pub inline fn Fingerprint.is_exact(self) -> Bool { @high < long_mark }

// This is 0 if they're equal, and takes no branch.
pub inline fn Fingerprint.difference(self, other: Fingerprint) -> u64 {
  (@low ^ other.low) | (@high ^ other.high)
}

// A table should use the top bits.
pub inline fn Fingerprint.hash(self) -> u64 {
  (@low +% @high.rotate_left(23)) *% 0x9e37_79b9_7f4a_7c15
}

test "an exact fingerprint belongs to one spelling" {
  var spellings = List<List<u8>>()
  for size in 1..=short_limit + 1 {
    spellings.push(List.filled(size, 0))
    for at in 0..size {
      spellings.push(List.filled_by(size, i => if i == at { 0xff } else { 0 }))
    }
  }

  prints = spellings.map(spelling => Fingerprint.of(spelling))
  for i, print in prints {
    expect print.is_exact() == (spellings[i].size < short_limit and spellings[i].last() != 0)
    if print.is_exact() { expect prints.count(other => other == print) == 1 }
  }
}
