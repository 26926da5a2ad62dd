// A spelling as two numbers, for the tables that every word and literal is looked up in.

// A short spelling's own bytes, which tell it from all others. A long one only has a hash of some
// of its bytes, and its size.
pub data Fingerprint { low: u64 = 0, high: u64 = 0 }

pub const short_limit = 16

pub type ShortSize = Int where 0 <= it < short_limit

// What a hash is shifted by, to make an index into a table.
pub type Shift = Int where 0 < it < 64

const long_mark: u64 = 0xff << 56

pub inline fn Fingerprint.of(spelling: [u8]) -> Fingerprint {
  size = spelling.size
  if size >= short_limit {
    middle = spelling.load_le64(size / 2 - 4) *% 0x9e37_79b9_7f4a_7c15
    low = spelling.load_le64(0) +% spelling.load_le64(size - 8).rotate_left(29) +% middle
    return Fingerprint { low, high: u64(size) | long_mark }
  }

  low = spelling.first_items(8).load_le64_padded()
  Fingerprint { low, high: spelling[min(size, 8)..].load_le64_padded() | (u64(size) << 56) }
}

const low_masks = masks_after(0)
const high_masks = masks_after(8)

// For each size, the bits of a spelling's eight bytes from `first` on.
fn masks_after(first: Size) -> [u64; short_limit] {
  var masks = [u64(0); short_limit]
  for size in first + 1..short_limit {
    masks[size] = u64.max_value() >> (64 - 8 * min(size - first, 8))
  }

  masks
}

// Returns the fingerprint of `ahead[..size]`, without a branch.
pub inline fn Fingerprint.of_start(ahead: [u8], size: ShortSize) -> Fingerprint {
  require ahead.size == short_limit

  Fingerprint {
    low: ahead.load_le64(0) & low_masks[size],
    high: (ahead.load_le64(8) & high_masks[size]) | (u64(size) << 56),
  }
}

pub inline fn Fingerprint.is_exact(self) -> Bool { @high < long_mark }

// This is 0 if they're equal, and takes no branch.
pub inline fn Fingerprint.difference(self, other: Fingerprint) -> u64 {
  (@low ^ other.low) | (@high ^ other.high)
}

// A table should use the top bits.
pub inline fn Fingerprint.hash(self) -> u64 {
  (@low +% @high.rotate_left(23)) *% 0x9e37_79b9_7f4a_7c15
}

test "both ways give one fingerprint" (ahead: [u8; short_limit], size: ShortSize) {
  expect Fingerprint.of_start(ahead, size) == Fingerprint.of(ahead[..size])
}

test "an exact fingerprint belongs to one spelling" {
  var spellings = List<List<u8>>()
  for size in 1..=short_limit + 1 {
    spellings.push(List.filled(size, 0))
    for at in 0..size {
      spellings.push(List.filled_by(size, i => if i == at { 0xff } else { 0 }))
    }
  }

  prints = spellings.map(spelling => Fingerprint.of(spelling))
  for i, print in prints {
    expect print.is_exact() == (spellings[i].size < short_limit)
    if print.is_exact() { expect prints.count(other => other == print) == 1 }
  }
}
