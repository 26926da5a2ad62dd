// Finds the windows of a source that may be among some wanted ones.
import masks
import ./packed { first_name }
import ./rolling { Width, narrowed, roll }

// A wanted window. `head` has its first few packed bytes.
pub data Window { hash: u64, head: [u8; max_sieve_width] }

pub fn Window.of(bytes: [u8]) -> Window {
  var head = [u8(0); max_sieve_width]
  for i, byte in bytes.first_items(max_sieve_width) { head[i] = byte }
  Window { hash: rolling.hash_of(bytes), head }
}

// It has a bit for each wanted hash, which spares most windows a lookup.
pub type Filter {
  pub readonly width: Width,
  words: List<u64>,
  shift: Int where 0 < it <= 58,
  sieve: Sieve?,
}

pub fn Filter.new(width: Width, windows: [Window]) -> Filter {
  // A large filter lets more through, so as to stay in the cache.
  bits_per_window = if windows.size < 16_384 { 64 } else { 32 }
  index_bits = u64(max(windows.size, 64) * bits_per_window).bit_width()
  var words = List.filled((1 << index_bits) / 64, u64(0))
  for window in windows {
    bit = window.hash >> (64 - index_bits)
    words[Int(bit / 64)] |= u64(1) << Int(bit % 64)
  }

  is_few = width <= max_sieve_width and windows.size <= max_sieve_windows
  Filter {
    width,
    words,
    shift: 64 - index_bits,
    sieve: if is_few { Sieve(width, windows) } else { none },
  }
}

// The start of a window, and its hash.
pub data Hit { start: Size, hash: u64 }

const batch_size = 2048

// Scratch space for `each_batch`.
pub type Sweep {
  hashes: [u64; 64] = [0; 64],
  hits: [Hit; batch_size] = [Hit { start: 0, hash: 0 }; batch_size],
}

pub fn Sweep.new() -> Sweep { Sweep {} }

// Calls `visit` with every wanted window and a few others, in order. They come many at a time, so
// that it can fetch what it needs for them all at once.
pub inline fn Filter.each_batch(self, bytes: [u8], edit sweep: Sweep, visit: fn([Hit])) {
  window_count = bytes.size - @width + 1
  for first in 0..window_count by batch_size {
    count = @scan(bytes, first, min(first + batch_size, window_count), edit sweep)
    visit(sweep.hits[..count])
  }
}

// Puts the hits that start from `first` to `end` in `sweep`, and returns how many there are.
simd fn Filter.scan(self, bytes: [u8], first: Size, end: Size, edit sweep: Sweep) -> Size {
  (words, shift, width) = (@words[..], @shift, @width)
  var at = first, count: Size = 0
  if @sieve is some(sieve) { (at, count) = @sift(sieve, bytes, first, end, edit sweep) }

  var hash: u64 = 0
  for byte in bytes[at..at + width - 1] { hash = roll(hash, byte) }
  while at + 64 <= end {
    row = bytes[at + width - 1..][..64]
    var passed = if width == rolling.max_width {
      roll_row(row, rolling.max_width, words, shift, edit hash, edit sweep.hashes)
    } else {
      roll_row(row, width, words, shift, edit hash, edit sweep.hashes)
    }

    while passed != 0 {
      k = masks.first_set_bit(passed)
      sweep.hits[count] = Hit { start: at + k, hash: sweep.hashes[k] }
      passed = masks.clear_first_set_bit(passed)
      count += 1
    }

    at += 64
  }

  for start in at..end {
    hash = roll(hash, bytes[start + width - 1])
    sweep.hits[count] = Hit { start, hash: narrowed(hash, width) }
    count += Int(has_bit(words, narrowed(hash, width) >> shift))
  }

  count
}

// Rolls the hash over the bytes that end 64 windows, and returns a bit for each that passes.
inline fn roll_row(
  row: [u8],
  width: Width,
  words: [u64],
  shift: Int,
  edit hash: u64,
  edit hashes: [u64; 64],
) -> u64 {
  require row.size == 64, 0 < shift <= 58

  var passed: u64 = 0
  for first in 0..64 by 16 {
    for k in 0..16 {
      hash = roll(hash, row[first + k])
      window = narrowed(hash, width)
      hashes[first + k] = window
      passed = (passed <<% 1) +% has_bit(words, window >> shift)
    }
  }

  passed.reverse_bits()
}

inline fn has_bit(words: [u64], bit: u64) -> u64 { (words[Int(bit / 64)] >> Int(bit % 64)) & 1 }

// A few short samples would cost as much as all the others, with a pass of the hash for each width.
// So when few narrow windows are wanted, the hash skips what a vector test rules out. That makes
// three bytes from each window, and has a set of those that the wanted ones make.
data Sieve { sets: [[u8; 32]; 3], kept: [u8; max_sieve_width] }

const max_sieve_width = 4
const max_sieve_windows = 128

const single_bits: [u8; 8] = [1, 2, 4, 8, 16, 32, 64, 128]

fn Sieve.new(width: Width, windows: [Window]) -> Sieve {
  var sieve = Sieve { sets: [[0; 32]; 3], kept: [0; max_sieve_width] }
  sieve.kept[..width].fill(0xff)
  for window in windows {
    [a, b, c, d] = window.head
    (x, y, z) = sieve.mix(a, b, c, d)
    for i, byte in [x, y, z] { sieve.sets[i][byte >> 3] |= single_bits[byte & 7] }
  }

  sieve
}

inline fn Sieve.mix(self, first: u8, second: u8, third: u8, fourth: u8) -> (u8, u8, u8) {
  a = min(first, first_name)
  b = (if second > first_name + 1 { first_name } else { second }) & @kept[1]
  c = (if third > first_name + 2 { first_name } else { third }) & @kept[2]
  d = (if fourth > first_name + 3 { first_name } else { fourth }) & @kept[3]
  x = triple(triple(triple(a) +% b) ^ c) +% d
  y = triple(triple(triple(d) ^ c) +% b) ^ a
  (x, y, triple(x) +% y)
}

inline fn triple(byte: u8) -> u8 { byte +% byte +% byte }

inline fn is_in(set: [u8; 32], byte: u8) -> Bool { set[byte >> 3] & single_bits[byte & 7] != 0 }

// Does what `scan` does, as far as there are whole rows. Returns where it stopped, and the count.
simd fn Filter.sift(
  self,
  sieve: Sieve,
  bytes: [u8],
  first: Size,
  end: Size,
  edit sweep: Sweep,
) -> (Size, Size) {
  (x_set, y_set, z_set) = (sieve.sets[0], sieve.sets[1], sieve.sets[2])
  var at = first, count: Size = 0
  while at + 64 <= end and at + 64 + max_sieve_width <= bytes.size {
    row = bytes[at..][..64 + max_sieve_width]
    var passed = masks.bitmask_x64(k => {
      (x, y, z) = sieve.mix(row[k], row[k + 1], row[k + 2], row[k + 3])
      is_in(x_set, x) & is_in(y_set, y) & is_in(z_set, z)
    })

    while passed != 0 {
      start = at + masks.first_set_bit(passed)
      hash = rolling.hash_of(bytes[start..][..@width])
      sweep.hits[count] = Hit { start, hash }
      count += Int(has_bit(@words, hash >> @shift))
      passed = masks.clear_first_set_bit(passed)
    }

    at += 64
  }

  (at, count)
}
