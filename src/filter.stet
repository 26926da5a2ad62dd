// Finds the windows of a source that may be among some wanted ones.
part proofs/filter

import masks
import ./packed { first_name }
import ./rolling { Width, has_rolled, narrowed, roll, window_hash }

// A wanted window. `head` has its first few packed bytes.
pub data Window { hash: u64, head: [u8; max_sieve_width] }

pub fn Window.of(bytes: [u8]) -> Window {
  claim result.is_at(bytes, 0, bytes.size)

  var head = [u8(0); max_sieve_width]
  for i, byte in bytes.first_items(max_sieve_width) { head[i] = byte }
  Window { hash: rolling.hash_of(bytes), head }
}

// Whether it can't be told from the window at `start`.
pub spec fn Window.is_at(self, bytes: [u8], start: Int, width: Int) -> Bool {
  0 <= start <= bytes.size - width
    and @hash == window_hash(bytes, start, width)
    and every i in 0..min(width, max_sieve_width) {
      rolling.cut(@head[i], i) == rolling.cut(bytes[start + i], i)
    }
}

// It has a bit for each wanted hash, which spares most windows a lookup.
pub type Filter {
  pub readonly width: Width,
  words: List<u64>,
  shift: Int where 0 < it <= 58,
  sieve: Sieve?,
  pub readonly wanted: ProofOnly<List<Window>>,
}
  claim every window in @wanted { is_set(@words, window.hash >> @shift) }
  claim if @sieve is some(sieve) {
    sieve.is_for(@width) and every window in @wanted { sieve.has(window.head) }
  }

pub fn Filter.new(width: Width, windows: [Window]) -> Filter {
  claim result.width == width and result.wanted == windows

  // A large filter lets more through, so as to stay in the cache.
  bits_per_window = if windows.size < 16_384 { 64 } else { 32 }
  index_bits = u64(max(windows.size, 64) * bits_per_window).bit_width()
  var words = List.filled((1 << index_bits) / 64, u64(0))
  for window in windows { set_bit(edit words, window.hash >> (64 - index_bits)) }

  is_few = width <= max_sieve_width and windows.size <= max_sieve_windows
  Filter {
    width,
    words,
    shift: 64 - index_bits,
    sieve: if is_few { Sieve(width, windows) } else { none },
    wanted: proof_only(windows),
  }
}

inline fn set_bit(edit words: [u64], bit: u64) {
  claim is_set(words, bit)
  claim every other: u64 {
    if is_set(old words, other) { is_set(words, other) }
  }

  words[Int(bit / 64)] |= u64(1) << Int(bit % 64)
}

spec fn is_set(words: [u64], bit: u64) -> Bool {
  bit / 64 < words.size and has_bit(words[Int(bit / 64)], Int(bit % 64))
}

pub spec fn Filter.wants(self, bytes: [u8], start: Int) -> Bool {
  opaque
  any window in @wanted { window.is_at(bytes, start, @width) }
}

// Whether these are windows from `first` to `end`, in order, among which is every wanted one.
pub spec fn Filter.are_hits(self, hits: [Hit], bytes: [u8], first: Int, end: Int) -> Bool {
  opaque
  first <= end
    and (every i, hit in hits {
      first <= hit.start < end
        and hit.hash == window_hash(bytes, hit.start, @width)
        and every j in 0..i { hits[j].start < hit.start }
    })
    and every start in first..end {
      if @wants(bytes, start) {
        any hit in hits { hit.start == start }
      }
    }
}

// The start of a window, and its hash.
pub data Hit { start: Size, hash: u64 }

pub const batch_size = 2048

// Scratch space for `scan`.
pub type Sweep {
  hashes: [u64; 64] = [0; 64],
  pub readonly hits: [Hit; batch_size] = [Hit { start: 0, hash: 0 }; batch_size],
}

pub fn Sweep.new() -> Sweep { Sweep {} }

// Calls `visit` with every wanted window and a few others, in order. They come many at a time, so
// that it can fetch what it needs for them all at once.
pub inline fn Filter.each_batch(self, bytes: [u8], edit sweep: Sweep, visit: fn([Hit])) {
  window_count = bytes.size - @width + 1
  for first in 0..window_count by batch_size {
    count = @scan(bytes, first, min(first + batch_size, window_count), edit sweep)
    visit(sweep.hits[..count])
  }
}

// Puts the hits that start from `first` to `end` in `sweep`, and returns how many there are.
pub simd fn Filter.scan(self, bytes: [u8], first: Size, end: Size, edit sweep: Sweep) -> Size {
  require first <= end
  claim result <= batch_size and @are_hits(sweep.hits[..result], bytes, first, end)

  (words, shift, width) = (@words[..], @shift, @width)
  var at = first, count: Size = 0
  if @sieve is some(sieve) { (at, count) = @sift(sieve, bytes, first, end, edit sweep) }

  var hash: u64 = 0
  spec begun = at
  for i, byte in bytes[at..at + width - 1] {
    invariant has_rolled(hash, bytes, begun, begun + i)

    hash = roll(hash, byte)
  }

  while at + 64 <= end {
    // The hash has rolled up to here, and every wanted window so far is a hit.
    invariant begun <= at <= end and has_rolled(hash, bytes, at, at + width - 1)
    invariant count <= batch_size and @are_hits(sweep.hits[..count], bytes, first, at)

    var passed = if width == rolling.max_width {
      roll_row(bytes, at, rolling.max_width, words, shift, edit hash, edit sweep.hashes)
    } else {
      roll_row(bytes, at, width, words, shift, edit hash, edit sweep.hashes)
    }

    prove every k in 0..64 { has_bit(passed, k) or not @wants(bytes, at + k) }

    spec var next = at
    while passed != 0 {
      invariant @has_rest(passed, bytes, at, next)
      invariant count <= batch_size and @are_hits(sweep.hits[..count], bytes, first, next)

      k = masks.first_set_bit(passed)
      sweep.hits[count] = Hit { start: at + k, hash: sweep.hashes[k] }
      passed = masks.clear_first_set_bit(passed)
      count += 1
      spec next = at + k + 1
    }

    at += 64
  }

  for start in at..end {
    byte = bytes[start + width - 1]
    proof rolling.rolls_on(hash, bytes, start, start + width - 1)
    hash = roll(hash, byte)
    @offer(Hit { start, hash: narrowed(hash, width) }, bytes, first, edit sweep.hits, edit count)
  }

  count
}

// Keeps the next window if its hash passes, which takes no branch.
inline fn Filter.offer(
  self,
  hit: Hit,
  bytes: [u8],
  first: Size,
  edit hits: [Hit; batch_size],
  edit count: Size,
) {
  proved require count <= batch_size, @are_hits(hits[..count], bytes, first, hit.start)
  proved require hit.hash == window_hash(bytes, hit.start, @width)
  claim count <= batch_size and @are_hits(hits[..count], bytes, first, hit.start + 1)

  hits[count] = hit
  count += Int(bit_in(@words, hit.hash >> @shift))
}

// Rolls the hash over the 64 windows from `at` on, and returns a bit for each that passes.
inline fn roll_row(
  bytes: [u8],
  at: Size,
  width: Width,
  words: [u64],
  shift: Int,
  edit hash: u64,
  edit hashes: [u64; 64],
) -> u64 {
  require 0 < shift <= 58
  proved require has_rolled(hash, bytes, at, at + width - 1)
  claim has_rolled(hash, bytes, at, at + width + 63)
  claim every k in 0..64 {
    hashes[k] == window_hash(bytes, at + k, width)
      and has_bit(result, k) == is_set(words, hashes[k] >> shift)
  }

  row = bytes[at + width - 1..][..64]
  var passed: u64 = 0
  for first in 0..64 by 16 {
    invariant every n in 0..first {
      hashes[n] == window_hash(bytes, at + n, width)
        and has_bit(passed, first - 1 - n) == is_set(words, hashes[n] >> shift)
    }

    for k in 0..16 {
      invariant every n in 0..first + k {
        hashes[n] == window_hash(bytes, at + n, width)
          and has_bit(passed, first + k - 1 - n) == is_set(words, hashes[n] >> shift)
      }

      proof rolling.rolls_on(hash, bytes, at, at + width - 1 + first + k)
      hash = roll(hash, row[first + k])
      window = narrowed(hash, width)
      hashes[first + k] = window
      passed = shifted_in(passed, bit_in(words, window >> shift))
    }
  }

  prove every k in 0..64 { has_bit(passed.reverse_bits(), k) == has_bit(passed, 63 - k) } by bits
  passed.reverse_bits()
}

inline fn shifted_in(bits: u64, bit: u64) -> u64 {
  claim if bit <= 1 {
    every k in 0..64 {
      has_bit(result, k) == if k == 0 { bit == 1 } else { has_bit(bits, k - 1) }
    }
  } by bits

  (bits <<% 1) +% bit
}

inline fn bit_in(words: [u64], bit: u64) -> u64 {
  claim result == u64(is_set(words, bit))

  (words[Int(bit / 64)] >> Int(bit % 64)) & 1
}

// A few short samples would cost as much as all the others, with a pass of the hash for each width.
// So when few narrow windows are wanted, the hash skips what a vector test rules out. That makes
// three bytes from each window, and has a set of those that the wanted ones make.
data Sieve { sets: [[u8; 32]; 3], kept: [u8; max_sieve_width] }

const max_sieve_width = 4
const max_sieve_windows = 128

const single_bits: [u8; 8] = [1, 2, 4, 8, 16, 32, 64, 128]

fn Sieve.new(width: Width, windows: [Window]) -> Sieve {
  claim result.is_for(width) and every window in windows { result.has(window.head) }

  var sieve = Sieve { sets: [[0; 32]; 3], kept: [0; max_sieve_width] }
  sieve.kept[..width].fill(0xff)
  for window in windows {
    [a, b, c, d] = window.head
    (x, y, z) = mix(sieve.kept, a, b, c, d)
    add_to(edit sieve.sets[0], x)
    add_to(edit sieve.sets[1], y)
    add_to(edit sieve.sets[2], z)
  }

  sieve
}

fn add_to(edit set: [u8; 32], byte: u8) {
  claim is_in(set, byte) and every other: u8 {
    if is_in(old set, other) { is_in(set, other) }
  }

  set[byte >> 3] |= single_bits[byte & 7]
}

inline fn mix(
  kept: [u8; max_sieve_width],
  first: u8,
  second: u8,
  third: u8,
  fourth: u8,
) -> (u8, u8, u8) {
  a = min(first, first_name)
  b = (if second > first_name + 1 { first_name } else { second }) & kept[1]
  c = (if third > first_name + 2 { first_name } else { third }) & kept[2]
  d = (if fourth > first_name + 3 { first_name } else { fourth }) & kept[3]
  x = triple(triple(triple(a) +% b) ^ c) +% d
  y = triple(triple(triple(d) ^ c) +% b) ^ a
  (x, y, triple(x) +% y)
}

inline fn triple(byte: u8) -> u8 { byte +% byte +% byte }

inline fn is_in(set: [u8; 32], byte: u8) -> Bool { set[byte >> 3] & single_bits[byte & 7] != 0 }

// Does what `scan` does, as far as there are whole rows. Returns where it stopped, and the count.
simd fn Filter.sift(
  self,
  sieve: Sieve,
  bytes: [u8],
  first: Size,
  end: Size,
  edit sweep: Sweep,
) -> (Size, Size) {
  proved require first <= end, @sieve == sieve
  claim first <= result.0 <= end
    and result.1 <= batch_size
    and @are_hits(sweep.hits[..result.1], bytes, first, result.0)

  (x_set, y_set, z_set) = (sieve.sets[0], sieve.sets[1], sieve.sets[2])
  var at = first, count: Size = 0
  while at + 64 <= end and at + 64 + max_sieve_width <= bytes.size {
    row = bytes[at..][..64 + max_sieve_width]
    var passed = masks.bitmask_x64(k => {
      (x, y, z) = mix(sieve.kept, row[k], row[k + 1], row[k + 2], row[k + 3])
      is_in(x_set, x) & is_in(y_set, y) & is_in(z_set, z)
    })

    prove every k in 0..64 { has_bit(passed, k) or not @wants(bytes, at + k) } by {
      @sieve_lets_through(sieve, bytes, at + k)
    }

    spec var next = at
    while passed != 0 {
      invariant @has_rest(passed, bytes, at, next)
      invariant count <= batch_size and @are_hits(sweep.hits[..count], bytes, first, next)

      start = at + masks.first_set_bit(passed)
      window = bytes[start..][..@width]
      proof rolling.same_bytes_same_hash(window, 0, bytes, start, @width)
      @offer(
        Hit { start, hash: rolling.hash_of(window) },
        bytes,
        first,
        edit sweep.hits,
        edit count,
      )
      passed = masks.clear_first_set_bit(passed)
      spec next = start + 1
    }

    at += 64
  }

  (at, count)
}
