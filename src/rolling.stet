// A rolling hash of the last eight tokens, which ignores everything outside that window.
//
// Before it's multiplied by a constant, the hash has a byte for each token, and each new token
// shifts the oldest out. A name adds its distance to the byte of its previous use, and not to its
// own. So when that use leaves the window it takes the distance with it, which is the correction
// that makes the later use look like a first one.
//
// Two windows have one hash just when they have the same packed bytes, cut off from what's before.
import hint
import masks
import ./packed { first_name }

pub const max_width = 8

pub type Width = Int where 1 <= it <= max_width

const multiplier: u64 = 0x9e37_79b9_7f4a_7c15

const steps: [u64; 256] = {
  var all = [u64(0); 256]
  for byte in 0..256 {
    distance = byte - Int(first_name)
    link = if 0 < distance < max_width { u64(distance) << (8 * distance) } else { 0 }
    all[byte] = (u64(min(byte, Int(first_name))) + link) *% multiplier
  }

  all
}

inline fn roll(hash: u64, byte: u8) -> u64 { (hash <<% 8) +% steps[byte] }

// A narrower window's hash is what's left once the older tokens are shifted out.
inline fn narrowed(hash: u64, width: Width) -> u64 { hash <<% (64 - 8 * width) }

pub fn hash_of(window: [u8]) -> u64 {
  var hash: u64 = 0
  for byte in window { hash = roll(hash, byte) }
  narrowed(hash, window.size)
}

// Calls `visit` with the start and the hash of each window, in constant time for each.
pub inline fn each_window(bytes: [u8], width: Width, visit: fn(Size, u64)) {
  var hash: u64 = 0
  for at, byte in bytes {
    hash = roll(hash, byte)
    if at + 1 >= width { visit(at + 1 - width, narrowed(hash, width)) }
  }
}

// A bit for each hash that's wanted, which spares most windows a lookup.
pub type Filter { words: List<u64>, shift: Int where 0 < it <= 58 }

const bits_per_hash = 32

pub fn Filter.new(capacity: Size) -> Filter {
  index_bits = u64(max(capacity, 64) * bits_per_hash).bit_width()
  Filter { words: List.filled((1 << index_bits) / 64, 0), shift: 64 - index_bits }
}

pub inline fn Filter.add(edit self, hash: u64) {
  bit = hash >> @shift
  @words[Int(bit / 64)] |= u64(1) << Int(bit % 64)
}

pub fn Filter.clear(edit self) { @words.fill(0) }

const batch_size = 1024

// Calls `visit` with the start and the hash of each window that was added, and of a few others.
pub inline fn Filter.each_hit(self, bytes: [u8], width: Width, visit: fn(Size, u64)) {
  if bytes.size < width { return }

  var hash: u64 = 0, hits = Hits {}
  for byte in bytes[..width - 1] { hash = roll(hash, byte) }
  for first in 0..bytes.size - width + 1 by batch_size {
    ends = bytes[first + width - 1..].first_items(batch_size)
    hash = @scan(ends, width, hash, edit hits)
    for group in 0..ends.size.ceil_div(64) {
      var left = hits.passed[group]
      while left != 0 {
        place = 64 * group + masks.first_set_bit(left)
        visit(first + place, hits.hashes[place])
        left = masks.clear_first_set_bit(left)
      }
    }
  }
}

// The hashes of a batch of windows, and a bit for each that passed the filter.
data Hits {
  hashes: [u64; batch_size] = [0; batch_size],
  passed: [u64; batch_size / 64] = [0; batch_size / 64],
}

// Rolls on from `start` over the bytes that end a batch of windows, and returns the last hash.
simd fn Filter.scan(self, ends: [u8], width: Width, start: u64, edit hits: Hits) -> u64 {
  require ends.size <= batch_size

  hint.no_inline()
  (words, shift) = (@words[..], @shift)
  var hash = start
  for group in 0..ends.size.ceil_div(64) {
    var passed: u64 = 0
    row = ends[64 * group..].first_items(64)
    edit hashes = hits.hashes[64 * group..][..64]
    if row.size == 64 {
      for first in 0..64 by 8 {
        for k in 0..8 {
          hash = roll(hash, row[first + k])
          hashes[first + k] = narrowed(hash, width)
          passed = passed +% passed +% has_bit(words, narrowed(hash, width) >> shift)
        }
      }

      passed = passed.reverse_bits()
    } else {
      for k, byte in row {
        hash = roll(hash, byte)
        hashes[k] = narrowed(hash, width)
        passed |= has_bit(words, narrowed(hash, width) >> shift) << k
      }
    }

    hits.passed[group] = passed
  }

  hash
}

inline fn has_bit(words: [u64], bit: u64) -> u64 { (words[Int(bit / 64)] >> Int(bit % 64)) & 1 }
