// A rolling hash of a window of codes, which ignores everything outside the window.
//
// The hash is a polynomial, modulo 2^64, of the codes that the window's tokens would have alone.
// So when a name leaves the window, the code of its next use has to drop to 0. A token works out
// that correction as it enters, and files it under the position whose leaving will call for it.
import ./codes { Code }

pub const max_width = 32

pub type Width = Int where 1 <= it <= max_width

const base: u64 = 0x9e37_79b9_7f4a_7c15

// This multiplies last, so that even the last code reaches the top bits, which WindowSet uses.
pub fn hash_of(window: [Code]) -> u64 {
  var hash: u64 = 0
  for i, code in window { hash = (hash +% u64(codes.within(code, i))) *% base }
  hash
}

// Calls `visit` with the start and the `hash_of` of each window, in constant time for each.
pub inline fn each_window(encoded: [Code], width: Width, visit: fn(Size, u64)) {
  // A token's weight as it's corrected, by its distance from the one that's leaving.
  var weights = [u64(0); max_width], weight: u64 = 1
  for distance in reverse 0..width {
    weight *%= base
    weights[distance] = weight
  }

  // A ring, by position, of what to subtract as each token leaves.
  var corrections = [u64(0); max_width], hash: u64 = 0
  for at, code in encoded {
    leaving = (at - width) & (max_width - 1)
    hash -%= corrections[leaving]
    corrections[leaving] = 0

    // A name's value goes when its previous use leaves, and any other token's when it leaves
    // itself.
    value = codes.within(code, width - 1)
    distance = if codes.is_name(value) { Int(value) } else { 0 }
    corrections[(at - distance) & (max_width - 1)] = u64(value) *% weights[distance]
    hash = (hash +% u64(value)) *% base
    if at + 1 >= width { visit(at + 1 - width, hash) }
  }
}

// The windows of one width to look for. Each distinct hash has a slot, numbered from 0.
pub type WindowSet {
  pub readonly width: Width,
  hashes: Set<u64>,
  filter: List<u64>,  // One bit, chosen by a hash's top bits, spares most windows a lookup.
  shift: Int,
}

const filter_bits_per_hash = 64

pub fn WindowSet.new(width: Width, hashes: [u64]) -> WindowSet {
  index_bits = u64(max(hashes.size, 64) * filter_bits_per_hash).bit_width()
  shift = 64 - index_bits
  var filter = List.filled((1 << index_bits) / 64, u64(0))
  for hash in hashes {
    bit = Int(hash >> shift)
    filter[bit / 64] |= u64(1) << (bit % 64)
  }

  WindowSet { width, hashes: Set.of(hashes), filter, shift }
}

pub fn WindowSet.slot_count(self) -> Size { @hashes.size }

pub fn WindowSet.slot(self, hash: u64) -> Size {
  @hashes.position(hash) else panic("the hash is one that the set was made from")
}

// Calls `visit` with the start and the slot of each window whose hash is in the set, in order.
pub inline fn WindowSet.each_hit(self, encoded: [Code], visit: fn(Size, Size)) {
  each_window(encoded, @width, (start, hash) => {
    bit = hash >> @shift
    if (@filter[Int(bit / 64)] >> Int(bit % 64)) & 1 == 1 and @hashes.position(hash) is some(slot) {
      visit(start, slot)
    }
  })
}
