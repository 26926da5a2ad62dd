// A rolling hash of the last eight tokens, which ignores everything outside that window.
//
// Before it's multiplied by a constant, the hash has a byte for each token, and each new token
// shifts the oldest out. A name adds its distance to the byte of its previous use, and not to its
// own. So when that use leaves the window it takes the distance with it, which is the correction
// that makes the later use look like a first one.
//
// Two windows have one hash just when they have the same packed bytes, cut off from what's before.
import ./packed { first_name }

pub const max_width = 8

pub type Width = Int where 1 <= it <= max_width

const multiplier: u64 = 0x9e37_79b9_7f4a_7c15

const steps: [u64; 256] = {
  var all = [u64(0); 256]
  for byte in 0..256 {
    distance = byte - Int(first_name)
    link = if 0 < distance < max_width { u64(distance) << (8 * distance) } else { 0 }
    all[byte] = (u64(min(byte, Int(first_name))) + link) *% multiplier
  }

  all
}

pub inline fn roll(hash: u64, byte: u8) -> u64 { (hash <<% 8) +% steps[byte] }

// A narrower window's hash is what's left once the older tokens are shifted out.
pub inline fn narrowed(hash: u64, width: Width) -> u64 { hash <<% (64 - 8 * width) }

pub inline fn hash_of(window: [u8]) -> u64 {
  claim result == window_hash(window, 0, window.size)

  var hash: u64 = 0
  for at, byte in window {
    proof rolls_on(hash, window, 0, at)
    hash = roll(hash, byte)
  }

  narrowed(hash, window.size)
}

// Calls `visit` with the start and the hash of each window, in constant time for each.
pub inline fn each_window(bytes: [u8], width: Width, visit: fn(Size, u64)) {
  var hash: u64 = 0
  for at, byte in bytes {
    hash = roll(hash, byte)
    if at + 1 >= width { visit(at + 1 - width, narrowed(hash, width)) }
  }
}

// The byte that a token would have if only the `reach` tokens before it existed.
pub spec fn cut(byte: u8, reach: Int) -> u8 {
  if byte > first_name + reach { first_name } else { byte }
}

// A window's hash, worked out afresh from its bytes, once they're cut off from what's before.
pub spec fn window_hash(bytes: [u8], start: Int, width: Int) -> u64 {
  decreases max(width, 0)

  if not 1 <= width <= max_width { return 0 }
  last = cut(bytes.get(start + width - 1) else 0, width - 1)
  window_hash(bytes, start, width - 1) +% narrowed(steps[last], width)
}

// Whether `hash` holds that of every window in `bytes[first..end]` that reaches its end.
pub spec fn has_rolled(hash: u64, bytes: [u8], first: Int, end: Int) -> Bool {
  every width in 1..min(end - first, max_width) + 1 {
    narrowed(hash, width) == window_hash(bytes, end - width, width)
  }
}

// Rolling gives the same hashes as starting afresh, whatever uses have left the window.
pub proof fn rolls_on(hash: u64, bytes: [u8], first: Int, end: Int) {
  require 0 <= end < bytes.size, has_rolled(hash, bytes, first, end)
  claim has_rolled(roll(hash, bytes[end]), bytes, first, end + 1)

  prove every width in 1..min(end + 1 - first, max_width) + 1 {
    narrowed(roll(hash, bytes[end]), width) == window_hash(bytes, end + 1 - width, width)
  } by {
    far_use_is_shifted_out(bytes[end], width)
  }
}

proof fn far_use_is_shifted_out(byte: u8, width: Width) {
  claim narrowed(steps[byte], width) == narrowed(steps[cut(byte, width - 1)], width) by bits
}

pub proof fn same_bytes_same_hash(
  one: [u8],
  start: Int,
  other: [u8],
  other_start: Int,
  width: Int,
) {
  require 0 <= width, 0 <= start <= one.size - width, 0 <= other_start <= other.size - width
  require every i in 0..width { cut(one[start + i], i) == cut(other[other_start + i], i) }
  decreases width
  claim window_hash(one, start, width) == window_hash(other, other_start, width)

  if width > 0 {
    same_bytes_same_hash(one, start, other, other_start, width - 1)
  }
}
