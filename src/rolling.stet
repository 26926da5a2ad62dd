// A rolling hash of the last eight tokens, which ignores everything outside that window.
//
// Before it's multiplied by a constant, the hash has a byte for each token, and each new token
// shifts the oldest out. A name adds its distance to the byte of its previous use, and not to its
// own. So when that use leaves the window it takes the distance with it, which is the correction
// that makes the later use look like a first one.
//
// Two windows have one hash just when they have the same packed bytes, cut off from what's before.
import ./packed { first_name }

pub const max_width = 8

pub type Width = Int where 1 <= it <= max_width

const multiplier: u64 = 0x9e37_79b9_7f4a_7c15

const steps: [u64; 256] = {
  var all = [u64(0); 256]
  for byte in 0..256 {
    distance = byte - Int(first_name)
    link = if 0 < distance < max_width { u64(distance) << (8 * distance) } else { 0 }
    all[byte] = (u64(min(byte, Int(first_name))) + link) *% multiplier
  }

  all
}

pub inline fn roll(hash: u64, byte: u8) -> u64 { (hash <<% 8) +% steps[byte] }

// A narrower window's hash is what's left once the older tokens are shifted out.
pub inline fn narrowed(hash: u64, width: Width) -> u64 { hash <<% (64 - 8 * width) }

pub inline fn hash_of(window: [u8]) -> u64 {
  var hash: u64 = 0
  for byte in window { hash = roll(hash, byte) }
  narrowed(hash, window.size)
}

// Calls `visit` with the start and the hash of each window, in constant time for each.
pub inline fn each_window(bytes: [u8], width: Width, visit: fn(Size, u64)) {
  var hash: u64 = 0
  for at, byte in bytes {
    hash = roll(hash, byte)
    if at + 1 >= width { visit(at + 1 - width, narrowed(hash, width)) }
  }
}
