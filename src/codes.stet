// A token as a number that consistent renaming doesn't change.
//
// A name's code is the distance back to its previous use, or 0 if there's none. So `a = b + a` and
// `x = y + x` are both `0 = 0 + 4`. Any other token has a hash of its spelling, with the top bit
// set. Runs of tokens that match always have the same codes. The reverse can fail, since two
// spellings may share a hash, and so src/renaming.stet has the last word.

pub type Code = u32

const fixed_bit: Code = 1 << 31

pub inline fn is_name(code: Code) -> Bool { code < fixed_bit }

// A use that's too far back for a code counts as none, in samples and sources alike.
pub inline fn of_name(distance: Size) -> Code {
  if distance < fixed_bit { u32(distance) } else { 0 }
}

// The hash is FNV-1a.
pub inline fn of_fixed(spelling: [u8]) -> Code {
  claim not is_name(result)

  var hash: u32 = 0x811c_9dc5
  for byte in spelling { hash = (hash ^ u32(byte)) *% 0x0100_0193 }
  hash | fixed_bit
}

// Returns the code that a token would have if only the `reach` tokens before it existed.
pub inline fn within(code: Code, reach: Size) -> Code {
  if is_name(code) & (code > reach) { 0 } else { code }
}

expect within(4, 4) == 4 and within(4, 3) == 0 and within(of_fixed("+"), 0) == of_fixed("+")
expect of_name((1 << 31) - 1) == (1 << 31) - 1 and of_name(1 << 31) == 0
