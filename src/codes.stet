// A token as a number that consistent renaming doesn't change.
//
// A name's code is the distance back to its previous use, or 0 if there's none. So `a = b + a` and
// `x = y + x` are both `0 = 0 + 4`. Any other token has the top bit set, and an id for its
// spelling: a symbol's own byte, or what src/dictionary.stet gives it. So a run of a source matches
// a sample just when it has the sample's codes, once it's cut off from what's before it.

pub type Code = u32

pub const fixed_bit: Code = 1 << 31

// The code of every keyword and literal that's in no sample. A space is never a symbol.
pub const unknown: Code = fixed_bit | ' '

pub inline fn is_name(code: Code) -> Bool { code < fixed_bit }

pub inline fn of_fixed(id: u32) -> Code {
  claim not is_name(result)

  id | fixed_bit
}

// Returns the code that a token would have if only the `reach` tokens before it existed.
pub inline fn within(code: Code, reach: Size) -> Code {
  claim result == cut(code, reach)

  if is_name(code) & (code > reach) { 0 } else { code }
}

pub spec fn cut(code: Code, reach: Int) -> Code {
  if reach < code < fixed_bit { 0 } else { code }
}

// Whether the first `size` codes of a sample are those from `start` on, cut off from what's before.
pub spec fn appears(sample: [Code], size: Int, source: [Code], start: Int) -> Bool {
  0 <= size <= sample.size
    and 0 <= start
    and start + size <= source.size
    and every i in 0..size { cut(source[start + i], i) == sample[i] }
}

expect within(4, 4) == 4 and within(4, 3) == 0 and within(of_fixed('+'), 0) == of_fixed('+')
