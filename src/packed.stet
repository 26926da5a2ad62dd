// A text's codes in about a byte each, so that those of a whole project can be kept.
//
// | Byte       | Token                                                              |
// | 0 to 15    | a rare keyword or literal, whose id leaves this remainder (*wide*) |
// | 16 to 127  | any other keyword, literal or symbol, with this id                 |
// | 128 to 254 | a name, at a distance of 0 to 126                                  |
// | 255        | a name at a greater distance (*wide*)                              |
//
// What a wide byte leaves out is in a list of its own.
import masks
import ./codes { Code }
import ./dictionary { first_rare_id }

pub const first_name: u8 = 128
pub const far_name: u8 = 255
pub const rare_bytes = 16

// There are this many bytes before and after the codes, so that a read can run over either end.
pub const margin = 16

// The wide bytes are counted before each group of this many tokens.
const group_size = 256

pub type Packed {
  pub readonly size: Size,
  pub readonly padded: List<u8>,  // The margins have the byte of `codes.unknown`.
  wide_before: List<Size>,
  low_halves: List<u16>,
  high_halves: List<u16>,  // Those after its end are 0, as they nearly always all are.
}

inline fn byte_of(code: Code) -> u8 {
  id = code & ~codes.fixed_bit
  fixed = if id < first_rare_id { id } else { id % rare_bytes }
  u8.wrap(if codes.is_name(code) { min(code, 127) + 128 } else { fixed })
}

inline fn is_wide(byte: u8) -> Bool { byte +% 1 <= rare_bytes }

// It has no margins before the first call of `append`.
pub fn Packed.new() -> Packed {
  Packed { size: 0, padded: [], wide_before: [], low_halves: [], high_halves: [] }
}

pub simd fn Packed.append(edit self, encoded: [Code]) {
  start = @size
  @size += encoded.size
  grow(edit @padded, @size + 2 * margin, byte_of(codes.unknown))
  edit bytes = @padded[margin + start..][..encoded.size]
  for i, code in encoded { bytes[i] = byte_of(code) }

  first_group = @wide_before.size
  grow(edit @wide_before, @size.ceil_div(group_size), 0)
  for group in max(first_group, 1)..@wide_before.size {
    @wide_before[group] =
      @wide_before[group - 1] + count_wide(@bytes().chunk(group - 1, group_size))
  }

  (first_wide, added) = (@low_halves.size, @padded[margin + start..][..encoded.size])
  grow(edit @low_halves, first_wide + count_wide(added), 0)
  var all_bits: u32 = 0
  edit low_halves = @low_halves[first_wide..]
  each_wide(added, encoded, (n, value) => {
    low_halves[n] = u16.wrap(value)
    all_bits |= value
  })

  if all_bits > 0xffff {
    @high_halves.grow_to(first_wide, 0)
    each_wide(added, encoded, (_, value) => @high_halves.push(u16(value >> 16)))
  }
}

// Most texts are appended all at once, and so never have room to spare.
inline fn grow<T: Plain>(edit items: List<T>, size: Size, filler: T) {
  if items.is_empty() { items.reserve_exact(size) }
  items.grow_to(size, filler)
}

pub fn Packed.shrink_to_fit(edit self) {
  @padded.shrink_to_fit()
  @low_halves.shrink_to_fit()
}

// Returns a bit for each wide byte of the first 64.
inline fn wide_bits(bytes: [u8]) -> u64 {
  if bytes.size >= 64 { return masks.bitmask_x64(k => is_wide(bytes[k])) }

  var last = [first_name; 64]
  last[..bytes.size].copy_from(bytes)
  masks.bitmask_x64(k => is_wide(last[k]))
}

inline fn count_wide(bytes: [u8]) -> Size {
  var count: Size = 0
  for first in 0..bytes.size by 64 { count += wide_bits(bytes[first..]).count_ones() }
  count
}

// Numbers the wide tokens from 0, and calls `visit` with each one's distance or id.
inline fn each_wide(bytes: [u8], encoded: [Code], visit: fn(Size, u32)) {
  var n: Size = 0
  for first in 0..bytes.size by 64 {
    var left = wide_bits(bytes[first..])
    while left != 0 {
      visit(n, encoded[first + masks.first_set_bit(left)] & ~codes.fixed_bit)
      left = masks.clear_first_set_bit(left)
      n += 1
    }
  }
}

pub inline fn Packed.bytes(self) -> [u8] { @padded[margin..margin + @size] }

pub inline fn Packed.code(self, at: Size) -> Code {
  byte = @bytes()[at]
  if is_wide(byte) { return @wide_code(at) }
  if byte >= first_name { u32(byte - first_name) } else { codes.of_fixed(u32(byte)) }
}

simd fn Packed.wide_code(self, at: Size) -> Code {
  bytes = @bytes()
  first = at - at % 64
  in_block = wide_bits(bytes[first..]) & ((u64(1) << (at % 64)) - 1)
  n = @wide_before[at / group_size]
    + count_wide(bytes[at - at % group_size..first])
    + in_block.count_ones()
  value = u32(@low_halves[n]) | (u32(@high_halves.get(n) else 0) << 16)
  if bytes[at] == far_name { value } else { codes.of_fixed(value) }
}

// Eight packed bytes with every name as `first_name`, which is their *outline*.
pub inline fn outline_of(bytes: u64) -> u64 {
  names = bytes & top_bits
  bytes & ~(names - (names >> 7))
}

// Returns the outlines of the eight tokens before a window, and of the eight after it.
pub inline fn Packed.outlines_around(self, start: Size, width: Size) -> (u64, u64) {
  around = @padded[margin + start - 8..][..width + 16]
  (outline_of(around.load_le64(0)), outline_of(around.load_le64(width + 8)))
}

// Has the top bit of each of eight packed bytes that's a rare keyword or literal.
pub inline fn rare_bits(bytes: u64) -> u64 {
  ~(((bytes & middle_bits) + middle_bits) | bytes) & top_bits
}

const middle_bits: u64 = 0x7070_7070_7070_7070
const top_bits: u64 = 0x8080_8080_8080_8080

// The outline of all the bytes, with margins that are like nothing in a source, even its margins.
pub fn Packed.sample_outline(self) -> List<u8> {
  var outline = List.filled(@padded.size, far_name)
  for i, byte in @bytes() { outline[margin + i] = min(byte, first_name) }
  outline
}

pub fn Packed.unpack(self, start: Size, end: Size) -> List<Code> {
  List.filled_by(end - start, i => @code(start + i))
}
