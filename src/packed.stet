// A text's codes in about a byte each, so that those of a whole project can be kept.
//
// | Byte       | Token                                                              |
// | 0 to 15    | a rare keyword or literal, whose id leaves this remainder (*wide*) |
// | 16 to 127  | any other keyword, literal or symbol, with this id                 |
// | 128 to 254 | a name, at a distance of 0 to 126                                  |
// | 255        | a name at a greater distance (*wide*)                              |
//
// What a wide byte leaves out is in a list of its own.
part proofs/packed

import masks
import ./codes { Code }
import ./dictionary { first_rare_id }
import ./fingerprint { byte_in, loaded_bytes }

pub const first_name: u8 = 128
pub const far_name: u8 = 255
pub const rare_bytes = 16

// There are this many bytes before and after the codes, so that a read can run over either end.
pub const margin = 16

// The wide bytes are counted before each group of this many tokens.
const group_size = 256

pub type Packed {
  pub readonly size: Size,
  pub readonly padded: List<u8>,  // The margins have the byte of `codes.unknown`.
  wide_before: List<Size>,
  low_halves: List<u16>,
  high_halves: List<u16>,  // Those after its end are 0, as they nearly always all are.
  pub readonly all: ProofOnly<List<Code>> = proof_only([]),
}
  claim @all.size == @size and (@padded.size == @size + 2 * margin or @padded.size + @size == 0)
  claim every at, code in @all { @padded[margin + at] == byte_of(code) }
  claim @wide_before.size == @size.ceil_div(group_size)
  claim every group, count in @wide_before { count == wides(@all, group * group_size) }
  claim has_wides(@all, @low_halves, @high_halves)

pub inline fn byte_of(code: Code) -> u8 {
  id = code & ~codes.fixed_bit
  fixed = if id < first_rare_id { id } else { id % rare_bytes }
  u8.wrap(if codes.is_name(code) { min(code, 127) + 128 } else { fixed })
}

inline fn is_wide(byte: u8) -> Bool { byte +% 1 <= rare_bytes }

// It has no margins before the first call of `append`.
pub fn Packed.new() -> Packed {
  claim result.all.is_empty()

  Packed { size: 0, padded: [], wide_before: [], low_halves: [], high_halves: [] }
}

pub fn of(encoded: [Code]) -> Packed {
  claim result.all == encoded

  var all = Packed()
  all.append(encoded)
  all
}

pub simd fn Packed.append(edit self, encoded: [Code]) {
  claim @all == old @all + encoded

  start = @size
  @size += encoded.size
  @all = proof_only(@all + encoded)
  grow(edit @padded, @size + 2 * margin, byte_of(codes.unknown))
  edit added = @padded[margin + start..][..encoded.size]
  for i, code in encoded { added[i] = byte_of(code) }

  bytes = @padded[margin..margin + @size]
  count_groups(bytes, @all, edit @wide_before)
  add_wides(bytes[start..], encoded, proof_only(old @all), edit @low_halves, edit @high_halves)
}

inline fn count_groups(bytes: [u8], all: ProofOnly<List<Code>>, edit wide_before: List<Size>) {
  proved require are_bytes(bytes, all, 0), wide_before.size <= bytes.size.ceil_div(group_size)
  proved require every group, count in wide_before { count == wides(all, group * group_size) }
  claim wide_before.size == bytes.size.ceil_div(group_size)
  claim every group, count in wide_before { count == wides(all, group * group_size) }

  first_group = wide_before.size
  grow(edit wide_before, bytes.size.ceil_div(group_size), 0)
  for group in max(first_group, 1)..wide_before.size {
    invariant every done in 0..min(group, wide_before.size) {
      wide_before[done] == wides(all, done * group_size)
    }

    first = (group - 1) * group_size
    wide_before[group] =
      wide_before[group - 1] + count_wide(bytes[first..][..group_size], all, proof_only(first))
  }
}

inline fn add_wides(
  added: [u8],
  encoded: [Code],
  earlier: ProofOnly<List<Code>>,
  edit low_halves: List<u16>,
  edit high_halves: List<u16>,
) {
  proved require added.size == encoded.size,
    are_bytes(added, encoded, 0),
    has_wides(earlier, low_halves, high_halves)
  claim has_wides(earlier + encoded, low_halves, high_halves)

  first_wide = low_halves.size
  grow(edit low_halves, first_wide + count_wide(added, proof_only(encoded), proof_only(0)), 0)
  if put_halves(added, encoded, 0, edit low_halves[first_wide..]) {
    high_halves.grow_to(low_halves.size, 0)
    _ = put_halves(added, encoded, 16, edit high_halves[first_wide..])
  }

  proof wides_add_up(earlier, encoded)
}

// Most texts are appended all at once, and so never have room to spare.
inline fn grow<T: Plain>(edit items: List<T>, size: Size, filler: T) {
  if items.is_empty() { items.reserve_exact(size) }
  items.grow_to(size, filler)
}

pub fn Packed.shrink_to_fit(edit self) {
  @padded.shrink_to_fit()
  @low_halves.shrink_to_fit()
}

// Returns a bit for each wide byte of the first 64.
inline fn wide_bits(bytes: [u8]) -> u64 {
  claim marks_wide(result, bytes)

  if bytes.size >= 64 { return masks.bitmask_x64(k => is_wide(bytes[k])) }

  var last = [first_name; 64]
  last[..bytes.size].copy_from(bytes)
  masks.bitmask_x64(k => is_wide(last[k]))
}

// `bytes` are those of `all` from `start` on.
inline fn count_wide(bytes: [u8], all: ProofOnly<List<Code>>, start: ProofOnly<Int>) -> Size {
  proved require are_bytes(bytes, all, start)
  claim result == wides(all, start + bytes.size) - wides(all, start)

  var count: Size = 0
  for first in 0..bytes.size by 64 {
    bits = wide_bits(bytes[first..])
    proof bits_count_wides(bits, bytes[first..], all, start + first, min(bytes.size - first, 64))
    proof no_higher_bits(bits, min(bytes.size - first, 64))
    count += bits.count_ones()
  }

  count
}

// Writes 16 bits of each wide token's distance or id. Returns true if any has more than 16.
inline fn put_halves(bytes: [u8], encoded: [Code], shift: Int, edit halves: [u16]) -> Bool {
  require 0 <= shift <= 16
  proved require bytes.size == encoded.size, are_bytes(bytes, encoded, 0)
  claim are_put(encoded, encoded.size, shift, halves, result)

  var n: Size = 0, largest: u32 = 0
  for first in 0..bytes.size by 64 {
    invariant n <= halves.size
      and n == wides(encoded, first)
      and are_put(encoded, first, shift, halves[..n], largest > 0xffff)

    var left = wide_bits(bytes[first..])
    spec var next = first
    while left != 0 {
      invariant first <= next <= first + 64
      invariant every k in 0..64 {
        has_bit(left, k) == (first + k >= next and is_wide_at(encoded, first + k))
      }

      invariant n <= halves.size
        and n == wides(encoded, next)
        and are_put(encoded, next, shift, halves[..n], largest > 0xffff)

      at = first + masks.first_set_bit(left)

      proof no_more_wides(encoded, next, at)
      value = value_of(encoded[at])
      halves[n] = u16.wrap(value >> shift)
      largest = max(largest, value)
      left = masks.clear_first_set_bit(left)
      n += 1
      spec next = at + 1
    }
  }

  largest > 0xffff
}

inline fn value_of(code: Code) -> u32 { code & ~codes.fixed_bit }

pub inline fn Packed.bytes(self) -> [u8] {
  claim result == bytes_of(@all)

  @padded[margin..margin + @size]
}

pub spec fn bytes_of(all: [Code]) -> [u8] { all.map(code => byte_of(code)) }

pub inline fn Packed.code(self, at: Size) -> Code {
  claim at < @size and result == @all[at]

  byte = @bytes()[at]
  if is_wide(byte) { return @wide_code(at) }
  if byte >= first_name { u32(byte - first_name) } else { codes.of_fixed(u32(byte)) }
}

simd fn Packed.wide_code(self, at: Size) -> Code {
  proved require is_wide_at(@all, at)
  claim result == @all[at]

  bytes = @bytes()
  first = at - at % 64
  bits = wide_bits(bytes[first..])
  in_block = bits & ((u64(1) << (at % 64)) - 1)
  group_start = at - at % group_size
  n = @wide_before[at / group_size]
    + count_wide(bytes[group_start..first], @all, proof_only(group_start))
    + in_block.count_ones()
  prove n == wides(@all, at) by { bits_count_wides(bits, bytes[first..], @all, first, at % 64) }
  prove has_halves(@all[at], n, @low_halves, @high_halves)

  value = u32(@low_halves[n]) | (u32(@high_halves.get(n) else 0) << 16)
  if bytes[at] == far_name { value } else { codes.of_fixed(value) }
}

// Eight packed bytes with every name as `first_name`, which is their *outline*.
pub inline fn outline_of(bytes: u64) -> u64 {
  claim every k in 0..8 { byte_in(result, k) == min(byte_in(bytes, k), first_name) } by bits

  names = bytes & top_bits
  bytes & ~(names - (names >> 7))
}

// Returns the outlines of the eight tokens before a window, and of the eight after it.
pub inline fn Packed.outlines_around(self, start: Size, width: Size) -> (u64, u64) {
  claim is_outline(result.0, @all, start - 8) and is_outline(result.1, @all, start + width)

  around = @padded[margin + start - 8..][..width + 16]
  (outline_of(around.load_le64(0)), outline_of(around.load_le64(width + 8)))
}

// Whether this is the outline of the eight tokens from `start` on, as far as they exist.
pub spec fn is_outline(outline: u64, all: [Code], start: Int) -> Bool {
  every k in 0..8 {
    if all.get(start + k) is some(code) { byte_in(outline, k) == min(byte_of(code), first_name) }
  }
}

// Has the top bit of each of eight packed bytes that's a rare keyword or literal.
pub inline fn rare_bits(bytes: u64) -> u64 {
  ~(((bytes & middle_bits) + middle_bits) | bytes) & top_bits
}

const middle_bits: u64 = 0x7070_7070_7070_7070
const top_bits: u64 = 0x8080_8080_8080_8080

// The outline of all the bytes, with margins that are like nothing in a source, even its margins.
pub fn Packed.sample_outline(self) -> List<u8> {
  var outline = List.filled(@padded.size, far_name)
  for i, byte in @bytes() { outline[margin + i] = min(byte, first_name) }
  outline
}

pub fn Packed.unpack(self, start: Size, end: Size) -> List<Code> {
  claim if end <= @size { start <= end and result == @all[start..end] }

  List.filled_by(end - start, i => @code(start + i))
}
