// Why a wide token's halves are found again, by counting the wide bytes before it.
part of packed

// Whether `bytes` are those of the codes from `start` on.
spec fn are_bytes(bytes: [u8], all: [Code], start: Int) -> Bool {
  0 <= start
    and start + bytes.size <= all.size
    and every i, byte in bytes { byte == byte_of(all[start + i]) }
}

spec fn is_wide_at(all: [Code], at: Int) -> Bool {
  0 <= at < all.size and is_wide(byte_of(all[at]))
}

// How many wide tokens come before `end`.
spec fn wides(all: [Code], end: Int) -> Int {
  decreases max(end, 0)
  claim result >= 0

  if end <= 0 { 0 } else { wides(all, end - 1) + Int(is_wide_at(all, end - 1)) }
}

spec fn has_halves(code: Code, n: Int, low_halves: [u16], high_halves: [u16]) -> Bool {
  not is_wide(byte_of(code))
    or (low_halves.get(n) == u16.wrap(value_of(code))
      and (high_halves.get(n) else 0) == u16.wrap(value_of(code) >> 16))
}

spec fn has_wides(all: [Code], low_halves: [u16], high_halves: [u16]) -> Bool {
  opaque
  high_halves.size <= low_halves.size
    and low_halves.size == wides(all, all.size)
    and every at, code in all { has_halves(code, wides(all, at), low_halves, high_halves) }
}

spec fn are_put(all: [Code], end: Int, shift: Int, halves: [u16], has_large: Bool) -> Bool {
  require 0 <= shift <= 16

  every at in 0..end {
    if is_wide_at(all, at) {
      halves.get(wides(all, at)) == u16.wrap(value_of(all[at]) >> shift)
        and (has_large or value_of(all[at]) <= 0xffff)
    }
  }
}

spec fn marks_wide(bits: u64, bytes: [u8]) -> Bool {
  every k in 0..64 { has_bit(bits, k) == (k < bytes.size and is_wide(bytes[k])) }
}

proof fn no_more_wides(all: [Code], start: Int, end: Int) {
  require start <= end, every at in start..end { not is_wide_at(all, at) }
  claim wides(all, end) == wides(all, start)
}

proof fn wides_add_up(earlier: [Code], later: [Code]) {
  claim every at in 0..earlier.size + 1 { wides(earlier + later, at) == wides(earlier, at) }
  claim every at in earlier.size..earlier.size + later.size + 1 {
    wides(earlier + later, at) == wides(earlier, earlier.size) + wides(later, at - earlier.size)
  }
}

spec fn low_bits(bits: u64, count: Int) -> u64 {
  require 0 <= count <= 64

  if count == 64 { bits } else { bits & ((u64(1) <<% count) -% 1) }
}

proof fn no_higher_bits(bits: u64, count: Int) {
  require 0 <= count <= 64
  claim if every k in 0..64 { k < count or not has_bit(bits, k) } {
    low_bits(bits, count) == bits
  } by bits
}

proof fn one_more_bit(bits: u64, count: Int) {
  require 0 <= count < 64
  claim low_bits(bits, count + 1).count_ones()
    == low_bits(bits, count).count_ones() + Int(has_bit(bits, count)) by bits
}

proof fn bits_count_wides(bits: u64, bytes: [u8], all: [Code], start: Int, count: Int) {
  require marks_wide(bits, bytes), are_bytes(bytes, all, start), 0 <= count <= min(bytes.size, 64)
  decreases count
  claim low_bits(bits, count).count_ones() == wides(all, start + count) - wides(all, start)

  if count > 0 {
    bits_count_wides(bits, bytes, all, start, count - 1)
    one_more_bit(bits, count - 1)
  }
}
