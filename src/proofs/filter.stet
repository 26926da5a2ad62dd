// Why a filter's bits and its sieve let every wanted window through.
part of filter

// Whether it ignores the bytes that are past the end of a window.
spec fn Sieve.is_for(self, width: Int) -> Bool {
  width >= 1 and every i in width..max_sieve_width { @kept[i] == 0 }
}

spec fn Sieve.has(self, head: [u8; max_sieve_width]) -> Bool {
  @passes(head[0], head[1], head[2], head[3])
}

spec fn Sieve.passes(self, a: u8, b: u8, c: u8, d: u8) -> Bool {
  (x, y, z) = mix(@kept, a, b, c, d)
  is_in(@sets[0], x) and is_in(@sets[1], y) and is_in(@sets[2], z)
}

proof fn Filter.sieve_lets_through(self, sieve: Sieve, bytes: [u8], start: Int) {
  require @sieve == sieve, 0 <= start <= bytes.size - max_sieve_width
  claim if @wants(bytes, start) {
    sieve.passes(bytes[start], bytes[start + 1], bytes[start + 2], bytes[start + 3])
  }

  if @wanted.first_where(window => window.is_at(bytes, start, @width)) is some(window) {
    head = window.head
    prove mix(sieve.kept, head[0], head[1], head[2], head[3])
      == mix(sieve.kept, bytes[start], bytes[start + 1], bytes[start + 2], bytes[start + 3])
  }
}

// Whether `passed` has a bit for each wanted window of the row at `at` from `next` on, and for none
// before that.
spec fn Filter.has_rest(self, passed: u64, bytes: [u8], at: Int, next: Int) -> Bool {
  at <= next <= at + 64 and every k in 0..64 {
    if at + k < next {
      not has_bit(passed, k)
    } else {
      has_bit(passed, k) or not @wants(bytes, at + k)
    }
  }
}
