// The fingerprints of a few hundred words or numbers, worked out side by side.
part proofs/batch

import masks
import ./fingerprint { Fingerprint, Shift, byte_in, loaded_bytes, short_limit }
import ./lexer { is_word_byte }
import ./splitter { Splitter }

// A batch has the wanted tokens among this many.
pub const span = 512

// The work is done on rows of this many tokens, and the last row ends with junk.
const row_size = 8

// Eight bytes for each token.
type Rows = [u8; 8 * span]

pub type Batch {
  pub readonly count: Int = 0,
  pub readonly places: [u16; span] = [0; span],  // Each token's index, from the start of the span.
  lows: [u64; span] = [0; span],
  highs: [u64; span] = [0; span],
  pub readonly slots: [u64; span] = [0; span],  // Each hash, shifted.
  low_bytes: Rows = [0; 8 * span],
  high_bytes: Rows = [0; 8 * span],
} where 0 <= count <= span

pub fn Batch.new() -> Batch { Batch {} }

// A token that's long, or isn't all ASCII letters, digits and `_`, has this in place of a slot.
pub const no_slot = u64.max_value()

pub inline fn Batch.print(self, i: Int) -> Fingerprint {
  Fingerprint { low: @lows[i], high: @highs[i] }
}

// The place that follows the first `count` tokens.
pub spec fn after(places: [u16], count: Int) -> Int {
  if 0 < count <= places.size { places[count - 1] + 1 } else { 0 }
}

// Whether token `i` has the fingerprint and the slot of the word or number at `start`, or no slot.
pub spec fn Batch.is_right(self, i: Int, text: [u8], start: Int, shift: Shift) -> Bool {
  require 0 <= i < span

  is_print_at(@print(i), @slots[i], text, start, shift)
}

pub spec fn is_print_at(
  print: Fingerprint,
  slot: u64,
  text: [u8],
  start: Int,
  shift: Shift,
) -> Bool {
  slot == no_slot
    or (0 <= start < text.size
      and is_word_byte(text[start])
      and print == Fingerprint.of(splitter.word(text, start))
      and print.is_exact()
      and slot == print.home(shift))
}

// Takes the tokens of the span from `first` on whose leads are wanted.
pub inline fn Batch.fill(
  edit self,
  text: [u8],
  tokens: Splitter,
  first: Size,
  shift: Shift,
  is_wanted: fn(u8) -> Bool,
) {
  spec size = min(tokens.count - first, span)

  // It has just the wanted tokens, in order.
  claim every i in 0..@count {
    after(@places, i) <= @places[i] < size
      and is_wanted(tokens.lead(first + @places[i]))
      and every token in first + after(@places, i)..first + @places[i] {
        not is_wanted(tokens.lead(token))
      }
  }

  claim every token in first + after(@places, @count)..first + size {
    not is_wanted(tokens.lead(token))
  }

  claim every i in 0..@count {
    @is_right(i, text, tokens.start_of(first + @places[i]), shift)
  }

  starts = tokens.starts()[first..].first_items(span)
  var count = 0
  for group in 0..starts.size by 64 {
    invariant 0 <= count <= after(@places, count) <= group

    invariant every token in first + after(@places, count)..first + group {
      not is_wanted(tokens.lead(token))
    }

    invariant every i in 0..count {
      is_loaded(@low_bytes, @high_bytes, i, text, tokens.start_of(first + @places[i]))
    }

    leads = tokens.leads_from(first + group)
    var left = masks.bitmask_x64(k => is_wanted(leads[k]))
    while left != 0 {
      spec next = group + masks.first_set_bit(left)

      invariant 0 <= count <= after(@places, count) <= next
      invariant every k in 0..64 {
        has_bit(left, k) == (group + k >= after(@places, count) and is_wanted(leads[k]))
      }

      invariant every token in first + after(@places, count)..first + next {
        not is_wanted(tokens.lead(token))
      }

      place = group + masks.first_set_bit(left)
      left = masks.clear_first_set_bit(left)
      load(text, starts[place], count, edit @low_bytes, edit @high_bytes)
      @places[count] = u16.wrap(place)
      count += 1
    }
  }

  @count = count
  spec loaded = self
  @cut_to_size(shift)
  prove every i in 0..@count {
    @is_right(i, text, tokens.start_of(first + @places[i]), shift)
  } by {
    start = tokens.start_of(first + @places[i])
    cut_is_print(@print(i), @slots[i], loaded.low_bytes, loaded.high_bytes, i, shift, text, start)
  }
}

// Copies the 16 bytes from `start` on to the room for token `i`.
inline fn load(text: [u8], start: Size, i: Int, edit low_bytes: Rows, edit high_bytes: Rows) {
  claim is_loaded(low_bytes, high_bytes, i, text, start)
  claim every at in 0..8 * i {
    low_bytes[at] == (old low_bytes)[at] and high_bytes[at] == (old high_bytes)[at]
  }

  (low, high) = if start + short_limit <= text.size {
    (text.load_le64(start), text.load_le64(start + 8))
  } else {
    last_bytes(text[start..])
  }

  low_bytes.store_le64(8 * i, low)
  high_bytes.store_le64(8 * i, high)
}

fn last_bytes(rest: [u8]) -> (u64, u64) {
  claim every k in 0..8 {
    byte_in(result.0, k) == (rest.get(k) else 0)
      and byte_in(result.1, k) == (rest.get(k + 8) else 0)
  }

  (rest.first_items(8).load_le64_padded(), rest[min(rest.size, 8)..].load_le64_padded())
}

simd fn Batch.cut_to_size(edit self, shift: Shift) {
  claim every i in 0..@count {
    is_cut(@print(i), @slots[i], old @low_bytes, old @high_bytes, i, shift)
  }

  for first in 0..@count by row_size {
    invariant every i in 0..first {
      is_cut(@print(i), @slots[i], old @low_bytes, old @high_bytes, i, shift)
    }

    invariant every at in 8 * first..8 * span {
      @low_bytes[at] == (old @low_bytes)[at] and @high_bytes[at] == (old @high_bytes)[at]
    }

    cut_row(
      edit @low_bytes[8 * first..][..8 * row_size],
      edit @high_bytes[8 * first..][..8 * row_size],
      edit @lows[first..][..row_size],
      edit @highs[first..][..row_size],
      edit @slots[first..][..row_size],
      shift,
    )
  }
}

inline fn cut_row(
  edit low_row: [u8],
  edit high_row: [u8],
  edit lows: [u64],
  edit highs: [u64],
  edit slots: [u64],
  shift: Shift,
) {
  require low_row.size == 8 * row_size, high_row.size == 8 * row_size
  require lows.size == row_size, highs.size == row_size, slots.size == row_size
  claim every k in 0..row_size {
    is_cut(
      Fingerprint { low: lows[k], high: highs[k] },
      slots[k],
      old low_row,
      old high_row,
      k,
      shift,
    )
  }

  blank_ends(edit low_row)
  blank_ends(edit high_row)
  for k in 0..row_size {
    whole = Fingerprint { low: low_row.load_le64(8 * k), high: high_row.load_le64(8 * k) }
    prove every n in 0..8 { byte_in(whole.low, n) == low_row[8 * k + n] }

    prove every n in 0..8 { byte_in(whole.high, n) == high_row[8 * k + n] }

    prove every n in 0..short_limit {
      whole.byte(n) == blanked(byte_of(old low_row, old high_row, k, n))
    }

    print = up_to_zero(whole)
    (lows[k], highs[k]) = (print.low, print.high)
    slots[k] = if is_usual(print) { print.hash() >> shift } else { no_slot }
    prove is_cut(print, slots[k], old low_row, old high_row, k, shift)
  }
}

// Bytes outside ASCII are kept, since they may be part of the word.
inline fn blank_ends(edit row: [u8]) {
  require row.size == 8 * row_size
  claim every k in 0..row.size { row[k] == blanked((old row)[k]) }

  for k in 0..8 * row_size {
    row[k] = if splitter.ends_word(row[k]) { 0 } else { row[k] }
  }
}

// Clears the bytes after the first that's 0.
inline fn up_to_zero(whole: Fingerprint) -> Fingerprint {
  claim every k in 0..16 {
    result.byte(k) == if k > 0 and result.byte(k - 1) == 0 { 0 } else { whole.byte(k) }
  } by bits

  Fingerprint {
    low: whole.low & before_zero(whole.low),
    high: if zero_bits(whole.low) == 0 { whole.high & before_zero(whole.high) } else { 0 },
  }
}

inline fn is_usual(print: Fingerprint) -> Bool {
  claim if result {
    print.byte(15) == 0 and every k in 0..16 { print.byte(k) < 128 }
  } by bits

  claim if result {
    not every k in 0..8 { print.byte(k) == 0 }
  } by bits

  oddities = ((print.low | print.high) & top_bits) | (print.high >> 56)
  (oddities == 0) & (print.low != 0)
}

const top_bits: u64 = 0x8080_8080_8080_8080

// Its lowest bit is the top bit of the first byte that's 0.
inline fn zero_bits(bytes: u64) -> u64 { (bytes -% (top_bits >> 7)) & ~bytes & top_bits }

inline fn before_zero(bytes: u64) -> u64 { (zero_bits(bytes) -% 1) & ~zero_bits(bytes) }
