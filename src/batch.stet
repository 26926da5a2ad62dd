// The fingerprints of a few hundred words or numbers, worked out side by side.
import masks
import ./fingerprint { Fingerprint, Shift, short_limit }
import ./splitter { Splitter }

// A batch has the wanted tokens among this many.
pub const span = 512

// The work is done on rows of this many tokens, and the last row ends with junk.
const row_size = 8

pub type Batch {
  pub readonly count: Int = 0,
  pub readonly places: [u16; span] = [0; span],  // Each token's index, from the start of the span.
  lows: [u64; span] = [0; span],
  highs: [u64; span] = [0; span],
  pub readonly slots: [u64; span] = [0; span],  // Each hash, shifted.
  low_bytes: [u8; 8 * span] = [0; 8 * span],
  high_bytes: [u8; 8 * span] = [0; 8 * span],
} where 0 <= count <= span

pub fn Batch.new() -> Batch { Batch {} }

// A token that's long, or isn't all ASCII letters, digits and `_`, has this in place of a slot.
pub const no_slot = u64.max_value()

pub inline fn Batch.print(self, i: Int) -> Fingerprint {
  Fingerprint { low: @lows[i], high: @highs[i] }
}

// Takes the tokens of the span from `first` on whose leads are wanted.
pub inline fn Batch.fill(
  edit self,
  text: [u8],
  tokens: Splitter,
  first: Size,
  shift: Shift,
  is_wanted: fn(u8) -> Bool,
) {
  starts = tokens.starts()[first..].first_items(span)
  var count = 0
  for group in 0..starts.size by 64 {
    leads = tokens.leads_from(first + group)
    var left = masks.bitmask_x64(k => is_wanted(leads[k]))
    while left != 0 {
      place = group + masks.first_set_bit(left)
      left = masks.clear_first_set_bit(left)
      start = starts[place]
      (low, high) = if start + short_limit <= text.size {
        (text.load_le64(start), text.load_le64(start + 8))
      } else {
        last_bytes(text[start..])
      }

      @low_bytes.store_le64(8 * count, low)
      @high_bytes.store_le64(8 * count, high)
      @places[count] = u16.wrap(place)
      count += 1
    }
  }

  @count = count
  @cut_to_size(shift)
}

fn last_bytes(rest: [u8]) -> (u64, u64) {
  (rest.first_items(8).load_le64_padded(), rest[min(rest.size, 8)..].load_le64_padded())
}

simd fn Batch.cut_to_size(edit self, shift: Shift) {
  for first in 0..@count by row_size {
    // Bytes outside ASCII are kept, since they may be part of the word.
    edit low_row = @low_bytes[8 * first..][..8 * row_size]
    edit high_row = @high_bytes[8 * first..][..8 * row_size]
    for k in 0..8 * row_size {
      low_row[k] = if splitter.ends_word(low_row[k]) { 0 } else { low_row[k] }
    }

    for k in 0..8 * row_size {
      high_row[k] = if splitter.ends_word(high_row[k]) { 0 } else { high_row[k] }
    }

    edit lows = @lows[first..][..row_size]
    edit highs = @highs[first..][..row_size]
    edit slots = @slots[first..][..row_size]
    for k in 0..row_size {
      (low, high) = (low_row.load_le64(8 * k), high_row.load_le64(8 * k))
      print = Fingerprint {
        low: low & before_zero(low),
        high: if zero_bits(low) == 0 { high & before_zero(high) } else { 0 },
      }

      oddities = ((print.low | print.high) & top_bits) | (print.high >> 56)
      (lows[k], highs[k]) = (print.low, print.high)
      slots[k] = if (oddities == 0) & (print.low != 0) { print.hash() >> shift } else { no_slot }
    }
  }
}

const top_bits: u64 = 0x8080_8080_8080_8080

// Its lowest bit is the top bit of the first byte that's 0.
inline fn zero_bits(bytes: u64) -> u64 { (bytes -% (top_bits >> 7)) & ~bytes & top_bits }

inline fn before_zero(bytes: u64) -> u64 { (zero_bits(bytes) -% 1) & ~zero_bits(bytes) }
