// Why the bytes that a batch loads, blanks and cuts are a word's fingerprint.
part of batch

// Byte `k` of the 16 that were loaded for token `i`.
spec fn byte_of(low_bytes: [u8], high_bytes: [u8], i: Int, k: Int) -> u8 {
  if k < 8 { low_bytes.get(8 * i + k) else 0 } else { high_bytes.get(8 * i + k - 8) else 0 }
}

spec fn is_loaded(low_bytes: [u8], high_bytes: [u8], i: Int, text: [u8], start: Int) -> Bool {
  0 <= i < span and 0 <= start <= text.size and every k in 0..short_limit {
    byte_of(low_bytes, high_bytes, i, k) == (text.get(start + k) else 0)
  }
}

spec fn blanked(byte: u8) -> u8 {
  if byte < 128 and not is_word_byte(byte) { 0 } else { byte }
}

spec fn is_cut(
  print: Fingerprint,
  slot: u64,
  low_bytes: [u8],
  high_bytes: [u8],
  i: Int,
  shift: Shift,
) -> Bool {
  slot == no_slot
    or (slot == print.home(shift)
      and print.byte(0) != 0
      and print.byte(15) == 0
      and every k in 0..short_limit {
        print.byte(k) < 128
          and print.byte(k)
            == if k > 0 and print.byte(k - 1) == 0 {
              0
            } else {
              blanked(byte_of(low_bytes, high_bytes, i, k))
            }
      })
}

proof fn cut_is_print(
  print: Fingerprint,
  slot: u64,
  low_bytes: [u8],
  high_bytes: [u8],
  i: Int,
  shift: Shift,
  text: [u8],
  start: Int,
) {
  require text.size <= 1 << 48, is_loaded(low_bytes, high_bytes, i, text, start)
  require is_cut(print, slot, low_bytes, high_bytes, i, shift)
  claim is_print_at(print, slot, text, start, shift)

  if slot != no_slot {
    size = first_zero(print, 0)
    prove every k in size..short_limit { print.byte(k) == 0 }
    prove every k in 0..size {
      start + k < text.size and print.byte(k) == text[start + k] and is_word_byte(print.byte(k))
    }

    lexer.word_goes_on(text, start, start + size)

    fingerprint.is_print_of(print, splitter.word(text, start))
  }
}

spec fn first_zero(print: Fingerprint, from: Int) -> Int {
  require 0 <= from < short_limit, print.byte(15) == 0
  decreases short_limit - from
  claim from <= result < short_limit and print.byte(result) == 0
  claim every k in from..result { print.byte(k) != 0 }

  if print.byte(from) == 0 { from } else { first_zero(print, from + 1) }
}
