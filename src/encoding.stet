// The rest of the tool reads UTF-8, but Windows programs often save text as UTF-16.

// UTF-16 is only known by its byte-order mark, which can't begin UTF-8.
pub fn is_utf16(contents: [u8]) -> Bool { contents.be16(0) is some(0xfeff | 0xfffe) }

// Half of a character becomes U+FFFD.
pub fn to_utf8(take contents: List<u8>) -> List<u8> {
  claim if not is_utf16(old contents) { result == old contents }

  if not is_utf16(contents) { return contents }

  is_big_endian = contents[0] == 0xfe
  units = List.filled_by(contents.size.ceil_div(2), i => {
    (if is_big_endian { contents.be16(2 * i) } else { contents.le16(2 * i) }) else 0xfffd
  })

  Text.from_utf16(units).into_bytes()
}

expect to_utf8([0xff, 0xfe, 'a', 0, 0, 0xd8, 'b']) == "\u{feff}a\u{fffd}\u{fffd}".bytes
