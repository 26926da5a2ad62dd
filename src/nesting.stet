// The brackets of a text, which say what a gap may skip.
//
// A position is the number of the token that follows it, so the last is the text's size.
import ./lexer { Lexicon }

// For each token, 1 if it's an opening bracket, -1 if it's a closing one, and otherwise 0.
pub fn depth_changes(text: [u8], lexicon: Lexicon) -> List<i8> {
  var changes = List<i8>()
  lexicon.each_token(text, lexer.text_start(text), token => {
    change = lexer.depth_change(text[token.start..token.end])
    changes.push(if token.is_in_long_string { 0 } else { change })
    true
  })

  changes
}

pub type Nesting {
  // These have an item for each position. A depth is below 0 after a bracket that was never opened.
  pub readonly depths: List<i32>,
  pub readonly ends: List<u32>,  // Here the position's block is closed, or else the text ends.
}

pub fn Nesting.new(changes: [i8]) -> Nesting {
  size = changes.size
  var depths = List.filled(size + 1, i32(0))
  for at, change in changes { depths[at + 1] = depths[at] + change }

  var ends = List.filled(size + 1, u32(size))
  for at in reverse 0..size {
    if changes[at] < 0 {
      ends[at] = u32(at)
    } else if changes[at] > 0 and ends[at + 1] < size {
      ends[at] = ends[ends[at + 1] + 1]
    } else {
      ends[at] = ends[at + 1]
    }
  }

  Nesting { depths, ends }
}

// Returns true if the tokens from `from` to `to` close every bracket that they open, and no other.
pub inline fn Nesting.can_skip(self, from: Size, to: Size) -> Bool {
  from <= to <= @ends[from] and @depths[to] == @depths[from]
}
