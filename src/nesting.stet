// The brackets of a text, which say what a gap may skip.
//
// A position is the number of the token that follows it, so the last is the text's size.
import ./lexer { Lexicon }

// For each token, 1 if it's an opening bracket, -1 if it's a closing one, and otherwise 0.
pub fn depth_changes(text: [u8], lexicon: Lexicon) -> List<i8> {
  var changes = List<i8>()
  lexicon.each_token(text, lexer.text_start(text), token => {
    change = lexer.depth_change(text[token.start..token.end])
    changes.push(if token.is_in_long_string { 0 } else { change })
    true
  })

  changes
}

pub type Nesting {
  // These have an item for each position. A depth is below 0 after a bracket that was never opened.
  pub readonly depths: List<i32>,
  pub readonly ends: List<u32>,  // Here the position's block is closed, or else the text ends.
}
  claim @ends.size == @depths.size and every at, end in @ends { is_block_end(@depths, at, end) }

spec fn is_block_end(depths: [i32], at: Int, end: Int) -> Bool {
  0 <= at <= end < depths.size
    and (every inside in at..end + 1 { depths[inside] >= depths[at] })
    and (end + 1 == depths.size or depths[end + 1] == depths[at] - 1)
}

// Whether the tokens from `from` to `to` close every bracket that they open, and no other.
pub spec fn Nesting.is_balanced(self, from: Int, to: Int) -> Bool {
  0 <= from <= to < @depths.size
    and @depths[to] == @depths[from]
    and every inside in from..to { @depths[inside] >= @depths[from] }
}

pub fn Nesting.new(changes: [i8]) -> Nesting {
  require every change in changes { -1 <= change <= 1 }
  claim result.depths.size == changes.size + 1
  claim every at, change in changes { result.depths[at + 1] == result.depths[at] + change }

  size = changes.size
  var depths = List.filled(size + 1, i32(0))
  for at, change in changes { depths[at + 1] = depths[at] + change }

  var ends = List.filled(size + 1, u32(size))
  for at in reverse 0..size {
    if changes[at] < 0 {
      ends[at] = u32(at)
    } else if changes[at] > 0 and ends[at + 1] < size {
      ends[at] = ends[ends[at + 1] + 1]
    } else {
      ends[at] = ends[at + 1]
    }
  }

  Nesting { depths, ends }
}

pub inline fn Nesting.can_skip(self, from: Size, to: Size) -> Bool {
  claim result == @is_balanced(from, to)

  from <= to <= @ends[from] and @depths[to] == @depths[from]
}
