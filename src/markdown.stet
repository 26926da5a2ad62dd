// Takes the fenced code blocks out of a Markdown manual, even those in lists and quotations.

// `language` is the first word after the opening fence. `text` has the file's lines and columns.
pub data Block { language: Text, first_line: Size, text: List<u8> }

data Fence { mark: u8, size: Size, indent: Size, quote_depth: Size }

const blank = ascii_set(" \t")
const margin = ascii_set(" \t>-+*.)0123456789")  // Lists and quotations put these before a fence.
const language_end = ascii_set(" \t,\{")

pub fn is_manual(file: Str) -> Bool {
  [".md", ".markdown", ".mdx"].any(suffix => file.ends_with_no_case_ascii(suffix))
}

pub fn code_blocks(manual: [u8]) -> List<Block> {
  lines = (manual.strip_prefix("\u{feff}") else manual).lines()
  var blocks = List<Block>(), at = 0
  while at < lines.size {
    opening = opening_fence(lines[at])
    at += 1
    (fence, info) = opening else continue
    language = info[..info.find_in_or_end(language_end)].utf8_lossy()
    var block = Block { language, first_line: at + 1, text: [] }

    // A block that's never closed ends with its quotation, or else with the file.
    while at < lines.size {
      line = without_quote_marks(lines[at], fence.quote_depth) else break
      at += 1
      if fence.is_closed_by(line) { break }
      block.text.append(line)
      block.text.push('\n')
    }

    blocks.push(block)
  }

  blocks
}

// Returns the fence, and what follows it on the line.
fn opening_fence(line: [u8]) -> (Fence, [u8])? {
  indent = line.skip(0, margin)
  mark = try line.get(indent)
  size = run_size(line[indent..], mark)
  info = line[indent + size..].trim()
  is_inline_code = mark == '`' and info.has('`')
  if mark is not '`' | '~' or size < 3 or is_inline_code { return none }
  (Fence { mark, size, indent, quote_depth: line[..indent].count(byte => byte == '>') }, info)
}

// A fence that's indented by four more than the opening one is part of the code.
fn Fence.is_closed_by(self, line: [u8]) -> Bool {
  marks = line.trim()
  marks.size >= @size and run_size(marks, @mark) == marks.size and line.skip(0, blank) < @indent + 4
}

fn run_size(text: [u8], mark: u8) -> Size { text.find_where(byte => byte != mark) else text.size }

// Turns the first `depth` quote marks into spaces, or returns none if the line has fewer.
fn without_quote_marks(line: [u8], depth: Size) -> List<u8>? {
  var out = copy line, at = 0
  for _ in 0..depth {
    at = out.skip(at, blank)
    if out.get(at) != '>' { return none }
    out[at] = ' '
  }

  out
}
