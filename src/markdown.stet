// Takes the fenced code blocks out of a Markdown manual, even those in lists and quotations.
//
// One fence that's misread puts all the later ones out of step, so this follows CommonMark's rules
// for what each line is inside. It also looks for fences in indented text, where MkDocs has them.
import system

// `language` is the first word after the opening fence, and `path` is what follows its `from=`.
// `text` has the file's lines and columns.
pub data Block { language: Text, path: Text?, first_line: Size, text: List<u8> }

// In MDX, indentation only matters to lists.
pub type Dialect = common | mdx

// Returns none if the file isn't a manual.
pub fn dialect_of(file: Str) -> Dialect? {
  if file.ends_with_no_case_ascii(".mdx") { return :mdx }
  if [".md", ".markdown"].any(end => file.ends_with_no_case_ascii(end)) { :common } else { none }
}

pub fn code_blocks(manual: [u8], dialect: Dialect = :common) -> List<Block> {
  lines = (manual.strip_prefix("\u{feff}") else manual).lines()
  last_closing = if dialect is :common { lines.find_last_where(closes_raw_text) } else { none }
  var reader = Reader { dialect, last_raw_line: if last_closing is some(i) { i + 1 } else { 0 } }
  for i, line in lines { reader.add(line, i + 1) }
  take reader.blocks
}

// A list item is `indented`, and so is any text that's indented by a tab's width.
type Container = quotation | indented(width: Size)

// What the innermost container has open. It ends with that container, if not before. But raw text
// whose tag begins its line outlasts a list item, since a margin would show in the text.
type Leaf = nothing | paragraph | fenced(Fence) | comment(end: Text) | raw_text(outlasts: Bool)

data Fence { mark: u8, size: Size }

data Reader {
  dialect: Dialect,
  last_raw_line: Size,  // A tag after this line would never be closed, so it starts no raw text.
  containers: List<Container> = [],
  leaf: Leaf = :nothing,
  blocks: List<Block> = [],
}

const tab_width = 4
const before_language = ascii_set(" \{.")
const after_language = ascii_set(" ,:\{}")
const after_path = ascii_set(" \t}")
const raw_tags: List<Text> = ["pre", "script", "style", "textarea"]
const after_tag = ascii_set(" \t>")
const digits = ascii_set("0123456789")

// Each line is compared with every container, so without a limit that could take quadratic time.
const max_depth = 100

fn Reader.add(edit self, line: [u8], number: Size) {
  spaced = without_tabs(line)
  (depth, rest) = @continued(spaced)
  match if depth == @containers.size or @leaf is :raw_text(true) { @leaf } else { :nothing } {
    :fenced(fence) => if fence.is_closed_by(rest) and not @is_indented(rest) {
      @leaf = :nothing
    } else {
      @add_code(line)
    }
    :comment(end) => if rest.contains(end) { @leaf = :nothing }
    :raw_text(_) => if closes_raw_text(rest) { @leaf = :nothing }
    :nothing | :paragraph => @add_text(line, rest, depth, number)
  }
}

// Returns how many of the containers a line goes on with, and what follows their margins.
fn Reader.continued(self, line: [u8]) -> (Size, [u8]) {
  from line

  var rest = line
  for depth, container in @containers {
    match container {
      :quotation => rest = rest[(@quote_size(rest) else return (depth, rest))..]
      :indented(width) => {
        margin = rest.first_items(width)
        if indent(margin) < margin.size { return (depth, rest) }
        rest = rest[margin.size..]
      }
    }
  }

  (@containers.size, rest)
}

// The quote marks become spaces, which keeps the columns.
fn Reader.add_code(edit self, line: [u8]) {
  edit block = @blocks[@blocks.size - 1]
  var marks = @containers.count(container => container is :quotation)
  for byte in line {
    is_mark = byte == '>' and marks > 0
    marks -= Int(is_mark)
    block.text.push(if is_mark { ' ' } else { byte })
  }

  block.text.push('\n')
}

// Adds a line that's outside any block, comment or raw text. `text` has it from the margin of
// `depth` containers on, with spaces for its tabs.
fn Reader.add_text(edit self, line: [u8], text: [u8], depth: Size, number: Size) {
  var rest = text, opened = List<Container>()
  var interrupts = @leaf is :paragraph and depth == @containers.size
  while depth + opened.size < max_depth and @opening(rest, interrupts) is some((container, size)) {
    opened.push(container)
    (rest, interrupts) = (rest[size..], false)
  }

  is_raw = number <= @last_raw_line and opens_raw_text(rest)
  leaf = if is_raw { @raw_leaf(line) } else { leaf_of(rest.trim(), interrupts) }

  // A paragraph's later lines may leave out their margins.
  if leaf is :paragraph and @leaf is :paragraph and opened.is_empty() { return }

  if leaf is :fenced(fence) {
    language = language_of(rest.trim()[fence.size..])
    @blocks.push(Block { language, path: path_in(line), first_line: number + 1, text: [] })
  }

  @containers.truncate(depth)
  @containers.append(opened)
  @leaf = leaf
}

// Returns the container that `text` begins, and the size of its margin. `interrupts` is true just
// below a paragraph, where a list can only begin at 1, and with some text.
fn Reader.opening(self, text: [u8], interrupts: Bool) -> (Container, Size)? {
  start = indent(text)
  if start == text.size or (is_rule(text) and not @is_indented(text)) { return none }
  if @is_indented(text) { return (:indented(tab_width), tab_width) }
  if @quote_size(text) is some(size) { return (:quotation, size) }

  end = start + try marker_size(text[start..])
  (gap, is_empty) = (indent(text[end..]), text[end..].trim().is_empty())
  is_later_item = text[start].is_digit() and text[start..end - 1] != "1"
  if (gap == 0 and not is_empty) or (interrupts and (is_empty or is_later_item)) { return none }
  width = end + if is_empty or @is_indented(text[end + 1..]) { 1 } else { gap }
  (:indented(width), min(width, text.size))
}

fn Reader.is_indented(self, text: [u8]) -> Bool {
  @dialect is :common and indent(text) >= tab_width
}

fn Reader.quote_size(self, text: [u8]) -> Size? {
  at = indent(text)
  if text.get(at) != '>' or @is_indented(text) { return none }
  if text.get(at + 1) == ' ' { at + 2 } else { at + 1 }
}

// A colon begins an item of a list of definitions.
fn marker_size(text: [u8]) -> Size? {
  at = text.skip(0, digits)
  last = try text.get(at)
  is_marker = if at == 0 { last is '-' | '+' | '*' | ':' } else { last is '.' | ')' }
  if is_marker { at + 1 } else { none }
}

// Returns what a line leaves open, given its text with no margins.
fn leaf_of(text: [u8], interrupts: Bool) -> Leaf {
  mark = text.first() else return :nothing
  size = run_size(text, mark)
  if size >= 3 and (mark == '~' or (mark == '`' and not text[size..].has('`'))) {
    return :fenced(Fence { mark, size })
  }

  for (start, end) in [("<!--", "-->"), ("\{/*", "*/")] {
    if text.starts_with(start) {
      return if text.contains(end) { :nothing } else { :comment(end) }
    }
  }

  is_heading = mark == '#' and text.get(size) is none | some(' ')
  is_underline = interrupts and mark is '=' | '-' and size == text.size
  if is_heading or is_underline or is_rule(text) { :nothing } else { :paragraph }
}

// Returns what a line that starts raw text leaves open.
fn Reader.raw_leaf(self, line: [u8]) -> Leaf {
  if closes_raw_text(line) { return :nothing }
  :raw_text(opens_raw_text(line) and not @is_indented(without_tabs(line)))
}

fn opens_raw_text(text: [u8]) -> Bool {
  rest = text.trim().strip_prefix("<") else return false
  name = rest[..rest.find_in_or_end(after_tag)]
  raw_tags.any(tag => name.equals_no_case_ascii(tag))
}

fn closes_raw_text(text: [u8]) -> Bool {
  text.contains("</") and raw_tags.any(tag => text.lower_ascii().contains("</{tag}>"))
}

fn language_of(info: [u8]) -> Text {
  rest = info[info.skip(0, before_language)..]
  rest[..rest.find_in_or_end(after_language)].utf8_lossy()
}

// It's decoded as the command line is, so that it can name a file whose name isn't UTF-8.
fn path_in(line: [u8]) -> Text? {
  rest = line[(try line.replace("\t", " ").find_bytes(" from=")) + " from=".size..]
  if rest.strip_prefix("\"") is some(quoted) and quoted.find('"') is some(end) {
    return system.decode_file_name(quoted[..end])
  }

  system.decode_file_name(rest[..rest.find_in_or_end(after_path)])
}

fn Fence.is_closed_by(self, text: [u8]) -> Bool {
  marks = text.trim()
  marks.size >= @size and run_size(marks, @mark) == marks.size
}

fn is_rule(text: [u8]) -> Bool {
  mark = text.trim().first() else return false
  mark is '*' | '-' | '_'
    and text.all(byte => byte == mark or byte == ' ')
    and text.count(byte => byte == mark) >= 3
}

fn indent(text: [u8]) -> Size { run_size(text, ' ') }

fn run_size(text: [u8], mark: u8) -> Size { text.find_where(byte => byte != mark) else text.size }

fn without_tabs(line: [u8]) -> List<u8> {
  var spaced = List<u8>()
  for byte in line {
    if byte == '\t' {
      spaced.grow_by(tab_width - spaced.size % tab_width, ' ')
    } else {
      spaced.push(byte)
    }
  }

  spaced
}
