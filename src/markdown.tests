fn blocks_of(lines: [Str]) -> List<Text> {
  code_blocks(lines.join("\n"))
    .map(block => "{block.first_line} {block.language}:{block.text.utf8_lossy()}")
}

test "each fenced block, with its language and its first line" {
  expect blocks_of(["# Title", "```py title=x", "a", "", "b", "```", "words", "~~~", "~~~"])
    == ["3 py:a\n\nb\n", "9 :"]
  expect blocks_of(["\u{feff}``` rust,no_run\r", "a\r", "```\r"]) == ["2 rust:a\n"]
  expect blocks_of(["``` a ``` is inline", "`` b", "---", ""]).is_empty()
}

test "only a fence of the same kind, as long and not indented further, closes a block" {
  expect blocks_of(["````", "```", "~~~~", "    ````", "```` a", "`````", "b"])
    == ["2 :```\n~~~~\n    ````\n```` a\n"]
  expect blocks_of(["```", "a"]) == ["2 :a\n"]
}

test "a block in a list or a quotation keeps its columns" {
  expect blocks_of(["1. ```c", "   a", "   ```"]) == ["2 c:   a\n"]
  expect blocks_of(["> ```", "> > a", ">", "> ```"]) == ["2 :  > a\n \n"]
  expect blocks_of(["> ```", "> a", "```", "b", "```"]) == ["2 :  a\n", "4 :b\n"]
}

test "a block's lines are the manual's" (picks: List<u8>) {
  choices = ["```", "````", "~~~", "> ```", "> a", "- ```x", "b", ""]
  lines = picks.map(pick => choices[Int(pick) % choices.size])
  for block in code_blocks(lines.join("\n")) {
    for i, line in block.text.lines() {
      expect line.replace(">", " ") == lines[block.first_line - 1 + i].bytes.replace(">", " ")
    }
  }
}

expect is_manual("docs/README.MD") and not is_manual("cmd")
