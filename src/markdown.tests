import random { Rng }

fn blocks_of(lines: [Str], dialect: Dialect = :common) -> List<Text> {
  code_blocks(lines.join("\n"), dialect)
    .map(block => "{block.first_line} {block.language}:{block.text.utf8_lossy()}")
}

test "each fenced block, with its language and its first line" {
  expect blocks_of(["# Title", "```py title=x", "a", "", "b", "```", "words", "~~~", "~~~"])
    == ["3 py:a\n\nb\n", "9 :"]
  expect blocks_of(["\u{feff}``` rust,no_run\r", "a\r", "```\r"]) == ["2 rust:a\n"]
  expect blocks_of(["``` a ``` is inline", "`` b", "---", ""]).is_empty()
}

test "a block's language is the same however it's marked" {
  language = each("r", "python", "c++", "c#", "objective-c", "vb.net")
  (before, after) = each(("", ""), (" ", " "), ("\{", "}"), ("\{.", "}"), (" \{ .", " }"))
  more = each("", " title=a.py", "\ttitle", ",no_run", "\{1,3}", ":a.py", " .numberLines")
  expect blocks_of(["```{before}{language}{more}{after}", "```"]) == ["2 {language}:"]
}

fn path_of(fence: Str) -> Text? { code_blocks("{fence}\n")[0].path }

test "a block's path is the same however it's marked, and leaves its language alone" {
  (before, after) = each(
    ("```py ", ""),
    ("```py\t", "\tx"),
    ("~~~ py title=a ", " from=b.py"),
    ("```\{.py ", "}"),
    ("> 1. ```py ", "\r"),
  )

  fence = "{before}from={each("shop/é.py", "\"shop/é.py\"")}{after}"
  expect path_of(fence) == "shop/é.py"
  expect blocks_of([fence, ""]) == ["2 py:"]
}

test "where a path begins and ends" {
  expect path_of("```py from=\"a b}\tc\"d") == "a b}\tc"
  expect path_of("```py from=\"a b") == "\"a"
  expect path_of("```py from='a',b") == "'a',b"
  expect path_of("``` from=a") == "a"
  expect path_of("```py xfrom=a from=b") == "b"
  expect path_of("```py from={each("", " a", "}", "\"\"", " from=a")}") == ""
}

test "only `from=` after a space, on the opening fence's line, gives a path" {
  fence = each("```py", "```from=a", "```py,from=a", "```py From=a", "```py from", "```\n from=a")
  expect path_of(fence) is none
}

test "only a fence of the same kind, as long and not indented further, closes a block" {
  expect blocks_of(["````", "```", "~~~~", "    ````", "```` a", "`````", "b"])
    == ["2 :```\n~~~~\n    ````\n```` a\n"]
  expect blocks_of(["```", "a"]) == ["2 :a\n"]
}

test "a block in a list or a quotation keeps its columns" {
  expect blocks_of(["1. ```c", "   a", "   ```"]) == ["2 c:   a\n"]
  expect blocks_of(["> ```", "> > a", ">", "> ```"]) == ["2 :  > a\n \n"]
  expect blocks_of(["> ```", "> a", "```", "b", "```"]) == ["2 :  a\n", "4 :b\n"]
}

test "what is and isn't inside a list item" {
  expect blocks_of(["- > 1. ```", "  >    a", "  > b"]) == ["2 :       a\n"]
  expect blocks_of(["- Words", "that go on", "  ```", "a"]) == ["4 :"]
  expect blocks_of(["# Title", "2. ```", "   a", "b"]) == ["3 :   a\n"]
  expect blocks_of(["Up to", "2. Then", "   ```", "a", "```"]) == ["4 :a\n"]
  expect blocks_of(["* * *", "  ```", "a", "```"]) == ["3 :a\n"]
}

test "in MDX, a block's lines and fences may have any indentation" {
  lines = ["<Tab>", "      ```js", "a", "    ```", "</Tab>", "```", "b", "     ```"]
  expect blocks_of(lines, :mdx) == ["3 js:a\n", "7 :b\n"]
}

test "raw text outlasts a list item if its tag begins its line, and otherwise ends with it" {
  expect blocks_of(["- It says:", "  <pre>", "~~~ ^", "</pre>", "```", "a", "```"]) == ["6 :a\n"]
  expect blocks_of([each("- <pre>", "> <pre>", "\t<pre>"), "```", "</pre>", "```"])
    == ["3 :</pre>\n"]
}

test "deep nesting takes linear time" {
  expect code_blocks("{"- ".repeat(5000)}a{"\n".repeat(5000)}```").size == 1
}

test "so do many tags that are never closed" {
  expect code_blocks("{"<pre>\n".repeat(20_000)}```").size == 1
}

test "a block's lines are the manual's" (picks: List<u8>) {
  choices = ["```", "````", "~~~", "> ```", "> a", "- ```x", "b", ""]
  lines = picks.map(pick => choices[Int(pick) % choices.size])
  for block in code_blocks(lines.join("\n")) {
    for i, line in block.text.lines() {
      expect line.replace(">", " ") == lines[block.first_line - 1 + i].bytes.replace(">", " ")
    }
  }
}

// A line of a generated manual, and what its writer means by it.
data Written { text: Text, role: Role = :other }
type Role = opens(language: Text) | code(Text) | other

const prose: List<Text> = [
  "Words.",
  "# A title",
  "_ _ _",
  "**~~~ New ~~~**",
  "1.5 ~~~",
  "-``` x",
  "``` a ``` is inline",
  "<!-- A note. -->",
  "<!-- ```py\nold\n``` -->",
  "<!--\n```py\n\nold\n```\n-->",
  "\{/* ```py\nold\n``` */}",
  "<pre>\n  ~~~ ^\n</pre>",
  "Words.\n<Script src=a>\n\n- ```py\n<!--\na </STYLE> b",
  "<textarea>~~~</textarea>",
  "<preview>",
]

const code: List<Text> = [
  "a", "  b", "``", "``` a", "    `````", "    ~~~~", "- c", "> d", "<!--", "<pre>",
]

fn written_block(is_closed: Bool, edit rng: Rng) -> List<Written> {
  (marks, language) = (["```", "````", "~~~"][rng.below(3)], ["", "py"][rng.below(2)])
  var lines: List<Written> = [Written { text: "{marks}{language}", role: :opens(language) }]
  for _ in 0..rng.below(4) {
    text = code[rng.below(code.size)]
    lines.push(Written { text, role: :code(text.trim()) })
  }

  if is_closed {
    lines.push(Written { text: "{" ".repeat(rng.below(4))}{marks}" })
  }

  lines
}

// What goes before the first line of a list item, a quotation or an indented note, and the others.
const margins: List<(Text, Text)> = [
  ("- ", "  "),
  ("*   ", "    "),
  ("1. ", "   "),
  (" 10) ", "     "),
  (":   ", "    "),
  ("> ", "> "),
  ("    ", "    "),
]

// Its last block may be left open.
fn written_section(depth: Size, edit rng: Rng) -> List<Written> {
  var lines = List<Written>()
  for _ in 0..rng.below(4) {
    match rng.below(if depth == 0 { 2 } else { 3 }) {
      0 => for text in prose[rng.below(prose.size)].split('\n') { lines.push(Written { text }) }
      1 => lines.append(written_block(true, edit rng))
      else => {
        (first, later) = margins[rng.below(margins.size)]
        lines.append([Written { text: "Like this:" }, Written { text: "" }])
        for _ in 0..if first.trim() is "" | ">" { 1 } else { 1 + rng.below(2) } {
          for i, line in written_section(depth - 1, edit rng) {
            lines.push(Written { ..line, text: "{if i == 0 { first } else { later }}{line.text}" })
          }
        }
      }
    }

    lines.push(Written { text: "" })
  }

  lines + written_block(rng.below(2) == 0, edit rng)
}

test "the blocks are just those that the writer put in, however they're nested" (seed: u32) {
  var rng = random.new(seed)
  for _ in 0..10 {
    var manual = "", expected = List<Text>(), found = List<Text>()
    for i, line in written_section(3, edit rng) {
      has_tab = line.text.starts_with("    ") and rng.below(2) == 0
      manual.add(if has_tab { "\t{line.text[4..]}\n" } else { "{line.text}\n" })
      match line.role {
        :opens(language) => expected.push("from {i + 2}: {language}")
        :code(text) => expected.push("{i + 1}: {text}")
        :other => {}
      }
    }

    for block in code_blocks(manual) {
      found.push("from {block.first_line}: {block.language}")
      for i, line in block.text.lines() {
        if not line.trim().is_empty() {
          found.push("{block.first_line + i}: {line.trim().utf8_lossy()}")
        }
      }
    }

    expect (manual, found) == (manual, expected)
  }
}

// Lines with no margins, and what each one is.
table Line    | text: Str             | opens: Bool | closes: Bool {
  fence       | "~~~"                 | false       | false
  blank       | ""                    | false       | false
  pre         | "<pre>"               | true        | false
  script      | "<SCRIPT"             | true        | false
  style       | "<Style\tmedia=a>"    | true        | false
  textarea    | "<textarea rows=2>\r" | true        | false
  whole       | "<pre>a</pre> b"      | true        | true
  longer_name | "<preview>"           | false       | false
  slash       | "<pre/>"              | false       | false
  inside      | "a <pre>"             | false       | false
  end_pre     | "</pre>"              | false       | true
  end_script  | "a</b></Script>b"     | false       | true
  end_style   | "</style>"            | false       | true
  end_area    | "</TEXTAREA>"         | false       | true
  no_end      | "</pre </preview>"    | false       | false
}

// Returns each block's first line.
fn plain_blocks(lines: [Line], has_raw_text: Bool) -> List<Size> {
  var found = List<Size>(), at: Size = 0
  while at < lines.size {
    if lines[at] is :fence {
      found.push(at + 2)
      at += 1 + (lines[at + 1..].find(:fence) else lines.size)
    } else if has_raw_text and lines[at].opens {
      at += lines[at..].find_where(line => line.closes) else 0
    }

    at += 1
  }

  found
}

test "a fence opens a block unless it's in raw text that's closed, which MDX doesn't have" (
  seed: u32,
) {
  var rng = random.new(seed)
  for _ in 0..10 {
    lines = List<Line>.filled_by(rng.below(12), _ => {
      if rng.below(3) == 0 { :fence } else { Line.all[rng.below(Line.all.size)] }
    })

    manual = lines.map(line => "{line.text}\n").join("")
    for dialect in Dialect.all {
      expect (manual, code_blocks(manual, dialect).map(block => block.first_line))
        == (manual, plain_blocks(lines, dialect is :common))
    }
  }
}

expect dialect_of("docs/README.MD") == :common and dialect_of("a.mdx") == :mdx
expect dialect_of("cmd") is none
