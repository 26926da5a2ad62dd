// These tests run the real main on a simulated machine.
import random
import server/scenarios { CommandResult, run_command, start_command, write_file }
import ./commands { block, expect_refusal, expect_report, with_files, write_manual }

const cart = """
  def total(xs, r):
      t = 0  # so far
      for x in xs:
          t += x.price
      return t * (1 + r)
  """

const friendly = """
  amount = 0
  for item in items:
      amount += item.price
  """

const shop: List<(Text, Text)> = [
  ("kw", "def for in return while"),
  ("cart.py", cart),
  ("sample", friendly),
]

test "a renamed sample is traced to its source" with scenarios {
  with_files(shop, () => expect_report("-k kw -c # sample --in cart.py", 0, [
    "sample:1: up to date",
    "  matches cart.py:2:5",
    "    with amount -> t, item -> x, items -> xs",
    "1 sample: 1 up to date",
  ]))
}

test "a sample is out of date once its source has moved on" with scenarios {
  with_files(shop, () => {
    write_file("cart.py", cart.replace("x.price", "x.price * x.count"))
    write_file("sample", friendly + "\nreturn amount * (1 + tax)")
    expect_report("-k kw -c # sample --in cart.py", 1, [
      "sample:1: out of date",
      "  comes from cart.py:2:5",
      "    with amount -> t, item -> x, items -> xs",
      "  drifts after 14 of 22 tokens",
      "    sample:4:1 has return",
      "    cart.py:4:22 has *",
      "1 sample: 1 out of date",
    ])
  })
}

test "a stale sample is found though each part of it is boilerplate" with scenarios {
  with_files(shop, () => {
    write_file("sample", "1 2 3 4 5 6 7 8 9")
    parts = ["5 6 7 8", "4 5 6 7", "3 4 5 6", "2 3 4 5", "1 2 3 4"]
    write_file("parts", parts.map(part => "{part} ; ".repeat(256)).join(""))
    write_file("source", "1 2 3 4 5 6 7 8 0")
    expect_report("-k kw sample --in parts source", 1, [
      "sample:1: out of date",
      "  comes from source:1:1",
      "  drifts after 8 of 9 tokens",
      "    sample:1:17 has 9",
      "    source:1:17 has 0",
      "1 sample: 1 out of date",
    ])
  })
}

test "a drift in a name says what the name stood for" with scenarios {
  with_files(shop, () => {
    write_file("cart.py", cart.replace("x.price", "xs.price"))
    expect run_command("-k kw -c # sample --in cart.py").stdout.contains(
      "sample:3:15 has item\n    cart.py:4:14 has xs\n    but item already stands for x\n"
    )
  })
}

test "a drift at the end of a source, with a character that's unsafe to print" with scenarios {
  with_files(shop, () => {
    write_file("sample", "return t * (1 + r) \"\u{1b}\"")
    expect_report("-k kw sample --in cart.py", 1, [
      "sample:1: out of date",
      "  comes from cart.py:5:5",
      "  drifts after 8 of 9 tokens",
      "    sample:1:20 has \"\u{fffd}\"",
      "    cart.py ends",
      "1 sample: 1 out of date",
    ])
  })
}

test "each sample gets a verdict, and one that's not found fails the run" with scenarios {
  with_files(shop, () => {
    write_file("keyword", "while x")
    write_file("blank", "/* just a comment */")
    write_file("exact", "(1 + r)")
    expect_report("-k kw -b /* */ keyword blank exact --in cart.py", 1, [
      "keyword:1: not found",
      "blank:1: empty",
      "exact:1: up to date",
      "  matches cart.py:5:16",
      "3 samples: 1 not found, 1 empty, 1 up to date",
    ])
  })
}

test "each code block of a manual is a sample, and --lang chooses among them" with scenarios {
  with_files(shop, () => {
    write_file("guide.md", "Run:\n```sh\n./cart\n```\n> ```Python\n> return sum * (2 + r)\n> ```\n")
    expect run_command("-k kw guide.md --in cart.py").stdout.starts_with("guide.md:3: not found\n")
    expect_report("-k kw -l python guide.md --in cart.py", 1, [
      "guide.md:6: out of date",
      "  comes from cart.py:5:5",
      "    with sum -> t",
      "  drifts after 4 of 8 tokens",
      "    guide.md:6:17 has 2",
      "    cart.py:5:17 has 1",
      "1 sample: 1 out of date",
    ])

    expect run_command("-k kw -l py -l python guide.md --in cart.py") == CommandResult {
      ..run_command("-k kw -l python guide.md --in cart.py"),
      stderr: warning("py"),
    }

    expect run_command("-k kw -l c guide.md --in cart.py") == CommandResult {
      exit_code: 2,
      stderr: "{warning("c")}samplefind: the manuals have no code blocks to check\n",
    }
  })
}

test "--lang checks a block whose language is in braces" with scenarios {
  with_files(shop, () => {
    write_file("guide.md", "```python\n(1 + r)\n```\n```\{.python}\nreturn t * (2 + r)\n```\n")
    expect run_command("-k kw -l python guide.md --in cart.py").stdout.lines().last()
      == "2 samples: 1 up to date, 1 out of date"
  })
}

fn warning(lang: Str) -> Text { "samplefind: warning: no code block is marked \"{lang}\"\n" }

test "a mistyped --lang gets a warning, and changes no verdict" with scenarios {
  with_files(shop, () => {
    write_manual([block("return total + 1", "go"), block("return total - 2", "python")])
    write_file("a.go", "return t + 1\n")
    expect run_command("-k kw -l go -l pyton m.md --in a.go") == CommandResult {
      exit_code: 0,
      stdout: "m.md:2: up to date\n  matches a.go:1:1\n    with total -> t\n1 sample: 1 up to date\n",
      stderr: warning("pyton"),
    }
  })
}

test "each --lang either checks a block or gets one warning" (seed: u32) with scenarios {
  var rng = random.new(seed), marked = Set<Text>(), langs = List<Text>()
  names: List<Text> = ["go", "Go", "py", "PY", "c", "c++"]
  for _ in 0..1 + rng.below(4) { langs.push(names[rng.below(names.size)]) }
  with_files(shop, () => {
    for manual in ["a.md", "b.md"] {
      var text = "<!--\n```c\nhidden\n```\n-->\n"
      for _ in 0..rng.below(3) {
        name = names[rng.below(names.size)]
        text.add("```{name}\n{["", "return t\n", "while 2\n"][rng.below(3)]}```\n")
        marked.add(name.lower_ascii())
      }

      write_file("./{manual}", text)
    }

    unused = Set.of(langs).filter(lang => not marked.has(lang.lower_ascii())).keys()
    options = langs.map(lang => "-l {lang}").join(" ")
    result = run_command("-k kw -c # {options} a.md sample b.md --in cart.py")
    expect result.stderr == unused.map(lang => warning(lang)).join("")
    expect result.exit_code == u8(Int(result.stdout.contains("not found")))
  })
}

test "a stale sample fails the run, whatever comes before it in the manual" with scenarios {
  before = each(
    "<!-- ```python\nold = 1\n``` -->",
    "- Build it:\n  ```sh\n  make\n- Run it.",
    "A block begins with:\n\n    ```",
    "**~~~ New in 2.0 ~~~**",
    "- Build it:\n\n\t```sh\n\tmake\n     ```",
    "```make\nhelp:\n\t```\n```",
  )

  with_files(shop, () => {
    (fresh, stale) = ("```python\nreturn t * (1 + r)\n```", "```python\nreturn t * (2 + r)\n```")
    write_file("guide.md", "{fresh}\n\n{before}\n\n{stale}\n")
    result = run_command("-k kw -l python guide.md --in cart.py")
    expect result.stdout.lines().last() == "2 samples: 1 up to date, 1 out of date"
    expect result.exit_code == 1
  })
}

fn fee_block(name: Str, rate: Int) -> Text {
  block("def fee({name}):\n    return {name} * {rate}", "py")
}

const fee = "def fee(w):\n    return w * 4\n"

test "a line of tildes in <pre> hides no block" with scenarios {
  with_files(shop, () => {
    error = "<pre>\na.c:3:3: error: too few arguments\n  fee();\n  ~~~ ^\n</pre>\n"
    write_manual([fee_block("w", 4), error, fee_block("w", 3)])
    write_file("fee.py", fee)
    expect_report("-k kw -l py m.md --in fee.py", 1, [
      "m.md:2: up to date",
      "  matches fee.py:1:1",
      "m.md:13: out of date",
      "  comes from fee.py:1:1",
      "  drifts after 9 of 10 tokens",
      "    m.md:14:16 has 3",
      "    fee.py:2:16 has 4",
      "2 samples: 1 up to date, 1 out of date",
    ])
  })
}

test "raw text ends at its closing tag, and one that's never closed hides nothing" with scenarios {
  parts: List<Text> = [
    "<PRE class=\"log\"><code>\nA fence looks like this:\n\n```\n</code></PRE>\n",
    fee_block("a", 4),
    "<pre>one line</pre>\n",
    fee_block("b", 4),
    "<preview>\n",
    fee_block("c", 4),
    "<script>\n~~~\n</script>\n",
    "<pre>\n",
    fee_block("d", 3),
  ]

  with_files(shop, () => {
    write_manual(parts)
    write_file("fee.py", fee)
    expect_report("-k kw m.md --in fee.py", 1, [
      "m.md:8: up to date",
      "  matches fee.py:1:1",
      "    with a -> w",
      "m.md:15: up to date",
      "  matches fee.py:1:1",
      "    with b -> w",
      "m.md:22: up to date",
      "  matches fee.py:1:1",
      "    with c -> w",
      "m.md:33: out of date",
      "  comes from fee.py:1:1",
      "    with d -> w",
      "  drifts after 9 of 10 tokens",
      "    m.md:34:16 has 3",
      "    fee.py:2:16 has 4",
      "4 samples: 3 up to date, 1 out of date",
    ])
  })
}

test "every match is listed, unless --show limits them" with scenarios {
  with_files(shop, () => {
    write_file("sample", "a.b")
    write_file("more.py", "a.b.c")
    start = ["sample:1: up to date", "  matches more.py:1:1"]
    expect_report(
      "-k kw sample --in cart.py more.py",
      0,
      start + [
        "  matches cart.py:4:14",
        "    with a -> x, b -> price",
        "  matches more.py:1:3",
        "    with a -> b, b -> c",
        "1 sample: 1 up to date",
      ],
    )

    expect_report(
      "-k kw --show 1 sample --in cart.py more.py",
      0,
      start + ["  and 2 more", "1 sample: 1 up to date"],
    )
  })
}

test "--quotes says what a string is" with scenarios {
  with_files(shop, () => {
    write_file("sample", "<'life, 'other>")
    write_file("lib.rs", "<'a, 'b>")
    expect run_command("-k kw sample --in lib.rs").exit_code == 1
    expect run_command("-k kw --quotes= sample --in lib.rs").stdout
      .contains("life -> a, other -> b")
  })
}

const go_options = "-k kw -c // -b /* */ --raw-string ` `"

test "a comment's mark in a string of several lines hides no code" with scenarios {
  with_files(shop, () => {
    request = "send(`GET /\nAccept: */*\n`)\n"
    write_file("serve.go", "{request}total = n * 2\n{request}")
    write_file("sample", "sum = count * 2")
    expect_report("{go_options} sample --in serve.go", 0, [
      "sample:1: up to date",
      "  matches serve.go:4:1",
      "    with sum -> total, count -> n",
      "1 sample: 1 up to date",
    ])
  })
}

// How a language's long strings are written, and what just that language allows in them.
data LongStrings { options: Text, open: Text, close: Text, extra: Text }

const long_strings: List<LongStrings> = [
  LongStrings { options: go_options, open: "`", close: "`", extra: "\\" },
  LongStrings {
    options: "-k kw -c // -b /* */ --long-string ` `",
    open: "`",
    close: "`",
    extra: "\\`",
  },
  LongStrings {
    options: "-k kw -c // -b /* */ --raw-string 'R\"(' ')\"'",
    open: "R\"(",
    close: ")\"",
    extra: "\"",
  },
]

test "whatever is in strings and comments, all the code is searched, and no comment is" (seed: u32)
    with scenarios {
  var rng = random.new(seed)
  for style in long_strings {
    pieces = ["a ", "\n", "/* ", "*/ ", "// ", "' ", style.extra]
    var source = "", expected = List<Text>()
    for _ in 0..20 {
      junk = List.filled_by(rng.below(6), _ => pieces[rng.below(pieces.size)]).join("")
      match rng.below(4) {
        0 => source.add("{style.open}{junk}{style.close} ")
        1 => source.add("/* x = 7 {style.open}{junk.replace("*/", "")} */ ")
        2 => source.add("// x = 7 {style.open}{junk.replace("\n", "")}\n")
        else => {
          lines = source.split('\n').list()
          expected.push("  matches source:{lines.size}:{lines[lines.size - 1].size + 1}")
          source.add("x = 7 ")
        }
      }
    }

    with_files(shop, () => {
      write_file("source", source)
      write_file("sample", "x = 7")
      report = run_command("{style.options} sample --in source").stdout
      expect report.lines().filter(line => line.starts_with("  matches")).join("\n")
        == expected.join("\n")
    })
  }
}

fn utf16(text: Str, is_big_endian: Bool = false) -> List<u8> {
  var bytes = List<u8>()
  for unit in "\u{feff}{text}".to_utf16() {
    if is_big_endian { bytes.put_be16(unit) } else { bytes.put_le16(unit) }
  }

  bytes
}

test "a keyword isn't renamed because its list is in UTF-16" with scenarios {
  with_files(shop, () => {
    write_file("kw", utf16("while return"))
    write_file("sample", "while t")
    write_file("source", "return t")
    expect_report("-k kw sample --in source", 1, ["sample:1: not found", "1 sample: 1 not found"])
  })
}

test "the report is the same however any file is saved" with scenarios {
  files: List<(Text, Text)> = [
    ("kw", "for in return"),
    ("sample", "é = 0\nwhile x in xs:\n  é += x.price"),
    ("guide.md", "```\n\"😀\" + x\n```\n```\nreturn t * (2 + r)\n```\n"),
    ("cart.py", "{cart}\n\"😀\" + größe"),
  ]

  (name, text) = files[each(0..files.size)]
  windows = text.replace("\n", "\r\n")
  forms = [concat(["\u{feff}", windows]), utf16(windows), utf16(text, is_big_endian: true)]
  saved = forms[each(0..forms.size)]
  with_files(shop, () => {
    for (file, plain) in files { write_file("./{file}", plain) }
    expected = run_command("-k kw -c # sample guide.md --in cart.py")
    expect expected.stdout.ends_with("3 samples: 2 out of date, 1 up to date\n")
    write_file("./{name}", saved)
    expect run_command("-k kw -c # sample guide.md --in cart.py") == expected
  })
}

test "a byte that isn't UTF-8 takes a column" with scenarios {
  with_files(shop, () => {
    write_file("source", concat(["\"", [0xb0, 0xe9], "\"; return t"]))  // This is "°é" in Latin-1.
    write_file("sample", "return t")
    expect run_command("-k kw sample --in source").stdout.contains("source:1:7\n")
  })
}

test "there's no verdict if a file can't be read" with scenarios {
  with_files(shop, () => {
    arguments =
      each("-k x sample --in cart.py", "-k kw x --in cart.py", "-k kw sample --in cart.py x")
    expect_refusal(arguments, "\"x\": no such file or folder")
  })
}

test "command lines that are refused" with scenarios {
  with_files(shop, () => {
    expect_refusal("-k kw sample cart.py", "expected SAMPLE... --in SOURCE...")
    expect_refusal("-k kw --in cart.py", "expected SAMPLE... --in SOURCE...")
    expect_refusal(
      "-k kw sample --in cart.py ./sample",
      "./sample is both a sample and a source, so it would match itself",
    )

    for option in ["--comment=", "--show 0", "--quotes é", "--quotes \u{1}"] {
      expect run_command("-k kw {option} sample --in cart.py").exit_code == 2
    }

    expect_refusal("sample --in cart.py", "--keywords is needed (see --help)")
    expect run_command("--help").stdout.contains("SAMPLE... --in SOURCE...")
  })
}

test "a reader that goes away ends the tool with 141" with scenarios {
  with_files(shop, () => {
    process = start_command("-k kw sample --in cart.py")
    process.close_output()
    expect process.wait_for_exit(1m) == 141
  })
}
