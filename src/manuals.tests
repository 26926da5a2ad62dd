// Runs the real main on manuals, to see which of their blocks are checked.
import random
import server/scenarios { CommandResult, run_command, write_file }
import ./commands { block, expect_report, shop, text_of, with_files, write_manual }

test "each code block of a manual is a sample, and --lang chooses among them" with scenarios {
  with_files(shop, () => {
    write_file("guide.md", "Run:\n```sh\n./cart\n```\n> ```Python\n> return sum * (2 + r)\n> ```\n")
    expect run_command("-k kw guide.md --in cart.py").stdout.starts_with("guide.md:3: not found\n")
    expect_report("-k kw -l python guide.md --in cart.py", 1, [
      "guide.md:6: out of date",
      "  comes from cart.py:5:5",
      "    with sum -> t",
      "  drifts after 4 of 8 tokens",
      "    guide.md:6:17 has 2",
      "    cart.py:5:17 has 1",
      "1 sample: 1 out of date",
    ])

    expect run_command("-k kw -l py -l python guide.md --in cart.py") == CommandResult {
      ..run_command("-k kw -l python guide.md --in cart.py"),
      stderr: warning("py"),
    }

    expect run_command("-k kw -l c guide.md --in cart.py") == CommandResult {
      exit_code: 2,
      stderr: "{warning("c")}samplefind: the manuals have no code blocks to check\n",
    }
  })
}

test "--lang checks a block whose language is in braces" with scenarios {
  with_files(shop, () => {
    write_file("guide.md", "```python\n(1 + r)\n```\n```\{.python}\nreturn t * (2 + r)\n```\n")
    expect run_command("-k kw -l python guide.md --in cart.py").stdout.lines().last()
      == "2 samples: 1 up to date, 1 out of date"
  })
}

fn warning(lang: Str) -> Text { "samplefind: warning: no code block is marked \"{lang}\"\n" }

test "a mistyped --lang gets a warning, and changes no verdict" with scenarios {
  with_files(shop, () => {
    write_manual([block("return total + 1", "go"), block("return total - 2", "python")])
    write_file("a.go", "return t + 1\n")
    expect run_command("-k kw -l go -l pyton m.md --in a.go") == CommandResult {
      exit_code: 0,
      stdout: "m.md:2: up to date\n  matches a.go:1:1\n    with total -> t\n1 sample: 1 up to date\n",
      stderr: warning("pyton"),
    }
  })
}

test "each --lang either checks a block or gets one warning" (seed: u32) with scenarios {
  var rng = random.new(seed), marked = Set<Text>(), langs = List<Text>()
  names: List<Text> = ["go", "Go", "py", "PY", "c", "c++"]
  for _ in 0..1 + rng.below(4) { langs.push(names[rng.below(names.size)]) }
  with_files(shop, () => {
    for manual in ["a.md", "b.md"] {
      var text = "<!--\n```c\nhidden\n```\n-->\n"
      for _ in 0..rng.below(3) {
        name = names[rng.below(names.size)]
        text.add("```{name}\n{["", "return t\n", "while 2\n"][rng.below(3)]}```\n")
        marked.add(name.lower_ascii())
      }

      write_file("./{manual}", text)
    }

    unused = Set.of(langs).filter(lang => not marked.has(lang.lower_ascii())).keys()
    options = langs.map(lang => "-l {lang}").join(" ")
    result = run_command("-k kw -c # {options} a.md sample b.md --in cart.py")
    expect result.stderr == unused.map(lang => warning(lang)).join("")
    expect result.exit_code == u8(Int(result.stdout.contains("not found")))
  })
}

test "a stale sample fails the run, whatever comes before it in the manual" with scenarios {
  before = each(
    "<!-- ```python\nold = 1\n``` -->",
    "- Build it:\n  ```sh\n  make\n- Run it.",
    "A block begins with:\n\n    ```",
    "**~~~ New in 2.0 ~~~**",
    "- Build it:\n\n\t```sh\n\tmake\n     ```",
    "```make\nhelp:\n\t```\n```",
  )

  with_files(shop, () => {
    (fresh, stale) = ("```python\nreturn t * (1 + r)\n```", "```python\nreturn t * (2 + r)\n```")
    write_file("guide.md", "{fresh}\n\n{before}\n\n{stale}\n")
    result = run_command("-k kw -l python guide.md --in cart.py")
    expect result.stdout.lines().last() == "2 samples: 1 up to date, 1 out of date"
    expect result.exit_code == 1
  })
}

fn fee_block(name: Str, rate: Int) -> Text {
  block("def fee({name}):\n    return {name} * {rate}", "py")
}

const fee = "def fee(w):\n    return w * 4\n"

test "a line of tildes in <pre> hides no block" with scenarios {
  with_files(shop, () => {
    error = "<pre>\na.c:3:3: error: too few arguments\n  fee();\n  ~~~ ^\n</pre>\n"
    write_manual([fee_block("w", 4), error, fee_block("w", 3)])
    write_file("fee.py", fee)
    expect_report("-k kw -l py m.md --in fee.py", 1, [
      "m.md:2: up to date",
      "  matches fee.py:1:1",
      "m.md:13: out of date",
      "  comes from fee.py:1:1",
      "  drifts after 9 of 10 tokens",
      "    m.md:14:16 has 3",
      "    fee.py:2:16 has 4",
      "2 samples: 1 up to date, 1 out of date",
    ])
  })
}

test "raw text ends at its closing tag, and one that's never closed hides nothing" with scenarios {
  parts: List<Text> = [
    "<PRE class=\"log\"><code>\nA fence looks like this:\n\n```\n</code></PRE>\n",
    fee_block("a", 4),
    "<pre>one line</pre>\n",
    fee_block("b", 4),
    "<preview>\n",
    fee_block("c", 4),
    "<script>\n~~~\n</script>\n",
    "<pre>\n",
    fee_block("d", 3),
  ]

  with_files(shop, () => {
    write_manual(parts)
    write_file("fee.py", fee)
    expect_report("-k kw m.md --in fee.py", 1, [
      "m.md:8: up to date",
      "  matches fee.py:1:1",
      "    with a -> w",
      "m.md:15: up to date",
      "  matches fee.py:1:1",
      "    with b -> w",
      "m.md:22: up to date",
      "  matches fee.py:1:1",
      "    with c -> w",
      "m.md:33: out of date",
      "  comes from fee.py:1:1",
      "    with d -> w",
      "  drifts after 9 of 10 tokens",
      "    m.md:34:16 has 3",
      "    fee.py:2:16 has 4",
      "4 samples: 3 up to date, 1 out of date",
    ])
  })
}

test "blocks are found in lists and quotations with CR LF, and in an .mdx manual's <pre>"
    with scenarios {
  manual = text_of([
    "- Fees:",
    "",
    "  ```py",
    "  def fee(kg):",
    "      return kg * 4",
    "  ```",
    "",
    "<!--",
    "```py",
    "gone()",
    "```",
    "-->",
    "",
    "> ~~~py",
    "> def fee(größe):",
    ">     return größe * 3",
    "> ~~~",
  ])

  with_files(shop, () => {
    write_file("m.md", manual.replace("\n", "\r\n"))
    write_file("n.mdx", "<pre>\n{fee_block("w", 4)}</pre>\n")
    write_file("fee.py", fee)
    expect_report("-k kw m.md n.mdx --in fee.py", 1, [
      "m.md:4: up to date",
      "  matches fee.py:1:1",
      "    with kg -> w",
      "m.md:15: out of date",
      "  comes from fee.py:1:1",
      "    with größe -> w",
      "  drifts after 9 of 10 tokens",
      "    m.md:16:22 has 3",
      "    fee.py:2:16 has 4",
      "n.mdx:3: up to date",
      "  matches fee.py:1:1",
      "3 samples: 2 up to date, 1 out of date",
    ])
  })
}
