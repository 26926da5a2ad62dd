// Runs the real main on samples that leave code out.
import server/scenarios { run_command, write_file }
import ./commands { block, expect_report, go_options, text_of, with_files, write_manual }

const go_cart = text_of([
  "func sum(xs []int, off int) int \{",
  "\tt := 0",
  "\tfor _, x := range xs \{",
  "\t\tt += x",
  "\t}",
  "\tif off > t \{",
  "\t\treturn 0",
  "\t}",
  "\tlog(t, off)",
  "\treturn t - off",
  "}",
])

const go_shop: List<(Text, Text)> = [
  ("kw", "func return for range if else var int nil string len\n"),
  ("cart.go", go_cart),
]

test "a blank mark is refused" with scenarios {
  with_files(go_shop, () => {
    write_manual([block("t := 0")])
    result = run_command("{go_options} --gap '{each("", " ", "\t\u{a0}")}' m.md --in cart.go")
    expect result.exit_code == 2 and result.stdout == "" and result.stderr.contains("--gap")
  })
}

test "without --gap, a mark is a drift" with scenarios {
  with_files(go_shop, () => {
    write_manual([
      block(
        "func sum(prices []int, coupon int) int \{\n\ttotal := 0\n\t...\n\treturn total - coupon\n}"
      ),
    ])

    expect_report("{go_options} m.md --in cart.go", 1, [
      "m.md:2: out of date",
      "  comes from cart.go:1:1",
      "    with prices -> xs, coupon -> off, total -> t",
      "  drifts after 17 of 25 tokens",
      "    m.md:4:2 has .",
      "    cart.go:3:2 has for",
      "1 sample: 1 out of date",
    ])
  })
}

test "a function's middle, its parameters and a loop's body may be left out" with scenarios {
  with_files(go_shop, () => {
    write_manual([
      block(
        "func sum(prices []int, coupon int) int \{\n\ttotal := 0\n\t...\n\treturn total - coupon\n}"
      ),
      block(
        "func sum(...) int \{\n\ttotal := 0\n\tfor _, x := range prices \{ ... }\n\t// ...\n\tlog(total, coupon)"
      ),
    ])

    expect_report("{go_options} --gap ... --gap '// ...' m.md --in cart.go", 0, [
      "m.md:2: up to date",
      "  matches cart.go:1:1",
      "    with prices -> xs, coupon -> off, total -> t",
      "    skips 28 tokens to cart.go:10:2",
      "m.md:10: up to date",
      "  matches cart.go:1:1",
      "    with total -> t, prices -> xs, coupon -> off",
      "    skips 7 tokens to cart.go:1:27",
      "    skips 4 tokens to cart.go:5:2",
      "    skips 8 tokens to cart.go:9:2",
      "2 samples: 2 up to date",
    ])
  })
}

test "a gap's first choice is taken back if a later piece needs another" with scenarios {
  with_files(go_shop, () => {
    write_manual([block("func run() \{\n\t...\n\tconn := open()\n\t...\n\tshut(conn)\n}")])

    write_file("run.go", text_of([
      "func run() \{",
      "\ta := open()",
      "\tb := open()",
      "\tc := open()",
      "\tuse(a, c)",
      "\tshut(b)",
      "}",
    ]))

    expect_report("{go_options} --gap ... m.md --in run.go", 0, [
      "m.md:2: up to date",
      "  matches run.go:1:1",
      "    with conn -> b",
      "    skips 6 tokens to run.go:3:2",
      "    skips 12 tokens to run.go:6:2",
      "1 sample: 1 up to date",
    ])
  })
}

test "matches with gaps are ordered and limited as others are" with scenarios {
  with_files(go_shop, () => {
    write_manual([block("if err != nil \{\n\t...\n\treturn err\n}")])

    write_file("a.go", text_of([
      "if e != nil \{",
      "\treturn e",
      "}",
      "if e != nil \{",
      "\tlog(e)",
      "\treturn other",
      "}",
    ]))

    write_file("b.go", text_of([
      "if err != nil \{",
      "\tif quiet \{ return err }",
      "\treturn err",
      "}",
      "if bad != nil \{ stop(); return bad }",
    ]))

    expect_report("{go_options} --gap ... --show 2 m.md --in a.go b.go", 0, [
      "m.md:2: up to date",
      "  matches b.go:1:1",
      "    skips 6 tokens to b.go:3:2",
      "  matches a.go:1:1",
      "    with err -> e",
      "    skips 0 tokens to a.go:2:2",
      "  and 1 more",
      "1 sample: 1 up to date",
    ])
  })
}

test "one renaming holds across a gap, or the sample drifts there" with scenarios {
  with_files(go_shop, () => {
    write_manual([
      block(
        "func sum(prices []int, coupon int) int \{\n\ttotal := 0\n\t...\n\treturn coupon - total\n}"
      ),
      block(
        "func sum(prices []int, coupon int) int \{\n\ttotal := 0\n\t...\n\treturn result - coupon\n}"
      ),
    ])

    expect_report("{go_options} --gap ... m.md --in cart.go", 1, [
      "m.md:2: out of date",
      "  comes from cart.go:1:1",
      "    with prices -> xs, coupon -> off, total -> t",
      "    skips 28 tokens to cart.go:10:2",
      "  drifts after 18 of 22 tokens",
      "    m.md:5:9 has coupon",
      "    cart.go:10:9 has t",
      "    but coupon already stands for off",
      "m.md:10: out of date",
      "  comes from cart.go:1:1",
      "    with prices -> xs, coupon -> off, total -> t",
      "    skips 28 tokens to cart.go:10:2",
      "  drifts after 18 of 22 tokens",
      "    m.md:13:9 has result",
      "    cart.go:10:9 has t",
      "    but total already stands for t",
      "2 samples: 2 out of date",
    ])
  })
}

test "a gap doesn't wander into the next function, and strings have no brackets" with scenarios {
  with_files(go_shop, () => {
    write_manual([
      block("func load(path string, tries int) int \{\n\tsize := 0\n\t...\n\treturn size\n}"),
      block("func save(path string, tries int) string \{\n\tsize := 0\n\t...\n\treturn path\n}"),
    ])

    write_file("io.go", text_of([
      "func load(p string, k int) int \{",
      "\tn := 0",
      "\twarn(\":)\", `1) wait",
      "\t2) retry`) // }",
      "\treturn n",
      "}",
      "",
      "func save(p string, k int) string \{",
      "\tn := 0",
      "\tpanic(n)",
      "}",
      "",
      "func name(p string) string \{",
      "\treturn p",
      "}",
    ]))

    expect_report("{go_options} --gap ... m.md --in io.go", 1, [
      "m.md:2: up to date",
      "  matches io.go:1:1",
      "    with path -> p, tries -> k, size -> n",
      "    skips 13 tokens to io.go:5:2",
      "m.md:10: out of date",
      "  comes from io.go:8:1",
      "    with path -> p, tries -> k, size -> n",
      "  drifts after 15 of 18 tokens",
      "    m.md:13:2 has return",
      "    io.go has nothing that fits after the gap",
      "2 samples: 1 up to date, 1 out of date",
    ])
  })
}

test "gaps at the ends, side by side, in a comment and beside a name" with scenarios {
  with_files(go_shop, () => {
    write_manual([
      block("...\nn := 1\n...\n// Nothing here.\n...\nn++\n..."),
      block("n++\n...\nshow(n)"),
      block("..."),
      block("show(n)\n/*\n...\n*/\nsend(rest...)"),
      block(
        "func pass(first int, rest []int) \{\n\tn := 1\n\tn++;\n\tshow(n)\n\tsend(rest...)\n\tkeep(rest...)\n}"
      ),
    ])

    write_file("a.go", text_of([
      "func pass(first int, rest []int) \{",
      "\ti := 1",
      "\ti++;",
      "\tshow(i)",
      "\tsend(rest...)",
      "\tkeep(rest, first)",
      "}",
    ]))

    expect_report("{go_options} --gap ... m.md --in a.go", 1, [
      "m.md:2: up to date",
      "  matches a.go:2:2",
      "    with n -> i",
      "    skips 0 tokens to a.go:3:2",
      "m.md:12: up to date",
      "  matches a.go:3:2",
      "    with n -> i",
      "    skips 1 token to a.go:4:2",
      "m.md:18: empty",
      "m.md:22: up to date",
      "  matches a.go:4:2",
      "    with n -> i",
      "m.md:30: out of date",
      "  comes from a.go:1:1",
      "    with n -> i",
      "  drifts after 34 of 39 tokens",
      "    m.md:35:11 has .",
      "    a.go:6:11 has ,",
      "5 samples: 3 up to date, 1 empty, 1 out of date",
    ])
  })
}

test "a function with six gaps isn't refused for a file that has five calls over and over"
    with scenarios {
  calls = ["flush", "stop", "save", "unlock", "notify", "reset"]
  start = "def close(self):\n"
  with_files(go_shop, () => {
    write_file("kw", "def\n")
    write_file("s.py", start + calls.map(call => "    ...\n    self.{call}()\n").join(""))
    body = List.filled_by(calls.size, i => "    log({i})\n    self.{calls[i]}()\n")
    write_file("conn.py", start + body.join(""))
    others = List.filled_by(100, i => "def test_{i}(self):\n    self.step{i % 5}()\n")
    write_file("other.py", others.join(""))
    expect_report("{go_options} --gap ... s.py --in conn.py other.py", 0, [
      "s.py:1: up to date",
      "  matches conn.py:1:1",
      "    skips 4 tokens to conn.py:3:5",
      "    skips 4 tokens to conn.py:5:5",
      "    skips 4 tokens to conn.py:7:5",
      "    skips 4 tokens to conn.py:9:5",
      "    skips 4 tokens to conn.py:11:5",
      "    skips 4 tokens to conn.py:13:5",
      "1 sample: 1 up to date",
    ])
  })
}
