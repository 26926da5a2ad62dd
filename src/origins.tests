// Runs the real main on stale samples, to see where each is traced to.
import server/scenarios { write_file }
import ./commands { block, expect_report, go_options, shop, text_of, with_files, write_manual }

const keywords: (Text, Text) = ("kw", "def return if for in True False\n")

const ship = """
  def ship(w, rush):
      c = w * 3 + 5
      log("fee", c)
      if rush:
          c = c * 2
      return c
  """

const tax = """
  # Tax.
  def tax(xs, r):
      t = 0
      for x in xs:
          t += x.price
      return t * (1 + r)
  """

const config = """
  HOST = "db"
  A = 1
  USER = "shop"
  B = 2
  DEBUG = False
  C = 4
  POOL = 10
  setup()
  WORKERS = 3 * 4
  """

test "in one run, each stale sample gets the search that finds it" with scenarios {
  samples = [
    "def total(items, rate):\n    sum = 0\n    for item in items:\n        sum += item.price\n    return sum * (2 + rate)",
    "HOST = \"db\"\n...\nUSER = \"shop\"\n...\nDEBUG = False\n...\nPOOL = 10\n...\nWORKERS = 2 * 4",
    "def shipping(weight, express):\n    cost = weight * 3 + 5\n    ...\n    if express:\n        cost = cost * 7\n    return cost",
    "print(\"hello\", \"world\", 42)",
    "cost = weight * 3 + 5\nlog(\"fee\", cost)\nif express:\n    cost = cost - 1",
    "sum = 0\n...\nreturn sum * (1 + rate)",
  ]

  with_files([keywords, ("shop.py", "{ship}\n\n{config}\n"), ("tax.py", tax)], () => {
    write_manual(samples.map(sample => block(sample)))
    expect_report("-k kw -c # --gap ... m.md --in shop.py tax.py", 1, [
      "m.md:2: out of date",
      "  comes from tax.py:2:1",
      "    with total -> tax, items -> xs, rate -> r, sum -> t, item -> x",
      "  drifts after 26 of 30 tokens",
      "    m.md:6:19 has 2",
      "    tax.py:6:17 has 1",
      "m.md:10: out of date",
      "  comes from shop.py:8:1",
      "    skips 3 tokens to shop.py:10:1",
      "    skips 3 tokens to shop.py:12:1",
      "    skips 3 tokens to shop.py:14:1",
      "    skips 3 tokens to shop.py:16:1",
      "  drifts after 14 of 17 tokens",
      "    m.md:18:11 has 2",
      "    shop.py:16:11 has 3",
      "m.md:22: out of date",
      "  comes from shop.py:1:1",
      "    with shipping -> ship, weight -> w, express -> rush, cost -> c",
      "    skips 6 tokens to shop.py:4:5",
      "  drifts after 22 of 25 tokens",
      "    m.md:26:23 has 7",
      "    shop.py:5:17 has 2",
      "m.md:31: not found",
      "m.md:35: out of date",
      "  comes from shop.py:2:5",
      "    with cost -> c, weight -> w, express -> rush",
      "  drifts after 19 of 21 tokens",
      "    m.md:38:17 has -",
      "    shop.py:5:15 has *",
      "m.md:42: up to date",
      "  matches tax.py:3:5",
      "    with sum -> t, rate -> r",
      "    skips 11 tokens to tax.py:6:5",
      "6 samples: 4 out of date, 1 not found, 1 up to date",
    ])
  })
}

test "the last resort takes the first source with half of the tokens, or the one that's named"
    with scenarios {
  sample =
    "HOST = \"db\"\n...\nUSER = \"shop\"\n...\nDEBUG = True\n...\nX = 71\n...\nY = 72\n...\n73"
  with_files([keywords, ("a.py", config), ("b.py", "\n{config}")], () => {
    write_manual([block(sample), block("{sample}\n...\n74"), block(sample, "py from=b.py")])
    expect_report("-k kw -c # --gap ... m.md --in a.py b.py", 1, [
      "m.md:2: out of date",
      "  comes from a.py:1:1",
      "    with DEBUG -> B",
      "    skips 3 tokens to a.py:3:1",
      "    skips 0 tokens to a.py:4:1",
      "  drifts after 8 of 16 tokens",
      "    m.md:6:9 has True",
      "    a.py:4:5 has 2",
      "m.md:16: not found",
      "m.md:32: out of date",
      "  comes from b.py:2:1",
      "    with DEBUG -> B",
      "    skips 3 tokens to b.py:4:1",
      "    skips 0 tokens to b.py:5:1",
      "  drifts after 8 of 16 tokens",
      "    m.md:36:9 has True",
      "    b.py:5:5 has 2",
      "3 samples: 2 out of date, 1 not found",
    ])
  })
}

test "--show limits one sample's matches, and another still drifts at its source's end"
    with scenarios {
  with_files([keywords, ("tax.py", tax), ("more.py", "p.a.b.c\n")], () => {
    write_manual([block("a.b"), block("return sum * (1 + rate) + 5")])
    expect_report("-k kw -c # --gap ... --show 3 m.md --in tax.py more.py", 1, [
      "m.md:2: up to date",
      "  matches more.py:1:3",
      "  matches tax.py:5:14",
      "    with a -> x, b -> price",
      "  matches more.py:1:1",
      "    with a -> p, b -> a",
      "  and 1 more",
      "m.md:6: out of date",
      "  comes from tax.py:6:5",
      "    with sum -> t, rate -> r",
      "  drifts after 8 of 10 tokens",
      "    m.md:6:25 has +",
      "    tax.py ends",
      "2 samples: 1 up to date, 1 out of date",
    ])
  })
}

test "a stale sample is found though each part of it is boilerplate" with scenarios {
  with_files(shop, () => {
    write_file("sample", "1 2 3 4 5 6 7 8 9")
    parts = ["5 6 7 8", "4 5 6 7", "3 4 5 6", "2 3 4 5", "1 2 3 4"]
    write_file("parts", parts.map(part => "{part} ; ".repeat(256)).join(""))
    write_file("source", "1 2 3 4 5 6 7 8 0")
    expect_report("-k kw sample --in parts source", 1, [
      "sample:1: out of date",
      "  comes from source:1:1",
      "  drifts after 8 of 9 tokens",
      "    sample:1:17 has 9",
      "    source:1:17 has 0",
      "1 sample: 1 out of date",
    ])
  })
}

test "five short settings, of which one has changed, are out of date" with scenarios {
  settings = ["HOST = \"db\"", "USER = \"shop\"", "DEBUG = False", "POOL = 10", "WORKERS = 2 * 4"]
  with_files([("kw", "True False\n"), ("conf.py", config)], () => {
    write_file("s.py", settings.join("\n...\n"))
    expect_report("{go_options} --gap ... s.py --in conf.py", 1, [
      "s.py:1: out of date",
      "  comes from conf.py:1:1",
      "    skips 3 tokens to conf.py:3:1",
      "    skips 3 tokens to conf.py:5:1",
      "    skips 3 tokens to conf.py:7:1",
      "    skips 3 tokens to conf.py:9:1",
      "  drifts after 14 of 17 tokens",
      "    s.py:9:11 has 2",
      "    conf.py:9:11 has 3",
      "1 sample: 1 out of date",
    ])
  })
}

test "a stale sample is still found after sixteen files that have its pieces out of order"
    with scenarios {
  check = "\tif !ready \{\n\t\treturn fail(\"no data\")\n\t}"
  others = List.filled_by(16, i => "d{i.zero_pad(2)}.go")
  with_files(shop, () => {
    write_file("kw", "func error if return nil\n")
    start = "func save(out W) error \{"
    write_file("s.go", text_of([
      start,
      "\t...",
      check,
      "\t...",
      "\treturn write(out, all, 1)",
      "}",
    ]))
    write_file("save.go", text_of([
      start,
      "\tlock()",
      check,
      "\tflush()",
      "\treturn write(out, all, 2)",
      "}",
    ]))
    for other in others {
      write_file("./{other}", text_of([
        "func a() \{\n\treturn put(x, y, 1)\n}",
        "func b() \{\n{check.replace("ready", "ok")}\n\tstop()\n}",
        "func c(w W) error \{\n\tstop()\n}",
      ]))
    }

    expect_report("{go_options} --gap ... s.go --in {others.join(" ")} save.go", 1, [
      "s.go:1: out of date",
      "  comes from save.go:1:1",
      "    skips 3 tokens to save.go:3:2",
      "    skips 3 tokens to save.go:7:2",
      "  drifts after 25 of 28 tokens",
      "    s.go:7:25 has 1",
      "    save.go:7:25 has 2",
      "1 sample: 1 out of date",
    ])
  })
}
