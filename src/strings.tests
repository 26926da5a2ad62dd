// Runs the real main on code with strings: where they end, and that their words aren't variables.
import random
import server/scenarios { run_command, write_file }
import ./commands { block, expect_report, go_options, with_files, write_manual }

const keywords: (Text, Text) = ("kw", "def return with as if for in func\n")

const triple_quotes = `--long-string '"""' '"""'`

const changed_query: List<(Text, Text)> = [
  keywords,
  (
    "s.py",
    "def active(conn):\n    return conn.run(\"\"\"\n        SELECT email FROM orders\n    \"\"\")\n",
  ),
  (
    "db.py",
    "def active(db):\n    return db.run(\"\"\"\n        SELECT name FROM users\n    \"\"\")\n",
  ),
]

test "a changed query is out of date" with scenarios {
  with_files(changed_query, () => expect_report("-k kw {triple_quotes} s.py --in db.py", 1, [
    "s.py:1: out of date",
    "  comes from db.py:1:1",
    "    with conn -> db",
    "  drifts after 15 of 22 tokens",
    "    s.py:3:16 has email",
    "    db.py:3:16 has name",
    "1 sample: 1 out of date",
  ]))
}

test "a long string that no option names is read as code" with scenarios {
  with_files(changed_query, () => expect_report("-k kw s.py --in db.py", 0, [
    "s.py:1: up to date",
    "  matches db.py:1:1",
    "    with conn -> db, email -> name, orders -> users",
    "1 sample: 1 up to date",
  ]))
}

test "a parameter may be renamed though its docstring mentions it" with scenarios {
  docstring = "    \"\"\"Add up xs.\n\n    An empty xs gives 0.\n    \"\"\"\n"
  files: List<(Text, Text)> = [
    keywords,
    ("s.py", "def total(prices):\n{docstring}    return sum(prices)\n"),
    ("cart.py", "def total(xs):\n{docstring}    return sum(xs)\n"),
  ]

  with_files(files, () => expect_report("-k kw {triple_quotes} s.py --in cart.py", 0, [
    "s.py:1: up to date",
    "  matches cart.py:1:1",
    "    with prices -> xs",
    "1 sample: 1 up to date",
  ]))
}

test "a raw string may be indented and wrapped differently" with scenarios {
  query = "`\n\t\tSELECT id FROM users\n\t\tWHERE id = ?\n\t`"
  files: List<(Text, Text)> = [
    keywords,
    (
      "s.go",
      "func find(key int) Row \{\n  return query(`SELECT id\n    FROM users WHERE id = ?`, key)\n}\n",
    ),
    ("db.go", "package db\n\nfunc find(id int) Row \{\n\treturn query({query}, id)\n}\n"),
  ]

  with_files(files, () => expect_report("-k kw --raw-string ` ` s.go --in db.go", 0, [
    "s.go:1: up to date",
    "  matches db.go:3:1",
    "    with key -> id",
    "1 sample: 1 up to date",
  ]))
}

test "a long string may be rewrapped, even if it has one line, or quotes inside" with scenarios {
  total = "def total(prices):\n    \"\"\"Add the cart's prices, less%the user's discount.\"\"\"\n    return sum(prices) - off"
  samples: List<Text> = [
    "query = \"\"\"SELECT name\nFROM users\"\"\"",
    total.replace("%", "\n    "),
    "r = `a b c`",
    total.replace("%", " ").replace("discount", "coupon"),
  ]

  source = [
    "q = \"\"\"SELECT name FROM users\"\"\"\n",
    "def total(xs):\n    \"\"\"Add\n    the cart's prices, less the user's discount.\n    \"\"\"",
    "    return sum(xs) - off\n",
    "r = `a\nb c`\n",
  ]

  with_files([keywords, ("shop.py", source.join("\n"))], () => {
    write_manual(samples.map(sample => block(sample)))
    expect_report("-k kw {triple_quotes} --raw-string ` ` m.md --in shop.py", 1, [
      "m.md:2: up to date",
      "  matches shop.py:1:1",
      "    with query -> q",
      "m.md:7: up to date",
      "  matches shop.py:3:1",
      "    with prices -> xs",
      "m.md:14: up to date",
      "  matches shop.py:9:1",
      "m.md:18: out of date",
      "  comes from shop.py:3:1",
      "    with prices -> xs",
      "  drifts after 21 of 33 tokens",
      "    m.md:19:47 has coupon",
      "    shop.py:5:40 has discount",
      "4 samples: 3 up to date, 1 out of date",
    ])
  })
}

// Just half of the sample lines up, so its first two tokens decide whether it's found.
test "a line break in the source's long string doesn't lose a stale sample's origin"
    with scenarios {
  run = "10 11 12 13 14 15 16 17 18 19"
  files: List<(Text, Text)> = [
    keywords,
    ("sample", "1 + {"? ".repeat(8)}{run} ? ? ? ?"),
    ("source", "x = 1 + `a b{each(" ", "\n")}1 c d\ne` {run}"),
  ]

  with_files(files, () => expect_report("-k kw --raw-string ` ` sample --in source", 1, [
    "sample:1: out of date",
    "  comes from source:1:5",
    "  drifts after 2 of 24 tokens",
    "    sample:1:5 has ?",
    "    source:1:9 has `",
    "1 sample: 1 out of date",
  ]))
}

test "a variable may be renamed though a string has it as a prefix" with scenarios {
  files: List<(Text, Text)> = [
    keywords,
    ("s.py", "with open(path) as out:\n    out.write(f\"\{n} rows\")\n"),
    ("log.py", "with open(p) as f:\n    f.write(f\"\{n} rows\")\n"),
  ]

  with_files(files, () => expect_report("-k kw s.py --in log.py", 0, [
    "s.py:1: up to date",
    "  matches log.py:1:1",
    "    with path -> p, out -> f",
    "1 sample: 1 up to date",
  ]))
}

test "a changed prefix is out of date" with scenarios {
  files: List<(Text, Text)> = [
    keywords,
    ("s.py", "data = load(path)\nrows = data.split(b\"\\n\")\n"),
    ("load.py", "d = load(path)\nrows = d.split(r\"\\n\")\n"),
  ]

  with_files(files, () => expect_report("-k kw s.py --in load.py", 1, [
    "s.py:1: out of date",
    "  comes from load.py:1:1",
    "    with data -> d",
    "  drifts after 12 of 15 tokens",
    "    s.py:2:19 has b",
    "    load.py:2:16 has r",
    "1 sample: 1 out of date",
  ]))
}

test "a drift says so if only one of two like words belongs to a string" with scenarios {
  files: List<(Text, Text)> = [
    keywords,
    ("s.js", "let rows = load(path);\nshow(rows, html \"<p>\");\n"),
    ("page.js", "let r = load(path);\nshow(r, html\"<p>\");\n"),
  ]

  with_files(files, () => expect_report("-k kw s.js --in page.js", 1, [
    "s.js:1: out of date",
    "  comes from page.js:1:1",
    "    with rows -> r",
    "  drifts after 12 of 16 tokens",
    "    s.js:2:12 has html",
    "    page.js:2:9 has html",
    "    but only one of them belongs to a string",
    "1 sample: 1 out of date",
  ]))
}

test "a drift gives only the reason that applies to its two tokens" with scenarios {
  (in_sample, in_source, last_line) = each(
    ("a'x'", "a 'x'", "    but only one of them belongs to a string"),
    ("a 'x'", "a'x'", "    but only one of them belongs to a string"),
    ("a 'x'", "a 'x'", "    but a already stands for b"),
    ("a 'x'", "b'x'", "    source:1:19 has b"),
    ("a'x'", "b 'x'", "    source:1:19 has b"),
    ("if'x' 9", "if 'x' 0", "    source:1:26 has 0"),
  )

  files: List<(Text, Text)> = [
    keywords,
    ("sample", "a 1 2 3 4 5 6 7 8 {in_sample}"),
    ("source", "b 1 2 3 4 5 6 7 8 {in_source}"),
  ]
  with_files(files, () => {
    expect run_command("-k kw sample --in source").stdout.lines().last_items(2)
      == [last_line, "1 sample: 1 out of date"]
  })
}

test "a comment's mark in a string of several lines hides no code" with scenarios {
  with_files([keywords], () => {
    request = "send(`GET /\nAccept: */*\n`)\n"
    write_file("serve.go", "{request}total = n * 2\n{request}")
    write_file("sample", "sum = count * 2")
    expect_report("{go_options} sample --in serve.go", 0, [
      "sample:1: up to date",
      "  matches serve.go:4:1",
      "    with sum -> total, count -> n",
      "1 sample: 1 up to date",
    ])
  })
}

// How a language's long strings are written, and what just that language allows in them.
data LongStrings { options: Text, open: Text, close: Text, extra: Text }

const long_strings: List<LongStrings> = [
  LongStrings { options: go_options, open: "`", close: "`", extra: "\\" },
  LongStrings {
    options: "-k kw -c // -b /* */ --long-string ` `",
    open: "`",
    close: "`",
    extra: "\\`",
  },
  LongStrings {
    options: "-k kw -c // -b /* */ --raw-string 'R\"(' ')\"'",
    open: "R\"(",
    close: ")\"",
    extra: "\"",
  },
]

test "whatever is in strings and comments, all the code is searched, and no comment is" (seed: u32)
    with scenarios {
  var rng = random.new(seed)
  for style in long_strings {
    pieces = ["a ", "\n", "/* ", "*/ ", "// ", "' ", style.extra]
    var source = "", expected = List<Text>()
    for _ in 0..20 {
      junk = List.filled_by(rng.below(6), _ => pieces[rng.below(pieces.size)]).join("")
      match rng.below(4) {
        0 => source.add("{style.open}{junk}{style.close} ")
        1 => source.add("/* x = 7 {style.open}{junk.replace("*/", "")} */ ")
        2 => source.add("// x = 7 {style.open}{junk.replace("\n", "")}\n")
        else => {
          lines = source.split('\n').list()
          expected.push("  matches source:{lines.size}:{lines[lines.size - 1].size + 1}")
          source.add("x = 7 ")
        }
      }
    }

    with_files([keywords], () => {
      write_file("source", source)
      write_file("sample", "x = 7")
      report = run_command("{style.options} sample --in source").stdout
      expect report.lines().filter(line => line.starts_with("  matches")).join("\n")
        == expected.join("\n")
    })
  }
}

// Pieces of code in one language. `$` stands for a variable, and `%` for a word of a string.
data Style { options: Text, shapes: List<Text> }

const styles: List<Style> = [
  Style {
    options: "-c # {triple_quotes} --long-string \"'''\" \"'''\"",
    shapes: [
      "$ = $ + 1\n",
      "\"\"\"%, in\n  % # %\n%\"\"\"$\n",
      "$('''\n% \\''' %\n\"\"\" %\n''', $)",
      "$ # \"\"\"\n",
      "$(%\"x\", %'', $ \"x\"$)",
      "%\"\"\"\n%\n\"\"\" $#\"x\"\n",
    ],
  },
  Style {
    options: "-c // -b /* */ --raw-string ` `",
    shapes: [
      "$ := $\n",
      "`%\n% /* % \\`$ ",
      "$(`\n{"% ".repeat(40)}\n`, $)",
      "$ /* ` */ '`' ",
      "%`\n%` $/**/`x` ",
      "$'\n$\"$\n",
    ],
  },
  Style {
    options: "--raw-string 'R\"(' ')\"' --raw-string '<<END' END",
    shapes: ["$ = $;\n", "R\"(%\n\" %\n%)\"$ ", "$ <<END\n%\nEND $ ", "%<<END\nEND $<<$ "],
  },

  // Here, three quotes begin a comment, and an apostrophe is a symbol. A space is never a quote.
  Style {
    options: `-b '"""' '"""' --quotes '" '`,
    shapes: ["$\"\"\"x\"\"\"\n", "$'$'\n", "%\"x\"\n", "$ ,$\n"],
  },
]

const words: List<Text> = ["a", "f", "_", "été", "a_word_that_is_very_long"]

// Code whose writer knows what each word is. `choices` has one of `words` for each `$` and `%`.
data Program { template: Text, choices: List<Int> }

fn Program.spelled(self, variables: [Text], in_strings: [Text]) -> Text {
  var text = "", count = 0
  for char in @template.chars {
    match char {
      '$' => text.add(variables[@choices[count]])
      '%' => text.add(in_strings[@choices[count]])
      else => text.push_char(char)
    }

    count += Int(char is '$' | '%')
  }

  text
}

// Returns the choices for one of the two marks, in the order of their first uses.
fn Program.used(self, mark: u8) -> List<Int> {
  var found = List<Int>()
  for i, each_mark in @template.bytes.filter(byte => byte is '$' | '%') {
    if each_mark == mark { found.push_unique(@choices[i]) }
  }

  found
}

test "every variable may be renamed, and no word of a string may" (seed: u32) with scenarios {
  var rng = random.new(seed)
  friendly = words[1..] + words[..1]
  for style in styles {
    shapes = List.filled_by(rng.below(12), _ => style.shapes[rng.below(style.shapes.size)])
    template = "return $\n{shapes.join("")}"
    choices = List.filled_by(template.count("$") + template.count("%"), _ => rng.below(words.size))
    program = Program { template, choices }
    pairs = program.used('$').map(i => "{friendly[i]} -> {words[i]}")
    with_files([keywords, ("source", program.spelled(words, words))], () => {
      write_file("sample", program.spelled(friendly, words))
      expect_report("-k kw {style.options} sample --in source", 0, [
        "sample:1: up to date",
        "  matches source:1:1",
        "    with {pairs.join(", ")}",
        "1 sample: 1 up to date",
      ])

      // Each of these would be a consistent renaming, if the word were a variable.
      for changed in program.used('%') {
        renamed: List<Text> =
          List.filled_by(words.size, i => if i == changed { "other" } else { words[i] })
        write_file("sample", program.spelled(renamed, renamed))
        expect run_command("-k kw {style.options} sample --in source").exit_code == 1
      }
    })
  }
}

// Returns the report on `sample`, with each `~` of either text as some spaces or a line break. It
// has no lines or columns.
fn rewrapped_report(sample: Str, source: Str, options: Str, edit rng: random.Rng) -> List<Text> {
  for (name, text) in [("sample", sample), ("source", source)] {
    spaces = [" ", "\t ", "\n", "\r\n    "][..1 + rng.below(4)]
    parts = text.split('~').map(part => "{part}{spaces[rng.below(spaces.size)]}")
    write_file("./{name}", parts.join(""))
  }

  report = run_command("-k kw -c # --gap ... {options} sample --in source").stdout
  report.lines().map(line => line.words().filter(word => not word.contains(":")).join(" "))
}

test "however a long string is wrapped, on either side, the report is the same" (seed: u32)
    with scenarios {
  var rng = random.new(seed)
  (options, open, close) = [
    (triple_quotes, "\"\"\"", "\"\"\""),
    ("--raw-string ` `", "`", "`"),
    ("--raw-string 'R\"(' ')\"'", "R\"(", ")\""),
  ][rng.below(3)]
  inside = ["a", "1", "1", "+", "'", "\"", "it's", "#", "(", "...", "\\\""]
  count = rng.below(12)
  string =
    "{open}~{List.filled_by(count, _ => "{inside[rng.below(inside.size)]}~").join("")}{close}"
  run = List.filled_by(count + 10, n => "{n + 10}").join(" ")
  code = "x = 1 + {string} {run}"

  // The last two have lost the string, and about half of each lines up.
  stale = "1 + {"? ".repeat(count + 2)}{run} {"? ".repeat(7 + rng.below(2))}"
  samples = [code, code.replace(" 19", " ?"), stale, "{stale}\n...\n?"]
  with_files([keywords], () => {
    for i, sample in samples {
      reports = List.filled_by(3, _ => rewrapped_report(sample, code, options, edit rng))
      expect reports[1] == reports[0] and reports[2] == reports[0]
      expect (reports[0][0] == "up to date") == (i == 0)
    }
  })
}
