// Runs the real main on code whose strings have words, which aren't variables.
import server/scenarios { CommandResult, run_command, write_file }
import ./main

fn with_files(files: [(Text, Text)], scene: fn()) {
  scenarios.run(
    main.main,
    autostart: false,
    files: [("kw", "def return with as if for in func\n")],
    () => {
      for (name, text) in files { write_file("./{name}", text) }
      scene()
    },
  )
}

// Expects these lines on standard output, and nothing on standard error.
fn expect_report(arguments: Str, exit_code: u8, lines: [Str]) {
  expect run_command("-k kw {arguments}")
    == CommandResult { exit_code, stdout: lines.join("\n") + "\n" }
}

const triple_quotes = `--long-string '"""' '"""'`

const changed_query: List<(Text, Text)> = [
  (
    "s.py",
    "def active(conn):\n    return conn.run(\"\"\"\n        SELECT email FROM orders\n    \"\"\")\n",
  ),
  (
    "db.py",
    "def active(db):\n    return db.run(\"\"\"\n        SELECT name FROM users\n    \"\"\")\n",
  ),
]

test "a changed query is out of date" with scenarios {
  with_files(changed_query, () => expect_report("{triple_quotes} s.py --in db.py", 1, [
    "s.py:1: out of date",
    "  comes from db.py:1:1",
    "    with conn -> db",
    "  drifts after 14 of 20 tokens",
    "    s.py:3:16 has email",
    "    db.py:3:16 has name",
    "1 sample: 1 out of date",
  ]))
}

test "a long string that no option names is read as code" with scenarios {
  with_files(changed_query, () => expect_report("s.py --in db.py", 0, [
    "s.py:1: up to date",
    "  matches db.py:1:1",
    "    with conn -> db, email -> name, orders -> users",
    "1 sample: 1 up to date",
  ]))
}

test "a parameter may be renamed though its docstring mentions it" with scenarios {
  docstring = "    \"\"\"Add up xs.\n\n    An empty xs gives 0.\n    \"\"\"\n"
  files: List<(Text, Text)> = [
    ("s.py", "def total(prices):\n{docstring}    return sum(prices)\n"),
    ("cart.py", "def total(xs):\n{docstring}    return sum(xs)\n"),
  ]

  with_files(files, () => expect_report("{triple_quotes} s.py --in cart.py", 0, [
    "s.py:1: up to date",
    "  matches cart.py:1:1",
    "    with prices -> xs",
    "1 sample: 1 up to date",
  ]))
}

test "a raw string may be indented and wrapped differently" with scenarios {
  query = "`\n\t\tSELECT id FROM users\n\t\tWHERE id = ?\n\t`"
  files: List<(Text, Text)> = [
    (
      "s.go",
      "func find(key int) Row \{\n  return query(`SELECT id\n    FROM users WHERE id = ?`, key)\n}\n",
    ),
    ("db.go", "package db\n\nfunc find(id int) Row \{\n\treturn query({query}, id)\n}\n"),
  ]

  with_files(files, () => expect_report("--raw-string ` ` s.go --in db.go", 0, [
    "s.go:1: up to date",
    "  matches db.go:3:1",
    "    with key -> id",
    "1 sample: 1 up to date",
  ]))
}
