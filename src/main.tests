// These tests run the real main on a simulated machine.
import server/scenarios { run_command, start_command, write_file }
import ./commands { cart, expect_refusal, expect_report, friendly, shop, with_files }

test "a renamed sample is traced to its source" with scenarios {
  with_files(shop, () => expect_report("-k kw -c # sample --in cart.py", 0, [
    "sample:1: up to date",
    "  matches cart.py:2:5",
    "    with amount -> t, item -> x, items -> xs",
    "1 sample: 1 up to date",
  ]))
}

test "a sample is out of date once its source has moved on" with scenarios {
  with_files(shop, () => {
    write_file("cart.py", cart.replace("x.price", "x.price * x.count"))
    write_file("sample", friendly + "\nreturn amount * (1 + tax)")
    expect_report("-k kw -c # sample --in cart.py", 1, [
      "sample:1: out of date",
      "  comes from cart.py:2:5",
      "    with amount -> t, item -> x, items -> xs",
      "  drifts after 14 of 22 tokens",
      "    sample:4:1 has return",
      "    cart.py:4:22 has *",
      "1 sample: 1 out of date",
    ])
  })
}

test "a drift in a name says what the name stood for" with scenarios {
  with_files(shop, () => {
    write_file("cart.py", cart.replace("x.price", "xs.price"))
    expect run_command("-k kw -c # sample --in cart.py").stdout.contains(
      "sample:3:15 has item\n    cart.py:4:14 has xs\n    but item already stands for x\n"
    )
  })
}

test "a drift at the end of a source, with a character that's unsafe to print" with scenarios {
  with_files(shop, () => {
    write_file("sample", "return t * (1 + r) \"\u{1b}\"")
    expect_report("-k kw sample --in cart.py", 1, [
      "sample:1: out of date",
      "  comes from cart.py:5:5",
      "  drifts after 8 of 9 tokens",
      "    sample:1:20 has \"\u{fffd}\"",
      "    cart.py ends",
      "1 sample: 1 out of date",
    ])
  })
}

test "each sample gets a verdict, and one that's not found fails the run" with scenarios {
  with_files(shop, () => {
    write_file("keyword", "while x")
    write_file("blank", "/* just a comment */")
    write_file("exact", "(1 + r)")
    expect_report("-k kw -b /* */ keyword blank exact --in cart.py", 1, [
      "keyword:1: not found",
      "blank:1: empty",
      "exact:1: up to date",
      "  matches cart.py:5:16",
      "3 samples: 1 not found, 1 empty, 1 up to date",
    ])
  })
}

test "every match is listed, unless --show limits them" with scenarios {
  with_files(shop, () => {
    write_file("sample", "a.b")
    write_file("more.py", "a.b.c")
    start = ["sample:1: up to date", "  matches more.py:1:1"]
    expect_report(
      "-k kw sample --in cart.py more.py",
      0,
      start + [
        "  matches cart.py:4:14",
        "    with a -> x, b -> price",
        "  matches more.py:1:3",
        "    with a -> b, b -> c",
        "1 sample: 1 up to date",
      ],
    )

    expect_report(
      "-k kw --show 1 sample --in cart.py more.py",
      0,
      start + ["  and 2 more", "1 sample: 1 up to date"],
    )
  })
}

test "there's no verdict if a file can't be read" with scenarios {
  with_files(shop, () => {
    arguments =
      each("-k x sample --in cart.py", "-k kw x --in cart.py", "-k kw sample --in cart.py x")
    expect_refusal(arguments, "\"x\": no such file or folder")
  })
}

test "a sample among the sources is reported before a source that's missing" with scenarios {
  with_files(
    shop,
    () => expect_refusal(
      "-k kw sample --in gone.py ./sample",
      "./sample is both a sample and a source, so it would match itself",
    ),
  )
}

test "command lines that are refused" with scenarios {
  with_files(shop, () => {
    expect_refusal("-k kw sample cart.py", "expected SAMPLE... --in SOURCE...")
    expect_refusal("-k kw --in cart.py", "expected SAMPLE... --in SOURCE...")
    expect_refusal(
      "-k kw sample --in cart.py ./sample",
      "./sample is both a sample and a source, so it would match itself",
    )

    for option in ["--comment=", "--show 0", "--quotes é", "--quotes \u{1}"] {
      expect run_command("-k kw {option} sample --in cart.py").exit_code == 2
    }

    expect_refusal("sample --in cart.py", "--keywords is needed (see --help)")
    expect run_command("--help").stdout.contains("SAMPLE... --in SOURCE...")
  })
}

test "a reader that goes away ends the tool with 141" with scenarios {
  with_files(shop, () => {
    process = start_command("-k kw sample --in cart.py")
    process.close_output()
    expect process.wait_for_exit(1m) == 141
  })
}
