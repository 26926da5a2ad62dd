// Runs the real main on stale samples, to see where each is traced to.
import server/scenarios { write_file }
import ./commands { expect_report, go_options, shop, text_of, with_files }

test "a stale sample is found though each part of it is boilerplate" with scenarios {
  with_files(shop, () => {
    write_file("sample", "1 2 3 4 5 6 7 8 9")
    parts = ["5 6 7 8", "4 5 6 7", "3 4 5 6", "2 3 4 5", "1 2 3 4"]
    write_file("parts", parts.map(part => "{part} ; ".repeat(256)).join(""))
    write_file("source", "1 2 3 4 5 6 7 8 0")
    expect_report("-k kw sample --in parts source", 1, [
      "sample:1: out of date",
      "  comes from source:1:1",
      "  drifts after 8 of 9 tokens",
      "    sample:1:17 has 9",
      "    source:1:17 has 0",
      "1 sample: 1 out of date",
    ])
  })
}

test "five short settings, of which one has changed, are out of date" with scenarios {
  settings = ["HOST = \"db\"", "USER = \"shop\"", "DEBUG = False", "POOL = 10"]
  with_files(shop, () => {
    write_file("kw", "True False\n")
    write_file("s.py", settings.join("\n...\n") + "\n...\nWORKERS = 2 * 4\n")
    between = ["A = 1", "B = 2", "C = 4", "setup()"]
    lines = List.filled_by(settings.size, i => "{settings[i]}\n{between[i]}\n")
    write_file("conf.py", lines.join("") + "WORKERS = 3 * 4\n")
    expect_report("{go_options} --gap ... s.py --in conf.py", 1, [
      "s.py:1: out of date",
      "  comes from conf.py:1:1",
      "    skips 3 tokens to conf.py:3:1",
      "    skips 3 tokens to conf.py:5:1",
      "    skips 3 tokens to conf.py:7:1",
      "    skips 3 tokens to conf.py:9:1",
      "  drifts after 14 of 17 tokens",
      "    s.py:9:11 has 2",
      "    conf.py:9:11 has 3",
      "1 sample: 1 out of date",
    ])
  })
}

test "a stale sample is still found after sixteen files that have its pieces out of order"
    with scenarios {
  check = "\tif !ready \{\n\t\treturn fail(\"no data\")\n\t}"
  others = List.filled_by(16, i => "d{i.zero_pad(2)}.go")
  with_files(shop, () => {
    write_file("kw", "func error if return nil\n")
    start = "func save(out W) error \{"
    write_file("s.go", text_of([
      start,
      "\t...",
      check,
      "\t...",
      "\treturn write(out, all, 1)",
      "}",
    ]))
    write_file("save.go", text_of([
      start,
      "\tlock()",
      check,
      "\tflush()",
      "\treturn write(out, all, 2)",
      "}",
    ]))
    for other in others {
      write_file("./{other}", text_of([
        "func a() \{\n\treturn put(x, y, 1)\n}",
        "func b() \{\n{check.replace("ready", "ok")}\n\tstop()\n}",
        "func c(w W) error \{\n\tstop()\n}",
      ]))
    }

    expect_report("{go_options} --gap ... s.go --in {others.join(" ")} save.go", 1, [
      "s.go:1: out of date",
      "  comes from save.go:1:1",
      "    skips 3 tokens to save.go:3:2",
      "    skips 3 tokens to save.go:7:2",
      "  drifts after 25 of 28 tokens",
      "    s.go:7:25 has 1",
      "    save.go:7:25 has 2",
      "1 sample: 1 out of date",
    ])
  })
}
