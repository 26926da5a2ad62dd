// Runs the real main on files that aren't saved as plain UTF-8.
import server/scenarios { run_command, write_file }
import ./commands { cart, expect_report, shop, with_files }

fn utf16(text: Str, is_big_endian: Bool = false) -> List<u8> {
  var bytes = List<u8>()
  for unit in "\u{feff}{text}".to_utf16() {
    if is_big_endian { bytes.put_be16(unit) } else { bytes.put_le16(unit) }
  }

  bytes
}

test "a keyword isn't renamed because its list is in UTF-16" with scenarios {
  with_files(shop, () => {
    write_file("kw", utf16("while return"))
    write_file("sample", "while t")
    write_file("source", "return t")
    expect_report("-k kw sample --in source", 1, ["sample:1: not found", "1 sample: 1 not found"])
  })
}

test "the report is the same however any file is saved" with scenarios {
  files: List<(Text, Text)> = [
    ("kw", "for in return"),
    ("sample", "é = 0\nwhile x in xs:\n  é += x.price"),
    ("guide.md", "```\n\"😀\" + x\n```\n```\nreturn t * (2 + r)\n```\n"),
    ("cart.py", "{cart}\n\"😀\" + größe"),
  ]

  (name, text) = files[each(0..files.size)]
  windows = text.replace("\n", "\r\n")
  forms = [concat(["\u{feff}", windows]), utf16(windows), utf16(text, is_big_endian: true)]
  saved = forms[each(0..forms.size)]
  with_files(shop, () => {
    for (file, plain) in files { write_file("./{file}", plain) }
    expected = run_command("-k kw -c # sample guide.md --in cart.py")
    expect expected.stdout.ends_with("3 samples: 2 out of date, 1 up to date\n")
    write_file("./{name}", saved)
    expect run_command("-k kw -c # sample guide.md --in cart.py") == expected
  })
}

test "a byte that isn't UTF-8 takes a column" with scenarios {
  with_files(shop, () => {
    write_file("source", concat(["\"", [0xb0, 0xe9], "\"; return t"]))  // This is "°é" in Latin-1.
    write_file("sample", "return t")
    expect run_command("-k kw sample --in source").stdout.contains("source:1:7\n")
  })
}
