// Runs the real main with the options that describe a language, alone and repeated.
import random
import server/scenarios { run_command, write_file }
import ./commands { block, expect_report, shop, with_files, write_manual }

const poll = """
  def poll(queue, tries):
      reply = None
      tries = tries + 1
      while tries:
          reply = fetch(queue, tries)
      return reply
  """

test "a second -k adds to the first" with scenarios {
  samples: List<Text> = [poll, poll.replace("while", "if"), poll.replace("fetch", "get")]
  source = poll.replace("queue", "q").replace("tries", "n").replace("reply", "r")
  files: List<(Text, Text)> = [
    ("lang", "def return if while None\n"),
    ("api", "fetch get\n"),
    ("net.py", source),
  ]

  with_files(files, () => {
    write_manual(samples.map(sample => block(sample)))
    expect_report("-k lang -k api m.md --in net.py", 1, [
      "m.md:2: up to date",
      "  matches net.py:1:1",
      "    with queue -> q, tries -> n, reply -> r",
      "m.md:11: out of date",
      "  comes from net.py:1:1",
      "    with queue -> q, tries -> n, reply -> r",
      "  drifts after 16 of 29 tokens",
      "    m.md:14:5 has if",
      "    net.py:4:5 has while",
      "m.md:20: out of date",
      "  comes from net.py:1:1",
      "    with queue -> q, tries -> n, reply -> r",
      "  drifts after 21 of 29 tokens",
      "    m.md:24:17 has get",
      "    net.py:5:13 has fetch",
      "3 samples: 1 up to date, 2 out of date",
    ])
  })
}

test "--quotes says what a string is" with scenarios {
  with_files(shop, () => {
    write_file("sample", "<'life, 'other>")
    write_file("lib.rs", "<'a, 'b>")
    expect run_command("-k kw sample --in lib.rs").exit_code == 1
    expect run_command("-k kw --quotes= sample --in lib.rs").stdout
      .contains("life -> a, other -> b")
  })
}

test "a second --quotes adds to the first" with scenarios {
  greet = "def greet(user):\n    n = user.name\n    say(n, \"hello\", 'warm')"
  source = greet.replace("user", "u")
  with_files([("kw", "def return\n"), ("hi.py", source)], () => {
    write_manual([block(greet.replace("hello", "welcome")), block(greet.replace("warm", "cold"))])
    expect_report(`-k kw --quotes '"' --quotes "'" m.md --in hi.py`, 1, [
      "m.md:2: out of date",
      "  comes from hi.py:1:1",
      "    with user -> u",
      "  drifts after 15 of 19 tokens",
      "    m.md:4:12 has \"welcome\"",
      "    hi.py:3:12 has \"hello\"",
      "m.md:8: out of date",
      "  comes from hi.py:1:1",
      "    with user -> u",
      "  drifts after 17 of 19 tokens",
      "    m.md:10:21 has 'cold'",
      "    hi.py:3:21 has 'warm'",
      "2 samples: 2 out of date",
    ])
  })
}

test "a word may be renamed just if no keyword file has it" (seed: u32) with scenarios {
  var rng = random.new(seed)
  words = ["if", "do", "ifdo", "get", "été"]
  lists = List.filled_by(1 + rng.below(3), _ => words.filter(_ => rng.below(3) == 0))
  (names, texts) = (["k0", "k1", "k2"][..lists.size], lists.map(list => list.join("\n")))
  files: List<(Text, Text)> = List.filled_by(lists.size, i => (names[i], texts[i]))
  with_files(files + [("source", "other")], () => {
    for word in words {
      write_file("sample", word)
      exit_code = run_command("-k {names.join(" -k ")} sample --in source").exit_code
      expect exit_code == u8(Int(lists.any(list => list.has(word))))
    }
  })
}

test "a character quotes a string just if some --quotes has it" (seed: u32) with scenarios {
  var rng = random.new(seed)
  marks = ["`", "|", "/", "%"]
  lists = List.filled_by(rng.below(4), _ => marks.filter(_ => rng.below(3) == 0))
  options = lists.map(list => "'--quotes={list.join("")}'").join(" ")
  with_files([("kw", "")], () => {
    for mark in marks {
      write_file("sample", "{mark}one{mark}")
      write_file("source", "{mark}other{mark}")
      is_quote = if lists.is_empty() { mark == "`" } else { lists.any(list => list.has(mark)) }
      expect run_command("-k kw {options} sample --in source").exit_code == u8(Int(is_quote))
    }
  })
}

test "each option that describes a language counts, whatever follows it" with scenarios {
  (first, second, sample, source) = each(
    ("-k if", "-k kw", "if", "do"),
    ("--quotes /", "--quotes %", "/a/", "/b/"),
    ("-c /", "-c %", "a / 1", "a"),
    ("-b / /", "-b % %", "a /1/", "a"),
    ("--long-string / /", "--long-string % %", "/a/", "/b/"),
    ("--raw-string / /", "--raw-string % %", "/a/", "/b/"),
    ("--gap /", "--gap %", "f(/)", "f(1)"),
  )

  with_files([("kw", ""), ("if", "if"), ("sample", sample), ("source", source)], () => {
    alone = run_command("-k kw {first} sample --in source")
    expect alone != run_command("-k kw {second} sample --in source")
    expect alone == run_command("-k kw {first} {second} sample --in source")
  })
}
