// Helpers for the tests that run the real main on a simulated machine.
import server/scenarios { CommandResult, run_command, write_file }
import ./main

pub const cart = """
  def total(xs, r):
      t = 0  # so far
      for x in xs:
          t += x.price
      return t * (1 + r)
  """

pub const friendly = """
  amount = 0
  for item in items:
      amount += item.price
  """

// A source, a renamed sample of it and their keywords, for the tests that need no others.
pub const shop: List<(Text, Text)> = [
  ("kw", "def for in return while"),
  ("cart.py", cart),
  ("sample", friendly),
]

pub const go_options = "-k kw -c // -b /* */ --raw-string ` `"

// Runs `scene` on a machine that has just these files, each a name and its text.
pub fn with_files(files: [(Text, Text)], scene: fn()) {
  contents = files.map(((name, text)) => (name[..], text.bytes))
  scenarios.run(main.main, autostart: false, files: contents, scene)
}

// Expects just these lines on standard output.
pub fn expect_report(arguments: Str, exit_code: u8, lines: [Str], stderr: Str = "") {
  expect run_command(arguments) == CommandResult { exit_code, stdout: text_of(lines), stderr }
}

pub fn expect_refusal(arguments: Str, message: Str) {
  expect run_command(arguments) == CommandResult { exit_code: 2, stderr: "samplefind: {message}\n" }
}

pub fn text_of(lines: [Str]) -> Text { lines.join("\n") + "\n" }

// `info` follows the opening fence.
pub fn block(code: Str, info: Str = "") -> Text { "```{info}\n{code}\n```\n" }

// Writes m.md, with a blank line between its blocks or paragraphs.
pub fn write_manual(parts: [Text]) { write_file("m.md", parts.join("\n")) }
