// Runs the real main on blocks that name their sources.
import server/scenarios { run_command }
import ./commands { block, expect_report, with_files, write_manual }

const shipping = """
  def shipping(weight, express):
      cost = weight * 3 + 5
      if express:
          cost = cost * 2
      return cost
  """

// This isn't where the sample came from, but it's more like it than `drifted` is.
const look_alike = """
  def postage(g, rush):
      p = g * 3 + 5
      if rush:
          p = p * 2
      return -p
  """

const original = """
  def ship(w, rush):
      c = w * 3 + 5
      if rush:
          c = c * 2
      return c
  """

const drifted = "# The cart.\n" + original.replace("if rush", "if rush and w < 30")

const unrelated = "LIMIT = 30\nNAMES = ['a', 'b']\n"

const options = "-k kw -c #"
const title = "# Shipping\n"

const common: List<(Text, Text)> = [
  ("kw", "def return for in if else not and\n"),
  ("post.py", look_alike),
]

fn warning(place: Str, path: Str) -> Text {
  "samplefind: warning: {place}: from=\"{path}\" names no source\n"
}

const matches_cart: List<Str> = [
  "m.md:4: up to date",
  "  matches cart.py:1:1",
  "    with shipping -> ship, weight -> w, express -> rush, cost -> c",
  "1 sample: 1 up to date",
]

test "a block that matches the source it names is up to date" with scenarios {
  with_files(common + [("cart.py", original)], () => {
    write_manual([title, block(shipping, "py from=cart.py")])
    expect_report("{options} m.md --in post.py cart.py", 0, matches_cart)
  })
}

test "a block whose path names no source gets a warning, and is checked as usual" with scenarios {
  path = each("Cart.py", "", "m.md")
  with_files(common + [("cart.py", drifted)], () => {
    write_manual([title, block(shipping, "py from={path}")])
    expect_report(
      "{options} m.md --in post.py cart.py",
      1,
      lines: [
        "m.md:4: out of date",
        "  comes from post.py:1:1",
        "    with shipping -> postage, weight -> g, express -> rush, cost -> p",
        "  drifts after 24 of 25 tokens",
        "    m.md:8:12 has cost",
        "    post.py:5:12 has -",
        "1 sample: 1 out of date",
      ],
      stderr: warning("m.md:4", path),
    )
  })
}

test "the warning changes no exit code, and a block that's left out gets none" with scenarios {
  with_files(common + [("cart.py", original)], () => {
    write_manual([title, block(shipping, "py from=gone.py"), block("ls -l", "sh from=run.sh")])
    expect_report(
      "{options} -l py m.md --in cart.py",
      0,
      matches_cart,
      warning("m.md:4", "gone.py"),
    )
  })
}

test "each block gets its own warning, which is safe to print" with scenarios {
  with_files(common, () => {
    write_manual([
      title,
      block("", "py from=a"),
      block(shipping, "py from=a"),
      block(shipping, "py from=\"\u{1b} b\""),
    ])
    expect run_command("-k kw m.md --in post.py").stderr
      == warning("m.md:4", "a") + warning("m.md:8", "a") + warning("m.md:16", "\u{fffd} b")
  })
}

// What's reported of `shipping` at this line of the manual, if it's traced to `drifted`.
fn drifts_from(source: Str, line: Int = 4) -> Text {
  [
    "m.md:{line}: out of date",
    "  comes from {source}:2:1",
    "    with shipping -> ship, weight -> w, express -> rush, cost -> c",
    "  drifts after 17 of 25 tokens",
    "    m.md:{line + 2}:15 has :",
    "    {source}:4:13 has and",
  ].join("\n")
}

test "a block comes from the source it names, and one that names none from any" with scenarios {
  with_files(common + [("cart.py", drifted)], () => {
    write_manual([title, block(shipping, "py from=cart.py"), block(shipping, "py")])
    expect_report("{options} m.md --in post.py cart.py", 1, [
      drifts_from("cart.py"),
      "m.md:12: out of date",
      "  comes from post.py:1:1",
      "    with shipping -> postage, weight -> g, express -> rush, cost -> p",
      "  drifts after 24 of 25 tokens",
      "    m.md:16:12 has cost",
      "    post.py:5:12 has -",
      "2 samples: 2 out of date",
    ])
  })
}

test "a block isn't found if too little of it is in the source it names" with scenarios {
  with_files(common + [("limits.py", unrelated)], () => {
    write_manual([title, block(shipping, "py from=limits.py")])
    expect_report("{options} m.md --in post.py limits.py", 1, [
      "m.md:4: not found",
      "1 sample: 1 not found",
    ])
  })
}

test "a path may be in braces or quotes, and the first of two counts" with scenarios {
  fees = "def fee(kg, rush):\n    f = kg * 4 + 5\n    if rush:\n        f = f * 2\n    return f\n"
  with_files(
    common + [("minicart.py", look_alike), ("old shop/fees.py", fees), ("shop/cart.py", drifted)],
    () => {
      write_manual([
        title,
        block(shipping, "py title=a from=cart.py from=minicart.py"),
        block(shipping, "\{.py from=shop/cart.py}"),
        block(shipping, "py from=\"old shop/fees.py\""),
      ])

      expect_report("{options} -l py m.md --in minicart.py 'old shop/fees.py' shop/cart.py", 1, [
        drifts_from("shop/cart.py"),
        drifts_from("shop/cart.py", 12),
        "m.md:20: out of date",
        "  comes from old shop/fees.py:1:1",
        "    with shipping -> fee, weight -> kg, express -> rush, cost -> f",
        "  drifts after 12 of 25 tokens",
        "    m.md:21:21 has 3",
        "    old shop/fees.py:2:14 has 4",
        "3 samples: 3 out of date",
      ])
    },
  )
}

test "a path may name several sources" with scenarios {
  with_files(common + [("a/cart.py", unrelated), ("b/cart.py", drifted)], () => {
    write_manual([title, block(shipping, "py from=cart.py")])
    expect_report("{options} m.md --in post.py a/cart.py b/cart.py", 1, [
      drifts_from("b/cart.py"),
      "1 sample: 1 out of date",
    ])
  })
}

test "a full match counts and is listed, even in a source that isn't named" with scenarios {
  with_files(
    common + [("cart.py", original), ("named.py", each(original, drifted, unrelated))],
    () => {
      write_manual([title, block(shipping, "py")])
      expected = run_command("{options} m.md --in cart.py named.py")
      expect expected.exit_code == 0 and expected.stdout.contains("  matches cart.py:1:1\n")
      write_manual([title, block(shipping, "py from=named.py")])
      expect run_command("{options} m.md --in cart.py named.py") == expected
    },
  )
}

test "look-alikes in other sources don't use up a window's places" with scenarios {
  with_files(common + [("cart.py", drifted), ("many.py", "{look_alike}\n".repeat(300))], () => {
    write_manual([title, block(shipping, "py from=cart.py")])
    expect_report("{options} m.md --in many.py cart.py", 1, [
      drifts_from("cart.py"),
      "1 sample: 1 out of date",
    ])
  })
}

const shortened = shipping.replace("    if", "    ...\n    if")
const logging = original.replace("    if", "    log('fee', c)\n    if")

// With 300, the look-alikes would fill the short list, and use up the windows' places too.
test "a block with gaps comes from the source it names, among any number of others" with scenarios {
  others = "post.py ".repeat(each(1, 20, 300))
  with_files(common + [("cart.py", logging.replace("c * 2", "c + 10"))], () => {
    write_manual([title, block(shortened, "py from=cart.py")])
    expect_report("{options} --gap ... m.md --in {others}cart.py", 1, [
      "m.md:4: out of date",
      "  comes from cart.py:1:1",
      "    with shipping -> ship, weight -> w, express -> rush, cost -> c",
      "    skips 6 tokens to cart.py:4:5",
      "  drifts after 21 of 25 tokens",
      "    m.md:8:21 has *",
      "    cart.py:5:15 has +",
      "1 sample: 1 out of date",
    ])
  })
}

test "a block with gaps isn't found in an unrelated source, unless it matches another"
    with scenarios {
  with_files(common + [("limits.py", unrelated), ("cart.py", logging)], () => {
    write_manual([title, block(shortened, "py from=limits.py")])
    expect_report("{options} --gap ... m.md --in post.py limits.py", 1, [
      "m.md:4: not found",
      "1 sample: 1 not found",
    ])
    expect_report("{options} --gap ... m.md --in cart.py limits.py", 0, [
      "m.md:4: up to date",
      "  matches cart.py:1:1",
      "    with shipping -> ship, weight -> w, express -> rush, cost -> c",
      "    skips 6 tokens to cart.py:4:5",
      "1 sample: 1 up to date",
    ])
  })
}
