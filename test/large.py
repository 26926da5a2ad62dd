#!/usr/bin/env python3
# Runs the built program, $PROGRAM, on millions of tokens, and on the shapes that could make it slow.
import random
import re

from helpers import random_line, run_program, write

KEYWORDS = ["def", "if", "for", "in", "return"]
SHAPES = [
    "N = N + N * L",
    "N . N ( N , L )",
    "if N < N : N = L",
    "for N in N : N += N [ L ]",
    "return N ( N ) - L",
]


def run(samples, sources, exit_code, options=()):
    result = run_program(samples, sources, options)
    assert (result.returncode, result.stderr) == (exit_code, ""), (result.returncode, result.stderr)
    return result.stdout


# Five million tokens in 200 files, and 1,000 renamed samples, of which every other is out of date.
def test_many_samples():
    rng = random.Random(1)
    pool = [random_line(rng, SHAPES) for _ in range(50_000)]
    sources = {f"source{i}": rng.choices(pool, k=3200) for i in range(200)}
    for name, lines in sources.items():
        write(name, "\n".join(lines))

    manual, expected = [], []
    for i in range(1000):
        name, start, size = rng.choice(list(sources)), rng.randrange(3100), rng.randrange(6, 30)
        lines = [line.replace("v", "nice") for line in sources[name][start : start + size]]
        first = len(manual) + 2
        if i % 2 == 0:
            expected += [f"manual.md:{first}: up to date", f"  matches {name}:{start + 1}:1"]
        else:
            at = rng.randrange(1, size)
            lines.insert(at, "@ gone")
            before, total = (len(" ".join(part).replace("+=", "+ =").split()) for part in (lines[:at], lines))
            expected += [
                f"manual.md:{first}: out of date",
                f"  comes from {name}:{start + 1}:1",
                f"  drifts after {before} of {total} tokens",
                f"    manual.md:{first + at}:1 has @",
                f"    {name}:{start + at + 1}:1 has {sources[name][start + at].split()[0]}",
            ]
        manual += ["```", *lines, "```"]

    write("manual.md", "\n".join(manual))
    expected.append("1000 samples: 500 up to date, 500 out of date")
    report = run(["manual.md"], sources, 1).splitlines()
    renaming = re.compile(r"    with (nice(\d+) -> v\2(, |$))+$")
    found = [line for line in report if not renaming.match(line)]
    assert len(report) - len(found) == 1000
    for got, wanted in zip(found, expected, strict=True):
        assert got == wanted, (got, wanted)


# Every window of the source is the sample's anchor, and it's all on one line.
def test_table_of_zeros():
    write("zeros", "0," * 2_500_000 + "1")
    write("sample", "0," * 50_000 + "1")
    assert "  matches zeros:1:4900001\n" in run(["sample"], ["zeros"], 0)
    write("sample", "0," * 50_000 + "2")
    assert "  drifts after 100000 of 100001 tokens\n" in run(["sample"], ["zeros"], 1)


def test_many_matches():
    write("names", ",".join(f"n{i}" for i in range(200_000)))
    write("sample", "a, b")
    assert run(["sample"], ["names"], 0).count("  matches ") == 199_999


# A long string and a row of prefixes each run through many stretches, and hold no names.
def test_words_of_strings():
    options = ["--raw-string", "`", "`"]
    write("strings", "`\n" + "word " * 2_000_000 + "`\n" + "prefix'' " * 1_000_000 + "\nlast")
    write("sample", "name")
    assert run(["sample"], ["strings"], 0, options).splitlines() == [
        "sample:1: up to date",
        "  matches strings:4:1",
        "    with name -> last",
        "1 sample: 1 up to date",
    ]
    write("sample", "prefix''")
    assert "  and 999999 more\n" in run(["sample"], ["strings"], 0, [*options, "--show", "1"])


write("keywords", " ".join(KEYWORDS))
test_many_samples()
test_table_of_zeros()
test_many_matches()
test_words_of_strings()
