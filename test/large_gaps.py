#!/usr/bin/env python3
# Runs the built program, $PROGRAM, on samples with gaps: thousands of them, and the shapes that could
# make the search slow or get an ordinary sample refused.
import random

from helpers import SHAPES_WITH_BRACES, random_line, run_program, write


def run(samples, sources, options=()):
    write("manual.md", "".join(f"```\n{sample}\n```\n" for sample in samples))
    return run_program(["manual.md"], sources, ["--gap", "...", *options])


def report(sample, source, exit_code, options=()):
    write("source", source)
    result = run([sample], ["source"], options)
    assert (result.returncode, result.stderr) == (exit_code, ""), (result.returncode, result.stderr)
    return result.stdout


# Five million tokens in 200 files, and 2,000 shortened functions, of which every other is out of date.
def test_many_samples():
    rng = random.Random(1)
    pool = [random_line(rng, SHAPES_WITH_BRACES) for _ in range(50_000)]
    sources = {f"source{i}": [rng.choices(pool, k=48) for _ in range(60)] for i in range(200)}
    for name, bodies in sources.items():
        write(name, "".join("func f ( v0 ) {\n" + "\n".join(body) + "\n}\n" for body in bodies))

    samples, expected = [], []
    for i in range(2000):
        name, index = rng.choice(list(sources)), rng.randrange(60)
        body = sources[name][index]
        lines = ["func f ( v0 ) {", *body[:2], "...", *body[20:23], "...", *body[45:], "}"]
        if i % 2 == 1:
            lines.insert(rng.randrange(1, len(lines)), "@ gone")
        samples.append("\n".join(lines).replace("v", "nice"))
        expected.append(f"  {'comes from' if i % 2 else 'matches'} {name}:{50 * index + 1}:1")

    result = run(samples, sources)
    assert (result.returncode, result.stderr) == (1, ""), result.stderr
    found = [line for line in result.stdout.splitlines() if line.startswith(("  matches", "  comes"))]
    for got, wanted in zip(found, expected, strict=True):
        assert got == wanted, (got, wanted)
    assert result.stdout.count(" has @\n") == 1000


# Five million tokens in 1,000 files, and 3,000 samples whose pieces are too short for a guess. Each
# file has a twin that comes later, and the first pieces of each sample match in every file.
def test_many_short_pieces():
    rng = random.Random(1)
    files = [[f"v{i} = {rng.randrange(100_000) if i % 2 else 0}" for i in range(1700)] for _ in range(500)]
    for n, lines in enumerate(files + files):
        write(f"source{n}", "\n".join(lines))

    samples, expected = [], []
    for _ in range(3000):
        n = rng.randrange(len(files))
        picked = sorted(rng.sample(range(9, 1700, 2), 3))
        samples.append("\n...\n".join([*files[n][0:8:2], *(files[n][i] for i in picked), "gone = -1"]))
        follows = picked[-1] < 1699
        expected += [f"  comes from source{n}:1:1", f"  drifts after {23 if follows else 21} of 25 tokens"]

    result = run(samples, [f"source{n}" for n in range(2 * len(files))])
    assert (result.returncode, result.stderr) == (1, ""), result.stderr
    found = [line for line in result.stdout.splitlines() if line.startswith(("  comes", "  drifts"))]
    for got, wanted in zip(found, expected, strict=True):
        assert got == wanted, (got, wanted)


# Each of the vague pieces has 20,000 places, and only the last piece tells them apart.
def test_long_function():
    opens = "".join(f"c{i} = open()\n" for i in range(20_000))
    source = f"func run(log) {{\n{opens}shut(c19990)\nshut(log)\n}}\n"
    vague = "func run(out) {\n...\na = open()\n...\nb = open()\n...\nc = open()\n...\n"
    assert "a -> c0, b -> c1, c -> c19990" in report(vague + "shut(c)\n...\n}", source, 0)
    assert "drifts after 25 of 26 tokens" in report(vague + "shut(c)\n}", source, 1)
    assert "drifts after 24 of 30 tokens" in report(vague + "shut(c, a, b)\n}", source, 1)


# Each pair of names has to be tried, but not each three.
def test_names_in_the_wrong_order():
    lines = [f"c{i} = open()" for i in range(1000)] + [f"shut(c{i})" for i in reversed(range(1000))]
    pieces = ["func run() {", *(f"{name} = open()" for name in "abc"), *(f"shut({name})" for name in "abc")]
    source = "\n".join(["func run() {", *lines, "}"])
    assert "drifts after 26 of 33 tokens" in report("\n...\n".join([*pieces, "}"]), source, 1)


# Without brackets, a gap from each of 30,000 functions could run to the end of the file.
def test_functions_without_brackets():
    source = "".join(f"func f{i}(a):\n t{i} = 0\n b = g(a)\n return t{i}\n" for i in range(30_000))
    sample = "func f(x):\n total = 0\n...\n y = g(x)\n...\n return total"
    assert "  and 29999 more\n" in report(sample, source, 0, ["--show", "1"])
    assert "  matches source:1:1\n" in report(sample + " - 1", source + "return t0 - 1", 0)
    assert "  comes from source:" in report(sample + " - 1", source + "return a - 1", 1)


# The other functions have one call too few between them, and each call has hundreds of places.
def test_repeated_calls():
    for count, function_count in [(6, 30_000), (10, 3000), (14, 100)]:
        lines = ["func close(self):", *(f"self.call{i}()" for i in range(count))]
        others = "".join(f"func test{i}(self):\n self.step{i % (count - 1)}()\n" for i in range(function_count))
        write("original", "\nlog(1)\n".join(lines))
        write("others", others)
        result = run(["\n...\n".join(lines)], ["others", "original"])
        assert (result.returncode, result.stderr) == (0, ""), result
        assert result.stdout.count("  matches ") == 1 and "  matches original:1:1\n" in result.stdout


def test_long_skips_and_pieces():
    zeros = "f(" + "0," * 1_000_000 + "1)"
    assert "    skips 2000001 tokens to source:1:2000004\n" in report("f(...)", zeros, 0)
    table = "f(\n...\n" + "0," * 20_000
    assert "    skips 1960000 tokens to " in report(table + "1)", zeros, 0)
    assert "  drifts after 40003 of 40004 tokens\n" in report(table + "1]", zeros, 1)
    assert "    skips 2000000 tokens to " in report("f(...)", "f" + "(" * 1_000_001 + ")" * 1_000_001, 0)


def test_many_gaps():
    lines = [f"x = f(x, {i})" for i in range(4000)]
    sample = "\n...\n".join(lines[::2])
    assert report(sample, "\n".join(lines), 0).count("    skips 8 tokens to ") == 1999
    assert "  drifts after 16000 of 16001 tokens\n" in report(sample + ";", "\n".join(lines), 1)
    stale = sample.replace("f(x, 2000)", "f(y, 2000)")
    assert "  drifts after 8004 of 16000 tokens\n" in report(stale, "\n".join(lines), 1)


VAGUE = "\n...\n".join(["+", *(f"x{i}" for i in range(20))])


def write_too_few_names(size):
    write("source", "+ " + " ".join(f"n{i % 19}" for i in range(size)))


# The source has one name too few, which only shows once every set of them has been tried.
def test_refusal():
    for size in (400, 2000):
        write_too_few_names(size)
        result = run(["+ a", VAGUE], ["source"])
        assert (result.returncode, result.stdout) == (2, ""), result
        assert result.stderr.startswith("samplefind: manual.md:5: "), result.stderr


# It plainly has no full match, but how much of it matches would take too long to decide.
def test_vague_start():
    for size in (400, 2000):
        write_too_few_names(size)
        result = run(["+ a", VAGUE + "\n...\n@ gone @ for @ good @ now"], ["source"])
        assert (result.returncode, result.stderr) == (1, ""), result
        assert result.stdout.splitlines() == [
            "manual.md:2: up to date",
            "  matches source:1:1",
            "    with a -> n0",
            "manual.md:5: not found",
            "2 samples: 1 up to date, 1 not found",
        ]


write("keywords", "func if for in return")
test_many_samples()
test_many_short_pieces()
test_long_function()
test_names_in_the_wrong_order()
test_functions_without_brackets()
test_repeated_calls()
test_long_skips_and_pieces()
test_many_gaps()
test_refusal()
test_vague_start()
