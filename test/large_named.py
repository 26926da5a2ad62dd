#!/usr/bin/env python3
# Runs the built program, $PROGRAM, on thousands of stale blocks that name their sources.
import os
import random

from helpers import SHAPES_WITH_BRACES, random_line, run_program, write


def run(blocks, sources):
    write("manual.md", "".join(f"```go from={path}\n{sample}\n```\n" for path, sample in blocks))
    return run_program(["manual.md"], sources, ["--gap", "..."])


# Five million tokens in 4,000 files. Each has a twin that comes first, and so would win a tie. Half
# of the 4,000 samples have gaps, and a third have a path that names 2,000 files.
def test_many_samples():
    rng = random.Random(1)
    pool = [random_line(rng, SHAPES_WITH_BRACES) for _ in range(50_000)]
    files = [[rng.choices(pool, k=48) for _ in range(3)] for _ in range(2000)]
    for n, bodies in enumerate(files):
        for name in ("old_main.go", "main.go"):
            write(f"src/{n}/{name}", "".join("func f ( v0 ) {\n" + "\n".join(body) + "\n}\n" for body in bodies))

    blocks, expected = [], []
    for i in range(4000):
        n, index = rng.randrange(len(files)), rng.randrange(3)
        body = files[n][index]
        kept = body if i % 2 else [*body[:2], "...", *body[20:23], "...", *body[45:]]
        lines = ["func f ( v0 ) {", *kept, "}"]
        lines.insert(rng.randrange(2, len(lines)), "@ gone")
        path = [f"src/{n}/main.go", f"{n}/main.go", "main.go"][i % 3]
        blocks.append((path, "\n".join(lines).replace("v", "nice")))
        expected.append(f"  comes from src/{n}/main.go:{50 * index + 1}:1")

    result = run(blocks, [f"src/{n}/{name}" for name in ("old_main.go", "main.go") for n in range(len(files))])
    assert (result.returncode, result.stderr) == (1, ""), result.stderr
    found = [line for line in result.stdout.splitlines() if line.startswith("  comes")]
    for got, wanted in zip(found, expected, strict=True):
        assert got == wanted, (got, wanted)
    assert result.stdout.count(" has @\n") == 4000


def test_many_warnings():
    write("source", "return 1")
    result = run([(f"gone{i}", "return 1") for i in range(30_000)], ["source"])
    assert result.returncode == 0
    assert result.stderr.splitlines() == [
        f'samplefind: warning: manual.md:{3 * i + 2}: from="gone{i}" names no source' for i in range(30_000)
    ]


def test_name_that_is_not_utf8():
    names = [os.fsdecode(b"caf\xe8"), os.fsdecode(b"caf\xe9")]
    for line, name in enumerate(names):
        write(name, "\n" * line + "return f(x) + 1")
    result = run([(names[1], "return f(x) + 2")], names)
    assert (result.returncode, result.stderr) == (1, ""), result
    assert "  comes from caf\ufffd:2:1\n" in result.stdout, result.stdout


write("keywords", "func if for in return")
test_many_samples()
test_many_warnings()
test_name_that_is_not_utf8()
