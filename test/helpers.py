# What the scripts that run the built program, $PROGRAM, on large inputs have in common.
import os
import pathlib
import subprocess

# In a shape, N is a name and L is a literal.
SHAPES_WITH_BRACES = ["N = N + N * L", "N . N ( N , L )", "if N < N { N = L }", "for N in N { N [ L ] ++ }"]


def write(name, text):
    path = pathlib.Path(name)
    path.parent.mkdir(parents=True, exist_ok=True)
    path.write_text(text, errors="surrogateescape")


def random_line(rng, shapes):
    fill = {"N": lambda: f"v{rng.randrange(12)}", "L": lambda: str(rng.randrange(1000))}
    return " ".join(fill[word]() if word in fill else word for word in rng.choice(shapes).split())


def run_program(samples, sources, options=()):
    command = [os.environ["PROGRAM"], "-k", "keywords", *options, *samples, "--in", *sources]
    return subprocess.run(command, capture_output=True, text=True, timeout=50)
