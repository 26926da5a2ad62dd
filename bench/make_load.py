"""Writes the load of a large project's whole documentation into a new folder.

    python3 bench/make_load.py "$(go env GOROOT)/src" FOLDER [--gaps] [--from]
    cd FOLDER && set -f && PROGRAM $(cat arguments) > report

The sources are four copies of a tree of Go code. Of the 8,000 renamed samples, 65% are whole
functions, 10% are excerpts, 20% are functions with an edit or two, and 5% come from Python's library.
With --gaps, each sample of five lines or more has up to three gaps. With --from, each sample of Go
names its file, in all four copies.
"""
import collections
import pathlib
import random
import re
import shutil
import sys

KEYWORDS = """break case chan const continue default defer else fallthrough for func go goto if
import interface map package range return select struct switch type var nil true false int string
bool byte error len cap make new append panic uint64""".split()
TOKEN = re.compile(r"""//.*|/\*[\s\S]*?\*/|"(?:\\.|[^"\\\n])*"|'(?:\\.|[^'\\\n])*'|`[^`\n]*`|\w+|\S""")
FUNCTION = re.compile(r"^func .*\{\n(?:(?:\t.*)?\n){3,38}\}\n", re.M)

rng = random.Random(1)


def is_name(token):
    return token not in KEYWORDS and (token[0].isalpha() or token[0] == "_")


def renamed(text):
    names = {}

    def rename(match):
        word = match[0]
        if not is_name(word):
            return word
        return names.setdefault(word, f"my_{word}" if rng.random() < 0.6 else word)

    return TOKEN.sub(rename, text)


def shape(line):
    tokens = (token for token in TOKEN.findall(line) if token[:2] not in ("//", "/*"))
    return tuple("name" if is_name(token) else token for token in tokens)


def excerpt(function, shape_counts):
    """One to three lines, unless they're all boilerplate that would match in thousands of places."""
    lines = function.splitlines(keepends=True)
    start = rng.randrange(len(lines))
    lines = lines[start : start + rng.randint(1, 3)]
    return "".join(lines) if any(0 < shape_counts[shape(line)] <= 200 for line in lines) else None


def edited(function, functions):
    lines = function.splitlines(keepends=True)
    for _ in range(rng.randint(1, 2)):
        at = rng.randrange(1, len(lines) - 1)
        other = rng.choice(rng.choice(functions).splitlines(keepends=True)[1:-1])
        lines[at : at + 1] = rng.choice([[other], [other, lines[at]], []])
    return "".join(lines)


def unrelated(python_files):
    lines = rng.choice(python_files).read_text(errors="replace").splitlines(keepends=True)
    start = rng.randrange(len(lines) - 40)
    return "".join(lines[start : start + rng.randint(5, 40)])


def is_balanced(lines):
    depth = 0
    for token in TOKEN.findall("".join(lines)):
        depth += (token in ("(", "[", "{")) - (token in (")", "]", "}"))
        if depth < 0:
            return False
    return depth == 0


def shortened(text):
    """Its first two lines and its last two are kept."""
    lines = text.splitlines(keepends=True)
    for _ in range(rng.randint(1, 3) if len(lines) >= 5 else 0):
        for _ in range(10):
            start = rng.randrange(2, len(lines) - 2)
            end = rng.randint(start + 1, len(lines) - 2)
            if is_balanced(lines[start:end]):
                lines[start:end] = ["\t...\n"]
                break
    return "".join(lines)


def main(tree, folder, has_gaps, has_paths):
    originals = sorted(path for path in tree.rglob("*.go") if path.is_file())
    sources = []
    for copy in "abcd":
        for path in originals:
            name = copy / path.relative_to(tree)
            (folder / name).parent.mkdir(parents=True, exist_ok=True)
            shutil.copyfile(path, folder / name)
            sources.append(str(name))

    found = [
        (function, f" from={path.relative_to(tree)}" if has_paths else "")
        for path in originals
        for function in FUNCTION.findall(path.read_text(errors="replace"))
    ]
    functions = [function for function, _ in found]
    shape_counts = collections.Counter(shape(line) for text in functions for line in text.splitlines())
    library = pathlib.Path(random.__file__).parent
    python_files = [path for path in sorted(library.glob("*.py")) if path.stat().st_size > 10_000]
    samples = rng.sample(found, 5200)
    while len(samples) < 6000:
        function, info = rng.choice(found)
        if text := excerpt(function, shape_counts):
            samples.append((text, info))
    samples += [(edited(function, functions), info) for function, info in rng.sample(found, 1600)]
    samples += [(unrelated(python_files), "") for _ in range(400)]
    rng.shuffle(samples)
    if has_gaps:
        samples = [(shortened(text), info) for text, info in samples]

    manuals = [f"manual{i}.md" for i in range(200)]
    for i, name in enumerate(manuals):
        blocks = (f"Here is an example.\n\n~~~~~go{info}\n{renamed(text)}~~~~~\n\n" for text, info in samples[i::200])
        (folder / name).write_text("".join(blocks))

    (folder / "keywords").write_text(" ".join(KEYWORDS))
    options = ["-k", "keywords", "-c", "//", "-b", "/*", "*/"] + (["--gap", "..."] if has_gaps else [])
    (folder / "arguments").write_text("\n".join([*options, *manuals, "--in", *sources]))


main(pathlib.Path(sys.argv[1]), pathlib.Path(sys.argv[2]), "--gaps" in sys.argv[3:], "--from" in sys.argv[3:])
