# Reviews

## 2027-01-08, of b7c3658

### What I tried
- 20,000 generated samples, with gaps, `from=`, `--show` and UTF-16, against a brute-force checker that was written for this review. Every match, renaming, skip and point of drift agreed.
- 10,000 runs on random bytes, with odd marks for comments and strings. None panicked or hung.
- Thousands of shortened and edited functions from Go's source and Python's library. Rules 8 and 9 of NOTES.md held, and one core gave the same report as four.
- Whole files of 3 MB as samples (20 s at worst, for a stale one with gaps), tables of zeros and deep nesting.
- Links, pipes, a full disk, files named twice, and fences in lists, HTML and other fences.

Below, "Python's options" and the like are those in README.md.

### Bugs, worst first
**1. A long string that's wrapped differently makes a good sample fail.** With Python's options:

```text
sample                  source
q = """SELECT name      q = """SELECT name FROM users"""
FROM users"""
```

It should be up to date, since README.md says "A long string may still be indented or wrapped differently." It's "not found", with exit 1. Longer samples are "out of date", and Go's backticks fail the same way. So does this, though both sides have several lines:

```text
sample                      source
"""Add                      """Add
the cart's prices, less     the cart's prices, less the user's discount.
the user's discount.        """
"""
```

I took 2,197 functions from Python 3.11's library, all up to date, and only rewrapped their docstrings to 40 columns. Then 455 were out of date, and 80 not found.

**2. A plain function with six gaps stops the whole run, because of an unrelated file of 200 lines.**

```sh
python3 - <<'END'
calls = 'flush stop save unlock notify reset'.split()
open('s.py', 'w').write('def close(self):\n' + ''.join(f'    ...\n    self.{c}()\n' for c in calls))
open('conn.py', 'w').write('def close(self):\n' + ''.join(f'    log({i})\n    self.{c}()\n' for i, c in enumerate(calls)))
open('other.py', 'w').write(''.join(f'def test_{i}(self):\n    self.step{i % 5}()\n' for i in range(100)))
END
echo def > kw
samplefind -k kw --gap ... s.py --in conn.py other.py
```

It should be up to date, at `conn.py:1:1`, as it is without other.py. The ticket for gaps says "An ordinary shortened function is never refused", README.md lists that as tested, and its example of a vague sample has twenty pieces of one name each. This one gets exit 2 and "this sample's pieces are too many and too vague to be decided", so no sample in the run gets a verdict. `from=conn.py` doesn't help.

The same sample is refused against Python 3.11's library. So is that library's own `testJ1939Constants`, in test/test_socket.py, cut to its first line and five statements with a gap before each. It's rare: that was the only one refused of 18,000 samples that I made by cutting real functions down to a few one-line statements.

**3. A stale sample with short pieces is "not found", though all but one token lines up.** With Python's options and `--gap ...`:

```text
sample              source
HOST = "db"         HOST = "db"
...                 A = 1
USER = "shop"       USER = "shop"
...                 B = 2
DEBUG = False       DEBUG = False
...                 C = 4
POOL = 10           POOL = 10
...                 D = 5
WORKERS = 2 * 4     WORKERS = 3 * 4
```

It should be out of date, from 1:1, and drift after 14 of 17 tokens. NOTES.md asks for about half of the tokens, in stretches of at least 8, and says "A stretch goes on across a gap". It's "not found", with no origin or drift. The exit code is right.

### For the owner to decide
These follow from rules or limits that are written down, or could be meant. I saw each one.

A stale sample passes, with exit 0 and no warning:
- **`from=` doesn't stop another file from hiding a drift** (the open question in NOTES.md). I added a line to 1,500 short Go functions, and had each sample name its file. 277 were up to date only by matching other files. For 93 of those, every match had other names, so it isn't only old copies that do this.
- **A second `-k` silently replaces the first.** With `-k python.keywords -k api.keywords`, `if x: f(x)` matches `while x: f(x)`, with `if -> while`. README.md's advice to add your API's words invites this.
- **Part of a number can be renamed.** `x * 1.e6` matches `x * 1.e9`, with `e6 -> e9`.
- **A JavaScript regular expression can open a comment,** even with README.md's "full options". `ok = /^https?:\/\//.test(u) && n < 100;` matches `ok = /^https?:\/\//.test(u) || n > 5;`.
- **A Python gap runs into the next function.** `def fee(w):`, a gap and `return w * 3` still match `fee` once it returns `w * 4`, if a later function returns `w * 3`.
- **An interpolated name isn't checked.** `def hi(name, city): return f"Hi {name}"` matches `def hi(city, name): return f"Hi {name}"`.
- **Functions are names, indentation is ignored, and a match may end in the middle of a line.** So `min(xs)` matches `max(xs)`, a `return` may move out of its loop, and `return w * 3` matches `return w * 3 + 5`.
- **A long string that no option names is code,** so a changed SQL query passes as a renaming.
- **Some blocks are never checked.** One is indented code with no fence. With `-l py`, another is a `py` block that follows a list item's block whose code isn't indented as far as its fence. CommonMark reads that the same way.

A good sample fails:
- In a JavaScript source, `/\/*$/`, ``/`/`` or a nested template with a URL in it hides the code after it, so a copy of that code is "not found".
- Renaming the variable in `get(timeout=timeout)`, or one that's interpolated in a string, makes a sample out of date.
