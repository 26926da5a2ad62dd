# Reviews

These describe the commits that they name. The first review's three bugs, the second's bug 1 and the second `-k` have since been fixed. The owner has settled that a full match in any source counts, whatever `from=` names, and that the rest stays.

## 2027-01-08, of b7c3658

### What I tried
- 20,000 generated samples, with gaps, `from=`, `--show` and UTF-16, against a brute-force checker that was written for this review. Every match, renaming, skip and point of drift agreed.
- 10,000 runs on random bytes, with odd marks for comments and strings. None panicked or hung.
- Thousands of shortened and edited functions from Go's source and Python's library. Rules 8 and 9 of NOTES.md held, and one core gave the same report as four.
- Whole files of 3 MB as samples (20 s at worst, for a stale one with gaps), tables of zeros and deep nesting.
- Links, pipes, a full disk, files named twice, and fences in lists, HTML and other fences.

Below, "Python's options" and the like are those in README.md.

### Bugs, worst first
**1. A long string that's wrapped differently makes a good sample fail.** With Python's options:

```text
sample                  source
q = """SELECT name      q = """SELECT name FROM users"""
FROM users"""
```

It should be up to date, since README.md says "A long string may still be indented or wrapped differently." It's "not found", with exit 1. Longer samples are "out of date", and Go's backticks fail the same way. So does this, though both sides have several lines:

```text
sample                      source
"""Add                      """Add
the cart's prices, less     the cart's prices, less the user's discount.
the user's discount.        """
"""
```

I took 2,197 functions from Python 3.11's library, all up to date, and only rewrapped their docstrings to 40 columns. Then 455 were out of date, and 80 not found.

**2. A plain function with six gaps stops the whole run, because of an unrelated file of 200 lines.**

```sh
python3 - <<'END'
calls = 'flush stop save unlock notify reset'.split()
open('s.py', 'w').write('def close(self):\n' + ''.join(f'    ...\n    self.{c}()\n' for c in calls))
open('conn.py', 'w').write('def close(self):\n' + ''.join(f'    log({i})\n    self.{c}()\n' for i, c in enumerate(calls)))
open('other.py', 'w').write(''.join(f'def test_{i}(self):\n    self.step{i % 5}()\n' for i in range(100)))
END
echo def > kw
samplefind -k kw --gap ... s.py --in conn.py other.py
```

It should be up to date, at `conn.py:1:1`, as it is without other.py. The ticket for gaps says "An ordinary shortened function is never refused", README.md lists that as tested, and its example of a vague sample has twenty pieces of one name each. This one gets exit 2 and "this sample's pieces are too many and too vague to be decided", so no sample in the run gets a verdict. `from=conn.py` doesn't help.

The same sample is refused against Python 3.11's library. So is that library's own `testJ1939Constants`, in test/test_socket.py, cut to its first line and five statements with a gap before each. It's rare: that was the only one refused of 18,000 samples that I made by cutting real functions down to a few one-line statements.

**3. A stale sample with short pieces is "not found", though all but one token lines up.** With Python's options and `--gap ...`:

```text
sample              source
HOST = "db"         HOST = "db"
...                 A = 1
USER = "shop"       USER = "shop"
...                 B = 2
DEBUG = False       DEBUG = False
...                 C = 4
POOL = 10           POOL = 10
...                 D = 5
WORKERS = 2 * 4     WORKERS = 3 * 4
```

It should be out of date, from 1:1, and drift after 14 of 17 tokens. NOTES.md asks for about half of the tokens, in stretches of at least 8, and says "A stretch goes on across a gap". It's "not found", with no origin or drift. The exit code is right.

### For the owner to decide
These follow from rules or limits that are written down, or could be meant. I saw each one.

A stale sample passes, with exit 0 and no warning:
- **`from=` doesn't stop another file from hiding a drift** (the open question in NOTES.md). I added a line to 1,500 short Go functions, and had each sample name its file. 277 were up to date only by matching other files. For 93 of those, every match had other names, so it isn't only old copies that do this.
- **A second `-k` silently replaces the first.** With `-k python.keywords -k api.keywords`, `if x: f(x)` matches `while x: f(x)`, with `if -> while`. README.md's advice to add your API's words invites this.
- **Part of a number can be renamed.** `x * 1.e6` matches `x * 1.e9`, with `e6 -> e9`.
- **A JavaScript regular expression can open a comment,** even with README.md's "full options". `ok = /^https?:\/\//.test(u) && n < 100;` matches `ok = /^https?:\/\//.test(u) || n > 5;`.
- **A Python gap runs into the next function.** `def fee(w):`, a gap and `return w * 3` still match `fee` once it returns `w * 4`, if a later function returns `w * 3`.
- **An interpolated name isn't checked.** `def hi(name, city): return f"Hi {name}"` matches `def hi(city, name): return f"Hi {name}"`.
- **Functions are names, indentation is ignored, and a match may end in the middle of a line.** So `min(xs)` matches `max(xs)`, a `return` may move out of its loop, and `return w * 3` matches `return w * 3 + 5`.
- **A long string that no option names is code,** so a changed SQL query passes as a renaming.
- **Some blocks are never checked.** One is indented code with no fence. With `-l py`, another is a `py` block that follows a list item's block whose code isn't indented as far as its fence. CommonMark reads that the same way.

A good sample fails:
- In a JavaScript source, `/\/*$/`, ``/`/`` or a nested template with a URL in it hides the code after it, so a copy of that code is "not found".
- Renaming the variable in `get(timeout=timeout)`, or one that's interpolated in a string, makes a sample out of date.

## 2027-01-08, of 9bcaf96

The code is the same as for the review above, so its bugs still stand. This one looked where that didn't.

### What I tried
- Which blocks are found, against a CommonMark parser. All 3,323 in 252 real Markdown files agreed. Among 29,000 generated ones, the differences that I read came from HTML (bug 1), from indented text, which is meant, or from a `2.` just below a quotation, which is harmless.
- Whether a stale sample is traced to the right place. I used 3,746 Go functions whose source was edited in one of nine ways, 3,648 Python functions without their docstrings, and 3,606 classes and functions with a gap.
- Renaming those 3,746 samples, shuffling them, and leaving most of them out. No verdict, origin or drift changed.
- Exact copies of 28,612 Go functions and 80,783 Python functions. All were up to date, but for 70 in one file (see below).
- Runs of up to 3,000 vague samples, such as a class's outline or a bare signature. None was refused, and the slowest took 6 s.
- A source of 4.4 GB, a line of 70 MB, a manual of 30 million lines, a million keywords, odd options and file names, and a source that's changed, replaced or removed during the run. All were handled.

### Bugs, worst first
**1. A line of tildes in `<pre>` hides the blocks after it, so a stale sample passes.** Compilers underline their errors that way. With Python's options and `-l py`, against a source that has just the first block's code:

````markdown
```py
def fee(w):
    return w * 4
```

<pre>
a.c:3:3: error: too few arguments
  fee();
  ~~~ ^
</pre>

```py
def fee(w):
    return w * 3
```
````

The block at line 13 should be out of date, with exit 1. README.md says that each fenced block is a sample, and CommonMark finds blocks at lines 2 and 13. The program prints "1 sample: 1 up to date", with exit 0 and no warning. Without `-l`, it reports a sample at line 10 as "not found", and still never checks the one at 13. A line of three backticks in `<pre>` hides it too.

**2. If the source has a long docstring that the sample doesn't, the origin is a word or a comma in that docstring.**

```sh
python3 - <<'END'
head, body = 'def fee(w):\n', '    cost = w * 3 + 5\n    return round(cost, 2)\n'
line = '    One more line that says how the fee is worked out, and why.\n'
open('s.py', 'w').write(head + body)
open('fee.py', 'w').write(head + '    """\n' + line * 13 + '    """\n' + body)
END
echo def return > kw
samplefind -k kw --long-string '"""' '"""' s.py --in fee.py
```

It should come from `fee.py:1:1`, and drift after 6 of 20 tokens, where the docstring begins. It does with 12 lines. All of the sample is in that function, and README.md only warns of near copies and chance likenesses, of which there are none. With 13 lines, the report blames a `def` that hasn't changed:

```text
  comes from fee.py:15:54
  drifts after 0 of 20 tokens
    s.py:1:1 has def
    fee.py:15:54 has ,
```

I dropped the docstrings of 3,648 functions from Python 3.11's library, and had each name its file. 79 were traced into the docstring, including 62 of the 114 whose docstring has 25 lines or more. One is `ismethoddescriptor`, in inspect.py. A long stretch of new code at the top of a Go function does the same.

**3. A shortened class is traced to a class inside it, and gets a drift at a name that hasn't changed.** With Python's options and `--gap ...`:

```text
sample                              source
class Cart:                         class Cart:
    ...                                 RATE = 3
    def total(self, xs):                class Error:
        t = sum(xs) * Cart.RATE             pass
        return t + 5                    def total(self, xs):
                                            t = sum(xs) * Cart.RATE
                                            return t + 7
```

It should come from 1:1, and drift after 24 of 25 tokens, at `5` and `7`, as it does without `class Error`. That place fits better and comes first, and NOTES.md says that a name which changes its meaning across a gap doesn't count. The program says that it comes from 3:5, and drifts after 18 tokens, where both sides have `Cart`, "but Cart already stands for Error". The real change isn't shown. It's rare: I saw it in 1 of 1,106 real classes, which was `finalize`, in weakref.py.

### For the owner to decide
These follow from rules or limits that are written down, or could be meant. I saw each one, and the last review doesn't list them.

A stale sample passes, with exit 0 and no warning:
- **With README.md's `--quotes '"'` for Rust, a character is read as code.** `text.split('\n')` matches `text.split('\t')`, with `n -> t`.
- **`-l python` skips some Python blocks,** and doesn't warn if another is plainly marked. Those are MyST's `{code-block} python`, Pandoc's `{#fee .python}` and `{.numberLines .python}`, and a block inside a MyST `{note}`.
- **A comment that's never closed hides the rest of a manual.** That goes for a line that begins with `{/*` even in a .md file, where it's ordinary text.
- **A copy of the manual among the sources makes its samples match.** Only the very same file is refused, so a translation or a built copy isn't.
- **A comment's mark in ordinary code hides the rest of its line.** With `-c '#'`, the shell's `[ $# -lt 2 ]` matches `[ $# -gt 5 ]`. A URL in JSX text does the same.
- **With `--gap ...`, Go's own `[...]int{1, 2, 3}` has a gap,** so it matches the slice `[]int{1, 2, 3}`.

A good sample fails:
- **A Python string that's continued with `\` can put the long strings after it out of step,** if it has three quotes in it or beside it. That hides the later code. With README.md's "full options", exact copies of 70 functions from the library's test/test_tokenize.py weren't up to date.
- **In Rust, `'{'` counts as a bracket,** so a gap can't skip `out.push('{');`. Nor can a variable `n` be renamed if the sample has `'\n'`.
- **`$` isn't part of a name,** so JavaScript's `$b` can't be renamed to `button`.

A stale sample gets a poor report:
- **A Python class, a gap and one method are traced to another class about half of the time,** even with `from=`. That was 570 of 1,106. Unless the method uses the class's name, an earlier `class A(B):` ties with the right one, so `Grail`, at line 405 of webbrowser.py, "comes from" `Error`, at line 15.
- **A function that has grown in two places is "not found", though all of the sample is still in it.** A sample of 38 tokens was out of date with 40 short lines added at each place, and not found with 45. NOTES.md doesn't say how far apart its stretches may be.
