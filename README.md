# Renamed Sample Finder

`samplefind` traces the code samples in a manual to their source, even after their variables were given friendlier names, and says where a sample has drifted from it.

```console
$ stet build -o tmp/samplefind
$ tmp/samplefind -k example/python.keywords -c '#' example/manual.md --in example/*.py
example/manual.md:6: up to date
  matches example/cart.py:2:5
    with total -> t, item -> x, items -> xs
example/manual.md:14: out of date
  comes from example/cart.py:8:1
    with weight -> w, express -> fast, cost -> c
  drifts after 17 of 24 tokens
    example/manual.md:16:15 has :
    example/cart.py:10:13 has and
2 samples: 1 up to date, 1 out of date
```

The samples come before `--in`, and the source files after it. Each fenced code block of a Markdown file is a sample, and any other file is one as a whole. In `total -> t`, the sample's name is on the left.

| Option | What it does |
|-|-|
| `-k FILE` | Lists the words that can't be renamed. Add any others that shouldn't be, such as your API's. It's required |
| `-c MARK` | Ignores comments from MARK to the end of the line. Write one that begins with a dash as `--comment=--` |
| `-b OPEN CLOSE` | Ignores block comments, as in `-b '/*' '*/'` |
| `--quotes CHARS` | Sets the characters that strings are quoted with: ``"'` `` by default. For Rust, use `--quotes '"'` |
| `-l LANG` | Checks only the Markdown blocks that are marked LANG |
| `--show N` | Lists at most N matches for each sample, and counts the rest |

`-c`, `-b` and `-l` can be repeated. The exit code is 0 if every sample is up to date, 1 if any is out of date or not found, 2 for a wrong command line or a file that can't be read, and 3 if the report couldn't be written.

## How it works
Each source is read once and split into tokens (src/splitter.stet). Each name becomes the distance back to its previous use, which renaming doesn't change, and any other token becomes an id (src/encoder.stet). A hash rolls over those codes, correcting for uses that leave its window (src/rolling.stet), to find each sample's rarest few tokens, and there the sample's codes are compared in full (src/search.stet). Only about a byte of each token is kept (src/packed.stet).

For a sample with no full match, the hash then finds its surviving pieces (src/seeds.stet, src/runs.stet), and the best chain of them leads to its origin (src/leads.stet, src/drift.stet). That source is read again, and the drift is decided on the tokens' real spellings (src/renaming.stet).

On four cores, 8,000 samples against four copies of Go's source (64 million tokens, in 31,000 files) take about 1 s and 210 MB, with a report of 600,000 matches. bench/make_load.py writes that load. One file is searched by one core, and is held in memory meanwhile: one of 270 MB took 2.2 s and 380 MB.

## What's proved, and what's tested
**Proved,** of the comparison that every drift goes through, for any two lists of tokens:
- Its renaming makes the tokens identical as far as it says that they agree, and is one-to-one.
- It only renames words, and never from or to a keyword.
- It stops short only at a token that no such renaming could get past, and it never panics.

**Only tested:**
- That each full match has a one-to-one renaming that leaves the keywords alone. Matches are decided by their codes, and don't go through the proved comparison.
- That every full match is found, and so that a sample is only out of date when it has none. The search is compared with trying every place, on all small cases and on generated and repetitive ones.
- Splitting text into tokens, telling which are words, reading Markdown and the keyword list, handing the right tokens to the comparison, and the places and renamings as they're printed.
- The origin of a sample that's out of date. It's a best guess: a near copy of the real origin can win, and in a large source, so can a chance likeness to a short sample.
- That the whole report is that of a plain version (src/plain.tests), which tries the proved comparison at every place. They're compared on real and generated code.

**Checked on every run:** a sample that's called out of date doesn't fully match at the origin that's shown.
