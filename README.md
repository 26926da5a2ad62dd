# Renamed Sample Finder

`samplefind` traces the code samples in a manual to their source, even after their variables were given friendlier names, and says where a sample has drifted from it.

```console
$ stet build -o tmp/samplefind
$ tmp/samplefind -k example/python.keywords -c '#' example/manual.md --in example/*.py
example/manual.md:6: up to date
  matches example/cart.py:2:5
    with total -> t, item -> x, items -> xs
example/manual.md:14: out of date
  comes from example/cart.py:8:1
    with weight -> w, express -> fast, cost -> c
  drifts after 17 of 24 tokens
    example/manual.md:16:15 has :
    example/cart.py:10:13 has and
2 samples: 1 up to date, 1 out of date
```

The samples come before `--in`, and the source files after it. Each fenced code block of a Markdown file is a sample, and any other file is one as a whole. In `total -> t`, the sample's name is on the left.

No block opens in a manual's raw text. That runs from a line that begins with a `<pre>`, `<script>`, `<style>` or `<textarea>` tag, in any case, through the first line that has one of their closing tags. A tag that's never closed hides nothing, and an .mdx manual has no raw text.

| Option | What it does |
|-|-|
| `-k FILE` | Lists the words that can't be renamed. Give another for any others that shouldn't be, such as your API's. It's required |
| `-c MARK` | Ignores comments from MARK to the end of the line. Write one that begins with a dash as `--comment=--` |
| `-b OPEN CLOSE` | Ignores block comments, as in `-b '/*' '*/'` |
| `--quotes CHARS` | Sets the characters that strings are quoted with: ``"'` `` by default. A second adds to the first. For Rust, use `--quotes '"'` |
| `--long-string OPEN CLOSE` | Names a string that may have several lines, so that its words aren't renamed, and a `/*` in it doesn't hide the code after it |
| `--raw-string OPEN CLOSE` | Does the same for one in which `\` escapes nothing |
| `--gap MARK` | Lets MARK stand for code that a sample leaves out, as in `--gap ... --gap '// ...'`. Write one that begins with a dash as `--gap='-- ...'` |
| `-l LANG` | Checks only the Markdown blocks that are marked LANG. If none is, a warning on standard error says so |
| `--show N` | Lists at most N matches for each sample, and counts the rest. Without it, every match is held in memory, and a sample of a word or two can have millions |

Every option but `--show` can be repeated, and each use counts. The exit code is 0 if every sample is up to date, 1 if any is out of date or not found, 2 for a wrong command line, a file that can't be read or a sample that's too vague, and 3 if the report couldn't be written.

## Out of date, or not found
The origin of a sample with no full match is first guessed from the stretches of it that survive. If that finds none, the place is taken from which the most of its tokens match before a drift, with any choice of gaps, and the first of those that tie. If that's at least half of its tokens, and at least 8, the sample is out of date, and comes from there. Otherwise it's not found.

That second search has a limit on steps, which only a sample with gaps can reach. It then stays not found, and the run isn't refused. In each source it gets the same free steps as the search for full matches (see [Leaving code out](#leaving-code-out)), with a first try for each number of tokens that it tests. Beyond that it has 20 million steps for all the sources together.

## Naming a source
In a large code base, a stale sample may be traced to a look-alike, or not be found. If you know which file you copied it from, say so on the line of its opening fence, after a space:

````markdown
```py from=shop/cart.py
def shipping(weight, express):
    cost = weight * 3 + 5
```
````

In `from=PATH`, PATH runs to the next space or `}`, or is between double quotes, as in `from="old shop/fees.py"`. If there are two, the first counts. It names each source whose name, as given on the command line, is PATH, or ends with `/` and then PATH. Case matters. So `from=cart.py` names `shop/cart.py`, but not `minicart.py`.

If such a sample has no full match, it gets the origin and the drift that it would if those were the only sources, or is not found if too little of it is there. That goes for one with gaps too, and it changes no other block's report.

**A full match still counts in any source.** So a sample that has drifted from the file it names is up to date while another file has a full copy of it, and its `matches` lines say which. Leave old copies out of `--in` if they shouldn't count.

If PATH is empty or names no source, the block is checked as if it had no `from=`, and standard error gets a warning that doesn't change the exit code. A block that `--lang` leaves out gets none.

```
samplefind: warning: manual.md:4: from="Cart.py" names no source
```

## Languages and strings
No language is built in. Besides `-k`, these are the full options for three of them:

```sh
# Python
-c '#' --quotes "\"'" --long-string '"""' '"""' --long-string "'''" "'''"
# Go
-c '//' -b '/*' '*/' --raw-string '`' '`'
# JavaScript
-c '//' -b '/*' '*/' --long-string '`' '`'
```

A word belongs to a string if it's inside a `--long-string` or a `--raw-string`, or if any string opens directly after it, as with the `f` of `f"…"`. There it acts as a keyword does: it only matches the same spelling, never matches a name, and isn't a use of the name that's spelled like it. If that's the only difference between a drift's two tokens, the report adds `but only one of them belongs to a string`.

In a `--long-string` or a `--raw-string`, its marks included, every quote is an ordinary symbol, so `"""` is three tokens. Spaces and line breaks between its tokens never count, even if it has just one line, so it may be indented or wrapped differently.

That has three limits:
- A change to only the spacing in a long string isn't noticed.
- A name that's interpolated in a long string can't be renamed, just as in a short one.
- A sample that begins inside a long string isn't known to be in one, so its names don't match there.

## Leaving code out
In a sample, a `--gap` MARK is a gap if it's alone on its line, or alone between an opening and a closing bracket on one line, as in `f(...)` or `{ ... }`. It may itself be a comment, but inside a string or another comment it's no gap. Elsewhere, as in `f(args...)`, and in sources, it's read as usual. Gaps aren't tokens, those with no token between them are one, and one at either end of a sample is ignored.

Gaps cut a sample into pieces, which have to match in one source, in order, under a single one-to-one renaming. Each gap skips any number of tokens, even none, so long as they close every bracket that they open, and no other. The brackets are `( [ {` and `) ] }`, outside comments and strings, and any closing one closes the latest open one.

```
manual.md:2: up to date
  matches cart.go:1:1
    with prices -> xs, coupon -> off, total -> t
    skips 28 tokens to cart.go:10:2
```

A match is listed once for each place where its first piece begins, with the shortest first gap, then the shortest second, and so on. A drift comes after the most tokens that any choice of gaps lets match from the origin. If not even the first token after a gap fits, the report says `FILE has nothing that fits after the gap`.

That has two limits:
- Where blocks have no brackets, as in Python, a gap can run past a function's end. So a sample may match, or be traced to, the start of one function and the end of a later one.
- If a sample's pieces are so many and so vague that it can't be decided, the run is refused with exit 2 and that sample's place. It's never guessed at. A step of the search is one place tried, one pair of names compared or one name noted. In each source a sample gets two tries, each of 50 steps for every token there, plus twice the square of the number of names in its pieces. Beyond that it has 200 million steps for all the sources together, which take a second or a few, and as many again for its drift. Twenty pieces of one name each can use those up, and so can nine as short as `a.b` against a large code base without brackets. More of the code around a gap makes a piece less vague.

## How it works
Each source is read once and split into tokens (src/splitter.stet). Each name becomes the distance back to its previous use, which renaming doesn't change, and any other token becomes an id (src/encoder.stet). A hash rolls over those codes, correcting for uses that leave its window (src/rolling.stet), to find each sample's rarest few tokens (src/search.stet), and there the sample's codes are compared in full (src/pattern.stet). Only about a byte of each token is kept (src/packed.stet).

For a sample with no full match, the hash then finds its surviving pieces (src/seeds.stet, src/runs.stet), and the best chain of them leads to its origin (src/leads.stet, src/drift.stet). That source is read again, and the drift is decided on the tokens' real spellings (src/renaming.stet).

For a sample with gaps (src/gaps.stet), the hash finds each piece as if it were a sample (src/bridging.stet). In a source that has them all, a search chooses a place for each, and goes back when their names clash (src/ways.stet, src/nesting.stet). If that's slow, it remembers which sets of names led nowhere (src/dead_ends.stet). If there's no match, the sources with most of the sample are read again (src/stale.stet, src/trails.stet), where its surviving parts are chained across the gaps to find its origin (src/stretches.stet, src/linking.stet). The same search then finds the drift (src/reach.stet).

A sample that's still not found goes through the sources once more (src/lost.stet). The hash finds the pieces of its first half (src/spotting.stet), and from then on those of a start that's a token longer than its best so far.

Stale samples that have the same `from=` path get a search for origins of their own, in just the sources that it names (src/scopes.stet).

On four cores, 8,000 samples against four copies of Go's source (64 million tokens, in 31,000 files) take about 1 s and 210 MB, with a report of 600,000 matches. bench/make_load.py writes that load. One file is searched by one core, and is held in memory meanwhile: one of 270 MB took 2.2 s and 380 MB. With up to three gaps in each sample (its `--gaps`), the same load takes about 4 s and 750 MB. Either takes about as long if each sample names its file (`--from`). Gaps need all of a file's tokens in memory: 3,000 stale samples against one file of 90 MB took 11 s and 2.3 GB. Where blocks have no brackets, each stale sample also takes time in proportion to its file: 8 s for 3,000 against one of 12 MB.

Looking again for the samples that would be not found adds about a tenth to those loads. For 3,000 samples of pieces too short for a guess, it added under a second against Python's library, but 20 s against one Python file of 8 MB. A sample whose vague pieces share names in a way that's nowhere in that library can take 0.1 s of one core by itself.

## What's proved, and what's tested
The proofs are about the code that runs, and hold for any run that finishes without a panic. They begin once the text is split into tokens (`token_at` in src/encoder.stet). So they take on trust what's a name, a number, a string or a comment, and that can be misread: the `e6` of `1.e6` is taken for a name, and a `//` in a regular expression for a comment. `is_match` in src/matching.stet says what a match is, with no mention of codes or hashes.

**Proved, of the full matches of a sample without gaps:**
- Each match that's listed is real. The renaming that's printed with it turns the sample into those tokens of that source, and is one-to-one, counting the names that stay the same (`Log`, `Report.add_matches`, `shown_renaming_works`).
- Only names are renamed, and only to names. A keyword, a number, a one-line string, a symbol or a word that belongs to a string has to be the same on both sides.
- Scanning a source finds every place where a sample that has tokens matches, however long either is (`Scanner.scan`). That covers the rolling hash and its correction. All of those matches are listed, or with `--show N`, N of them are and the rest are counted.
- A sample is out of date or not found only if it matches nowhere in the sources that were scanned for it. It's up to date only if it has a match, and empty just if it has no tokens (`Tracer.is_fair`, `sources.trace`).
- Renaming a sample's names one-to-one doesn't change where it fully matches (`names_dont_matter`).

**Proved, of a sample with gaps.** These steps are proved one by one, but joining them up is only tested.
- The hash finds each piece just where the source has the same codes (`Searcher.matches`).
- Given those places, and the names and brackets, the search finds one match from each place where any choice of gaps gives one, and no others, unless it runs out of steps (`Search.ways`). That covers the choices that it skips as known dead ends.
- Each of those matches has the pieces in order, under a single one-to-one renaming, with the shortest first gap, then second, and so on. What a gap skips closes every bracket that it opens, and no other (`Nesting`).
- The sample is out of date or not found only if no match was counted for it, and up to date only if one was (`Tracer.is_fair`).

**Proved, of the comparison that every drift and every listed match with gaps goes through,** for any two lists of tokens (`renaming.agree`):
- Its renaming makes the tokens identical as far as it says that they agree, is one-to-one, and has just the names in those tokens.
- It only renames words, and never from or to a keyword. A word that's marked as belonging to a string only agrees with its own spelling, and never with a name.
- It stops short only at a token that no such renaming could get past, and it never panics.

**Proved, of a block that names its sources:**
- Given its PATH and the sources' names, the sources that are picked are just those that it names, in their order (`Scopes.new`).
- What's proved above holds for it too. So "up to date" means that it matches some source, which may not be one that it names.

**Only tested:**
- Gathering the words of every `-k` file and the quotes of every `--quotes`, and that rewrapping a long string changes no verdict.
- Splitting text into tokens, telling which are words, numbers or strings and which words belong to strings, and reading Markdown, UTF-16 and the keyword list. Code that's mistaken for a comment isn't searched. Of the rules for comments and strings, it's only proved that each step advances.
- Finding a sample's gaps, cutting it into pieces, and telling which of a source's tokens are brackets and which are the same name. So is handing those to the search, and counting and printing its matches.
- That a drift with gaps comes after the most tokens that any choice of them lets match.
- That a search which runs out of steps refuses the run, and gives no verdict.
- That an ordinary shortened function isn't refused.
- That every source is read and scanned for all the samples, and that every core is given the same `--show` and has its matches gathered.
- That each sample's results are printed under its own name, and each source's under its own.
- Lines and columns, the order of the matches and so which of them `--show` lists, that none is listed twice, the verdicts' wording, the warnings and the exit code.
- That a sample isn't called not found while half of its tokens, and at least 8, match from some place, unless it runs out of steps. So is which of those places is its origin.
- The origin of any other sample that's out of date, and so whether it's that or not found. It's a best guess: a near copy of the real origin can win, even one that fits less well, and in a large source, so can a chance likeness to a short sample.
- Reading `from=` from a fence, that a stale sample's origin and drift are what the sources it names would give alone, and that the other blocks' reports don't change.
- Handing a drift's tokens to the comparison, and printing its answer.
- That the whole report is that of a plain version (src/plain.tests), which tries `renaming.agree` at every place. They're compared on real and generated code. With gaps, it tries every choice of them on generated code, and is told any origin that was guessed.

**Checked on every run,** which stops with a panic otherwise:
- Each sample was read to its end, and the dictionary has its keywords and literals and allows for its length. The proofs of full matches rely on this check.
- A sample that's called out of date doesn't fully match at the origin that's shown.
- Each match with gaps that's listed passes the comparison in full, which gives the renaming that's printed.
