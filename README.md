# Renamed Sample Finder

`samplefind` checks that the code samples in a manual still agree with the code that they were copied from. Writers often give a sample's variables friendlier names, and then an ordinary search can't find the original. This command finds it anyway, lists the renamings, and shows the first place where a sample and its source now differ.

## Checking a manual
Run these two commands from the project's folder. The first builds the program, and the second checks the manual in example/ against the Python file beside it.

```console
$ stet build -o tmp/samplefind
$ tmp/samplefind -k example/python.keywords -c '#' example/manual.md --in example/*.py
example/manual.md:6: up to date
  matches example/cart.py:2:5
    with total -> t, item -> x, items -> xs
example/manual.md:14: out of date
  comes from example/cart.py:8:1
    with weight -> w, express -> fast, cost -> c
  drifts after 17 of 24 tokens
    example/manual.md:16:15 has :
    example/cart.py:10:13 has and
2 samples: 1 up to date, 1 out of date
```

The samples come before `--in`, and the source files come after it. Each fenced code block of a Markdown file is a sample, and any other file is one as a whole. `-k` names a file of keywords, which are never renamed, and `-c '#'` says how a comment begins.

The program compares *tokens*, which are words, numbers, strings and symbols, so spaces and line breaks don't count. Each sample gets one of four verdicts:

- It's **up to date** if some source has the same tokens, once the sample's names are renamed one-to-one. Every such match is listed. In `total -> t`, the sample's name is on the left.
- It's **out of date** if it has no full match, but about half of it or more is still in one place. The report gives that place, its *origin*, and the first token that differs, its *drift*.
- It's **not found** if too little of it is in any one place.
- It's **empty** if it has no tokens.

The exit code is 0 if every sample is up to date or empty, and 1 if any is out of date or not found. It's 2 for a wrong command line, a file that can't be read or a sample that's too vague to decide, and 3 if the report couldn't be written.

## Setting up a language
No language is built in. Write your language's keywords in a file for `-k`, as example/python.keywords does, and describe its comments and strings with options. These are the full options for three languages:

```sh
# Python
-c '#' --quotes "\"'" --long-string '"""' '"""' --long-string "'''" "'''"
# Go
-c '//' -b '/*' '*/' --raw-string '`' '`'
# JavaScript
-c '//' -b '/*' '*/' --long-string '`' '`'
```

## Options
| Option | What it does |
|-|-|
| `-k FILE` | Lists the words that can't be renamed. Give another for any others that shouldn't be, such as your API's. It's required |
| `-c MARK` | Ignores comments from MARK to the end of the line. Write one that begins with a dash as `--comment=--` |
| `-b OPEN CLOSE` | Ignores block comments, as in `-b '/*' '*/'` |
| `--quotes CHARS` | Sets the characters that strings are quoted with: ``"'` `` by default. A second adds to the first. For Rust, use `--quotes '"'` |
| `--long-string OPEN CLOSE` | Names a string that may have several lines, so that its words aren't renamed, and a `/*` in it doesn't hide the code after it |
| `--raw-string OPEN CLOSE` | Does the same for one in which `\` escapes nothing |
| `--gap MARK` | Lets MARK stand for code that a sample leaves out, as in `--gap ... --gap '// ...'`. Write one that begins with a dash as `--gap='-- ...'` |
| `-l LANG` | Checks only the Markdown blocks that are marked LANG. If none is, a warning on standard error says so |
| `--show N` | Lists at most N matches for each sample, and counts the rest. Without it, every match is held in memory, and a sample of a word or two can have millions |

Every option but `--show` can be repeated, and each use counts.

## Leaving code out
A sample may leave code out, if you name the mark that stands for it, as in `--gap ...`. Without that option, the mark is a drift like any other.

The mark is a *gap* if it's alone on its line, or alone between an opening and a closing bracket on one line, as in `f(...)` or `{ ... }`. It may itself be a comment, but inside a string or another comment it's no gap. Elsewhere, as in `f(args...)`, and in sources, it's read as usual. Gaps aren't tokens, those with no token between them are one, and one at either end of a sample is ignored.

Gaps cut a sample into pieces, which have to match in one source, in order, under a single one-to-one renaming. Each gap skips any number of tokens, even none, so long as they close every bracket that they open, and no other. The brackets are `( [ {` and `) ] }`, outside comments and strings, and any closing one closes the latest open one.

```
manual.md:2: up to date
  matches cart.go:1:1
    with prices -> xs, coupon -> off, total -> t
    skips 28 tokens to cart.go:10:2
```

A match is listed once for each place where its first piece begins, with the shortest first gap, then the shortest second, and so on. A drift comes after the most tokens that any choice of gaps lets match from the origin. If not even the first token after a gap fits, the report says `FILE has nothing that fits after the gap`.

## Naming a source
In a large code base, a stale sample may be traced to a look-alike, or not be found. If you know which file you copied it from, say so on the line of its opening fence, after a space:

````markdown
```py from=shop/cart.py
def shipping(weight, express):
    cost = weight * 3 + 5
```
````

In `from=PATH`, PATH runs to the next space or `}`, or is between double quotes, as in `from="old shop/fees.py"`. If there are two, the first counts. It names each source whose name, as given on the command line, is PATH, or ends with `/` and then PATH. Case matters. So `from=cart.py` names `shop/cart.py`, but not `minicart.py`.

If such a sample has no full match, it gets the origin and the drift that it would if those were the only sources, or is not found if too little of it is there. That goes for one with gaps too, and it changes no other block's report.

**A full match still counts in any source.** So a sample that has drifted from the file it names is up to date while another file has a full copy of it, and its `matches` lines say which. Leave old copies out of `--in` if they shouldn't count.

If PATH is empty or names no source, the block is checked as if it had no `from=`, and standard error gets a warning that doesn't change the exit code. A block that `--lang` leaves out gets none.

```
samplefind: warning: manual.md:4: from="Cart.py" names no source
```

## Strings
A word belongs to a string if it's inside a `--long-string` or a `--raw-string`, or if any string opens directly after it, as with the `f` of `f"…"`. There it acts as a keyword does: it only matches the same spelling, never matches a name, and isn't a use of the name that's spelled like it. If that's the only difference between a drift's two tokens, the report adds `but only one of them belongs to a string`.

In a `--long-string` or a `--raw-string`, its marks included, every quote is an ordinary symbol, so `"""` is three tokens. Spaces and line breaks between its tokens never count, even if it has just one line, so it may be indented or wrapped differently.

## Raw text in a manual
No block opens in a manual's raw text. That runs from a line that begins with a `<pre>`, `<script>`, `<style>` or `<textarea>` tag, in any case, through the first line that has one of their closing tags. A tag that's never closed hides nothing, and an .mdx manual has no raw text.

## Limits
The program knows only as much about a language as its options say, and an origin is a best guess. These are the limits that you may meet.

- **A stale sample can pass.**
  - A match may end in the middle of a line, so `return w * 3` matches `return w * 3 + 5`. Indentation is ignored, even in Python.
  - Any word that isn't a keyword may be renamed, so `min(xs)` matches `max(xs)`. That includes the `e6` of `1.e6`, the `n` of Rust's character `'\n'`, and the words of a long string that no option names.
  - A comment's mark in ordinary code hides the rest of its line, as in the shell's `$#`, or a `//` in a regular expression.
  - A name that's interpolated in a string isn't checked against the renaming, and a change to only the spacing in a long string isn't noticed.
  - With `--gap ...`, Go's `[...]int` has a gap. Where blocks have no brackets, as in Python, a gap can run from one function into a later one.
  - An old copy of the code among the sources makes a sample match, and so does a copy of the manual.
- **A block can go unchecked.**
  - Indented code with no fence isn't a sample.
  - A comment that's never closed hides the rest of a manual.
  - `-l` can skip a block that's marked in MyST's or Pandoc's way, as with `{code-block} python` or `{#fee .python}`.
- **A good sample can fail.**
  - A `$` isn't part of a name, so `$b` can't be renamed to `button`. Nor can you rename a name that's interpolated in a string, or just one side of `timeout=timeout`.
  - Rust's `'{'` counts as a bracket, so a gap can't skip it.
  - A Python string that's continued with `\`, or a `/*` or a backtick in a JavaScript regular expression, can hide the code after it.
  - A sample that begins inside a long string isn't known to be in one, so its words don't match there.
- **An origin can be wrong, or be missed.**
  - It can be inside a long docstring that the sample leaves out, at an earlier or an inner class, or at a look-alike. [Naming the source](#naming-a-source) rules out other files.
  - A function that has grown a lot in several places can be not found.
- **A vague sample can stop the run.** If its pieces are so many and so short that it can't be decided, the run is refused with exit 2 and that sample's place. Twenty pieces of one name each can do that, and so can nine as short as `a.b` against a large code base without brackets. Keep more of the code around each gap.

## What's proved, and what's tested
For a sample without gaps, the compiler proves that every match you're shown is real: its renaming is one-to-one, changes no keyword, and turns your sample into that source. It also proves that no full match in a scanned source is missed, so a sample that has one there is never called out of date or not found. For a sample with gaps, the main steps of the search are proved one by one, but joining them up is only tested.

Reading the files, finding a manual's blocks and splitting text into tokens are only tested, so the proofs don't rule out the limits above. Choosing a stale sample's origin is only tested too, and so is choosing its gaps, but the comparison of its tokens with that origin's is proved.

The rest of this section is for programmers. The proofs are about the code that runs, and hold for any run that finishes without a panic. They begin once the text is split into tokens (`token_at` in src/encoder.stet), so they take on trust what's a name, a number, a string or a comment. `is_match` in src/matching.stet says what a match is, with no mention of codes or hashes. `stet prove` checks the proofs, and `stet test --scripts` runs the tests.

**Proved, of the full matches of a sample without gaps:**
- Each match that's listed is real. The renaming that's printed with it turns the sample into those tokens of that source, and is one-to-one, counting the names that stay the same (`Log`, `Report.add_matches`, `shown_renaming_works`).
- Only names are renamed, and only to names. A keyword, a number, a one-line string, a symbol or a word that belongs to a string has to be the same on both sides.
- Scanning a source finds every place where a sample that has tokens matches, however long either is (`Scanner.scan`). That covers the rolling hash and its correction. All of those matches are listed, or with `--show N`, N of them are and the rest are counted.
- A sample is out of date or not found only if it matches nowhere in the sources that were scanned for it. It's up to date only if it has a match, and empty just if it has no tokens (`verdicts.is_fair`, `tracing.trace`).
- Renaming a sample's names one-to-one doesn't change where it fully matches (`names_dont_matter`).

**Proved, of a sample with gaps.** These steps are proved one by one, but joining them up is only tested.
- The hash finds each piece just where the source has the same codes (`Searcher.matches`).
- Given those places, and the names and brackets, the search finds one match from each place where any choice of gaps gives one, and no others, unless it runs out of steps (`Search.ways`). That covers the choices that it skips as known dead ends.
- Each of those matches has the pieces in order, under a single one-to-one renaming, with the shortest first gap, then second, and so on. What a gap skips closes every bracket that it opens, and no other (`Nesting`).
- The sample is out of date or not found only if no match was counted for it, and up to date only if one was (`verdicts.is_fair`).

**Proved, of the comparison that every drift and every listed match with gaps goes through,** for any two lists of tokens (`renaming.agree`):
- Its renaming makes the tokens identical as far as it says that they agree, is one-to-one, and has just the names in those tokens.
- It only renames words, and never from or to a keyword. A word that's marked as belonging to a string only agrees with its own spelling, and never with a name.
- It stops short only at a token that no such renaming could get past, and it never panics.

**Proved, of a block that names its sources:**
- Given its PATH and the sources' names, the sources that are picked are just those that it names, in their order (`Scopes.new`).
- What's proved above holds for it too. So "up to date" means that it matches some source, which may not be one that it names.

**Only tested:**
- Gathering the words of every `-k` file and the quotes of every `--quotes`, and that rewrapping a long string changes no verdict.
- Splitting text into tokens, telling which are words, numbers or strings and which words belong to strings, and reading Markdown, UTF-16 and the keyword list. Code that's mistaken for a comment isn't searched. Of the rules for comments and strings, it's only proved that each step advances.
- Finding a sample's gaps, cutting it into pieces, and telling which of a source's tokens are brackets and which are the same name. So is handing those to the search, and counting and printing its matches.
- That a drift with gaps comes after the most tokens that any choice of them lets match.
- That a search for matches or for a drift which runs out of steps refuses the run, and gives no verdict.
- That an ordinary shortened function isn't refused.
- That every source is read and scanned for all the samples, and that every core is given the same `--show` and has its matches gathered.
- That a source which changes during the run is noticed when it's read again.
- That each sample's results are printed under its own name, and each source's under its own.
- Lines and columns, the order of the matches and so which of them `--show` lists, that none is listed twice, the verdicts' wording, the warnings and the exit code.
- That a sample isn't called not found while half of its tokens, and at least 8, match from some place, unless it runs out of steps. So is which of those places is its origin.
- The origin of any other sample that's out of date, and so whether it's that or not found. It's a best guess: a near copy of the real origin can win, even one that fits less well, and in a large source, so can a chance likeness to a short sample.
- Reading `from=` from a fence, that a stale sample's origin and drift are what the sources it names would give alone, and that the other blocks' reports don't change.
- Handing a drift's tokens to the comparison, and printing its answer.
- That the whole report is that of a plain version (src/plain.tests), which tries `renaming.agree` at every place. They're compared on real and generated code. With gaps, it tries every choice of them on generated code, and is told any origin that was guessed.

**Checked on every run,** which stops with a panic otherwise:
- Each sample was read to its end, and the dictionary has its keywords and literals and allows for its length. The proofs of full matches rely on this check.
- A sample that's called out of date doesn't fully match at the origin that's shown.
- Each match with gaps that's listed passes the comparison in full, which gives the renaming that's printed.

## How it works
src/tracing.stet runs two stages. The first scans every source for full matches, and the second looks for the origins of the samples that had none. Then src/verdicts.stet gives each sample its verdict, and src/report.stet words them.

### Full matches
The samples are encoded first (src/catalog.stet). Each source is then read (src/sources.stet), scanned a stretch at a time (src/scanning.stet) and split into tokens (src/splitter.stet). Each name becomes the distance back to its previous use, which renaming doesn't change, and any other token becomes an id (src/encoder.stet). A hash rolls over those codes, correcting for uses that leave its window (src/rolling.stet), to find each sample's rarest few tokens (src/search.stet), and there the sample's codes are compared in full (src/pattern.stet). Only about a byte of each token is kept (src/packed.stet).

For a sample with gaps (src/gaps.stet), the hash finds each piece as if it were a sample (src/bridging.stet). In a source that has them all, a search chooses a place for each, and goes back when their names clash (src/ways.stet, src/nesting.stet). If that's slow, it remembers which sets of names led nowhere (src/dead_ends.stet).

### Origins
src/origins.stet gives each sample with no full match one of two guesses, and then the last resort if that fails.

1. For a sample without gaps (src/gapless_guess.stet), the hash finds the stretches of it that survive (src/seeds.stet, src/runs.stet), and the best chain of them leads to its origin (src/leads.stet, src/heads.stet).
2. For a sample with gaps (src/gapped_guess.stet), the sources that have most of it are read again (src/trails.stet), and its stretches are chained across the gaps (src/stretches.stet, src/linking.stet). The search for full matches then finds how far it can match from that origin (src/reach.stet).
3. The last resort (src/lost.stet) takes the place from which the most of a sample's tokens match before a drift, with any choice of gaps, and the first of those that tie. If that's at least half of its tokens, and at least 8, the sample is out of date, and comes from there. Otherwise it's not found. The hash finds the pieces of its first half (src/spotting.stet), and from then on those of a start that's a token longer than its best so far.

A guess that succeeds stands, even if more tokens match at another place. Samples that have the same `from=` path are searched for in just the sources that it names (src/scopes.stet). The origin's source is read again, and the drift is decided on the tokens' real spellings (src/drifts.stet, src/renaming.stet).

### Limits on steps
Choosing a place for each piece of a sample with gaps can take exponential time, so that search counts its steps (src/budget.stet). A *step* is one place tried, one pair of names compared or one name noted. In each source, a search gets two tries. Each try has *free* steps: 50 for every token there, plus twice the square of the number of names in the sample's pieces. Beyond those, a sample has *spare* steps for all the sources together.

| The search | Its spare steps | If they run out |
|-|-|-|
| For full matches | 200 million, which take a second or a few | The run is refused |
| For the drift from a guessed origin | 200 million | The run is refused |
| The last resort | 20 million | The sample is not found |

The last two get a first try for each number of tokens that they test. Only a sample with gaps can run out of steps.

### Time and memory
On four cores, 8,000 samples against four copies of Go's source (64 million tokens, in 31,000 files) take about 1 s and 210 MB, with a report of 600,000 matches. bench/make_load.py writes that load. One file is searched by one core, and is held in memory meanwhile: one of 270 MB took 2.2 s and 380 MB. With up to three gaps in each sample (its `--gaps`), the same load takes about 4 s and 520 MB. Either takes about as long if each sample names its file (`--from`). Gaps need all of a file's tokens in memory: 3,000 stale samples against one file of 90 MB took 11 s and 2.3 GB. Where blocks have no brackets, each stale sample also takes time in proportion to its file: 8 s for 3,000 against one of 12 MB.

The last resort adds about a tenth to those loads. For 3,000 samples of pieces too short for a guess, it added under a second against Python's library, but 20 s against one Python file of 8 MB. A sample whose vague pieces share names in a way that's nowhere in that library can take 0.1 s of one core by itself.
