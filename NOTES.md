# Notes

## Rules that must always hold
1. If I'm told that my sample matches, the renaming that I'm shown, applied to its names, turns it into that source, token for token, once any skipped tokens are put back, and no two of my names stand for the same name there. One renaming holds across all of its gaps.
2. No word of any of my keyword files is ever renamed, and nothing is renamed to one. The same goes for numbers, strings, punctuation and the words of any string that the program knows of.
3. Every place that my sample fully matches is found, with whatever choice of gaps. If that can't be decided, the run is refused.
4. My sample is never called out of date, or not found, while it fully matches somewhere, even in a source that its `from=` doesn't name.
5. The drift that I'm shown is the first: all before it matches the origin, and no renaming or choice of gaps gets past it.
6. Renaming my variables one-to-one, with those strings left alone, never changes my sample's verdict, where it matches, or where it's traced to.
7. What a gap skips closes every bracket that it opens, and no other.
8. If my block names its sources and is out of date, I'm shown the origin and the drift that I'd get if those were the only sources.
9. A block without `from=` gets the same report, whatever the other blocks name.
10. Rewrapping a long string between its tokens, in my sample or in a source, never changes my sample's verdict.

## Other rules
Tokens
- A word begins with a letter or `_`, and goes on with those, digits and accents. Letters outside ASCII count, and case matters. Scopes aren't known, so a word is the same name wherever it's used, even as a field's.
- A number is a digit and the word characters after it. Any other character is a token of its own, so `a += b` matches `a + = b`. So is a byte that isn't UTF-8.
- A short string ends on its own line, and `\` escapes its quote.
- No comment begins in a long string. Long strings don't nest, any stray mark opens one, and one that's never closed runs to the end of the file or the sample.
- A long string's marks are part of it, so they're never brackets, and the `R` of `R"(` belongs to it. Its marks, and a `\` with what it escapes, have to stay together when it's rewrapped, or it ends elsewhere.
- A keyword matches itself whether or not it belongs to a string.
- Block comments don't nest, and a comment's mark is only seen where a token could begin, so `-c REM` hides `REMAINDER` but not `THEOREM`. A `-c` mark that begins with a line break ignores the line after that break.
- A quote or a block comment that's never closed is read as ordinary symbols. The word before such a quote doesn't belong to a string, and nor does one before a comment that begins with a quote.
- Every word in a keyword file is a keyword, whatever is between them.
- The default quotes only apply if there's no `--quotes` at all, not even an empty one.

Samples and sources
- A file is read as UTF-16 if it begins with that byte-order mark, and otherwise as UTF-8. Lines end with LF or CR LF, and not with CR alone.
- A manual's name ends in .md, .markdown or .mdx, in any case. Its blocks may be in lists, quotations and indented text, and one that's never closed ends with those. In .mdx, indented text doesn't end a block.
- A block isn't a sample if it's in a comment that begins a line, with `<!--` or `{/*`.
- A tag starts raw text after the margin of a list item, a quotation or indented text too, and that raw text ends with those. But if only up to three spaces come before the tag, it runs through its closing tag, however its lines are indented. A closing tag may be in any case but has no space in it, and counts even in what was meant as a later block.
- A block's language is the first word after its fence, as in `py title=a`, `py:a.py`, `{py}` or `{.py}`. `--lang` ignores case.
- A source that's named twice has its matches listed twice.

Gaps
- Spaces at either end of a MARK are dropped, and those inside it have to be the same in the sample. One with a line break inside it is never a gap.
- A comment beside a MARK means that it isn't alone, so `... // the rest` is no gap. Nor is `{ // ... }`, whose closing bracket is in the comment.
- The brackets on either side of a gap needn't be of one kind.

Naming a source
- A tab counts as a space before `from=` and after a PATH. The rest of the fence's line isn't parsed, so a ` from=` inside a quoted title counts.
- Nothing is escaped in a quoted PATH. A quote that's never closed is part of the PATH, and so is a single quote or a comma.
- A PATH is compared as it's spelled, so `from=./cart.py` doesn't name `cart.py`, and `\` isn't `/`.

Reports
- Samples are reported in the order given. Matches may overlap, and are listed by fewest renamed names, and then in the order of the sources. Names that are the same on both sides aren't listed.
- The guess at a sample's origin succeeds if about half of its tokens line up with one place, in order, in stretches of at least 8 tokens, or 4 if it has at most 16. Of places that tie, the first is its origin, whatever its names are. A stretch that's only made of boilerplate with over 256 earlier occurrences can be missed.
- A stretch goes on across a gap, and what's skipped costs nothing, but a name that changes its meaning there doesn't count. The origin of a sample with gaps is guessed among the 16 sources that have most of its pieces' tokens. If it names its sources, only they count toward those 16, and toward the 256 occurrences above.
- A drift's renamings are those of the tokens before it.
- Lines and columns count from 1, and a column is a character, or a byte that isn't UTF-8. Control characters are printed as U+FFFD.

Refusals and warnings
- A run that's refused gives no verdicts.
- A run is refused if it has no samples at all, but a manual with no blocks passes beside one that has some.
- A run is refused if a source is a folder, is also a sample, or has changed when it's read again to look for a drift.
- A sample can run out of steps because of sources that its `from=` doesn't name, since its full matches are looked for in all of them. If several samples are too vague, only one is named. One that runs out in the last resort is not found, with no warning, even if it had met a place with half of its tokens by then.
- Each spelling of a `--lang` that no block is marked with gets one warning, even if there are no manuals. After those, each block whose PATH names no source gets its own, in the order of the samples, even if it's empty. Both kinds are given even if the run is then refused.
