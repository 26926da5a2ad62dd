# Notes

## Open questions
None.

## Rules that must always hold
1. If I'm told that my sample matches, the renaming that I'm shown, applied to its names, turns it into that source, token for token, once any skipped tokens are put back, and no two of my names stand for the same name there. One renaming holds across all of its gaps.
2. No word of any of my keyword files is ever renamed, and nothing is renamed to one. The same goes for numbers, strings, punctuation and the words of any string that the program knows of.
3. Every place that my sample fully matches is found, with whatever choice of gaps. If that can't be decided, the run is refused.
4. My sample is never called out of date, or not found, while it fully matches somewhere, even in a source that its `from=` doesn't name.
5. The drift that I'm shown is the first: all before it matches the origin, and no renaming or choice of gaps gets past it.
6. Renaming my variables one-to-one, with those strings left alone, never changes my sample's verdict, where it matches, or where it's traced to.
7. What a gap skips closes every bracket that it opens, and no other.
8. If my block names its sources and is out of date, I'm shown the origin and the drift that I'd get if those were the only sources.
9. A block without `from=` gets the same report, whatever the other blocks name.
10. Rewrapping a long string between its tokens, in my sample or in a source, never changes my sample's verdict.

## Other rules
Tokens
- A word begins with a letter or `_`, and goes on with those, digits and accents. Letters outside ASCII count, and case matters. Every word that isn't a keyword, and doesn't belong to a string, is a name, even a field's or a function's, and scopes aren't known.
- A number is a digit and the word characters after it. Any other character is a token of its own, so `a += b` matches `a + = b`. So is a byte that isn't UTF-8.
- Spaces, line breaks and indentation are ignored, even in Python.
- A string ends on its own line, and `\` escapes its quote. It has to match exactly, even if it interpolates a name. A longer string that no option names is read as code, so its words can be renamed.
- No comment begins in a `--long-string` or a `--raw-string`. One that's never closed runs to the end of the file or the sample. They don't nest, and a stray mark opens one, even a backtick in a regular expression.
- A long string's marks, and a `\` with what it escapes, have to stay together when it's rewrapped, or it ends elsewhere.
- A long string's marks are part of it, so the `R` of `R"(` belongs to it. A keyword matches itself whether or not it belongs to a string.
- No comments are ignored unless `-c` or `-b` says so. Block comments don't nest, and a comment's mark is only seen where a token could begin, so `-c REM` hides `REMAINDER` but not `THEOREM`. A `-c` mark that begins with a line break ignores the line after that break.
- A quote or a block comment that's never closed is read as ordinary symbols. The word before such a quote doesn't belong to a string, and nor does one before a comment that begins with a quote.
- Every word in a keyword file is a keyword, whatever is between them.
- The default quotes only apply if there's no `--quotes` at all, not even an empty one.

Samples and sources
- A file is read as UTF-16 if it begins with that byte-order mark, and otherwise as UTF-8. Lines end with LF or CR LF, and not with CR alone.
- A manual's name ends in .md, .markdown or .mdx, in any case. Its blocks may be in lists, quotations and indented text, and one that's never closed ends with those. In .mdx, indented text doesn't end a block.
- Indented code with no fence isn't a sample. Nor is a block in a comment that begins a line, with `<!--` or `{/*`.
- A tag starts raw text after the margin of a list item, a quotation or indented text too, and that raw text ends with those. But if only up to three spaces come before the tag, it runs through its closing tag, however its lines are indented.
- A closing tag is `</pre>`, `</script>`, `</style>` or `</textarea>`, in any case, with no space in it. Any of them closes any raw text, even from what was meant as a later block.
- A block's language is the first word after its fence, as in `py title=a`, `py:a.py`, `{py}` or `{.py}`. `--lang` ignores case.
- A `--lang` that no block is marked with gets its warning even if there are no manuals, or the run is then refused. One that's repeated with the same spelling gets one warning.
- A sample with no tokens is "empty", and doesn't fail the run. A run with no samples at all is refused, but a manual with no blocks passes beside one that has some. A sample of one name matches any name.
- A sample matches within one file. A `...` that stands for left-out code is a drift, unless `--gap` makes it a gap.
- Sources are files, and a folder is refused. So is a file that's both a sample and a source, since it would match itself. A source that's named twice has its matches listed twice.
- If any file can't be read, there are no verdicts. A source is read again to look for a drift in it, and if its text has changed by then, that's the same as not being readable.

Gaps
- Spaces at either end of a MARK are dropped, and those inside it have to be the same in the sample. One with a line break inside it is never a gap.
- A comment beside a MARK means that it isn't alone, so `... // the rest` is no gap. Nor is `{ // ... }`, whose closing bracket is in the comment.
- The brackets on either side of a gap needn't be of one kind. A long string's marks are part of the string, so they're never brackets.
- A sample whose only gaps are at its ends is treated as any other.
- If a sample is too vague, there are no verdicts, and only one such sample is named.

Naming a source
- A tab counts as a space before `from=` and after a PATH. The rest of the fence's line isn't parsed, so a ` from=` inside a quoted title counts.
- Nothing is escaped in a quoted PATH. A quote that's never closed is part of the PATH, and so is a single quote or a comma.
- A PATH is compared as it's spelled, so `from=./cart.py` doesn't name `cart.py`, and `\` isn't `/`.
- Each block whose PATH names no source gets its own warning, even if it's empty or the run is then refused. Those come in the order of the samples, after any for `--lang`.
- A sample that names its sources can still be too vague because of the others, since its full matches are looked for in all of them.

Reports
- Samples are reported in the order given. Matches may overlap, and are listed by fewest renamed names, and then in the order of the sources. Names that are the same on both sides aren't listed.
- The guess at a sample's origin succeeds if about half of its tokens line up with one place, in order, in stretches of at least 8 tokens, or 4 if it has at most 16. Of places that tie, the first is its origin, whatever its names are. A stretch that's only made of boilerplate with over 256 earlier occurrences can be missed.
- A stretch goes on across a gap, and what's skipped costs nothing, but a name that changes its meaning there doesn't count. The origin of a sample with gaps is guessed among the 16 sources that have most of its pieces' tokens. If it names its sources, only they count toward those 16, and toward the 256 occurrences above.
- A guess that succeeds stands, even if more tokens match before a drift at another place.
- A sample that runs out of steps after the guess has failed is not found, even if it had met a place with half of its tokens by then. There's no warning.
- A drift's renamings are those of the tokens before it.
- Lines and columns count from 1, and a column is a character, or a byte that isn't UTF-8. Control characters are printed as U+FFFD.
