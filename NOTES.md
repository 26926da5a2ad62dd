# Notes

## Open questions
- **Which language is the code in?** The spec only gives a list of keywords, so no language is built in. Names, numbers and one-line strings are read the same way in all of them, and the user says what a comment and a longer string look like. So Go and JavaScript need `--raw-string` or `--long-string`, or a `/*` in a string may hide code. Should backticks be long strings by default? One stray backtick, as in a regular expression, would then spoil the rest of its file.
- **Is every word but a keyword a name?** Today it is, even a field, a word in a string of several lines, or the `f` of `f"…"`. So a changed SQL query in a long string can pass as a renaming. And a sample that renames the variable `f` to `file` is out of date if it also has an f-string. Telling those apart takes rules for each language.
- **Should indentation and spaces count?** Today they don't, so a Python sample is still up to date after a line moves out of its loop.
- **When is a sample out of date, and when is it just not from these sources?** The spec doesn't say. A sample with no full match is out of date if enough of it lines up with one place, and is otherwise "not found". Both fail the run.
- **How much time is a better origin worth?** Boilerplate is only looked for at its first 256 places. Of 4,000 Go functions with one line added, 178 were traced to a place that they never matched, and so were shown the wrong drift. With 4,096 places that's 46, but the tuning load takes twice as long and 60% more memory.
- **Should names choose between origins that tie?** Rule 6 says no, so the first wins, even if a later one has the sample's own names. About 1,000 of those 4,000 were traced to such a twin.
- **Should a run fail when it checks less than the user may think?** Today these pass: a manual with no blocks beside one that has some, a mistyped `--lang` beside a right one, and a sample such as `make`, which matches any name.

## Rules that must always hold
1. If I'm told that my sample matches, the renaming that I'm shown turns it into that source, token for token, and no two of my names stand for the same name there.
2. A keyword is never renamed, and nothing is renamed to one. The same goes for numbers, strings and punctuation.
3. Every place that my sample fully matches is found.
4. My sample is never called out of date, or not found, while it fully matches somewhere.
5. The drift that I'm shown is the first: all before it matches the origin, and no renaming gets past it.
6. Giving my sample friendlier names never changes its verdict, or where it's traced to.

## Other rules
Tokens
- A word begins with a letter or `_`, and goes on with those, digits and accents. Letters outside ASCII count, and case matters. Every word that isn't a keyword is a name, even a field's or a function's, and scopes aren't known.
- A number is a digit and the word characters after it. Any other character is a token of its own, so `a += b` matches `a + = b`. So is a byte that isn't UTF-8.
- Spaces, line breaks and indentation are ignored, even in Python.
- A string ends on its own line, and `\` escapes its quote. It has to match exactly, even if it interpolates a name. The inside of a longer string is read as code, so its words can be renamed.
- No comment begins in a `--long-string` or a `--raw-string`, and no quote in one reaches past its end. One that's never closed runs to the end of the file or the sample. So code that's copied out of one, such as a template, only matches if it has no comments.
- No comments are ignored unless `-c` or `-b` says so. Block comments don't nest, and a comment's mark is only seen where a token could begin, so `-c REM` hides `REMAINDER` but not `THEOREM`. A `-c` mark that begins with a line break ignores the line after that break.
- A quote or a block comment that's never closed is read as ordinary symbols.
- Every word in the keyword file is a keyword, whatever is between them.

Samples and sources
- A file is read as UTF-16 if it begins with that byte-order mark, and otherwise as UTF-8. Lines end with LF or CR LF, and not with CR alone.
- A manual's name ends in .md, .markdown or .mdx, in any case. Its blocks may be in lists, quotations and indented text, and one that's never closed ends with those. In .mdx, indented text doesn't end a block.
- Indented code with no fence isn't a sample. Nor is a block in a comment that begins a line, with `<!--` or `{/*`.
- A block's language is the first word after its fence, as in `py title=a`, `py:a.py`, `{py}` or `{.py}`. `--lang` ignores case.
- A sample with no tokens is "empty", and doesn't fail the run. A run with no samples at all is refused.
- A sample is one unbroken stretch of one file. A `...` that stands for left-out code is a drift.
- Sources are files, and a folder is refused. So is a file that's both a sample and a source, since it would match itself. A source that's named twice has its matches listed twice.
- If any file can't be read, there are no verdicts. A source is read again to show a drift in it, and if its text has changed by then, that's the same as not being readable.

Reports
- Samples are reported in the order given. Matches may overlap, and are listed by fewest renamed names, and then in the order of the sources. Names that are the same on both sides aren't listed.
- A sample is out of date if about half of its tokens line up with one place, in order, in stretches of at least 8 tokens, or 4 if it has at most 16. Of places that tie, the first is its origin. A stretch that's only made of boilerplate with over 256 earlier occurrences can be missed.
- A drift's renamings are those of the tokens before it.
- Lines and columns count from 1, and a column is a character, or a byte that isn't UTF-8. Control characters are printed as U+FFFD.
