# Notes

## Open questions
- **Which language is the code in?** The spec only gives a list of keywords, so no language is built in. Names, numbers and one-line strings are read the same way in all of them, and the user says what a comment looks like.
- **When is a sample out of date, and when is it just not from these sources?** The spec doesn't say. A sample with no full match is out of date if enough of it lines up with one place, and is otherwise "not found". Both fail the run.

## Rules that must always hold
1. If I'm told that my sample matches, the renaming that I'm shown turns it into that source, token for token, and no two of my names stand for the same name there.
2. A keyword is never renamed, and nothing is renamed to one. The same goes for numbers, strings and punctuation.
3. Every place that my sample fully matches is found.
4. My sample is never called out of date, or not found, while it fully matches somewhere.
5. The drift that I'm shown is the first: all before it matches the origin, and no renaming gets past it.
6. Giving my sample friendlier names never changes its verdict, or where it's traced to.
