# Reviews

## 2027-01-07, at 40b266f
**No bug was found.** All of this was tried in the built program:
- About 212,000 generated lines, in 100 sessions, against a separate model. They mixed rules,
  `; grow`, `; year N`, `make`, `meet` and moving about the herd. Verdicts, stars, codes, solved
  marks and the rules left after a refusal agreed, and so did `year N`'s pictures, read back.
- The given cases. All match, apart from the old `help` case that the ticket turned.
- Odd lines: stray semicolons, two commands, a command first, signed and huge numbers, tabs, CR, NUL,
  no-break spaces and bytes that aren't UTF-8.
- 15 forged codes with good checksums, and 2,049 cut or altered ones. All were refused.
- All 9999 wild stags. Each appears, uncropped and within 79 columns. Those that were timed, and a
  `grow` with 24 rules of nearly 1000 bytes each, took under 10 ms.
- A real terminal, the game piped into itself, a full disk, a closed pipe and a folder as input.

### For the owner to decide
These are as the ticket and NOTES.md have them, but could mislead a player.
1. **A refused `; year N` gives advice about rules that it has just thrown away.** On stag 1, type
   `a = ^^a` and then `a = ^^^a; year 1`. The answer is "Your rules are over the allowance. Shorten
   them first, or type grow." and "Your rules haven't changed." But the rules that are kept fit, and
   a `grow` next tries those, and wins. Should this refusal have words of its own?
2. **A crossing can be "marked X" in a picture that has no X.** On stag 10, type `a = `, 40 of `^`
   and `(<)<; grow`. The crossing is at row 42, column 42, and the picture stops at 36. The answer
   does give the place, and says that some of the picture is left out, so the harm is small.

## 2027-01-07, a second look, at 1d306e0
**No bug was found.** This review tried what the one above didn't, in the built program:
- The pictures and legends of about 50,000 `grow` answers, of every kind, against a separate model,
  cell for cell. So were the puzzles of 3,000 made stags, and 3,600 refusals by `make`.
- All 9999 wild stags, played to a win. Each keeps to the rules in NOTES.md, and `make` gives a code
  that meets the same stag. The first 1000 have 976 different last shed pairs.
- 78,000 lines against the build from before `; grow`, at 5cca168. Leaving out `help` and lines of
  rules that end in a command, every answer was the same.
- A herd of 99, solved to the ending by `next`, and meeting old and new stags once it's full.
- Input a byte at a time, by pipe, non-blocking pipe and socket. Lines of 1000 and 1001 bytes across
  buffer edges, split byte-order marks and CR LFs, Ctrl-D inside a line, stopping and resuming, a
  slow reader, closed streams and odd options.
- The stories and hints of the first ten stags, read against their habits.

### For the owner to decide
Both keep to the wild stags' rules. The two questions above are still open too.
1. **Some wild stags' pairs don't quite give them away.** After `wild 110`, type
   `a = ^^(>b)(<c)a; b = ^c; c = ^; grow`. That fits and matches every shed pair, but misses two
   stars on each side. His own rule is `b = ^b`, which only the stars show. At least 205 of the
   9999 have such a near miss, one letter away. They can all be solved, but unlike The Late Bloomer,
   they give no warning and no hints. Is that the puzzle that was wanted?
2. **Different numbers can give the same puzzle.** `wild 120` and `wild 123` differ only in name.
   Of the 9999, 1,496 repeat the habits, stub and years of a lower number.

## What the owner decided
All four questions above are settled. A refused `; year N` has words of its own, and a crossing
that isn't drawn is said to be out of the picture. The wild stags stay as they are, and README.md
gives their two limits.
