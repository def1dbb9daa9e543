# Reviews

## 2027-01-07, at 40b266f
**No bug was found.** All of this was tried in the built program:
- About 212,000 generated lines, in 100 sessions, against a separate model. They mixed rules,
  `; grow`, `; year N`, `make`, `meet` and moving about the herd. Verdicts, stars, codes, solved
  marks and the rules left after a refusal agreed, and so did `year N`'s pictures, read back.
- The given cases. All match, apart from the old `help` case that the ticket turned.
- Odd lines: stray semicolons, two commands, a command first, signed and huge numbers, tabs, CR, NUL,
  no-break spaces and bytes that aren't UTF-8.
- 15 forged codes with good checksums, and 2,049 cut or altered ones. All were refused.
- All 9999 wild stags. Each appears, uncropped and within 79 columns. Those that were timed, and a
  `grow` with 24 rules of nearly 1000 bytes each, took under 10 ms.
- A real terminal, the game piped into itself, a full disk, a closed pipe and a folder as input.

### For the owner to decide
These are as the ticket and NOTES.md have them, but could mislead a player.
1. **A refused `; year N` gives advice about rules that it has just thrown away.** On stag 1, type
   `a = ^^a` and then `a = ^^^a; year 1`. The answer is "Your rules are over the allowance. Shorten
   them first, or type grow." and "Your rules haven't changed." But the rules that are kept fit, and
   a `grow` next tries those, and wins. Should this refusal have words of its own?
2. **A crossing can be "marked X" in a picture that has no X.** On stag 10, type `a = `, 40 of `^`
   and `(<)<; grow`. The crossing is at row 42, column 42, and the picture stops at 36. The answer
   does give the place, and says that some of the picture is left out, so the harm is small.
