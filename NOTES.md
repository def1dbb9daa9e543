# Notes

## Rules that must always hold
1. I win with any rules that fit the allowance, match every shed pair cell for cell and touch every
   star without crossing, whether or not they're the stag's own. I win with no others.
2. Tines never cross, and I'm never told that they do when they don't.
3. When a year goes wrong, I'm shown the earliest one.
4. Every tip grows once a year, all at once. A new tip waits for the next year.
5. Every stag can be solved within his allowance. That goes for each one who joins the herd,
   whatever code I type.
6. No line, however long, crashes the game.
7. A refused line changes nothing, since no part of it is carried out, and its answer says nothing
   untrue of the rules that I'm left with. `make` changes nothing even when it's accepted.
8. A line of rules that ends in a command, and is accepted, leaves the game just as its rules and
   its command would on two lines.
9. With rules that match the shed pairs, fit the allowance and never cross, `year N` for the stag's
   last year shows a `?` star exactly where `grow` says that I miss one.
10. An answer only sends me to an X that's drawn where it says.
11. A code that `make` prints gives exactly that stag, in anybody's game. `wild N` gives the same
    stag in every game.

## Other rules

### Reading a line
- A line that's too long is refused whatever it holds, even if it's all blanks or has no ending.
  It's answered once, when it ends, and the memory used doesn't grow with its length. A byte-order
  mark at the very start of the input doesn't count toward the first line's length.
- A tab counts as a space. Spaces make no difference in a rule, and in a name each run of them
  becomes one. Any other white space inside a name is refused. Capitals matter only in a name.
- A number in a command may have a `+` or leading zeros, so `wild 007` meets Wild 7.
- A line with an `=` is a line of rules, unless its first word is `make`, `meet` or `wild`.
- In a rule, a tip is the last thing on its tine, and a fork begins with a stroke.
- A line of rules ends in a command if the part after its last `;` has no `=` and its first word is
  `grow` or `year`. That part is read as it would be on a line by itself, and every other part is a
  rule. The answer is the list of rules, a blank line and the command's answer, and the rules are
  kept whatever `grow` finds. If the line is refused, the answer is just the first of these reasons
  that applies, and "Your rules haven't changed."
  1. A rule has a mistake.
  2. The command is `year`, and my rules would be over the allowance. I'm told the size that they'd
     all have had, and to shorten them or end the line with `; grow`.
  3. The command would be refused on a line by itself.
- The game exits with 0 at `quit` or the end of the input, with 2 if it's given an operand or an
  option other than `-h` or `--help`, or can't read its input, and with 101 if it can't write its
  output. A closed pipe ends it quietly, with 141.

### Growing and judging
- A tip with no rule stays where it is, and grows nothing.
- Two strokes cross if they end in one cell, or if they make an X between cells. A tine that reaches
  the middle crosses its twin on the left. A tine stops where it would cross, the others finish that
  year, and nothing grows after it.
- The stag's head isn't in the way of a tine, and is drawn behind it. The cell that a stub grows out
  of is part of the head, so a tine may pass through it.
- Cells are compared by how they're drawn, as `|`, `/`, `-` or `\`. Tips aren't compared.
- To touch a star, a tine has to grow into the star's own cell, by the stag's last year. It may grow
  on past it. Later years are never judged, so tines that would cross then make no difference.
- In a year with several faults, a crossing is reported ahead of a mismatch or a missed star.
- Rules that are never used count toward the size. Rules over the allowance are compared with the
  shed pairs, and grown no further. If they match them all, the answer is that they're too long.
- `year N` only works for rules within the allowance, and up to the stag's last year.

### Pictures
- A picture shows 36 cells each way from the top of the head, and says so if it leaves any out.
  Everything is judged, whether or not it's shown, and a mismatch's legend counts the cells that lie
  beyond the picture too. For a stag who reaches the edge of the sky, `year N` can leave out a tip's
  letter, but none of his own bone or stars.
- A tip's letter is drawn just ahead of it. If bone, a star, the head or another letter is there, it
  covers the tip's own cell instead, and the left antler still shows that cell.
- `year N` draws a star as `*` if that picture has bone in its cell, and as `?` if not, on both
  sides, and a line below says so. Where tines cross, that's the bone that grew before growth
  stopped. An `X`, or the letter of a tip in the star's own cell, may cover a star.
- `grow` and `make` name a year's first crossing, and say "out of the picture" in place of "marked
  X" if that one isn't shown, even if another is. `year N` says it in place of "at X" if none is.

### The herd
- Every stag is open from the start, and keeps his own rules and hints until the game ends. Once
  he's solved, he stays solved.
- A new stag joins the end of the herd, unsolved and with no rules or hints. Meeting his code again
  goes back to him, even if the herd is full. Stags with different codes are different stags, even
  if they share a name, and no code gives one of the first ten.
- `make` pays no heed to the current allowance. It refuses, in this order: a mistake after `make`,
  a size that isn't from 1 to 30, the earliest year in which tines cross or leave the sky, and a
  stag who grows nothing after his shed years. A year that both crosses and leaves is reported as a
  crossing.
- A made stag's stars come from the n cells of his last right antler that grew after his shed years
  and that no stroke grows on from. Sorted by row and then column, and numbered from 0, they're
  numbers k×(n−1)/6, rounded down, for k from 0 to 6, without repeats.
- A code is text such as `leaning 3 5 The Thorn:a=^(<b)^a;b=^b`, with the rules in alphabetical
  order, and then its CRC-32, high byte first, all in lower-case base32 with no padding. `meet`
  takes only what `make` could have printed, though it may be typed in capitals.
- A wild stag is one that `make` could have made, so his code meets the same stag. He has 3 or 4
  shed years, at least 3 stars, and 2 to 4 rules of size 14 at most, each first used before his last
  shed year. The first 1000 have at least 900 different last shed pairs, which look like antlers.
