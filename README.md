# Antlers for the Sky
A stag sheds his antlers every year, and grows a larger pair by the same secret habits. Study the
pairs that he has shed, and write short rules that grow them again and go on to touch every star.

```
  *|                         |*
   \ *                     * /
    \| |                 | |/
     \ | *             * | /
      \| | |         | | |/
       \ | | *     * | | /
        \| | |     | | |/
         \ | |     | | /
          \| |     | |/
           \ |     | /
            \|     |/
             \     /
              \   /
            <\.---./>
              \o o/
               (_)
```

## Playing
    stet build && tmp/main

The game reads and prints whole lines, and explains itself when it starts. There are ten stags. The
last three have a habit that no shed pair shows, which you have to read from the stars. A line may
have 1000 bytes, not counting its LF or CR LF. A longer one is refused whole, and the game goes on.

A rule says what one kind of tip becomes in a year. The right antler starts with one tip, `a`, and
the left mirrors it.

| Write | To |
|-|-|
| `^` | grow one cell straight on |
| `<` or `>` | veer 45 degrees left or right, and grow one cell |
| `( )` | fork: grow what's inside, then carry on from where it began |
| a letter | end the tine in a tip of that kind |

Any rules win if they match every shed pair cell for cell, touch every star, never cross and fit the
stag's allowance of strokes and tips. Type `grow` to see the first year that goes wrong, `hint` if
you're stuck, and `help` for the other commands. This solves the fourth stag, who is pictured above:

    printf 'stag 4\na = ^(<b)^a\nb = ^b\ngrow\n' | tmp/main

## What's proved
- **Crossings.** No antler has two strokes that end in one cell or make an X, or one that reaches
  the middle, where its mirror image would meet it. A stroke is refused only if it would do one of
  those, or would run back along another.
- **Growth.** src/plan.stet says what rules call for if nothing is in the way: every tip grows once
  a year, and a new tip waits. If that has no crossing, exactly those strokes and tips are grown,
  for the years asked. If it has, growth ends in the first such year, a crossing is reported at a
  cell where the plan has one, and no stroke grows that isn't in the plan.
- **Winning.** Given the rules' size and the shed pairs, the judge gives a win exactly when the size
  is within the allowance, no year up to the stag's last has a crossing, each shed pair is matched
  in every cell and each star is touched.
- **The earliest year.** When the judge names a year, that year has the fault that it names, and no
  earlier year has any. The game's answer begins by naming that year. Rules over the allowance are
  only judged as far as the shed pairs go.
- **Progress.** Growing marks a stag as solved if the judge gives a win, and nothing marks him
  unless his rules win. He then stays solved. No line changes the rules, hints or win of another
  stag.
- **Rules.** The symbols after an equals sign are accepted exactly when they're all known, the forks
  are closed, each fork begins with a stroke and each tip ends its tine. They're read as the help
  says. Storing a rule replaces or erases the one for its own letter, and no other. Rules only
  change when the answer lists the new ones, so a refused line leaves them as they were.
- **Long lines.** The game never carries out more than 1000 bytes as a line.
- **No crashes.** Once a line is read, it can't send the game into an endless loop. No input makes
  the game panic, short of a tine that's 2^62 cells long. That doesn't cover time, memory or output
  that can't be written.

## What's only tested
- In the year of a crossing, that a tine stays stopped, the others finish and every crossing is
  reported, not just one. That's compared with a separate, plain model on generated rules, as are
  growth, the stubs and the verdicts.
- Splitting a line into rules, reading each one's letter, ignoring spaces and capitals, storing
  every rule on the line, counting the size and listing the rules.
- That each line gets an answer, and each command does its job, with tabs or spaces. Generated
  sessions are compared with a plain model.
- The pictures, and the rest of a verdict's wording, including which fault it names. Each stag's
  puzzle and victory are read back from the text, and every shed pair and star is compared with the
  model, cell for cell. The help's example is read back and compared with what the game grows.
- Which stars `year N` shows as touched. They're read back, and compared with the model's bone and
  with the stars that `grow` lists as missed.
- That every stag can be solved, which a script does for all ten in the built program.
- That a line within the limit is read whole, and that a longer one is refused once, with no part of
  it carried out. Generated input is compared with a plain model, and a script sends a 100 MB line.
  Memory was measured by hand: a 5 GB line took under 1 MB, as a short one does.
- The exit codes, and that the largest rules that can be typed are judged.
