# Antlers for the Sky
A stag sheds his antlers every year, and grows a larger pair by the same secret habits. Study the
pairs that he has shed, and write short rules that grow them again and go on to touch every star.

```
  *|                         |*
   \ *                     * /
    \| |                 | |/
     \ | *             * | /
      \| | |         | | |/
       \ | | *     * | | /
        \| | |     | | |/
         \ | |     | | /
          \| |     | |/
           \ |     | /
            \|     |/
             \     /
              \   /
            <\.---./>
              \o o/
               (_)
```

## Playing
    stet build && tmp/main

The game reads and prints whole lines, and explains itself when it starts. The herd begins with ten
stags. The last three have a habit that no shed pair shows, which you have to read from the stars. A
line may have 1000 bytes, not counting its LF or CR LF. A longer one is refused whole, and the game
goes on.

A rule says what one kind of tip becomes in a year. The right antler starts with one tip, `a`, and
the left mirrors it.

| Write | To |
|-|-|
| `^` | grow one cell straight on |
| `<` or `>` | veer 45 degrees left or right, and grow one cell |
| `( )` | fork: grow what's inside, then carry on from where it began |
| a letter | end the tine in a tip of that kind |

Any rules win if they match every shed pair cell for cell, touch every star, never cross and fit the
stag's allowance of strokes and tips. Type `grow` to see the first year that goes wrong, `hint` if
you're stuck, and `help` for the other commands. This solves the fourth stag, who is pictured above:

    printf 'stag 4\na = ^(<b)^a\nb = ^b\ngrow\n' | tmp/main

To write rules and try them at once, end their line with `; grow` or `; year N`, as in
`a = ^(<b)^a; b = ^b; year 2`. If a rule or the command is refused, your rules stay as they were.

## New stags
The herd has room for 99. Nothing is saved, so keep a stag's code or number to meet him again.

| Type | To |
|-|-|
| `make leaning 3 5 The Thorn` | make a stag whose habits are your current rules, and get his code |
| `meet CODE` | add that stag to the herd, or go back to him, in anybody's game |
| `wild N` | meet wild stag N, from 1 to 9999, who is the same in every game |

`make` takes his stub (`upright` or `leaning`), his shed years, a later last year up to 8, and a
name of up to 30 ASCII letters, digits and spaces. His allowance is the size of your rules, which
may be up to 30. He has to stay within 36 rows and columns, never cross, and grow after his shed
years. Up to seven of the tines' new ends become his stars.

The wild stags never change, since players know them by number, and they have two limits:
- Some, like `wild 110`, have a habit that only the stars settle, with no warning and no hints.
- Some numbers, like 120 and 123, give the same puzzle under different names.

## What's proved
- **Crossings.** No antler has two strokes that end in one cell or make an X, or one that reaches
  the middle, where its mirror image would meet it. A stroke is refused only if it would do one of
  those, or would run back along another.
- **Growth.** Every tip grows once a year, and a new tip waits for the next. If nothing crosses,
  exactly the strokes and tips that your rules call for are grown, for the years asked. Otherwise
  growth ends in the first year with a crossing, and reports it. No crossing is reported where there
  isn't one, and no stroke grows that your rules don't call for.
- **Winning.** Rules win exactly when their size is within the allowance, no year up to the stag's
  last has a crossing, each shed pair is matched in every cell and each star is touched. Counting
  the size and drawing the shed pairs are only tested.
- **The earliest year.** When `grow` finds that a year goes wrong, that year does have a fault, and
  no earlier year has any. The answer begins by naming that year.
- **Progress.** `grow` marks a stag as solved if your rules win, and nothing marks him unless they
  do. He then stays solved. A line can only change the rules, hints or win of the stag you're with.
- **New stags.** Every stag who joins the herd, by any code or number, is solved by his own habits
  within his allowance. He joins at the end, unsolved and with no rules. No stag changes or leaves,
  and there are never more than 99. Unless `meet` or `wild` answers by showing a stag, it changes
  nothing. `make` can only read the game.
- **Rules.** The symbols after an equals sign are accepted exactly when they're all known, the forks
  are closed, each fork begins with a stroke and each tip ends its tine. They're read as the help
  says. Storing a rule replaces or erases the one for its own letter, and no other. Your rules
  only change when the answer lists the new ones.
- **Trying in one line.** Rules that end in `; grow` or `; year N` do just what the rules and then
  the command would do, and give both answers. If either is refused, nothing changes. Spotting such
  a line and telling when its command is refused are only tested.
- **Long lines.** The game never carries out more than 1000 bytes as a line.
- **No crashes.** Once a line is read, it can't send the game into an endless loop. No input makes
  the game panic, short of a tine that's 2^62 cells long. That doesn't cover time, memory or output
  that can't be written.

## What's only tested
- In the year of a crossing, that a tine stays stopped, the others finish and every crossing is
  reported, not just one. That's compared with a separate, plain model on generated rules, as are
  growth, the stubs and the verdicts.
- Splitting a line into rules, reading each one's letter, ignoring spaces and capitals, storing
  every rule on the line, counting the size and listing the rules.
- That rules over the allowance are only judged as far as the shed pairs go.
- Which lines end in a command, where they're split, which commands are refused (such as `year 9`)
  and the reason given. Generated lines are compared with the same rules and command typed on two.
- That what an answer says of "your rules" is true of the rules that you're left with, even if it
  refuses your line. That's checked on generated sessions.
- That each line gets an answer, and each command does its job, with tabs or spaces. Generated
  sessions are compared with a plain model.
- The pictures, and the rest of a verdict's wording, including which fault it names. Each stag's
  puzzle and victory are read back from the text, and every shed pair and star is compared with the
  model, cell for cell. The help's example is read back and compared with what the game grows.
- That an answer only sends you to an X that's drawn where it says, and otherwise says that the
  crossing is out of the picture. The X's are read back, at each edge and on generated rules.
- Which stars `year N` shows as touched. They're read back, and compared with the model's bone and
  with the stars that `grow` lists as missed.
- That the first ten stags can be solved, which a script does in the built program.
- What `make` accepts, why it refuses, and where the stars go. The habits' refusals and the stars
  are compared with the model on generated rules.
- That a code gives exactly the stag that was made, on generated rules, and that meeting him again
  adds no second one. `meet` checks on every call that `make` would print that very code. Damaged
  and forged codes are tested.
- That there's a wild stag for every number, who keeps to the rules in NOTES.md and never changes.
  All 9999 are tested. That they look like antlers was judged by eye, on a sample.
- That a line within the limit is read whole, and that a longer one is refused once, with no part of
  it carried out. Generated input is compared with a plain model, and a script sends a 100 MB line.
  Memory was measured by hand: a 5 GB line took under 1 MB, as a short one does.
- The exit codes, and that the largest rules that can be typed are judged.
