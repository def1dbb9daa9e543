# Antlers for the Sky
A stag sheds his antlers every year, and grows a larger pair by the same secret habits. Study the
pairs that he has shed, and write short rules that grow them again and go on to touch every star.

```
  *|                         |*
   \ *                     * /
    \| |                 | |/
     \ | *             * | /
      \| | |         | | |/
       \ | | *     * | | /
        \| | |     | | |/
         \ | |     | | /
          \| |     | |/
           \ |     | /
            \|     |/
             \     /
              \   /
            <\.---./>
              \o o/
               (_)
```

## Playing
    stet build && tmp/main

The game reads and prints whole lines, and explains itself when it starts. There are ten stags. The
last three have a habit that no shed pair shows, which you have to read from the stars.

A rule says what one kind of tip becomes in a year. The right antler starts with one tip, `a`, and
the left mirrors it.

| Write | To |
|-|-|
| `^` | grow one cell straight on |
| `<` or `>` | veer 45 degrees left or right, and grow one cell |
| `( )` | fork: grow what's inside, then carry on from where it began |
| a letter | end the tine in a tip of that kind |

Any rules win if they match every shed pair cell for cell, touch every star, never cross and fit the
stag's allowance of strokes and tips. Type `grow` to see the first year that goes wrong, `hint` if
you're stuck, and `help` for the other commands. This solves the fourth stag, who is pictured above:

    printf 'stag 4\na = ^(<b)^a\nb = ^b\ngrow\n' | tmp/main

## What's proved
- No antler has two strokes that end in one cell or make an X, or one that reaches the middle, where
  its mirror image would meet it. A stroke is refused only if it would do one of those, or would run
  back along another.
- Given the antlers that rules grow and the rules' size, the judge gives a win exactly when the size
  is within the allowance, no year has a crossing, each shed pair is matched in every cell and each
  star is touched.
- When the judge names a year, that year has the fault that it names, and no earlier year has any.
- A line of rules that's refused leaves the rules as they were.

## What's only tested
- That rules grow the right antlers, and that each refused stroke is reported as a crossing. Growth
  and verdicts are compared with a separate, plain model on generated rules.
- Reading rules, counting their size, the pictures, the wording of a verdict and the commands.
- That every stag can be solved, which a script does in the built program.
- That no input crashes the game, on generated sessions and on rules of a million strokes. Indexes
  and arithmetic that the compiler can't prove safe are checked at run time.
