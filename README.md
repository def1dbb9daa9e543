# Antlers for the Sky
This is a puzzle game for the terminal, about working out a rule from what it has done. A stag sheds
his antlers every year, and grows a larger pair by the same secret habits. You study the pairs that
he has shed, and write short rules that grow them again and go on to touch every star.

```
  *|                         |*
   \ *                     * /
    \| |                 | |/
     \ | *             * | /
      \| | |         | | |/
       \ | | *     * | | /
        \| | |     | | |/
         \ | |     | | /
          \| |     | |/
           \ |     | /
            \|     |/
             \     /
              \   /
            <\.---./>
              \o o/
               (_)
```

## How to play
Build the game and start it:

    stet build && tmp/main

It explains itself, shows you the first of ten stags, and then answers each line that you type.

You grow the right antler, and the left one mirrors it. It starts as a stub with one tip, called
`a`. A rule says what one kind of tip becomes in a year, and is written with these symbols:

| Symbol | What it does |
|-|-|
| `^` | It grows one cell straight on. Each cell that's grown is called a stroke. |
| `<` or `>` | It veers 45 degrees left or right, and grows one cell. |
| `( )` | It makes a fork, which grows what's inside and then carries on from where it began. |
| a letter | It ends the branch, or tine, in a tip of that kind, which grows next year. |

The stag above, who is the fourth, grew by `a = ^(<b)^a` and `b = ^b`. The first rule makes a stem
with a fork to the left, and the second makes each fork one cell longer every year.

Any rules win if they match every shed pair cell for cell, touch every star, never let tines cross
and fit the stag's allowance. The allowance is the most strokes and tips that your rules may have in
all, which is called their size. The last three stags each have a habit that no shed pair shows, so
you have to read it from the stars.

Type `grow` to try your rules and see the first year that goes wrong, or `year 2` to see what they
grow in two years. Type `hint` if you're stuck, `next` for another stag, and `help` for the other
commands. To write rules and try them at once, end their line with `; grow` or `; year N`, as in
`a = ^^a; grow`. If a rule or the command is refused, your rules stay as they were. A line may have
1000 bytes, not counting its LF or CR LF. A longer one is refused whole, and the game goes on.

## An example
This command plays the first stag. It tries a rule that grows too slowly, and then one that wins.
The `sed` only leaves out the instructions that the game begins with.

    printf 'a = ^a\ngrow\na = ^^a\ngrow\n' | tmp/main | sed -n '/^--- Stag/,$p'

It prints this:

```
--- Stag 1 of 10: The Pricket ---

A young stag with two plain spikes, and an eye on the lowest stars.
These are the pairs that he has shed:

                            |   |
                            |   |
                |   |       |   |
                |   |       |   |
    |   |       |   |       |   |
  <\.---./>   <\.---./>   <\.---./>
    \o o/       \o o/       \o o/
     (_)         (_)         (_)
  his stubs    year 1      year 2

Here's his last pair under the stars, which he has to touch by year 4:

        0
 9    * . *
 8      .
 7      .
 6      .
 5    | . |
 4    | . |
 3    | . |
 2    | . |
 1    | . |
    <\.---./>
      \o o/
       (_)

Your rules may have 3 strokes and tips in all.
Type a rule, such as a = ^a, and then grow. Type help for the other commands.


a = ^a    (size 2 of 3)


Year 1 goes wrong: that isn't the pair that he shed.

                       ?        |   |
         a         |   |        |   |
     |   |         |   |        |   |
   <\.---./>     <\.---./>    <\.---./>
     \o o/         \o o/        \o o/
      (_)           (_)          (_)
  your year 0   your year 1   his year 1

On the right antler:
  ?  1 cell missing


a = ^^a    (size 3 of 3)


    *   *
    |   |
    |   |
    |   |
    |   |
    |   |
    |   |
    |   |
    |   |
  <\.---./>
    \o o/
     (_)

Year 4. The Pricket lifts his head, and holds up every star.
Type next to meet another stag.
```

## More stags
You can add stags to the herd, which has room for 99. Nothing is saved when the game ends, so keep a
stag's code or number if you want to meet him again.

- `wild N` meets wild stag N, from 1 to 9999, who is the same in every game.
- `make leaning 3 5 The Thorn` makes a stag with your current rules as habits, and prints his code.
- `meet CODE` adds that stag to the herd, or goes back to him, in anybody's game.

After `make` come his stub (`upright` or `leaning`), the number of years that he has shed, a later
last year up to 8, and a name of up to 30 ASCII letters, digits and spaces. His allowance is the
size of your rules, which may be up to 30. He has to stay within the sky, which is rows and columns
1 to 36, never cross, and grow after his shed years. Up to seven of his tines' new ends become his
stars.

The wild stags never change, since players know them by number, and they have two limits:
- Some, like `wild 110`, have a habit that only the stars settle, and give no warning and no hints.
- Some numbers, like 120 and 123, give the same puzzle under different names.

## What's proved
`stet prove` shows that these hold for every input.

- **Antlers grow as your rules say.** Every tip grows once a year, and a new tip waits for the next.
  If nothing crosses, you get exactly the strokes and tips that your rules call for.
- **Tines never cross.** Growth ends in the first year in which they would, and no crossing is
  reported where there isn't one.
- **The judge is fair.** Rules win exactly when they fit the allowance, never cross, match each shed
  pair and touch each star. When `grow` finds a fault, it names the earliest year that has one.
- **Your progress is safe.** `grow` marks a stag as solved if your rules win, nothing marks him
  unless they do, and he stays solved. No line changes your rules, hints or win for another stag.
- **Your rules only change when the answer lists the new ones.** The symbols after an `=` are
  accepted exactly when they make a well-formed rule, and mean what the help says. Storing a rule
  changes no other letter's.
- **A refused line changes nothing.** Rules that end in `; grow` or `; year N` do just what they
  would on two lines, or nothing if either line would be refused.
- **Every stag who joins the herd can be solved** within his allowance, whatever code you type. No
  stag changes or leaves, and there are never more than 99.
- **The game doesn't crash.** No input makes it panic, short of a tine that's 2^62 cells long, and
  no line that it has read sends it into an endless loop. It never carries out more than 1000 bytes
  as a line. This says nothing of time, memory or output that can't be written.

## What's only tested
`stet test --scripts` checks these on examples and generated input, often against a plain model.

- A line is read whole, split into the right rules and command, and refused just when it should be.
  Every rule on it is stored, their size is counted correctly, and what's said of them is true.
- Each command does its job, and the game exits with the right code.
- The pictures show the right antlers, shed pairs, stars and X's, and the words beside them name the
  right fault. The tests read the pictures back, cell for cell.
- In the year of a crossing, the other tines finish growing and every crossing is found. Rules over
  the allowance are judged only as far as the shed pairs go.
- The first ten stags can be solved, and the largest rules that can be typed get an answer.
- `make` accepts the right stags and puts their stars in the right places. A code gives exactly the
  stag that was made, and `meet` checks on every call that `make` would print that very code.
- All 9999 wild stags exist, keep to the rules in NOTES.md and never change.

Two things were checked by hand. A sample of the wild stags look like antlers, and a line of 5 GB
takes under 1 MB of memory, as a short one does.
