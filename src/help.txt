A stag sheds his antlers every year, and grows a larger pair by the same secret
habits. Write rules that grow the pairs he shed, and go on to touch every star.

You grow the right antler, and the left mirrors it. It starts as a stub with
one tip, of kind a. Each year, every tip at once becomes what its rule says:

  ^    grow one cell straight on, whichever way the tine is facing
  < >  veer 45 degrees left or right, and grow one cell
  ( )  a fork: grow what's inside, then carry on from where it began
  a-z  end the tine in a tip of that kind, which grows next year

So  a = ^(>b)^a  is a stem with a right fork, and  b = ^b  lengthens each fork:

                                  a b
                                  |/ b
                    a b           | /
                    |/            |/
      a             |             |
      |             |             |
    stub         year 1        year 2

Tines may never cross, or reach the middle, where the two antlers would meet.
Each stroke and tip after an = counts toward the stag's allowance, and
parentheses are free. Any rules that fit, and work, will win.
