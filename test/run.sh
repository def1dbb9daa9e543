#!/bin/sh
# Plays the built program, $PROGRAM. It runs in an empty folder.
set -eu

expect_text() {
  grep -qF -- "$1" out || { echo "expected '$1', but the output ends:"; tail -n 30 out | cut -c 1-100; exit 1; }
}

# A whole game, in which several answers differ from the stag's own rules.
"$PROGRAM" > out <<'END'
a = ^^a
grow
next
a = ^(^a)<^
grow
next
a = >(<^a)>^
grow
next
a = ^(<t)^a; t = ^t
grow
next
a = ^(<^)^b; b = ^(>^)^a
grow
next
a = ^(<b)^^a; b = c; c = ^d; d = (>)<
grow
next
a = ^^^(<f)^a; f = ^(>l)^f; l = ^
grow
next
a = ^(<b)>^<a; b = ^c; c = ^d; d = (<)>
grow
next
a = ^^(<<b)^a; b = ^c; c = ^d; d = >^
grow
next
a = ^(<b)^(^a)>b; b = ^c; c = ^a
grow
END
test "$(grep -c 'holds up every star' out)" = 10 || { grep '^Year' out; exit 1; }
expect_text 'not one star is left to fall'

printf 'a = \377\033[2J\n\000\n' | "$PROGRAM" > out
expect_text 'use only ^ < > ( ) and letters'
expect_text "That's neither a rule"

# A folder can't be read as input.
status=0
"$PROGRAM" < . > out 2>&1 || status=$?
test "$status" = 2 || { echo "expected exit code 2, but got $status"; exit 1; }
expect_text 'antlers: "standard input"'
