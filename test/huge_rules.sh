#!/bin/sh
# A line has no limit on its length, so this gives the built program rules of a million strokes.
set -eu

million() { yes "$1" | head -n 1000000 | tr -d '\n'; }

# Grows the rules on standard input, and checks that the answer has the text and is short.
expect_answer() {
  { cat; printf '\ngrow\nyear 4\n'; } | "$PROGRAM" > out
  grep -qF -- "$1" out || { echo "expected '$1'"; exit 1; }
  test "$(wc -l < out)" -lt 200
}

{ printf 'a = >'; million '^'; } | expect_answer 'out of the picture'
{ printf 'a = '; million '(^'; million ')'; } | expect_answer 'Year 1 goes wrong'
{ printf 'a = '; million '(<a)'; } | expect_answer 'tines cross'
million 'a = ^^a;' | expect_answer 'holds up every star'

# These match the shed pairs. Growing them to the last year would take a million million cells.
{ printf 'a = ^^b; b = ^^c; c = '; million '^(>d)'; printf '; d = '; million '^'; } \
  | expect_answer 'Shorten them, and he can grow on'
