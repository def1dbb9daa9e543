#!/bin/sh
# Gives the built program the largest rules that fit on lines of 1000 bytes, and far longer lines.
set -eu

repeat() { yes "$2" | head -n "$1" | tr -d '\n'; }

# Grows the rules on standard input, and checks that the answer has the text and is short, and that
# the given number of lines were refused for their length.
expect_answer() {
  { cat; printf '\ngrow\nyear 4\n'; } | "$PROGRAM" > out
  grep -qF -- "$1" out || { echo "expected '$1'"; exit 1; }
  test "$(wc -l < out)" -lt 200
  test "$(grep -c 'line is too long' out)" = "${2:-0}" || { echo "wrong refusals for '$1'"; exit 1; }
}

{ printf 'a=>'; repeat 997 '^'; } | expect_answer 'out of the picture'
{ printf 'a=^^'; repeat 332 '(^'; repeat 332 ')'; } | expect_answer 'Year 1 goes wrong'
{ printf 'a=^^'; repeat 249 '(<a)'; } | expect_answer 'tines cross'
repeat 166 'a=^^a;' | expect_answer 'holds up every star'

# Full lines that end in a command. The last is refused for its year, so the rule before it wins.
{ printf 'a=>'; repeat 992 '^'; printf ';grow'; } | expect_answer '(size 993 of 3'
{ repeat 165 'a=^^a;'; printf '    year 3'; } | expect_answer 'Your year 3'
{ printf 'a = ^^a\na=^;year '; repeat 991 9; } | expect_answer 'holds up every star'

# The largest line that's too large for year, and the furthest crossing that a line can make.
{ printf 'a=^^a\nb='; repeat 991 '^'; printf ';year 1'; } | expect_answer 'would have size 994,'
{ printf 'a='; repeat 994 '^'; printf '(^)^'; } | expect_answer 'row 996, column 2, out of the'

# These match the shed pairs, and have a full line for each other letter. They're grown no further.
{
  printf 'a=^^b; b=^^c\nc=^^^'
  repeat 199 '^(>d)'
  for letter in d e f g h i j k l m n o p q r s t u v w x y z; do
    printf '\n%s=' "$letter"
    repeat 998 '^'
  done
} | expect_answer 'Shorten them, and he can grow on'

# Neither end of a 100 MB line is carried out, so the rule before it still wins.
{ printf 'a = ^^a\na = >'; head -c 100000000 /dev/zero | tr '\0' '^'; printf '; b = ^'; } \
  | expect_answer 'holds up every star' 1
