#!/bin/sh
# Passes the largest stags from one run of the built program to another, and fills the herd.
set -eu

repeat() { yes "$2" | head -n "$1" | tr -d '\n'; }

expect_count() {
  test "$(grep -cF -- "$2" out)" = "$1" || { echo "expected $1 of '$2'"; tail -n 30 out; exit 1; }
}

# Makes a stag from the rules, with the longest name and life, and leaves his line in a file.
make_stag() {
  printf '%s\nmake leaning 7 8 %s\n' "$1" "$(repeat 30 N)" | "$PROGRAM" | grep '^meet ' > meeting
}

# The first has the longest code, and the second is wide and has many tips.
unused=$(printf '%s=(^);' b c d e f g h i j k l m n o p q r s t u v w x y z)
for rules in "a=(^(^(^(^a))));$unused" 'a=^(<b)(>b)^^(<b)(>b)^a;b=^^^^b'; do
  make_stag "$rules"
  { cat meeting; printf '%s\ngrow\nyear 8\n' "$rules"; } | "$PROGRAM" > out
  expect_count 1 'holds up every star'
  test -z "$(grep '.\{80\}' out | grep -v '(size ')" || { echo 'a line is too wide'; exit 1; }
done

# Lines of 1000 bytes.
{
  printf 'a=%s\nmake upright 7 8 Big\n' "$(repeat 998 '^')"
  printf 'make upright 7 8 %s\n' "$(repeat 983 n)"
  printf 'meet %s\nwild %s\n' "$(repeat 995 a)" "$(repeat 995 9)"
} | "$PROGRAM" > out
for answer in 'His habits need' 'Type make,' "isn't a stag's code" 'Type wild and'; do
  expect_count 1 "$answer"
done

seq 9900 9999 | sed 's/^/wild /' | "$PROGRAM" > out
expect_count 1 '--- Stag 99 of 99: Wild 9988 ---'
expect_count 11 'The herd is full.'
