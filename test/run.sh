#!/bin/sh
# Plays the built program, $PROGRAM. It runs in an empty folder.
set -eu

echo 'a=^^a' | "$PROGRAM" > out
grep -qF 'a = ^^a' out
