#!/bin/sh
# Runs the built program, $PROGRAM, in an empty folder.
set -eu

"$PROGRAM" watermelon banana durian --trace 300 > meal.svg 2> story
grep -qxF '3 platters, 484 mouthfuls, 229 satisfied monkeys' story
grep -qxF 'stolen from platter 2 (banana)' story

code=0
"$PROGRAM" turnip 2> refusal || code=$?
test "$code" = 2
grep -qF "there's no rule for" refusal
