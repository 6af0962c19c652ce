#!/bin/sh
# Runs the built program, $PROGRAM, in an empty folder.
set -e

echo 'pay PAY {writer} n={digits}' > shapes
printf 'PAY a n=1\noops\n' > log
"$PROGRAM" --shapes shapes --out out --finish . log
grep -qF '"text":"PAY a n=1\n"' out/messages.jsonl
grep -qF '"text":"oops\n"' out/scraps.jsonl
