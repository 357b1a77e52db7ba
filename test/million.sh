#!/bin/sh
# A million knocks take seconds in either command, even with a trillion candidates for each word.
set -e

timeout 20 "$PROGRAM" compare --noise 30 --word-size 8 --sittings 3000 --seed 1 > table
tr -d ',%' < table | awk '
  $1 == 30 { found = $3 > 1000000 && $6 > 88 && $6 < 100 && $7 <= 9 }
  END { exit !found }'

message=$(yes 'IS THERE ANYBODY THERE?' | head -n 4400 | tr '\n' ' ')
timeout 50 "$PROGRAM" watch "$message" --word-size 8 --odds 1000000 --seed 1 | tail -n 4 > summary
[ "$(head -n 1 summary)" = "  The sitters wrote  \"$message\"" ]
grep -q 'Wrong words  *0 of 13,200$' summary
grep -q 'Knocks  *1,[0-9][0-9][0-9],[0-9][0-9][0-9],' summary
