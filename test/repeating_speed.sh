#!/bin/sh
# A million knocks of a blind or prompted ghost take seconds at any noise, and all are counted.
set -e

# Each case is the noise, the word size, the odds and the letters. At 0% and 100% every knock has a
# line, and no argument can hold 200,000 letters, so those cases have only 640,000 knocks. The cases
# with 8 letters have the largest N and D.
for ghost in blind prompted; do
  for case in '0 1 1000 128000' '10 4 1000 40001' '45 1 1 4000' '49 1 1 600' '49 8 1000000 15' \
    '51 8 1000000 15' '90 4 1000 40001' '100 1 1000 128000'; do
    set -- $case
    options="--ghost $ghost --noise $1 --word-size $2 --odds $3 --seed 1"
    least=$(($1 % 100 == 0 ? 640000 : 1000000))
    message=$(yes 'IS THERE ANYBODY THERE?' | tr '\n' ' ' | head -c "$4")

    timeout 20 "$PROGRAM" watch "$message" $options > transcript
    knocks=$(tail -n 2 transcript | tr -d , | awk 'NR == 1 { print $2 }')
    lines_total=$(tr -d , < transcript | awk '/]$/ { sum += $3 + $4 } END { print sum }')
    [ "$knocks" -ge $least ]
    [ "$knocks" -eq "$lines_total" ]

    timeout 20 "$PROGRAM" compare --sittings $((2 * $4 / $2)) $options > table
    [ "$(tr -d , < table | awk -v ghost=$ghost '$3 == ghost { print $4 }')" -ge 1000000 ]
  done
done
