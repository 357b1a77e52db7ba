#!/bin/sh
# Bad luck only delays a word. These seeds were found by searching for the worst luck.
set -e

# `unrounded` is the knocks that the same draws take by Bayes' rule, worked to 80 digits. A
# sitting has to accept the right word, and may take 1% more knocks than that.
check() {
  message=$1 noise=$2 odds=$3 seed=$4 unrounded=$5
  most=$((unrounded + unrounded / 100))

  # A lost word can go on for minutes, so the transcript is cut off soon after the bound.
  "$PROGRAM" watch "$message" --word-size 8 --noise "$noise" --odds "$odds" --seed "$seed" \
    | head -n $((most + 20)) | tail -n 4 > summary
  knocks=$(tr -d , < summary | awk '$1 == "Knocks" && $2 != "per" { print $2 }')
  if ! grep -qxF "  The sitters wrote  \"$message\"" summary || [ "$knocks" -gt $most ]; then
    echo "\"$message\" at $noise% with the seed $seed wasn't accepted within $most knocks" >&2
    exit 1
  fi
}

# slow/unlucky.sh passes in a longer case.
if [ $# -gt 0 ]; then
  check "$@"
  exit
fi

check '   BOO  ' 43 1000 6329 4682
check '        ' 35 1000 10611637 1241
check '        ' 40 1000000 430121 2912
check "''''''''" 43 1000000 6329 4685
check '       ' 45 1000 448485 9293
check '        ' 47 1000 1535 22019
check '        ' 60 1000 321045 2918
check '  HELLO ' 43 1000 6329 4683
check '   BOO  ' 57 1000 964026 5442

# The loan goes to the words at the ends, which mustn't swamp their neighbors.
check '       A' 35 1000 10611637 1262
check "'''''''!" 45 1000 991656 9929

for case in 38908:11550 90432:11168 156754:11339 448485:10170 492877:12536 592420:10745 \
  695707:9518 866636:8350 984327:9449 988087:9643 991656:9928; do
  check '        ' 45 1000000 "${case%:*}" "${case#*:}"
done
