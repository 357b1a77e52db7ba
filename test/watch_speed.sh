#!/bin/bash
# Watching a knock costs only a few times what it does in a comparison. This compares CPU times on
# one core, so that it doesn't depend on how fast or how busy the machine is.
set -eo pipefail
export STET_CORES=1 LC_ALL=C
TIMEFORMAT='%U %S'
most_times_slower=20

check() {
  noise=$1 size=$2 words=$3
  options="--noise $noise --word-size $size --seed 1"
  message=$(awk -v n=$((words * size)) 'BEGIN {
    for (i = 0; i < n; i++) printf "%s", substr("IS THERE ANYBODY THERE?", i % 23 + 1, 1) }')

  { time "$PROGRAM" compare --sittings "$words" $options > /dev/null; } 2> comparing
  { time "$PROGRAM" watch "$message" $options > /dev/null; } 2> watching
  times=$(paste watching comparing | awk '{ print int(($1 + $2) / ($3 + $4)) }')
  if [ "$times" -gt $most_times_slower ]; then
    echo "at $noise% with $size letters, watch takes $times times as long as compare" >&2
    exit 1
  fi
}

# slow/watch_speed.sh passes in the longer cases.
if [ $# -gt 0 ]; then
  check "$@"
  exit
fi

# These go from a few runs on a side to thousands. Each has enough words to be timed.
check 0 8 15000
check 10 4 20000
check 30 1 30000
check 30 8 3000
check 40 4 1000
check 43 8 150
check 45 8 50
check 47 4 30
check 47 8 7
check 49 1 50

# A liar costs no more.
check 55 8 50
check 100 8 15000
