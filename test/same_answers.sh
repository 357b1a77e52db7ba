#!/bin/sh
# Pins long outputs of the built program by their checksums, so that its vector code, pools and
# threads can't change a byte. Replace a checksum only when the output is meant to change.
set -e

check() {
  expected=$1
  shift
  actual=$("$PROGRAM" "$@" --seed 1 | cksum)
  if [ "$actual" != "$expected" ]; then
    echo "expected the checksum $expected, but got $actual" >&2
    exit 1
  fi
}

message=$(yes 'IS THERE ANYBODY THERE?' | head -n 1000 | tr '\n' ' ')
for cores in 1 4; do
  export STET_CORES=$cores
  check '1679324152 1429' compare --sittings 5000
  check '2221170456 407' compare --noise 40 --noise 45 --word-size 8 --sittings 100
  check '1304848956 405' compare --noise 49 --word-size 3 --word-size 8 --sittings 1
  check '2961886137 25591864' watch "$message" --word-size 8
  check '2867846216 871135' watch 'GHOSTLY!' --word-size 8 --noise 46
done
