#!/bin/sh
# The built program's vector code, pools and threads print just what the plain version did. Each
# checksum is from the program as it was before it was tuned, at commit 33a5273.
set -e

check() {
  expected=$1
  shift
  actual=$("$PROGRAM" "$@" --seed 1 | cksum)
  if [ "$actual" != "$expected" ]; then
    echo "expected the checksum $expected, but got $actual" >&2
    exit 1
  fi
}

message=$(yes 'IS THERE ANYBODY THERE?' | head -n 1000 | tr '\n' ' ')
for cores in 1 4; do
  export STET_CORES=$cores
  check '3257683444 1429' compare --sittings 5000
  check '3752964598 407' compare --noise 40 --noise 45 --word-size 8 --sittings 100
  check '3596779676 405' compare --noise 49 --word-size 3 --word-size 8 --sittings 1
  check '2765937204 25611030' watch "$message" --word-size 8
  check '3952341238 869216' watch 'GHOSTLY!' --word-size 8 --noise 46
done
