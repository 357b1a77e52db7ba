#!/bin/sh
# The cases of test/watch_speed.sh that take minutes on a development build. Run this from the
# project's top.
set -e

stet build -o tmp/seance
cd tmp
export PROGRAM=./seance
../test/watch_speed.sh 49 4 2
../test/watch_speed.sh 49 8 1
