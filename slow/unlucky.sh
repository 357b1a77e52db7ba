#!/bin/sh
# The case of test/unlucky.sh that takes minutes on a development build. Run this from the
# project's top.
set -e

stet build -o tmp/seance
cd tmp
export PROGRAM=./seance
../test/unlucky.sh 'GHOSTLY!' 49 1000 814591 264806
