# A seeing ghost that's asked for has its column, and no note on repeating.
$ seance compare --noise 10 --word-size 1 --ghost seeing --seed 1
Sittings in each row: 1,000, of one random word each.
Words are accepted at over 1,000 to 1. Seed 1.

noise  word size   ghost  knocks  per letter  at capacity  efficiency  wrong words
  10%          1  seeing  15,287       15.29         9.42       61.6%            0

Efficiency is the knocks a letter needs at capacity, over the knocks it took.
