# Words of three letters get through heavy noise, and through the liar that mirrors it.
$ seance compare --noise 43 --noise 57 --word-size 3 --sittings 4 --seed 6329
Sittings in each row: 4, of one random word each.
Words are accepted at over 1,000 to 1. Seed 6329.

noise  word size  knocks  per letter  at capacity  efficiency  wrong words
  43%          3   6,805      567.08       352.49       62.2%            0
  57%          3   5,311      442.58       352.49       79.6%            0

Efficiency is the knocks a letter needs at capacity, over the knocks it took.
