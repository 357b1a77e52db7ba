# A word gets through a table that lies only just more often than not.
$ seance compare --noise 55 --word-size 3 --sittings 4 --seed 5
Sittings in each row: 4, of one random word each.
Words are accepted at over 1,000 to 1. Seed 5.

noise  word size  knocks  per letter  at capacity  efficiency  wrong words
  55%          3  10,201      850.08       691.99       81.4%            0

Efficiency is the knocks a letter needs at capacity, over the knocks it took.
