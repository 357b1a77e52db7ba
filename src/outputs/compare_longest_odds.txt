# Words of one and four letters are accepted at the longest odds.
$ seance compare --noise 35 --word-size 1 --word-size 4 --odds 1000000 --sittings 10 --seed 430121
Sittings in each row: 10, of one random word each.
Words are accepted at over 1,000,000 to 1. Seed 430121.

noise  word size  knocks  per letter  at capacity  efficiency  wrong words
  35%          1   2,188      218.80        75.84       34.7%            0
  35%          4   4,655      116.38        75.84       65.2%            0

Efficiency is the knocks a letter needs at capacity, over the knocks it took.
