# There's a row for each noise and word size.
$ seance compare --sittings 10 --noise 0 --word-size 1 --word-size 3 --seed 9
Sittings in each row: 10, of one random word each.
Words are accepted at over 1,000 to 1. Seed 9.

noise  word size  knocks  per letter  at capacity  efficiency  wrong words
   0%          1      50        5.00         5.00      100.0%            0
   0%          3     150        5.00         5.00      100.0%            0

Efficiency is the knocks a letter needs at capacity, over the knocks it took.
