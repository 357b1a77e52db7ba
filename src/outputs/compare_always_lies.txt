# A table that always lies is as good as one that never does.
$ seance compare --noise 0 --noise 100 --word-size 1 --word-size 8 --sittings 100 --seed 2
Sittings in each row: 100, of one random word each.
Words are accepted at over 1,000 to 1. Seed 2.

noise  word size  knocks  per letter  at capacity  efficiency  wrong words
   0%          1     500        5.00         5.00      100.0%            0
   0%          8   4,000        5.00         5.00      100.0%            0
 100%          1     500        5.00         5.00      100.0%            0
 100%          8   4,000        5.00         5.00      100.0%            0

Efficiency is the knocks a letter needs at capacity, over the knocks it took.
