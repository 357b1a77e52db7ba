# With no doubt about any knock, seven letters take five knocks each.
$ seance compare --noise 0 --noise 100 --word-size 7 --sittings 20 --seed 448485
Sittings in each row: 20, of one random word each.
Words are accepted at over 1,000 to 1. Seed 448485.

noise  word size  knocks  per letter  at capacity  efficiency  wrong words
   0%          7     700        5.00         5.00      100.0%            0
 100%          7     700        5.00         5.00      100.0%            0

Efficiency is the knocks a letter needs at capacity, over the knocks it took.
