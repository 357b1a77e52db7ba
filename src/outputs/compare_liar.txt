# A liar carries as much as the table that it mirrors.
$ seance compare --noise 10 --noise 90 --word-size 4 --seed 1
Sittings in each row: 1,000, of one random word each.
Words are accepted at over 1,000 to 1. Seed 1.

noise  word size  knocks  per letter  at capacity  efficiency  wrong words
  10%          4  43,850       10.96         9.42       85.9%            1
  90%          4  43,400       10.85         9.42       86.8%            0

Efficiency is the knocks a letter needs at capacity, over the knocks it took.
