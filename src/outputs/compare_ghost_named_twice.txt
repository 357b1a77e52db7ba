# A ghost that's named twice has two rows.
$ seance compare --noise 20 --word-size 1 --odds 1 --ghost seeing --ghost blind --ghost seeing --seed 1
Sittings in each row: 1,000, of one random word each.
Words are accepted at over 1 to 1. Seed 1.

noise  word size   ghost  knocks  per letter  at capacity  efficiency  wrong words
  20%          1  seeing   9,090        9.09        17.98      197.8%          445
  20%          1   blind  15,000       15.00        17.98      119.9%          428
  20%          1  seeing   9,090        9.09        17.98      197.8%          445

Efficiency is the knocks a letter needs at capacity, over the knocks it took.
Over 100% doesn't beat Shannon: it comes from wrong words, or a short run's luck.
Repeating is the simplest code, not the best. Feedback doesn't raise capacity.
