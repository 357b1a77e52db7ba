# Ghosts come in the order given, and the note on repeating comes last.
$ seance compare --noise 0 --noise 30 --word-size 2 --odds 1 --sittings 200 --ghost blind --ghost seeing --ghost prompted --seed 7
Sittings in each row: 200, of one random word each.
Words are accepted at over 1 to 1. Seed 7.

noise  word size     ghost  knocks  per letter  at capacity  efficiency  wrong words
   0%          2     blind   2,000        5.00         5.00      100.0%            0
   0%          2    seeing   2,000        5.00         5.00      100.0%            0
   0%          2  prompted   2,000        5.00         5.00      100.0%            0
  30%          2     blind  26,000       65.00        42.12       64.8%           94
  30%          2    seeing  11,192       27.98        42.12      150.5%           94
  30%          2  prompted  18,774       46.94        42.12       89.7%           53

Efficiency is the knocks a letter needs at capacity, over the knocks it took.
Over 100% doesn't beat Shannon: it comes from wrong words, or a short run's luck.
Repeating is the simplest code, not the best. Feedback doesn't raise capacity.
