# Hasty sitters' wrong words are counted at a liar's table.
$ seance compare --noise 70 --noise 99 --word-size 2 --odds 2 --sittings 300 --ghost seeing --seed 7
Sittings in each row: 300, of one random word each.
Words are accepted at over 2 to 1. Seed 7.

noise  word size   ghost  knocks  per letter  at capacity  efficiency  wrong words
  70%          2  seeing  19,971       33.28        42.12      126.5%           91
  99%          2  seeing   3,081        5.13         5.44      105.9%           19

Efficiency is the knocks a letter needs at capacity, over the knocks it took.
Over 100% doesn't beat Shannon: it comes from wrong words, or a short run's luck.
