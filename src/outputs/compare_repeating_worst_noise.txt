# Repeating ghosts get through the worst noise at the longest odds.
$ seance compare --noise 49 --word-size 8 --odds 1000000 --sittings 1 --ghost blind --ghost prompted --seed 3
Sittings in each row: 1, of one random word each.
Words are accepted at over 1,000,000 to 1. Seed 3.

noise  word size     ghost     knocks  per letter  at capacity  efficiency  wrong words
  49%          8     blind  2,971,080   371385.00     17327.52        4.7%            0
  49%          8  prompted    877,308   109663.50     17327.52       15.8%            0

Efficiency is the knocks a letter needs at capacity, over the knocks it took.
Repeating is the simplest code, not the best. Feedback doesn't raise capacity.
