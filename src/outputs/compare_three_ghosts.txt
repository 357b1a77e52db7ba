# Each noise and word size has a row for each ghost.
$ seance compare --noise 10 --ghost seeing --ghost prompted --ghost blind --seed 1
Sittings in each row: 1,000, of one random word each.
Words are accepted at over 1,000 to 1. Seed 1.

noise  word size     ghost   knocks  per letter  at capacity  efficiency  wrong words
  10%          1    seeing   15,287       15.29         9.42       61.6%            0
  10%          1  prompted   25,150       25.15         9.42       37.4%            0
  10%          1     blind   65,000       65.00         9.42       14.5%            0
  10%          4    seeing   43,850       10.96         9.42       85.9%            1
  10%          4  prompted  125,300       31.32         9.42       30.1%            1
  10%          4     blind  300,000       75.00         9.42       12.6%            0
  10%          8    seeing   81,931       10.24         9.42       91.9%            1
  10%          8  prompted  249,866       31.23         9.42       30.1%            1
  10%          8     blind  680,000       85.00         9.42       11.1%            0

Efficiency is the knocks a letter needs at capacity, over the knocks it took.
Repeating is the simplest code, not the best. Feedback doesn't raise capacity.
