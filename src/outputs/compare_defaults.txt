# By default, five noises each have a row for three word sizes.
$ seance compare --sittings 40 --seed 12
Sittings in each row: 40, of one random word each.
Words are accepted at over 1,000 to 1. Seed 12.

noise  word size  knocks  per letter  at capacity  efficiency  wrong words
   0%          1     200        5.00         5.00      100.0%            0
   0%          4     800        5.00         5.00      100.0%            0
   0%          8   1,600        5.00         5.00      100.0%            0
   5%          1     451       11.28         7.01       62.1%            0
   5%          4   1,323        8.27         7.01       84.7%            0
   5%          8   2,462        7.69         7.01       91.1%            0
  10%          1     619       15.47         9.42       60.8%            0
  10%          4   1,764       11.03         9.42       85.4%            0
  10%          8   3,326       10.39         9.42       90.6%            0
  20%          1   1,264       31.60        17.98       56.9%            0
  20%          4   3,571       22.32        17.98       80.6%            0
  20%          8   6,392       19.98        17.98       90.0%            0
  30%          1   3,116       77.90        42.12       54.1%            0
  30%          4   8,224       51.40        42.12       81.9%            0
  30%          8  15,282       47.76        42.12       88.2%            0

Efficiency is the knocks a letter needs at capacity, over the knocks it took.
