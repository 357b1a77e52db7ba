# A prompted ghost's counts have commas.
$ seance watch "'" --ghost prompted --noise 49 --odds 1000000 --seed 2
The lamp is turned down. The sitters mishear 49% of the knocks.
Words are accepted at over 1,000,000 to 1. Seed 2.
The ghost is prompted, and repeats each bit. * marks a wrong bit.

Word 1 of 1, one of 32 candidates
Lead for each bit: 386
bit  ghost  heard low  heard high  taken  message
  1  high      12,559      12,945  high   [·]
  2  high      10,722      11,108  high   [·]
  3  high       8,375       8,761  high   [·]
  4  high       5,536       5,922  high   [·]
  5  high       8,758       9,144  high   [']
The sitters accept "'".

The table falls still.
  The ghost meant    "'"
  The sitters wrote  "'"
  Wrong words        0 of 1
  Knocks             93,830, with 45,950 misheard
  Knocks per letter  93830.00, against 17327.52 at capacity
