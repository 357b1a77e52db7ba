# At 100%, a blind ghost's bits are all misheard, and none is wrong. K is 01011 in binary.
$ seance watch K --ghost blind --noise 100 --seed 1
The lamp is turned down. The sitters mishear 100% of the knocks.
Words are accepted at over 1,000 to 1. Seed 1.
The ghost is blind, and repeats each bit. * marks a wrong bit.

Word 1 of 1, one of 32 candidates
Knocks for each bit: 1
bit  ghost  heard low  heard high  taken  message
  1  low            0           1  low    [·]
  2  high           1           0  high   [·]
  3  low            0           1  low    [·]
  4  high           1           0  high   [·]
  5  high           1           0  high   [K]
The sitters accept "K".

The table falls still.
  The ghost meant    "K"
  The sitters wrote  "K"
  Wrong words        0 of 1
  Knocks             5, with 5 misheard
  Knocks per letter  5.00, against 5.00 at capacity
