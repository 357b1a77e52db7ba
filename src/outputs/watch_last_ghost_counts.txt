# Of two ghosts that are named, the last one knocks.
$ seance watch OH --ghost blind --ghost prompted --noise 80 --word-size 1 --odds 3 --seed 2
The lamp is turned down. The sitters mishear 80% of the knocks.
Words are accepted at over 3 to 1. Seed 2.
The ghost is prompted, and repeats each bit. * marks a wrong bit.

Word 1 of 2, one of 32 candidates
Lead for each bit: 3
bit  ghost  heard low  heard high  taken  message
  1  low            0           3  low    [·]
  2  high           3           0  high   [·]
  3  high           3           0  high   [·]
  4  high           3           0  high   [·]
  5  high           5           2  high   [O]
The sitters accept "O".

Word 2 of 2, one of 32 candidates
Lead for each bit: 3
bit  ghost  heard low  heard high  taken  message
  1  low            0           3  low    O[·]
  2  high           3           0  high   O[·]
  3  low            0           3  low    O[·]
  4  low            0           3  low    O[·]
  5  low            1           4  low    O[H]
The sitters accept "H".

The table falls still.
  The ghost meant    "OH"
  The sitters wrote  "OH"
  Wrong words        0 of 2
  Knocks             36, with 33 misheard
  Knocks per letter  18.00, against 17.98 at capacity
