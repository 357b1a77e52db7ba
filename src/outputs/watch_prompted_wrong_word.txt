# A prompted ghost repeats a bit until one side leads.
$ seance watch 'no go' --ghost prompted --noise 20 --word-size 3 --odds 2 --seed 6
The lamp is turned down. The sitters mishear 20% of the knocks.
Words are accepted at over 2 to 1. Seed 6.
The ghost is prompted, and repeats each bit. * marks a wrong bit.

Word 1 of 2, one of 32,768 candidates
Lead for each bit: 3
bit  ghost  heard low  heard high  taken  message
  1  low            3           0  low    [···]
  2  high           3           0  low*   [···]
  3  high           1           4  high   [···]
  4  high           0           3  high   [···]
  5  low           13          10  low    [F··]
  6  low            4           1  low    [F··]
  7  high           1           4  high   [F··]
  8  high           0           3  high   [F··]
  9  high           1           4  high   [F··]
 10  high           0           3  high   [FO·]
 11  low            5           2  low    [FO·]
 12  low            3           0  low    [FO·]
 13  low            3           0  low    [FO·]
 14  low            4           1  low    [FO·]
 15  low            3           0  low    [FO_]
The sitters accept "FO ". They are WRONG: the ghost meant "NO ".

Word 2 of 2, one of 1,024 candidates
Lead for each bit: 3
bit  ghost  heard low  heard high  taken  message
  1  low            3           0  low    FO [··]
  2  low            4           1  low    FO [··]
  3  high           1           4  high   FO [··]
  4  high           0           3  high   FO [··]
  5  high           1           4  high   FO [G·]
  6  low            3           0  low    FO [G·]
  7  high           0           3  high   FO [G·]
  8  high           1           4  high   FO [G·]
  9  high           1           4  high   FO [G·]
 10  high           0           3  high   FO [GO]
The sitters accept "GO".

The table falls still.
  The ghost meant    "NO GO"
  The sitters wrote  "FO GO"
  Wrong words        1 of 2
  Knocks             119, with 25 misheard
  Knocks per letter  23.80, against 17.98 at capacity
