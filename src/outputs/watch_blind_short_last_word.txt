# A blind ghost's short last word has fewer knocks for each bit.
$ seance watch 'no go' --ghost blind --noise 20 --word-size 3 --odds 2 --seed 1
The lamp is turned down. The sitters mishear 20% of the knocks.
Words are accepted at over 2 to 1. Seed 1.
The ghost is blind, and repeats each bit. * marks a wrong bit.

Word 1 of 2, one of 32,768 candidates
Knocks for each bit: 9
bit  ghost  heard low  heard high  taken  message
  1  low            7           2  low    [···]
  2  high           1           8  high   [···]
  3  high           2           7  high   [···]
  4  high           1           8  high   [···]
  5  low            7           2  low    [N··]
  6  low            9           0  low    [N··]
  7  high           0           9  high   [N··]
  8  high           1           8  high   [N··]
  9  high           1           8  high   [N··]
 10  high           1           8  high   [NO·]
 11  low            9           0  low    [NO·]
 12  low            6           3  low    [NO·]
 13  low            8           1  low    [NO·]
 14  low            7           2  low    [NO·]
 15  low            4           5  high*  [NOA]
The sitters accept "NOA". They are WRONG: the ghost meant "NO ".

Word 2 of 2, one of 1,024 candidates
Knocks for each bit: 7
bit  ghost  heard low  heard high  taken  message
  1  low            4           3  low    NOA[··]
  2  low            7           0  low    NOA[··]
  3  high           0           7  high   NOA[··]
  4  high           3           4  high   NOA[··]
  5  high           2           5  high   NOA[G·]
  6  low            6           1  low    NOA[G·]
  7  high           1           6  high   NOA[G·]
  8  high           3           4  high   NOA[G·]
  9  high           1           6  high   NOA[G·]
 10  high           1           6  high   NOA[GO]
The sitters accept "GO".

The table falls still.
  The ghost meant    "NO GO"
  The sitters wrote  "NOAGO"
  Wrong words        1 of 2
  Knocks             205, with 37 misheard
  Knocks per letter  41.00, against 17.98 at capacity
