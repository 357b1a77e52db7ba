# A blind ghost's lines show the end of a long message.
$ seance watch 'IS ANYBODY THERE?' --ghost blind --word-size 8 --seed 4
The lamp is turned down. The sitters mishear 10% of the knocks.
Words are accepted at over 1,000 to 1. Seed 4.
The ghost is blind, and repeats each bit. * marks a wrong bit.

Word 1 of 3, one of 1,099,511,627,776 candidates
Knocks for each bit: 17
bit  ghost  heard low  heard high  taken  message
  1  low           15           2  low    [········]
  2  high           2          15  high   [········]
  3  low           15           2  low    [········]
  4  low           13           4  low    [········]
  5  high           3          14  high   [I·······]
  6  high           1          16  high   [I·······]
  7  low           16           1  low    [I·······]
  8  low           16           1  low    [I·······]
  9  high           3          14  high   [I·······]
 10  high           1          16  high   [IS······]
 11  low           14           3  low    [IS······]
 12  low           14           3  low    [IS······]
 13  low           15           2  low    [IS······]
 14  low           15           2  low    [IS······]
 15  low           16           1  low    [IS_·····]
 16  low           16           1  low    [IS_·····]
 17  low           14           3  low    [IS_·····]
 18  low           16           1  low    [IS_·····]
 19  low           17           0  low    [IS_·····]
 20  high           2          15  high   [IS_A····]
 21  low           15           2  low    [IS_A····]
 22  high           3          14  high   [IS_A····]
 23  high           1          16  high   [IS_A····]
 24  high           0          17  high   [IS_A····]
 25  low           15           2  low    [IS_AN···]
 26  high           2          15  high   [IS_AN···]
 27  high           1          16  high   [IS_AN···]
 28  low           13           4  low    [IS_AN···]
 29  low           16           1  low    [IS_AN···]
 30  high           2          15  high   [IS_ANY··]
 31  low           14           3  low    [IS_ANY··]
 32  low           17           0  low    [IS_ANY··]
 33  low           14           3  low    [IS_ANY··]
 34  high           1          16  high   [IS_ANY··]
 35  low           16           1  low    [IS_ANYB·]
 36  low           16           1  low    [IS_ANYB·]
 37  high           1          16  high   [IS_ANYB·]
 38  high           3          14  high   [IS_ANYB·]
 39  high           1          16  high   [IS_ANYB·]
 40  high           3          14  high   [IS_ANYBO]
The sitters accept "IS ANYBO".

Word 2 of 3, one of 1,099,511,627,776 candidates
Knocks for each bit: 17
bit  ghost  heard low  heard high  taken  message
  1  low           16           1  low    IS ANYBO[········]
  2  low           16           1  low    IS ANYBO[········]
  3  high           3          14  high   IS ANYBO[········]
  4  low           14           3  low    IS ANYBO[········]
  5  low           15           2  low    IS ANYBO[D·······]
  6  high           5          12  high   IS ANYBO[D·······]
  7  high           2          15  high   IS ANYBO[D·······]
  8  low           13           4  low    IS ANYBO[D·······]
  9  low           17           0  low    IS ANYBO[D·······]
 10  high           4          13  high   IS ANYBO[DY······]
 11  low           17           0  low    IS ANYBO[DY······]
 12  low           17           0  low    IS ANYBO[DY······]
 13  low           16           1  low    IS ANYBO[DY······]
 14  low           16           1  low    IS ANYBO[DY······]
 15  low           15           2  low    IS ANYBO[DY_·····]
 16  high           1          16  high   IS ANYBO[DY_·····]
 17  low           15           2  low    IS ANYBO[DY_·····]
 18  high           2          15  high   IS ANYBO[DY_·····]
 19  low           15           2  low    IS ANYBO[DY_·····]
 20  low           16           1  low    IS ANYBO[DY_T····]
 21  low           16           1  low    IS ANYBO[DY_T····]
 22  high           2          15  high   IS ANYBO[DY_T····]
 23  low           16           1  low    IS ANYBO[DY_T····]
 24  low           15           2  low    IS ANYBO[DY_T····]
 25  low           17           0  low    IS ANYBO[DY_TH···]
 26  low           17           0  low    IS ANYBO[DY_TH···]
 27  low           14           3  low    IS ANYBO[DY_TH···]
 28  high           2          15  high   IS ANYBO[DY_TH···]
 29  low           15           2  low    IS ANYBO[DY_TH···]
 30  high           1          16  high   IS ANYBO[DY_THE··]
 31  high           4          13  high   IS ANYBO[DY_THE··]
 32  low           13           4  low    IS ANYBO[DY_THE··]
 33  low           15           2  low    IS ANYBO[DY_THE··]
 34  high           2          15  high   IS ANYBO[DY_THE··]
 35  low           16           1  low    IS ANYBO[DY_THER·]
 36  low           17           0  low    IS ANYBO[DY_THER·]
 37  low           13           4  low    IS ANYBO[DY_THER·]
 38  high           5          12  high   IS ANYBO[DY_THER·]
 39  low           17           0  low    IS ANYBO[DY_THER·]
 40  high           1          16  high   IS ANYBO[DY_THERE]
The sitters accept "DY THERE".

Word 3 of 3, one of 32 candidates
Knocks for each bit: 13
bit  ghost  heard low  heard high  taken  message
  1  high           2          11  high   S ANYBODY THERE[·]
  2  high           2          11  high   S ANYBODY THERE[·]
  3  high           0          13  high   S ANYBODY THERE[·]
  4  low           12           1  low    S ANYBODY THERE[·]
  5  high           0          13  high   S ANYBODY THERE[?]
The sitters accept "?".

The table falls still.
  The ghost meant    "IS ANYBODY THERE?"
  The sitters wrote  "IS ANYBODY THERE?"
  Wrong words        0 of 3
  Knocks             1,425, with 152 misheard
  Knocks per letter  83.82, against 9.42 at capacity
