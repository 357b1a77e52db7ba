# With no noise and even odds, a word at the board's end isn't taken for its neighbor.
$ seance watch '       A' --noise 0 --word-size 8 --odds 1 --seed 1
The lamp is turned down. The sitters mishear 0% of the knocks.
Words are accepted at over 1 to 1. Seed 1.
The bars show their belief about the letter in lower case. * marks a mishearing.

Word 1 of 1, one of 1,099,511,627,776 candidates
knock  ghost  heard  _ABCDEFGHIJKLMNOPQRSTUVWXYZ.,?!'  bits  message
    1  low    low    ▂▂▂▂▂▂▂▂▂▂▂▂▂▂▂▂                  39.0  [_·······]
    2  low    low    ▃▃▃▃▃▃▃▃                          38.0  [_·······]
    3  low    low    ▄▄▄▄                              37.0  [_·······]
    4  low    low    ▆▆                                36.0  [_·······]
    5  low    low    ▁▁▁▁▁▁▁▁▁▁▁▁▁▁▁▁▁▁▁▁▁▁▁▁▁▁▁▁▁▁▁▁  35.0  [__······]
    6  low    low    ▂▂▂▂▂▂▂▂▂▂▂▂▂▂▂▂                  34.0  [__······]
    7  low    low    ▃▃▃▃▃▃▃▃                          33.0  [__······]
    8  low    low    ▄▄▄▄                              32.0  [__······]
    9  low    low    ▆▆                                31.0  [__······]
   10  low    low    ▁▁▁▁▁▁▁▁▁▁▁▁▁▁▁▁▁▁▁▁▁▁▁▁▁▁▁▁▁▁▁▁  30.0  [___·····]
   11  low    low    ▂▂▂▂▂▂▂▂▂▂▂▂▂▂▂▂                  29.0  [___·····]
   12  low    low    ▃▃▃▃▃▃▃▃                          28.0  [___·····]
   13  low    low    ▄▄▄▄                              27.0  [___·····]
   14  low    low    ▆▆                                26.0  [___·····]
   15  low    low    ▁▁▁▁▁▁▁▁▁▁▁▁▁▁▁▁▁▁▁▁▁▁▁▁▁▁▁▁▁▁▁▁  25.0  [____····]
   16  low    low    ▂▂▂▂▂▂▂▂▂▂▂▂▂▂▂▂                  24.0  [____····]
   17  low    low    ▃▃▃▃▃▃▃▃                          23.0  [____····]
   18  low    low    ▄▄▄▄                              22.0  [____····]
   19  low    low    ▆▆                                21.0  [____····]
   20  low    low    ▁▁▁▁▁▁▁▁▁▁▁▁▁▁▁▁▁▁▁▁▁▁▁▁▁▁▁▁▁▁▁▁  20.0  [_____···]
   21  low    low    ▂▂▂▂▂▂▂▂▂▂▂▂▂▂▂▂                  19.0  [_____···]
   22  low    low    ▃▃▃▃▃▃▃▃                          18.0  [_____···]
   23  low    low    ▄▄▄▄                              17.0  [_____···]
   24  low    low    ▆▆                                16.0  [_____···]
   25  low    low    ▁▁▁▁▁▁▁▁▁▁▁▁▁▁▁▁▁▁▁▁▁▁▁▁▁▁▁▁▁▁▁▁  15.0  [______··]
   26  low    low    ▂▂▂▂▂▂▂▂▂▂▂▂▂▂▂▂                  14.0  [______··]
   27  low    low    ▃▃▃▃▃▃▃▃                          13.0  [______··]
   28  low    low    ▄▄▄▄                              12.0  [______··]
   29  low    low    ▆▆                                11.0  [______··]
   30  low    low    ▁▁▁▁▁▁▁▁▁▁▁▁▁▁▁▁▁▁▁▁▁▁▁▁▁▁▁▁▁▁▁▁  10.0  [_______·]
   31  low    low    ▂▂▂▂▂▂▂▂▂▂▂▂▂▂▂▂                   9.0  [_______·]
   32  low    low    ▃▃▃▃▃▃▃▃                           8.0  [_______·]
   33  low    low    ▄▄▄▄                               7.0  [_______·]
   34  low    low    ▆▆                                 6.0  [_______·]
   35  low    low    ▁▁▁▁▁▁▁▁▁▁▁▁▁▁▁▁▁▁▁▁▁▁▁▁▁▁▁▁▁▁▁▁   5.0  [________]
   36  low    low    ▂▂▂▂▂▂▂▂▂▂▂▂▂▂▂▂                   4.0  [________]
   37  low    low    ▃▃▃▃▃▃▃▃                           3.0  [________]
   38  low    low    ▄▄▄▄                               2.0  [________]
   39  low    low    ▆▆                                 1.0  [________]
   40  high   high    █                                 0.0  [_______a]
The sitters accept "       A".

The table falls still.
  The ghost meant    "       A"
  The sitters wrote  "       A"
  Wrong words        0 of 1
  Knocks             40, with 0 misheard
  Knocks per letter  5.00, against 5.00 at capacity
