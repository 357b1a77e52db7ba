# At 100%, every line of the transcript has its mishearing.
$ seance watch HI --noise 100 --word-size 2 --seed 1
The lamp is turned down. The sitters mishear 100% of the knocks.
Words are accepted at over 1,000 to 1. Seed 1.
The bars show their belief about the letter in lower case. * marks a mishearing.

Word 1 of 1, one of 1,024 candidates
knock  ghost  heard  _ABCDEFGHIJKLMNOPQRSTUVWXYZ.,?!'  bits  message
    1  low    high*  ▂▂▂▂▂▂▂▂▂▂▂▂▂▂▂▂                   9.0  [_·]
    2  high   low*           ▃▃▃▃▃▃▃▃                   8.0  [h·]
    3  low    high*          ▄▄▄▄                       7.0  [h·]
    4  low    high*          ▆▆                         6.0  [h·]
    5  low    high*  ▁▁▁▁▁▁▁▁▁▁▁▁▁▁▁▁▁▁▁▁▁▁▁▁▁▁▁▁▁▁▁▁   5.0  [H_]
    6  low    high*  ▂▂▂▂▂▂▂▂▂▂▂▂▂▂▂▂                   4.0  [H_]
    7  high   low*           ▃▃▃▃▃▃▃▃                   3.0  [Hh]
    8  low    high*          ▄▄▄▄                       2.0  [Hh]
    9  low    high*          ▆▆                         1.0  [Hh]
   10  high   low*            █                         0.0  [Hi]
The sitters accept "HI".

The table falls still.
  The ghost meant    "HI"
  The sitters wrote  "HI"
  Wrong words        0 of 1
  Knocks             10, with 10 misheard
  Knocks per letter  5.00, against 5.00 at capacity
