# A liar's transcript shows what was really heard.
$ seance watch NO --noise 90 --word-size 1 --seed 3
The lamp is turned down. The sitters mishear 90% of the knocks.
Words are accepted at over 1,000 to 1. Seed 3.
The bars show their belief about the letter in lower case. * marks a mishearing.

Word 1 of 2, one of 32 candidates
knock  ghost  heard  _ABCDEFGHIJKLMNOPQRSTUVWXYZ.,?!'  bits  message
    1  low    high*  ▂▂▂▂▂▂▂▂▂▂▂▂▂▂▂▂▁▁▁▁▁▁▁▁▁▁▁▁▁▁▁▁   4.5  [_]
    2  high   low*   ▁▁▁▁▁▁▁▁▁▃▃▃▃▃▃▃▁▁▁▁▁▁▁▁▁▁▁▁▁▁▁▁   4.2  [i]
    3  high   low*            ▁▁▁▁▃▃▃▁▁▁▁▁▁▁▁▁▁▁▁▁▁▁▁   3.9  [m]
    4  low    high*  ▁▁▁▁▁▁▁▁▁▂▂▂▂▅▅▂▁▁▁▁▁▁▁▁▁▁▁▁▁▁▁▁   2.8  [m]
    5  high   low*            ▁▁▁▁▂▇▂▁▁▁▁▁▁▁▁▁▁▁▁▁▁▁▁   2.2  [n]
    6  low    high*           ▁▁▁▁▂▇▁                   1.2  [n]
    7  high   low*                ▁█▁                   0.5  [n]
    8  low    high*               ▁█                    0.2  [n]
    9  high   high            ▁▁▁▁▂▇                    0.9  [n]
   10  high   low*                ▁█                    0.2  [n]
   11  high   high            ▁▁▁▁▂▇                    0.9  [n]
   12  high   low*                ▁█                    0.2  [n]
   13  high   low*                 █                    0.1  [n]
   14  low    high*                █                    0.0  [n]
   15  high   low*                 █                    0.0  [n]
The sitters accept "N".

Word 2 of 2, one of 32 candidates
knock  ghost  heard  _ABCDEFGHIJKLMNOPQRSTUVWXYZ.,?!'  bits  message
    1  low    high*  ▂▂▂▂▂▂▂▂▂▂▂▂▂▂▂▂▁▁▁▁▁▁▁▁▁▁▁▁▁▁▁▁   4.5  N[_]
    2  high   low*   ▁▁▁▁▁▁▁▁▁▃▃▃▃▃▃▃▁▁▁▁▁▁▁▁▁▁▁▁▁▁▁▁   4.2  N[i]
    3  high   low*            ▁▁▁▁▃▃▃▁▁▁▁▁▁▁▁▁▁▁▁▁▁▁▁   3.9  N[m]
    4  high   low*            ▁▁▁▁▂▂▅▂▂▂▂▂▂▂▂▂▂▂▂▂▂▂▂   3.8  N[o]
    5  low    high*           ▁▁▁▁▂▂▆▂▂▁▁▁▁▁▁▁▁▁▁▁▁▁▁   2.5  N[o]
    6  low    high*           ▁▁▁▁▂▂▇▁▁                 1.5  N[o]
    7  high   low*                ▁▁█▁▁                 0.6  N[o]
    8  low    high*               ▁▁█                   0.3  N[o]
    9  high   low*                  █                   0.1  N[o]
   10  low    low                   █▁▁                 0.4  N[o]
   11  low    low                   ▇▂▂▁▁▁▁▁▁▁▁▁▁▁▁▁▁   1.8  N[o]
   12  low    high*                 █▁▁                 0.4  N[o]
   13  low    low                   ▇▂▂▁▁▁▁▁▁▁▁▁▁▁▁▁▁   1.8  N[o]
   14  low    high*                 █▁▁                 0.4  N[o]
   15  low    high*                 █                   0.1  N[o]
   16  low    high*                 █                   0.0  N[o]
   17  high   low*                  █                   0.0  N[o]
The sitters accept "O".

The table falls still.
  The ghost meant    "NO"
  The sitters wrote  "NO"
  Wrong words        0 of 2
  Knocks             32, with 27 misheard
  Knocks per letter  16.00, against 9.42 at capacity
