# A blind ghost sends the board's last word through a liar, at the longest odds.
$ seance watch "''''''''" --ghost blind --noise 60 --word-size 8 --odds 1000000 --seed 321045
The lamp is turned down. The sitters mishear 60% of the knocks.
Words are accepted at over 1,000,000 to 1. Seed 321045.
The ghost is blind, and repeats each bit. * marks a wrong bit.

Word 1 of 1, one of 1,099,511,627,776 candidates
Knocks for each bit: 729
bit  ghost  heard low  heard high  taken  message
  1  high         394         335  high   [········]
  2  high         409         320  high   [········]
  3  high         440         289  high   [········]
  4  high         433         296  high   [········]
  5  high         446         283  high   ['·······]
  6  high         448         281  high   ['·······]
  7  high         422         307  high   ['·······]
  8  high         434         295  high   ['·······]
  9  high         430         299  high   ['·······]
 10  high         423         306  high   [''······]
 11  high         441         288  high   [''······]
 12  high         430         299  high   [''······]
 13  high         435         294  high   [''······]
 14  high         439         290  high   [''······]
 15  high         449         280  high   ['''·····]
 16  high         445         284  high   ['''·····]
 17  high         427         302  high   ['''·····]
 18  high         441         288  high   ['''·····]
 19  high         443         286  high   ['''·····]
 20  high         413         316  high   [''''····]
 21  high         453         276  high   [''''····]
 22  high         443         286  high   [''''····]
 23  high         458         271  high   [''''····]
 24  high         454         275  high   [''''····]
 25  high         445         284  high   ['''''···]
 26  high         444         285  high   ['''''···]
 27  high         423         306  high   ['''''···]
 28  high         446         283  high   ['''''···]
 29  high         414         315  high   ['''''···]
 30  high         443         286  high   [''''''··]
 31  high         432         297  high   [''''''··]
 32  high         441         288  high   [''''''··]
 33  high         431         298  high   [''''''··]
 34  high         454         275  high   [''''''··]
 35  high         418         311  high   ['''''''·]
 36  high         455         274  high   ['''''''·]
 37  high         441         288  high   ['''''''·]
 38  high         441         288  high   ['''''''·]
 39  high         425         304  high   ['''''''·]
 40  high         427         302  high   ['''''''']
The sitters accept "''''''''".

The table falls still.
  The ghost meant    "''''''''"
  The sitters wrote  "''''''''"
  Wrong words        0 of 1
  Knocks             29,160, with 17,430 misheard
  Knocks per letter  3645.00, against 172.12 at capacity
