# Hasty sitters follow a seeing ghost through a noise of 20%.
$ seance watch BEWARE --noise 20 --word-size 3 --odds 2 --seed 2
The lamp is turned down. The sitters mishear 20% of the knocks.
Words are accepted at over 2 to 1. Seed 2.
The bars show their belief about the letter in lower case. * marks a mishearing.

Word 1 of 2, one of 32,768 candidates
knock  ghost  heard  _ABCDEFGHIJKLMNOPQRSTUVWXYZ.,?!'  bits  message
    1  low    high*  ▁▁▁▁▁▁▁▁▁▁▁▁▁▁▁▁▂▂▂▂▂▂▂▂▂▂▂▂▂▂▂▂  14.7  [p··]
    2  low    low    ▁▁▁▁▁▁▁▁▁▁▁▁▁▁▁▁▂▂▂▂▂▂▁▁▁▁▁▁▁▁▁▁  14.7  [p··]
    3  low    high*  ▁▁▁▁▁▁▁▁▁▁▁▁▁▁▁▁▁▁▃▃▃▃▁▁▁▁▁▁▁▁▁▁  14.3  [s··]
    4  low    low    ▁▁▁▁▁▁▁▁▁▁▁▁▁▁▁▁▂▂▃▄▃▂▁▁▁▁▁▁▁▁▁▁  14.0  [s··]
    5  low    low    ▁▁▁▁▁▁▁▁▁▁▁▁▁▁▁▁▂▂▄▃▂▁▁▁▁▁▁▁▁▁▁▁  14.0  [r··]
    6  low    low    ▁▁▁▁▁▁▁▁▁▁▁▁▁▁▁▁▃▃▃▂▁▁            14.3  [p··]
    7  low    low    ▂▂▂▂▂▂▂▂▂▂▂▂▂▂▂▁▂▂▂▁▁             14.4  [_··]
    8  low    low    ▂▂▂▂▂▂▂▂▂▂▁▁▁▁▁▁▁▁▁▁              14.0  [_··]
    9  low    low    ▃▃▃▃▃▃▁▁▁▁▁▁▁▁▁ ▁▁▁               13.5  [_··]
   10  low    low    ▄▄▄▃▂▂▁▁▁▁                        12.9  [_··]
   11  low    low    ▅▅▃▂▁▁▁▁▁                         12.2  [_··]
   12  high   high   ▃▅▄▃▁▁▁▁▁▁                        12.3  [a··]
   13  high   high   ▂▃▅▃▂▂▁▁▁▁                        12.4  [b··]
   14  low    low    ▂▄▆▂▁▁▁▁▁                         11.5  [b··]
   15  high   high   ▂▂▆▃▂▁▁▁▁▁                        11.3  [b··]
   16  low    high*  ▁▂▆▃▂▂▁▁▁▁                        11.7  [b··]
   17  low    low    ▁▂▇▂▁▁▁▁▁                         10.3  [b··]
   18  low    low    ▂▂▇▁▁▁                             9.7  [b··]
   19  low    low    ▂▃▇▁                               9.8  [b··]
   20  high   high   ▁▂▇▁▁▁                             9.0  [b··]
   21  low    high*  ▁▁▁▁▁▂▂▄▄▃▂▁▁▁                     8.7  [Bh·]
   22  low    low    ▁▁▁▁▁▂▃▅▄▂▁▁                       8.2  [Bg·]
   23  low    high*      ▁▁▂▅▄▃▁▁▁                      7.7  [Bg·]
   24  low    low    ▁▁▁▁▁▂▂▆▃▂▁▁                       7.1  [Bg·]
   25  low    low    ▁▁▁▁▁▂▃▆▂▁▁                        7.1  [Bg·]
   26  low    low    ▁▁▁▁▂▃▃▆▁▁                         7.7  [Bg·]
   27  low    high*  ▁▁▁▁▁▂▂▇▂▁                         6.4  [Bg·]
   28  low    high*      ▁▁▁▇▂▁▁                        5.7  [Bg·]
   29  low    low        ▁▁▂▇▁▁                         5.5  [Bg·]
   30  low    low    ▁▁▁▁▁▂▂▇▁                          5.6  [Bg·]
   31  low    low    ▁▁▁▁▁▂▃▇                           6.3  [Bg·]
   32  low    low    ▁▁▁▁▂▃▄▆                           7.1  [Bg·]
   33  low    low    ▂▃▇                                8.1  [b··]
   34  low    low    ▂▃▇                                8.8  [b··]
   35  high   low*   ▃▄▆                                9.7  [b··]
   36  high   high   ▂▃▇                                8.4  [b··]
   37  high   low*   ▂▃▇                                8.8  [b··]
   38  high   high   ▁▁▁▂▆▃▂▂                           7.4  [Bd·]
   39  high   high   ▁▁▁▁▆▄▃▂                           6.9  [Bd·]
   40  high   low*   ▁▁▁▁▇▂▂▁                           6.4  [Bd·]
   41  high   high     ▁▁▇▃▂▂                           5.8  [Bd·]
   42  high   high      ▁▆▄▃▂                           6.0  [Bd·]
   43  high   high       ▄▅▄▃                           6.4  [Be·]
   44  high   high       ▃▅▅▃                           6.2  [Be·]
   45  low    low        ▃▆▃▂                           5.9  [Be·]
   46  low    low        ▄▆▂▁                           5.6  [Be·]
   47  high   high       ▃▇▂▂                           5.0  [Be·]
   48  high   high       ▂▇▃▂                           4.8  [Be·]
   49  low    low        ▂▇▂▁                           3.9  [Be·]
   50  low    low        ▃▇▁▁                           3.6  [Be·]
   51  high   low*       ▃▇▁▁                           4.2  [Be·]
   52  high   high   ▁▁▁▁▁▁▁▁            ▁▂▅▅▂▁▁▁▁▁▁    3.3  [BEv]
   53  high   low*       ▃▇▁                            3.2  [Be·]
   54  high   high                       ▁▂▆▃▂          2.2  [BEv]
   55  high   low*                       ▁▂▇▂▁          1.7  [BEv]
The sitters accept "BEV". They are WRONG: the ghost meant "BEW".

Word 2 of 2, one of 32,768 candidates
knock  ghost  heard  _ABCDEFGHIJKLMNOPQRSTUVWXYZ.,?!'  bits  message
    1  low    low    ▂▂▂▂▂▂▂▂▂▂▂▂▂▂▂▂▁▁▁▁▁▁▁▁▁▁▁▁▁▁▁▁  14.7  BEV[_··]
    2  low    low    ▂▂▂▂▂▂▂▂▂▂▁▁▁▁▁▁▁▁▁▁▁▁▁▁▁▁▁▁▁▁▁▁  14.2  BEV[_··]
    3  low    low    ▃▃▃▃▃▃▂▁▁▁▁▁▁▁▁▁                  13.6  BEV[_··]
    4  low    low    ▄▄▄▃▂▂▁▁▁▁                        12.9  BEV[_··]
    5  low    low    ▅▅▃▂▁▁▁▁▁▁                        12.3  BEV[_··]
    6  high   high   ▃▅▄▃▁▁▁▁▁▁                        12.4  BEV[a··]
    7  low    low    ▄▆▃▂▁▁▁                           11.7  BEV[a··]
    8  low    low    ▅▆▂▁▁▁                            11.3  BEV[a··]
    9  high   high   ▃▇▃▁▁▁                            10.9  BEV[a··]
   10  low    low    ▄▇▂▁                              10.4  BEV[a··]
   11  low    low    ▅▆▁▁                              10.4  BEV[a··]
   12  high   high   ▃▇▁▁                               9.5  BEV[a··]
   13  high   low*   ▄▇▁                                9.3  BEV[a··]
   14  high   high   ▂█▁▁                               8.2  BEV[a··]
   15  high   low*   ▃▇▁                                7.9  BEV[a··]
   16  high   high                  ▁▂▇▂▁▁▁▁▁           6.9  BEV[Aq·]
   17  high   low*                 ▁▁▃▇▁▁▁              6.4  BEV[Aq·]
   18  high   high                  ▁▂▇▁▁▁▁▁            5.5  BEV[Aq·]
   19  high   high                   ▁▇▂▁▁▁▁▁           5.3  BEV[Aq·]
   20  high   high                   ▁▇▂▂▂▁▁▁           6.2  BEV[Aq·]
   21  high   high                    ▆▃▂▂▁▁▁▁▁▁▁▁▁▁▁   7.2  BEV[Aq·]
   22  high   high                    ▅▃▃▃▁▁▁▁▁▁▁▁▁▁▁   8.2  BEV[Aq·]
   23  low    low                     ▆▄▂▂▁▁▁           6.8  BEV[Aq·]
   24  high   high                    ▅▅▂▂▁▁▁▁▁▁▁▁▁▁▁   7.2  BEV[Aq·]
   25  high   low*                    ▆▄▁▁▁▁▁           6.0  BEV[Aq·]
   26  high   high                    ▅▅▂▂▁▁▁           6.1  BEV[Ar·]
   27  high   low*                    ▆▄▁▁▁▁            5.1  BEV[Aq·]
   28  high   high                    ▅▅▁▁▁▁▁           4.8  BEV[Ar·]
   29  high   high                    ▃▇▂▂▁▁▁           4.9  BEV[Ar·]
   30  high   high                    ▂▇▂▂▁▁▁▁▁▁▁▁▁▁▁   6.0  BEV[Ar·]
   31  high   high                    ▁▆▃▃▁▁▁▁▁▁▁▁▁▁▁   7.3  BEV[Ar·]
   32  low    low                     ▂▇▂▂▁▁▁           5.5  BEV[Ar·]
   33  high   high                    ▁▇▂▂▁▁▁▁▁▁▁▁▁▁▁   6.1  BEV[Ar·]
   34  low    high*                   ▁▆▃▃▁▁▁▁▁▁▁▁▁▁▁   7.3  BEV[Ar·]
   35  low    low                     ▁▇▂▂▁▁▁           5.4  BEV[Ar·]
   36  low    low    ▂▂▂▂▂▃▃▂▃▃▂▂▂                      4.3  BEV[ARe]
   37  low    low    ▂▂▂▂▂▄▄▁▂▂▁▁▁                      3.7  BEV[ARe]
   38  low    low    ▂▂▂▂▂▅▂▁▁▁▁▁▁                      3.3  BEV[ARe]
   39  high   high   ▁▁▁▁▁▆▃▁▁▁▁▁▁                      2.7  BEV[ARe]
   40  low    high*  ▁▁▁▁▁▄▄▁▂▂▁▁▁                      3.3  BEV[ARe]
   41  low    low    ▁▁▁▁▁▆▃▁▁▁▁▁▁                      2.7  BEV[ARe]
   42  low    low    ▂▂▂▂▂▇▂ ▁▁                         2.0  BEV[ARe]
The sitters accept "ARE".

The table falls still.
  The ghost meant    "BEWARE"
  The sitters wrote  "BEVARE"
  Wrong words        1 of 2
  Knocks             97, with 20 misheard
  Knocks per letter  16.17, against 17.98 at capacity
