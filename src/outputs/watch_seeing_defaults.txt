# A lower-case message is sent in capitals, four letters to a word.
$ seance watch 'is anybody there?' --seed 4
The lamp is turned down. The sitters mishear 10% of the knocks.
Words are accepted at over 1,000 to 1. Seed 4.
The bars show their belief about the letter in lower case. * marks a mishearing.

Word 1 of 5, one of 1,048,576 candidates
knock  ghost  heard  _ABCDEFGHIJKLMNOPQRSTUVWXYZ.,?!'  bits  message
    1  low    low    ▂▂▂▂▂▂▂▂▂▂▂▂▂▂▂▂▁▁▁▁▁▁▁▁▁▁▁▁▁▁▁▁  19.5  [_···]
    2  high   high   ▁▁▁▁▁▁▁▁▁▃▃▃▃▃▃▃▁▁▁▁▁▁▁▁▁▁▁▁▁▁▁▁  19.2  [i···]
    3  low    low    ▁▁▁▁▁▁▁▁▂▃▃▃▃▁▁▁                  18.5  [i···]
    4  low    low    ▂▂▂▂▂▂▂▂▂▅▄▂▁▁▁▁                  18.0  [i···]
    5  high   high   ▁▁▁▁▁▁▁▁▁▅▅▂▂▁▁▁                  17.0  [j···]
    6  low    low    ▁▁▁▁▁▁▁▁▁▇▃▁▁                     16.3  [i···]
    7  low    low    ▁▁▁▁▁▁▁▁▂▇▂                       16.2  [i···]
    8  high   high   ▁▁▁▁▁▁▁▁▁▇▂▁▁                     14.6  [i···]
    9  low    high*           ▇▃▁▁                     14.1  [i···]
   10  low    low                  ▁▁▁▂▂▂▄▅▃▁▁▁▁▁▁▁▁▁  12.9  [Iu··]
   11  low    high*                  ▁▁▁▁▂▆▄▁▁▁▁▁▁▁▁▁  12.2  [Iu··]
   12  low    low                    ▁▁▁▁▂▇▂▁          11.2  [Iu··]
   13  low    low                    ▁▁▁▁▃▇▁           10.9  [Iu··]
   14  low    low                  ▁▁▁▂▂▂▄▆            11.3  [Iu··]
   15  low    low                 ▁▁▁▂▂▂▂▆▃            12.3  [It··]
   16  low    low                 ▁▁▁▂▃▃▃▅▁            13.0  [It··]
   17  low    low    ▁▁▁▁▁▁▁▁▁█                        13.7  [i···]
   18  high   high                 ▁▁▁▄▆▂▃▁            12.0  [Ir··]
   19  high   high                   ▁▂▆▃▄▁            11.3  [Ir··]
   20  high   high                    ▁▅▄▅▁            10.9  [It··]
   21  low    low                     ▁▆▄▂▁            10.2  [Ir··]
   22  high   low*                    ▁█▂▁              9.5  [Ir··]
   23  high   high                    ▁▇▃▁              8.3  [Ir··]
   24  high   high                     ▇▄▂              8.1  [Ir··]
   25  high   high                     ▆▅▂▁             8.5  [Ir··]
   26  high   high                     ▄▆▃▁             9.6  [Is··]
   27  low    low                      ▅▆▁              7.7  [Is··]
   28  low    low                      ▆▅▁              6.7  [Ir··]
   29  high   high                     ▅▆▁              6.2  [Is··]
   30  low    high*  ▇▃▁                                6.0  [IS_·]
   31  low    low                      ▃▇▁              4.6  [Is··]
   32  low    low                      ▄▇               4.1  [Is··]
   33  low    low                      ▅▆               4.2  [Is··]
   34  low    low                      ▇▄               4.8  [Ir··]
   35  high   high                     ▆▅               3.7  [Ir··]
   36  high   high                     ▄▇               3.0  [Is··]
   37  high   high   ▂▅▂▂▅▂▂▁▁▁▁                        2.5  [IS_a]
   38  low    low                      ▃█               2.0  [Is··]
   39  high   high   ▁▇▂▁▂▁▁                            1.3  [IS_a]
   40  low    low    ▁█▁ ▁                              0.5  [IS_a]
   41  high   low*                     ▃▇               1.3  [Is··]
   42  high   high   ▁█▁ ▁                              0.5  [IS_a]
   43  high   high    █▁ ▁                              0.3  [IS_a]
   44  low    low     █                                 0.1  [IS_a]
   45  high   high    █                                 0.0  [IS_a]
   46  low    low     █                                 0.0  [IS_a]
The sitters accept "IS A".

Word 2 of 5, one of 1,048,576 candidates
knock  ghost  heard  _ABCDEFGHIJKLMNOPQRSTUVWXYZ.,?!'  bits  message
    1  low    low    ▂▂▂▂▂▂▂▂▂▂▂▂▂▂▂▂▁▁▁▁▁▁▁▁▁▁▁▁▁▁▁▁  19.5  IS A[_···]
    2  high   high   ▁▁▁▁▁▁▁▁▁▃▃▃▃▃▃▃▁▁▁▁▁▁▁▁▁▁▁▁▁▁▁▁  19.2  IS A[i···]
    3  high   low*   ▁▁▁▁▁▁▁▁▂▃▃▃▃▁▁▁                  18.5  IS A[i···]
    4  high   high   ▁▁▁▁▁▁▁▁▁▂▃▅▄▂▂▂▁▁▁▁▁▁▁▁▁▁▁▁▁▁▁▁  17.8  IS A[k···]
    5  high   high            ▁▁▃▆▂▂▂▁▁▁▁▁▁▁▁▁▁▁▁▁▁▁▁  17.6  IS A[l···]
    6  high   high             ▁▁▅▃▃▃▁▁▁▁▁▁▁▁▁▁▁▁▁▁▁▁  17.8  IS A[l···]
    7  high   high              ▁▂▃▄▄▁▁▁▁▁▁▁▁▁▁▁▁▁▁▁▁  18.6  IS A[n···]
    8  low    low               ▁▃▄▅▃▁▁▁▁▁▁▁▁▁▁▁▁▁▁▁▁  17.2  IS A[n···]
    9  high   high               ▁▂▅▅▁▁▁▁▁▁▁▁▁▁▁▁▁▁▁▁  16.9  IS A[n···]
   10  low    low                ▂▂▇▂                  15.9  IS A[n···]
   11  high   high               ▁▁▇▃                  15.2  IS A[n···]
   12  low    high*                ▇▄▁▁▁▁▁▁▁▁▁▁▁▁▁▁▁▁  15.1  IS A[n···]
   13  low    low                        ▁▁▁▁▁▁▄▄▄▂▁   13.5  IS A[N.··]
   14  low    high*                █▂                  12.9  IS A[n···]
   15  low    low                        ▁▁▁▁▁▁▂▅▅▁▁   11.8  IS A[N,··]
   16  low    high*                            ▁▂▇▂▁   11.1  IS A[N,··]
   17  low    low                              ▁▃▇▁    10.1  IS A[N,··]
   18  low    low                         ▁▁▁▁▁▂▄▇      9.9  IS A[N,··]
   19  low    low                        ▁▁▁▁▁▁▂▅▅     10.3  IS A[N,··]
   20  low    low                        ▁▁▁▁▁▁▃▆▂     11.3  IS A[N.··]
   21  low    high*                            ▁▇▃      9.4  IS A[N.··]
   22  low    low                        ▁▁▁▁▁▁▂▇▁      9.2  IS A[N.··]
   23  low    low                        ▁▁▁▁▁▁▂▇▁      9.4  IS A[N.··]
   24  low    low                        ▁▁▁▁▁▁▃▇      10.3  IS A[N.··]
   25  low    low                 ▁▁▁▁▁▁▁▁▂▂▂▂▂▄▅      12.1  IS A[N.··]
   26  low    low                ▁▁▁▁▁▁▁▁▂▂▂▂▂▂▅▂      12.9  IS A[Nz··]
   27  low    low                ▁▁▁▁▁▁▁▁▂▃▃▃▃▃▂▁      13.8  IS A[Nu··]
   28  high   high                       ▁▁▂▄▄▄▃▁      12.7  IS A[Nw··]
   29  high   high                        ▁▁▂▄▅▄▂      11.8  IS A[Ny··]
   30  low    high*                         ▁▂▅▆▂      11.1  IS A[Nz··]
   31  low    low                          ▁▁▂▆▄▁      10.7  IS A[Ny··]
   32  low    high*                          ▁▆▅▁      10.0  IS A[Ny··]
   33  low    low                           ▁▁▇▂▁       9.2  IS A[Ny··]
   34  low    low                    ▁▁▁▁▁▁▁▁▃▄▄▁▁▁     8.9  IS A[NYy·]
   35  low    low                          ▁▁▂█         9.2  IS A[Ny··]
   36  low    low                          ▁▁▃▇        10.1  IS A[Ny··]
   37  low    low                        ▁▁▁▂▄▆        10.7  IS A[Ny··]
   38  low    high*        ▁▁▁▁▁▁▁▁▁▁▂▄▃▁▁▁▁ ▁▁         9.2  IS A[NYq·]
   39  low    low                          ▁▁▃▇         9.6  IS A[Ny··]
   40  low    low                         ▁▁▂▃▇         9.9  IS A[Ny··]
   41  low    low                        ▁▁▁▂▅▆        10.3  IS A[Ny··]
   42  low    low                        ▁▁▁▃▆▄        11.0  IS A[Nx··]
   43  high   high                         ▁▁▆▅         9.7  IS A[Nx··]
   44  high   high                          ▁▅▇         8.9  IS A[Ny··]
   45  high   high   ▁▃▃▁▁▁▂▄▃▁▁▁▁   ▁▁                 8.3  IS A[NYg·]
   46  low    low                            ▃█         8.0  IS A[Ny··]
   47  high   high   ▁▂▆▂▂▂▂▂▂▁▁▁▁                      7.6  IS A[NYb·]
   48  low    low    ▁▂▇▁▁▁▁▁▁                          6.1  IS A[NYb·]
   49  high   high    ▁▇▁▁▁▁▁▁                          5.4  IS A[NYb·]
   50  low    low           ▁▁▁▁▁▁▁▁▃▃▃▃▃▃▁▁▁▁          4.4  IS A[NYBo]
   51  low    high*                 ▁▁▁▄▄▄▁▁▁▁          3.6  IS A[NYBr]
   52  low    low           ▁▁▁▁▁▁▁▁▂▂▂▅▅▂▁▁▁▁          2.7  IS A[NYBr]
   53  low    low           ▁▁▁▁▁▁▁▁▂▂▂▆▂▁              2.4  IS A[NYBr]
   54  low    low           ▁▁▁▁▁▁▁▁▃▃▃▃▁               3.8  IS A[NYBo]
   55  low    low    ▁▂▇                                4.3  IS A[NYb·]
   56  high   high          ▁▁▁▁▁▁▁▁▇▂▂▂▁               2.2  IS A[NYBo]
   57  low    low           ▁▁▁▁▁▁▁▁▇▁▁▁                1.5  IS A[NYBo]
   58  high   high                  █▁▁▁                0.5  IS A[NYBo]
   59  low    low                   █                   0.3  IS A[NYBo]
   60  high   high                  █                   0.1  IS A[NYBo]
   61  low    low                   █                   0.0  IS A[NYBo]
   62  high   high                  █                   0.0  IS A[NYBo]
The sitters accept "NYBO".

Word 3 of 5, one of 1,048,576 candidates
knock  ghost  heard  _ABCDEFGHIJKLMNOPQRSTUVWXYZ.,?!'  bits  message
    1  low    low    ▂▂▂▂▂▂▂▂▂▂▂▂▂▂▂▂▁▁▁▁▁▁▁▁▁▁▁▁▁▁▁▁  19.5  IS ANYBO[_···]
    2  low    high*  ▁▁▁▁▁▁▁▁▁▃▃▃▃▃▃▃▁▁▁▁▁▁▁▁▁▁▁▁▁▁▁▁  19.2  IS ANYBO[i···]
    3  low    low    ▁▁▁▁▁▁▁▁▂▃▃▃▃▁▁▁                  18.5  IS ANYBO[i···]
    4  low    low    ▂▂▂▂▂▂▂▂▂▅▄▂▁▁▁▁                  18.0  IS ANYBO[i···]
    5  low    low    ▂▂▂▂▂▂▂▂▃▄▂▁▁                     18.0  IS ANYBO[i···]
    6  low    low    ▃▃▃▃▃▃▃▂▁▂▁                       18.2  IS ANYBO[_···]
    7  high   high   ▁▁▁▁▃▄▄▃▂▃▁                       17.8  IS ANYBO[e···]
    8  low    low    ▂▂▂▂▄▅▂▁▁▁                        17.3  IS ANYBO[e···]
    9  low    low    ▂▂▂▂▆▃▁▁ ▁                        17.0  IS ANYBO[d···]
   10  high   high   ▁▁▁▁▇▄▁▁ ▁                        15.9  IS ANYBO[d···]
   11  low    low    ▁▁▁▁▇▂▁                           15.2  IS ANYBO[d···]
   12  high   high   ▁▁▁▁█▂▁                           14.3  IS ANYBO[d···]
   13  high   high       ▇▃▁▁ ▁                        14.0  IS ANYBO[d···]
   14  low    low                    ▁▁▁▁▂▂▂▄▅▃▁▁▁▁▁▁  12.7  IS ANYBO[Dx··]
   15  high   high                       ▁▁▁▂▆▄▁▁▁▁▁▁  12.0  IS ANYBO[Dx··]
   16  high   high       █▂▁▁                          12.0  IS ANYBO[d···]
   17  low    high*      ▇▃▁▁ ▁                        12.7  IS ANYBO[d···]
   18  low    low                            ▃▇▁▁▁▁▁▁  10.1  IS ANYBO[Dy··]
   19  low    low                           ▁▄▇         9.0  IS ANYBO[Dy··]
   20  low    low                           ▁▅▆         9.0  IS ANYBO[Dy··]
   21  high   high                           ▂█         7.3  IS ANYBO[Dy··]
   22  low    low                           ▁▃▇         7.1  IS ANYBO[Dy··]
   23  low    low                           ▁▄▇         7.8  IS ANYBO[Dy··]
   24  low    low                           ▁▆▅         8.6  IS ANYBO[Dx··]
   25  high   high                           ▃▇         6.8  IS ANYBO[Dy··]
   26  low    low                           ▁▄▇         6.8  IS ANYBO[Dy··]
   27  high   high   ▇▃▂                                5.0  IS ANYBO[DY_·]
   28  low    low                            ▃█         4.5  IS ANYBO[Dy··]
   29  low    high*                    ▁▁▂▂▅▅▂▂▂▂▁▁▁▁   3.3  IS ANYBO[DY_v]
   30  low    low                      ▁▁▂▂▆▂▁▁▁▁       2.5  IS ANYBO[DY_v]
   31  low    high*                      ▁▁▇▂▁▁▁▁       1.3  IS ANYBO[DY_v]
   32  low    low                        ▁▁█▁           0.6  IS ANYBO[DY_v]
   33  low    low                      ▁▁▂▂▇▁           2.0  IS ANYBO[DY_v]
   34  low    low                            ▃▇         4.0  IS ANYBO[Dy··]
   35  low    low                           ▁▄▇         5.0  IS ANYBO[Dy··]
   36  high   high                     ▁▁▇▂▂            1.9  IS ANYBO[DY_t]
   37  low    low                      ▁▁▇▁▁            1.5  IS ANYBO[DY_t]
   38  high   high                       █▁▁            0.4  IS ANYBO[DY_t]
   39  low    high*                      ▇▂▂            1.0  IS ANYBO[DY_t]
   40  low    low                        █▁▁            0.4  IS ANYBO[DY_t]
   41  low    low                        █              0.2  IS ANYBO[DY_t]
   42  high   high                       █              0.1  IS ANYBO[DY_t]
   43  low    low                        █              0.0  IS ANYBO[DY_t]
   44  high   high                       █              0.0  IS ANYBO[DY_t]
The sitters accept "DY T".

Word 4 of 5, one of 1,048,576 candidates
knock  ghost  heard  _ABCDEFGHIJKLMNOPQRSTUVWXYZ.,?!'  bits  message
    1  low    low    ▂▂▂▂▂▂▂▂▂▂▂▂▂▂▂▂▁▁▁▁▁▁▁▁▁▁▁▁▁▁▁▁  19.5  IS ANYBODY T[_···]
    2  low    low    ▃▃▃▃▃▃▃▃▂▁▁▁▁▁▁▁                  18.7  IS ANYBODY T[_···]
    3  high   high   ▁▁▁▁▁▃▃▃▃▁▁▁▁▁▁▁                  18.5  IS ANYBODY T[e···]
    4  high   high   ▁▁▁▁▁▂▂▄▄▂▂▂▂▂▂▂▁▁▁▁▁▁▁▁▁▁▁▁▁▁▁▁  18.2  IS ANYBODY T[h···]
    5  low    low    ▁▁▁▁▁▂▂▆▄▁▁▁▁▁▁▁                  17.0  IS ANYBODY T[g···]
    6  high   high        ▁▁▅▅▁▁▁▁▁▁▁                  16.4  IS ANYBODY T[h···]
    7  high   high          ▂▇▁▁▁▁▁▁▁                  16.3  IS ANYBODY T[h···]
    8  low    low         ▁▁▃▇▁▁▁▁▁▁▁                  14.6  IS ANYBODY T[h···]
    9  high   high          ▁█▁▁▁▁▁▁▁                  14.1  IS ANYBODY T[h···]
   10  low    low    ▁▁▂▂▃▅▄▂▁▁▁                       12.9  IS ANYBODY T[He··]
   11  high   high     ▁▁▁▅▅▂▁▁▁                       12.2  IS ANYBODY T[Hf··]
   12  low    low     ▁▁▁▂▆▄▁▁                         11.2  IS ANYBODY T[He··]
   13  low    low     ▁▁▁▃▇▂                           11.0  IS ANYBODY T[He··]
   14  low    low    ▁▁▂▂▃▆▁                           11.3  IS ANYBODY T[He··]
   15  high   high             ▁▁▁▁▁▁▁▃▄▃▁▁▁▁▁▁▁        9.3  IS ANYBODY T[HEr·]
   16  low    low     ▁▁▁▂▇                             9.2  IS ANYBODY T[He··]
   17  high   high              ▁▁▁▁▁▁▆▄▂▁▁▁▁▁▁         7.2  IS ANYBODY T[HEq·]
   18  high   low*             ▁▁▁▁▁▁▁▇▂▁               6.6  IS ANYBODY T[HEq·]
   19  high   high                    ▇▂▁               5.4  IS ANYBODY T[HEq·]
   20  high   high                    ▇▃▂▁▁▁▁▁▁         5.0  IS ANYBODY T[HEq·]
   21  high   high                    ▆▄▂▁▁▁▁▁▁         5.2  IS ANYBODY T[HEq·]
   22  high   high                    ▄▆▃▁▁▁▁▁▁         6.3  IS ANYBODY T[HEr·]
   23  low    low                     ▆▅▁               4.6  IS ANYBODY T[HEq·]
   24  high   high                    ▃▇▂▁▁▁▁▁▁         4.5  IS ANYBODY T[HEr·]
   25  high   low*                    ▄▇▁               3.4  IS ANYBODY T[HEr·]
   26  high   high   ▂▅▅▂▂▂▁▁▁▁                         2.7  IS ANYBODY T[HERa]
   27  high   low*   ▂▇▂▁▁▁                             1.7  IS ANYBODY T[HERa]
   28  high   high   ▁▇▂▁▁▁                             1.1  IS ANYBODY T[HERa]
   29  high   high   ▁▅▅▂▂▂▁▁▁▁                         2.4  IS ANYBODY T[HERa]
   30  high   low*   ▁▇▂▁▁▁                             1.1  IS ANYBODY T[HERa]
   31  high   high   ▁▅▅▂▂▂▁▁▁▁                         2.4  IS ANYBODY T[HERa]
   32  high   high    ▂▆▂▂▂▁▁▁▁                         2.5  IS ANYBODY T[HERb]
   33  high   high                     ▇▂▁▁▁▁▁▁         4.1  IS ANYBODY T[HEr·]
   34  high   high                     ▇▃▁▁▁▁▁▁▁        5.1  IS ANYBODY T[HEr·]
   35  low    low     ▁▂▂▂▇▁▁▁▁                         2.3  IS ANYBODY T[HERe]
   36  high   high     ▁▁▁▇▁▁▁▁                         1.7  IS ANYBODY T[HERe]
   37  low    low      ▁▁▁█                             0.5  IS ANYBODY T[HERe]
   38  high   high        █                             0.3  IS ANYBODY T[HERe]
   39  low    low         █                             0.1  IS ANYBODY T[HERe]
   40  high   low*     ▁▁▁█                             0.3  IS ANYBODY T[HERe]
   41  high   high        █                             0.1  IS ANYBODY T[HERe]
   42  high   high        █                             0.0  IS ANYBODY T[HERe]
   43  low    high*       █                             0.2  IS ANYBODY T[HERe]
   44  low    low         █                             0.0  IS ANYBODY T[HERe]
   45  low    low         █                             0.0  IS ANYBODY T[HERe]
The sitters accept "HERE".

Word 5 of 5, one of 32 candidates
knock  ghost  heard  _ABCDEFGHIJKLMNOPQRSTUVWXYZ.,?!'  bits  message
    1  high   high   ▁▁▁▁▁▁▁▁▁▁▁▁▁▁▁▁▂▂▂▂▂▂▂▂▂▂▂▂▂▂▂▂   4.5  S ANYBODY THERE[p]
    2  high   high                   ▁▁▁▁▁▁▁▃▃▃▃▃▃▃▃▃   3.7  S ANYBODY THERE[w]
    3  high   low*                   ▁▁▁▁▁▁▁▃▃▃▃▁▁▁▁▁   3.5  S ANYBODY THERE[w]
    4  high   high                   ▁▁▁▁▁▁▁▂▂▅▅▂▂▂▂▂   2.6  S ANYBODY THERE[y]
    5  high   high                          ▁▁▂▆▂▂▂▂▂   2.2  S ANYBODY THERE[z]
    6  high   high                            ▁▃▃▃▃▃▃   2.7  S ANYBODY THERE[z]
    7  high   high                             ▁▁▁▄▄▄   2.1  S ANYBODY THERE[?]
    8  low    low                             ▁▂▂▂▆▂▂   1.9  S ANYBODY THERE[?]
    9  high   high                             ▁▁▁▇▂▂   1.1  S ANYBODY THERE[?]
   10  low    low                              ▁▁▁█▁▁   0.5  S ANYBODY THERE[?]
   11  high   high                                █▁▁   0.2  S ANYBODY THERE[?]
   12  low    high*                               ▇▂▂   0.9  S ANYBODY THERE[?]
   13  low    low                                 █▁▁   0.2  S ANYBODY THERE[?]
   14  low    high*                               ▇▂▂   0.9  S ANYBODY THERE[?]
   15  low    low                                 █▁▁   0.2  S ANYBODY THERE[?]
   16  low    low                                 █     0.1  S ANYBODY THERE[?]
   17  high   high                                █     0.0  S ANYBODY THERE[?]
   18  low    low                                 █     0.0  S ANYBODY THERE[?]
The sitters accept "?".

The table falls still.
  The ghost meant    "IS ANYBODY THERE?"
  The sitters wrote  "IS ANYBODY THERE?"
  Wrong words        0 of 5
  Knocks             215, with 28 misheard
  Knocks per letter  12.65, against 9.42 at capacity
