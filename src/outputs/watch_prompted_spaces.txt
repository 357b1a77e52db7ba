# A prompted ghost sends a word that starts and ends with spaces, through heavy noise.
$ seance watch '   BOO  ' --ghost prompted --noise 43 --word-size 8 --seed 6329
The lamp is turned down. The sitters mishear 43% of the knocks.
Words are accepted at over 1,000 to 1. Seed 6329.
The ghost is prompted, and repeats each bit. * marks a wrong bit.

Word 1 of 1, one of 1,099,511,627,776 candidates
Lead for each bit: 38
bit  ghost  heard low  heard high  taken  message
  1  low          785         747  low    [········]
  2  low          142         104  low    [········]
  3  low          120          82  low    [········]
  4  low          142         104  low    [········]
  5  low           81          43  low    [_·······]
  6  low          211         173  low    [_·······]
  7  low          103          65  low    [_·······]
  8  low           85          47  low    [_·······]
  9  low          263         225  low    [_·······]
 10  low          103          65  low    [__······]
 11  low          119          81  low    [__······]
 12  low           89          51  low    [__······]
 13  low          106          68  low    [__······]
 14  low          258         220  low    [__······]
 15  low          110          72  low    [___·····]
 16  low          202         164  low    [___·····]
 17  low          181         143  low    [___·····]
 18  low          126          88  low    [___·····]
 19  high          85         123  high   [___·····]
 20  low          229         191  low    [___B····]
 21  low          132          94  low    [___B····]
 22  high         139         177  high   [___B····]
 23  high          96         134  high   [___B····]
 24  high         232         270  high   [___B····]
 25  high          90         128  high   [___BO···]
 26  low          161         123  low    [___BO···]
 27  high          83         121  high   [___BO···]
 28  high         132         170  high   [___BO···]
 29  high         232         270  high   [___BO···]
 30  high          92         130  high   [___BOO··]
 31  low           79          41  low    [___BOO··]
 32  low          209         171  low    [___BOO··]
 33  low          160         122  low    [___BOO··]
 34  low          139         101  low    [___BOO··]
 35  low          254         216  low    [___BOO_·]
 36  low          269         231  low    [___BOO_·]
 37  low           91          53  low    [___BOO_·]
 38  low          133          95  low    [___BOO_·]
 39  low          109          71  low    [___BOO_·]
 40  low          157         119  low    [___BOO__]
The sitters accept "   BOO  ".

The table falls still.
  The ghost meant    "   BOO  "
  The sitters wrote  "   BOO  "
  Wrong words        0 of 1
  Knocks             12,222, with 5,351 misheard
  Knocks per letter  1527.75, against 352.49 at capacity
