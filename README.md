# Table Knocking Séance

A ghost gets a message through knocks that may be misheard. The sitters hold a belief about every
possible next word. The ghost sees those beliefs, and knocks to say which side of their median the
truth is on. The sitters reweight the two sides, until one word is convincing enough. This is
Horstein's scheme for the binary symmetric channel with feedback, staged for a class.

A word is a fixed number of letters, in which a space is a letter like any other.

Build it with `stet build -o tmp/seance`. Each command lists its options with `--help`.

## Watch a message emerge

    tmp/seance watch "IS ANYBODY THERE?" --seed 4

```text
Word 1 of 5, one of 1,048,576 candidates
knock  ghost  heard  _ABCDEFGHIJKLMNOPQRSTUVWXYZ.,?!'  bits  message
    1  low    low    ▂▂▂▂▂▂▂▂▂▂▂▂▂▂▂▂▁▁▁▁▁▁▁▁▁▁▁▁▁▁▁▁  19.5  [_···]
    2  high   high   ▁▁▁▁▁▁▁▁▁▃▃▃▃▃▃▃▁▁▁▁▁▁▁▁▁▁▁▁▁▁▁▁  19.2  [i···]
    3  low    low    ▁▁▁▁▁▁▁▁▂▃▃▃▃▁▁▁                  18.5  [i···]
    …
    9  low    high*           ▇▃▁▁                     14.1  [i···]
   10  low    low                  ▁▁▁▂▂▂▄▅▃▁▁▁▁▁▁▁▁▁  12.9  [Iu··]
```

The heading has the board's 32 letters, with `_` for a space. In brackets, the sitters are over 90%
sure of the capitals, and the bars show their belief about the next letter. `bits` is what they have
still to learn of the word, and `*` marks a misheard knock. Hasty sitters make mistakes:

    tmp/seance watch "BEWARE THE IDES OF MARCH" --noise 20 --odds 2 --seed 1

## Compare many sittings with capacity

    tmp/seance compare --noise 10 --seed 1

```text
noise  word size  knocks  per letter  at capacity  efficiency  wrong words
  10%          1  15,287       15.29         9.42       61.6%            0
  10%          4  43,850       10.96         9.42       85.9%            1
  10%          8  81,931       10.24         9.42       91.9%            1
```

Each row sends 1,000 random words, and longer words come closer to capacity. With `--odds 1` the
sitters seem to beat it, until you read the last column.

## Let the table be a liar

    tmp/seance compare --noise 10 --noise 90 --word-size 4 --seed 1

```text
noise  word size  knocks  per letter  at capacity  efficiency  wrong words
  10%          4  43,850       10.96         9.42       85.9%            1
  90%          4  43,400       10.85         9.42       86.8%            0
```

A table that garbles nine knocks in ten carries as much as one that garbles one in ten, and the rows
differ only by luck. Above 50% the table is a *liar*. The sitters know it, so at 90% they take a
knock just as they would take the opposite one at 10%. The transcript has what they really heard:

    tmp/seance watch NO --noise 90 --word-size 1 --seed 3

```text
knock  ghost  heard  _ABCDEFGHIJKLMNOPQRSTUVWXYZ.,?!'  bits  message
    1  low    high*  ▂▂▂▂▂▂▂▂▂▂▂▂▂▂▂▂▁▁▁▁▁▁▁▁▁▁▁▁▁▁▁▁   4.5  [_]
    2  high   low*   ▁▁▁▁▁▁▁▁▁▃▃▃▃▃▃▃▁▁▁▁▁▁▁▁▁▁▁▁▁▁▁▁   4.2  [i]
```

`--noise` is a whole percent from 0 to 100, but not 50. Nothing gets through at 50, so it's refused.

## See what feedback buys

    tmp/seance compare --noise 10 --word-size 4 --ghost seeing --ghost prompted --ghost blind --seed 1

```text
noise  word size     ghost   knocks  per letter  at capacity  efficiency  wrong words
  10%          4    seeing   43,850       10.96         9.42       85.9%            1
  10%          4  prompted  125,300       31.32         9.42       30.1%            1
  10%          4     blind  300,000       75.00         9.42       12.6%            0
```

| `--ghost` | What it learns from the sitters | How it knocks |
|-|-|-|
| `seeing`, the default | All of their beliefs | For the side of the median that the truth is on |
| `prompted` | Only when to go on | Each bit, until one side has been heard D more times (5 here) |
| `blind` | Nothing | Each bit, N times (15 here) |

All three get the same words and the same luck. Repeating is the simplest code, not the best, and
feedback doesn't raise capacity. It lets a simple scheme come close to it.

The prompted and blind ghosts send five bits a letter, and their sitters take each bit as the side
that they heard more often, or with a liar, less often. `watch` then has a line for each bit, where
`*` marks a bit that was taken wrongly, and not a misheard knock:

    tmp/seance watch "NO GO" --ghost blind --noise 20 --word-size 3 --odds 2 --seed 1

```text
Word 1 of 2, one of 32,768 candidates
Knocks for each bit: 9
bit  ghost  heard low  heard high  taken  message
  1  low            7           2  low    [···]
  …
 14  low            7           2  low    [NO·]
 15  low            4           5  high*  [NOA]
The sitters accept "NOA". They are WRONG: the ghost meant "NO ".
```

## Speed
These are on four cores with AVX-512, and vary by 30% or more from day to day. With AVX2 alone,
`compare` takes up to three times as long, and `watch` at 49% twice as long. A liar takes as long
as the table that it mirrors.

| Run | Knocks | Time | Memory |
|-|-|-|-|
| `compare --sittings 50000` | 61 million | 3 s | 2 MB |
| `compare`, 8 letters, 650 sittings at 40% | 1 million | 0.15 s | 2 MB |
| `compare`, 8 letters, 160 sittings at 45% | 1 million | 0.3 s | 3 MB |
| `compare`, 8 letters, 7 sittings at 49% | 1 million | 6.5 s | 13 MB |
| `watch`, 105,600 letters, 8 a word at 10%, to a file | 1 million | 0.3 s | 4 MB |
| `watch`, 1,344 letters, 8 a word at 45%, to a file | 1 million | 4.3 s | 2 MB |
| `watch`, 56 letters, 8 a word at 49%, to a file | 1 million | 45 s | 9 MB |
| `compare --sittings 50000`, prompted and blind | 682 million | 0.4 s | 2 MB |
| `watch`, prompted, 32,000 letters at 10%, to a file | 1 million | 0.04 s | 2 MB |
| `watch`, blind, 8 letters at 49% and a million to 1 | 3 million | 0.04 s | 2 MB |

The runs are reweighed eight at a time (src/run_list.stet). A long side pools them 512 at a time,
and a pool keeps each different weight only once (src/pool.stet). Sittings that have heard the same
knocks share their beliefs (src/batch.stet). None of that changes a single weight.

## How it decides
All but the last of these are the seeing ghost's.
- **Precision.** Weights are integers that add up to 2^104. A word has 1 to 8 letters, so there are
  up to 2^40 candidates, kept as runs of equal weight.
- **Rounding.** A knock favors the side that was heard, or with a liar, the opposite one. The other
  side shrinks by Bayes' rule, and the favored side shares out the rest in proportion, less a unit
  for each of its candidates. Each side's multiplier is rounded down to 64 binary places, and every
  weight then goes up to the next unit above its product, so none is ever worn away.
- **The loan.** What that leaves of the total, at most 2^41 units, is a loan to the favored side's
  furthest candidate. It's repaid before the next knock is weighed, so it never piles up.
- **A median inside a candidate.** The candidate goes whole to the side that makes the split more
  even, and on a tie, to the high side.
- **Stopping.** A word is accepted once it outweighs all the others together by more than `--odds`
  to 1. That's 1,000 by default, and at most a million. It needs one part in 2^20 to spare, so that
  rounding can't turn a tie into a win.
- **Repeats.** N, which is odd, and D are the least that make a word of that length more than
  `--odds` times as likely to be right as wrong. The true chances are held between bounds of 96
  bits (src/chance.stet), so rounding never decides.

So bad luck only delays a word. The unluckiest sittings that we know of take the same knocks as they
would unrounded, to within a few percent, and most of them exactly. These limits are left:
- Bayes' rule itself accepts a wrong word now and then, and the odds limit how often for a random
  word. How often one at the very end of the board is wrong depends on the noise, and rounding adds
  nothing to it. At `--odds 20`, `"       A"` was wrong 0.7 times as often as the odds allow at 10%,
  1.5 times at 30% and 1.6 times at 45%.
- A knock can cost a candidate a trillionth of its weight. The stopping rule's spare part covers
  that for a million knocks in one word, and the longest that we've seen took 265,000.
- The least change in a weight can move a later median. So a long sitting may go differently than
  it would unrounded, and be a little longer or shorter.

## What's proved
These proofs are of the code that the program runs, with all of its shortcuts for speed, for up to
2^40 candidates. They start after the options are read and passed on, and stop at the *tally*, which
is the count of words, wrong words, letters, knocks and mishearings. Nothing that's printed is
proved.

The beliefs, in src/beliefs.stet:
- They start even, to within one unit.
- The weights always add up to exactly 2^104, no candidate is dropped, and no weight is below 1.
- A candidate is on the low side exactly when its middle comes before half of the weight. Moving the
  median by one candidate would never make the split more even, and moving it changes no weight.
- Every update gives each candidate just the weight that "Rounding" and "The loan" above would give
  it, if each were weighed separately.
- Until the sitters are convinced, each update gives every candidate what Bayes' rule does, to
  within a trillionth of that, and at most one unit more. That holds however light the candidate is,
  and leaves out the loan. What it comes to over a whole sitting is only tested.
- Above 50%, a knock leaves every weight just as the opposite knock would at 100 minus the noise.
- The favored side never loses weight, and gains some for as long as the sitters aren't convinced.
- An accepted word outweighs all the others by more than the odds and the part to spare, and the
  sitters never overlook one that does. That's by their rounded weights. How often they're really
  wrong is only tested.
- Making, updating and checking the beliefs always finish, and can't overflow or panic.
- Each weight behind a bar is exactly the sum of a stretch of candidates. Choosing the stretches is
  only tested.

A seeing ghost's sitting, in src/seeing.stet and src/batch.stet:
- The ghost knocks whichever side the beliefs give for the true word. A knock is misheard exactly
  when a draw from 0 to 99 is below the noise.
- The sitters update by the knock that they heard, with that same noise. They check after every
  knock, at the sitting's odds, and go on only if they aren't convinced.
- Though sittings share their beliefs in `compare`, each goes by just the knocks that it heard. That
  they start with every word of the right size as a candidate is only tested.

A blind or prompted ghost's sitting, in src/thresholds.stet and src/repeating.stet:
- N and D beat the odds for the word's own length, and no smaller odd N or smaller D would. For N
  that's by the exact chance of a majority (src/majority.stet). For D it takes as given that, at
  noise p, the side that wasn't meant wins with the chance p^D / (p^D + (1-p)^D). That 96 bits are
  enough to decide is checked on every call, and that an N or D is always found is only tested.
- The ghost knocks its word's bits in order, most significant first, at the table's noise. A bit ends
  just when it has had N knocks, or one side leads by D, and never on a tie.
- A blind ghost's word and N alone decide each of its knocks, and how many there are.
- The sitters' word is made of the side that they heard more often for each bit, or with a liar,
  less often. It's the ghost's if no knock was misheard, or with a liar, if every one was.

The tallies, for every ghost:
- A sitting's tally has every letter, knock and mishearing. It counts the word as wrong exactly when
  the accepted word isn't the ghost's.
- A row of `compare` has as many words and letters as were asked for.
- A row is split into parts for the cores, and each part counts all of its sittings' knocks,
  mishearings and wrong words. That those counts reach the row's total is only tested.
- Each part is run at the row's noise, odds and word size. That it has the row's ghost, with its N
  or D, is only tested.
- Each sitting in a row gets a differently numbered random generator. That its word and mishearings
  come from that generator is only tested.
- `watch` sends each word in turn by the ghost that it was given, records the accepted word, and
  adds up the words' tallies. A long transcript may be drawn on all cores, a few words at a time.
  Then this is proved of each few words, and joining them is only tested.

The tests also use a plain version of the beliefs, without the shortcuts (src/plain). It's proved to
keep the total, the least weight and an even split. What its update gives is only tested.

## What's only tested
- Every update agrees, weight for weight, with a slow version that shares nothing with the claims
  (src/plain/slow.stet). So do the median and the knock at which a sitting stops. That's tried on
  random knocks among a few candidates, on whole sittings for the default word's million, and on
  8,000 knocks at 49% among 32,768, where the sides are pooled (test/every_update.stet). Updates are
  also checked against Bayes' rule in floating point.
- Every update agrees with the plain version, for up to 2^40 candidates. That includes each knock of
  a whole sitting at 49% with 4 letters, and of one at 47% with 8.
- The built program, on one core and on four, prints the rows, the knocks' lines and the totals that
  the plain version works out afresh (test/same_as_plain.stet). test/same_answers.sh also pins some
  whole outputs by their checksums, which a deliberate change to the output has to replace.
- 22 of the unluckiest sittings, from 35% to 60%, accept the right word within 1% of their unrounded
  knocks (test/unlucky.sh). So does one at 49% (slow/unlucky.sh, which is run by hand).
- Through a spell of misleading knocks, a word anywhere on the board never falls a millionth
  below its unrounded weight. Among 2^40 candidates, a truth at the least weight recovers at 10% and
  40%, and the longest odds are reached.
- Sittings that share their beliefs have the same tally as they would one by one, and a transcript
  that's drawn on all cores is the same as one that's drawn a line at a time.
- Every noise, word size and odds gives an N and a D, and none is too close to call. They're also
  checked against exact fractions: D at any noise, and N up to 40% and from 60%.
- Every ghost has the same words and the same luck, and a million knocks of a blind or prompted one
  take seconds (test/repeating_speed.sh).
- From 0% to 49%, and at 55% and 100%, the seeing ghost's `watch` takes at most 20 times the CPU
  that `compare` does (test/watch_speed.sh). The longest cases are in slow/watch_speed.sh, which is
  run by hand.
- That the draws are even, the capacity, spelling, the bars and `bits`, all that's printed, and
  speed.
- That a sitting ends. With noise, no number of knocks is sure to be enough.

Options' ranges and a message's letters are checked at run time. So are overflows and indexes in all
code but the beliefs', such as the tallies and the drawing.
