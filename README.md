# Table Knocking Séance

This is a terminal program for someone who teaches communication with feedback. A ghost sends a
message by knocking on a table, and any knock may be misheard. You can watch the message emerge
knock by knock, or run many trials and compare the knocks per letter with the channel's capacity.

The message is sent a *word* at a time. A word is a fixed number of letters, in which a space is a
letter like any other, and sending one word is a *sitting*. The listeners, or *sitters*, hold a
belief about every possible word. The ghost sees those beliefs, and knocks to say which side of
their median the truth is on. The sitters then reweight the two sides, until one word is convincing
enough. This is Horstein's scheme for the binary symmetric channel with feedback.

## Watch a message emerge
Build the program from the project's top folder, and give it a message. In every example here, a
line with only `…` stands for lines that were cut.

    stet build -o tmp/seance
    tmp/seance watch "IS ANYBODY THERE?" --seed 4

```text
The lamp is turned down. The sitters mishear 10% of the knocks.
Words are accepted at over 1,000 to 1. Seed 4.
The bars show their belief about the letter in lower case. * marks a mishearing.

Word 1 of 5, one of 1,048,576 candidates
knock  ghost  heard  _ABCDEFGHIJKLMNOPQRSTUVWXYZ.,?!'  bits  message
    1  low    low    ▂▂▂▂▂▂▂▂▂▂▂▂▂▂▂▂▁▁▁▁▁▁▁▁▁▁▁▁▁▁▁▁  19.5  [_···]
    2  high   high   ▁▁▁▁▁▁▁▁▁▃▃▃▃▃▃▃▁▁▁▁▁▁▁▁▁▁▁▁▁▁▁▁  19.2  [i···]
    3  low    low    ▁▁▁▁▁▁▁▁▂▃▃▃▃▁▁▁                  18.5  [i···]
…
    9  low    high*           ▇▃▁▁                     14.1  [i···]
   10  low    low                  ▁▁▁▂▂▂▄▅▃▁▁▁▁▁▁▁▁▁  12.9  [Iu··]
…
The sitters accept "?".

The table falls still.
  The ghost meant    "IS ANYBODY THERE?"
  The sitters wrote  "IS ANYBODY THERE?"
  Wrong words        0 of 5
  Knocks             215, with 28 misheard
  Knocks per letter  12.65, against 9.42 at capacity
```

The heading has the 32 letters of the *board*, with `_` for a space. In brackets, the sitters are
over 90% sure of the capitals, and the bars show their belief about the next letter. `bits` is what
they have still to learn of the word, and `*` marks a misheard knock.

`--noise` is the percentage of knocks that are misheard, and `--odds` is how sure the sitters must
be before they accept a word. Each command lists all of its options with `--help`. Hasty sitters
make mistakes, and these get two words of six wrong:

    tmp/seance watch "BEWARE THE IDES OF MARCH" --noise 20 --odds 2 --seed 1

## Compare many sittings with capacity

    tmp/seance compare --noise 10 --seed 1

```text
Sittings in each row: 1,000, of one random word each.
Words are accepted at over 1,000 to 1. Seed 1.

noise  word size  knocks  per letter  at capacity  efficiency  wrong words
  10%          1  15,287       15.29         9.42       61.6%            0
  10%          4  43,850       10.96         9.42       85.9%            1
  10%          8  81,931       10.24         9.42       91.9%            1

Efficiency is the knocks a letter needs at capacity, over the knocks it took.
```

Each row sends 1,000 random words, and longer words come closer to capacity. With `--odds 1` the
sitters seem to beat it, until you read the last column.

## Let the table be a liar

    tmp/seance compare --noise 10 --noise 90 --word-size 4 --seed 1

```text
…
noise  word size  knocks  per letter  at capacity  efficiency  wrong words
  10%          4  43,850       10.96         9.42       85.9%            1
  90%          4  43,400       10.85         9.42       86.8%            0
…
```

A table that garbles nine knocks in ten carries as much as one that garbles one in ten, and the rows
differ only by luck. Above 50% the table is a *liar*. The sitters know it, so at 90% they take a
knock just as they would take the opposite one at 10%. The transcript has what they really heard.

    tmp/seance watch NO --noise 90 --word-size 1 --seed 3

```text
…
knock  ghost  heard  _ABCDEFGHIJKLMNOPQRSTUVWXYZ.,?!'  bits  message
    1  low    high*  ▂▂▂▂▂▂▂▂▂▂▂▂▂▂▂▂▁▁▁▁▁▁▁▁▁▁▁▁▁▁▁▁   4.5  [_]
    2  high   low*   ▁▁▁▁▁▁▁▁▁▃▃▃▃▃▃▃▁▁▁▁▁▁▁▁▁▁▁▁▁▁▁▁   4.2  [i]
…
```

`--noise` is a whole percent from 0 to 100, but not 50. Nothing gets through at 50, so it's refused.

## See what feedback buys
Two other ghosts learn less from the sitters, and so have to repeat themselves.

    tmp/seance compare --noise 10 --word-size 4 --ghost seeing --ghost prompted --ghost blind --seed 1

```text
…
noise  word size     ghost   knocks  per letter  at capacity  efficiency  wrong words
  10%          4    seeing   43,850       10.96         9.42       85.9%            1
  10%          4  prompted  125,300       31.32         9.42       30.1%            1
  10%          4     blind  300,000       75.00         9.42       12.6%            0
…
```

| `--ghost` | What it learns from the sitters | How it knocks |
|-|-|-|
| `seeing`, the default | All of their beliefs | For the side of the median that the truth is on |
| `prompted` | Only when to go on | Each bit, until one side has been heard D more times (5 here) |
| `blind` | Nothing | Each bit, N times (15 here) |

All three get the same words and the same luck. Repeating is the simplest code, not the best, and
feedback doesn't raise capacity. It lets a simple scheme come close to it.

The prompted and blind ghosts send five bits a letter, and their sitters take each bit as the side
that they heard more often, or with a liar, less often. `watch` then has a line for each bit, where
`*` marks a bit that was taken wrongly, and not a misheard knock.

    tmp/seance watch "NO GO" --ghost blind --noise 20 --word-size 3 --odds 2 --seed 1

```text
…
Word 1 of 2, one of 32,768 candidates
Knocks for each bit: 9
bit  ghost  heard low  heard high  taken  message
  1  low            7           2  low    [···]
…
 14  low            7           2  low    [NO·]
 15  low            4           5  high*  [NOA]
The sitters accept "NOA". They are WRONG: the ghost meant "NO ".
…
```

## How it decides
All but the last of these choices concern the seeing ghost.
- **Precision.** Weights are integers that add up to 2^104. A word has 1 to 8 letters, so there are
  up to 2^40 candidates, kept as runs of equal weight.
- **Rounding.** A knock favors the side that was heard, or with a liar, the opposite one. The other
  side shrinks by Bayes' rule, and the favored side shares out the rest in proportion, less a unit
  for each of its candidates. Each side's multiplier is rounded down to 64 binary places, and every
  weight then goes up to the next unit above its product, so none is ever worn away.
- **The loan.** What that leaves of the total, at most 2^41 units, is a loan to the favored side's
  furthest candidate. It's repaid before the next knock is weighed, so it never piles up.
- **A median inside a candidate.** The candidate goes whole to the side that makes the split more
  even, and on a tie, to the high side.
- **Stopping.** A word is accepted once it outweighs all the others together by more than `--odds`
  to 1. That's 1,000 by default, and at most a million. It needs one part in 2^20 to spare, so that
  rounding can't turn a tie into a win.
- **Repeats.** N, which is odd, and D are the least that make a word of that length more than
  `--odds` times as likely to be right as wrong. The true chances are held between bounds of 96
  bits (src/chance.stet), so rounding never decides.

So bad luck only delays a word. The unluckiest sittings that we know of take the same knocks as they
would unrounded, to within a few percent, and most of them exactly. These limits are left:
- Bayes' rule itself accepts a wrong word now and then, and the odds limit how often for a random
  word. How often one at the very end of the board is wrong depends on the noise, and rounding adds
  nothing to it. At `--odds 20`, `"       A"` was wrong 0.7 times as often as the odds allow at 10%,
  1.5 times at 30% and 1.6 times at 45%.
- A knock can cost a candidate a trillionth of its weight. The stopping rule's spare part covers
  that for a million knocks in one word, and the longest that we've seen took 265,000.
- The least change in a weight can move a later median. So a long sitting may go differently than
  it would unrounded, and be a little longer or shorter.

## What's proved
These proofs are of the code that the program runs, with all of its shortcuts for speed, for up to
2^40 candidates. They start after the options are read and passed on, and stop at the *tally*, which
is the count of words, wrong words, letters, knocks and mishearings. Nothing that's printed is
proved.

**The seeing ghost is honest, and its sitters go only by what they hear.**
- The ghost knocks for the side of the median that the beliefs give for the true word. A knock is
  misheard exactly when a draw from 0 to 99 is below the noise.
- The sitters update by the knock that they heard, with that same noise. Though sittings share their
  beliefs in `compare`, each goes by just the knocks that it heard.

**Its sitters follow Bayes' rule, and no word is ever ruled out.**
- The beliefs start even, to within one unit. The weights always add up to exactly 2^104, no
  candidate is dropped, and no weight is below 1.
- Until the sitters are convinced, each single update gives every candidate what Bayes' rule does,
  to within a trillionth of that, and at most one unit more. That holds however light the candidate
  is, and leaves out the loan.
- Every update gives each candidate just the weight that "Rounding" and "The loan" above would give
  it, if each were weighed separately.
- The favored side never loses weight, and gains some for as long as the sitters aren't convinced.
- Above 50%, a knock leaves every weight just as the opposite knock would at 100 minus the noise.
- A candidate is on the low side exactly when its middle comes before half of the weight. Moving the
  median by one candidate would never make the split more even, and moving it changes no weight.

**They stop as soon as they're convinced, and no sooner.**
- They check after every knock, at the sitting's odds, and go on only if they aren't convinced.
- By their rounded weights, an accepted word outweighs all the others by more than the odds and the
  part to spare, and they never overlook one that does.

**The counts are honest, for every ghost.**
- A sitting's tally has every letter, knock and mishearing. It counts the word as wrong exactly when
  the accepted word isn't the ghost's.
- A row of `compare` has as many words and letters as were asked for, and each of its sittings gets
  a differently numbered random generator.
- A row is split into parts for the cores. Each part is run at the row's noise, odds and word size,
  and counts all of its own sittings' knocks, mishearings and wrong words.
- `watch` sends each word in turn by the ghost that it was given, records the accepted word, and
  adds up the words' tallies. Where a long transcript is drawn on all cores, a few words at a time,
  this is proved of each few words.

**The blind and prompted ghosts repeat just as much as the odds call for.**
- N and D beat the odds for the word's own length, and no smaller odd N or smaller D would. For N
  that's by the exact chance of a majority. For D it takes as given that, at noise p, the side that
  wasn't meant wins with the chance p^D / (p^D + (1-p)^D).
- The ghost knocks its word's bits in order, most significant first, at the table's noise. A bit
  ends just when it has had N knocks, or one side leads by D, and never on a tie.
- A blind ghost's word and N alone decide each of its knocks, and how many there are.
- The sitters' word is made of the side that they heard more often for each bit, or with a liar,
  less often. It's the ghost's if no knock was misheard, or with a liar, if every one was.

**Three smaller things are proved too.**
- Making, updating and checking the beliefs always finish, and can't overflow or panic.
- Each weight behind a bar is exactly the sum of a stretch of candidates.
- The plain version of the beliefs, which only tests use, keeps the total, the least weight and an
  even split.

## What's checked as it runs
The program checks the options' ranges and a message's letters. It checks on every call that 96 bits
are enough to decide N and D. Outside the beliefs, as in the tallies and the drawing, it also checks
for overflows and bad indexes.

## What's only tested
**What you see is only tested.**
- That covers all that's printed, including the capacity, the spelling, `bits`, the bars, and the
  choice of the candidates behind each bar. Some whole outputs are pinned in src/outputs, and longer
  ones by their checksums in test/same_answers.sh.
- On one core and on four, the built program prints the rows, the knocks' lines and the totals that
  the plain version works out afresh (test/same_as_plain.stet).
- A transcript that's joined from all cores is the same as one that's drawn a line at a time.

**So is how a whole sitting turns out.**
- The random draws are even, and sittings end. With noise, no number of knocks is sure to be enough.
- The sitters are really wrong about as often as their odds say.
- Twenty-two of the unluckiest sittings, from 35% to 60%, accept the right word within 1% of their
  unrounded knocks (test/unlucky.sh). So does one at 49% (slow/unlucky.sh).
- Through a spell of misleading knocks, a word anywhere on the board never falls a millionth below
  its unrounded weight. Among 2^40 candidates, a truth at the least weight recovers at 10% and 40%,
  and the longest odds are reached.

**So is the way that a row of `compare` is put together.**
- Its sitters start with every word of the right size as a candidate.
- Each part has the row's ghost, with its N or D, and the parts' counts reach the row's total.
- A sitting's word and mishearings come from its own generator, so every ghost has the same words
  and the same luck.
- Sittings that share their beliefs have the same tally as they would one by one.

**Tests also compare the arithmetic with simpler versions.**
- Every update agrees, weight for weight, with a slow version that shares nothing with the claims.
  So do the median and the knock at which a sitting stops. That's tried on random knocks among a few
  candidates, on whole sittings for the default word's million, and on 8,000 knocks at 49% among
  32,768, where the sides are pooled (test/every_update.stet).
- Every update agrees with the plain version, whose own update isn't proved, for up to 2^40
  candidates. That includes each knock of a whole sitting at 49% with 4 letters, and of one at 47%
  with 8. Updates are also checked against Bayes' rule in floating point.
- Every noise, word size and odds gives an N and a D, and none is too close to call. D is checked
  against exact fractions at any noise, and N up to 40% and from 60%.

**Speed is only tested.**
- A million knocks take seconds, for the seeing ghost at moderate noise (test/million.sh) and for
  the other two at any noise (test/repeating_speed.sh).
- From 0% to 49%, and at 55% and 100%, the seeing ghost's `watch` takes at most 20 times the CPU
  that `compare` does (test/watch_speed.sh and slow/watch_speed.sh).

## Speed
These times were taken on four cores with AVX-512, and vary by 30% or more from day to day. With
AVX2 alone, `compare` takes up to three times as long, and `watch` at 49% twice as long. A liar
takes as long as the table that it mirrors.

| Run | Knocks | Time | Memory |
|-|-|-|-|
| `compare --sittings 50000` | 61 million | 3 s | 2 MB |
| `compare`, 8 letters, 650 sittings at 40% | 1 million | 0.15 s | 2 MB |
| `compare`, 8 letters, 160 sittings at 45% | 1 million | 0.3 s | 3 MB |
| `compare`, 8 letters, 7 sittings at 49% | 1 million | 6.5 s | 13 MB |
| `watch`, 105,600 letters, 8 a word at 10%, to a file | 1 million | 0.3 s | 4 MB |
| `watch`, 1,344 letters, 8 a word at 45%, to a file | 1 million | 4.3 s | 2 MB |
| `watch`, 56 letters, 8 a word at 49%, to a file | 1 million | 45 s | 9 MB |
| `compare --sittings 50000`, prompted and blind | 682 million | 0.4 s | 2 MB |
| `watch`, prompted, 32,000 letters at 10%, to a file | 1 million | 0.04 s | 2 MB |
| `watch`, blind, 8 letters at 49% and a million to 1 | 3 million | 0.04 s | 2 MB |

## A map of the source
The modules are in src/, with their tests beside them in .tests files.

| Modules | What they do |
|-|-|
| main, watch, compare | They read the options, and run the two commands. |
| reading, line | They draw a seeing ghost's line for `watch`. |
| plan | It turns a kind of ghost into the way that its words are sent. |
| seeing, batch | They run the seeing ghost's sittings, alone or with shared beliefs. |
| repeating | It runs the blind and prompted ghosts' sittings. |
| thresholds, chance, majority | They work out N and D, and say what the true chances are. |
| board, channel, conditions, tally | They have the letters, noise, odds and counts for every ghost. |
| beliefs | It has the update and the stopping rule. Their specification and `watch`'s sums are in beliefs/. |
| plain/ | It has the plain version, without the shortcuts, and the slow one. Only tests use them. |

The beliefs are stored in layers, and none imports a layer above it. No layer's shortcut changes a
single weight.
1. **side** has the candidates on one side of the median. It shrinks or grows them, works out the
   loan, and hands candidates across when the median moves. The beliefs are two sides.
2. **run_stack** stores a side's runs, from the furthest to the nearest. It has the furthest
   candidate with its loan, then any pools, and then a list of loose runs next to the median.
3. **pool** has 512 runs that lie far from the median, and keeps each different weight only once.
4. **run_list** is the list that holds the loose runs and a pool's weights. It reweighs eight runs
   at a time.

All four layers use **weights**, which has the limits and the `Run` type, and **factor**, which
multiplies wide weights. Their claims are written in the terms of **runs**, which isn't compiled. It
says what runs stand for, one candidate at a time, however they're split or pooled.

To check a change, run `stet prove --thorough` and then `stet test --thorough --scripts`, which
includes the scripts in test/. Run the two in slow/ by hand. NOTES.md has the rules to keep.
