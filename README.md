# Table Knocking Séance

A ghost gets a message through knocks that may be misheard. The sitters hold a belief about every
possible next word. The ghost sees those beliefs, and knocks to say which side of their median the
truth is on. The sitters reweight the two sides, until one word is convincing enough. This is
Horstein's scheme for the binary symmetric channel with feedback, staged for a class.

Build it with `stet build -o tmp/seance`. Each command lists its options with `--help`.

## Watch a message emerge

    tmp/seance watch "IS ANYBODY THERE?" --seed 4

```text
Word 1 of 5, one of 1,048,576 candidates
knock  ghost  heard  _ABCDEFGHIJKLMNOPQRSTUVWXYZ.,?!'  bits  message
    1  low    low    ▂▂▂▂▂▂▂▂▂▂▂▂▂▂▂▂▁▁▁▁▁▁▁▁▁▁▁▁▁▁▁▁  19.5  [_···]
    2  high   high   ▁▁▁▁▁▁▁▁▁▃▃▃▃▃▃▃▁▁▁▁▁▁▁▁▁▁▁▁▁▁▁▁  19.2  [i···]
    3  low    low    ▁▁▁▁▁▁▁▁▂▃▃▃▃▁▁▁                  18.5  [k···]
    …
    9  low    high*           ▇▃▁▁                     14.1  [i···]
   10  low    low                  ▁▁▁▂▂▂▄▅▃▁▁▁▁▁▁▁▁▁  12.9  [Iu··]
```

The heading has the board's 32 letters, with `_` for a space. In brackets, the sitters are over 90%
sure of the capitals, and the bars show their belief about the next letter. `bits` is what they have
still to learn of the word, and `*` marks a misheard knock. Hasty sitters make mistakes:

    tmp/seance watch "BEWARE THE IDES OF MARCH" --noise 20 --odds 2 --seed 1

## Compare many sittings with capacity

    tmp/seance compare --noise 10 --seed 1

```text
noise  word size  knocks  per letter  at capacity  efficiency  wrong words
  10%          1  15,287       15.29         9.42       61.6%            0
  10%          4  43,850       10.96         9.42       85.9%            1
  10%          8  81,934       10.24         9.42       91.9%            1
```

Each row sends 1,000 random words, and longer words come closer to capacity. With `--odds 1` the
sitters seem to beat it, until you read the last column.

## Speed
These are on four cores with AVX-512. With only AVX2 they take up to 60% longer.

| Run | Knocks | Time | Memory |
|-|-|-|-|
| `compare --sittings 50000` | 61 million | 2.7 s | 3 MB |
| `compare`, 8 letters, 650 sittings at 40% | 1 million | 0.11 s | 2 MB |
| `compare`, 8 letters, 160 sittings at 45% | 1 million | 0.2 s | 3 MB |
| `compare`, 8 letters, 7 sittings at 49% | 1 million | 2.3 s | 12 MB |
| `watch`, 105,600 letters, 8 a word at 10%, to a file | 1 million | 0.2 s | 7 MB |

The runs are reweighed eight at a time (src/run_stack.stet), and a long side keeps each different
weight only once (src/pool.stet). Sittings that have heard the same knocks share their beliefs
(src/batch.stet). None of that changes a single weight.

## How it decides
- **Precision.** Weights are integers that add up to 2^62. A word has 1 to 8 letters, so there are up
  to 2^40 candidates, kept as runs of equal weight. Noise is a whole percent, from 0 to 49.
- **Rounding.** The side that wasn't heard shrinks by Bayes' rule, rounded down but never below 1.
  The other side gains exactly what was lost, in proportion. What that leaves over is dealt out
  evenly on that side, starting at the median.
- **A median inside a candidate.** The candidate goes whole to the side that makes the split more
  even, and on a tie, to the high side.
- **Stopping.** A word is accepted once it outweighs all the others together by more than `--odds`
  to 1. That's 1,000 by default, and at most a million.

## What's proved
Of the program:
- The totals that it keeps for the two sides always add up to exactly 2^62, and the counts that it
  keeps always add up to the number of candidates. That they match the runs is only tested.
- The ghost knocks whichever side the beliefs give for the true word, and the sitters update by the
  knock that they heard. A word's tally has every such knock, and counts the word as wrong exactly
  when it isn't the ghost's. That covers all of `watch`. In `compare`, it covers a sitting only from
  where it stops sharing its beliefs with others, which some never do.

Of the plain version of the beliefs in src/plain, which the program doesn't run:
- The beliefs always add up to exactly 2^62, no candidate is dropped, and no weight is below 1.
- Moving the median by one candidate would never make the split more even.
- An accepted word beats the odds, and a word that beats them is never overlooked when the sitters
  check. Until then both sides have weight to lose, and reweighting moves some to the side that it
  favors.
- Updating the beliefs can't overflow or panic.

## What's only tested
- The program's beliefs keep the plain version's rules, and agree with it weight for weight, for up
  to 2^40 candidates. That they can't overflow or panic is only tested too.
- Every update agrees, weight for weight, with a slow version that weighs each candidate separately
  (src/slow.tests), for up to 1,024 candidates. So do the side that a candidate is on and the knock
  at which a sitting stops. Updates are also checked against Bayes' rule in floating point.
- A truth at the least weight recovers, and the longest odds are reached, among 2^40 candidates.
- Sittings that share their beliefs have the same tally as they would one by one, and a transcript
  that's drawn on all cores is the same as one that's drawn a line at a time.
- The rate of mishearing, the capacity, spelling, the sums of tallies, all that's printed, and speed.

Options' ranges and a message's letters are checked at run time.
