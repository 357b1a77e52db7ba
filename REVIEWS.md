# Reviews

## 2027-01-07, at 8404de7
**One bug found.** It's the last review's gap, which is worse with other words than the one it tried.

### Bug: rounding can lose the truth for good, and the sitters then accept a wrong word
It takes a word of 7 or 8 letters near either end of the board, such as one that starts with three
spaces, a noise of about 40% or more, and rare bad luck.

    tmp/main watch '   BOO  ' --noise 43 --word-size 8 --seed 6329 | tail

**The right answer** is `"   BOO  "`, in about 4,700 knocks. That's what the same mishearings give
with floating-point weights. SPEC.md keeps weights above zero so that the truth can't be "lost for
good", and README.md says only that recovery at 49% "can take millions of knocks".

**The program** takes 115,688 knocks, and accepts `"   BWVZP"`. Longer odds don't save it:

| Message | Options, with `--word-size 8` | The program | With floating-point weights |
|-|-|-|-|
| 8 spaces | `--noise 40 --odds 1000000 --seed 430121` | wrong, 71,178 knocks | right, 2,912 |
| 8 apostrophes | `--noise 43 --odds 1000000 --seed 6329` | wrong, 124,178 | right, 4,685 |
| 8 spaces | `--noise 45 --odds 1000000 --seed 448485` | wrong, 408,451 | right, 10,170 |
| 7 spaces, a short last word | `--noise 45 --seed 448485` | wrong, 440,942 | not run |
| 8 spaces | `--noise 49 --seed 814591` | wrong, 42 million, in 57 minutes | not run |
| `A GHOST!` | `--noise 49 --seed 814591` | right, 8.2 million, in 12 minutes | not run |

The spec allows some wrong words, but these come from rounding, and are more than the odds allow. At
45% and a million to 1, 8 spaces come out wrong for at least 11 of the million seeds that the program
chooses from: 38908, 90432, 156754, 448485, 492877, 592420, 695707, 866636, 984327, 988087 and 991656.
With floating-point weights, all 11 are right within 13,000 knocks.

I found the seeds by searching for the worst luck, so a class would seldom meet this. The summary
does count the wrong word. In a scratch harness, words further from the ends, such as `"  HELLO "`,
came out right but slowly. So did 8 spaces, on the four unluckiest seeds at each of 10%, 20% and 30%.

### What else I tried
- 3,200 rows of `compare`: every noise and word size, at odds of 1, 3, 1,000 and a million. None
  failed, wrong words were in line with the odds, and the slowest took 9 CPU seconds a million knocks.
- 64 rows of the blind and prompted ghosts against their exact chances, for knocks and wrong words.
  Neighboring seeds give unrelated rows.
- 72 runs with AVX2 alone, which printed just what they do with AVX-512.
- Ctrl-C, SIGTERM and SIGHUP, stopping and resuming, a reader that stalls (at most 7 MB is held), a
  non-blocking pipe, and closed standard streams.
- Messages that look like commands, such as `help` and `compare`, letters that look like the board's,
  and odd ways to write a number or a pause.

## 2027-01-07, at 79e4ebb
**No bug found.** One gap is listed for the owner.

### For the owner to decide
**With 8 letters near 50%, a very unlucky word takes ten times the knocks that it should.** README.md
says that a truth at the least weight recovers. It does, but very slowly at 49%:

    tmp/main watch 'GHOSTLY!' --noise 49 --word-size 8 --seed 814591 | tail

| Seed | Knocks | The same draws, with floating-point weights |
|-|-|-|
| 1, an ordinary one | 157,137, in 15 s | 157,146 |
| 814591 | 2,348,314, in over 4 minutes | 261,859 |
| 929551 | 2,603,380, in 5 minutes | 228,728 |
| 795618 | 3,268,549, in over 6 minutes | 286,378 |

The truth's weight falls to 1, and is still there a million knocks later. The summary then shows
about 300,000 knocks a letter against 17,328 at capacity, and doesn't say that rounding is to blame.
Each word was right in the end. I found these seeds by searching the million that the program
chooses from for the worst luck, and only a handful do it. It isn't listed as a bug, as it breaks no
rule and the spec leaves the precision to the builder. Is that precision enough for 8 letters?

### What I tried
- 1,515 transcripts (1.5 million lines) against a separate model in Python, with every ghost, noise
  and word size, odds from 1 to a million, short last words, and the board's first and last words.
  They agreed, apart from which way an exact tie is rounded for display.
- 25 million words of 8 letters at a million to 1, with noises from 10% to 70%. Ten were wrong, which
  is within the odds. At 0% and 100%, none was wrong at any word size, even with `--odds 1`.
- The unluckiest seeds at 40%, 45%, 47%, 48% and 49%. Every word got through.
- Options at and past their limits, repeated options, and messages with accents, control characters
  or bad UTF-8. A terminal, a closed pipe, a full disk, `--pause`, and one to four cores.
- A message of 131,000 letters for each ghost, and a million knocks from 47% to 54%. The times are in
  line with README.md's. Its samples, and the given cases, all match.
- Two slips in a scratch copy, which left all 407 claims proved: `compare` dropping its parts' wrong
  words and half of their knocks, and its sitters starting with only half of the candidates. The
  committed program does neither, but README.md called the first of those jobs proved.
