# Reviews

## 2027-01-07, at 79e4ebb
**No bug found.** One gap is listed for the owner.

### For the owner to decide
**With 8 letters near 50%, a very unlucky word takes ten times the knocks that it should.** README.md
says that a truth at the least weight recovers. It does, but very slowly at 49%:

    tmp/main watch 'GHOSTLY!' --noise 49 --word-size 8 --seed 814591 | tail

| Seed | Knocks | The same draws, with floating-point weights |
|-|-|-|
| 1, an ordinary one | 157,137, in 15 s | 157,146 |
| 814591 | 2,348,314, in over 4 minutes | 261,859 |
| 929551 | 2,603,380, in 5 minutes | 228,728 |
| 795618 | 3,268,549, in over 6 minutes | 286,378 |

The truth's weight falls to 1, and is still there a million knocks later. The summary then shows
about 300,000 knocks a letter against 17,328 at capacity, and doesn't say that rounding is to blame.
Each word was right in the end. I found these seeds by searching the million that the program
chooses from for the worst luck, and only a handful do it. It isn't listed as a bug, as it breaks no
rule and the spec leaves the precision to the builder. Is that precision enough for 8 letters?

### What I tried
- 1,515 transcripts (1.5 million lines) against a separate model in Python, with every ghost, noise
  and word size, odds from 1 to a million, short last words, and the board's first and last words.
  They agreed, apart from which way an exact tie is rounded for display.
- 25 million words of 8 letters at a million to 1, with noises from 10% to 70%. Ten were wrong, which
  is within the odds. At 0% and 100%, none was wrong at any word size, even with `--odds 1`.
- The unluckiest seeds at 40%, 45%, 47%, 48% and 49%. Every word got through.
- Options at and past their limits, repeated options, and messages with accents, control characters
  or bad UTF-8. A terminal, a closed pipe, a full disk, `--pause`, and one to four cores.
- A message of 131,000 letters for each ghost, and a million knocks from 47% to 54%. The times are in
  line with README.md's. Its samples, and the given cases, all match.
- Two slips in a scratch copy, which left all 407 claims proved: `compare` dropping its parts' wrong
  words and half of their knocks, and its sitters starting with only half of the candidates. The
  committed program does neither, but README.md called the first of those jobs proved.
