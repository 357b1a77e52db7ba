# Notes

## Open questions about the spec
- Should the odds hold for each word, or only for a random one? Unrounded, Bayes' rule gets a word
  at the very end of the board wrong about one and a half times as often as the odds say. Rule 13 is
  read as being about rounding, which adds nothing to that. A stricter stop would move every row.
- May a row move by just over 1% where rounding used to settle ties? At `--odds 1`, 20% and one
  letter, a word often has exactly half of the weight, which doesn't convince the sitters (rule 5).
  Those rows take 0.7% more knocks than they did, and 1.1% for 2 of the 40 seeds that were tried.

## Rules that must always hold
Rules 1 to 5 and 13 are the seeing ghost's alone.
1. The sitters' beliefs always add up to exactly the same total.
2. No candidate's weight ever falls to zero, and every knock has an effect until a word is accepted.
3. Every update gives just what weighing each candidate separately would give.
4. The ghost always knocks for the side of the median that the truth is on.
5. The sitters accept a word when it's convincing enough and no sooner.
6. Whichever ghost knocks, the report counts every knock and every wrong word.
7. A million knocks take seconds, or up to about a minute if the seeing ghost is watched at 48% to
   52%.
8. A blind ghost's knocks never depend on what was heard, and no sitters go by anything but what
   they heard and the noise.
9. The blind and prompted ghosts beat the odds that were asked for, with the least number of knocks
   (N, which is odd) or the least lead (D) for each bit that does. That's by the true chances.
10. With the same seed, noise and word size, every ghost gets the same words, and the nth knock is
    misheard for all of them or for none. In `compare`, n counts within a sitting, and in `watch`,
    through the whole message.
11. Above 50%, the seeing ghost's sitters take a knock exactly as they would take the opposite knock
    at 100 minus the noise, weight for weight.
12. At any noise the ghost knocks honestly, and the transcript shows what was really heard. The
    summary counts as misheard just the knocks that were heard otherwise than the ghost meant them.
13. Rounding never loses the truth for good. Wherever a word lies on the board, it doesn't make the
    word wrong more often than the odds allow.

## Other rules that a user would notice
- A letter is one of the board's 32 signs. A message with digits or accents is refused.
- Lower-case letters are sent as capitals, and an empty message is refused.
- A word is a fixed number of letters, in which a space is a letter like any other.
- A message's last word may be short. It has fewer candidates and its own N or D, and isn't padded.
- The sitters are given the true rate of mishearing and the message's length, and no knocks are
  charged for either. They know nothing of English.
- For a blind or prompted ghost, `*` marks a bit that was taken wrongly, at any noise. So at 100%
  every knock is misheard, and no line has a `*`.
- Rows at 10% and 90% have the same draws, but those mislead the sitters at different knocks. So the
  rows are alike, and not equal.
- A wrong word is never sent again. Its knocks and letters count toward knocks per letter.
- Wrong words don't change the exit code, which is 0. A bad message or option exits with 2.
- The options and the seed decide all of the output, whatever the number of cores. Without `--seed`,
  a new one is chosen and printed.
- The rows of a comparison share their seed, so a row is the same whichever others are asked for.
- In `compare`, any `--ghost` adds the `ghost` column, even `seeing` alone, and a ghost that's named
  twice has two rows. In `watch`, the last `--ghost` counts.
- Where letters are tied for the sitters' favorite, to within 2^-40 of the total, `watch` shows the
  first of them.
- From a word's 100,000th knock on, the seeing ghost's lines are a column to the right of their
  heading.
- If the output can't be written, the exit code is 101, or 141 for a closed pipe.
