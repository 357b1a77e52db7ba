# Notes

## Rules that must always hold
For the seeing ghost:
1. The sitters' beliefs always add up to exactly the same total.
2. Rounding never loses the truth. No candidate's weight falls to zero, and every knock has an
   effect until a word is accepted. Wherever a word lies on the board, rounding adds nothing to its
   chance of being wrong. The odds themselves are a promise about a random word.
3. Every update gives just what weighing each candidate separately would give. Above 50%, that's
   what the opposite knock would give at 100 minus the noise, weight for weight.
4. The sitters accept a word when it's convincing enough and no sooner.

For the blind and prompted ghosts:

5. They beat the odds that were asked for, with the least number of knocks (N, which is odd) or the
   least lead (D) for each bit that does. That's by the true chances.
6. A blind ghost's knocks never depend on what was heard.

For every ghost, at any noise:

7. The ghost knocks honestly. The seeing one always knocks for the side of the median that the truth
   is on.
8. The sitters go by nothing but what they heard and the noise.
9. The transcript shows what was really heard. The report counts every knock and every wrong word,
   and counts as misheard just the knocks that were heard otherwise than the ghost meant them.
10. With the same seed, noise and word size, every ghost gets the same words, and the nth knock is
    misheard for all of them or for none. In `compare`, n counts within a sitting, and in `watch`,
    through the whole message.
11. A million knocks take seconds, or up to about a minute if the seeing ghost is watched at 48% to
    52%.

## Other rules that a user would notice
- Lower-case letters are sent as capitals. A message is refused if it's empty, or has anything else
  that isn't on the board, such as a digit or an accent.
- A message's last word may be short. It has fewer candidates and its own N or D, and isn't padded.
- The sitters are given the true rate of mishearing and the message's length, and no knocks are
  charged for either. They know nothing of English.
- A wrong word is never sent again. Its knocks and letters count toward knocks per letter.
- The options and the seed decide all of the output, whatever the number of cores. Without `--seed`,
  a new one is chosen and printed.
- The rows of a comparison share their seed, so a row is the same whichever others are asked for.
  Rows at 10% and 90% have the same draws, but those mislead the sitters at different knocks.
- In `compare`, any `--ghost` adds the `ghost` column, even `seeing` alone, and a ghost that's named
  twice has two rows. In `watch`, the last `--ghost` counts.
- Where letters are tied for the sitters' favorite, to within 2^-40 of the total, `watch` shows the
  first of them.
- From a word's 100,000th knock on, the seeing ghost's lines are a column to the right of their
  heading.
- The exit code is 0 even if words are wrong, and 2 for a bad message or option. If the output can't
  be written, it's 101, or 141 for a closed pipe.
