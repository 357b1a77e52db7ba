# Notes

## Open questions about the spec
- **Are the proofs of rules 1 and 2 worth some speed at almost pure noise?** It's taken that they
  are. A pool holds integers, since the prover can't show that scaling floats is exact. Floats would
  save about a fifth of the time of `compare` at 49%, and little or none at 45% or less.
- **Is a minute good enough for a million knocks of `watch` at 49%?** It's taken to be. With 8
  letters they take 10 s at 47% and about 70 s at 49%, where each line's bars visit tens of
  thousands of runs. Carrying estimates of the bars from knock to knock might halve that, at the
  cost of more state to get right. `compare` takes seconds at any noise.
- **What is a letter?** The spec gives no alphabet. It's one of 32 signs here, so that a letter is
  exactly 5 bits. A message with digits or accents is refused, and not quietly changed.
- **Is a "word" the same as a "stretch"?** It's taken to be: a fixed number of letters, in which a
  space is a letter like any other.
- **What do the sitters know beforehand?** They're given the true rate of mishearing and the
  message's length, and no knocks are charged for either. They know nothing of English.

## Rules that must always hold
1. The sitters' beliefs always add up to exactly the same total.
2. No candidate's weight ever falls to zero, and every knock has an effect until a word is accepted.
3. Every update gives just what weighing each candidate separately would give.
4. The ghost always knocks for the side of the median that the truth is on.
5. The sitters accept a word when it's convincing enough and no sooner, going only by what they heard.
6. The report counts every knock and every wrong word.
7. A million knocks take seconds, or up to about a minute if they're watched above 47% (see above).

## Other rules that a user would notice
- Lower-case letters are sent as capitals, and an empty message is refused.
- A message's last word may be short. It has fewer candidates, and isn't padded.
- A wrong word is never sent again. Its knocks and letters count toward knocks per letter.
- Wrong words don't change the exit code, which is 0. A bad message or option exits with 2.
- The options and the seed decide all of the output, whatever the number of cores. Without `--seed`,
  a new one is chosen and printed.
- The rows of a comparison share their seed, so a row is the same whichever others are asked for.
- Nobody is ruled out even with no noise. So a long word then sometimes takes a knock or two more
  than its bits. That's very rare, except with 7 or 8 letters and very long odds.
- From a word's 100,000th knock on, its lines are a column to the right of their heading.
- If the output can't be written, the exit code is 101, or 141 for a closed pipe.
